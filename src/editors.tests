import ./sieve { parse_rules }

// The positions of the last rule's editors. EDIT stands for a command that may change the message.
fn last_editors(script: Str) -> List<Int> {
  rules = parse_rules(script.replace("EDIT", `deleteheader "subject";`))
  rules[rules.size - 1].editors.keys().sorted()
}

test last_editors {
  `EDIT if true { EDIT } keep;`                       => [0, 1]
  `if true { EDIT if true { keep; } }`                => [0]
  `if exists "a" { EDIT } else { keep; }`             => []
  `if exists "a" { EDIT stop; } keep;`                => []
  `EDIT if exists "a" { EDIT stop; } keep;`           => [0]
  `if exists "a" { EDIT if true { stop; } } keep;`    => [0]
  `if false { EDIT } keep;`                           => []
  `EDIT if false { keep; }`                           => []
  `if filter "a" { stop; } else { keep; }`            => [0]
  `if allof (false, filter "a") { stop; } keep;`      => [0]
  `if exists "a" { reject "No"; redirect ""; } keep;` => []
}
