import ./examples { over }

fn error_in(script: Str) -> Text {
  _ = parse_rules(script) catch e { return "{e.line}:{e.column} {e.message}" }
  "no error"
}

test "branches and nested blocks become a flat list" {
  script = [
    `require "fileinto";`,
    `if size :over 9 { keep; }`,
    `elsif size :over 5 {`,
    `  if size :over 7 { stop; }`,
    `  discard;`,
    `} else { fileinto "A"; stop; keep; }`,
  ].join("\n")
  expect parse_rules(script) == [
    Rule { line: 2, condition: over(9), actions: [:keep] },
    Rule { line: 3, condition: over(5), earlier_branches: Set.of([0]) },
    Rule {
      line: 4,
      condition: all_of([over(5), over(7)]),
      earlier_branches: Set.of([0]),
      stops: true,
    },
    Rule { line: 5, condition: over(5), earlier_branches: Set.of([0]), actions: [:delete] },
    Rule {
      line: 6,
      condition: everything,
      earlier_branches: Set.of([0, 1]),
      actions: [:move("A")],
      stops: true,
    },
    Rule { line: 6, condition: everything, earlier_branches: Set.of([0, 1]), actions: [:keep] },
  ]
}

test "each action is translated" {
  expect parse_rules(`redirect "a@x.example";`)[0].actions == [:forward("a@x.example"), :delete]
  expect parse_rules(`redirect :copy "a@x.example";`)[0].actions == [:forward("a@x.example")]
  expect parse_rules(`fileinto :create "A"; fileinto "A";`)[0].actions == [:move("A")]
  expect parse_rules(`addflag ["a b", "c"];`)[0].actions == [:flag("a"), :flag("b"), :flag("c")]
}

fn assumed_of(command: Str) -> (Text, Bool, Bool) {
  rule = parse_rules(command)[0]
  (rule.unsupported[0].description, rule.saves() or rule.is_unfamiliar(), rule.may_stop())
}

test "an unfamiliar command may save and may stop" {
  expect assumed_of(`vacation "Away";`) == ("the command `vacation`", false, false)
  expect assumed_of(`redirect "nobody";`) == ("the command `redirect \"nobody\"`", true, true)
  expect assumed_of(`fileinto :copy "A";`) == ("the command `fileinto :copy \"A\"`", true, false)
  expect assumed_of(`fileinto "${a}";`) == ("the command `fileinto \"$\{a}\"`", true, false)
  expect assumed_of(`include "more";`) == ("the command `include`", true, true)
  expect assumed_of(`foreverypart { stop; }`) == ("the command `foreverypart`", true, true)
}

test "misplaced commands are errors" {
  expect error_in(`if true {} keep; else {}`) == "1:18 `else` has no `if` before it"
  expect error_in(`if true {} else {} elsif true {}`) == "1:20 `elsif` has no `if` before it"
  expect error_in(`if true {} else if true {}`) == "1:12 `else` takes no test"
  expect error_in(`if {}`) == "1:1 `if` needs one test"
  expect error_in("if true;") == "1:1 `if` needs a block"
  expect error_in("keep;\ndiscard stop;") == "2:1 `discard` needs a `;` after it"
  expect error_in(`keep { stop; }`) == "1:1 `keep` takes no block"
}
