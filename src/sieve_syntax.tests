fn arguments_of(command: Str) -> List<Argument> { parse_script(command)[0].call.arguments }

fn error_in(script: Str) -> Text {
  _ = parse_script(script) catch e { return "{e.line}:{e.column} {e.message}" }
  "no error"
}

test "commands nest, and comments and capitals are ignored" {
  script = "# Note\nIF AllOf (true, /* } */ not false) \{\r\n  keep; stop;\n}"
  [command] = parse_script(script) else panic("expected one command")
  expect (command.call.name, command.call.line) == ("if", 2)
  expect command.call.tests[0].tests.map(test => test.name) == ["true", "not"]
  expect (command.block else []).map(inner => (inner.call.name, inner.call.line))
    == [("keep", 3), ("stop", 3)]
}

test "each kind of argument is read" {
  expect arguments_of(`x :Is 2k 1M 1G ["a", "é"] "q\"\\\z";`) == [
    :tag("is"),
    :number(2048),
    :number(1_048_576),
    :number(1_073_741_824),
    :strings(["a", "é"]),
    :strings([`q"\z`]),
  ]
  expect arguments_of("x text: # Away\r\nstop;\r\n..dot\r\n.\r\n;")
    == [:strings(["stop;\r\n.dot\r\n"])]
}

test "`text:` is read however it's capitalized" {
  word = [each("t", "T"), each("e", "E"), each("x", "X"), each("t", "T")].join("")
  expect arguments_of("x {word}:\nAway\n.\n;") == [:strings(["Away\r\n"])]
  expect parse_script("if {word} :is \{}")[0].call.tests[0].name == "text"
}

test "errors say where they are" {
  expect error_in("keep") == "1:5 expected `;` or a block"
  expect error_in("keep;\nx \"a\\") == "2:3 this string is never closed"
  expect error_in("x text:\nabc\n") == "1:3 this text never ends with a line that's just a dot"
  expect error_in("x [];") == "1:4 expected a string"
  expect error_in("if anyof () \{}") == "1:11 expected a test"
  expect error_in("x 5MB;") == "1:3 a number's unit has to be K, M or G"
  expect error_in("x 99999999999G;") == "1:3 the number is too large"
  expect error_in("x 99999999999999999999;") == "1:3 the number is too large"
  expect error_in("keep; }").starts_with("1:7 ")
}

test "a line has to end in LF or CR LF, so that no comment swallows a rule" {
  expect error_in("# Friends\rkeep;{each("", "\r", "\ndiscard;")}")
    == "1:10 a line has to end in LF or CR LF"
  expect parse_script("# Friends{each("\n", "\r\n")}keep;").size == 1
}

test "deep nesting is refused" {
  expect error_in(each("not ", "if true \{").repeat(100_000)).ends_with("nested too deeply")
}
