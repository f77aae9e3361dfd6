import ./notation { condition_text }
import ./sieve_syntax { parse_script }

fn parsed(test: Str) -> Condition {
  condition_of(parse_script("if {test} \{}")[0].call.tests[0], lacking: Set.of(["bcc", "x-spam"]))
}

fn translation(test: Str) -> Text {
  condition = parsed(test)
  if condition.first_unknown() is some(unknown) { return "lacks {unknown.description}" }
  condition_text(condition)
}

test "senders and subjects" {
  expect translation(`header "Subject" "Hi"`) == `subject is "hi"`
  expect translation(`header :contains ["from", "subject"] ["a", "b"]`)
    == `from contains ["a", "b"] or subject contains ["a", "b"]`
  expect translation(`address :comparator "i;ascii-casemap" :all :is "From" "A@x"`)
    == `sender is "a@x"`
  expect translation(`address :domain "from" "x.example"`) == `sender ends with "@x.example"`
  expect translation(`address :domain "from" "a@x"`) == `domain is "a@x"`
  expect translation(`address :contains :domain "from" "x"`) == `domain contains "x"`
  expect translation(`address :localpart "from" "ann"`) == `user is "ann"`
}

test "recipients and other headers" {
  expect translation(`header :contains "List-Id" "Dev"`) == `header "list-id" contains "dev"`
  expect translation(`address ["from", "To"] "a@x"`)
    == `sender is "a@x" or address in "to" is "a@x"`
  expect translation(`address :localpart "to" "a"`) == `user in "to" is "a"`
  expect translation(`address :domain "cc" "x.example"`) == `domain in "cc" is "x.example"`
  expect translation(`address :domain :matches "to" "*.example"`)
    == `domain in "to" ends with ".example"`
}

test "`exists` needs every header that it names" {
  expect translation(`exists ["List-Id", "From"]`) == `has "list-id" and has "from"`
  expect translation(`not exists ["a", "b"]`) == `not has "a" or not has "b"`
  expect translation(`exists ["a", "B:"]`) == `lacks a test of the header "B:"`
  expect translation(`exists :mime "a"`) == "lacks the test `exists`"
}

test "a test that names a header which the new service lacks is unknown" {
  test = each(
    `exists ["To", "BCC", "X-Spam"]`,
    `not header :contains ["subject", "BCC", "x-spam"] ""`,
    `header :matches ["subject", "BCC"] "a*b"`,
    `anyof (size :over 9, allof (true, address :domain ["to", "BCC"] "x"))`,
  )
  expect translation(test) == `lacks a test of the header "BCC"`
  expect translation(`header "x-spam-flag" "bcc"`) == `header "x-spam-flag" is "bcc"`
}

test "sizes and logic" {
  expect translation("allof (true, size :over 1K, size :under 2K)")
    == "size over 1024 and size under 2048"
  expect translation("not anyof (false, size :over 10)") == "size under 11"
  expect translation("size :under 0") == "never"
}

test "wildcards are only translated at the ends of a key" {
  expect translation(`header :matches "subject" "a*"`) == `subject starts with "a"`
  expect translation(`header :matches "subject" "*a"`) == `subject ends with "a"`
  expect translation(`header :matches "subject" "**a**"`) == `subject contains "a"`
  expect translation(`header :matches "subject" "\\*a\\?"`) == `subject is "*a?"`
  key = each("a*b", "a?", `a*\\*`, `a\\`)
  expect translation(`header :matches "subject" ` + "\"{key}\"")
    == "lacks the wildcards in \"{key}\""
}

test "other tests are unknown" {
  expect translation(`body :contains "a"`) == "lacks the test `body`"
  expect translation(`header :regex "subject" "a"`) == "lacks the test `header :regex`"
  expect translation(`header :comparator "i;octet" "subject" "a"`)
    == "lacks the test `header :comparator`"
  expect translation(`address ["from", "X-Owner"] "a"`) == `lacks a test of the header "X-Owner"`
  expect translation(`address "subject" "a"`) == `lacks a test of the header "subject"`
  expect translation(`header ["to", "List Id"] "a"`) == `lacks a test of the header "List Id"`
  expect translation(`envelope "to" "a"`) == "lacks the test `envelope`"
  expect translation(`header "subject" "${a}"`) == "lacks a test that uses a variable"
  expect translation(`header "subject"`) == "lacks this form of the test `header`"
}

test "two uses of an unknown test may answer differently" {
  :all([first, second]) =
    parsed("allof (duplicate, not duplicate)") else panic("expected two parts")
  expect not first.excludes(second, :one_sender)
}
