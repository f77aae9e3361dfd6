fn values_of(field: Field, mail: Str) -> List<Text> {
  sample = parse_message(mail) else panic("expected a message")
  sample.values.filter(value => value.0 == field).map(value => value.1)
}

test "headers are unfolded and decoded, and the body is ignored" {
  mail =
    "From: Ann <Ann@X.example>\r\nSubject: =?utf-8?q?Caf=C3=A9?=\r\n MENU \r\n\r\nSubject: no\r\n"
  expect values_of(:subject, mail) == ["café menu"]
  expect values_of(:from, mail) == ["ann <ann@x.example>"]
  expect values_of(:sender, mail) == ["ann@x.example"]
  expect values_of(:user, mail) == ["ann"]
  expect values_of(:domain, mail) == ["x.example"]
}

test "a message may have several senders and no subject" {
  mail = "From: a@x, \"b@fake\" <b@y>\nFROM: root\n\n"
  expect values_of(:sender, mail) == ["a@x", "b@y", "root"]
  expect values_of(:domain, mail) == ["x", "y"]
  expect values_of(:subject, mail).is_empty()
}

test "a message's size doesn't depend on how its lines are stored" {
  expect parse_message(each("A: b\n\nc\n", "A: b\r\n\r\nc\r\n"))?.size == 11
}

test "other files aren't messages" { expect parse_message(each("", "just some text\n")) is none }
