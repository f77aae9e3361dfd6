const names = Set.of<Text>(["from", "subject", "to", "list-id", "x-owner"])

fn values_of(field: Field, mail: Str) -> List<Text> {
  sample = parse_message(mail, names) else panic("expected a message")
  sample.values.filter(value => value.0 == field).map(value => value.1)
}

test "headers are unfolded and decoded, and the body is ignored" {
  mail =
    "From: Ann <Ann@X.example>\r\nSubject: =?utf-8?q?Caf=C3=A9?=\r\n MENU \r\n\r\nSubject: no\r\n"
  expect values_of(:subject, mail) == ["café menu"]
  expect values_of(:from, mail) == ["ann <ann@x.example>"]
  expect values_of(:sender, mail) == ["ann@x.example"]
  expect values_of(:user, mail) == ["ann"]
  expect values_of(:domain, mail) == ["x.example"]
}

test "a message may have several senders and no subject" {
  mail = "From: a@x, \"b@fake\" <b@y>\nFROM: root\n\n"
  expect values_of(:sender, mail) == ["a@x", "b@y", "root"]
  expect values_of(:domain, mail) == ["x", "y"]
  expect values_of(:subject, mail).is_empty()
}

test "so are other headers, each time that they occur" {
  mail = "List-Id: =?utf-8?q?D=65v?=\n Talk\nLIST-ID : ops\nList-Id:\n\nList-Id: body\n"
  expect values_of(:other("list-id", :whole), mail) == ["dev talk", "ops", ""]
}

test "a group's members are addresses, and no name is" {
  mail = "To: Buyers: c@x,\n Shop@Me;, \"d@x\" <b@y>\nTo: nobody:;\nTo: e@z\nX-Owner: f@x\n\n"
  expect values_of(:other("to", :address), mail) == ["c@x", "shop@me", "b@y", "e@z"]
  expect values_of(:other("to", :user), mail) == ["c", "shop", "b", "e"]
  expect values_of(:other("to", :domain), mail) == ["x", "me", "y", "z"]
  expect values_of(:other("x-owner", :whole), mail) == ["f@x"]
}

test "a header that nothing tests isn't kept" {
  expect parse_message("Received: by x\n\n", names)?.values.size == 0
}

test "a message's size doesn't depend on how its lines are stored" {
  expect parse_message(each("A: b\n\nc\n", "A: b\r\n\r\nc\r\n"), names)?.size == 11
}

test "other files aren't messages" {
  expect parse_message(each("", "just some text\n"), names) is none
}
