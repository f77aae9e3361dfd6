// The command `compare`.
import server/scenarios { run_command, write_file }
import ../main { comparison_on, example, mbox_of, refusal, report_on, two_senders, with_tool }

with scenarios

const example_mail: Str = embed "../../example/samples.mbox"

test "the example's samples show what the held-back rules would have done" {
  with_tool(() => {
    write_file("box", example_mail)
    _ = report_on(example)
    expect comparison_on("box") == [
      "box #1: same: keep",
      `box #2: same: move to "Work"`,
      "box #3: DIFFERENT: old: delete; new: left alone",
      `box #4: DIFFERENT: old: forward to "books@home.example"; new: left alone`,
      "Messages: 2 the same, 2 different, 0 unknown.",
    ]
  })
}

test "the comparison uses the filters as they are in the file" {
  with_tool(() => {
    write_file("joint", "From: a@x, b@x\n\n")
    _ = report_on(two_senders)
    expect comparison_on("joint")
      == ["joint: same: keep", "Messages: 1 the same, 0 different, 0 unknown."]

    write_file("new", `when sender is "B@x" then delete`)
    expect comparison_on("joint")[0] == "joint: DIFFERENT: old: keep; new: delete"

    // The old rules never test this header.
    write_file("new", `when has "list-id" then delete`)
    write_file("list", "List-Id: dev\n\n")
    expect comparison_on("list")[0] == "list: DIFFERENT: old: left alone; new: delete"
  })
}

test "the comparison reads lists and tests of other headers" {
  script = [
    `require ["imap4flags"];`,
    `if allof (address :localpart :matches "Delivered-To" "shop*",`
      + ` address :domain :matches "Reply-To" "*.example") { addflag "shop"; }`,
    `if allof (header :contains "List-Id" "",`
      + ` not header :contains ["List-Id", "X-Topic"] ["dev", "ops"]) { addflag "other"; }`,
    `if address ["to", "cc"] ["c@me.example", "d@me.example", "e@me.example"] { stop; }`,
    `if address "from" ["a@x.example", "b@x.example"] { discard; }`,
  ].join("\n")
  filters = [
    `when sender is ["a@x.example", "b@x.example"]`
      + ` and not address in ["to", "cc"] is ["c@me.example", "d@me.example"]`,
    "then delete",
    `when user in "delivered-to" starts with "shop" and domain in "reply-to" ends with ".example"`,
    `then flag "shop"`,
    `when has "list-id" and not header ["list-id", "x-topic"] contains ["dev", "ops"]`,
    `then flag "other"`,
  ].join("\n")
  messages = [
    "From: b@x.example\nTo: undisclosed-recipients:;\n\nHello",
    "From: a@x.example\nTo: z@x.example\nCc: y@x.example, d@me.example\nList-Id: news\n"
      + "X-Topic: Ops\n\nHello",
    "From: z@x.example\nDelivered-To: me@me.example\nDelivered-To: shop1@me.example\n"
      + "Reply-To: Help <help@store.example>\nList-Id: news\n\nHello",
    "From: a@x.example\nTo: e@me.example\n\nHello",
  ]
  with_tool(() => {
    write_file("old", script)
    write_file("new", filters)
    write_file("box", mbox_of(messages))
    expect comparison_on("box") == [
      "box #1: same: delete",
      "box #2: same: left alone",
      `box #3: same: flag "other", flag "shop"`,
      "box #4: DIFFERENT: old: left alone; new: delete",
      "Messages: 3 the same, 1 different, 0 unknown.",
    ]

    write_file("new", "when not sender is [] then delete")
    expect run_command("compare old new box").exit_code == 2
  })
}

test "a result that hangs on an untranslatable rule is never called the same" {
  script = [
    `if address "from" "a@x" { stop; } elsif address "from" "b@x" { vacation "Away"; }`,
    `elsif address "from" "c@x" { keep; } elsif body "secret" { discard; }`,
  ].join("\n")
  with_tool(() => {
    for name in ["a", "b", "c", "d"] { write_file(name, "From: {name}@x\n\n") }
    _ = report_on(script, "--one-sender")
    expect comparison_on("a b c d") == [
      "a: same: left alone",
      "b: UNKNOWN: old: depends on rule 2 (line 1); new: left alone",
      "c: same: keep",
      "d: UNKNOWN: old: depends on rule 4 (line 2); new: left alone",
      "Messages: 2 the same, 0 different, 2 unknown.",
    ]
  })
}

test "each message of an mbox is compared, however the file was saved" {
  (mark, ending, count) = (each("", "\u{feff}"), each("\n", "\r\n"), each(1..=3))
  message = "From a@x Mon Jan  4 09:00:00 2027\nFrom: a@x\n\nHello\n\n".replace("\n", ending)
  with_tool(() => {
    write_file("old", `if size :under 21 { keep; }`)
    write_file("new", "when always then keep")
    write_file("box", "{mark}{message.repeat(count)}")
    expect comparison_on("box").last() == "Messages: {count} the same, 0 different, 0 unknown."
  })
}

test "wrong samples and filters are refused" {
  with_tool(() => {
    write_file("old", example)
    write_file("new", "")
    write_file("letter", "From me to you\n")
    expect run_command("compare old new old") == refusal("old isn't a mail message")
    expect run_command("compare old new absent") == refusal("\"absent\": no such file or folder")
    expect run_command("compare old old old") == refusal("old:1:1: expected `when`")
    expect run_command("compare old new letter").exit_code == 2
    expect run_command("compare old new").exit_code == 2
  })
}
