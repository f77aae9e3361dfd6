// --no-forward, and the deletes that it drops or narrows.
import server/scenarios { read_file, write_file }
import ../main {
  comparison_on, forwarding_totals, invoice, mail, mbox_of, report_on, to_books, with_tool, written,
}

with scenarios

const to_home: Str = `redirect "me@home.example";`
const forwards_home: Str = `it forwards to "me@home.example"`

test "--no-forward drops a forward, and compare shows the difference" {
  script = [
    `require ["fileinto", "copy"];`,
    `if address "from" "spam@x.example" { discard; stop; }`,
    "{invoice} \{ {to_books} fileinto \"Money\"; stop; }",
    `if address :domain "from" "shop.example" { fileinto "Shop"; }`,
  ].join("\n")
  with_tool(() => {
    expect report_on(script, "--no-forward") == [
      "rule 1 (line 2): 1 filter",
      "rule 2 (line 3): 1 filter; rule 1 can intercept it;"
        + ` IN PART: it forwards to "books@home.example"`,
      "rule 3 (line 4): 1 filter; rules 1, 2 can intercept it",
      "Converted 2 of 3 rules, and 1 in part, into 3 filters.",
    ]

    write_file("box", mbox_of([
      mail("spam@x.example", "invoice"),
      mail("a@shop.example", "Your invoice"),
      mail("a@shop.example", "Sale"),
    ]))
    expect comparison_on("box") == [
      "box #1: same: delete",
      `box #2: DIFFERENT: old: forward to "books@home.example", move to "Money";`
        + ` new: move to "Money"`,
      `box #3: same: move to "Shop"`,
      "Messages: 2 the same, 1 different, 0 unknown.",
    ]

    expect report_on(script) == [
      "rule 1 (line 2): 1 filter",
      "rule 2 (line 3): 1 filter; rule 1 can intercept it",
      "rule 3 (line 4): 1 filter; rules 1, 2 can intercept it",
      "Converted 3 of 3 rules into 3 filters.",
    ]
  })
}

test "a filter that only forwarded isn't written, but its rule still intercepts" {
  script = [
    `require ["fileinto", "copy"];`,
    `if exists "List-Id" { redirect :copy "b@x.example"; redirect :copy "a@x.example";`
      + ` redirect :copy "b@x.example"; stop; }`,
    `if header :contains "subject" "party" { fileinto "Fun"; }`,
    `if address "to" "the-whole-family-and-all-their-friends@me.example"`
      + ` { redirect :copy "c@x.example"; }`,
  ].join("\n")
  with_tool(() => {
    expect report_on(script, "--no-forward --max-length 60") == [
      `rule 1 (line 2): 0 filters; IN PART: it forwards to "b@x.example", "a@x.example"`,
      "rule 2 (line 3): 1 filter; rule 1 can intercept it",
      `rule 3 (line 4): 0 filters; rule 1 can intercept it; IN PART: it forwards to "c@x.example"`,
      "Converted 1 of 3 rules, and 2 in part, into 1 filter.",
      "The filters need these headers: list-id.",
    ]

    write_file("box", mbox_of([
      "From: z@x.example\nList-Id: dev\nSubject: party\n\nHello",
      "From: z@x.example\nSubject: party\n\nHello",
    ]))
    expect comparison_on("box") == [
      `box #1: DIFFERENT: old: forward to "a@x.example", forward to "b@x.example"; new: left alone`,
      `box #2: same: move to "Fun"`,
      "Messages: 1 the same, 1 different, 0 unknown.",
    ]
  })
}

test "forwards are listed after a late flag, and not for a rule that's left out" {
  script = [
    `require ["fileinto", "copy", "imap4flags"];`,
    `if address "from" "boss@work.example"`
      + ` { keep; addflag "work"; redirect :copy "a@x.example"; stop; }`,
    `if header "X-Spam-Flag" "YES" { redirect :copy "abuse@x.example"; fileinto "Junk"; stop; }`,
    "{invoice} \{ {to_books} fileinto \"Money\"; }",
  ].join("\n")
  with_tool(() => {
    expect report_on(script, "--no-forward --no-header x-spam-flag") == [
      "rule 1 (line 2): 1 filter; IN PART: it adds a flag after storing the message;"
        + ` it forwards to "a@x.example"`,
      `rule 2 (line 3): UNTRANSLATABLE: it needs a test of the header "X-Spam-Flag" on line 3`,
      "rule 3 (line 4): HELD BACK: it depends on rule 2 (line 3)",
      "Converted 0 of 3 rules, and 1 in part, into 1 filter.",
    ]
  })
}

test "--no-forward makes no difference to a script that doesn't forward" {
  script = [
    `require ["fileinto"];`,
    `if address "from" "ann@x.example" { fileinto "Ann"; stop; }`,
    `if address "from" "bob@x.example" { discard; stop; }`,
  ].join("\n")
  with_tool(() => {
    report = report_on(script, "--one-sender --no-forward")
    expect report == [
      "rule 1 (line 2): 1 filter",
      "rule 2 (line 3): 1 filter",
      "Converted 2 of 2 rules into 2 filters.",
    ]

    filters = read_file("new")
    expect report_on(script, "--one-sender") == report and read_file("new") == filters
  })
}

test "a rule that loses its forward doesn't delete the only copy" {
  with_tool(() => {
    commands = each(copy to_home, `discard; redirect :copy "me@home.example";`)
    expect report_on("{invoice} \{ {commands} stop; } discard;", "--no-forward") == [
      "rule 1 (line 1): 0 filters; IN PART: its delete is dropped with its forward; {forwards_home}",
      "rule 2 (line 1): 1 filter; rule 1 can intercept it",
      "Converted 1 of 2 rules, and 1 in part, into 1 filter.",
    ]
    expect written() == [`when not subject contains "invoice"`, "then delete"]
  })
}

test "a redirect of mail that's saved anyway has no delete to lose" {
  with_tool(() => {
    expect report_on("{to_home} keep;", "--no-forward")[0]
      == "rule 1 (line 1): 1 filter; IN PART: {forwards_home}"
    expect report_on("{invoice} \{ {to_home} } keep;", "--no-forward")[0]
      == "rule 1 (line 1): 0 filters; IN PART: {forwards_home}"
  })
}

test "a redirect isn't left out for the sake of a delete that's dropped" {
  with_tool(() => {
    later = each(copy forwarding_totals, `if body "x" { keep; }`)
    script = "{invoice} \{ {to_home} addflag \"f\"; } {later}"
    expect not report_on(script)[0].contains("filter")
    expect report_on(script, "--no-forward")[0]
      == "rule 1 (line 1): 1 filter; IN PART: its delete is dropped with its forward; {forwards_home}"
    expect written() == [`when subject contains "invoice"`, `then flag "f"`]

    expect report_on("{invoice} \{ {to_home} }", "--no-forward --max-length 5")[0]
      .starts_with("rule 1 (line 1): 0 filters; IN PART")
  })
}

test "another rule's delete skips the mail that's no longer forwarded" {
  with_tool(() => {
    (forwarding, deleting) =
      ("{invoice} \{ {to_books} }", `if size :over 9 { addflag "f"; discard; }`)
    filters: List<Text> = [
      "when size over 9",
      `then flag "f"`,
      `when size over 9 and not subject contains "invoice"`,
      "then delete",
    ]
    expect report_on("{forwarding}\n{deleting}", "--no-forward")[1..] == [
      "rule 2 (line 2): 2 filters; IN PART: its delete skips mail that rule 1 (line 1) may forward",
      "Converted 0 of 2 rules, and 2 in part, into 2 filters.",
    ]
    expect written() == filters

    expect report_on("{deleting}\n{forwarding}", "--no-forward")[0]
      == "rule 1 (line 1): 2 filters; IN PART: its delete skips mail that rule 2 (line 2) may forward"
    expect written() == filters

    // Mail that stops before the forward is still deleted.
    _ = report_on("discard; if size :over 9 \{ stop; } {forwarding}", "--no-forward")
    expect written() == [`when size over 9 or not subject contains "invoice"`, "then delete"]

    expect report_on("{to_books} {invoice} \{ discard; }", "--no-forward")[1]
      == "rule 2 (line 1): 0 filters; IN PART: its delete skips mail that rule 1 (line 1) may forward"
  })
}

test "a delete that can't meet a dropped forward is converted in full" {
  with_tool(() => {
    script = each(
      "{invoice} \{ discard; stop; } {to_books}",
      "{invoice} \{ discard; } else \{ {to_books} }",
      "{invoice} \{ discard; } if size :over 9 \{ stop; } if size :over 20 \{ {to_books} }",
      "{invoice} \{ discard; } if size :over 9 \{ {to_books} keep; }",
      "if size :over 9 \{ {to_books} stop; } {invoice} \{ discard; }",
      "if size :over 9 \{ {to_books} } else \{ discard; }",
      "if size :over 9 \{ {to_books} } if size :under 5 \{ discard; }",
      "if size :over 9 \{ {to_books} } if size :over 5 \{ keep; } discard;",
    )
    report = report_on(script, "--no-forward")
    expect report.last()?.contains(", and 1 in part,") == true
    expect written().has("then delete")
  })
}

test "a delete that can't skip just the forwarded mail is dropped, and holds nothing back" {
  with_tool(() => {
    script = "{invoice} \{ {to_books} } if size :over 9 \{ discard; stop; } keep;"
    expect report_on(script, "--no-forward --max-length 20")[1..] == [
      "rule 2 (line 1): 0 filters; IN PART: its delete is dropped, since no filter can skip just the"
        + " mail that rule 1 (line 1) may forward",
      "rule 3 (line 1): 1 filter; rule 2 can intercept it",
      "Converted 1 of 3 rules, and 2 in part, into 1 filter.",
    ]
    expect written() == ["when size under 10", "then keep"]
  })
}

test "a delete isn't refused for the length of a filter that isn't written" {
  script = [
    `require "copy";`,
    `redirect :copy "me@x.example";`,
    `if header :contains "subject" "a very long subject" { discard; }`,
  ].join("\n")
  with_tool(() => {
    expect report_on(script, "--no-forward --max-length {each(37, 38)}") == [
      `rule 1 (line 2): 0 filters; IN PART: it forwards to "me@x.example"`,
      "rule 2 (line 3): 0 filters; IN PART: its delete skips mail that rule 1 (line 2) may forward",
      "Converted 0 of 2 rules, and 2 in part, into 0 filters.",
    ]
  })
}

test "with --no-forward, a delete's length counts as it would be written, if at all" {
  with_tool(() => {
    long = `header :contains "subject" "a very long subject"`
    (forwarding, options) = ("if size :over 9 \{ {to_books} }", "--no-forward --max-length 37")
    _ = report_on(
      "{forwarding} if anyof (allof (size :over 9, {long}), size :under 5) \{ discard; }",
      options,
    )
    expect written() == ["when size under 5", "then delete"]

    expect report_on("{forwarding} if {long} \{ discard; }", options)[1]
      .starts_with("rule 2 (line 1): 0 filters; IN PART: its delete is dropped, since no filter")
    expect report_on("if {long} \{ discard; } {forwarding_totals}", options)[0]
      == "rule 1 (line 1): HELD BACK: rule 2 (line 1) may forward what it deletes"

    // The flag's filter would be written, and so would a delete that meets no forward.
    too_long = each(
      "{to_books} if {long} \{ discard; addflag \"f\"; }",
      "if false \{ {to_books} } if {long} \{ discard; }",
    )
    expect report_on(too_long, options)[1].contains("UNTRANSLATABLE: a condition of 38 characters")
  })
}

test "--no-forward still holds a delete back for a forward that's left out" {
  with_tool(() => {
    script = each(
      "{invoice} \{ discard; } {forwarding_totals}",
      "{forwarding_totals} {invoice} \{ discard; }",
      "{invoice} \{ discard; } if body \"x\" \{ stop; } {to_books}",
      "{invoice} \{ discard; } vacation \"Away\"; {to_books}",
    )
    report = report_on(script, "--no-forward")
    expect report == report_on(script) and report.any(line => line.contains("HELD BACK"))
  })
}

test "a left-out rule that can't meet forwarded mail has no say in what a delete skips" {
  with_tool(() => {
    script = [
      "discard;",
      `if allof (size :over 9, body "x") { stop; }`,
      "if size :under 5 \{ {to_books} }",
    ].join("\n")
    expect report_on(script, "--no-forward")[0]
      == "rule 1 (line 1): 1 filter; IN PART: its delete skips mail that rule 3 (line 3) may forward"
    expect written() == ["when size over 4", "then delete"]
  })
}

test "a delete skips a redirect's mail if there's room, and is dropped if there isn't" {
  script = [
    `require ["fileinto", "copy"];`,
    "{invoice} \{ {to_books} fileinto \"Money\"; }",
    "if address \"from\" \"ann@x.example\" \{ {to_home} }",
    `if header :contains "subject" "lottery" { discard; }`,
  ].join("\n")
  copied = `rule 1 (line 2): 1 filter; IN PART: it forwards to "books@home.example"`
  redirected = "rule 2 (line 3): 0 filters; rule 1 can intercept it;"
    + " IN PART: its delete is dropped with its forward; {forwards_home}"
  with_tool(() => {
    expect report_on(script, "--no-forward") == [
      copied,
      redirected,
      "rule 3 (line 4): 1 filter; rule 1 can intercept it;"
        + " IN PART: its delete skips mail that rule 2 (line 3) may forward",
      "Converted 0 of 3 rules, and 3 in part, into 2 filters.",
    ]

    write_file("a", mail("ann@x.example", "Lottery"))
    write_file("b", mail("bob@x.example", "Lottery"))
    write_file("c", mail("bob@x.example", "Lottery invoice"))
    expect comparison_on("a b c") == [
      `a: DIFFERENT: old: delete, forward to "me@home.example"; new: left alone`,
      "b: same: delete",
      `c: DIFFERENT: old: forward to "books@home.example", move to "Money"; new: move to "Money"`,
      "Messages: 1 the same, 2 different, 0 unknown.",
    ]

    expect report_on(script, "--no-forward --max-length 70") == [
      copied,
      redirected,
      "rule 3 (line 4): 0 filters; rule 1 can intercept it; IN PART: its delete is dropped, since"
        + " no filter can skip just the mail that rule 2 (line 3) may forward",
      "Converted 0 of 3 rules, and 3 in part, into 1 filter.",
    ]
  })
}
