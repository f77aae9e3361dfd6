// Flags that a later command may take off, or that come too late for a stored copy.
import server/scenarios { write_file }
import ../main {
  comparison_on, forwarding_totals, invoice, mail, mbox_of, report_on, with_tool, written,
}

with scenarios

const flagging: Str = `if size :over 10 { addflag "\\Deleted"; } `
const requires: Str = `require ["body", "fileinto", "imap4flags"];`
const receipts: Str = `if header :contains "subject" "receipt" { fileinto "Receipts"; }`
const from_shop: Str = `address "from" "news@shop.example"`
const shop: Text = "if " + from_shop + ` { addflag "\\Seen"; fileinto "Shop"; stop; }`
const parties: Str = `if header :contains "subject" "party" { fileinto "Fun"; stop; }`

test "a flag isn't converted if a later command may take it off" {
  with_tool(() => {
    command = each(
      `removeflag "\\Deleted"`,
      `removeflag ["a", "b \\DELETED"]`,
      `removeflag "${name}"`,
      `setflag "a"`,
      `keep :flags "a"`,
      `fileinto :copy :flags "a" "A"`,
      `include "more"`,
    )
    expect report_on("{flagging} if size :over 20 \{ {command}; }")[0]
      == "rule 1 (line 1): UNTRANSLATABLE: an untranslatable command in rule 2 (line 1) may undo it"
    expect written().is_empty()
  })
}

test "a flag that nothing can take off is converted" {
  with_tool(() => {
    script = each(
      flagging + `removeflag "\\Seen"; fileinto :copy "A"; vacation "Away";`,
      flagging + `if size :under 11 { setflag "a"; }`,
      `setflag "a"; ` + flagging,
    )
    _ = report_on(script)
    expect written() == ["when size over 10", `then flag "\\Deleted"`]
  })
}

// RFC 5232 stores a message with the flags that it has at that moment.
test "a flag isn't put on a message that may be stored without it" {
  with_tool(() => {
    expect report_on(`fileinto "A"; addflag "\\Deleted";`)[0]
      == "rule 1 (line 1): 1 filter; IN PART: it adds a flag after storing the message"
    expect written() == ["when always", `then move to "A"`]

    expect report_on(`if size :over 20 { keep; } ` + flagging)[1]
      == "rule 2 (line 1): 1 filter; IN PART: it adds a flag after rule 1 (line 1) may store the"
        + " message"
    expect written() == [
      "when size over 20",
      "then keep",
      "when size over 10 and size under 21",
      `then flag "\\Deleted"`,
    ]

    write_file("new", `when always then keep, flag "\\Deleted"`)
    write_file("mail", "Subject: This is over 20 bytes\n\n")
    expect comparison_on("mail")[0].starts_with("mail: UNKNOWN")
  })
}

test "a rule with a late flag is converted in part, and holds nothing back" {
  with_tool(() => {
    expect report_on("{requires}\n{receipts}\n{shop}\n{parties}") == [
      "rule 1 (line 2): 1 filter",
      "rule 2 (line 3): 2 filters; IN PART: it adds a flag after rule 1 (line 2) may store the"
        + " message",
      "rule 3 (line 4): 1 filter; rule 2 can intercept it",
      "Converted 2 of 3 rules, and 1 in part, into 4 filters.",
    ]

    write_file("box", mbox_of([
      mail("news@shop.example", "Your receipt"),
      mail("news@shop.example", "Party offers"),
      mail("ann@home.example", "Party receipt"),
    ]))
    offers = `box #2: same: flag "\\Seen", move to "Shop"`
    party = `box #3: same: move to "Fun", move to "Receipts"`
    both_moves = `move to "Receipts", move to "Shop"`
    expect comparison_on("box") == [
      "box #1: UNKNOWN: old: depends on rule 2 (line 3); new: {both_moves}",
      offers,
      party,
      "Messages: 2 the same, 0 different, 1 unknown.",
    ]

    // These rules say outright what the filters should do.
    meant = "if allof ({from_shop}, "
      + `not header :contains "subject" "receipt") { addflag "\\Seen"; }`
      + " {receipts} if {from_shop} \{ fileinto \"Shop\"; stop; } {parties}"
    write_file("old", meant)
    expect comparison_on("box") == [
      "box #1: same: {both_moves}",
      offers,
      party,
      "Messages: 3 the same, 0 different, 0 unknown.",
    ]
  })
}

test "a flag that's always late gets no filter" {
  with_tool(() => {
    late = "if " + from_shop + ` { fileinto "Shop"; addflag "\\Seen"; stop; }`
    expect report_on("{requires}\n{late}\n{parties}") == [
      "rule 1 (line 2): 1 filter; IN PART: it adds a flag after storing the message",
      "rule 2 (line 3): 1 filter; rule 1 can intercept it",
      "Converted 1 of 2 rules, and 1 in part, into 2 filters.",
    ]

    expect report_on("if size :over 5 \{ keep; } {flagging}").last()
      == "Converted 1 of 2 rules, and 1 in part, into 1 filter."
  })
}

test "a flag that's dropped isn't said to have had no effect" {
  script = [
    `require ["fileinto", "imap4flags"];`,
    `fileinto "A";`,
    `if size :over 1 { addflag "x"; }`,
    `fileinto "B";`,
  ].join("\n")
  with_tool(() => {
    expect report_on(script) == [
      "rule 1 (line 2): 1 filter",
      "rule 2 (line 3): 0 filters; IN PART: it adds a flag after rule 1 (line 2) may store the message",
      "rule 3 (line 4): 1 filter",
      "Converted 2 of 3 rules, and 1 in part, into 2 filters.",
    ]
  })
}

test "each of a rule's flags goes on the messages that it was in time for" {
  with_tool(() => {
    _ = report_on(
      `if size :over 20 { addflag "a"; keep; } addflag "a b c"; fileinto "A"; addflag "d";`
    )
    expect written()[2..] == [
      "when always",
      `then flag "a", move to "A"`,
      "when size under 21",
      `then flag "b", flag "c"`,
    ]

    // What's stored first never gets to the flag, so it needs no filter of its own.
    _ = report_on(
      `if size :over 20 { keep; } if size :over 20 { stop; } if size :under 5 { stop; }`
        + ` addflag "a"; keep;`
    )
    expect written()[2..] == ["when size under 21 and size over 4", `then flag "a", keep`]
  })
}

test "a flag is late even if a third rule may have added it in time" {
  with_tool(() => {
    _ = report_on(`if body "x" { addflag "a"; } if size :over 20 { keep; } addflag "a";`)
    expect written() == ["when size over 20", "then keep", "when size under 21", `then flag "a"`]
  })
}

test "a late flag is held back with any rule that may store the message first" {
  with_tool(() => {
    by_body = `if body :contains "receipt" { fileinto "Receipts"; }`
    expect report_on("{requires}\n{by_body}\n{shop}") == [
      "rule 1 (line 2): UNTRANSLATABLE: it needs the test `body` on line 2",
      "rule 2 (line 3): HELD BACK: it depends on rule 1 (line 2)",
      "Converted 0 of 2 rules into 0 filters.",
    ]

    script = each(
      receipts + ` fileinto :copy "All"; ` + shop,
      "{invoice} \{ discard; } els{receipts} {shop} {forwarding_totals}",
    )
    expect report_on(script)[2] == "rule 3 (line 1): HELD BACK: it depends on rule 2 (line 1)"
  })
}

test "a rule with a late flag is still left out for any other reason" {
  with_tool(() => {
    expect report_on(`keep; addflag "a"; if size :over 9 { removeflag "a"; }`)[0]
      == "rule 1 (line 1): UNTRANSLATABLE: an untranslatable command in rule 2 (line 1) may undo it"
    expect report_on(receipts + ` addflag "a"; discard; ` + forwarding_totals)[1]
      == "rule 2 (line 1): HELD BACK: rule 3 (line 1) may forward what it deletes"

    // Only the flag's condition is too long.
    expect report_on("{receipts} {shop}", "--max-length 40")[1]
      == "rule 2 (line 1): UNTRANSLATABLE: a condition of 64 characters can't be split to fit"
        + " --max-length 40"
  })
}

test "a flag that every stored copy gets is converted" {
  with_tool(() => {
    before = each(
      `if size :over 20 { keep; stop; }`,
      `if size :under 11 { keep; }`,
      `if size :over 20 { addflag "\\Deleted"; keep; }`,
      `if size :over 20 { redirect "a@x.example"; }`,
    )
    expect report_on("{before} {flagging} keep;").last() == "Converted 3 of 3 rules into 3 filters."
  })
}

test "a removeflag leaves out just the rules whose flag it names" {
  script = [
    `require "imap4flags";`,
    `if header :contains "subject" "urgent" { addflag "\\Flagged"; }`,
    `if header :contains "subject" "news" { addflag "\\Seen"; }`,
    `if size :over 1M { removeflag "\\Flagged"; }`,
    `if header :matches "subject" "re:*order" { addflag "order"; }`,
  ].join("\n")
  with_tool(() => {
    expect report_on(script) == [
      "rule 1 (line 2): UNTRANSLATABLE: an untranslatable command in rule 3 (line 4) may undo it",
      "rule 2 (line 3): 1 filter",
      "rule 3 (line 4): UNTRANSLATABLE: it needs the command `removeflag`",
      `rule 4 (line 5): UNTRANSLATABLE: it needs the wildcards in "re:*order" on line 5`,
      "Converted 1 of 4 rules into 1 filter.",
    ]
  })
}
