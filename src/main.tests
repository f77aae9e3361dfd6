// These tests run the real main on a simulated machine.
import server/scenarios { CommandResult, check_all_or_nothing, read_file, run_command, write_file }

with scenarios

const example: Str = embed "../example/old.sieve"
const example_mail: Str = embed "../example/samples.mbox"

// Pieces of script that tests of several features use.
const two_senders: Str =
  `if address "from" "a@x" { keep; stop; } if address "from" ["b@x", "c@x"] { discard; }`

const invoice: Str = `if header :contains "subject" "invoice"`
const to_books: Str = `redirect :copy "books@home.example";`
const forwarding_totals: Text = `if body :contains "total" { ` + to_books + " }"

// Runs the scene on a machine that has the tool, and no files.
fn with_tool(scene: fn()) { scenarios.run(main, autostart: false, scene) }

// Saves a script as "old" and converts it to "new". Returns the report, and checks that the exit
// code agrees with it.
fn report_on(script: Str, options: Str = "") -> List<Text> {
  write_file("old", script)
  result = run_command("convert old -o new {options}".trim())
  is_incomplete =
    [": UNTRANSLATABLE", ": HELD BACK", "; IN PART"].any(mark => result.stdout.contains(mark))
  lines_of(result, is_exact: not is_incomplete)
}

// Compares the file "old" with "new" on these sample files. Returns the report, and checks that the
// exit code agrees with it.
fn comparison_on(samples: Str) -> List<Text> {
  result = run_command("compare old new {samples}")
  lines_of(result, is_exact: result.stdout.ends_with(" 0 different, 0 unknown.\n"))
}

fn lines_of(result: CommandResult, is_exact: Bool) -> List<Text> {
  expect (result.exit_code, result.stderr) == (if is_exact { 0 } else { 1 }, "")
  lines = result.stdout.lines().map(line => copy line)
  expect result.stdout == "{lines.join("\n")}\n"
  lines
}

// The conditions and actions that were written to "new", without the comments.
fn written() -> List<Text> {
  text = read_file("new") else panic("no filters were written")
  text.lines()
    .filter(line => not line.is_empty() and not line.starts_with("#"))
    .map(line => copy line)
}

fn mail(sender: Str, subject: Str) -> Text { "From: {sender}\nSubject: {subject}\n\nHello" }

fn mbox_of(messages: [Text]) -> Text {
  messages.map(message => "From x@x.example Mon Jan  4 09:00:00 2027\n{message}\n\n").join("")
}

test "the example is converted as far as is safe" {
  with_tool(() => {
    expect report_on(example) == [
      "rule 1 (line 3): 1 filter",
      "rule 2 (line 4): 1 filter; rule 1 can intercept it",
      "rule 3 (line 5): UNTRANSLATABLE: it needs the test `body` on line 5",
      "rule 4 (line 6): HELD BACK: it depends on rule 3 (line 5)",
      "rule 5 (line 7): HELD BACK: it depends on rule 4 (line 6)",
      "Converted 2 of 5 rules into 2 filters.",
    ]
    expect written().size == 4

    // Rule 5 only depends on rule 4 for its forward.
    expect report_on(example.replace(to_books, `addflag "Bill";`))[4..] == [
      "rule 5 (line 7): 1 filter; rules 1, 2 can intercept it",
      "Converted 3 of 5 rules into 3 filters.",
    ]
    expect written() == [
      `when sender is "boss@work.example"`,
      "then keep",
      `when sender ends with "@work.example" and not sender is "boss@work.example"`,
      `then move to "Work"`,
      `when subject contains ["lottery", "prize"] and size under 102400`
        + ` and not sender ends with "@work.example"`,
      "then delete",
    ]
  })
}

test "--one-sender drops exclusions, and the limits decide what's split" {
  with_tool(() => {
    expect report_on(two_senders, "--max-length 20")[1..] == [
      "rule 2 (line 1): UNTRANSLATABLE: a condition of 39 characters can't be split to fit"
        + " --max-length 20",
      "Converted 1 of 2 rules into 1 filter.",
      "If the new service refuses mail with two senders or subjects, try --one-sender.",
    ]

    expect report_on(two_senders, "--max-length 20 --one-sender").last()
      == "Converted 2 of 2 rules into 3 filters."
    expect written()[2..]
      == [`when sender is "b@x"`, "then delete", `when sender is "c@x"`, "then delete"]

    expect report_on(two_senders, "--max-length 20 --one-sender --max-parts 1")[1]
      == "rule 2 (line 1): UNTRANSLATABLE: splitting its condition went past --max-parts 1"
  })
}

test "--one-sender isn't advised if it would change nothing" {
  script = [
    `require "fileinto";`,
    `if exists "List-Id" { fileinto "Lists"; stop; }`,
    `if address "to" "family@me.example" { fileinto "Family"; }`,
  ].join("\n")
  with_tool(() => {
    expect report_on(script, "--max-length 40") == [
      "rule 1 (line 2): 1 filter",
      "rule 2 (line 3): UNTRANSLATABLE: a condition of 60 characters can't be split to fit"
        + " --max-length 40",
      "Converted 1 of 2 rules into 1 filter.",
      "The filters need these headers: list-id.",
    ]
  })
}

test "--one-sender is advised if it would make a late flag fit" {
  script = [
    `require ["fileinto", "imap4flags"];`,
    `if address "from" "ann@x.example" { fileinto "Ann"; }`,
    `if address "from" "bob@x.example" { addflag "x"; }`,
  ].join("\n")
  with_tool(() => {
    expect report_on(script, "--max-length 40") == [
      "rule 1 (line 2): 1 filter",
      "rule 2 (line 3): UNTRANSLATABLE: a condition of 59 characters can't be split to fit"
        + " --max-length 40",
      "Converted 1 of 2 rules into 1 filter.",
      "If the new service refuses mail with two senders or subjects, try --one-sender.",
    ]
  })
}

test "exclusions from different rules are joined, and counted as they're written" {
  script = [
    `require ["fileinto"];`,
    `if address ["to", "cc"] "a@me.example" { fileinto "A"; stop; }`,
    `if header :contains "subject" "party" { fileinto "Fun"; stop; }`,
    `if anyof (address "cc" "b@me.example", address "to" "b@me.example") { fileinto "B"; stop; }`,
    `if address ["to", "cc"] "c@me.example" { fileinto "C"; stop; }`,
  ].join("\n")
  with_tool(() => {
    expect report_on(script, "--max-length 142") == [
      "rule 1 (line 2): 1 filter",
      "rule 2 (line 3): 1 filter; rule 1 can intercept it",
      "rule 3 (line 4): 1 filter; rules 1, 2 can intercept it",
      "rule 4 (line 5): 1 filter; rules 1, 2, 3 can intercept it",
      "Converted 4 of 4 rules into 4 filters.",
      "The filters need these headers: cc, to.",
    ]
    expect written()[6]
      == `when address in ["to", "cc"] is "c@me.example"`
        + ` and not address in ["to", "cc"] is ["a@me.example", "b@me.example"]`
        + ` and not subject contains "party"`
  })
}

test "a list is split unless it's negated" {
  script = [
    `require ["fileinto"];`,
    `if address "from" ["a@x.example", "b@x.example", "c@x.example", "d@x.example"]`
      + " \{ discard; stop; }",
    `if exists "List-Id" { fileinto "Lists"; }`,
  ].join("\n")
  with_tool(() => {
    expect report_on(script, "--one-sender --max-length 40") == [
      "rule 1 (line 2): 2 filters",
      "rule 2 (line 3): UNTRANSLATABLE: a condition of 92 characters can't be split to fit"
        + " --max-length 40",
      "Converted 1 of 2 rules into 2 filters.",
    ]
  })
}

test "rules that need no filter are reported" {
  with_tool(() => {
    expect report_on("\u{feff}stop;\ndiscard;") == [
      "rule 1 (line 1): needs no filter, since it has no actions of its own",
      "rule 2 (line 2): needs no filter, since it never has any effect; rule 1 can intercept it",
      "Converted 2 of 2 rules into 0 filters.",
    ]
    expect written().is_empty()
  })
}

// An `if` that has a branch for each of so many topics.
fn topic_chain(count: Int, commands: fn(Int) -> Text) -> Text {
  List
    .filled_by(count, at => {
      opening = if at == 0 { "if" } else { "elsif" }
      "{opening} header :contains \"subject\" \"topic{at}x\" \{ {commands(at)} }\n"
    })
    .join("")
}

// The line of a rule that has one filter, in a script that has one rule on each line but the first.
fn one_filter(rule: Int, interceptors: [Int]) -> Text {
  line = "rule {rule} (line {rule + 1}): 1 filter"
  if interceptors.is_empty() { return line }
  noun = if interceptors.size == 1 { "rule" } else { "rules" }
  "{line}; {noun} {interceptors.map(other => "{other}").join(", ")} can intercept it"
}

fn numbers(from: Int, to: Int) -> List<Int> { List.filled_by(max(to - from, 0), at => from + at) }

test "a delete before a long elsif chain is one filter" {
  spam = "require \"fileinto\";\n" + `if header "x-spam-flag" "yes" { discard; }`
  chain =
    topic_chain(18, at => if at % 5 == 0 { "discard; stop;" } else { "fileinto \"f{at}\"; stop;" })
  with_tool(() => {
    report = report_on("{spam}\n{chain}")
    expect report[..19] == numbers(1, 20).map(rule => one_filter(rule, numbers(2, rule)))
    expect report[19..] == [
      "Converted 19 of 19 rules into 19 filters.",
      "The filters need these headers: x-spam-flag.",
    ]
  })
}

test "each rule after a chain in which only some branches stop is one filter" {
  script = "require \"fileinto\";\n"
    + topic_chain(20, at => "fileinto \"f{at}\";{if at % 5 == 0 { "" } else { " stop;" }}")
    + "if size :over 1M \{ fileinto \"Big\"; stop; }\n"
    + `if address "from" "a@x.example" { fileinto "A"; }`
  stopping = numbers(1, 21).filter(rule => rule % 5 != 1)
  with_tool(() => {
    report = report_on(script)
    expect report[..20] == numbers(1, 21).map(rule => one_filter(rule, numbers(1, rule)))
    expect report[20..] == [
      one_filter(21, stopping),
      one_filter(22, stopping + [21]),
      "Converted 22 of 22 rules into 22 filters.",
    ]
  })
}

test "a delete isn't converted if a later include may or may not save the mail" {
  with_tool(() => {
    lottery = `if header :contains "subject" "lottery" `
    expect report_on(lottery + `{ discard; } include "more";`) == [
      "rule 1 (line 1): UNTRANSLATABLE: an untranslatable command in rule 2 (line 1) may undo it",
      "rule 2 (line 1): UNTRANSLATABLE: it needs the command `include`",
      "Converted 0 of 2 rules into 0 filters.",
    ]

    // The included script may stop before the `keep`.
    expect report_on(lottery + `{ discard; } include "more"; keep;`)[0].contains("may undo it")

    harmless = each(
      `{ discard; stop; } include "more";`,
      `{ discard; } else { include "more"; }`,
      `{ discard; keep; } include "more";`,
      `{ discard; } if size :over 9 { fileinto :copy "A"; }`,
    )
    expect report_on(lottery + harmless)[0] == "rule 1 (line 1): 1 filter"
  })
}

// After an error, Sieve keeps the message, and a service may drop all that the script asked for.
test "mail that an error may leave alone isn't forwarded or deleted" {
  with_tool(() => {
    script = each(
      `redirect :copy "a@x.example"; if size :over 9 { reject "No"; }`,
      `redirect "a@x.example"; keep; if size :over 9 { error "Too big"; }`,
      `if size :over 9 { redirect "nobody"; } discard;`,
      `if size :over 9 { redirect "${boss}"; } redirect "a@x.example";`,
      `vacation "Away"; if size :over 9 { vacation "Too big"; } discard;`,
    )
    _ = report_on(script)
    expect written().is_empty()
  })
}

test "an error that can't reach a rule's mail doesn't stop it converting" {
  with_tool(() => {
    script = each(
      `if size :over 9 { discard; stop; } redirect "nobody";`,
      `if size :under 10 { redirect "nobody"; } if size :over 9 { discard; }`,
      `vacation "Away"; if size :over 9 { discard; }`,
      `if size :over 5 { vacation "A"; } else { vacation "B"; } if size :over 9 { discard; }`,
      `if size :under 5 { vacation "A"; stop; } vacation "B"; if size :over 9 { discard; }`,
      `if exists "a" { vacation "A"; } if not exists "a" { vacation "B"; } if size :over 9 { discard; }`,
    )
    _ = report_on(script)
    expect written() == ["when size over 9", "then delete"]
  })
}

test "commands that are switched off hold nothing back" {
  script = [
    `require ["fileinto", "vacation", "include"];`,
    `if false { vacation "Away in May"; }`,
    `if false { include "old"; }`,
    `if true { vacation "Away in June"; }`,
    `if header :contains "subject" "invoice" { fileinto "Money"; }`,
  ].join("\n")
  with_tool(() => {
    expect report_on(script) == [
      "rule 1 (line 2): UNTRANSLATABLE: it needs the command `vacation`",
      "rule 2 (line 3): UNTRANSLATABLE: it needs the command `include`",
      "rule 3 (line 4): UNTRANSLATABLE: it needs the command `vacation`",
      "rule 4 (line 5): 1 filter",
      "Converted 1 of 4 rules into 1 filter.",
    ]
  })
}

test "a forward that always reaches a stop isn't undone by a later reject" {
  script = [
    `require ["fileinto", "reject"];`,
    `if address "from" "a@x.example" {`,
    `  redirect "b@x.example";`,
    `  if size :over 1M { fileinto "Big"; }`,
    `  stop;`,
    `}`,
    `reject "no";`,
  ].join("\n")
  with_tool(() => {
    expect report_on(script) == [
      "rule 1 (line 2): 2 filters",
      "rule 2 (line 4): 1 filter",
      "rule 3 (line 5): needs no filter, since it has no actions of its own",
      "rule 4 (line 7): UNTRANSLATABLE: it needs the command `reject`",
      "Converted 3 of 4 rules into 3 filters.",
    ]
  })
}

test "a command that no mail gets to isn't said to intercept a rule or make its flag late" {
  with_tool(() => {
    command = each(`reject "No";`, `fileinto :copy "A";`)
    script = "if exists \"a\" \{ stop; } if exists \"a\" \{ {command} } addflag \"f\";"
    expect report_on(script)[2] == "rule 3 (line 1): 1 filter; rule 1 can intercept it"
  })
}

test "a vacation may follow another unless that's known to be impossible" {
  with_tool(() => {
    two_replies =
      `if address "from" "a@x" { vacation "A"; } if address "from" "b@x" { vacation "B"; } keep;`
    held_back = "rule 3 (line 1): HELD BACK: it depends on rule 2 (line 1)"
    expect report_on(two_replies)[2] == held_back
    expect report_on(two_replies, "--one-sender")[2] == "rule 3 (line 1): 1 filter"

    by_body = `if body "x" { vacation "A"; } if not body "x" { vacation "B"; } keep;`
    expect report_on(by_body)[2] == held_back
  })
}

test "a delete is held back if an earlier forward of its mail is left out" {
  with_tool(() => {
    forwarding = `if envelope "to" "me@old.example" { redirect :copy "me@new.example"; }`
    expect report_on("{forwarding} discard;")[1]
      == "rule 2 (line 1): HELD BACK: it depends on rule 1 (line 1)"
    expect written().is_empty()

    expect report_on(`if size :over 9 { redirect :copy "me@new.example"; } discard;`)[1]
      == "rule 2 (line 1): 1 filter"
  })
}

test "a delete is held back if a later forward of its mail is left out" {
  with_tool(() => {
    script = "require [\"body\", \"copy\"];\n{invoice} \{ discard; }\n{forwarding_totals}"
    expect report_on(script) == [
      "rule 1 (line 2): HELD BACK: rule 2 (line 3) may forward what it deletes",
      "rule 2 (line 3): UNTRANSLATABLE: it needs the test `body` on line 3",
      "Converted 0 of 2 rules into 0 filters.",
    ]
    expect written().is_empty()
  })
}

test "a delete is held back if a later forward of its mail is held back, or is too long" {
  with_tool(() => {
    script = [
      `require ["body", "copy"];`,
      `if header :contains "subject" "lottery" { discard; stop; }`,
      `if size :over 1M { discard; }`,
      `if size :under 10K { discard; }`,
      `if allof (size :under 100K, body :contains "private") { stop; }`,
      "if size :under 100K \{ {to_books} }",
    ].join("\n")
    expect report_on(script) == [
      "rule 1 (line 2): 1 filter",
      "rule 2 (line 3): 1 filter; rule 1 can intercept it",
      "rule 3 (line 4): HELD BACK: rule 5 (line 6) may forward what it deletes",
      "rule 4 (line 5): UNTRANSLATABLE: it needs the test `body` on line 5",
      "rule 5 (line 6): HELD BACK: it depends on rule 4 (line 5)",
      "Converted 2 of 5 rules into 2 filters.",
    ]

    expect report_on("discard; if header \"subject\" \"{"x".repeat(1500)}\" \{ {to_books} }")[0]
      == "rule 1 (line 1): HELD BACK: rule 2 (line 1) may forward what it deletes"
  })
}

test "a plain redirect is held back for a later forward, with the rules that depend on it" {
  with_tool(() => {
    script = [
      `require ["body", "copy", "fileinto"];`,
      invoice + ` { redirect "me@home.example"; }`,
      `elsif header :contains "subject" "party" { fileinto "Fun"; }`,
      forwarding_totals,
    ].join("\n")
    expect report_on(script) == [
      "rule 1 (line 2): HELD BACK: rule 3 (line 4) may forward what it deletes",
      "rule 2 (line 3): HELD BACK: it depends on rule 1 (line 2)",
      "rule 3 (line 4): UNTRANSLATABLE: it needs the test `body` on line 4",
      "Converted 0 of 3 rules into 0 filters.",
    ]
  })
}

test "holding back passes up a chain of forwards, and never in a circle" {
  with_tool(() => {
    script = [
      `if size :under 10 { discard; }`,
      `if size :under 30 { redirect "me@home.example"; }`,
      `elsif size :under 40 { redirect "you@home.example"; }`,
      "if allof (size :over 20, size :under 25, body \"x\") \{ {to_books} }",
    ].join("\n")
    expect report_on(script)[..3] == [
      "rule 1 (line 1): HELD BACK: rule 2 (line 2) may forward what it deletes",
      "rule 2 (line 2): HELD BACK: rule 4 (line 4) may forward what it deletes",
      "rule 3 (line 3): HELD BACK: it depends on rule 2 (line 2)",
    ]

    // Rule 3 depends on rule 1 as well, but to say so would explain nothing.
    expect report_on(`redirect "a@x.example"; if body "x" { stop; } redirect "b@x.example";`) == [
      "rule 1 (line 1): HELD BACK: rule 3 (line 1) may forward what it deletes",
      "rule 2 (line 1): UNTRANSLATABLE: it needs the test `body` on line 1",
      "rule 3 (line 1): HELD BACK: it depends on rule 2 (line 1)",
      "Converted 0 of 3 rules into 0 filters.",
    ]
  })
}

test "a delete that can't meet the forward that's left out is converted" {
  with_tool(() => {
    rest = each(
      `{ discard; stop; } if body "x"`,
      `{ discard; } elsif body "x"`,
      `{ discard; if size :over 9 { addflag "Big"; } stop; } if body "x"`,
      `{ discard; if size :over 9 { stop; } else { stop; } } if body "x"`,
      `{ discard; keep; } if body "x"`,
      `{ discard; } if size :over 9 { keep; } if allof (size :over 20, body "x")`,
      `{ discard; } if size :over 9 { stop; } if allof (size :over 20, body "x")`,
      `{ discard; } if body "x" { addflag "X"; } if size :over 9`,
    )
    expect report_on("{invoice} {rest} \{ {to_books} }")[0] == "rule 1 (line 1): 1 filter"
  })
}

const flagging: Str = `if size :over 10 { addflag "\\Deleted"; } `

test "a flag isn't converted if a later command may take it off" {
  with_tool(() => {
    command = each(
      `removeflag "\\Deleted"`,
      `removeflag ["a", "b \\DELETED"]`,
      `removeflag "${name}"`,
      `setflag "a"`,
      `keep :flags "a"`,
      `fileinto :copy :flags "a" "A"`,
      `include "more"`,
    )
    expect report_on("{flagging} if size :over 20 \{ {command}; }")[0]
      == "rule 1 (line 1): UNTRANSLATABLE: an untranslatable command in rule 2 (line 1) may undo it"
    expect written().is_empty()
  })
}

test "a flag that nothing can take off is converted" {
  with_tool(() => {
    script = each(
      flagging + `removeflag "\\Seen"; fileinto :copy "A"; vacation "Away";`,
      flagging + `if size :under 11 { setflag "a"; }`,
      `setflag "a"; ` + flagging,
    )
    _ = report_on(script)
    expect written() == ["when size over 10", `then flag "\\Deleted"`]
  })
}

// RFC 5232 stores a message with the flags that it has at that moment.
test "a flag isn't put on a message that may be stored without it" {
  with_tool(() => {
    expect report_on(`fileinto "A"; addflag "\\Deleted";`)[0]
      == "rule 1 (line 1): 1 filter; IN PART: it adds a flag after storing the message"
    expect written() == ["when always", `then move to "A"`]

    expect report_on(`if size :over 20 { keep; } ` + flagging)[1]
      == "rule 2 (line 1): 1 filter; IN PART: it adds a flag after rule 1 (line 1) may store the"
        + " message"
    expect written() == [
      "when size over 20",
      "then keep",
      "when size over 10 and size under 21",
      `then flag "\\Deleted"`,
    ]

    write_file("new", `when always then keep, flag "\\Deleted"`)
    write_file("mail", "Subject: This is over 20 bytes\n\n")
    expect comparison_on("mail")[0].starts_with("mail: UNKNOWN")
  })
}

const requires: Str = `require ["body", "fileinto", "imap4flags"];`
const receipts: Str = `if header :contains "subject" "receipt" { fileinto "Receipts"; }`
const from_shop: Str = `address "from" "news@shop.example"`
const shop: Text = "if " + from_shop + ` { addflag "\\Seen"; fileinto "Shop"; stop; }`
const parties: Str = `if header :contains "subject" "party" { fileinto "Fun"; stop; }`

test "a rule with a late flag is converted in part, and holds nothing back" {
  with_tool(() => {
    expect report_on("{requires}\n{receipts}\n{shop}\n{parties}") == [
      "rule 1 (line 2): 1 filter",
      "rule 2 (line 3): 2 filters; IN PART: it adds a flag after rule 1 (line 2) may store the"
        + " message",
      "rule 3 (line 4): 1 filter; rule 2 can intercept it",
      "Converted 2 of 3 rules, and 1 in part, into 4 filters.",
    ]

    write_file("box", mbox_of([
      mail("news@shop.example", "Your receipt"),
      mail("news@shop.example", "Party offers"),
      mail("ann@home.example", "Party receipt"),
    ]))
    offers = `box #2: same: flag "\\Seen", move to "Shop"`
    party = `box #3: same: move to "Fun", move to "Receipts"`
    both_moves = `move to "Receipts", move to "Shop"`
    expect comparison_on("box") == [
      "box #1: UNKNOWN: old: depends on rule 2 (line 3); new: {both_moves}",
      offers,
      party,
      "Messages: 2 the same, 0 different, 1 unknown.",
    ]

    // These rules say outright what the filters should do.
    meant = "if allof ({from_shop}, "
      + `not header :contains "subject" "receipt") { addflag "\\Seen"; }`
      + " {receipts} if {from_shop} \{ fileinto \"Shop\"; stop; } {parties}"
    write_file("old", meant)
    expect comparison_on("box") == [
      "box #1: same: {both_moves}",
      offers,
      party,
      "Messages: 3 the same, 0 different, 0 unknown.",
    ]
  })
}

test "a flag that's always late gets no filter" {
  with_tool(() => {
    late = "if " + from_shop + ` { fileinto "Shop"; addflag "\\Seen"; stop; }`
    expect report_on("{requires}\n{late}\n{parties}") == [
      "rule 1 (line 2): 1 filter; IN PART: it adds a flag after storing the message",
      "rule 2 (line 3): 1 filter; rule 1 can intercept it",
      "Converted 1 of 2 rules, and 1 in part, into 2 filters.",
    ]

    expect report_on("if size :over 5 \{ keep; } {flagging}").last()
      == "Converted 1 of 2 rules, and 1 in part, into 1 filter."
  })
}

test "a flag that's dropped isn't said to have had no effect" {
  script = [
    `require ["fileinto", "imap4flags"];`,
    `fileinto "A";`,
    `if size :over 1 { addflag "x"; }`,
    `fileinto "B";`,
  ].join("\n")
  with_tool(() => {
    expect report_on(script) == [
      "rule 1 (line 2): 1 filter",
      "rule 2 (line 3): 0 filters; IN PART: it adds a flag after rule 1 (line 2) may store the message",
      "rule 3 (line 4): 1 filter",
      "Converted 2 of 3 rules, and 1 in part, into 2 filters.",
    ]
  })
}

test "each of a rule's flags goes on the messages that it was in time for" {
  with_tool(() => {
    _ = report_on(
      `if size :over 20 { addflag "a"; keep; } addflag "a b c"; fileinto "A"; addflag "d";`
    )
    expect written()[2..] == [
      "when always",
      `then flag "a", move to "A"`,
      "when size under 21",
      `then flag "b", flag "c"`,
    ]

    // What's stored first never gets to the flag, so it needs no filter of its own.
    _ = report_on(
      `if size :over 20 { keep; } if size :over 20 { stop; } if size :under 5 { stop; }`
        + ` addflag "a"; keep;`
    )
    expect written()[2..] == ["when size under 21 and size over 4", `then flag "a", keep`]
  })
}

test "a flag is late even if a third rule may have added it in time" {
  with_tool(() => {
    _ = report_on(`if body "x" { addflag "a"; } if size :over 20 { keep; } addflag "a";`)
    expect written() == ["when size over 20", "then keep", "when size under 21", `then flag "a"`]
  })
}

test "a late flag is held back with any rule that may store the message first" {
  with_tool(() => {
    by_body = `if body :contains "receipt" { fileinto "Receipts"; }`
    expect report_on("{requires}\n{by_body}\n{shop}") == [
      "rule 1 (line 2): UNTRANSLATABLE: it needs the test `body` on line 2",
      "rule 2 (line 3): HELD BACK: it depends on rule 1 (line 2)",
      "Converted 0 of 2 rules into 0 filters.",
    ]

    script = each(
      receipts + ` fileinto :copy "All"; ` + shop,
      "{invoice} \{ discard; } els{receipts} {shop} {forwarding_totals}",
    )
    expect report_on(script)[2] == "rule 3 (line 1): HELD BACK: it depends on rule 2 (line 1)"
  })
}

test "a rule with a late flag is still left out for any other reason" {
  with_tool(() => {
    expect report_on(`keep; addflag "a"; if size :over 9 { removeflag "a"; }`)[0]
      == "rule 1 (line 1): UNTRANSLATABLE: an untranslatable command in rule 2 (line 1) may undo it"
    expect report_on(receipts + ` addflag "a"; discard; ` + forwarding_totals)[1]
      == "rule 2 (line 1): HELD BACK: rule 3 (line 1) may forward what it deletes"

    // Only the flag's condition is too long.
    expect report_on("{receipts} {shop}", "--max-length 40")[1]
      == "rule 2 (line 1): UNTRANSLATABLE: a condition of 64 characters can't be split to fit"
        + " --max-length 40"
  })
}

test "a flag that every stored copy gets is converted" {
  with_tool(() => {
    before = each(
      `if size :over 20 { keep; stop; }`,
      `if size :under 11 { keep; }`,
      `if size :over 20 { addflag "\\Deleted"; keep; }`,
      `if size :over 20 { redirect "a@x.example"; }`,
    )
    expect report_on("{before} {flagging} keep;").last() == "Converted 3 of 3 rules into 3 filters."
  })
}

test "a command that changes the message holds back the rules after it" {
  with_tool(() => {
    command = each(`deleteheader "subject"`, `replace :subject "Hi" "Gone"`, "foreverypart")
    (spam, other) = (`if header "subject" "spam"`, `if not header "subject" "spam" { keep; }`)
    expect report_on("{spam} \{ {command}; } {other}")[1]
      == "rule 2 (line 1): HELD BACK: it depends on rule 1 (line 1)"
    expect report_on("{spam} \{ {command}; stop; } {other}")[1] == "rule 2 (line 1): 1 filter"
    expect report_on("{spam} \{ {command}; } els{other}")[1] == "rule 2 (line 1): 1 filter"
  })
}

test "a command or test that may change the message holds back the rules after it" {
  with_tool(() => {
    (spam, other) = (`if header "subject" "spam"`, `if not header "subject" "spam" { keep; }`)
    for edit_step in [
      `include "more";`,
      `filter "retitle";`,
      `if filter "retitle" {}`,
      `if false {} elsif not convert "image/tiff" "image/jpeg" "pix-x=9" {}`,
    ] {
      _ = report_on("{spam} \{ {edit_step} } {other}")
      expect written().is_empty()
    }

    for harmless in [`reject "No";`, `redirect "nobody";`, `if body "filter" {}`] {
      _ = report_on("{spam} \{ {harmless} } {other}")
      expect written() == [`when not subject is "spam"`, "then keep"]
    }
  })
}

test "a stop only ends a change's reach if no later test decides it" {
  with_tool(() => {
    (spam, other) = (`if header "subject" "spam"`, `if not header "subject" "spam" { keep; }`)
    change = `deleteheader "subject";`
    _ = report_on("{spam} \{ {change} if size :over 9 \{} stop; } {other}")
    expect written() == [`when not subject is "spam"`, "then keep"]

    _ = report_on("{spam} \{ {change} } {spam} \{ stop; } {other}")
    expect written().is_empty()

    // The change lets the mail past the second `stop`, and on to the `reject`.
    _ = report_on("{spam} \{ {to_books} } {change} {spam} \{ stop; } reject \"No\";")
    expect written().is_empty()
  })
}

test "rules for spam marks, lists and aliases are converted" {
  with_tool(() => {
    script = [
      `require ["fileinto"];`,
      `if header :is "X-Spam-Flag" "YES" { fileinto "Junk"; stop; }`,
      `if header :contains "List-Id" "dev talk" { fileinto "Dev"; stop; }`,
      `if address :is ["To", "Cc"] "shop@me.example" { fileinto "Shop"; stop; }`,
      `if exists ["List-Unsubscribe", "Precedence"] { discard; }`,
    ].join("\n")
    expect report_on(script) == [
      "rule 1 (line 2): 1 filter",
      "rule 2 (line 3): 1 filter; rule 1 can intercept it",
      "rule 3 (line 4): 1 filter; rules 1, 2 can intercept it",
      "rule 4 (line 5): 1 filter; rules 1, 2, 3 can intercept it",
      "Converted 4 of 4 rules into 4 filters.",
      "The filters need these headers: cc, list-id, list-unsubscribe, precedence, to, x-spam-flag.",
    ]

    (from, off) = ("From: a@x.example", "List-Unsubscribe: <mailto:off@x.example>")
    messages = [
      "{from}\nTo: shop@me.example\nX-Spam-Flag: NO\nx-spam-flag: yes\n\nHello",
      "{from}\nCc: shop@me.example\nList-Id: =?utf-8?q?D=65v?=\n Talk <dev.lists.example>\n\nHello",
      "{from}\nTo: b@x.example\nCc: Buyers: c@x.example,\n Shop@Me.example;\n{off}\n"
        + "Precedence: bulk\n\nHello",
      "{from}\nTo: \"shop@me.example\" <b@x.example>\n{off}\nPrecedence:\n\nHello",
      "{from}\nTo: b@x.example\n{off}\n\nPrecedence: bulk\nX-Spam-Flag: YES",
    ]
    write_file("box", mbox_of(messages))
    expect comparison_on("box") == [
      `box #1: same: move to "Junk"`,
      `box #2: same: move to "Dev"`,
      `box #3: same: move to "Shop"`,
      "box #4: same: delete",
      "box #5: same: left alone",
      "Messages: 5 the same, 0 different, 0 unknown.",
    ]
  })
}

test "--one-sender says nothing of recipients or repeated headers" {
  (ann, bob) = (`address "from" "ann@x.example"`, `address "from" "bob@x.example"`)
  script = [
    `require ["fileinto"];`,
    "if allof ({ann}, " + `address "to" "a@me.example") { keep; stop; }`,
    "if allof ({ann}, " + `address "to" "b@me.example") { discard; stop; }`,
    "if allof ({bob}, " + `not exists "List-Id") { fileinto "Bob"; stop; }`,
    "if allof ({bob}, " + `header :is "list-id" "dev") { fileinto "Dev"; stop; }`,
    "if allof ({bob}, " + `header :is "list-id" "ops") { fileinto "Ops"; stop; }`,
  ].join("\n")
  with_tool(() => {
    expect report_on(script, "--one-sender") == [
      "rule 1 (line 2): 1 filter",
      "rule 2 (line 3): 1 filter; rule 1 can intercept it",
      "rule 3 (line 4): 1 filter",
      "rule 4 (line 5): 1 filter",
      "rule 5 (line 6): 1 filter; rule 4 can intercept it",
      "Converted 5 of 5 rules into 5 filters.",
      "The filters need these headers: list-id, to.",
    ]
  })
}

test "the report names just the headers that the written filters test" {
  with_tool(() => {
    unwritten = each(
      `if exists ["From", "Subject"] { keep; }`,
      `if anyof (exists "a", not exists "a") { keep; }`,
      `if exists "a" { stop; }`,
      `if exists "a" { discard; } ` + forwarding_totals,
    )
    expect report_on(unwritten).last()?.starts_with("Converted ") == true

    // An exclusion counts, and the line comes before any advice.
    one_sender = `allof (address "from" "a@x", not address "from" "b@x")`
    script = "if exists \"B\" \{ stop; } keep; if {one_sender} \{ keep; }"
    expect report_on(script, "--max-length 40")[3..] == [
      "Converted 2 of 3 rules into 1 filter.",
      "The filters need these headers: b.",
      "If the new service refuses mail with two senders or subjects, try --one-sender.",
    ]
  })
}

test "a rule that tests a header in --no-header is left out" {
  script = [
    `require ["envelope", "fileinto"];`,
    `if address "To" "shop@me.example" { fileinto "Shop"; stop; }`,
    `if exists ["List-Id", "X-Trusted"] { keep; stop; }`,
    `if header :contains "Precedence" "bulk" { discard; stop; }`,
    `if not header :is "X-Spam-Flag" "NO" { discard; stop; }`,
    `if address "X-Owner" "me@me.example" { keep; stop; }`,
    `if envelope "to" "me@me.example" { keep; }`,
  ].join("\n")
  with_tool(() => {
    names = each("x-spam-flag,X-TRUSTED", "x-spam-flag --no-header X-TRUSTED")
    expect report_on(script, "--no-header {names}") == [
      "rule 1 (line 2): 1 filter",
      `rule 2 (line 3): UNTRANSLATABLE: it needs a test of the header "X-Trusted" on line 3`,
      "rule 3 (line 4): HELD BACK: it depends on rule 2 (line 3)",
      `rule 4 (line 5): UNTRANSLATABLE: it needs a test of the header "X-Spam-Flag" on line 5`,
      `rule 5 (line 6): UNTRANSLATABLE: it needs a test of the header "X-Owner" on line 6`,
      "rule 6 (line 7): UNTRANSLATABLE: it needs the test `envelope` on line 7",
      "Converted 1 of 6 rules into 1 filter.",
      "The filters need these headers: to.",
    ]
    expect written() == [`when address in "to" is "shop@me.example"`, `then move to "Shop"`]
  })
}

test "--no-header can't name From, Subject, or an empty or invalid header" {
  with_tool(() => {
    write_file("old", "keep;")
    names = each("x-spam-flag,Subject", "FROM", "", "a,", ",a", "a,,b", "a:", "é")
    result = run_command("convert old -o new --no-header={names}")
    expect (result.exit_code, result.stdout) == (2, "")
    expect result.stderr.contains("--no-header")
    expect read_file("new") is none
  })
}

test "--no-forward drops a forward, and compare shows the difference" {
  script = [
    `require ["fileinto", "copy"];`,
    `if address "from" "spam@x.example" { discard; stop; }`,
    "{invoice} \{ {to_books} fileinto \"Money\"; stop; }",
    `if address :domain "from" "shop.example" { fileinto "Shop"; }`,
  ].join("\n")
  with_tool(() => {
    expect report_on(script, "--no-forward") == [
      "rule 1 (line 2): 1 filter",
      "rule 2 (line 3): 1 filter; rule 1 can intercept it;"
        + ` IN PART: it forwards to "books@home.example"`,
      "rule 3 (line 4): 1 filter; rules 1, 2 can intercept it",
      "Converted 2 of 3 rules, and 1 in part, into 3 filters.",
    ]

    write_file("box", mbox_of([
      mail("spam@x.example", "invoice"),
      mail("a@shop.example", "Your invoice"),
      mail("a@shop.example", "Sale"),
    ]))
    expect comparison_on("box") == [
      "box #1: same: delete",
      `box #2: DIFFERENT: old: forward to "books@home.example", move to "Money";`
        + ` new: move to "Money"`,
      `box #3: same: move to "Shop"`,
      "Messages: 2 the same, 1 different, 0 unknown.",
    ]

    expect report_on(script) == [
      "rule 1 (line 2): 1 filter",
      "rule 2 (line 3): 1 filter; rule 1 can intercept it",
      "rule 3 (line 4): 1 filter; rules 1, 2 can intercept it",
      "Converted 3 of 3 rules into 3 filters.",
    ]
  })
}

test "a filter that only forwarded isn't written, but its rule still intercepts" {
  script = [
    `require ["fileinto", "copy"];`,
    `if exists "List-Id" { redirect :copy "b@x.example"; redirect :copy "a@x.example";`
      + ` redirect :copy "b@x.example"; stop; }`,
    `if header :contains "subject" "party" { fileinto "Fun"; }`,
    `if address "to" "the-whole-family-and-all-their-friends@me.example"`
      + ` { redirect :copy "c@x.example"; }`,
  ].join("\n")
  with_tool(() => {
    expect report_on(script, "--no-forward --max-length 60") == [
      `rule 1 (line 2): 0 filters; IN PART: it forwards to "b@x.example", "a@x.example"`,
      "rule 2 (line 3): 1 filter; rule 1 can intercept it",
      `rule 3 (line 4): 0 filters; rule 1 can intercept it; IN PART: it forwards to "c@x.example"`,
      "Converted 1 of 3 rules, and 2 in part, into 1 filter.",
      "The filters need these headers: list-id.",
    ]

    write_file("box", mbox_of([
      "From: z@x.example\nList-Id: dev\nSubject: party\n\nHello",
      "From: z@x.example\nSubject: party\n\nHello",
    ]))
    expect comparison_on("box") == [
      `box #1: DIFFERENT: old: forward to "a@x.example", forward to "b@x.example"; new: left alone`,
      `box #2: same: move to "Fun"`,
      "Messages: 1 the same, 1 different, 0 unknown.",
    ]
  })
}

test "forwards are listed after a late flag, and not for a rule that's left out" {
  script = [
    `require ["fileinto", "copy", "imap4flags"];`,
    `if address "from" "boss@work.example"`
      + ` { keep; addflag "work"; redirect :copy "a@x.example"; stop; }`,
    `if header "X-Spam-Flag" "YES" { redirect :copy "abuse@x.example"; fileinto "Junk"; stop; }`,
    "{invoice} \{ {to_books} fileinto \"Money\"; }",
  ].join("\n")
  with_tool(() => {
    expect report_on(script, "--no-forward --no-header x-spam-flag") == [
      "rule 1 (line 2): 1 filter; IN PART: it adds a flag after storing the message;"
        + ` it forwards to "a@x.example"`,
      `rule 2 (line 3): UNTRANSLATABLE: it needs a test of the header "X-Spam-Flag" on line 3`,
      "rule 3 (line 4): HELD BACK: it depends on rule 2 (line 3)",
      "Converted 0 of 3 rules, and 1 in part, into 1 filter.",
    ]
  })
}

test "--no-forward makes no difference to a script that doesn't forward" {
  script = [
    `require ["fileinto"];`,
    `if address "from" "ann@x.example" { fileinto "Ann"; stop; }`,
    `if address "from" "bob@x.example" { discard; stop; }`,
  ].join("\n")
  with_tool(() => {
    report = report_on(script, "--one-sender --no-forward")
    expect report == [
      "rule 1 (line 2): 1 filter",
      "rule 2 (line 3): 1 filter",
      "Converted 2 of 2 rules into 2 filters.",
    ]

    filters = read_file("new")
    expect report_on(script, "--one-sender") == report and read_file("new") == filters
  })
}

const to_home: Str = `redirect "me@home.example";`
const forwards_home: Str = `it forwards to "me@home.example"`

test "a rule that loses its forward doesn't delete the only copy" {
  with_tool(() => {
    commands = each(copy to_home, `discard; redirect :copy "me@home.example";`)
    expect report_on("{invoice} \{ {commands} stop; } discard;", "--no-forward") == [
      "rule 1 (line 1): 0 filters; IN PART: its delete is dropped with its forward; {forwards_home}",
      "rule 2 (line 1): 1 filter; rule 1 can intercept it",
      "Converted 1 of 2 rules, and 1 in part, into 1 filter.",
    ]
    expect written() == [`when not subject contains "invoice"`, "then delete"]
  })
}

test "a redirect of mail that's saved anyway has no delete to lose" {
  with_tool(() => {
    expect report_on("{to_home} keep;", "--no-forward")[0]
      == "rule 1 (line 1): 1 filter; IN PART: {forwards_home}"
    expect report_on("{invoice} \{ {to_home} } keep;", "--no-forward")[0]
      == "rule 1 (line 1): 0 filters; IN PART: {forwards_home}"
  })
}

test "a redirect isn't left out for the sake of a delete that's dropped" {
  with_tool(() => {
    later = each(copy forwarding_totals, `if body "x" { keep; }`)
    script = "{invoice} \{ {to_home} addflag \"f\"; } {later}"
    expect not report_on(script)[0].contains("filter")
    expect report_on(script, "--no-forward")[0]
      == "rule 1 (line 1): 1 filter; IN PART: its delete is dropped with its forward; {forwards_home}"
    expect written() == [`when subject contains "invoice"`, `then flag "f"`]

    expect report_on("{invoice} \{ {to_home} }", "--no-forward --max-length 5")[0]
      .starts_with("rule 1 (line 1): 0 filters; IN PART")
  })
}

test "another rule's delete skips the mail that's no longer forwarded" {
  with_tool(() => {
    (forwarding, deleting) =
      ("{invoice} \{ {to_books} }", `if size :over 9 { addflag "f"; discard; }`)
    filters: List<Text> = [
      "when size over 9",
      `then flag "f"`,
      `when size over 9 and not subject contains "invoice"`,
      "then delete",
    ]
    expect report_on("{forwarding}\n{deleting}", "--no-forward")[1..] == [
      "rule 2 (line 2): 2 filters; IN PART: its delete skips mail that rule 1 (line 1) may forward",
      "Converted 0 of 2 rules, and 2 in part, into 2 filters.",
    ]
    expect written() == filters

    expect report_on("{deleting}\n{forwarding}", "--no-forward")[0]
      == "rule 1 (line 1): 2 filters; IN PART: its delete skips mail that rule 2 (line 2) may forward"
    expect written() == filters

    // Mail that stops before the forward is still deleted.
    _ = report_on("discard; if size :over 9 \{ stop; } {forwarding}", "--no-forward")
    expect written() == [`when size over 9 or not subject contains "invoice"`, "then delete"]

    expect report_on("{to_books} {invoice} \{ discard; }", "--no-forward")[1]
      == "rule 2 (line 1): 0 filters; IN PART: its delete skips mail that rule 1 (line 1) may forward"
  })
}

test "a delete that can't meet a dropped forward is converted in full" {
  with_tool(() => {
    script = each(
      "{invoice} \{ discard; stop; } {to_books}",
      "{invoice} \{ discard; } else \{ {to_books} }",
      "{invoice} \{ discard; } if size :over 9 \{ stop; } if size :over 20 \{ {to_books} }",
      "{invoice} \{ discard; } if size :over 9 \{ {to_books} keep; }",
      "if size :over 9 \{ {to_books} stop; } {invoice} \{ discard; }",
      "if size :over 9 \{ {to_books} } else \{ discard; }",
      "if size :over 9 \{ {to_books} } if size :under 5 \{ discard; }",
      "if size :over 9 \{ {to_books} } if size :over 5 \{ keep; } discard;",
    )
    report = report_on(script, "--no-forward")
    expect report.last()?.contains(", and 1 in part,") == true
    expect written().has("then delete")
  })
}

test "a delete that can't skip just the forwarded mail is dropped, and holds nothing back" {
  with_tool(() => {
    script = "{invoice} \{ {to_books} } if size :over 9 \{ discard; stop; } keep;"
    expect report_on(script, "--no-forward --max-length 20")[1..] == [
      "rule 2 (line 1): 0 filters; IN PART: its delete is dropped, since no filter can skip just the"
        + " mail that rule 1 (line 1) may forward",
      "rule 3 (line 1): 1 filter; rule 2 can intercept it",
      "Converted 1 of 3 rules, and 2 in part, into 1 filter.",
    ]
    expect written() == ["when size under 10", "then keep"]
  })
}

test "a delete isn't refused for the length of a filter that isn't written" {
  script = [
    `require "copy";`,
    `redirect :copy "me@x.example";`,
    `if header :contains "subject" "a very long subject" { discard; }`,
  ].join("\n")
  with_tool(() => {
    expect report_on(script, "--no-forward --max-length {each(37, 38)}") == [
      `rule 1 (line 2): 0 filters; IN PART: it forwards to "me@x.example"`,
      "rule 2 (line 3): 0 filters; IN PART: its delete skips mail that rule 1 (line 2) may forward",
      "Converted 0 of 2 rules, and 2 in part, into 0 filters.",
    ]
  })
}

test "with --no-forward, a delete's length counts as it would be written, if at all" {
  with_tool(() => {
    long = `header :contains "subject" "a very long subject"`
    (forwarding, options) = ("if size :over 9 \{ {to_books} }", "--no-forward --max-length 37")
    _ = report_on(
      "{forwarding} if anyof (allof (size :over 9, {long}), size :under 5) \{ discard; }",
      options,
    )
    expect written() == ["when size under 5", "then delete"]

    expect report_on("{forwarding} if {long} \{ discard; }", options)[1]
      .starts_with("rule 2 (line 1): 0 filters; IN PART: its delete is dropped, since no filter")
    expect report_on("if {long} \{ discard; } {forwarding_totals}", options)[0]
      == "rule 1 (line 1): HELD BACK: rule 2 (line 1) may forward what it deletes"

    // The flag's filter would be written, and so would a delete that meets no forward.
    too_long = each(
      "{to_books} if {long} \{ discard; addflag \"f\"; }",
      "if false \{ {to_books} } if {long} \{ discard; }",
    )
    expect report_on(too_long, options)[1].contains("UNTRANSLATABLE: a condition of 38 characters")
  })
}

test "--no-forward still holds a delete back for a forward that's left out" {
  with_tool(() => {
    script = each(
      "{invoice} \{ discard; } {forwarding_totals}",
      "{forwarding_totals} {invoice} \{ discard; }",
      "{invoice} \{ discard; } if body \"x\" \{ stop; } {to_books}",
      "{invoice} \{ discard; } vacation \"Away\"; {to_books}",
    )
    report = report_on(script, "--no-forward")
    expect report == report_on(script) and report.any(line => line.contains("HELD BACK"))
  })
}

test "a left-out rule that can't meet forwarded mail has no say in what a delete skips" {
  with_tool(() => {
    script = [
      "discard;",
      `if allof (size :over 9, body "x") { stop; }`,
      "if size :under 5 \{ {to_books} }",
    ].join("\n")
    expect report_on(script, "--no-forward")[0]
      == "rule 1 (line 1): 1 filter; IN PART: its delete skips mail that rule 3 (line 3) may forward"
    expect written() == ["when size over 4", "then delete"]
  })
}

fn refusal(message: Str) -> CommandResult {
  CommandResult { exit_code: 2, stderr: "mail-rules: {message}\n" }
}

test "nothing is written if the input is wrong" {
  with_tool(() => {
    write_file("old", example)
    write_file("broken", "keep;\nstop")
    expect run_command("convert broken -o new") == refusal("broken:2:5: expected `;` or a block")
    expect run_command("convert absent -o new") == refusal("\"absent\": no such file or folder")
    expect run_command("convert old -o ./old") == refusal("--out would overwrite the old rules")
    expect run_command("convert old -o new --max-length 0").exit_code == 2
    expect run_command("convert old -o absent/new").exit_code == 3
    expect read_file("new") is none
    expect read_file("old") == example
  })
}

// A condition that was cut short would have lost its exclusions.
test "whatever fails, the filter file is never half written" {
  with_tool(() => {
    write_file("old", two_senders)
    check_all_or_nothing("convert old -o new")
  })
}

test "the example's samples show what the held-back rules would have done" {
  with_tool(() => {
    write_file("box", example_mail)
    _ = report_on(example)
    expect comparison_on("box") == [
      "box #1: same: keep",
      `box #2: same: move to "Work"`,
      "box #3: DIFFERENT: old: delete; new: left alone",
      `box #4: DIFFERENT: old: forward to "books@home.example"; new: left alone`,
      "Messages: 2 the same, 2 different, 0 unknown.",
    ]
  })
}

test "the comparison uses the filters as they are in the file" {
  with_tool(() => {
    write_file("joint", "From: a@x, b@x\n\n")
    _ = report_on(two_senders)
    expect comparison_on("joint")
      == ["joint: same: keep", "Messages: 1 the same, 0 different, 0 unknown."]

    write_file("new", `when sender is "B@x" then delete`)
    expect comparison_on("joint")[0] == "joint: DIFFERENT: old: keep; new: delete"

    // The old rules never test this header.
    write_file("new", `when has "list-id" then delete`)
    write_file("list", "List-Id: dev\n\n")
    expect comparison_on("list")[0] == "list: DIFFERENT: old: left alone; new: delete"
  })
}

test "the comparison reads lists and tests of other headers" {
  script = [
    `require ["imap4flags"];`,
    `if allof (address :localpart :matches "Delivered-To" "shop*",`
      + ` address :domain :matches "Reply-To" "*.example") { addflag "shop"; }`,
    `if allof (header :contains "List-Id" "",`
      + ` not header :contains ["List-Id", "X-Topic"] ["dev", "ops"]) { addflag "other"; }`,
    `if address ["to", "cc"] ["c@me.example", "d@me.example", "e@me.example"] { stop; }`,
    `if address "from" ["a@x.example", "b@x.example"] { discard; }`,
  ].join("\n")
  filters = [
    `when sender is ["a@x.example", "b@x.example"]`
      + ` and not address in ["to", "cc"] is ["c@me.example", "d@me.example"]`,
    "then delete",
    `when user in "delivered-to" starts with "shop" and domain in "reply-to" ends with ".example"`,
    `then flag "shop"`,
    `when has "list-id" and not header ["list-id", "x-topic"] contains ["dev", "ops"]`,
    `then flag "other"`,
  ].join("\n")
  messages = [
    "From: b@x.example\nTo: undisclosed-recipients:;\n\nHello",
    "From: a@x.example\nTo: z@x.example\nCc: y@x.example, d@me.example\nList-Id: news\n"
      + "X-Topic: Ops\n\nHello",
    "From: z@x.example\nDelivered-To: me@me.example\nDelivered-To: shop1@me.example\n"
      + "Reply-To: Help <help@store.example>\nList-Id: news\n\nHello",
    "From: a@x.example\nTo: e@me.example\n\nHello",
  ]
  with_tool(() => {
    write_file("old", script)
    write_file("new", filters)
    write_file("box", mbox_of(messages))
    expect comparison_on("box") == [
      "box #1: same: delete",
      "box #2: same: left alone",
      `box #3: same: flag "other", flag "shop"`,
      "box #4: DIFFERENT: old: left alone; new: delete",
      "Messages: 3 the same, 1 different, 0 unknown.",
    ]

    write_file("new", "when not sender is [] then delete")
    expect run_command("compare old new box").exit_code == 2
  })
}

test "a result that hangs on an untranslatable rule is never called the same" {
  script = [
    `if address "from" "a@x" { stop; } elsif address "from" "b@x" { vacation "Away"; }`,
    `elsif address "from" "c@x" { keep; } elsif body "secret" { discard; }`,
  ].join("\n")
  with_tool(() => {
    for name in ["a", "b", "c", "d"] { write_file(name, "From: {name}@x\n\n") }
    _ = report_on(script, "--one-sender")
    expect comparison_on("a b c d") == [
      "a: same: left alone",
      "b: UNKNOWN: old: depends on rule 2 (line 1); new: left alone",
      "c: same: keep",
      "d: UNKNOWN: old: depends on rule 4 (line 2); new: left alone",
      "Messages: 2 the same, 0 different, 2 unknown.",
    ]
  })
}

test "each message of an mbox is compared, however the file was saved" {
  (mark, ending, count) = (each("", "\u{feff}"), each("\n", "\r\n"), each(1..=3))
  message = "From a@x Mon Jan  4 09:00:00 2027\nFrom: a@x\n\nHello\n\n".replace("\n", ending)
  with_tool(() => {
    write_file("old", `if size :under 21 { keep; }`)
    write_file("new", "when always then keep")
    write_file("box", "{mark}{message.repeat(count)}")
    expect comparison_on("box").last() == "Messages: {count} the same, 0 different, 0 unknown."
  })
}

test "wrong samples and filters are refused" {
  with_tool(() => {
    write_file("old", example)
    write_file("new", "")
    write_file("letter", "From me to you\n")
    expect run_command("compare old new old") == refusal("old isn't a mail message")
    expect run_command("compare old new absent") == refusal("\"absent\": no such file or folder")
    expect run_command("compare old old old") == refusal("old:1:1: expected `when`")
    expect run_command("compare old new letter").exit_code == 2
    expect run_command("compare old new").exit_code == 2
  })
}
