// Commands that may save a message, stop, or end in an error.
import server/scenarios
import ../main { report_on, with_tool, written }

with scenarios

test "a delete isn't converted if a later include may or may not save the mail" {
  with_tool(() => {
    lottery = `if header :contains "subject" "lottery" `
    expect report_on(lottery + `{ discard; } include "more";`) == [
      "rule 1 (line 1): UNTRANSLATABLE: an untranslatable command in rule 2 (line 1) may undo it",
      "rule 2 (line 1): UNTRANSLATABLE: it needs the command `include`",
      "Converted 0 of 2 rules into 0 filters.",
    ]

    // The included script may stop before the `keep`.
    expect report_on(lottery + `{ discard; } include "more"; keep;`)[0].contains("may undo it")

    harmless = each(
      `{ discard; stop; } include "more";`,
      `{ discard; } else { include "more"; }`,
      `{ discard; keep; } include "more";`,
      `{ discard; } if size :over 9 { fileinto :copy "A"; }`,
    )
    expect report_on(lottery + harmless)[0] == "rule 1 (line 1): 1 filter"
  })
}

// After an error, Sieve keeps the message, and a service may drop all that the script asked for.
test "mail that an error may leave alone isn't forwarded or deleted" {
  with_tool(() => {
    script = each(
      `redirect :copy "a@x.example"; if size :over 9 { reject "No"; }`,
      `redirect "a@x.example"; keep; if size :over 9 { error "Too big"; }`,
      `if size :over 9 { redirect "nobody"; } discard;`,
      `if size :over 9 { redirect "${boss}"; } redirect "a@x.example";`,
      `vacation "Away"; if size :over 9 { vacation "Too big"; } discard;`,
    )
    _ = report_on(script)
    expect written().is_empty()
  })
}

test "an error that can't reach a rule's mail doesn't stop it converting" {
  with_tool(() => {
    script = each(
      `if size :over 9 { discard; stop; } redirect "nobody";`,
      `if size :under 10 { redirect "nobody"; } if size :over 9 { discard; }`,
      `vacation "Away"; if size :over 9 { discard; }`,
      `if size :over 5 { vacation "A"; } else { vacation "B"; } if size :over 9 { discard; }`,
      `if size :under 5 { vacation "A"; stop; } vacation "B"; if size :over 9 { discard; }`,
      `if exists "a" { vacation "A"; } if not exists "a" { vacation "B"; } if size :over 9 { discard; }`,
    )
    _ = report_on(script)
    expect written() == ["when size over 9", "then delete"]
  })
}

test "commands that are switched off hold nothing back" {
  script = [
    `require ["fileinto", "vacation", "include"];`,
    `if false { vacation "Away in May"; }`,
    `if false { include "old"; }`,
    `if true { vacation "Away in June"; }`,
    `if header :contains "subject" "invoice" { fileinto "Money"; }`,
  ].join("\n")
  with_tool(() => {
    expect report_on(script) == [
      "rule 1 (line 2): UNTRANSLATABLE: it needs the command `vacation`",
      "rule 2 (line 3): UNTRANSLATABLE: it needs the command `include`",
      "rule 3 (line 4): UNTRANSLATABLE: it needs the command `vacation`",
      "rule 4 (line 5): 1 filter",
      "Converted 1 of 4 rules into 1 filter.",
    ]
  })
}

test "a forward that always reaches a stop isn't undone by a later reject" {
  script = [
    `require ["fileinto", "reject"];`,
    `if address "from" "a@x.example" {`,
    `  redirect "b@x.example";`,
    `  if size :over 1M { fileinto "Big"; }`,
    `  stop;`,
    `}`,
    `reject "no";`,
  ].join("\n")
  with_tool(() => {
    expect report_on(script) == [
      "rule 1 (line 2): 2 filters",
      "rule 2 (line 4): 1 filter",
      "rule 3 (line 5): needs no filter, since it has no actions of its own",
      "rule 4 (line 7): UNTRANSLATABLE: it needs the command `reject`",
      "Converted 3 of 4 rules into 3 filters.",
    ]
  })
}

test "a command that no mail gets to isn't said to intercept a rule or make its flag late" {
  with_tool(() => {
    command = each(`reject "No";`, `fileinto :copy "A";`)
    script = "if exists \"a\" \{ stop; } if exists \"a\" \{ {command} } addflag \"f\";"
    expect report_on(script)[2] == "rule 3 (line 1): 1 filter; rule 1 can intercept it"
  })
}

test "a vacation may follow another unless that's known to be impossible" {
  with_tool(() => {
    two_replies =
      `if address "from" "a@x" { vacation "A"; } if address "from" "b@x" { vacation "B"; } keep;`
    held_back = "rule 3 (line 1): HELD BACK: it depends on rule 2 (line 1)"
    expect report_on(two_replies)[2] == held_back
    expect report_on(two_replies, "--one-sender")[2] == "rule 3 (line 1): 1 filter"

    by_body = `if body "x" { vacation "A"; } if not body "x" { vacation "B"; } keep;`
    expect report_on(by_body)[2] == held_back
  })
}

test "a second vacation holds back just the rules that its mail may meet" {
  script = [
    `require ["fileinto", "vacation"];`,
    `if size :over 10K { vacation "Away"; }`,
    `if size :over 1M { vacation "Too big"; }`,
    `if size :under 100K { fileinto "Small"; }`,
    `if size :over 500K { fileinto "Big"; }`,
  ].join("\n")
  with_tool(() => {
    expect report_on(script) == [
      "rule 1 (line 2): UNTRANSLATABLE: it needs the command `vacation`",
      "rule 2 (line 3): UNTRANSLATABLE: it needs the command `vacation`",
      "rule 3 (line 4): 1 filter",
      "rule 4 (line 5): HELD BACK: it depends on rule 2 (line 3)",
      "Converted 1 of 4 rules into 1 filter.",
    ]
  })
}
