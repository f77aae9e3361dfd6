// --one-sender, and the advice to try it.
import server/scenarios
import ../main { report_on, two_senders, with_tool, written }

with scenarios

test "--one-sender drops exclusions, and the limits decide what's split" {
  with_tool(() => {
    expect report_on(two_senders, "--max-length 20")[1..] == [
      "rule 2 (line 1): UNTRANSLATABLE: a condition of 39 characters can't be split to fit"
        + " --max-length 20",
      "Converted 1 of 2 rules into 1 filter.",
      "If the new service refuses mail with two senders or subjects, try --one-sender.",
    ]

    expect report_on(two_senders, "--max-length 20 --one-sender").last()
      == "Converted 2 of 2 rules into 3 filters."
    expect written()[2..]
      == [`when sender is "b@x"`, "then delete", `when sender is "c@x"`, "then delete"]

    expect report_on(two_senders, "--max-length 20 --one-sender --max-parts 1")[1]
      == "rule 2 (line 1): UNTRANSLATABLE: splitting its condition went past --max-parts 1"
  })
}

test "--one-sender isn't advised if it would change nothing" {
  script = [
    `require "fileinto";`,
    `if exists "List-Id" { fileinto "Lists"; stop; }`,
    `if address "to" "family@me.example" { fileinto "Family"; }`,
  ].join("\n")
  with_tool(() => {
    expect report_on(script, "--max-length 40") == [
      "rule 1 (line 2): 1 filter",
      "rule 2 (line 3): UNTRANSLATABLE: a condition of 60 characters can't be split to fit"
        + " --max-length 40",
      "Converted 1 of 2 rules into 1 filter.",
      "The filters need these headers: list-id.",
    ]
  })
}

test "--one-sender is advised if it would make a late flag fit" {
  script = [
    `require ["fileinto", "imap4flags"];`,
    `if address "from" "ann@x.example" { fileinto "Ann"; }`,
    `if address "from" "bob@x.example" { addflag "x"; }`,
  ].join("\n")
  with_tool(() => {
    expect report_on(script, "--max-length 40") == [
      "rule 1 (line 2): 1 filter",
      "rule 2 (line 3): UNTRANSLATABLE: a condition of 59 characters can't be split to fit"
        + " --max-length 40",
      "Converted 1 of 2 rules into 1 filter.",
      "If the new service refuses mail with two senders or subjects, try --one-sender.",
    ]
  })
}

test "--one-sender says nothing of recipients or repeated headers" {
  (ann, bob) = (`address "from" "ann@x.example"`, `address "from" "bob@x.example"`)
  script = [
    `require ["fileinto"];`,
    "if allof ({ann}, " + `address "to" "a@me.example") { keep; stop; }`,
    "if allof ({ann}, " + `address "to" "b@me.example") { discard; stop; }`,
    "if allof ({bob}, " + `not exists "List-Id") { fileinto "Bob"; stop; }`,
    "if allof ({bob}, " + `header :is "list-id" "dev") { fileinto "Dev"; stop; }`,
    "if allof ({bob}, " + `header :is "list-id" "ops") { fileinto "Ops"; stop; }`,
  ].join("\n")
  with_tool(() => {
    expect report_on(script, "--one-sender") == [
      "rule 1 (line 2): 1 filter",
      "rule 2 (line 3): 1 filter; rule 1 can intercept it",
      "rule 3 (line 4): 1 filter",
      "rule 4 (line 5): 1 filter",
      "rule 5 (line 6): 1 filter; rule 4 can intercept it",
      "Converted 5 of 5 rules into 5 filters.",
      "The filters need these headers: list-id, to.",
    ]
  })
}
