// Lists, --max-length and --max-parts.
import server/scenarios
import ../main { report_on, with_tool, written }

with scenarios

test "exclusions from different rules are joined, and counted as they're written" {
  script = [
    `require ["fileinto"];`,
    `if address ["to", "cc"] "a@me.example" { fileinto "A"; stop; }`,
    `if header :contains "subject" "party" { fileinto "Fun"; stop; }`,
    `if anyof (address "cc" "b@me.example", address "to" "b@me.example") { fileinto "B"; stop; }`,
    `if address ["to", "cc"] "c@me.example" { fileinto "C"; stop; }`,
  ].join("\n")
  with_tool(() => {
    expect report_on(script, "--max-length 142") == [
      "rule 1 (line 2): 1 filter",
      "rule 2 (line 3): 1 filter; rule 1 can intercept it",
      "rule 3 (line 4): 1 filter; rules 1, 2 can intercept it",
      "rule 4 (line 5): 1 filter; rules 1, 2, 3 can intercept it",
      "Converted 4 of 4 rules into 4 filters.",
      "The filters need these headers: cc, to.",
    ]
    expect written()[6]
      == `when address in ["to", "cc"] is "c@me.example"`
        + ` and not address in ["to", "cc"] is ["a@me.example", "b@me.example"]`
        + ` and not subject contains "party"`
  })
}

test "a list is split unless it's negated" {
  script = [
    `require ["fileinto"];`,
    `if address "from" ["a@x.example", "b@x.example", "c@x.example", "d@x.example"]`
      + " \{ discard; stop; }",
    `if exists "List-Id" { fileinto "Lists"; }`,
  ].join("\n")
  with_tool(() => {
    expect report_on(script, "--one-sender --max-length 40") == [
      "rule 1 (line 2): 2 filters",
      "rule 2 (line 3): UNTRANSLATABLE: a condition of 92 characters can't be split to fit"
        + " --max-length 40",
      "Converted 1 of 2 rules into 2 filters.",
    ]
  })
}

test "a list that needs too many filters holds back the rules that it intercepts" {
  script = [
    `require "fileinto";`,
    `if address "from" ["a@x.example", "b@x.example", "c@x.example"] { discard; stop; }`,
    `if size :over 1M { fileinto "Big"; }`,
  ].join("\n")
  with_tool(() => {
    expect report_on(script, "--max-length 30 --max-parts 2") == [
      "rule 1 (line 2): UNTRANSLATABLE: splitting its condition went past --max-parts 2",
      "rule 2 (line 3): HELD BACK: it depends on rule 1 (line 2)",
      "Converted 0 of 2 rules into 0 filters.",
    ]
  })
}
