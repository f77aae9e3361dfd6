// Holding a delete back, because a forward of its mail is left out.
import server/scenarios
import ../main { forwarding_totals, invoice, report_on, to_books, with_tool, written }

with scenarios

test "a delete is held back if an earlier forward of its mail is left out" {
  with_tool(() => {
    forwarding = `if envelope "to" "me@old.example" { redirect :copy "me@new.example"; }`
    expect report_on("{forwarding} discard;")[1]
      == "rule 2 (line 1): HELD BACK: it depends on rule 1 (line 1)"
    expect written().is_empty()

    expect report_on(`if size :over 9 { redirect :copy "me@new.example"; } discard;`)[1]
      == "rule 2 (line 1): 1 filter"
  })
}

test "a delete is held back if a later forward of its mail is left out" {
  with_tool(() => {
    script = "require [\"body\", \"copy\"];\n{invoice} \{ discard; }\n{forwarding_totals}"
    expect report_on(script) == [
      "rule 1 (line 2): HELD BACK: rule 2 (line 3) may forward what it deletes",
      "rule 2 (line 3): UNTRANSLATABLE: it needs the test `body` on line 3",
      "Converted 0 of 2 rules into 0 filters.",
    ]
    expect written().is_empty()
  })
}

test "a delete is held back if a later forward of its mail is held back, or is too long" {
  with_tool(() => {
    script = [
      `require ["body", "copy"];`,
      `if header :contains "subject" "lottery" { discard; stop; }`,
      `if size :over 1M { discard; }`,
      `if size :under 10K { discard; }`,
      `if allof (size :under 100K, body :contains "private") { stop; }`,
      "if size :under 100K \{ {to_books} }",
    ].join("\n")
    expect report_on(script) == [
      "rule 1 (line 2): 1 filter",
      "rule 2 (line 3): 1 filter; rule 1 can intercept it",
      "rule 3 (line 4): HELD BACK: rule 5 (line 6) may forward what it deletes",
      "rule 4 (line 5): UNTRANSLATABLE: it needs the test `body` on line 5",
      "rule 5 (line 6): HELD BACK: it depends on rule 4 (line 5)",
      "Converted 2 of 5 rules into 2 filters.",
    ]

    expect report_on("discard; if header \"subject\" \"{"x".repeat(1500)}\" \{ {to_books} }")[0]
      == "rule 1 (line 1): HELD BACK: rule 2 (line 1) may forward what it deletes"
  })
}

test "a plain redirect is held back for a later forward, with the rules that depend on it" {
  with_tool(() => {
    script = [
      `require ["body", "copy", "fileinto"];`,
      invoice + ` { redirect "me@home.example"; }`,
      `elsif header :contains "subject" "party" { fileinto "Fun"; }`,
      forwarding_totals,
    ].join("\n")
    expect report_on(script) == [
      "rule 1 (line 2): HELD BACK: rule 3 (line 4) may forward what it deletes",
      "rule 2 (line 3): HELD BACK: it depends on rule 1 (line 2)",
      "rule 3 (line 4): UNTRANSLATABLE: it needs the test `body` on line 4",
      "Converted 0 of 3 rules into 0 filters.",
    ]
  })
}

test "holding back passes up a chain of forwards, and never in a circle" {
  with_tool(() => {
    script = [
      `if size :under 10 { discard; }`,
      `if size :under 30 { redirect "me@home.example"; }`,
      `elsif size :under 40 { redirect "you@home.example"; }`,
      "if allof (size :over 20, size :under 25, body \"x\") \{ {to_books} }",
    ].join("\n")
    expect report_on(script)[..3] == [
      "rule 1 (line 1): HELD BACK: rule 2 (line 2) may forward what it deletes",
      "rule 2 (line 2): HELD BACK: rule 4 (line 4) may forward what it deletes",
      "rule 3 (line 3): HELD BACK: it depends on rule 2 (line 2)",
    ]

    // Rule 3 depends on rule 1 as well, but to say so would explain nothing.
    expect report_on(`redirect "a@x.example"; if body "x" { stop; } redirect "b@x.example";`) == [
      "rule 1 (line 1): HELD BACK: rule 3 (line 1) may forward what it deletes",
      "rule 2 (line 1): UNTRANSLATABLE: it needs the test `body` on line 1",
      "rule 3 (line 1): HELD BACK: it depends on rule 2 (line 1)",
      "Converted 0 of 3 rules into 0 filters.",
    ]
  })
}

test "a delete that can't meet the forward that's left out is converted" {
  with_tool(() => {
    rest = each(
      `{ discard; stop; } if body "x"`,
      `{ discard; } elsif body "x"`,
      `{ discard; if size :over 9 { addflag "Big"; } stop; } if body "x"`,
      `{ discard; if size :over 9 { stop; } else { stop; } } if body "x"`,
      `{ discard; keep; } if body "x"`,
      `{ discard; } if size :over 9 { keep; } if allof (size :over 20, body "x")`,
      `{ discard; } if size :over 9 { stop; } if allof (size :over 20, body "x")`,
      `{ discard; } if body "x" { addflag "X"; } if size :over 9`,
    )
    expect report_on("{invoice} {rest} \{ {to_books} }")[0] == "rule 1 (line 1): 1 filter"
  })
}
