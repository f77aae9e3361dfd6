// Rules that follow a command or test which may change the message.
import server/scenarios
import ../main { report_on, to_books, with_tool, written }

with scenarios

test "a command that changes the message holds back the rules after it" {
  with_tool(() => {
    command = each(`deleteheader "subject"`, `replace :subject "Hi" "Gone"`, "foreverypart")
    (spam, other) = (`if header "subject" "spam"`, `if not header "subject" "spam" { keep; }`)
    expect report_on("{spam} \{ {command}; } {other}")[1]
      == "rule 2 (line 1): HELD BACK: it depends on rule 1 (line 1)"
    expect report_on("{spam} \{ {command}; stop; } {other}")[1] == "rule 2 (line 1): 1 filter"
    expect report_on("{spam} \{ {command}; } els{other}")[1] == "rule 2 (line 1): 1 filter"
  })
}

test "a command or test that may change the message holds back the rules after it" {
  with_tool(() => {
    (spam, other) = (`if header "subject" "spam"`, `if not header "subject" "spam" { keep; }`)
    for edit_step in [
      `include "more";`,
      `filter "retitle";`,
      `if filter "retitle" {}`,
      `if false {} elsif not convert "image/tiff" "image/jpeg" "pix-x=9" {}`,
    ] {
      _ = report_on("{spam} \{ {edit_step} } {other}")
      expect written().is_empty()
    }

    for harmless in [`reject "No";`, `redirect "nobody";`, `if body "filter" {}`] {
      _ = report_on("{spam} \{ {harmless} } {other}")
      expect written() == [`when not subject is "spam"`, "then keep"]
    }
  })
}

test "a stop only ends a change's reach if no later test decides it" {
  with_tool(() => {
    (spam, other) = (`if header "subject" "spam"`, `if not header "subject" "spam" { keep; }`)
    change = `deleteheader "subject";`
    _ = report_on("{spam} \{ {change} if size :over 9 \{} stop; } {other}")
    expect written() == [`when not subject is "spam"`, "then keep"]

    _ = report_on("{spam} \{ {change} } {spam} \{ stop; } {other}")
    expect written().is_empty()

    // The change lets the mail past the second `stop`, and on to the `reject`.
    _ = report_on("{spam} \{ {to_books} } {change} {spam} \{ stop; } reject \"No\";")
    expect written().is_empty()
  })
}

test "a change that stops holds back just the rules that its mail may meet" {
  script = [
    `require ["fileinto", "editheader"];`,
    `if size :over 1M { deleteheader "subject"; stop; }`,
    `if size :under 1K { fileinto "Small"; }`,
    `if size :over 100K { addheader "X-Big" "yes"; }`,
    `if size :under 2K { keep; }`,
  ].join("\n")
  with_tool(() => {
    expect report_on(script) == [
      "rule 1 (line 2): UNTRANSLATABLE: it needs the command `deleteheader`",
      "rule 2 (line 3): 1 filter",
      "rule 3 (line 4): UNTRANSLATABLE: it needs the command `addheader`",
      "rule 4 (line 5): HELD BACK: it depends on rule 3 (line 4)",
      "Converted 1 of 4 rules into 1 filter.",
    ]
  })
}
