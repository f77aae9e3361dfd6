// Headers other than From and Subject, and --no-header.
import server/scenarios { read_file, run_command, write_file }
import ../main { comparison_on, forwarding_totals, mbox_of, report_on, with_tool, written }

with scenarios

test "rules for spam marks, lists and aliases are converted" {
  with_tool(() => {
    script = [
      `require ["fileinto"];`,
      `if header :is "X-Spam-Flag" "YES" { fileinto "Junk"; stop; }`,
      `if header :contains "List-Id" "dev talk" { fileinto "Dev"; stop; }`,
      `if address :is ["To", "Cc"] "shop@me.example" { fileinto "Shop"; stop; }`,
      `if exists ["List-Unsubscribe", "Precedence"] { discard; }`,
    ].join("\n")
    expect report_on(script) == [
      "rule 1 (line 2): 1 filter",
      "rule 2 (line 3): 1 filter; rule 1 can intercept it",
      "rule 3 (line 4): 1 filter; rules 1, 2 can intercept it",
      "rule 4 (line 5): 1 filter; rules 1, 2, 3 can intercept it",
      "Converted 4 of 4 rules into 4 filters.",
      "The filters need these headers: cc, list-id, list-unsubscribe, precedence, to, x-spam-flag.",
    ]

    (from, off) = ("From: a@x.example", "List-Unsubscribe: <mailto:off@x.example>")
    messages = [
      "{from}\nTo: shop@me.example\nX-Spam-Flag: NO\nx-spam-flag: yes\n\nHello",
      "{from}\nCc: shop@me.example\nList-Id: =?utf-8?q?D=65v?=\n Talk <dev.lists.example>\n\nHello",
      "{from}\nTo: b@x.example\nCc: Buyers: c@x.example,\n Shop@Me.example;\n{off}\n"
        + "Precedence: bulk\n\nHello",
      "{from}\nTo: \"shop@me.example\" <b@x.example>\n{off}\nPrecedence:\n\nHello",
      "{from}\nTo: b@x.example\n{off}\n\nPrecedence: bulk\nX-Spam-Flag: YES",
    ]
    write_file("box", mbox_of(messages))
    expect comparison_on("box") == [
      `box #1: same: move to "Junk"`,
      `box #2: same: move to "Dev"`,
      `box #3: same: move to "Shop"`,
      "box #4: same: delete",
      "box #5: same: left alone",
      "Messages: 5 the same, 0 different, 0 unknown.",
    ]
  })
}

test "the report names just the headers that the written filters test" {
  with_tool(() => {
    unwritten = each(
      `if exists ["From", "Subject"] { keep; }`,
      `if anyof (exists "a", not exists "a") { keep; }`,
      `if exists "a" { stop; }`,
      `if exists "a" { discard; } ` + forwarding_totals,
    )
    expect report_on(unwritten).last()?.starts_with("Converted ") == true

    // An exclusion counts, and the line comes before any advice.
    one_sender = `allof (address "from" "a@x", not address "from" "b@x")`
    script = "if exists \"B\" \{ stop; } keep; if {one_sender} \{ keep; }"
    expect report_on(script, "--max-length 40")[3..] == [
      "Converted 2 of 3 rules into 1 filter.",
      "The filters need these headers: b.",
      "If the new service refuses mail with two senders or subjects, try --one-sender.",
    ]
  })
}

test "a rule that tests a header in --no-header is left out" {
  script = [
    `require ["envelope", "fileinto"];`,
    `if address "To" "shop@me.example" { fileinto "Shop"; stop; }`,
    `if exists ["List-Id", "X-Trusted"] { keep; stop; }`,
    `if header :contains "Precedence" "bulk" { discard; stop; }`,
    `if not header :is "X-Spam-Flag" "NO" { discard; stop; }`,
    `if address "X-Owner" "me@me.example" { keep; stop; }`,
    `if envelope "to" "me@me.example" { keep; }`,
  ].join("\n")
  with_tool(() => {
    names = each("x-spam-flag,X-TRUSTED", "x-spam-flag --no-header X-TRUSTED")
    expect report_on(script, "--no-header {names}") == [
      "rule 1 (line 2): 1 filter",
      `rule 2 (line 3): UNTRANSLATABLE: it needs a test of the header "X-Trusted" on line 3`,
      "rule 3 (line 4): HELD BACK: it depends on rule 2 (line 3)",
      `rule 4 (line 5): UNTRANSLATABLE: it needs a test of the header "X-Spam-Flag" on line 5`,
      `rule 5 (line 6): UNTRANSLATABLE: it needs a test of the header "X-Owner" on line 6`,
      "rule 6 (line 7): UNTRANSLATABLE: it needs the test `envelope` on line 7",
      "Converted 1 of 6 rules into 1 filter.",
      "The filters need these headers: to.",
    ]
    expect written() == [`when address in "to" is "shop@me.example"`, `then move to "Shop"`]
  })
}

test "--no-header can't name From, Subject, or an empty or invalid header" {
  with_tool(() => {
    write_file("old", "keep;")
    names = each("x-spam-flag,Subject", "FROM", "", "a,", ",a", "a,,b", "a:", "é")
    result = run_command("convert old -o new --no-header={names}")
    expect (result.exit_code, result.stdout) == (2, "")
    expect result.stderr.contains("--no-header")
    expect read_file("new") is none
  })
}
