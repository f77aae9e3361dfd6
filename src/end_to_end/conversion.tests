// Converting: the example, the report's lines, and what's refused.
import server/scenarios { check_all_or_nothing, read_file, run_command, write_file }
import ../main { example, invoice, refusal, report_on, to_books, two_senders, with_tool, written }

with scenarios

test "the example is converted as far as is safe" {
  with_tool(() => {
    expect report_on(example) == [
      "rule 1 (line 3): 1 filter",
      "rule 2 (line 4): 1 filter; rule 1 can intercept it",
      "rule 3 (line 5): UNTRANSLATABLE: it needs the test `body` on line 5",
      "rule 4 (line 6): HELD BACK: it depends on rule 3 (line 5)",
      "rule 5 (line 7): HELD BACK: it depends on rule 4 (line 6)",
      "Converted 2 of 5 rules into 2 filters.",
    ]
    expect written().size == 4

    // Rule 5 only depends on rule 4 for its forward.
    expect report_on(example.replace(to_books, `addflag "Bill";`))[4..] == [
      "rule 5 (line 7): 1 filter; rules 1, 2 can intercept it",
      "Converted 3 of 5 rules into 3 filters.",
    ]
    expect written() == [
      `when sender is "boss@work.example"`,
      "then keep",
      `when sender ends with "@work.example" and not sender is "boss@work.example"`,
      `then move to "Work"`,
      `when subject contains ["lottery", "prize"] and size under 102400`
        + ` and not sender ends with "@work.example"`,
      "then delete",
    ]
  })
}

test "rules that need no filter are reported" {
  with_tool(() => {
    expect report_on("\u{feff}stop;\ndiscard;") == [
      "rule 1 (line 1): needs no filter, since it has no actions of its own",
      "rule 2 (line 2): needs no filter, since it never has any effect; rule 1 can intercept it",
      "Converted 2 of 2 rules into 0 filters.",
    ]
    expect written().is_empty()
  })
}

test "nothing is written if the input is wrong" {
  with_tool(() => {
    write_file("old", example)
    write_file("broken", "keep;\nstop")
    expect run_command("convert broken -o new") == refusal("broken:2:5: expected `;` or a block")
    expect run_command("convert absent -o new") == refusal("\"absent\": no such file or folder")
    expect run_command("convert old -o ./old") == refusal("--out would overwrite the old rules")
    expect run_command("convert old -o new --max-length 0").exit_code == 2
    expect run_command("convert old -o absent/new").exit_code == 3
    expect read_file("new") is none
    expect read_file("old") == example
  })
}

// A condition that was cut short would have lost its exclusions.
test "whatever fails, the filter file is never half written" {
  with_tool(() => {
    write_file("old", two_senders)
    check_all_or_nothing("convert old -o new")
  })
}

test "a misplaced command is refused with its line and column" {
  with_tool(() => {
    write_file("old", "if size :over 1M \{\n  discard stop;\n}\n")
    expect run_command("convert old -o new") == refusal("old:2:3: `discard` needs a `;` after it")
  })
}
