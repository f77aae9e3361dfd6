// Helpers for the tests in end_to_end/, which run the real main on a simulated machine.
import server/scenarios { CommandResult, read_file, run_command, write_file }

pub const example: Str = embed "../example/old.sieve"

// Pieces of script that tests of several features use.
pub const two_senders: Str =
  `if address "from" "a@x" { keep; stop; } if address "from" ["b@x", "c@x"] { discard; }`

pub const invoice: Str = `if header :contains "subject" "invoice"`
pub const to_books: Str = `redirect :copy "books@home.example";`
pub const forwarding_totals: Text = `if body :contains "total" { ` + to_books + " }"

// Runs the scene on a machine that has the tool, and no files.
pub fn with_tool(scene: fn()) { scenarios.run(main, autostart: false, scene) }

// Saves a script as "old" and converts it to "new". Returns the report, and checks that the exit
// code agrees with it.
pub fn report_on(script: Str, options: Str = "") -> List<Text> {
  write_file("old", script)
  result = run_command("convert old -o new {options}".trim())
  is_incomplete =
    [": UNTRANSLATABLE", ": HELD BACK", "; IN PART"].any(mark => result.stdout.contains(mark))
  lines_of(result, is_exact: not is_incomplete)
}

// Compares the file "old" with "new" on these sample files. Returns the report, and checks that the
// exit code agrees with it.
pub fn comparison_on(samples: Str) -> List<Text> {
  result = run_command("compare old new {samples}")
  lines_of(result, is_exact: result.stdout.ends_with(" 0 different, 0 unknown.\n"))
}

fn lines_of(result: CommandResult, is_exact: Bool) -> List<Text> {
  expect (result.exit_code, result.stderr) == (if is_exact { 0 } else { 1 }, "")
  lines = result.stdout.lines().map(line => copy line)
  expect result.stdout == "{lines.join("\n")}\n"
  lines
}

// The conditions and actions that were written to "new", without the comments.
pub fn written() -> List<Text> {
  text = read_file("new") else panic("no filters were written")
  text.lines()
    .filter(line => not line.is_empty() and not line.starts_with("#"))
    .map(line => copy line)
}

// What a command prints when it refuses its input.
pub fn refusal(message: Str) -> CommandResult {
  CommandResult { exit_code: 2, stderr: "mail-rules: {message}\n" }
}

pub fn mail(sender: Str, subject: Str) -> Text { "From: {sender}\nSubject: {subject}\n\nHello" }

pub fn mbox_of(messages: [Text]) -> Text {
  messages.map(message => "From x@x.example Mon Jan  4 09:00:00 2027\n{message}\n\n").join("")
}
