// The command line. This is the only module that reads or writes files.
import cli
import io
import scan
import system
import ./convert { convert }
import ./message { Scope }
import ./report { conversion_report, filter_file }
import ./sieve { parse_rules }
import ./split { Limits, Positive }

// Turns ordered Sieve mail rules into filters that can all fire at once.
data Options { command: Command }

type Command =
  | convert(rules: cli.File, ConvertOptions)  // write the new filters, and report on each rule

data ConvertOptions {
  out: cli.File,                // write the filters to this file
  max_length: Positive = 1500,  // the most characters in a condition
  max_parts: Positive = 100,    // the most filters to split one condition into
  one_sender: Bool,             // assume that no message has two senders or two subjects
}

Options is cli.Cli { command as "COMMAND" }
ConvertOptions is cli.Cli { out as "-o --out" }

type Failure = bad_input(Text) | write_failed(Text)

// Returns whether every rule was converted.
fn run_convert(rules_file: cli.File, options: ConvertOptions) -> Bool {
  rules = parse_file(rules_file, parse_rules)
  is_overwriting = io.is_same_file(rules_file.path(), options.out.path()) catch e {
    fail Failure.write_failed("{e}")
  }

  if is_overwriting {
    fail Failure.bad_input("--out would overwrite the old rules")
  }

  limits = Limits { max_length: options.max_length, max_parts: options.max_parts }
  scope: Scope = if options.one_sender { :one_sender } else { :any_message }
  outcomes = convert(rules, limits, scope)
  io.save_or_print(options.out.path(), add => add(filter_file(rules, outcomes, scope))) catch e {
    fail Failure.write_failed("{e}")
  }

  print(conversion_report(rules, outcomes, limits, scope))
  outcomes.all(outcome => outcome.is_converted())
}

fn parse_file<T: Owned>(file: cli.File, parse: fn(Str) -> T fails scan.ParseError) -> T {
  text = io.read_text(file.path()) catch e { fail Failure.bad_input("{e}") }
  parse(text.trim_prefix("\u{feff}")) catch e {
    fail Failure.bad_input("{file.text()}:{e.line}:{e.column}: {e.message}")
  }
}

fn print(text: Str) {
  io.with_stdout(add => add(text)) catch e {
    fail Failure.write_failed("the report is incomplete: {e}")
  }
}

fn report_error(exit_code: u8, message: Str) -> u8 {
  io.report(exit_code, "mail-rules: {system.unquoted_line(message)}")
}

fn run(command: Command) -> Bool {
  match command {
    :convert(rules, options) => run_convert(rules, options)
  }
}

fn main() -> u8 {
  options = cli.read<Options>("mail-rules") catch e { return cli.report(e) }
  is_exact = run(options.command) catch failure {
    return match failure {
      :bad_input(message) => report_error(2, message)
      :write_failed(message) => report_error(3, message)
    }
  }

  if is_exact { 0 } else { 1 }
}
