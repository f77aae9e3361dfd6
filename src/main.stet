// The command line. This is the only module that reads or writes files.
import cli
import io
import scan
import system
import extra/mbox
import ./compare { Comparison }
import ./convert { convert }
import ./header { field_of }
import ./message { Scope }
import ./notation { parse_filters }
import ./report { conversion_report, filter_file, needed_headers }
import ./samples { parse_message }
import ./service { Service }
import ./sieve { parse_rules }
import ./split { Positive }

// Turns ordered Sieve mail rules into filters that can all fire at once.
data Options { command: Command }

type Command =
  | convert(rules: cli.File, ConvertOptions)                       // write the new filters
  | compare(rules: cli.File, filters: cli.File, samples: Samples)  // try both on .eml or mbox files

type Samples = List<cli.File> where it.size > 0

data ConvertOptions {
  out: cli.File,                 // write the filters to this file
  max_length: Positive = 1500,   // the most characters in a condition
  max_parts: Positive = 100,     // the most filters to split one condition into
  one_sender: Bool,              // assume that no message has two senders or two subjects
  no_header: List<HeaderNames>,  // headers that the new service lacks, with commas between them
  no_forward: Bool,              // drop every forward, for a service that refuses them
}

type HeaderNames = Text
  where it.split(',').all(name => field_of(name, :whole) is some(:other(_, _))),
    "needs valid header names, other than From and Subject"

Options is cli.Cli { command as "COMMAND" }
ConvertOptions is cli.Cli { out as "-o --out", no_header as "--no-header NAMES" }

const byte_order_mark: Str = "\u{feff}"

type Failure = bad_input(Text) | write_failed(Text)

// Returns whether every rule was converted.
fn run_convert(rules_file: cli.File, options: ConvertOptions) -> Bool {
  lacking =
    Set.of(options.no_header.flat_map(names => names.split(',').map(name => name.lower_ascii())))
  scope: Scope = if options.one_sender { :one_sender } else { :any_message }
  rules = parse_file(rules_file, script => parse_rules(script, lacking, scope))
  is_overwriting = io.is_same_file(rules_file.path(), options.out.path()) catch e {
    fail Failure.write_failed("{e}")
  }

  if is_overwriting {
    fail Failure.bad_input("--out would overwrite the old rules")
  }

  service = Service(options.max_length, options.max_parts, can_forward: not options.no_forward)
  outcomes = convert(rules, service, scope)
  if needed_headers(outcomes).any(header => lacking.has(header)) {
    panic("a test of a header in --no-header is read as untranslatable, so no filter has one")
  }

  io.save_or_print(options.out.path(), add => add(filter_file(rules, outcomes, scope))) catch e {
    fail Failure.write_failed("{e}")
  }

  print(conversion_report(rules, outcomes, service, scope))
  outcomes.all(outcome => outcome.is_converted())
}

// Returns whether every message gets the same actions from both sets.
fn run_compare(rules_file: cli.File, filters_file: cli.File, samples: [cli.File]) -> Bool {
  rules = parse_file(rules_file, script => parse_rules(script))
  var comparison = Comparison(rules, parse_file(filters_file, parse_filters)), report = ""
  headers = comparison.headers()
  for file in samples {
    for_each_message(file, (name, bytes) => {
      sample =
        parse_message(bytes, headers) else fail Failure.bad_input("{name} isn't a mail message")
      report.add(comparison.add(name, sample))
    }) catch e {
      fail match e {
        Failure(failure) => failure
        io.Error(reason) => Failure.bad_input("{reason}")
        else => Failure.bad_input("{file.text()}: {e}")
      }
    }
  }

  print(report + comparison.summary())
  comparison.is_exact()
}

// A sample file is one message, or an mbox with any number of them.
fn for_each_message(file: cli.File, handle: fn(Str, [u8]) fails Failure) {
  var input = io.reader(file.path())
  _ = input.fill(byte_order_mark.size + "From ".size)
  if input.buffered().starts_with(byte_order_mark) { input.skip(byte_order_mark.size) }
  if not input.buffered().starts_with("From ") { return handle(file.text(), input.read_all()) }

  var reader = mbox.Reader.new(), count = 0
  reader.max_message_bytes = system.no_limit
  while reader.next(() => input.next()) is some(next) {
    count += 1
    handle("{file.text()} #{count}", next.bytes)
  }
}

fn parse_file<T: Owned>(file: cli.File, parse: fn(Str) -> T fails scan.ParseError) -> T {
  text = io.read_text(file.path()) catch e { fail Failure.bad_input("{e}") }
  parse(text.trim_prefix(byte_order_mark)) catch e {
    fail Failure.bad_input("{file.text()}:{e.line}:{e.column}: {e.message}")
  }
}

fn print(text: Str) {
  io.with_stdout(add => add(text)) catch e {
    fail Failure.write_failed("the report is incomplete: {e}")
  }
}

fn report_error(exit_code: u8, message: Str) -> u8 {
  io.report(exit_code, "mail-rules: {system.unquoted_line(message)}")
}

fn run(command: Command) -> Bool {
  match command {
    :convert(rules, options) => run_convert(rules, options)
    :compare(rules, filters, samples) => run_compare(rules, filters, samples)
  }
}

fn main() -> u8 {
  options = cli.read<Options>("mail-rules") catch e { return cli.report(e) }
  is_exact = run(options.command) catch failure {
    return match failure {
      :bad_input(message) => report_error(2, message)
      :write_failed(message) => report_error(3, message)
    }
  }

  if is_exact { 0 } else { 1 }
}
