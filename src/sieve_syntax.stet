// Reads the grammar of Sieve (RFC 5228, section 8). Extensions share it, so a script can be read
// whole even if some of its commands mean nothing to this tool.
import scan { LineIndex, Scanner }

pub type Argument = tag(Text) | number(Size) | strings(List<Text>)

// A test, or a command without its block. Names and tags are in lower case.
pub data Call { name: Text, offset: Size, line: Int, arguments: List<Argument>, tests: List<Call> }
pub data Command { call: Call, block: List<Command>? }

// Whether a string has a `${…}`, which the old service may fill in as it runs.
pub fn Call.uses_variables(self) -> Bool {
  @arguments.any(argument => argument is :strings(texts) and texts.any(text => text.contains(`${`)))
}

const name_bytes = ascii_set_where(c => c.is_letter() or c.is_digit() or c == '_')
const digits = ascii_set_where(c => c.is_digit())
const string_breaks = ascii_set("\"\\")

pub fn parse_script(text: Str) -> List<Command> {
  var input = scan.new(text, scan.Comments { line: "#", open: "/*", close: "*/" })
  for at, byte in text.bytes {
    if byte == '\r' and text.get(at + 1) != '\n' {
      fail input.error_at(at, "a line has to end in LF or CR LF")
    }
  }

  commands = parse_commands(edit input, LineIndex(text)) catch TooDeep(_) {
    fail input.error("the script is nested too deeply")
  }

  input.expect_end()
  commands
}

fn parse_commands(edit input: Scanner, lines: LineIndex) -> List<Command> {
  max_depth 200

  var commands = List<Command>()
  while input.skip_to_token() is some(byte) and byte != '}' {
    call = parse_call(edit input, lines, "a command")
    if input.eat_token(";") {
      commands.push(Command { call, block: none })
    } else if input.eat_token("\{") {
      commands.push(Command { call, block: parse_commands(edit input, lines) })
      input.expect_token("}")
    } else {
      fail input.error("expected `;` or a block")
    }
  }

  commands
}

fn parse_call(edit input: Scanner, lines: LineIndex, expected: Str) -> Call {
  max_depth 200

  name = input.eat_word(name_bytes).lower_ascii()
  offset = input.offset() - name.size
  if name.is_empty() or name[0].is_digit() { fail input.error_at(offset, "expected {expected}") }

  var arguments = List<Argument>(), tests = List<Call>()
  while parse_argument(edit input) is some(argument) { arguments.push(argument) }
  if input.eat_token("(") {
    loop {
      tests.push(parse_call(edit input, lines, "a test"))
      if not input.eat_token(",") { break }
    }

    input.expect_token(")")
  } else if input.skip_to_token() is some(byte) and name_bytes.has(byte) {
    tests.push(parse_call(edit input, lines, "a test"))
  }

  Call { name, offset, line: lines.line_at(offset), arguments, tests }
}

fn parse_argument(edit input: Scanner) -> Argument? {
  if (try input.skip_to_token()).is_digit() { return :number(parse_number(edit input)) }
  if input.eat(":") {
    tag = input.eat_while(name_bytes)
    if tag.is_empty() { fail input.error("expected a name after the colon") }
    return :tag(tag.lower_ascii())
  }

  if not input.eat("[") { return :strings([try parse_string(edit input)]) }
  var strings = List<Text>()
  loop {
    strings.push(parse_string(edit input) else fail input.error("expected a string"))
    if not input.eat_token(",") { break }
  }

  input.expect_token("]")
  :strings(strings)
}

fn parse_number(edit input: Scanner) -> Size {
  start = input.offset()
  count = input.eat_while(digits).to_int()
  unit = match input.eat_while(name_bytes).lower_ascii() {
    "" => 1
    "k" => 1 << 10
    "m" => 1 << 20
    "g" => 1 << 30
    else => fail input.error_at(start, "a number's unit has to be K, M or G")
  }

  times(count, unit) else fail input.error_at(start, "the number is too large")
}

fn times(count: Int?, unit: Int) -> Size? { Size.of(try (try count).checked_mul(unit)) }

fn parse_string(edit input: Scanner) -> Text? {
  _ = input.skip_to_token()
  start = input.offset()
  var ahead = copy input
  if ahead.eat_while(name_bytes).equals_no_case_ascii("text") and ahead.eat(":") {
    return parse_text_lines(edit input, start)
  }

  if not input.eat("\"") { return none }

  var text = ""
  loop {
    text.add(input.eat_until_one_of(string_breaks))
    if input.eat("\"") { return text }
    _ = input.eat("\\")
    text.push_char(input.next() else fail input.error_at(start, "this string is never closed"))
  }
}

// Skips the line with `text:`, and reads those after it, up to one that's just a dot.
fn parse_text_lines(edit input: Scanner, start: Size) -> Text {
  _ = input.eat_until('\n')
  var text = ""
  while input.eat("\n") {
    line = input.eat_until('\n').trim_suffix("\r")
    if line == "." { return text }
    text.add("{if line.starts_with("..") { line[1..] } else { line }}\r\n")
  }

  fail input.error_at(start, "this text never ends with a line that's just a dot")
}
