// Writes filters as text, and reads that text back:
//
//     when subject contains "sale" and (size over 5000 or not address in ["to", "cc"] is "ann@x")
//     then move to "Offers", flag "\\Seen"
import json
import scan { Scanner }
import ./check { Check }
import ./condition { Condition, all_of, any_of, everything, nothing }
import ./filter { Action, Filter }
import ./header { field_of }
import ./lists { Joined, ListCheck, join_lists }
import ./message { Field, Part }
import ./pattern { Kind, Pattern }

pub fn filter_text(filter: Filter) -> Text {
  actions = filter.actions.map(action_text).join(", ")
  "when {condition_text(filter.condition)}\nthen {actions}\n"
}

pub fn action_text(action: Action) -> Text {
  match action {
    :keep => "keep"
    :move(folder) => "move to {json.quote(folder)}"
    :forward(address) => "forward to {json.quote(address)}"
    :flag(name) => "flag {json.quote(name)}"
    :delete => "delete"
  }
}

// The number of characters in a condition as it's written.
pub fn length_of(condition: Condition) -> Int { condition_text(condition).char_count() }

pub fn condition_text(condition: Condition) -> Text { joined_text(join_lists(condition)) }

fn joined_text(condition: Joined) -> Text {
  match condition {
    :list(list) => list_text(list)
    :check(check) => check_text(check)
    :all([]) => "always"
    :either([]) => "never"
    :all(parts) => parts.map(operand_text).join(" and ")
    :either(parts) => parts.map(operand_text).join(" or ")
  }
}

fn operand_text(condition: Joined) -> Text {
  text = joined_text(condition)
  if condition is :list(_) | :check(_) { text } else { "({text})" }
}

fn check_text(check: Check) -> Text {
  match check.test {
    :exists(header) => "{sign(check.wanted)}has {json.quote(header)}"
    :size_over(limit) => if check.wanted { "size over {limit}" } else { "size under {limit + 1}" }
    :text(_, _) => panic("each text test is made a list before it's written")
    :unknown(_) => panic("a condition with an unknown test is refused before it's written")
  }
}

fn list_text(list: ListCheck) -> Text {
  texts = items_text(list.texts.map(text => json.quote(text)))
  "{sign(list.wanted)}{fields_text(list.fields)} {list.kind.words} {texts}"
}

fn sign(wanted: Bool) -> Str {
  if wanted { "" } else { "not " }
}

fn fields_text(fields: Set<Field>) -> Text {
  match fields.key_at(0) {
    :from => "from"
    :sender => "sender"
    :user => "user"
    :domain => "domain"
    :subject => "subject"
    :other(_, part) => {
      names = items_text(fields.map(field => json.quote(field.header())))
      if part is :whole { "header {names}" } else { "{part.name} in {names}" }
    }
  }
}

fn items_text(items: [Text]) -> Text {
  if items is [only] { only } else { "[{items.join(", ")}]" }
}

const letters = ascii_set_where(c => c.is_letter())
const digits = ascii_set_where(c => c.is_digit())
const string_breaks = ascii_set("\"\\\n")

pub fn parse_filters(text: Str) -> List<Filter> {
  var input = scan.new(text, scan.Comments { line: "#" }), filters = List<Filter>()
  while input.skip_to_token() is not none {
    if not eat_words(edit input, "when") { fail input.error("expected `when`") }
    condition = parse_condition(edit input) catch TooDeep(_) {
      fail input.error("the condition is nested too deeply")
    }

    if not eat_words(edit input, "then") { fail input.error("expected `then`") }
    var actions: List<Action> = [parse_action(edit input)]
    while input.eat_token(",") { actions.push(parse_action(edit input)) }
    filters.push(Filter { condition, actions })
  }

  filters
}

fn parse_action(edit input: Scanner) -> Action {
  if eat_words(edit input, "keep") { return :keep }
  if eat_words(edit input, "move to") { return :move(parse_string(edit input)) }
  if eat_words(edit input, "forward to") { return :forward(parse_string(edit input)) }
  if eat_words(edit input, "flag") { return :flag(parse_string(edit input)) }
  if eat_words(edit input, "delete") { return :delete }
  fail input.error("expected an action")
}

fn parse_condition(edit input: Scanner) -> Condition {
  var options = List<Condition>()
  loop {
    var parts: List<Condition> = [parse_operand(edit input)]
    while eat_words(edit input, "and") { parts.push(parse_operand(edit input)) }
    options.push(all_of(parts))
    if not eat_words(edit input, "or") { return any_of(options) }
  }
}

fn parse_operand(edit input: Scanner) -> Condition {
  max_depth 2000

  if eat_words(edit input, "not") { return parse_operand(edit input).negated() }
  if eat_words(edit input, "always") { return everything }
  if eat_words(edit input, "never") { return nothing }
  if not input.eat_token("(") { return parse_test(edit input) }
  inner = parse_condition(edit input)
  input.expect_token(")")
  inner
}

fn parse_test(edit input: Scanner) -> Condition {
  if eat_words(edit input, "size") { return :check(parse_size_check(edit input)) }
  if eat_words(edit input, "has") {
    return :check(Check { test: :exists(parse_header(edit input, :whole).header()) })
  }

  fields = parse_fields(edit input)
  kind = parse_kind(edit input)
  patterns = parse_items(edit input, (edit rest) => {
    Pattern { kind, text: parse_string(edit rest).lower_ascii() }
  })

  any_of(fields.flat_map(field => {
    patterns.map(pattern => Condition.check(Check { test: :text(field, pattern) }))
  }))
}

fn parse_kind(edit input: Scanner) -> Kind {
  for kind in Kind.all {
    if eat_words(edit input, kind.words) { return kind }
  }

  fail input.error("expected `is`, `contains`, `starts with` or `ends with`")
}

fn parse_fields(edit input: Scanner) -> List<Field> {
  part: Part = match input.eat_word(letters) {
    "from" => return [:from]
    "sender" => return [:sender]
    "subject" => return [:subject]
    "header" => :whole
    "address" => if eat_words(edit input, "in") {
      :address
    } else {
      fail input.error("expected `in`")
    }
    "user" => if eat_words(edit input, "in") { :user } else { return [:user] }
    "domain" => if eat_words(edit input, "in") { :domain } else { return [:domain] }
    else => fail input.error("expected a test")
  }

  parse_items(edit input, (edit rest) => parse_header(edit rest, part))
}

// Reads one item, or a list of at least one.
fn parse_items<T: Owned>(
  edit input: Scanner,
  parse_item: fn(edit Scanner) -> T fails scan.ParseError,
) -> List<T> {
  is_list = input.eat_token("[")
  var items: List<T> = [parse_item(edit input)]
  if not is_list { return items }
  while input.eat_token(",") { items.push(parse_item(edit input)) }
  input.expect_token("]")
  items
}

fn parse_header(edit input: Scanner, part: Part) -> Field {
  name = parse_string(edit input)
  field_of(name, part) else fail input.error("this test can't name the header {json.quote(name)}")
}

fn parse_size_check(edit input: Scanner) -> Check {
  is_over = eat_words(edit input, "over")
  if not is_over and not eat_words(edit input, "under") {
    fail input.error("expected `over` or `under`")
  }

  bytes = input.eat_word(digits).to_int() else fail input.error("expected a size in bytes")
  limit = Size.of(if is_over { bytes } else { bytes - 1 })
    else fail input.error("the size is out of range")
  Check { test: :size_over(limit), wanted: is_over }
}

fn parse_string(edit input: Scanner) -> Text {
  input.expect_token("\"")
  start = input.offset() - 1
  loop {
    _ = input.eat_until_one_of(string_breaks)
    if input.eat("\"") { break }
    if not input.eat("\\") { fail input.error_at(start, "this string is never closed") }
    _ = input.next()
  }

  json.try_decode<Text>(input.text_since(start)) else fail input.error_at(start, "invalid string")
}

// Consumes a word, or two such as "move to". Once the first is found, the second has to follow.
fn eat_words(edit input: Scanner, phrase: Str) -> Bool {
  (first, rest) = phrase.cut(' ')
  if not input.eat_keyword(first, letters) { return false }
  if rest is some(second) and not input.eat_keyword(second, letters) {
    fail input.error("expected `{second}`")
  }

  true
}
