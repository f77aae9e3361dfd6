import random
import ./examples { about, messages_in, over, random_condition, sent_by, sent_to, text_check }

test "a filter is written in plain words, and read back" {
  filter = Filter {
    condition: all_of([about("sale"), any_of([over(99).negated(), sent_by("ann@x").negated()])]),
    actions: [:move("Offers"), :flag(`\Seen`)],
  }

  text = filter_text(filter)
  expect text.lines() == [
    `when subject contains "sale" and (size under 100 or not sender is "ann@x")`,
    `then move to "Offers", flag "\\Seen"`,
  ]
  expect parse_filters("# Twice\n{text}\n{text}") == [filter, filter]
}

fn parsed(condition: Str) -> Condition { parse_filters("when {condition} then keep")[0].condition }

test "a list matches if any name matches any text" {
  any_pair =
    any_of([sent_to("to", "a"), sent_to("to", "b"), sent_to("cc", "a"), sent_to("cc", "b")])
  expect parsed(`address in ["To", "cc"] is ["a", "B"]`) == any_pair
  expect parsed(`not address in ["to","cc"] is [ "a" , "b" ]`) == any_pair.negated()
  expect parsed(`address in ["from", "to"] is ["a"]`) == any_of([sent_by("a"), sent_to("to", "a")])
}

test "length counts characters and not bytes" {
  expect length_of(about("é")) == `subject contains "e"`.size
}

// Joining may reorder a group's checks, and drops any that it repeats.
test "any nesting reads back" (seed: u64) {
  var rng = random.new(seed)
  original = random_condition(edit rng, 3)
  if original.first_unknown() is not none { return }
  read_back = parsed(condition_text(original))
  expect condition_text(read_back) == condition_text(original)
  for sample in messages_in(:any_message) {
    expect read_back.matches(sample) == original.matches(sample)
  }
}

test "any text, size and action reads back" (
  part: Part,
  pattern: Pattern,
  size: Size,
  action: Action,
) {
  fields = ["from", "subject", "to", `x-"odd\`].filter_map(name => field_of(name, part))
  checks = fields.map(field => text_check(field, pattern.kind, pattern.text.lower_ascii()))
  for condition in (checks + [over(size), everything]).flat_map(test => [test, test.negated()]) {
    filter = Filter { condition, actions: [action] }
    expect parse_filters(filter_text(filter)) == [filter]
  }
}

test "text in a rule can't add a filter" {
  filter = Filter { condition: about("\"\nthen delete\nwhen subject is \"\\"), actions: [:keep] }
  expect parse_filters(filter_text(filter)) == [filter]
}

test "malformed filters are refused" {
  text = each(
    "when always",
    "when always then",
    "when size under 0 then keep",
    `when body contains "x" then keep`,
    `when header "a b" is "x" then keep`,
    `when has "" then keep`,
    `when has ["to", "cc"] then keep`,
    `when subject is [] then keep`,
    `when not header [] is "x" then keep`,
    `when subject is ["x",] then keep`,
    `when subject is ["x" "y"] then keep`,
    `when address "to" is "x" then keep`,
    `when address in "x-owner" is "x" then keep`,
    `when subject is "x then keep`,
    `when always then move "x"`,
  )
  expect parse_filters(text) fails scan.ParseError { line: 1, .. }
}

test "deep nesting is refused" {
  expect parse_filters("when {"(".repeat(100_000)}") fails scan.ParseError { .. }
}
