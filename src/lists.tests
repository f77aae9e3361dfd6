import ./condition { all_of, any_of }
import ./examples { about, has_header, over, sent_by, sent_to, text_check }
import ./notation { condition_text }

fn none_of(parts: [Condition]) -> Condition { any_of(parts).negated() }

test "texts are joined under \"or\", and negated ones under \"and\", adjacent or not" {
  parts = [sent_by("a"), over(9), about("x"), sent_by("b")]
  expect condition_text(any_of(parts))
    == `sender is ["a", "b"] or size over 9 or subject contains "x"`
  expect condition_text(none_of(parts))
    == `not sender is ["a", "b"] and size under 10 and not subject contains "x"`
}

test "nothing is joined that would change its meaning" {
  (a, b) = (about("a"), about("b"))
  for condition in [
    all_of([a, b]),
    all_of([a, b]).negated(),
    any_of([a, b.negated()]),
    any_of([a.negated(), b]),
    all_of([a.negated(), b]),
    any_of([a, all_of([b, over(9)])]),
    any_of([a, text_check(:subject, :prefix, "b")]),
    any_of([sent_to("to", "a"), sent_to("cc", "b")]),
    any_of([sent_to("to", "a"), text_check(:other("cc", :user), :exact, "a")]),
  ] {
    expect not condition_text(condition).contains("[")
  }
}

test "header names are joined if their texts are the same, in any order" {
  parts = [sent_to("to", "a"), sent_to("cc", "b"), sent_to("to", "b"), sent_to("cc", "a")]
  expect condition_text(any_of(parts)) == `address in ["to", "cc"] is ["a", "b"]`
  expect condition_text(none_of(parts)) == `not address in ["to", "cc"] is ["a", "b"]`
  expect condition_text(any_of(parts[..3]))
    == `address in "to" is ["a", "b"] or address in "cc" is "b"`
}

test "From, Subject and `has` take no list of names" {
  expect condition_text(any_of([sent_to("to", "a"), sent_by("a")]))
    == `address in "to" is "a" or sender is "a"`
  expect condition_text(any_of([about("a"), text_check(:from, :substring, "a")]))
    == `subject contains "a" or from contains "a"`
  expect condition_text(any_of([has_header("a"), has_header("b")])) == `has "a" or has "b"`
}

test "a group that becomes one list needs no parentheses" {
  expect condition_text(all_of([any_of([about("a"), about("b")]), over(9)]))
    == `subject contains ["a", "b"] and size over 9`
}
