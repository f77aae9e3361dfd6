import random
import ./condition { all_of }
import ./examples { about, over, random_condition, sent_to }
import ./notation { condition_text }
import ./simplify { simplify }

fn parts_of(condition: Condition, max_length: Positive, max_parts: Positive = 100) -> List<Text> {
  split(condition, Limits { max_length, max_parts }, :any_message).map(condition_text)
}

fn any_word(words: Str) -> Condition { any_of(words.words().map(about)) }

test "a condition is split only when it's over the limit" {
  whole = `subject contains ["a", "b"]`
  expect parts_of(any_word("a b"), whole.size) == [whole]
  expect parts_of(any_word("a b"), whole.size - 1)
    == [`subject contains "a"`, `subject contains "b"`]
}

test "every part keeps the exclusions" {
  expect parts_of(all_of([any_word("a b c"), over(9).negated()]), 45)
    == [`subject contains ["a", "b"] and size under 10`, `subject contains "c" and size under 10`]
}

fn any_pair(headers: Str, texts: Str) -> Condition {
  any_of(
    headers.words().list().flat_map(header => texts.words().map(text => sent_to(header, text)))
  )
}

test "a list of names and texts is split at whichever leaves the shorter halves" {
  expect parts_of(any_pair("to cc", "ann bob cy di"), 41)
    == [`address in ["to", "cc"] is ["ann", "bob"]`, `address in ["to", "cc"] is ["cy", "di"]`]
  expect parts_of(any_pair("delivered-to x-original-to", "a b"), 41)
    == [`address in "delivered-to" is ["a", "b"]`, `address in "x-original-to" is ["a", "b"]`]
  expect parts_of(any_pair("to cc", "a b"), `address in "to" is "a"`.size).size == 4
}

test "an \"and\" is never split, since each half would match too much" {
  expect parts_of(all_of([about("a"), about("b")]), 30) fails :indivisible(45)
}

test "the number of parts is limited" {
  expect parts_of(any_word("a b c"), 20, max_parts: 3).size == 3
  expect parts_of(any_word("a b c"), 20, max_parts: 2) fails :too_many_parts
}

test "a condition that nothing meets needs no filter" { expect parts_of(nothing, 1).is_empty() }

test "each half of a simplified condition is as simple as it can be made" (
  seed: u64,
  scope: Scope,
) {
  var rng = random.new(seed)
  whole = simplify(all_of(List.filled_by(3, _ => random_condition(edit rng, 2))), scope)
  if whole == nothing or whole.first_unknown() is not none { return }
  (first, second) = halve(whole, scope) else return
  expect simplify(first, scope) == first and simplify(second, scope) == second
}
