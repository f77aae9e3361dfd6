import random
import ./condition { any_of, everything }
import ./examples { about, in_body, messages_in, over, random_condition, sent_by }

fn simple(condition: Condition) -> Condition { simplify(condition, :any_message) }

test "repeated and implied checks are dropped" {
  expect simple(all_of([over(5), over(5)])) == over(5)
  expect simple(all_of([over(5), over(9)])) == over(9)
  expect simple(any_of([over(5), over(9)])) == over(5)
  expect simple(any_of([about("big sale"), about("sale")])) == about("sale")
}

test "contradictions and tautologies become constants" {
  expect simple(all_of([over(9), over(5).negated()])) == nothing
  expect simple(any_of([in_body, in_body.negated()])) == everything
}

test "a group loses what the checks beside it settle" {
  exclusion = all_of([about("sale"), over(5)]).negated()
  expect simple(all_of([over(9), exclusion])) == all_of([over(9), about("sale").negated()])
  expect simple(all_of([exclusion, exclusion])) == exclusion
}

test "a group that shrinks can settle an earlier one" {
  (a, b, c) = (about("a"), about("b"), about("c"))
  expect simple(all_of([any_of([c, b.negated()]), any_of([b, a.negated()]), a]))
    == all_of([c, b, a])
}

test "other senders are only dropped if a message has one sender" {
  only_ann = all_of([sent_by("ann@x"), sent_by("bob@y").negated()])
  expect simplify(only_ann, :one_sender) == sent_by("ann@x")
  expect simplify(only_ann, :any_message) == only_ann
}

test "simplifying changes no message's answer" (seed: u64, scope: Scope) {
  var rng = random.new(seed)
  original = random_condition(edit rng, 3)
  shorter = simplify(original, scope)
  for sample in messages_in(scope) { expect shorter.matches(sample) == original.matches(sample) }
}

test "a guess hides no conflict that simplifying finds" (seed: u64, scope: Scope) {
  var rng = random.new(seed)
  condition = all_of(List.filled_by(4, _ => random_condition(edit rng, 2)))
  expect is_impossible(condition, scope) == (simplify(condition, scope) == nothing)
}
