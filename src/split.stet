// Splits a long condition into shorter ones, which together match the same messages.
import ./check { Check }
import ./condition { Condition, any_of, nothing }
import ./message { Message, Scope }
import ./notation { length_of }
import ./simplify { simplify_narrowed }

pub type Positive = Int where it >= 1

// `max_parts` bounds the work too, since each "or" that's split can double the number of parts.
pub data Limits { max_length: Positive, max_parts: Positive }

pub type SplitError =
  | indivisible(length: Int)  // A part is too long, and has no "or" left to split at.
  | too_many_parts

pub spec fn any_holds(parts: [Condition], message: Message) -> Bool {
  any part in parts { part.holds(message) }
}

pub fn split(condition: Condition, limits: Limits, scope: Scope) -> List<Condition> {
  claim if succeeds {
    every message: Message {
      if scope.covers(message) { any_holds(result, message) == condition.holds(message) }
    }
  }

  claim if succeeds {
    every part in result { length_of(part) <= limits.max_length }
  }

  var parts = List<Condition>(), pending: List<Condition> = [condition], count = 1
  while pending.pop() is some(next) {
    invariant every message: Message {
      if scope.covers(message) {
        condition.holds(message) == (any_holds(parts, message) or any_holds(pending, message))
      }
    }

    if next == nothing { continue }
    length = length_of(next)
    if length <= limits.max_length {
      parts.push(next)
      continue
    }

    (first, second) = halve(next, scope) else fail SplitError.indivisible(length)
    if count == limits.max_parts { fail SplitError.too_many_parts }
    count += 1
    pending.push(second)
    pending.push(first)
  }

  parts
}

// Cuts the condition's longest "or" in two, and keeps the rest of the condition in both halves. If
// the condition was simplified, so are they.
fn halve(condition: Condition, scope: Scope) -> (Condition, Condition)? {
  claim if result is some((first, second)) {
    every message: Message {
      if scope.covers(message) {
        condition.holds(message) == (first.holds(message) or second.holds(message))
      }
    }
  }

  match condition {
    :check(_) => none
    :either(options) => {
      middle = options.size.ceil_div(2)
      in_order = (any_of(options[..middle]), any_of(options[middle..]))
      by_text = halve_by_text(options)
      is_shorter = by_text != in_order and longer_half(by_text) < longer_half(in_order)
      if is_shorter { by_text } else { in_order }
    }
    :all(parts) => {
      at = try parts.find_max_by(part => if part is :check(_) { 0 } else { length_of(part) })
      (first, second) = try halve(parts[at], scope)
      (simplify_narrowed(parts, at, first, scope), simplify_narrowed(parts, at, second, scope))
    }
  }
}

// Keeps the tests of one text together. Otherwise a list for To and Cc would be cut between those
// headers, and each half would still have all the texts.
fn halve_by_text(options: [Condition]) -> (Condition, Condition) {
  texts = Set.of(options.filter_map(text_of)).keys()
  first_texts = Set.of(texts[..texts.size.ceil_div(2)])
  (
    any_of(options.filter(option => tests_one_of(option, first_texts))),
    any_of(options.filter(option => not tests_one_of(option, first_texts))),
  )
}

fn text_of(option: Condition) -> Text? {
  if option is :check(Check { test: :text(_, pattern), .. }) { pattern.text } else { none }
}

fn tests_one_of(option: Condition, texts: Set<Text>) -> Bool {
  text_of(option) is some(text) and texts.has(text)
}

fn longer_half(halves: (Condition, Condition)) -> Int {
  max(length_of(halves.0), length_of(halves.1))
}
