// Makes conditions shorter without changing which messages they match.
import ./check { Check }
import ./condition { Condition, all_hold, all_of, nothing }
import ./message { Message, Scope }

pub fn simplify(condition: Condition, scope: Scope) -> Condition {
  claim every message: Message {
    if scope.covers(message) { result.holds(message) == condition.holds(message) }
  }

  // Shortening one part can settle an earlier one, so go on until nothing changes.
  var shortest = copy condition
  loop {
    shorter = simplify_given([], shortest, scope)
    if shorter == shortest { return shortest }
    shortest = shorter
  }
}

// Joins the parts of an "and" that was simplified, with one of them replaced by some of that part's
// options. The others have had their say in those options, which may be nested deeply. So there's
// no more to do, unless the options settle something in the others.
pub fn simplify_narrowed(
  parts: [Condition],
  at: Size,
  options: Condition,
  scope: Scope,
) -> Condition {
  require at < parts.size
  claim every message: Message {
    if scope.covers(message) {
      result.holds(message)
        == (all_hold(parts[..at], message)
          and options.holds(message)
          and all_hold(parts[at + 1..], message))
    }
  }

  narrowed = all_of([all_of(parts[..at]), options, all_of(parts[at + 1..])])
  settles_more = any other in 0..parts.size {
    other != at and settles(options, parts[other], scope)
  }

  if settles_more { simplify(narrowed, scope) } else { narrowed }
}

// Whether the fact is known to decide the condition, or any part of it.
fn settles(fact: Condition, condition: Condition, scope: Scope) -> Bool {
  fact.excludes(condition, scope)
    or fact.excludes(condition.negated(), scope)
    or (condition is :all(parts) | :either(parts) and parts.any(part => settles(fact, part, scope)))
}

// Simplifies a condition for just the messages that meet all of `facts`.
fn simplify_given(facts: [Condition], condition: Condition, scope: Scope) -> Condition {
  claim every message: Message {
    if scope.covers(message) and all_hold(facts, message) {
      result.holds(message) == condition.holds(message)
    }
  }

  match condition {
    :check(_) => condition
    :all(parts) => simplify_all(facts, parts, scope)
    :either(parts) => simplify_all(facts, parts.map(part => part.negated()), scope).negated()
  }
}

// Each part of an "and" only matters when the others hold, so it may assume them. It assumes the
// parts that were kept and not the original ones, or two equal parts would each remove the other.
fn simplify_all(facts: [Condition], parts: [Condition], scope: Scope) -> Condition {
  claim every message: Message {
    if scope.covers(message) and all_hold(facts, message) {
      result.holds(message) == all_hold(parts, message)
    }
  }

  var kept = List<Condition>()
  for at, part in parts {
    invariant every message: Message {
      if scope.covers(message) and all_hold(facts, message) {
        all_hold(parts, message) == (all_hold(kept, message) and all_hold(parts[at..], message))
      }
    }

    if rule_out(facts, part, scope) or rule_out(kept, part, scope) { return nothing }

    later = parts[at + 1..]
    opposite = part.negated()
    is_implied = rule_out(facts, opposite, scope)
      or rule_out(kept, opposite, scope)
      or rule_out(later, opposite, scope)
    if is_implied { continue }

    shorter = if part is :check(_) {
      part
    } else {
      simplify_given(facts + copy kept + later, part, scope)
    }

    kept.push(shorter)
  }

  all_of(kept)
}

fn rule_out(facts: [Condition], condition: Condition, scope: Scope) -> Bool {
  claim every message: Message {
    if result and scope.covers(message) and all_hold(facts, message) {
      not condition.holds(message)
    }
  }

  facts.any(fact => fact.excludes(condition, scope))
}

// Returns true only if no message in the scope meets the condition.
pub fn is_impossible(condition: Condition, scope: Scope) -> Bool {
  claim every message: Message {
    if result and scope.covers(message) { not condition.holds(message) }
  }

  var guess = Guess {}
  not guess.meet(condition, scope) and simplify(condition, scope) == nothing
}

// Checks that don't conflict with one another. Most conditions can be met at the first try, which
// is far quicker than simplifying them, since negated checks needn't be compared with each other.
type Guess { wanted: List<Check> = [], negated: List<Check> = [] }

// Adds checks that meet the condition, and returns whether it found them.
fn Guess.meet(edit self, condition: Condition, scope: Scope) -> Bool {
  match condition {
    :all(parts) => parts.all(part => @meet(part, scope))
    :either(parts) => parts.any(part => @meet(part, scope))
    :check(check) => {
      has_conflict = @wanted.any(other => other.excludes(check, scope))
        or (check.wanted and @negated.any(other => other.excludes(check, scope)))
      if has_conflict { return false }
      if check.wanted { @wanted.push(check) } else { @negated.push(check) }
      true
    }
  }
}
