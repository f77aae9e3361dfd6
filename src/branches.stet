// Builds one condition about many rules. Each branch of an `if` excludes all those before it, but
// to repeat that for every branch would take space that grows with the square of their number.
import ./condition { Condition, all_of, any_of, everything, nothing }
import ./message { Message, Scope }
import ./old_rules { Rule, applies }

// What it means if a rule is the first that applies to a message, of those that aren't ignored.
pub type Role =
  | ignored
  | wanted
  | unwanted
  | ruled_out  // Any answer will do, as the caller isn't asking about such a message.

// Returns a condition for exactly the messages that no unwanted rule applies to.
pub fn avoids_unwanted(rules: [Rule], roles: [Role], scope: Scope) -> Condition {
  if not roles.has(:unwanted) { return everything }
  exits = exits_between(0, roles.size, rules, roles, Set(), scope)
  all_of(exits.map(exit => exit.condition.negated()))
}

// Returns a condition for exactly the messages whose first rule is a wanted one.
pub fn meets_wanted(rules: [Rule], roles: [Role], scope: Scope) -> Condition {
  if not roles.has(:wanted) { return nothing }
  takes_wanted(exits_between(0, roles.size, rules, roles, Set(), scope), scope)
}

// A message takes the first exit in a list whose condition it meets.
data Exit { condition: Condition, is_wanted: Bool }

// `failed` has rules whose conditions the message is known not to meet.
fn exits_between(
  from: Size,
  to: Size,
  rules: [Rule],
  roles: [Role],
  failed: Set<Int>,
  scope: Scope,
) -> List<Exit> {
  require from <= to <= roles.size <= rules.size

  var exits = List<Exit>(), passed = copy failed, at = from
  while at < to {
    if roles[at] is :ignored {
      at += 1
    } else if first_rival(rules, at, passed, scope) is some(rival) {
      // That branch is excluded once, from all the rest of its `if`.
      var end = at + 1
      while end < to and rules[end].earlier_branches.has(rival) { end += 1 }
      inner = exits_between(at, end, rules, roles, Set.of([rival]).union(passed), scope)
      exits += joined_exits(inner, rules[rival].condition.negated(), scope)
      at = end
    } else {
      if roles[at] is not :ruled_out {
        exits.push(Exit { condition: rules[at].condition, is_wanted: roles[at] is :wanted })
      }

      passed.add(at)
      at += 1
    }
  }

  exits
}

// Returns the first earlier branch that may still take a message that meets this rule's condition.
fn first_rival(rules: [Rule], at: Size, passed: Set<Int>, scope: Scope) -> Int? {
  rule = rules[at]
  rule.earlier_branches.keys()
    .filter(earlier => {
      0 <= earlier < at
        and not passed.has(earlier)
        and not rules[earlier].condition.excludes(rule.condition, scope)
    })
    .min()
}

// Returns two exits that stand for all of these, and that only a message that enters can take.
fn joined_exits(exits: [Exit], enters: Condition, scope: Scope) -> List<Exit> {
  unwanted = any_of(exits.filter(exit => not exit.is_wanted).map(exit => exit.condition))
  [
    Exit { condition: all_of([takes_wanted(exits, scope), enters]), is_wanted: true },
    Exit { condition: all_of([unwanted, enters]), is_wanted: false },
  ]
}

// The condition is built from the last exit to the first, so that each is in it at most once.
fn takes_wanted(exits: [Exit], scope: Scope) -> Condition {
  var taking = copy nothing
  for exit in reverse exits {
    if exit.is_wanted {
      taking = any_of([exit.condition, taking])
    } else if not exit.condition.excludes(taking, scope) {
      taking = all_of([exit.condition.negated(), taking])
    }
  }

  taking
}
