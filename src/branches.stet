// Builds one condition about many rules. Each branch of an `if` excludes all those before it, but
// to repeat that for every branch would take space that grows with the square of their number.
//
// Say that the question is which mail these rules save:
//
//     if A { stop; }       # unwanted
//     if B { addflag …; }  # ignored
//     elsif C { stop; }    # unwanted
//     elsif D { keep; }    # wanted
//
// The caller gives each rule a role, as shown, and a message's answer is the role of the first rule
// that applies to it and isn't ignored. Each such rule is an exit: a condition, and the answer for
// the mail that leaves there. The exits are tried in order, so D's needn't exclude A or C. But B
// has no exit, and still takes mail from C and D, which makes it their rival. So their exits are
// joined under one `not B`, and the result is `not A and not C and D and not B`.
import ./condition { Condition, all_of, any_of, everything, nothing }
import ./message { Message, Scope }
import ./old_rules { Rule, applies }

// What it means if a rule is the first that applies to a message, of those that aren't ignored.
pub type Role =
  | ignored
  | wanted
  | unwanted
  | ruled_out  // Any answer will do, as the caller isn't asking about such a message.

// The role of the first rule in this range that applies to the message and isn't ignored.
spec fn first_role(rules: [Rule], roles: [Role], from: Int, to: Int, message: Message) -> Role {
  require 0 <= from <= to <= roles.size
  claim (result is :ignored) == ignores_all(rules, roles, from, to, message)
  claim result is :ignored or any at in from..to {
    roles[at] == result
      and applies(rules, at, message)
      and ignores_all(rules, roles, from, at, message)
  }

  if from == to { return :ignored }
  if roles[from] is not :ignored and applies(rules, from, message) { return roles[from] }
  first_role(rules, roles, from + 1, to, message)
}

pub spec fn ignores_all(
  rules: [Rule],
  roles: [Role],
  from: Int,
  to: Int,
  message: Message,
) -> Bool {
  require 0 <= from <= to <= roles.size

  every at in from..to { roles[at] is :ignored or not applies(rules, at, message) }
}

// Returns a condition for exactly the messages that none of the marked rules applies to.
pub fn avoids_marked(rules: [Rule], marks: [Bool], scope: Scope) -> Condition {
  require marks.size <= rules.size
  claim every message: Message {
    if scope.covers(message) {
      result.holds(message)
        == every at in 0..marks.size { not (marks[at] and applies(rules, at, message)) }
    }
  }

  if not marks.has(true) { return everything }
  roles = marks.map(is_marked => if is_marked { Role.unwanted } else { Role.ignored })
  exits = exits_between(0, roles.size, rules, roles, Set(), scope)
  all_of(exits.map(exit => exit.condition.negated()))
}

// Returns a condition for exactly the messages whose first rule is a wanted one.
pub fn meets_wanted(rules: [Rule], roles: [Role], scope: Scope) -> Condition {
  require roles.size <= rules.size
  claim every message: Message {
    first = first_role(rules, roles, 0, roles.size, message)
    if scope.covers(message) and first is not :ruled_out {
      result.holds(message) == (first is :wanted)
    }
  }

  if not roles.has(:wanted) { return nothing }
  takes_wanted(exits_between(0, roles.size, rules, roles, Set(), scope), scope)
}

// A message takes the first exit in a list whose condition it meets.
data Exit { condition: Condition, is_wanted: Bool }

spec fn exit_role(exits: [Exit], message: Message) -> Role {
  claim (result is :ignored) == every exit in exits { not exit.condition.holds(message) }
  claim result is not :ruled_out
  claim if result is :unwanted {
    any exit in exits { not exit.is_wanted and exit.condition.holds(message) }
  }

  if exits.size == 0 { return :ignored }
  if not exits[0].condition.holds(message) { return exit_role(exits[1..], message) }
  if exits[0].is_wanted { :wanted } else { :unwanted }
}

spec fn fails_all(rules: [Rule], failed: Set<Int>, message: Message) -> Bool {
  every at in 0..rules.size { not (failed.has(at) and rules[at].condition.holds(message)) }
}

spec fn agrees(exits: [Exit], first: Role, message: Message) -> Bool {
  first is :ruled_out or exit_role(exits, message) == first
}

// `failed` has rules whose conditions the message is known not to meet.
fn exits_between(
  from: Size,
  to: Size,
  rules: [Rule],
  roles: [Role],
  failed: Set<Int>,
  scope: Scope,
) -> List<Exit> {
  require from <= to <= roles.size <= rules.size
  claim every message: Message {
    if scope.covers(message) and fails_all(rules, failed, message) {
      agrees(result, first_role(rules, roles, from, to, message), message)
    }
  }

  var exits = List<Exit>(), passed = copy failed, at = from
  while at < to {
    invariant from <= at <= to
    invariant every message: Message {
      first = first_role(rules, roles, from, at, message)
      if scope.covers(message) and fails_all(rules, failed, message) {
        agrees(exits, first, message)
          and (first is not :ignored or fails_all(rules, passed, message))
      }
    }

    if roles[at] is :ignored {
      at += 1
      continue
    }

    spec known = passed
    var more = List<Exit>(), end = at + 1
    if first_rival(rules, at, passed, scope) is some(rival) {
      // That branch is excluded once, from all the rest of its `if`.
      end = chain_end(rules, rival, at, to)
      inner = exits_between(at, end, rules, roles, Set.of([rival]).union(passed), scope)
      more = joined_exits(inner, rules[rival].condition.negated(), scope)
    } else {
      if roles[at] is not :ruled_out {
        more.push(Exit { condition: rules[at].condition, is_wanted: roles[at] is :wanted })
      }

      passed.add(at)
    }

    prove every message: Message {
      first = first_role(rules, roles, at, end, message)
      if scope.covers(message) and fails_all(rules, known, message) {
        agrees(more, first, message)
          and (first is not :ignored or fails_all(rules, passed, message))
      }
    }

    proof exits_join(exits, more)
    exits += more
    at = end
  }

  exits
}

spec fn first_of(first: Role, second: Role) -> Role {
  if first is :ignored { second } else { first }
}

proof fn exits_join(first: [Exit], second: [Exit]) {
  claim every message: Message {
    exit_role(first + second, message)
      == first_of(exit_role(first, message), exit_role(second, message))
  }

  if first.size > 0 { exits_join(first[1..], second) }
}

// Returns the first earlier branch that may still take a message that meets this rule's condition.
fn first_rival(rules: [Rule], at: Size, passed: Set<Int>, scope: Scope) -> Int? {
  require at < rules.size
  claim if result is some(rival) { 0 <= rival < at and rules[at].earlier_branches.has(rival) }
  claim every message: Message {
    if result is none and scope.covers(message) and fails_all(rules, passed, message) {
      applies(rules, at, message) == rules[at].condition.holds(message)
    }
  }

  rule = rules[at]
  rule.earlier_branches.keys()
    .filter(earlier => {
      0 <= earlier < at
        and not passed.has(earlier)
        and not rules[earlier].condition.excludes(rule.condition, scope)
    })
    .min()
}

// Returns where the rules that come after this branch in its `if` end, or else `to`.
fn chain_end(rules: [Rule], branch: Int, from: Size, to: Size) -> Size {
  require from <= to <= rules.size
  claim from <= result <= to and (result == to or not rules[result].earlier_branches.has(branch))
  claim every at in from..result { rules[at].earlier_branches.has(branch) }

  for at in from..to {
    if not rules[at].earlier_branches.has(branch) { return at }
  }

  to
}

// Returns two exits that stand for all of these, and that only a message that enters can take.
fn joined_exits(exits: [Exit], enters: Condition, scope: Scope) -> List<Exit> {
  claim every message: Message {
    if scope.covers(message) {
      exit_role(result, message)
        == if enters.holds(message) { exit_role(exits, message) } else { Role.ignored }
    }
  }

  unwanted = any_of(exits.filter(exit => not exit.is_wanted).map(exit => exit.condition))
  [
    Exit { condition: all_of([takes_wanted(exits, scope), enters]), is_wanted: true },
    Exit { condition: all_of([unwanted, enters]), is_wanted: false },
  ]
}

// The condition is built from the last exit to the first, so that each is in it at most once.
fn takes_wanted(exits: [Exit], scope: Scope) -> Condition {
  claim every message: Message {
    if scope.covers(message) {
      result.holds(message) == (exit_role(exits, message) is :wanted)
    }
  }

  var taking = copy nothing
  for exit in reverse exits {
    if exit.is_wanted {
      taking = any_of([exit.condition, taking])
    } else if not exit.condition.excludes(taking, scope) {
      taking = all_of([exit.condition.negated(), taking])
    }
  }

  taking
}
