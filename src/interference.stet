// Defines how one rule can get in another's way, for a given message. None of this runs: it's what
// the claims on an `Analysis` and on `convert` are stated in.
import ./filter { Action }
import ./message { Message, Scope }
import ./old_rules { Rule, applies, is_late, may_run, rule_does, runs, stores_first }

// Whether one rule gets in the way of a later one for this message: by being an earlier branch of
// the same `if`, by changing the message, by stopping, or by saving what the later rule would
// delete.
pub spec fn intercepts(rules: [Rule], earlier: Int, at: Int, message: Message) -> Bool {
  if not (0 <= earlier < at < rules.size) { return false }
  (first, second) = (rules[earlier], rules[at])
  if second.earlier_branches.has(earlier) {
    return may_run(rules, earlier, message) and second.condition.holds(message)
  }

  // A changed message may meet a condition that it didn't meet when it arrived.
  if second.editors.has(earlier) { return may_run(rules, earlier, message) }

  if first.may_stop() {
    return may_run(rules, earlier, message) and applies(rules, at, message)
  }

  first.saves()
    and second.actions.has(:delete)
    and applies(rules, earlier, message)
    and may_run(rules, at, message)
}

// Whether this rule deletes a message that the other forwards, so that the forwarded copy is the
// only one.
pub spec fn relies_on_forward(rules: [Rule], other: Int, at: Int, message: Message) -> Bool {
  runs(rules, other, message) and rules[other].forwards() and rule_does(rules, at, message, :delete)
}

// Whether this rule has a delete and no `stop`, and the later one has a forward.
pub spec fn deletes_before(rules: [Rule], at: Int, later: Int) -> Bool {
  0 <= at < later < rules.size
    and rules[at].actions.has(:delete)
    and not rules[at].stops
    and rules[later].forwards()
}

// Whether the saver stores this message before this rule has added one of its flags.
pub spec fn stores_before_flag(rules: [Rule], saver: Int, at: Int, message: Message) -> Bool {
  saver <= at
    and runs(rules, at, message)
    and any flag in rules[at].actions { stores_first(rules, saver, message, flag) }
}

pub spec fn is_never_late(rules: [Rule], at: Int, scope: Scope) -> Bool {
  every message: Message {
    every action: Action {
      if scope.covers(message) and runs(rules, at, message) and rules[at].actions.has(action) {
        not is_late(rules, at, message, action)
      }
    }
  }
}

// Whether it could harm this message to convert this rule without the other.
pub spec fn relies_on(rules: [Rule], at: Int, other: Int, message: Message) -> Bool {
  intercepts(rules, other, at, message)
    or relies_on_forward(rules, other, at, message)
    or stores_before_flag(rules, other, at, message)
}

// Whether it takes an unfamiliar command to tell if this rule runs on this message.
pub spec fn follows_unfamiliar(rules: [Rule], at: Int, message: Message) -> Bool {
  applies(rules, at, message) and any earlier in 0..at {
    rules[earlier].is_unfamiliar() and may_run(rules, earlier, message)
  }
}

// Whether this rule runs on this message, and so does a later one that may undo it.
pub spec fn may_be_undone(rules: [Rule], at: Int, message: Message) -> Bool {
  runs(rules, at, message) and any later in at + 1..rules.size {
    rules[later].may_undo(rules[at]) and runs(rules, later, message)
  }
}

// Whether no untranslatable command has a say in what this rule does to this message.
pub spec fn is_undisturbed(rules: [Rule], at: Int, message: Message) -> Bool {
  rules.get(at)?.unsupported.size == 0
    and not follows_unfamiliar(rules, at, message)
    and not may_be_undone(rules, at, message)
}

pub spec fn is_never_disturbed(rules: [Rule], at: Int, scope: Scope) -> Bool {
  every message: Message {
    if scope.covers(message) { is_undisturbed(rules, at, message) }
  }
}
