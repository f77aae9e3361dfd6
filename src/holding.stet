// Holds back each delete whose mail a later rule would have forwarded, if that rule is left out.
import ./analysis { Analysis }
import ./filter { filters_do }
import ./guarantees { is_faithful }
import ./interference { deletes_before, relies_on }
import ./message { Message }
import ./old_rules { Rule, rule_does }
import ./outcome { Outcome }

// Whether this rule relies on the other for some message in the scope.
pub spec fn needs(analysis: Analysis, at: Int, other: Int) -> Bool {
  any message: Message {
    analysis.scope.covers(message) and relies_on(analysis.rules, at, other, message)
  }
}

// Whether no earlier rule that this one needs is left out.
pub spec fn has_earlier_needs(analysis: Analysis, outcomes: [Outcome], at: Int) -> Bool {
  require 0 <= at <= outcomes.size

  every earlier in 0..at {
    if needs(analysis, at, earlier) { not outcomes[earlier].is_left_out() }
  }
}

// Whether following the reasons from this rule gets to an untranslatable one in so many steps.
spec fn ends_within(outcomes: [Outcome], at: Int, steps: Int) -> Bool {
  if not (0 <= at < outcomes.size) or steps < 0 { return false }
  match outcomes[at].verdict {
    :untranslatable(_) => true
    :held_back(blocker) => ends_within(outcomes, blocker, steps - 1)
    else => false
  }
}

spec data Steps { count: Int }  // Unlike a plain Int, this has no upper limit.

pub spec fn is_explained(outcomes: [Outcome], at: Int) -> Bool {
  require 0 <= at < outcomes.size

  not outcomes[at].is_left_out() or any steps: Steps { ends_within(outcomes, at, steps.count) }
}

// A rule that's held back for a later one deletes and doesn't stop, and that one forwards.
pub spec fn names_forwarder(outcome: Outcome, rules: [Rule], at: Int) -> Bool {
  if outcome.verdict is :held_back(blocker) { blocker < at or deletes_before(rules, at, blocker) }
}

// Whether the only change is that some converted rules are now held back.
spec fn only_holds_back(before: [Outcome], after: [Outcome]) -> Bool {
  after.size == before.size and every at in 0..before.size {
    identical(after[at], before[at])
      or (not before[at].is_left_out()
        and after[at].verdict is :held_back(_)
        and after[at].filters.size == 0)
  }
}

// Whether the outcome shows all the mail that its rule deletes, unless it has given up its delete.
pub spec fn shows_deletes(outcome: Outcome, analysis: Analysis, at: Int) -> Bool {
  outcome.is_left_out() or outcome.loses_own_delete() or every message: Message {
    if analysis.scope.covers(message) and rule_does(analysis.rules, at, message, :delete) {
      filters_do(outcome.deleting_filters(), message, :delete)
    }
  }
}

pub spec fn is_sound(outcomes: [Outcome], analysis: Analysis) -> Bool {
  outcomes.size == analysis.rules.size and every at in 0..outcomes.size {
    is_faithful(outcomes[at], analysis.rules, at, analysis.scope)
      and shows_deletes(outcomes[at], analysis, at)
      and names_forwarder(outcomes[at], analysis.rules, at)
  }
}

// Whether all that this rule needs is converted, if it is itself, apart from some later rules. It
// needs no later rule if it has given up its delete.
pub spec fn has_needs(outcomes: [Outcome], analysis: Analysis, at: Int, excused: [Size]) -> Bool {
  require 0 <= at < outcomes.size

  every other in 0..outcomes.size {
    if not outcomes[at].is_left_out() and needs(analysis, at, other) {
      not outcomes[other].is_left_out()
        or (other > at and (excused.has(other) or outcomes[at].loses_own_delete()))
    }
  }
}

// Holding a rule back can lose another forward, so this goes on until nothing changes. A rule
// that's left out keeps its first reason, which is why the reasons never go in a circle.
pub fn hold_back_deletes(edit outcomes: List<Outcome>, analysis: Analysis) {
  proved require is_sound(outcomes, analysis)
  proved require blames_earlier(outcomes)
  proved require every at in 0..outcomes.size {
    if not outcomes[at].is_left_out() { has_earlier_needs(analysis, outcomes, at) }
  }

  claim only_holds_back(old outcomes, outcomes) and is_sound(outcomes, analysis)
  claim every at in 0..outcomes.size { has_needs(outcomes, analysis, at, []) }
  claim every at in 0..outcomes.size { is_explained(outcomes, at) }

  prove every at in 0..outcomes.size { is_explained(outcomes, at) } by {
    earlier_reasons_end(outcomes, at, at)
  }

  var lost = List<Size>()
  for at, outcome in outcomes {
    if outcome.is_left_out() { lost.push(at) }
  }

  while not lost.is_empty() {
    invariant every at in 0..outcomes.size { has_needs(outcomes, analysis, at, lost) }

    lost = hold_back_for(lost, edit outcomes, analysis)
  }
}

spec fn are_left_out(positions: [Size], outcomes: [Outcome]) -> Bool {
  every at in positions { at < outcomes.size and outcomes[at].is_left_out() }
}

// Holds back the rules that delete what a lost one may forward, and those that depend on them.
// Returns their positions.
fn hold_back_for(lost: [Size], edit outcomes: List<Outcome>, analysis: Analysis) -> List<Size> {
  proved require is_sound(outcomes, analysis) and are_left_out(lost, outcomes)
  proved require every at in 0..outcomes.size { has_needs(outcomes, analysis, at, lost) }
  proved require every at in 0..outcomes.size { is_explained(outcomes, at) }
  claim only_holds_back(old outcomes, outcomes) and is_sound(outcomes, analysis)
  claim are_left_out(result, outcomes)
  claim every at in 0..outcomes.size { has_needs(outcomes, analysis, at, result) }
  claim every at in 0..outcomes.size { is_explained(outcomes, at) }

  var held = List<Size>()
  for at in 0..outcomes.size {
    invariant only_holds_back(old outcomes, outcomes) and is_sound(outcomes, analysis)
    invariant are_left_out(held, outcomes)
    invariant every earlier in held { earlier < at }
    invariant every other in 0..outcomes.size {
      held.has(other) or identical(outcomes[other], (old outcomes)[other])
    }

    invariant every done in 0..at { has_needs(outcomes, analysis, done, held) }
    invariant every other in 0..outcomes.size { is_explained(outcomes, other) }

    if outcomes[at].is_left_out() { continue }
    if find_blocker(at, outcomes[at], held, lost, analysis) is some(blocker) {
      hold_back(edit outcomes, at, blocker)
      held.push(at)
    }
  }

  held
}

// Returns an earlier rule in `held` that this one depends on, or else a later one in `lost` that
// may forward what it deletes.
fn find_blocker(
  at: Size,
  outcome: Outcome,
  held: [Size],
  lost: [Size],
  analysis: Analysis,
) -> Size? {
  proved require at < analysis.rules.size and not outcome.is_left_out()
  proved require shows_deletes(outcome, analysis, at)
  proved require every earlier in held { earlier < at }
  claim if result is some(blocker) { blocker < at or deletes_before(analysis.rules, at, blocker) }
  claim if result is some(blocker) { held.has(blocker) or lost.has(blocker) }
  claim if result is none {
    every other in held { not needs(analysis, at, other) }
  }

  claim if result is none and not outcome.loses_own_delete() {
    every other in lost { other <= at or not needs(analysis, at, other) }
  }

  deletes = outcome.deleting_filters()
  held.first_where(earlier => analysis.depends_on(at, earlier))
    else lost.first_where(later => analysis.may_forward_deleted(later, at, deletes))
}

fn hold_back(edit outcomes: List<Outcome>, at: Size, blocker: Size) {
  proved require at < outcomes.size and not outcomes[at].is_left_out()
  proved require blocker < outcomes.size and outcomes[blocker].is_left_out()
  proved require every other in 0..outcomes.size { is_explained(outcomes, other) }
  claim only_holds_back(old outcomes, outcomes) and outcomes[at].is_left_out()
  claim every other in 0..outcomes.size { is_explained(outcomes, other) }

  outcomes[at] = Outcome { verdict: :held_back(blocker) }
  prove every other in 0..outcomes.size {
    every steps: Steps {
      if ends_within(old outcomes, other, steps.count) { ends_within(outcomes, other, steps.count) }
    }
  } by {
    reasons_still_end(old outcomes, outcomes, other, steps.count)
  }

  prove every steps: Steps {
    if ends_within(outcomes, blocker, steps.count) { is_explained(outcomes, at) }
  } by {
    explained_by(outcomes, at, Steps { count: steps.count + 1 })
  }

  prove is_explained(old outcomes, blocker)
  prove is_explained(outcomes, at)
}

pub spec fn blames_earlier(outcomes: [Outcome]) -> Bool {
  every at in 0..outcomes.size {
    if outcomes[at].verdict is :held_back(blocker) {
      blocker < at and outcomes[blocker].is_left_out()
    }
  }
}

proof fn explained_by(outcomes: [Outcome], at: Int, steps: Steps) {
  require 0 <= at < outcomes.size
  claim if ends_within(outcomes, at, steps.count) { is_explained(outcomes, at) }
}

proof fn earlier_reasons_end(outcomes: [Outcome], at: Int, steps: Int) {
  require 0 <= at < outcomes.size and at <= steps and blames_earlier(outcomes)
  claim not outcomes[at].is_left_out() or ends_within(outcomes, at, steps)

  if outcomes[at].verdict is :held_back(blocker) {
    earlier_reasons_end(outcomes, blocker, steps - 1)
  }
}

// Whether each rule that was left out still is, for the same reason.
pub spec fn keeps_reasons(before: [Outcome], after: [Outcome]) -> Bool {
  after.size == before.size and every at in 0..before.size {
    if before[at].is_left_out() { identical(after[at].verdict, before[at].verdict) }
  }
}

pub proof fn still_explained(before: [Outcome], after: [Outcome], at: Int) {
  require keeps_reasons(before, after) and 0 <= at < before.size
  require before[at].is_left_out() and is_explained(before, at)
  claim is_explained(after, at)

  prove every steps: Steps {
    if ends_within(before, at, steps.count) { ends_within(after, at, steps.count) }
  } by {
    reasons_still_end(before, after, at, steps.count)
  }
}

proof fn reasons_still_end(before: [Outcome], after: [Outcome], at: Int, steps: Int) {
  require keeps_reasons(before, after)
  claim if ends_within(before, at, steps) { ends_within(after, at, steps) }

  if 0 <= at < before.size and steps >= 0 and before[at].verdict is :held_back(blocker) {
    reasons_still_end(before, after, blocker, steps - 1)
  }
}
