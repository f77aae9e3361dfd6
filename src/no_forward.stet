// All that --no-forward does. It drops each forward, and keeps every delete away from the mail that
// was forwarded, since that's now the only copy. This takes two steps:
//
// 1. `translate_without_forwards` converts one rule. If it forwards, it loses its delete too.
// 2. `spare_forwarded` narrows the other deletes, once it's known which rules are left out.
//
// After either step, every filter fits the limits and each delete that's dropped is reported.
import ./analysis { Analysis }
import ./building { filters_for, split_filters, unsplit_filters }
import ./condition { all_of }
import ./filter { Action, Filter, deletes_among, filters_do, without_action }
import ./guarantees { is_faithful, suits_service }
import ./holding { has_needs, is_explained, is_sound, shows_deletes, still_explained }
import ./interference { is_never_disturbed, is_never_late, relies_on_forward }
import ./message { Message }
import ./old_rules { is_forwarded }
import ./outcome { Gaps, Outcome, Problem, Spared }
import ./service { Service }
import ./simplify { simplify }

pub fn translate_without_forwards(
  analysis: Analysis,
  at: Size,
  service: Service,
  has_late_flag: Bool,
) -> Outcome {
  require at < analysis.rules.size
  proved require not service.can_forward
  proved require has_late_flag or is_never_late(analysis.rules, at, analysis.scope)
  claim never fails Problem.undone(_)
  claim if succeeds and is_never_disturbed(analysis.rules, at, analysis.scope) {
    not result.is_left_out()
      and is_faithful(result, analysis.rules, at, analysis.scope)
      and suits_service(result, analysis.rules, at, service)
      and shows_deletes(result, analysis, at)
      and is_ready_to_spare(result, analysis, at)
  }

  rule = analysis.rules[at]
  if rule.forwards() {
    kept = rule.actions.filter(action => action is not :forward(_) | :delete)
    unsplit = unsplit_filters(analysis, at, kept, has_late_flag)
    filters = split_filters(unsplit, service.limits, analysis.scope)
    var gaps = Gaps { addresses: rule.forward_addresses() }
    if analysis.may_delete(at) { gaps.spared = :with_own_forward }
    return Outcome { verdict: :in_part(gaps), filters }
  }

  unsplit = unsplit_filters(analysis, at, rule.actions, has_late_flag)
  filters = split_filters(unsplit, service.limits, analysis.scope) catch problem {
    if problem is not :too_long(_) { fail problem }

    // A delete that may meet forwarded mail is written anew in step 2, so its length here is no
    // reason to leave the rule out. Until then it counts as dropped.
    long_deletes = deletes_among(unsplit)
    forwarder = analysis.forwarder_of_deleted(at, long_deletes) else fail problem
    others = split_filters(without_action(unsplit, :delete), service.limits, analysis.scope)
    gaps = Gaps { spared: :all_mail(forwarder) }
    return Outcome { verdict: :in_part(gaps), filters: others, long_deletes }
  }

  Outcome { verdict: :converted, filters }
}

// What step 1 leaves of a rule's delete.
pub spec fn is_ready_to_spare(outcome: Outcome, analysis: Analysis, at: Int) -> Bool {
  require 0 <= at < analysis.rules.size

  if outcome.is_left_out() { return true }
  rule = analysis.rules[at]
  is_never_disturbed(analysis.rules, at, analysis.scope) and match outcome.gaps().spared {
    none => not rule.forwards() or deletes_no_forwarded(outcome, analysis)
    some(:with_own_forward) => true
    some(:all_mail(_)) => not rule.forwards() and rule.actions.has(:delete)
    some(:forwarded_by(_)) => false
  }
}

spec fn deletes_no_forwarded(outcome: Outcome, analysis: Analysis) -> Bool {
  every message: Message {
    if analysis.scope.covers(message) and is_forwarded(analysis.rules, message) {
      not filters_do(outcome.filters, message, :delete)
    }
  }
}

// Whether the only change is to the delete of a rule that isn't left out.
spec fn only_spares(before: Outcome, after: Outcome) -> Bool {
  identical(after, before)
    or (not before.is_left_out() and after.verdict is :in_part(_) and every message: Message {
      every action: Action {
        if action is not :delete {
          filters_do(after.filters, message, action) == filters_do(before.filters, message, action)
        }
      }
    })
}

spec fn is_spared(
  before: Outcome,
  after: Outcome,
  analysis: Analysis,
  at: Int,
  service: Service,
) -> Bool {
  only_spares(before, after)
    and suits_service(after, analysis.rules, at, service)
    and is_faithful(after, analysis.rules, at, analysis.scope)
    and deletes_no_forwarded(after, analysis)
}

// This comes after the holding back, and leaves out no more rules.
pub fn spare_forwarded(edit outcomes: List<Outcome>, analysis: Analysis, service: Service) {
  proved require not service.can_forward and is_sound(outcomes, analysis)
  proved require every at in 0..outcomes.size {
    is_ready_to_spare(outcomes[at], analysis, at)
      and suits_service(outcomes[at], analysis.rules, at, service)
      and has_needs(outcomes, analysis, at, [])
      and is_explained(outcomes, at)
  }

  claim outcomes.size == (old outcomes).size
  claim every at in 0..outcomes.size {
    is_spared((old outcomes)[at], outcomes[at], analysis, at, service)
  }

  claim every at in 0..outcomes.size { is_explained(outcomes, at) }

  var dropped = Set<Int>()
  for at, outcome in outcomes {
    invariant every other: Int {
      dropped.has(other)
        == (0 <= other < at
          and not outcomes[other].is_left_out()
          and analysis.rules[other].forwards())
    }

    if not outcome.is_left_out() and analysis.rules[at].forwards() { dropped.add(at) }
  }

  for at in 0..outcomes.size {
    invariant outcomes.size == (old outcomes).size
    invariant every done in 0..at {
      is_spared((old outcomes)[done], outcomes[done], analysis, done, service)
    }

    invariant every later in at..outcomes.size { identical(outcomes[later], (old outcomes)[later]) }

    narrow_delete(edit outcomes[at], at, dropped, analysis, service)
  }

  prove every at in 0..outcomes.size {
    if outcomes[at].is_left_out() { is_explained(outcomes, at) }
  } by {
    still_explained(old outcomes, outcomes, at)
  }
}

// `dropped` has the positions of the rules that lose a forward.
fn narrow_delete(
  edit outcome: Outcome,
  at: Size,
  dropped: Set<Int>,
  analysis: Analysis,
  service: Service,
) {
  proved require not service.can_forward and suits_service(outcome, analysis.rules, at, service)
  proved require is_ready_to_spare(outcome, analysis, at)
  proved require is_faithful(outcome, analysis.rules, at, analysis.scope)
  proved require every other in 0..analysis.rules.size {
    if dropped.has(other) {
      analysis.rules[other].forwards()
    } else {
      outcome.is_left_out() or outcome.loses_own_delete() or every message: Message {
        not (analysis.scope.covers(message)
          and relies_on_forward(analysis.rules, other, at, message))
      }
    }
  }

  claim is_spared(old outcome, outcome, analysis, at, service)

  if outcome.is_left_out() or outcome.loses_own_delete() { return }
  forwarder = match outcome.gaps().spared {
    some(:all_mail(found)) => found
    else => analysis.forwarder_of_deleted(at, deletes_among(outcome.filters)) else return
  }

  forwarded = analysis.forwarding_condition(at, dropped)
  condition =
    simplify(all_of([analysis.deleting_condition(at), forwarded.negated()]), analysis.scope)
  var spared = Spared.forwarded_by(forwarder)
  deletes = filters_for(condition, [:delete], service.limits, analysis.scope) catch _ {
    spared = :all_mail(forwarder)
    []
  }

  outcome.filters = without_action(outcome.filters, :delete) + deletes
  outcome.long_deletes.clear()
  outcome.verdict = :in_part(Gaps { ..outcome.gaps(), spared })
}
