// Keeps each delete away from the mail whose forward is dropped, since that's now the only copy.
import ./analysis { Analysis }
import ./building { filters_for, will_fit }
import ./condition { all_of }
import ./filter { Action, deletes_among, filters_do, never_forward, without_action }
import ./guarantees { all_fit, is_faithful, reports_drops }
import ./holding { has_needs, is_explained, is_sound, still_explained }
import ./interference { is_undisturbed, relies_on_forward }
import ./message { Message }
import ./old_rules { is_forwarded }
import ./outcome { Gaps, Outcome, Spared }
import ./service { Service }
import ./simplify { simplify }

// What holds of a rule's outcome both before and after its delete is narrowed.
spec fn suits_service(outcome: Outcome, analysis: Analysis, at: Int, service: Service) -> Bool {
  0 <= at < analysis.rules.size
    and (service.can_forward or never_forward(outcome.filters))
    and reports_drops(outcome, analysis.rules, at, service)
}

// Only a rule's own forward has cost it a delete so far, and such a rule deletes nothing.
pub spec fn is_ready_to_spare(
  outcome: Outcome,
  analysis: Analysis,
  at: Int,
  service: Service,
) -> Bool {
  suits_service(outcome, analysis, at, service)
    and will_fit(outcome.filters, analysis, at, service)
    and (not (outcome.is_left_out() or outcome.spares())
      or all_fit(outcome.filters, service.limits))
    and (not outcome.spares() or outcome.gaps().spared is some(:with_own_forward))
    and every message: Message {
      if analysis.scope.covers(message) and not outcome.is_left_out() {
        is_undisturbed(analysis.rules, at, message)
          and (service.can_forward
            or not analysis.rules[at].forwards()
            or not filters_do(outcome.filters, message, :delete))
      }
    }
}

spec fn deletes_no_forwarded(outcome: Outcome, analysis: Analysis) -> Bool {
  every message: Message {
    if analysis.scope.covers(message) and is_forwarded(analysis.rules, message) {
      not filters_do(outcome.filters, message, :delete)
    }
  }
}

// Whether the only change is to the delete of a rule that isn't left out.
spec fn only_spares(before: Outcome, after: Outcome) -> Bool {
  identical(after, before)
    or (not before.is_left_out() and after.verdict is :in_part(_) and every message: Message {
      every action: Action {
        if action is not :delete {
          filters_do(after.filters, message, action) == filters_do(before.filters, message, action)
        }
      }
    })
}

spec fn is_spared(
  before: Outcome,
  after: Outcome,
  analysis: Analysis,
  at: Int,
  service: Service,
) -> Bool {
  only_spares(before, after)
    and suits_service(after, analysis, at, service)
    and all_fit(after.filters, service.limits)
    and is_faithful(after, analysis.rules, at, analysis.scope)
    and deletes_no_forwarded(after, analysis)
}

// This comes after the holding back, and leaves out no more rules.
pub fn spare_forwarded(edit outcomes: List<Outcome>, analysis: Analysis, service: Service) {
  proved require not service.can_forward and is_sound(outcomes, analysis)
  proved require every at in 0..outcomes.size {
    is_ready_to_spare(outcomes[at], analysis, at, service)
      and has_needs(outcomes, analysis, at, [])
      and is_explained(outcomes, at)
  }

  claim outcomes.size == (old outcomes).size
  claim every at in 0..outcomes.size {
    is_spared((old outcomes)[at], outcomes[at], analysis, at, service)
  }

  claim every at in 0..outcomes.size { is_explained(outcomes, at) }

  var dropped = Set<Int>()
  for at, outcome in outcomes {
    invariant every other: Int {
      dropped.has(other)
        == (0 <= other < at
          and not outcomes[other].is_left_out()
          and analysis.rules[other].forwards())
    }

    if not outcome.is_left_out() and analysis.rules[at].forwards() { dropped.add(at) }
  }

  for at in 0..outcomes.size {
    invariant outcomes.size == (old outcomes).size
    invariant every done in 0..at {
      is_spared((old outcomes)[done], outcomes[done], analysis, done, service)
    }

    invariant every later in at..outcomes.size { identical(outcomes[later], (old outcomes)[later]) }

    narrow_delete(edit outcomes[at], at, dropped, analysis, service)
  }

  prove every at in 0..outcomes.size {
    if outcomes[at].is_left_out() { is_explained(outcomes, at) }
  } by {
    still_explained(old outcomes, outcomes, at)
  }
}

// `dropped` has the positions of the rules that lose a forward.
fn narrow_delete(
  edit outcome: Outcome,
  at: Size,
  dropped: Set<Int>,
  analysis: Analysis,
  service: Service,
) {
  proved require not service.can_forward and is_ready_to_spare(outcome, analysis, at, service)
  proved require is_faithful(outcome, analysis.rules, at, analysis.scope)
  proved require every other in 0..analysis.rules.size {
    if dropped.has(other) {
      analysis.rules[other].forwards()
    } else {
      outcome.is_left_out() or outcome.spares() or every message: Message {
        not (analysis.scope.covers(message)
          and relies_on_forward(analysis.rules, other, at, message))
      }
    }
  }

  claim is_spared(old outcome, outcome, analysis, at, service)

  if outcome.is_left_out() or outcome.spares() { return }
  forwarder = analysis.forwarder_of_deleted(at, deletes_among(outcome.filters)) else return
  forwarded = analysis.forwarding_condition(at, dropped)
  condition =
    simplify(all_of([analysis.deleting_condition(at), forwarded.negated()]), analysis.scope)
  var spared = Spared.forwarded_by(forwarder)
  deletes = filters_for(condition, [:delete], service.limits, analysis.scope) catch _ {
    spared = :all_mail(forwarder)
    []
  }

  outcome.filters = without_action(outcome.filters, :delete) + deletes
  outcome.verdict = :in_part(Gaps { ..outcome.gaps(), spared })
}
