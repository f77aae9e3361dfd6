// Converts ordered rules to independent filters, and says what became of each rule. The claims on
// `convert` are the main promises of the program, and guarantees.stet defines their terms.
import ./analysis { Analysis }
import ./building { split_filters, unsplit_filters }
import ./filter { Action, never_forward }
import ./guarantees {
  all_converted, all_fit, flags_in_time, is_complete, is_exact, is_faithful, is_translatable,
  keeps_forwards, names_undoer, new_set_does, none_left_out, reports_drops, respects_interceptors,
  suits_service,
}
import ./holding {
  blames_earlier, has_earlier_needs, hold_back_deletes, is_explained, names_forwarder, needs,
  shows_deletes, still_explained,
}
import ./interference { is_never_disturbed, is_never_late }
import ./message { Message, Scope }
import ./no_forward { is_ready_to_spare, spare_forwarded, translate_without_forwards }
import ./old_rules { Rule, is_saved, rules_do }
import ./outcome { Gaps, Outcome, Problem }
import ./service { Service }

pub fn convert(rules: [Rule], service: Service, scope: Scope) -> List<Outcome> {
  // Every rule gets a verdict.
  claim result.size == rules.size

  // The new filters never do anything to a message that the old rules wouldn't have done to it.
  claim every message: Message {
    every action: Action {
      if scope.covers(message) and new_set_does(result, message, action) {
        rules_do(rules, message, action)
      }
    }
  }

  // They never delete a message that the old rules would have saved.
  claim every message: Message {
    if scope.covers(message) and is_saved(rules, message) {
      not new_set_does(result, message, :delete)
    }
  }

  // If they delete a message, they still send each copy that any rule forwarded.
  claim every at in 0..rules.size { keeps_forwards(rules, result, at, scope) }

  // If every rule is converted, each message gets exactly the same actions.
  claim if result.all(outcome => outcome.is_converted()) { is_exact(rules, result, scope) }

  // If some are converted in part, all that's missing is any flag that a stored copy lacked, and
  // what's reported as dropped.
  claim if result.all(outcome => not outcome.is_left_out()) { is_complete(rules, result, scope) }

  // If the new service can't forward, no filter has a forward.
  claim if not service.can_forward {
    every outcome in result { never_forward(outcome.filters) }
  }

  // Each forward that this drops is reported, unless its rule is left out. Otherwise none is
  // dropped, and nor is a delete.
  claim every at in 0..rules.size { reports_drops(result[at], rules, at, service) }

  // A rule with an untranslatable test or command is never converted.
  claim every at in 0..rules.size {
    if not result[at].is_left_out() { is_translatable(rules[at]) }
  }

  // Even if others are left out, a rule does just what it did in time and isn't reported as
  // dropped, and they do nothing.
  claim every at in 0..rules.size { is_faithful(result[at], rules, at, scope) }

  // For a rule that's converted in full, that's all that it did.
  claim every at in 0..rules.size {
    if result[at].is_converted() { is_never_late(rules, at, scope) }
  }

  // No filter flags a message that the old rules would have stored without that flag.
  claim every at in 0..rules.size { flags_in_time(result[at], rules, scope) }

  // A rule is only converted if every rule that can intercept it is.
  claim every at in 0..rules.size { respects_interceptors(rules, result, at, scope) }

  // Following the reasons from a held-back rule leads to an untranslatable one.
  claim every at in 0..rules.size { is_explained(result, at) }

  // A rule is only held back for a later one if it deletes, and that one forwards.
  claim every at in 0..rules.size { names_forwarder(result[at], rules, at) }

  // A rule is only refused for what may undo it if that's a later, untranslatable command.
  claim every at in 0..rules.size { names_undoer(result[at], rules, at) }

  // No condition is too long.
  claim every outcome in result { all_fit(outcome.filters, service.limits) }

  analysis = Analysis(rules, scope)
  var outcomes = List<Outcome>()
  for at in 0..rules.size {
    invariant every done in 0..at { is_drafted(outcomes[done], analysis, done, service) }
    invariant every done in 0..at {
      if not outcomes[done].is_left_out() { has_earlier_needs(analysis, outcomes, done) }
    }

    invariant every done in 0..at {
      if outcomes[done].is_converted() { is_never_late(rules, done, scope) }
    }

    invariant blames_earlier(outcomes)

    outcomes.push(convert_next(analysis, outcomes, service))
  }

  hold_back_deletes(edit outcomes, analysis)
  if not service.can_forward { spare_forwarded(edit outcomes, analysis, service) }
  drop_left_out_interceptors(edit outcomes)
  prove if outcomes.all(outcome => outcome.is_converted()) { is_exact(rules, outcomes, scope) } by {
    all_converted(rules, outcomes, scope)
  }

  prove if outcomes.all(outcome => not outcome.is_left_out()) {
    is_complete(rules, outcomes, scope)
  } by {
    none_left_out(rules, outcomes, scope)
  }

  outcomes
}

// What holds of a rule's first outcome, before any delete is held back or narrowed.
spec fn is_drafted(outcome: Outcome, analysis: Analysis, at: Int, service: Service) -> Bool {
  suits_service(outcome, analysis.rules, at, service)
    and is_faithful(outcome, analysis.rules, at, analysis.scope)
    and shows_deletes(outcome, analysis, at)
    and (service.can_forward or is_ready_to_spare(outcome, analysis, at))
}

// Converts the first rule that has no outcome yet.
fn convert_next(analysis: Analysis, outcomes: [Outcome], service: Service) -> Outcome {
  require outcomes.size < analysis.rules.size
  proved require every done in 0..outcomes.size {
    if not outcomes[done].is_left_out() { is_translatable(analysis.rules[done]) }
  }

  claim is_drafted(result, analysis, outcomes.size, service)
  claim if not result.is_left_out() { is_translatable(analysis.rules[outcomes.size]) }
  claim names_undoer(result, analysis.rules, outcomes.size)
  claim flags_in_time(result, analysis.rules, analysis.scope)
  claim if result.is_converted() { is_never_late(analysis.rules, outcomes.size, analysis.scope) }
  claim if not result.is_left_out() { has_earlier_needs(analysis, outcomes, outcomes.size) }
  claim if result.verdict is :held_back(blocker) {
    blocker < outcomes.size and outcomes[blocker].is_left_out()
  }

  at = outcomes.size
  if own_problem(analysis.rules[at]) is some(problem) {
    return Outcome { verdict: :untranslatable(problem) }
  }

  interceptors = analysis.interceptors(at)
  needed = interceptors + analysis.earlier_forwarders(at)
  if first_blocker(needed, outcomes, analysis) is some(blocker) {
    return Outcome { verdict: :held_back(blocker) }
  }

  if analysis.undoer(at) is some(later) {
    return Outcome { verdict: :untranslatable(:undone(later)) }
  }

  prove is_never_disturbed(analysis.rules, at, analysis.scope)
  savers = analysis.early_savers(at)
  if first_blocker(savers, outcomes, analysis) is some(blocker) {
    return Outcome { verdict: :held_back(blocker) }
  }

  has_late_flag = not savers.is_empty()
  var outcome = translate(analysis, at, service, has_late_flag) catch problem {
    return Outcome { verdict: :untranslatable(problem) }
  }

  // A saver that's left out has been found not to run on this rule's mail.
  saver = savers.first_where(other => other == at or not outcomes[other].is_left_out())
  prove saver is not none or is_never_late(analysis.rules, at, analysis.scope)
  if saver is not none { outcome.verdict = :in_part(Gaps { ..outcome.gaps(), saver }) }
  outcome.interceptors = interceptors
  outcome
}

// Builds the filters of a rule that no other rule keeps from being converted.
pub fn translate(analysis: Analysis, at: Size, service: Service, has_late_flag: Bool) -> Outcome {
  require at < analysis.rules.size
  proved require has_late_flag or is_never_late(analysis.rules, at, analysis.scope)
  claim never fails Problem.undone(_)
  claim if succeeds and is_never_disturbed(analysis.rules, at, analysis.scope) {
    not result.is_left_out() and is_drafted(result, analysis, at, service)
  }

  if not service.can_forward {
    return translate_without_forwards(analysis, at, service, has_late_flag)
  }

  unsplit = unsplit_filters(analysis, at, analysis.rules[at].actions, has_late_flag)
  Outcome { verdict: :converted, filters: split_filters(unsplit, service.limits, analysis.scope) }
}

// Returns the first of these rules that's left out, and may run on the next rule's mail.
fn first_blocker(needed: [Size], outcomes: [Outcome], analysis: Analysis) -> Size? {
  require outcomes.size < analysis.rules.size
  claim if result is some(blocker) { blocker < outcomes.size and outcomes[blocker].is_left_out() }
  claim every other in needed {
    if result is none and other < outcomes.size and outcomes[other].is_left_out() {
      not needs(analysis, outcomes.size, other)
    }
  }

  at = outcomes.size
  needed.first_where(other => {
    other < at and outcomes[other].is_left_out() and analysis.may_affect_past_all_stops(other, at)
  })
}

fn own_problem(rule: Rule) -> Problem? {
  if rule.condition.first_unknown() is some(unknown) { return :unknown_test(unknown) }
  :unsupported(try rule.unsupported.first())
}

// One that's left out can't run on a rule's mail, or it would have held that rule back.
fn drop_left_out_interceptors(edit outcomes: List<Outcome>) {
  proved require every at in 0..outcomes.size { is_explained(outcomes, at) }
  claim outcomes.size == (old outcomes).size
  claim every at in 0..outcomes.size { is_same_result((old outcomes)[at], outcomes[at]) }
  claim every at in 0..outcomes.size { is_explained(outcomes, at) }

  is_left_out = outcomes.map(outcome => outcome.is_left_out())
  for edit outcome in outcomes {
    outcome.interceptors.retain(earlier => not is_left_out[earlier])
  }

  prove every at in 0..outcomes.size {
    if outcomes[at].is_left_out() { is_explained(outcomes, at) }
  } by {
    still_explained(old outcomes, outcomes, at)
  }
}

spec fn is_same_result(before: Outcome, after: Outcome) -> Bool {
  identical(after.verdict, before.verdict) and identical(after.filters, before.filters)
}
