// Converts ordered rules to independent filters, and says what became of each rule.
import ./analysis { Analysis }
import ./check { Unknown }
import ./condition { Condition, nothing }
import ./filter {
  Action, Filter, add_action, deletes_among, filters_do, has_no_forward, never_forward,
  without_action,
}
import ./holding { blames_earlier, hold_back_deletes, is_explained, names_forwarder, needs }
import ./interference { intercepts, is_never_late, is_undisturbed }
import ./message { Message, Scope }
import ./notation { length_of }
import ./old_rules {
  Rule, Unsupported, does_in_time, first_is_in_time, is_forwarded, is_saved, is_stored_without,
  rule_does, rules_do,
}
import ./service { Service }
import ./sparing { is_ready_to_spare, spare_forwarded }
import ./split { Limits, SplitError, split }

pub type Problem =
  | unknown_test(Unknown)
  | unsupported(Unsupported)
  | undone(by: Size)  // A later rule's untranslatable command may take back what this one does.
  | too_long(SplitError)

// Deleting mail whose forward is dropped would destroy its only copy.
pub type Spared =
  | with_own_forward           // The rule itself forwards all that it deletes.
  | forwarded_by(first: Size)  // Just the mail that's forwarded, by that rule or a later one.
  | all_mail(forwarder: Size)  // No filter within the limits could skip just that mail.

// What a rule's filters leave undone.
pub data Gaps {
  saver: Size? = none,         // That rule may store a copy before this one adds its flag.
  spared: Spared? = none,      // The mail that it no longer deletes.
  addresses: List<Text> = [],  // The forwards that are dropped.
}

pub type Verdict =
  | converted
  | in_part(Gaps)
  | untranslatable(Problem)
  | held_back(blocker: Size)  // If that's a later rule, it may forward what this one deletes.

pub data Outcome { verdict: Verdict, interceptors: List<Size>, filters: List<Filter> = [] }

pub fn Outcome.is_converted(self) -> Bool { @verdict is :converted }
pub fn Outcome.is_left_out(self) -> Bool { @verdict is :untranslatable(_) | :held_back(_) }
fn Outcome.is_too_long(self) -> Bool { @verdict is :untranslatable(:too_long(_)) }

pub fn Outcome.gaps(self) -> Gaps {
  if @verdict is :in_part(gaps) { gaps } else { Gaps {} }
}

pub fn Outcome.spares(self) -> Bool { @gaps().spared is not none }

// Whether any of the new filters does this action to this message.
spec fn new_set_does(outcomes: [Outcome], message: Message, action: Action) -> Bool {
  any outcome in outcomes { filters_do(outcome.filters, message, action) }
}

pub fn convert(rules: [Rule], service: Service, scope: Scope) -> List<Outcome> {
  // Every rule gets a verdict.
  claim result.size == rules.size

  // The new filters never do anything to a message that the old rules wouldn't have done to it.
  claim every message: Message {
    every action: Action {
      if scope.covers(message) and new_set_does(result, message, action) {
        rules_do(rules, message, action)
      }
    }
  }

  // They never delete a message that the old rules would have saved.
  claim every message: Message {
    if scope.covers(message) and is_saved(rules, message) {
      not new_set_does(result, message, :delete)
    }
  }

  // If they delete a message, they still send each copy that any rule forwarded.
  claim every at in 0..rules.size { keeps_forwards(rules, result, at, scope) }

  // If every rule is converted, each message gets exactly the same actions.
  claim if result.all(outcome => outcome.is_converted()) { is_exact(rules, result, scope) }

  // If some are converted in part, all that's missing is any flag that a stored copy lacked, and
  // what's reported as dropped.
  claim if result.all(outcome => not outcome.is_left_out()) { is_complete(rules, result, scope) }

  // If the new service can't forward, no filter has a forward.
  claim if not service.can_forward {
    every outcome in result { never_forward(outcome.filters) }
  }

  // Each forward that this drops is reported, unless its rule is left out. Otherwise none is
  // dropped, and nor is a delete.
  claim every at in 0..rules.size { reports_drops(result[at], rules, at, service) }

  // A rule with an untranslatable test or command is never converted.
  claim every at in 0..rules.size {
    if not result[at].is_left_out() { is_translatable(rules[at]) }
  }

  // Even if others are left out, a rule does just what it did in time and isn't reported as
  // dropped, and they do nothing.
  claim every at in 0..rules.size { is_faithful(result[at], rules, at, scope) }

  // For a rule that's converted in full, that's all that it did.
  claim every at in 0..rules.size {
    if result[at].is_converted() { is_never_late(rules, at, scope) }
  }

  // No filter flags a message that the old rules would have stored without that flag.
  claim every at in 0..rules.size { flags_in_time(result[at], rules, scope) }

  // A rule is only converted if every rule that can intercept it is.
  claim every at in 0..rules.size { respects_interceptors(rules, result, at, scope) }

  // Following the reasons from a held-back rule leads to an untranslatable one.
  claim every at in 0..rules.size { is_explained(result, at) }

  // A rule is only held back for a later one if it deletes, and that one forwards.
  claim every at in 0..rules.size { names_forwarder(result[at], rules, at) }

  // A rule is only refused for what may undo it if that's a later, untranslatable command.
  claim every at in 0..rules.size { names_undoer(result[at], rules, at) }

  // No condition is too long.
  claim every outcome in result { all_fit(outcome.filters, service.limits) }

  analysis = Analysis(rules, scope)
  var outcomes = List<Outcome>()
  for at in 0..rules.size {
    invariant every done in 0..at { is_faithful(outcomes[done], rules, done, scope) }
    invariant every done in 0..at {
      if not outcomes[done].is_left_out() { has_earlier_needs(analysis, outcomes, done) }
    }

    invariant every done in 0..at {
      if outcomes[done].is_converted() { is_never_late(rules, done, scope) }
    }

    invariant blames_earlier(outcomes)
    invariant every done in 0..at { is_ready_to_spare(outcomes[done], analysis, done, service) }

    outcomes.push(convert_next(analysis, outcomes, service))
  }

  hold_back_deletes(edit outcomes, analysis)
  if not service.can_forward { spare_forwarded(edit outcomes, analysis, service) }
  prove if outcomes.all(outcome => outcome.is_converted()) { is_exact(rules, outcomes, scope) } by {
    all_converted(rules, outcomes, scope)
  }

  prove if outcomes.all(outcome => not outcome.is_left_out()) {
    is_complete(rules, outcomes, scope)
  } by {
    none_left_out(rules, outcomes, scope)
  }

  outcomes
}

spec fn is_translatable(rule: Rule) -> Bool {
  not rule.condition.has_unknown() and rule.unsupported.size == 0
}

spec fn respects_interceptors(rules: [Rule], outcomes: [Outcome], at: Int, scope: Scope) -> Bool {
  require 0 <= at < outcomes.size

  every earlier in 0..at {
    every message: Message {
      if not outcomes[at].is_left_out()
          and scope.covers(message)
          and intercepts(rules, earlier, at, message) {
        not outcomes[earlier].is_left_out()
      }
    }
  }
}

spec fn keeps_forwards(rules: [Rule], outcomes: [Outcome], at: Int, scope: Scope) -> Bool {
  require 0 <= at < outcomes.size

  every other in 0..outcomes.size {
    every message: Message {
      every action: Action {
        if scope.covers(message)
            and filters_do(outcomes[at].filters, message, :delete)
            and action is :forward(_)
            and rule_does(rules, other, message, action) {
          filters_do(outcomes[other].filters, message, action)
        }
      }
    }
  }
}

spec fn has_earlier_needs(analysis: Analysis, outcomes: [Outcome], at: Int) -> Bool {
  require 0 <= at <= outcomes.size

  every earlier in 0..at {
    if needs(analysis, at, earlier) { not outcomes[earlier].is_left_out() }
  }
}

spec fn flags_in_time(outcome: Outcome, rules: [Rule], scope: Scope) -> Bool {
  every message: Message {
    every action: Action {
      if scope.covers(message) and filters_do(outcome.filters, message, action) {
        not is_stored_without(rules, message, action)
      }
    }
  }
}

spec fn is_exact(rules: [Rule], outcomes: [Outcome], scope: Scope) -> Bool {
  every message: Message {
    every action: Action {
      if scope.covers(message) {
        new_set_does(outcomes, message, action) == rules_do(rules, message, action)
      }
    }
  }
}

proof fn all_converted(rules: [Rule], outcomes: [Outcome], scope: Scope) {
  require outcomes.size == rules.size
  require every at in 0..rules.size {
    outcomes[at].is_converted()
      and is_never_late(rules, at, scope)
      and is_faithful(outcomes[at], rules, at, scope)
  }

  claim is_exact(rules, outcomes, scope)
}

spec fn is_complete(rules: [Rule], outcomes: [Outcome], scope: Scope) -> Bool {
  every message: Message {
    every action: Action {
      if scope.covers(message)
          and rules_do(rules, message, action)
          and not is_stored_without(rules, message, action) {
        new_set_does(outcomes, message, action)
          or any outcome in outcomes { is_dropped(outcome.gaps(), rules, message, action) }
      }
    }
  }
}

spec fn is_dropped(gaps: Gaps, rules: [Rule], message: Message, action: Action) -> Bool {
  match action {
    :forward(address) => gaps.addresses.has(address)
    :delete => gaps.spared is some(spared)
      and (spared is not :forwarded_by(_) or is_forwarded(rules, message))
    else => false
  }
}

pub spec fn reports_drops(outcome: Outcome, rules: [Rule], at: Int, service: Service) -> Bool {
  require 0 <= at < rules.size

  if outcome.is_left_out() { return true }
  is_delete_explained = match outcome.gaps().spared {
    none => true
    some(:with_own_forward) => not service.can_forward and rules[at].forwards()
    some(:forwarded_by(other) | :all_mail(other)) =>
      not service.can_forward and other < rules.size and rules[other].forwards()
  }

  is_delete_explained and every address: Text {
    outcome.gaps().addresses.has(address)
      == (not service.can_forward and rules[at].actions.has(:forward(address)))
  }
}

proof fn none_left_out(rules: [Rule], outcomes: [Outcome], scope: Scope) {
  require outcomes.size == rules.size
  require every at in 0..rules.size {
    not outcomes[at].is_left_out()
      and is_translatable(rules[at])
      and is_faithful(outcomes[at], rules, at, scope)
  }

  claim is_complete(rules, outcomes, scope)

  prove every message: Message {
    every action: Action {
      if rules_do(rules, message, action) and not is_stored_without(rules, message, action) {
        any at in 0..rules.size { does_in_time(rules, at, message, action) }
      }
    }
  } by {
    first_is_in_time(rules, rules.size, message, action)
  }
}

spec fn names_undoer(outcome: Outcome, rules: [Rule], at: Int) -> Bool {
  if outcome.verdict is :untranslatable(:undone(later)) {
    at < later < rules.size and rules[later].unsupported.size > 0
  }
}

// Whether the filters fit, apart from a delete that `spare_forwarded` is sure to replace.
pub spec fn will_fit(filters: [Filter], analysis: Analysis, at: Size, service: Service) -> Bool {
  require at < analysis.rules.size

  all_fit(filters, service.limits)
    or (not service.can_forward
      and not analysis.rules[at].forwards()
      and analysis.forwarder_of_deleted(at, deletes_among(filters)) is not none
      and every filter in filters {
        length_of(filter.condition) <= service.limits.max_length or filter.actions == [:delete]
      })
}

// A rule's filters do just what it did, apart from its gaps, or nothing if it's left out.
pub spec fn is_faithful(outcome: Outcome, rules: [Rule], at: Int, scope: Scope) -> Bool {
  every message: Message {
    every action: Action {
      if scope.covers(message) {
        filters_do(outcome.filters, message, action)
          == (not outcome.is_left_out()
            and does_in_time(rules, at, message, action)
            and not is_dropped(outcome.gaps(), rules, message, action))
      }
    }
  }
}

// Converts the first rule that has no outcome yet.
fn convert_next(analysis: Analysis, outcomes: [Outcome], service: Service) -> Outcome {
  require outcomes.size < analysis.rules.size
  proved require every done in 0..outcomes.size {
    if not outcomes[done].is_left_out() { is_translatable(analysis.rules[done]) }
  }

  claim is_faithful(result, analysis.rules, outcomes.size, analysis.scope)
  claim is_ready_to_spare(result, analysis, outcomes.size, service)
  claim if not result.is_left_out() { is_translatable(analysis.rules[outcomes.size]) }
  claim names_undoer(result, analysis.rules, outcomes.size)
  claim flags_in_time(result, analysis.rules, analysis.scope)
  claim if result.is_converted() { is_never_late(analysis.rules, outcomes.size, analysis.scope) }
  claim if not result.is_left_out() { has_earlier_needs(analysis, outcomes, outcomes.size) }
  claim if result.verdict is :held_back(blocker) {
    blocker < outcomes.size and outcomes[blocker].is_left_out()
  }

  at = outcomes.size
  interceptors = analysis.interceptors(at)
  if own_problem(analysis.rules[at]) is some(problem) {
    return Outcome { verdict: :untranslatable(problem), interceptors }
  }

  needed = interceptors + analysis.earlier_forwarders(at)
  if first_blocker(needed, outcomes, analysis) is some(blocker) {
    return Outcome { verdict: :held_back(blocker), interceptors }
  }

  if analysis.undoer(at) is some(later) {
    return Outcome { verdict: :untranslatable(:undone(later)), interceptors }
  }

  prove every message: Message {
    if analysis.scope.covers(message) { is_undisturbed(analysis.rules, at, message) }
  }

  savers = analysis.early_savers(at)
  if first_blocker(savers, outcomes, analysis) is some(blocker) {
    return Outcome { verdict: :held_back(blocker), interceptors }
  }

  filters = rule_filters(
    analysis,
    at,
    service,
    has_late_flag: not savers.is_empty(),
  ) catch problem {
    return Outcome { verdict: :untranslatable(problem), interceptors }
  }

  // A saver that's left out has been found not to run on this rule's mail.
  var gaps = Gaps {
    saver: savers.first_where(saver => saver == at or not outcomes[saver].is_left_out()),
  }

  prove gaps.saver is not none or is_never_late(analysis.rules, at, analysis.scope)
  if not service.can_forward and analysis.rules[at].forwards() {
    gaps.addresses = analysis.rules[at].forward_addresses()
    if analysis.may_delete(at) { gaps.spared = :with_own_forward }
  }

  verdict: Verdict = if gaps == Gaps {} { :converted } else { :in_part(gaps) }
  Outcome { verdict, interceptors, filters }
}

// Whether any rule that was too long would fit if each message had one sender and one subject.
pub fn one_sender_would_help(rules: [Rule], outcomes: [Outcome], service: Service) -> Bool {
  require outcomes.size == rules.size

  if not outcomes.any(outcome => outcome.is_too_long()) { return false }
  analysis = Analysis(rules, :one_sender)
  for at, outcome in outcomes {
    if not outcome.is_too_long() { continue }
    has_late_flag = not analysis.early_savers(at).is_empty()
    _ = rule_filters(analysis, at, service, has_late_flag) catch _ { continue }
    return true
  }

  false
}

// Returns the first of these rules that's left out, and may run on the next rule's mail.
fn first_blocker(needed: [Size], outcomes: [Outcome], analysis: Analysis) -> Size? {
  require outcomes.size < analysis.rules.size
  claim if result is some(blocker) { blocker < outcomes.size and outcomes[blocker].is_left_out() }
  claim every other in needed {
    if result is none and other < outcomes.size and outcomes[other].is_left_out() {
      not needs(analysis, outcomes.size, other)
    }
  }

  at = outcomes.size
  needed.first_where(other => {
    other < at and outcomes[other].is_left_out() and analysis.may_affect_past_all_stops(other, at)
  })
}

fn own_problem(rule: Rule) -> Problem? {
  if rule.condition.first_unknown() is some(unknown) { return :unknown_test(unknown) }
  :unsupported(try rule.unsupported.first())
}

spec fn is_kept(action: Action, rule: Rule, service: Service) -> Bool {
  service.can_forward or not rule.forwards() or action is not :forward(_) | :delete
}

// A rule that loses its forward loses its delete too, which would destroy the only copy.
fn kept_actions(rule: Rule, service: Service) -> List<Action> {
  claim every action: Action {
    result.has(action) == (rule.actions.has(action) and is_kept(action, rule, service))
  }

  claim service.can_forward or has_no_forward(result)

  if service.can_forward or not rule.forwards() { return rule.actions }
  rule.actions.filter(action => action is not :forward(_) | :delete)
}

// A delete or a flag gets filters of its own if it applies to fewer messages than the rule's other
// actions.
fn rule_filters(
  analysis: Analysis,
  at: Size,
  service: Service,
  has_late_flag: Bool,
) -> List<Filter> {
  require at < analysis.rules.size
  proved require has_late_flag or is_never_late(analysis.rules, at, analysis.scope)
  claim if succeeds {
    every message: Message {
      every action: Action {
        if analysis.scope.covers(message) and is_undisturbed(analysis.rules, at, message) {
          filters_do(result, message, action)
            == (is_kept(action, analysis.rules[at], service)
              and does_in_time(analysis.rules, at, message, action))
        }
      }
    }
  }

  claim never fails Problem.undone(_)
  claim if succeeds { will_fit(result, analysis, at, service) }
  claim if succeeds and not service.can_forward { never_forward(result) }

  actions = kept_actions(analysis.rules[at], service)
  if actions.is_empty() { return [] }  // Working out the exclusions can take long.

  running = analysis.running_condition(at)
  deleting = if actions.has(:delete) { analysis.deleting_condition(at) } else { nothing }
  var unsplit: List<Filter> = [Filter { condition: running, actions: [] }]
  for done, action in actions {
    invariant every message: Message {
      every other: Action {
        if analysis.scope.covers(message) and is_undisturbed(analysis.rules, at, message) {
          filters_do(unsplit, message, other)
            == (actions[..done].has(other) and does_in_time(analysis.rules, at, message, other))
        }
      }
    }

    invariant service.can_forward or never_forward(unsplit)

    match action {
      :delete => add_action(edit unsplit, deleting, action)
      :flag(_) if has_late_flag =>
        add_action(edit unsplit, analysis.flagging_condition(at, action), action)
      else => add_action(edit unsplit, running, action)
    }
  }

  split_filters(unsplit, service.limits, analysis.scope) catch problem {
    if service.can_forward or not actions.has(:delete) or problem is not :too_long(_) {
      fail problem
    }

    // A delete that may meet forwarded mail is later replaced or held back, so it needn't fit.
    deletes: List<Filter> = [Filter { condition: deleting, actions: [:delete] }]
    if analysis.forwarder_of_deleted(at, deletes) is none { fail problem }
    spec asked = deletes
    filters =
      split_filters(without_action(unsplit, :delete), service.limits, analysis.scope) + deletes
    prove identical(deletes_among(filters), asked)
    filters
  }
}

pub spec fn all_fit(filters: [Filter], limits: Limits) -> Bool {
  every filter in filters { length_of(filter.condition) <= limits.max_length }
}

fn split_filters(unsplit: [Filter], limits: Limits, scope: Scope) -> List<Filter> {
  claim if succeeds {
    act_alike(result, unsplit, scope) and all_fit(result, limits)
  }

  claim if succeeds { has_actions_of(result, unsplit) }

  var filters = List<Filter>()
  for done, filter in unsplit {
    invariant act_alike(filters, unsplit[..done], scope) and all_fit(filters, limits)
    invariant has_actions_of(filters, unsplit)

    filters += filters_for(filter.condition, filter.actions, limits, scope)
  }

  filters
}

spec fn has_actions_of(parts: [Filter], filters: [Filter]) -> Bool {
  every part in parts {
    any filter in filters { part.actions == filter.actions }
  }
}

spec fn act_alike(first: [Filter], second: [Filter], scope: Scope) -> Bool {
  every message: Message {
    every action: Action {
      if scope.covers(message) {
        filters_do(first, message, action) == filters_do(second, message, action)
      }
    }
  }
}

pub fn filters_for(
  condition: Condition,
  actions: [Action],
  limits: Limits,
  scope: Scope,
) -> List<Filter> {
  claim if succeeds {
    every message: Message {
      every action: Action {
        if scope.covers(message) {
          filters_do(result, message, action) == (condition.holds(message) and actions.has(action))
        }
      }
    }
  }

  claim if succeeds { all_fit(result, limits) }
  claim if succeeds {
    every filter in result { filter.actions == actions }
  }

  if actions.is_empty() { return [] }
  if condition.first_unknown() is some(unknown) { fail Problem.unknown_test(unknown) }
  parts = split(condition, limits, scope) catch e { fail Problem.too_long(e) }
  parts.map(part => Filter { condition: part, actions })
}
