// Builds a rule's filters, and splits them to fit the limits.
import ./analysis { Analysis }
import ./condition { Condition, nothing }
import ./filter {
  Action, Filter, add_action, deletes_among, filters_do, has_no_forward, never_forward,
  without_action,
}
import ./guarantees { all_fit }
import ./interference { is_never_late, is_undisturbed }
import ./message { Message, Scope }
import ./notation { length_of }
import ./old_rules { Rule, does_in_time }
import ./outcome { Problem }
import ./service { Service }
import ./split { Limits, split }

// Whether the filters fit, apart from a delete that `spare_forwarded` is sure to replace.
pub spec fn will_fit(filters: [Filter], analysis: Analysis, at: Size, service: Service) -> Bool {
  require at < analysis.rules.size

  all_fit(filters, service.limits)
    or (not service.can_forward
      and not analysis.rules[at].forwards()
      and analysis.forwarder_of_deleted(at, deletes_among(filters)) is not none
      and every filter in filters {
        length_of(filter.condition) <= service.limits.max_length or filter.actions == [:delete]
      })
}

pub spec fn is_kept(action: Action, rule: Rule, service: Service) -> Bool {
  service.can_forward or not rule.forwards() or action is not :forward(_) | :delete
}

// A rule that loses its forward loses its delete too, which would destroy the only copy.
fn kept_actions(rule: Rule, service: Service) -> List<Action> {
  claim every action: Action {
    result.has(action) == (rule.actions.has(action) and is_kept(action, rule, service))
  }

  claim service.can_forward or has_no_forward(result)

  if service.can_forward or not rule.forwards() { return rule.actions }
  rule.actions.filter(action => action is not :forward(_) | :delete)
}

// A delete or a flag gets filters of its own if it applies to fewer messages than the rule's other
// actions.
pub fn rule_filters(
  analysis: Analysis,
  at: Size,
  service: Service,
  has_late_flag: Bool,
) -> List<Filter> {
  require at < analysis.rules.size
  proved require has_late_flag or is_never_late(analysis.rules, at, analysis.scope)
  claim if succeeds {
    every message: Message {
      every action: Action {
        if analysis.scope.covers(message) and is_undisturbed(analysis.rules, at, message) {
          filters_do(result, message, action)
            == (is_kept(action, analysis.rules[at], service)
              and does_in_time(analysis.rules, at, message, action))
        }
      }
    }
  }

  claim never fails Problem.undone(_)
  claim if succeeds { will_fit(result, analysis, at, service) }
  claim if succeeds and not service.can_forward { never_forward(result) }

  actions = kept_actions(analysis.rules[at], service)
  if actions.is_empty() { return [] }  // Working out the exclusions can take long.

  running = analysis.running_condition(at)
  deleting = if actions.has(:delete) { analysis.deleting_condition(at) } else { nothing }
  var unsplit: List<Filter> = [Filter { condition: running, actions: [] }]
  for done, action in actions {
    invariant every message: Message {
      every other: Action {
        if analysis.scope.covers(message) and is_undisturbed(analysis.rules, at, message) {
          filters_do(unsplit, message, other)
            == (actions[..done].has(other) and does_in_time(analysis.rules, at, message, other))
        }
      }
    }

    invariant service.can_forward or never_forward(unsplit)

    match action {
      :delete => add_action(edit unsplit, deleting, action)
      :flag(_) if has_late_flag =>
        add_action(edit unsplit, analysis.flagging_condition(at, action), action)
      else => add_action(edit unsplit, running, action)
    }
  }

  split_filters(unsplit, service.limits, analysis.scope) catch problem {
    if service.can_forward or not actions.has(:delete) or problem is not :too_long(_) {
      fail problem
    }

    // A delete that may meet forwarded mail is later replaced or held back, so it needn't fit.
    deletes: List<Filter> = [Filter { condition: deleting, actions: [:delete] }]
    if analysis.forwarder_of_deleted(at, deletes) is none { fail problem }
    spec asked = deletes
    filters =
      split_filters(without_action(unsplit, :delete), service.limits, analysis.scope) + deletes
    prove identical(deletes_among(filters), asked)
    filters
  }
}

fn split_filters(unsplit: [Filter], limits: Limits, scope: Scope) -> List<Filter> {
  claim if succeeds {
    act_alike(result, unsplit, scope) and all_fit(result, limits)
  }

  claim if succeeds { has_actions_of(result, unsplit) }

  var filters = List<Filter>()
  for done, filter in unsplit {
    invariant act_alike(filters, unsplit[..done], scope) and all_fit(filters, limits)
    invariant has_actions_of(filters, unsplit)

    filters += filters_for(filter.condition, filter.actions, limits, scope)
  }

  filters
}

spec fn has_actions_of(parts: [Filter], filters: [Filter]) -> Bool {
  every part in parts {
    any filter in filters { part.actions == filter.actions }
  }
}

spec fn act_alike(first: [Filter], second: [Filter], scope: Scope) -> Bool {
  every message: Message {
    every action: Action {
      if scope.covers(message) {
        filters_do(first, message, action) == filters_do(second, message, action)
      }
    }
  }
}

pub fn filters_for(
  condition: Condition,
  actions: [Action],
  limits: Limits,
  scope: Scope,
) -> List<Filter> {
  claim if succeeds {
    every message: Message {
      every action: Action {
        if scope.covers(message) {
          filters_do(result, message, action) == (condition.holds(message) and actions.has(action))
        }
      }
    }
  }

  claim if succeeds { all_fit(result, limits) }
  claim if succeeds {
    every filter in result { filter.actions == actions }
  }

  if actions.is_empty() { return [] }
  if condition.first_unknown() is some(unknown) { fail Problem.unknown_test(unknown) }
  parts = split(condition, limits, scope) catch e { fail Problem.too_long(e) }
  parts.map(part => Filter { condition: part, actions })
}
