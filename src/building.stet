// Builds a rule's filters, and splits them to fit the limits.
import ./analysis { Analysis }
import ./condition { Condition, nothing }
import ./filter { Action, Filter, add_action, filters_do, has_no_forward, never_forward }
import ./guarantees { all_fit }
import ./interference { is_never_late, is_undisturbed }
import ./message { Message, Scope }
import ./old_rules { does_in_time }
import ./outcome { Problem }
import ./split { Limits, split }

// Returns filters of any length for these of a rule's actions. A delete or a flag gets one of its
// own if it applies to fewer messages than the others.
pub fn unsplit_filters(
  analysis: Analysis,
  at: Size,
  actions: [Action],
  has_late_flag: Bool,
) -> List<Filter> {
  require at < analysis.rules.size
  proved require every action in actions { analysis.rules[at].actions.has(action) }
  proved require has_late_flag or is_never_late(analysis.rules, at, analysis.scope)
  claim every message: Message {
    every action: Action {
      if analysis.scope.covers(message) and is_undisturbed(analysis.rules, at, message) {
        filters_do(result, message, action)
          == (actions.has(action) and does_in_time(analysis.rules, at, message, action))
      }
    }
  }

  claim if has_no_forward(actions) { never_forward(result) }

  if actions.is_empty() { return [] }  // Working out the exclusions can take long.

  running = analysis.running_condition(at)
  deleting = if actions.has(:delete) { analysis.deleting_condition(at) } else { nothing }
  var unsplit: List<Filter> = [Filter { condition: running, actions: [] }]
  for done, action in actions {
    invariant every message: Message {
      every other: Action {
        if analysis.scope.covers(message) and is_undisturbed(analysis.rules, at, message) {
          filters_do(unsplit, message, other)
            == (actions[..done].has(other) and does_in_time(analysis.rules, at, message, other))
        }
      }
    }

    match action {
      :delete => add_action(edit unsplit, deleting, action)
      :flag(_) if has_late_flag =>
        add_action(edit unsplit, analysis.flagging_condition(at, action), action)
      else => add_action(edit unsplit, running, action)
    }
  }

  unsplit
}

pub fn split_filters(unsplit: [Filter], limits: Limits, scope: Scope) -> List<Filter> {
  claim if succeeds {
    act_alike(result, unsplit, scope) and all_fit(result, limits)
  }

  claim if succeeds { has_actions_of(result, unsplit) }
  claim never fails Problem.undone(_)

  var filters = List<Filter>()
  for filter in unsplit {
    filters += filters_for(filter.condition, filter.actions, limits, scope)
  }

  filters
}

spec fn has_actions_of(parts: [Filter], filters: [Filter]) -> Bool {
  every part in parts {
    any filter in filters { part.actions == filter.actions }
  }
}

spec fn act_alike(first: [Filter], second: [Filter], scope: Scope) -> Bool {
  every message: Message {
    every action: Action {
      if scope.covers(message) {
        filters_do(first, message, action) == filters_do(second, message, action)
      }
    }
  }
}

pub fn filters_for(
  condition: Condition,
  actions: [Action],
  limits: Limits,
  scope: Scope,
) -> List<Filter> {
  claim if succeeds {
    every message: Message {
      every action: Action {
        if scope.covers(message) {
          filters_do(result, message, action) == (condition.holds(message) and actions.has(action))
        }
      }
    }
  }

  claim if succeeds { all_fit(result, limits) }
  claim if succeeds {
    every filter in result { filter.actions == actions }
  }

  if actions.is_empty() { return [] }
  if condition.first_unknown() is some(unknown) { fail Problem.unknown_test(unknown) }
  parts = split(condition, limits, scope) catch e { fail Problem.too_long(e) }
  parts.map(part => Filter { condition: part, actions })
}
