// Defines the terms in the claims on `convert`, apart from those for a held-back rule's reasons,
// which are in holding.stet. None of this runs.
import ./filter { Action, Filter, filters_do, never_forward }
import ./interference { intercepts, is_never_late }
import ./message { Message, Scope }
import ./notation { length_of }
import ./old_rules {
  Rule, does_in_time, first_is_in_time, is_forwarded, is_stored_without, rule_does, rules_do,
}
import ./outcome { Gaps, Outcome }
import ./service { Service }
import ./split { Limits }

// Whether any of the new filters does this action to this message.
pub spec fn new_set_does(outcomes: [Outcome], message: Message, action: Action) -> Bool {
  any outcome in outcomes { filters_do(outcome.filters, message, action) }
}

pub spec fn is_translatable(rule: Rule) -> Bool {
  not rule.condition.has_unknown() and rule.unsupported.size == 0
}

pub spec fn respects_interceptors(
  rules: [Rule],
  outcomes: [Outcome],
  at: Int,
  scope: Scope,
) -> Bool {
  require 0 <= at < outcomes.size

  every earlier in 0..at {
    every message: Message {
      if not outcomes[at].is_left_out()
          and scope.covers(message)
          and intercepts(rules, earlier, at, message) {
        not outcomes[earlier].is_left_out()
      }
    }
  }
}

pub spec fn keeps_forwards(rules: [Rule], outcomes: [Outcome], at: Int, scope: Scope) -> Bool {
  require 0 <= at < outcomes.size

  every other in 0..outcomes.size {
    every message: Message {
      every action: Action {
        if scope.covers(message)
            and filters_do(outcomes[at].filters, message, :delete)
            and action is :forward(_)
            and rule_does(rules, other, message, action) {
          filters_do(outcomes[other].filters, message, action)
        }
      }
    }
  }
}

pub spec fn flags_in_time(outcome: Outcome, rules: [Rule], scope: Scope) -> Bool {
  every message: Message {
    every action: Action {
      if scope.covers(message) and filters_do(outcome.filters, message, action) {
        not is_stored_without(rules, message, action)
      }
    }
  }
}

pub spec fn is_exact(rules: [Rule], outcomes: [Outcome], scope: Scope) -> Bool {
  every message: Message {
    every action: Action {
      if scope.covers(message) {
        new_set_does(outcomes, message, action) == rules_do(rules, message, action)
      }
    }
  }
}

pub spec fn is_complete(rules: [Rule], outcomes: [Outcome], scope: Scope) -> Bool {
  every message: Message {
    every action: Action {
      if scope.covers(message)
          and rules_do(rules, message, action)
          and not is_stored_without(rules, message, action) {
        new_set_does(outcomes, message, action)
          or any outcome in outcomes { is_dropped(outcome.gaps(), rules, message, action) }
      }
    }
  }
}

// A rule's filters do just what it did, apart from its gaps, or nothing if it's left out.
pub spec fn is_faithful(outcome: Outcome, rules: [Rule], at: Int, scope: Scope) -> Bool {
  every message: Message {
    every action: Action {
      if scope.covers(message) {
        filters_do(outcome.filters, message, action)
          == (not outcome.is_left_out()
            and does_in_time(rules, at, message, action)
            and not is_dropped(outcome.gaps(), rules, message, action))
      }
    }
  }
}

spec fn is_dropped(gaps: Gaps, rules: [Rule], message: Message, action: Action) -> Bool {
  match action {
    :forward(address) => gaps.addresses.has(address)
    :delete => gaps.spared is some(spared)
      and (spared is not :forwarded_by(_) or is_forwarded(rules, message))
    else => false
  }
}

pub spec fn reports_drops(outcome: Outcome, rules: [Rule], at: Int, service: Service) -> Bool {
  require 0 <= at < rules.size

  if outcome.is_left_out() { return true }
  is_delete_explained = match outcome.gaps().spared {
    none => true
    some(:with_own_forward) => not service.can_forward and rules[at].forwards()
    some(:forwarded_by(other) | :all_mail(other)) =>
      not service.can_forward and other < rules.size and rules[other].forwards()
  }

  is_delete_explained and every address: Text {
    outcome.gaps().addresses.has(address)
      == (not service.can_forward and rules[at].actions.has(:forward(address)))
  }
}

pub spec fn names_undoer(outcome: Outcome, rules: [Rule], at: Int) -> Bool {
  if outcome.verdict is :untranslatable(:undone(later)) {
    at < later < rules.size and rules[later].unsupported.size > 0
  }
}

pub spec fn all_fit(filters: [Filter], limits: Limits) -> Bool {
  every filter in filters { length_of(filter.condition) <= limits.max_length }
}

// Whether the new service accepts a rule's filters, and the user is told what that cost.
pub spec fn suits_service(outcome: Outcome, rules: [Rule], at: Int, service: Service) -> Bool {
  0 <= at < rules.size
    and all_fit(outcome.filters, service.limits)
    and (service.can_forward or never_forward(outcome.filters))
    and reports_drops(outcome, rules, at, service)
}

pub proof fn all_converted(rules: [Rule], outcomes: [Outcome], scope: Scope) {
  require outcomes.size == rules.size
  require every at in 0..rules.size {
    outcomes[at].is_converted()
      and is_never_late(rules, at, scope)
      and is_faithful(outcomes[at], rules, at, scope)
  }

  claim is_exact(rules, outcomes, scope)
}

pub proof fn none_left_out(rules: [Rule], outcomes: [Outcome], scope: Scope) {
  require outcomes.size == rules.size
  require every at in 0..rules.size {
    not outcomes[at].is_left_out()
      and is_translatable(rules[at])
      and is_faithful(outcomes[at], rules, at, scope)
  }

  claim is_complete(rules, outcomes, scope)

  prove every message: Message {
    every action: Action {
      if rules_do(rules, message, action) and not is_stored_without(rules, message, action) {
        any at in 0..rules.size { does_in_time(rules, at, message, action) }
      }
    }
  } by {
    first_is_in_time(rules, rules.size, message, action)
  }
}
