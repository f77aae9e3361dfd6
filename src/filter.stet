// The new service's filters, which have no order and can't stop one another.
import ./condition { Condition }
import ./message { Message }

pub type Action =
  | keep           // Saves the message in the inbox, even if it's also moved.
  | move(Text)     // Saves it in a folder instead of the inbox.
  | forward(Text)  // Sends a copy to an address.
  | flag(Text)
  | delete

pub fn Action.saves(self) -> Bool { self is :keep | :move(_) }

pub data Filter { condition: Condition, actions: List<Action> }

// Whether the new service does this action to this message.
pub spec fn filters_do(filters: [Filter], message: Message, action: Action) -> Bool {
  any filter in filters {
    filter.condition.holds(message) and filter.actions.has(action)
  }
}

// Whether no filter has a forward, even one that no message could match.
pub spec fn never_forward(filters: [Filter]) -> Bool {
  every filter in filters { has_no_forward(filter.actions) }
}

pub spec fn has_no_forward(actions: [Action]) -> Bool {
  every action in actions { action is not :forward(_) }
}

// Adds the action to the filter that has this condition, or else to a new one.
pub fn add_action(edit filters: List<Filter>, condition: Condition, action: Action) {
  claim every message: Message {
    every other: Action {
      filters_do(filters, message, other)
        == (filters_do(old filters, message, other)
          or (other == action and condition.holds(message)))
    }
  }

  claim if never_forward(old filters) and action is not :forward(_) { never_forward(filters) }

  if filters.find_where(filter => filter.condition == condition) is some(at) {
    filters[at].actions.push(action)
  } else {
    filters.push(Filter { condition, actions: [action] })
  }
}

pub fn deletes_among(filters: [Filter]) -> List<Filter> {
  filters.filter(filter => filter.actions.has(:delete))
}

// Leaves out any filter that has no other action.
pub fn without_action(filters: [Filter], action: Action) -> List<Filter> {
  claim every message: Message {
    every other: Action {
      filters_do(result, message, other)
        == (other != action and filters_do(filters, message, other))
    }
  }

  claim every left in result {
    not left.actions.has(action) and any filter in filters {
      identical(filter.condition, left.condition) and filter.actions != [action]
    }
  }

  claim if never_forward(filters) { never_forward(result) }

  var kept = List<Filter>()
  for filter in filters {
    actions = filter.actions.filter(other => other != action)
    if not actions.is_empty() { kept.push(Filter { ..filter, actions }) }
  }

  kept
}

pub fn run_filters(filters: [Filter], message: Message) -> Set<Action> {
  claim every action: Action { result.has(action) == filters_do(filters, message, action) }

  var actions = Set<Action>()
  for filter in filters {
    if filter.condition.matches(message) { actions.extend(filter.actions) }
  }

  actions
}

pub spec fn filters_test(filters: [Filter], header: Text) -> Bool {
  any filter in filters { filter.condition.tests(header) }
}

pub fn add_filter_headers(filters: [Filter], edit headers: Set<Text>) {
  claim every header: Text {
    headers.has(header) == ((old headers).has(header) or filters_test(filters, header))
  }

  for filter in filters { filter.condition.add_headers(edit headers) }
}
