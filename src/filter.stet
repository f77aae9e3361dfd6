// The new service's filters, which have no order and can't stop one another.
import ./condition { Condition }
import ./message { Message }

pub type Action =
  | keep           // Saves the message in the inbox, even if it's also moved.
  | move(Text)     // Saves it in a folder instead of the inbox.
  | forward(Text)  // Sends a copy to an address.
  | flag(Text)
  | delete

pub fn Action.saves(self) -> Bool { self is :keep | :move(_) }

pub data Filter { condition: Condition, actions: List<Action> }

// Whether the new service does this action to this message.
pub spec fn filters_do(filters: [Filter], message: Message, action: Action) -> Bool {
  any filter in filters {
    filter.condition.holds(message) and filter.actions.has(action)
  }
}

pub fn run_filters(filters: [Filter], message: Message) -> Set<Action> {
  claim every action: Action { result.has(action) == filters_do(filters, message, action) }

  var actions = Set<Action>()
  for filter in filters {
    if filter.condition.matches(message) { actions.extend(filter.actions) }
  }

  actions
}
