import ./condition { everything }
import ./examples { over }

fn actions_at(size: Size, rules: [Rule]) -> List<Action> {
  run_rules(rules, Message { size }).keys()
}

test "a stop ends the run only if its rule matches" {
  rules = [
    Rule { condition: over(0), actions: [:flag("a")] },
    Rule { condition: over(9), actions: [:move("Big")], stops: true },
    Rule { condition: everything, actions: [:forward("me@x")] },
  ]
  expect actions_at(10, rules) == [:flag("a"), :move("Big")]
  expect actions_at(9, rules) == [:flag("a"), :forward("me@x")]
}

test "a branch that isn't taken doesn't stop anything" {
  rules = [
    Rule { condition: over(9), actions: [:flag("big")] },
    Rule { condition: everything, earlier_branches: Set.of([0]), stops: true },
    Rule { condition: everything, actions: [:delete] },
  ]
  expect actions_at(10, rules) == [:flag("big"), :delete]
  expect actions_at(9, rules).is_empty()
}

test "a message that any rule saves isn't deleted" {
  deleting = Rule { condition: everything, actions: [:delete] }
  saving = Rule { condition: over(9), actions: [:keep] }
  expect actions_at(10, [deleting, saving]) == [:keep]
  expect actions_at(10, [saving, deleting]) == [:keep]
  expect actions_at(9, [saving, deleting]) == [:delete]
}
