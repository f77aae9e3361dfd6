import ./condition { everything }
import ./examples { over }
import ./message { Surprise }

fn actions_at(size: Size, rules: [Rule]) -> List<Action> {
  run_rules(rules, Message { size }).keys()
}

test "a stop ends the run only if its rule matches" {
  rules = [
    Rule { condition: over(0), actions: [:flag("a")] },
    Rule { condition: over(9), actions: [:move("Big")], stops: true },
    Rule { condition: everything, actions: [:forward("me@x")] },
  ]
  expect actions_at(10, rules) == [:flag("a"), :move("Big")]
  expect actions_at(9, rules) == [:flag("a"), :forward("me@x")]
}

test "a branch that isn't taken doesn't stop anything" {
  rules = [
    Rule { condition: over(9), actions: [:flag("big")] },
    Rule { condition: everything, earlier_branches: Set.of([0]), stops: true },
    Rule { condition: everything, actions: [:delete] },
  ]
  expect actions_at(10, rules) == [:flag("big"), :delete]
  expect actions_at(9, rules).is_empty()
}

test "a message that any rule saves isn't deleted" {
  deleting = Rule { condition: everything, actions: [:delete] }
  saving = Rule { condition: over(9), actions: [:keep] }
  expect actions_at(10, [deleting, saving]) == [:keep]
  expect actions_at(10, [saving, deleting]) == [:keep]
  expect actions_at(9, [saving, deleting]) == [:delete]
}

// The claims cover just the outcomes that a message's surprises can bring about.
test "an unfamiliar command may save, stop, take a flag off, cancel a forward or do nothing" {
  include = Unsupported { description: "include", removes: :any_flag, is_unfamiliar: true }
  rules = [
    Rule { condition: everything, actions: [:delete, :flag("a"), :forward("you@x")] },
    Rule { condition: everything, unsupported: [include] },
    Rule { condition: everything, actions: [:forward("me@x")] },
  ]
  expect actions_at(0, rules) == [:delete, :flag("a"), :forward("you@x"), :forward("me@x")]

  (surprise, lost) = each(
    (Surprise.save, Action.delete),
    (Surprise.stop, Action.forward("me@x")),
    (Surprise.unflag("a"), Action.flag("a")),
    (Surprise.cancel_forward, Action.forward("you@x")),
  )
  expect run_rules(rules, Message { surprises: [(1, surprise)] })
    == Set.of(actions_at(0, rules).filter(action => action != lost))
}
