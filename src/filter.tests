import ./examples { over }

test "every filter that matches fires, and an action is done once" {
  filters = [
    Filter { condition: over(1), actions: [:move("A"), :forward("me@x")] },
    Filter { condition: over(9), actions: [:delete] },
    Filter { condition: over(2), actions: [:forward("me@x"), :keep] },
  ]
  expect run_filters(filters, Message { size: 5 }).keys() == [:move("A"), :forward("me@x"), :keep]
  expect run_filters(filters, Message { size: 1 }).is_empty()
}
