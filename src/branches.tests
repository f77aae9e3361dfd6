import ./examples { about }

test "the example at the top of branches.stet excludes its rival once" {
  (a, b, c, d) = (about("a"), about("b"), about("c"), about("d"))
  rules = [
    Rule { condition: a },
    Rule { condition: b },
    Rule { condition: c, earlier_branches: Set.of([1]) },
    Rule { condition: d, earlier_branches: Set.of([1, 2]) },
  ]
  expect meets_wanted(rules, [:unwanted, :ignored, :unwanted, :wanted], :any_message)
    == all_of([a.negated(), c.negated(), d, b.negated()])
}
