import ./condition { any_of, everything }
import ./examples { about, over, sent_by }

test "only a rule that stops and overlaps is excluded" {
  analysis = Analysis(
    [
      Rule { condition: about("sale"), actions: [:keep] },
      Rule { condition: over(99), stops: true },
      Rule { condition: sent_by("ann@x"), stops: true },
      Rule { condition: over(9).negated(), actions: [:keep] },
    ],
    :any_message,
  )
  expect analysis.interceptors(3) == [2]
  expect analysis.running_condition(3) == all_of([over(9).negated(), sent_by("ann@x").negated()])
}

test "a stop in a later branch is only excluded where that branch is taken" {
  analysis = Analysis(
    [
      Rule { condition: about("a") },
      Rule { condition: about("b"), earlier_branches: Set.of([0]), stops: true },
      Rule { condition: everything },
    ],
    :any_message,
  )
  expect analysis.interceptors(1) == [0]
  expect analysis.running_condition(1) == all_of([about("b"), about("a").negated()])
  expect analysis.interceptors(2) == [1]
  expect analysis.running_condition(2) == any_of([about("b").negated(), about("a")])
}

test "a delete excludes what's saved before it or after it" {
  analysis = Analysis(
    [
      Rule { condition: about("a"), actions: [:move("A")] },
      Rule { condition: over(9), actions: [:delete] },
      Rule { condition: about("b"), stops: true },
      Rule { condition: about("c"), actions: [:keep] },
    ],
    :any_message,
  )
  expect analysis.interceptors(1) == [0]
  expect analysis.deleting_condition(1)
    == all_of([over(9), about("a").negated(), any_of([about("b"), about("c").negated()])])
}
