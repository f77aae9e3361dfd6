import random
import ./condition { all_of, any_of, everything }
import ./examples { about, body_test, in_body, messages_in, over, random_condition }
import ./filter { run_filters }
import ./notation { length_of }
import ./old_rules { Unsupported, run_rules }
import ./outcome { Verdict }

const roomy = Service(max_length: 100_000, max_parts: 100)
const needs_body: Verdict = :untranslatable(:unknown_test(body_test))

fn verdicts(rules: [Rule], service: Service = roomy) -> List<Verdict> {
  convert(rules, service, :any_message).map(outcome => outcome.verdict)
}

test "holding back passes down a chain of rules, and spares the unrelated ones" {
  rules = [
    Rule { condition: all_of([in_body, over(99)]), stops: true },
    Rule { condition: about("a"), actions: [:keep], stops: true },
    Rule { condition: over(9).negated(), actions: [:keep] },
    Rule { condition: any_of([over(9), about("a")]).negated(), actions: [:keep] },
  ]
  expect verdicts(rules) == [needs_body, :held_back(0), :held_back(1), :converted]
}

test "a rule that's too long holds back the ones that it intercepts" {
  rules = [
    Rule { condition: about("a"), actions: [:keep], stops: true },
    Rule { condition: everything, actions: [:delete] },
  ]
  expect verdicts(rules, Service(max_length: 19, max_parts: 9))
    == [:untranslatable(:too_long(:indivisible(20))), :held_back(0)]
}

test "a delete is left out if an untranslatable rule may save the same message" {
  saving = Rule { condition: in_body, actions: [:move("Bills")] }
  deleting = Rule { condition: over(9), actions: [:delete] }
  expect verdicts([saving, deleting]) == [needs_body, :held_back(0)]
  expect verdicts([deleting, saving]) == [needs_body, needs_body]
  expect verdicts([Rule { ..deleting, stops: true }, saving]) == [:converted, needs_body]
}

test "an untranslatable rule that neither stops nor saves holds nothing back" {
  vacation = Unsupported { description: "vacation" }
  rules = [
    Rule { condition: everything, unsupported: [vacation] },
    Rule { condition: over(9), actions: [:delete] },
  ]
  expect verdicts(rules) == [:untranslatable(:unsupported(vacation)), :converted]
}

fn random_rules(seed: u64) -> List<Rule> {
  var rng = random.new(seed), rules = List<Rule>()
  for at in 0..rng.below(7) {
    choices: List<Action> = [:keep, :move("{at}"), :forward("{at}@x"), :flag("seen"), :delete]
    var rule = Rule { condition: random_condition(edit rng, 2), stops: rng.below(2) == 0 }
    for _ in 0..rng.below(3) { rule.actions.push(choices[rng.below(choices.size)]) }
    if at > 0 and rng.below(3) == 0 {
      rule.earlier_branches = rules[at - 1].earlier_branches.union(Set.of([at - 1]))
    }

    rules.push(rule)
  }

  rules
}

test "new filters do no more than the old rules, and no less if all convert" (
  seed: u64,
  scope: Scope,
  extra: u8,
) {
  rules = random_rules(seed)
  outcomes = convert(rules, Service(max_length: 30 + Int(extra), max_parts: 20), scope)
  filters = outcomes.flat_map(outcome => outcome.filters)
  is_complete = outcomes.all(outcome => outcome.is_converted())
  for sample in messages_in(scope) {
    (before, after) = (run_rules(rules, sample), run_filters(filters, sample))
    expect before.has_all(after)
    if is_complete { expect after == before }
  }
}

test "nothing is refused without a reason" (seed: u64, scope: Scope) {
  rules = random_rules(seed)
  if rules.any(rule => rule.condition.first_unknown() is not none) { return }
  for at, outcome in convert(rules, roomy, scope) {
    match outcome.verdict {
      :in_part(Gaps { saver: some(saver), spared: none, addresses: [] }) =>
        expect saver <= at and rules[saver].saves() and rules[at].actions.has(:flag("seen"))
      verdict => expect verdict is :converted
    }
  }
}

// Which rules can intercept another hangs on nothing but the script, and on which are left out.
fn expect_interceptors(outcomes: [Outcome], analysis: Analysis) {
  for at, outcome in outcomes {
    found = analysis.interceptors(at).filter(earlier => not outcomes[earlier].is_left_out())
    expect outcome.interceptors == if outcome.is_left_out() { [] } else { found }
  }
}

test "dropping forwards leaves out no more rules, and changes only those that forward or delete" (
  seed: u64,
  scope: Scope,
  extra: u8,
) {
  rules = random_rules(seed)
  service = Service(max_length: 30 + Int(extra), max_parts: 20)
  before = convert(rules, service, scope)
  after = convert(rules, Service { ..service, can_forward: false }, scope)
  expect_interceptors(before, Analysis(rules, scope))
  expect_interceptors(after, Analysis(rules, scope))
  if not rules.any(rule => rule.forwards()) { expect after == before }
  for at, rule in rules {
    if before[at].is_left_out() { continue }
    expect not after[at].is_left_out()
    if rule.forwards() or rule.actions.has(:delete) { continue }

    // A rule that only converts with the option may be a new interceptor, as is checked above.
    expect after[at] == Outcome { ..before[at], interceptors: after[at].interceptors }
  }
}

test "a delete that has room skips just the forwarded mail" (seed: u64, scope: Scope) {
  outcomes = convert(random_rules(seed), Service { ..roomy, can_forward: false }, scope)
  expect not outcomes.any(outcome => outcome.gaps().spared is some(:all_mail(_)))
}

test "a limit that every written filter fits changes nothing" (
  seed: u64,
  scope: Scope,
  can_forward: Bool,
) {
  // The forward meets most of the mail that the other rules delete.
  forwarding = Rule { condition: each(copy everything, over(10)), actions: [:forward("me@x")] }
  rules = random_rules(seed) + [forwarding]
  if rules.any(rule => rule.condition.first_unknown() is not none) { return }
  outcomes = convert(rules, Service { ..roomy, can_forward }, scope)
  lengths = outcomes.flat_map(outcome => outcome.filters.map(filter => length_of(filter.condition)))
  tight = Service(max_length: lengths.max() else 1, max_parts: 1, can_forward)
  expect convert(rules, tight, scope) == outcomes
}
