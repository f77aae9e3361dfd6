// Tests the whole path, from a script's text to the text of its filters and reports, against the
// interpreter in sieve_model.tests. Most of the scripts come from drawn_scripts.tests.
import random
import ./compare { Comparison }
import ./convert { convert }
import ./drawn_scripts {
  Script, about_big, chain_script, joinable_tests, overlapping_script, overlapping_tests,
  random_script, single_valued_tests, tangled_script, topic_script, two_rule_script,
}
import ./filter { Filter, run_filters }
import ./message { Message, Scope }
import ./notation { action_text, parse_filters }
import ./old_rules { Rule }
import ./report { conversion_report, filter_file }
import ./samples { parse_message }
import ./service { Service }
import ./sieve { parse_rules }
import ./sieve_model { Form, Mail, Part, Run, Step, Test, all_mail }

const unlimited = Service(max_length: 1_000_000, max_parts: 1)
const all_headers = Set.of<Text>(["from", "subject", "to", "cc", "list-id"])

// The rules that the program reads from a script's text.
fn rules_of(script: Script, lacking: Set<Text> = Set()) -> List<Rule> {
  parse_rules(script.text, lacking)
}

fn sample_of(mail: Mail, headers: Set<Text> = all_headers) -> Message {
  parse_message(mail.text(), headers) else panic("expected a message")
}

// Mail with no sender and no List-Id, for the tests that run very many scripts.
fn plain_mail() -> List<Mail> {
  all_mail(:one_sender).filter(mail => mail.authors.is_empty() and mail.list_ids.is_empty())
}

fn listed(actions: Set<Text>) -> Text {
  if actions.is_empty() { "left alone" } else { actions.keys().sorted().join(", ") }
}

fn actions_of(filters: [Filter], mail: Mail) -> Set<Text> {
  Set.of(run_filters(filters, sample_of(mail)).keys().map(action_text))
}

// What the user is told of a rule.
data Reported {
  line: Int,
  is_left_out: Bool,
  is_in_part: Bool,
  needs_no_filter: Bool,
  drops_delete: Bool,
  skips_deletes: Bool,
  forwards: List<Text>,
}

fn reported_rules(report: Str) -> List<Reported> {
  report.lines().filter(line => line.starts_with("rule ")).map(line => {
    (name, some(status)) = line.cut_text("): ") else panic("expected a status")
    Reported {
      line: name.words().last()?.to_int() else panic("expected a line number"),
      is_left_out: status.starts_with("UNTRANSLATABLE") or status.starts_with("HELD BACK"),
      is_in_part: status.contains("; IN PART: "),
      needs_no_filter: status.starts_with("needs no filter"),
      drops_delete: status.contains("its delete is dropped"),
      skips_deletes: status.contains("its delete skips"),
      forwards: if status.cut_text("it forwards to ").1 is some(addresses) {
        addresses.split_text(", ").map(address => "forward to {address}")
      } else {
        []
      },
    }
  })
}

fn rule_on(line: Int, reported: [Reported]) -> Reported {
  reported.last_where(rule => rule.line <= line) else panic("expected a rule")
}

// Whether a rule up to this one stored the mail without first adding the flag itself. If that copy
// has the flag, it's thanks to a third rule, which may be left out.
fn is_stored_before(rule: Reported, run: Run, reported: [Reported]) -> Bool {
  var flaggers = List<Reported>()
  for (step, line) in run.history {
    other = rule_on(line, reported)
    if step is :flag { flaggers.push(other) }
    if step.stores and other.line <= rule.line and not flaggers.has(other) { return true }
  }

  false
}

// Expects that the filters do to each mail just what the interpreter does, apart from what the
// report says is left out or dropped.
fn expect_converted_rules_kept(
  script: Script,
  service: Service,
  scope: Scope,
  mails: [Mail],
  lacking: Set<Text> = Set(),
) {
  rules = rules_of(script, lacking)
  outcomes = convert(rules, service, scope)
  report = conversion_report(rules, outcomes, service, scope)
  reported = reported_rules(report)
  written = filter_file(rules, outcomes, scope)
  expect written.count("# Left out") == reported.count(rule => rule.is_left_out)
  expect not reported.any(rule => rule.needs_no_filter and rule.is_in_part)

  if service.can_forward {
    expect reported.all(
      rule => rule.forwards.is_empty() and not rule.drops_delete and not rule.skips_deletes
    )
  } else {
    expect not written.contains("forward to")
  }

  headers = ["cc", "list-id", "to"].filter(name => written.contains("\"{name}\""))
  expect report.lines().filter(line => line.starts_with("The filters need")).join("")
    == if headers.is_empty() { "" } else { "The filters need these headers: {headers.join(", ")}." }

  filters = parse_filters(written)
  for mail in mails {
    (actual, run) = (actions_of(filters, mail), Run(script.statements, mail))
    is_forwarded = run.actions().any(action => action.starts_with("forward"))
    expect actual == run.actions_from((step, line) => {
      rule = rule_on(line, reported)
      is_late = step is :flag and rule.is_in_part and is_stored_before(rule, run, reported)
      is_spared = step is :discard and (rule.drops_delete or (rule.skips_deletes and is_forwarded))
      not rule.is_left_out and not is_late and not is_spared and not rule.forwards.has(step.effect)
    })

    // Nothing is lost with a rule that's said to need no filter.
    expect run.actions_from((_, line) => rule_on(line, reported).needs_no_filter).is_empty()

    // Whatever is left out, mail that's deleted still goes everywhere that it used to.
    if actual.has("delete") {
      expect run.actions().all(action => actual.has(action) or not action.starts_with("forward"))
    }
  }
}

// In each of these, ODD can't run on any mail that MINE does.
const kept_apart: List<Text> = [
  "if false \{ ODD } if A \{ MINE }",
  "if A \{ MINE } if false \{ ODD }",
  "ODD if false \{ MINE }",
  "if B \{ if not B \{ ODD } } if A \{ MINE }",
  "if B \{ stop; ODD } if A \{ MINE }",
  "if B \{ stop; } if B \{ ODD } if A \{ MINE }",
  "if B \{ stop; } if A \{ MINE } if B \{ ODD }",
  "if B \{ stop; } if B \{ ODD } elsif A \{ MINE }",
  "if B \{ } elsif B \{ ODD } elsif A \{ MINE }",
  "if B \{ if A \{ ODD } } else \{ MINE }",
  "if B \{ ODD if A \{ } stop; } if not B \{ MINE }",
  "if A \{ MINE if B \{ } stop; } ODD",
  "if A \{ MINE } if B \{ stop; } if not B \{ stop; } ODD",
]

fn laid_out(layout: Str, mine: Str, odd: Str) -> Text {
  layout
    .replace(" A ", ` header :contains "subject" "a" `)
    .replace(" B ", ` exists "b" `)
    .replace("MINE", mine)
    .replace("ODD", odd)
}

test "each text test is written as a filter that matches the same mail" {
  (part, form) = (each(Part.all), each(Form.all))
  samples =
    all_mail(:any_message).filter(mail => mail.size == 100).map(mail => (mail, sample_of(mail)))
  for word in part.words.split(',') {
    test = Test.text(part, form, [word])
    rules = parse_rules("if {test.source()} \{ keep; }")
    outcomes = convert(rules, Service(max_length: 200, max_parts: 1), :any_message)
    expect outcomes[0].is_converted() == form.is_translatable

    filters = parse_filters(filter_file(rules, outcomes, :any_message))
    for (mail, sample) in samples {
      expect run_filters(filters, sample).has(:keep) == (form.is_translatable and test.passes(mail))
    }
  }
}

test "the written filters agree with a Sieve interpreter" (seed: u64, scope: Scope, extra: u8) {
  script = random_script(seed)
  rules = rules_of(script)
  service = Service(max_length: 60 + Int(extra), max_parts: 30)
  outcomes = convert(rules, service, scope)
  written = filter_file(rules, outcomes, scope)
  for line in written.lines() {
    if line.strip_prefix("when ") is some(condition) {
      expect condition.size <= service.limits.max_length
    }
  }

  filters = parse_filters(written)
  for mail in all_mail(scope) {
    (actual, expected) = (actions_of(filters, mail), Run(script.statements, mail).actions())
    expect expected.has_all(actual)
    if not written.contains("# Left out") { expect actual == expected }
  }
}

test "the filters do all that the rules reported as converted did" (
  seed: u64,
  scope: Scope,
  extra: u8,
) {
  script = random_script(seed)
  service = Service(max_length: 60 + 4 * Int(extra), max_parts: 30)
  expect_converted_rules_kept(script, service, scope, all_mail(scope))
}

test "no filter tests a header that the new service lacks" (seed: u64, scope: Scope) {
  header = each("cc", "list-id")
  (script, lacking) = (random_script(seed), Set.of<Text>([header]))
  rules = rules_of(script, lacking)
  service = Service(max_length: 400, max_parts: 30)
  expect not filter_file(rules, convert(rules, service, scope), scope).contains("\"{header}\"")
  expect_converted_rules_kept(script, service, scope, all_mail(scope), lacking)
}

test "the filters do all that overlapping rules did" (seed: u64, scope: Scope, extra: u8) {
  script = overlapping_script(seed, overlapping_tests)
  service = Service(max_length: 30 + Int(extra), max_parts: 30)
  expect_converted_rules_kept(script, service, scope, all_mail(scope))
}

test "the filters do all that rules with joinable tests did" (seed: u64, scope: Scope, extra: u8) {
  script = overlapping_script(seed, joinable_tests)
  service = Service(max_length: 30 + Int(extra), max_parts: 30)
  expect_converted_rules_kept(script, service, scope, all_mail(scope))
}

test "with no forwarding, the filters do all but what's reported as dropped" (
  seed: u64,
  scope: Scope,
  extra: u8,
) {
  script = if each(false, true) {
    overlapping_script(seed, overlapping_tests)
  } else {
    random_script(seed)
  }

  service = Service(max_length: 30 + Int(extra), max_parts: 30, can_forward: false)
  expect_converted_rules_kept(script, service, scope, all_mail(scope))
}

test "the filters do all that long chains of branches did" (seed: u64, scope: Scope) {
  script = chain_script(seed)
  service = Service(max_length: 200, max_parts: 30, can_forward: each(false, true))
  mails = all_mail(scope).filter(mail => mail.list_ids.is_empty())
  expect_converted_rules_kept(script, service, scope, mails)
}

test "branches that all stop give the same filters as separate ifs" (seed: u64, can_forward: Bool) {
  service = Service { ..unlimited, can_forward }
  chain = rules_of(topic_script(seed, is_chain: true, all_stop: true))
  separate = rules_of(topic_script(seed, is_chain: false, all_stop: true))
  expect filter_file(chain, convert(chain, service, :any_message), :any_message)
    == filter_file(separate, convert(separate, service, :any_message), :any_message)
}

// A filter may ask whether a chain stops the mail and whether it saves it. A delete that skips
// forwarded mail may ask two such questions more.
test "a filter grows no faster than the chain that it excludes" (seed: u64, can_forward: Bool) {
  rules = rules_of(topic_script(seed, is_chain: true, all_stop: false))
  outcomes = convert(rules, Service { ..unlimited, can_forward }, :any_message)
  expect not outcomes.any(outcome => outcome.is_left_out())
  for line in filter_file(rules, outcomes, :any_message).lines() {
    for topic in 0..20 {
      expect line.count("topic{topic}x") <= if can_forward { 2 } else { 4 }
    }
  }
}

// A drawn script seldom puts two rare steps side by side, with nothing else in the way.
test "each step is converted rightly, or left out, before each other step" {
  (first, second) = (each(Step.all), each(Step.all))
  mails = plain_mail()
  service = Service(max_length: 200, max_parts: 1)
  for first_test in [about_big, :negation(about_big)] {
    for second_test in [about_big, :negation(about_big), :large] {
      for stops in [false, true] {
        script = two_rule_script(first_test, first, stops, second_test, second)
        expect_converted_rules_kept(script, service, :any_message, mails)
        if [first, second].any(step => step is :redirect | :send_copy) {
          no_forward = Service { ..service, can_forward: false }
          expect_converted_rules_kept(script, no_forward, :any_message, mails)
        }

        // A rule may only be left out if one of the two can't be translated. Otherwise, it's only
        // converted in part if a flag is late.
        outcomes = convert(rules_of(script), service, :any_message)
        is_translatable = first.is_translatable() and second.is_translatable()
        is_ever_in_doubt = mails.any(mail => Run(script.statements, mail).has_doubt)
        expect outcomes.any(outcome => outcome.is_left_out()) != is_translatable
        expect outcomes.all(outcome => outcome.is_converted())
          == (is_translatable and not is_ever_in_doubt)
      }
    }
  }
}

test "a rule is only converted if no command that really runs has a say" (seed: u64) {
  var rng = random.new(seed)
  mails = plain_mail()
  for _ in 0..10 {
    expect_converted_rules_kept(tangled_script(edit rng), unlimited, :any_message, mails)
  }
}

test "no rule is left out for anything that can't run on its mail" {
  layout = each(kept_apart)
  commands = Step.all.filter(step => not step.is_translatable()).map(step => "{step.source};") + [
    `vacation "A"; vacation "B";`,
    `if body "x" { stop; }`,
    `if body "x" { keep; }`,
    `redirect :copy "a@x.example"; set "a" "b";`,
  ]
  for odd in commands {
    for step in Step.all.filter(step => step.is_translatable()) {
      rules = parse_rules(laid_out(layout, "{step.source}; addflag \"mine\";", odd))
      at = rules.find_where(rule => rule.actions.has(:flag("mine"))) else panic("expected a rule")
      expect not convert(rules, unlimited, :any_message)[at].is_left_out()
    }
  }
}

test "a vacation is only an error for mail that may have had another" {
  layout = each(kept_apart)
  away = `vacation "Away";`
  rules = parse_rules(laid_out(layout, away, away))
  expect not rules.any(rule => rule.is_unfamiliar())
}

test "--one-sender is advised just if a rule that's too long fits with it" (
  seed: u64,
  scope: Scope,
  can_forward: Bool,
) {
  rules = rules_of(overlapping_script(seed, single_valued_tests))
  service = Service(max_length: each(20, 30, 50), max_parts: each(1, 9), can_forward)
  (outcomes, with_option) = (convert(rules, service, scope), convert(rules, service, :one_sender))
  would_help = any at in 0..rules.size {
    outcomes[at].verdict is :untranslatable(:too_long(_))
      and with_option[at].verdict is not :untranslatable(_)
  }

  report = conversion_report(rules, outcomes, service, scope)
  expect report.ends_with("try --one-sender.\n") == would_help
}

test "a comparison is unknown just if something untranslatable has a say" (seed: u64) {
  script = random_script(seed)
  rules = rules_of(script)
  outcomes = convert(rules, Service(max_length: 200, max_parts: 30), :any_message)
  filters = outcomes.flat_map(outcome => outcome.filters)
  for mail in all_mail(:any_message) {
    run = Run(script.statements, mail)
    (before, after) = (listed(run.actions()), listed(actions_of(filters, mail)))
    var comparison = Comparison(rules, filters)
    line = comparison.add("m", sample_of(mail, comparison.headers()))
    expect comparison.is_exact() == (not run.has_doubt and before == after)
    if run.has_doubt {
      expect line.starts_with("m: UNKNOWN: old: depends on rule ") and line.ends_with("{after}\n")
    } else if before == after {
      expect line == "m: same: {before}\n"
    } else {
      expect line == "m: DIFFERENT: old: {before}; new: {after}\n"
    }
  }
}
