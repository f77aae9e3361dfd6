// Tests the whole path, from a script's text to the text of its filters and reports, against the
// interpreter in sieve_model.tests.
import random { Rng }
import ./compare { Comparison }
import ./convert { convert }
import ./filter { Filter, run_filters }
import ./message { Message, Scope }
import ./notation { action_text, parse_filters }
import ./old_rules { Rule }
import ./report { conversion_report, filter_file }
import ./samples { parse_message }
import ./sieve { parse_rules }
import ./sieve_model { Branch, Form, Mail, Part, Run, Statement, Step, Test, all_mail }
import ./split { Limits }

fn random_text_test(edit rng: Rng) -> Test {
  (part, form) = (Part.all[rng.below(Part.all.size)], Form.all[rng.below(Form.all.size)])
  words = part.words.split(',').list()
  count = if rng.below(4) == 0 { 2 } else { 1 }
  :text(part, form, List.filled_by(count, _ => copy words[rng.below(words.size)]))
}

fn random_test(edit rng: Rng, depth: Int) -> Test {
  match if depth == 0 { 3 } else { rng.below(6) } {
    0 => :negation(random_test(edit rng, depth - 1))
    1 => :both(random_test(edit rng, depth - 1), random_test(edit rng, depth - 1))
    2 => :either(random_test(edit rng, depth - 1), random_test(edit rng, depth - 1))
    else => match rng.below(9) {
      0 => :large
      1 => :small
      2 => {
        headers: List<Text> = ["From", "Subject", "List-Id", "To", "Cc"]
        :exists(List.filled_by(1 + rng.below(2), _ => headers[rng.below(headers.size)]))
      }
      else => random_text_test(edit rng)
    }
  }
}

// One step in `rarity` can't be translated.
fn random_step(edit rng: Rng, rarity: Int) -> Step {
  is_translatable = rng.below(rarity) > 0
  steps = Step.all.filter(step => step.is_translatable() == is_translatable)
  steps[rng.below(steps.size)]
}

// Draws statements, and writes each on a line of its own. Most steps are translatable, so that many
// scripts convert in full.
type Writer { rng: Rng, lines: List<Text> = [], rarity: Int = 8 }

fn Writer.statement(edit self, depth: Int) -> Statement {
  match @rng.below(6) {
    0 => {
      @lines.push("stop;")
      :stop
    }
    1 if depth > 0 => @choice(depth - 1)
    else => {
      step = random_step(edit @rng, @rarity)
      @lines.push("{step.source};")
      :step(step, @lines.size)
    }
  }
}

fn Writer.block(edit self, opening: Str, depth: Int) -> List<Statement> {
  @lines.push("{opening} \{")
  statements = List.filled_by(@rng.below(4), _ => @statement(depth))
  @lines.push("}")
  statements
}

fn Writer.choice(edit self, depth: Int) -> Statement {
  branches = List.filled_by(1 + @rng.below(2), at => {
    test = random_test(edit @rng, 2)
    keyword = if at == 0 { "if" } else { "elsif" }
    Branch { test, block: @block("{keyword} {test.source()}", depth) }
  })

  :choice(branches, if @rng.below(3) == 0 { @block("else", depth) } else { [] })
}

// Returns a script, and the rules that the program reads from its text.
fn random_script(seed: u64, lacking: Set<Text> = Set()) -> (List<Statement>, List<Rule>) {
  var writer = Writer { rng: random.new(seed) }
  script = List.filled_by(1 + writer.rng.below(4), _ => {
    if writer.rng.below(4) == 0 { writer.statement(0) } else { writer.choice(2) }
  })

  (script, parse_rules(writer.lines.join("\n"), lacking))
}

const all_headers = Set.of<Text>(["from", "subject", "to", "cc", "list-id"])

fn sample_of(mail: Mail, headers: Set<Text> = all_headers) -> Message {
  parse_message(mail.text(), headers) else panic("expected a message")
}

test "each text test is written as a filter that matches the same mail" {
  (part, form) = (each(Part.all), each(Form.all))
  samples =
    all_mail(:any_message).filter(mail => mail.size == 100).map(mail => (mail, sample_of(mail)))
  for word in part.words.split(',') {
    test = Test.text(part, form, [word])
    rules = parse_rules("if {test.source()} \{ keep; }")
    outcomes = convert(rules, Limits { max_length: 200, max_parts: 1 }, :any_message)
    expect outcomes[0].is_converted() == form.is_translatable

    filters = parse_filters(filter_file(rules, outcomes, :any_message))
    for (mail, sample) in samples {
      expect run_filters(filters, sample).has(:keep) == (form.is_translatable and test.passes(mail))
    }
  }
}

fn actions_of(filters: [Filter], mail: Mail) -> Set<Text> {
  Set.of(run_filters(filters, sample_of(mail)).keys().map(action_text))
}

test "the written filters agree with a Sieve interpreter" (seed: u64, scope: Scope, extra: u8) {
  (script, rules) = random_script(seed)
  limits = Limits { max_length: 60 + Int(extra), max_parts: 30 }
  outcomes = convert(rules, limits, scope)
  written = filter_file(rules, outcomes, scope)
  for line in written.lines() {
    if line.strip_prefix("when ") is some(condition) { expect condition.size <= limits.max_length }
  }

  filters = parse_filters(written)
  for mail in all_mail(scope) {
    (actual, expected) = (actions_of(filters, mail), Run(script, mail).actions())
    expect expected.has_all(actual)
    if not written.contains("# Left out") { expect actual == expected }
  }
}

// What the user is told of a rule.
data Reported {
  line: Int,
  is_left_out: Bool,
  is_in_part: Bool,
  needs_no_filter: Bool,
  drops_delete: Bool,
  skips_deletes: Bool,
  forwards: List<Text>,
}

fn reported_rules(report: Str) -> List<Reported> {
  report.lines().filter(line => line.starts_with("rule ")).map(line => {
    (name, some(status)) = line.cut_text("): ") else panic("expected a status")
    Reported {
      line: name.words().last()?.to_int() else panic("expected a line number"),
      is_left_out: status.starts_with("UNTRANSLATABLE") or status.starts_with("HELD BACK"),
      is_in_part: status.contains("; IN PART: "),
      needs_no_filter: status.starts_with("needs no filter"),
      drops_delete: status.contains("its delete is dropped"),
      skips_deletes: status.contains("its delete skips"),
      forwards: if status.cut_text("it forwards to ").1 is some(addresses) {
        addresses.split_text(", ").map(address => "forward to {address}")
      } else {
        []
      },
    }
  })
}

fn rule_on(line: Int, reported: [Reported]) -> Reported {
  reported.last_where(rule => rule.line <= line) else panic("expected a rule")
}

// Whether a rule up to this one stored the mail without first adding the flag itself. If that copy
// has the flag, it's thanks to a third rule, which may be left out.
fn is_stored_before(rule: Reported, run: Run, reported: [Reported]) -> Bool {
  var flaggers = List<Reported>()
  for (step, line) in run.history {
    other = rule_on(line, reported)
    if step is :flag { flaggers.push(other) }
    if step.stores and other.line <= rule.line and not flaggers.has(other) { return true }
  }

  false
}

fn expect_converted_rules_kept(
  script: [Statement],
  rules: [Rule],
  limits: Limits,
  scope: Scope,
  mails: [Mail],
) {
  outcomes = convert(rules, limits, scope)
  report = conversion_report(rules, outcomes, limits, scope)
  reported = reported_rules(report)
  written = filter_file(rules, outcomes, scope)
  expect written.count("# Left out") == reported.count(rule => rule.is_left_out)
  expect not reported.any(rule => rule.needs_no_filter and rule.is_in_part)

  if limits.can_forward {
    expect reported.all(
      rule => rule.forwards.is_empty() and not rule.drops_delete and not rule.skips_deletes
    )
  } else {
    expect not written.contains("forward to")
  }

  headers = ["cc", "list-id", "to"].filter(name => written.contains("\"{name}\""))
  expect report.lines().filter(line => line.starts_with("The filters need")).join("")
    == if headers.is_empty() { "" } else { "The filters need these headers: {headers.join(", ")}." }

  filters = parse_filters(written)
  for mail in mails {
    (actual, run) = (actions_of(filters, mail), Run(script, mail))
    is_forwarded = run.actions().any(action => action.starts_with("forward"))
    expect actual == run.actions_from((step, line) => {
      rule = rule_on(line, reported)
      is_late = step is :flag and rule.is_in_part and is_stored_before(rule, run, reported)
      is_spared = step is :discard and (rule.drops_delete or (rule.skips_deletes and is_forwarded))
      not rule.is_left_out and not is_late and not is_spared and not rule.forwards.has(step.effect)
    })

    // Nothing is lost with a rule that's said to need no filter.
    expect run.actions_from((_, line) => rule_on(line, reported).needs_no_filter).is_empty()

    // Whatever is left out, mail that's deleted still goes everywhere that it used to.
    if actual.has("delete") {
      expect run.actions().all(action => actual.has(action) or not action.starts_with("forward"))
    }
  }
}

test "the filters do all that the rules reported as converted did" (
  seed: u64,
  scope: Scope,
  extra: u8,
) {
  (script, rules) = random_script(seed)
  limits = Limits { max_length: 60 + 4 * Int(extra), max_parts: 30 }
  expect_converted_rules_kept(script, rules, limits, scope, all_mail(scope))
}

test "no filter tests a header that the new service lacks" (seed: u64, scope: Scope) {
  header = each("cc", "list-id")
  (script, rules) = random_script(seed, lacking: Set.of([header]))
  limits = Limits { max_length: 400, max_parts: 30 }
  expect not filter_file(rules, convert(rules, limits, scope), scope).contains("\"{header}\"")
  expect_converted_rules_kept(script, rules, limits, scope, all_mail(scope))
}

// One in six can't be translated.
const overlapping_tests: List<Test> = [
  :text(:subject, :substring, ["big"]),
  :text(:subject, :substring, ["sale"]),
  :text(:address, :exact, ["ann@x"]),
  :large,
  :small,
  :text(:subject, :inner_star, [""]),
]

const joinable_tests: List<Test> = [
  :text(:to_or_cc, :exact, ["ann@x"]),
  :text(:to_or_cc, :exact, ["bob@y"]),
  :text(:to_or_cc, :exact, ["cy@x", "joann@y.x"]),
  :text(:to, :exact, ["bob@y"]),
  :text(:list_id, :exact, ["dev"]),
  :text(:mixed, :exact, ["ops", "big"]),
  :negation(:exists(["List-Id"])),
]

// Draws short rules that often overlap and seldom stop.
fn overlapping_script(seed: u64, tests: [Test]) -> (List<Statement>, List<Rule>) {
  steps = Step.all.filter(step => step.is_translatable())
  var rng = random.new(seed), script = List<Statement>(), text = ""
  for line in 1..=2 + rng.below(5) {
    var branch = Branch { test: tests[rng.below(tests.size)], block: [] }
    text.add("if {branch.test.source()} \{")
    for _ in 0..=rng.below(2) {
      step = steps[rng.below(steps.size)]
      branch.block.push(:step(step, line))
      text.add(" {step.source};")
    }

    if rng.below(5) == 0 {
      branch.block.push(:stop)
      text.add(" stop;")
    }

    text.add(" }\n")
    script.push(:choice([branch], []))
  }

  (script, parse_rules(text))
}

test "so do those of rules that act on the same mail" (seed: u64, scope: Scope, extra: u8) {
  (script, rules) = overlapping_script(seed, overlapping_tests)
  limits = Limits { max_length: 30 + Int(extra), max_parts: 30 }
  expect_converted_rules_kept(script, rules, limits, scope, all_mail(scope))
}

test "so do those whose tests are joined into lists" (seed: u64, scope: Scope, extra: u8) {
  (script, rules) = overlapping_script(seed, joinable_tests)
  limits = Limits { max_length: 30 + Int(extra), max_parts: 30 }
  expect_converted_rules_kept(script, rules, limits, scope, all_mail(scope))
}

test "with no forwarding, the filters do all but what's reported as dropped" (
  seed: u64,
  scope: Scope,
  extra: u8,
) {
  (script, rules) = if each(false, true) {
    overlapping_script(seed, overlapping_tests)
  } else {
    random_script(seed)
  }

  limits = Limits { max_length: 30 + Int(extra), max_parts: 30, can_forward: false }
  expect_converted_rules_kept(script, rules, limits, scope, all_mail(scope))
}

// Draws one or two `if`s with several branches each, and sometimes with more inside a branch.
fn Writer.chains(edit self, depth: Int) -> List<Statement> {
  List.filled_by(1 + @rng.below(2), _ => {
    branches = List.filled_by(1 + @rng.below(5), at => {
      test = overlapping_tests[@rng.below(overlapping_tests.size - 1)]
      @lines.push("{if at == 0 { "if" } else { "elsif" }} {test.source()} \{")
      var block = if depth > 0 and @rng.below(4) == 0 { @chains(depth - 1) } else { [] }
      block += List.filled_by(@rng.below(3), _ => @statement(0))
      @lines.push("}")
      Branch { test, block }
    })

    :choice(branches, [])
  })
}

test "the filters do all that long chains of branches did" (seed: u64, scope: Scope) {
  var writer = Writer { rng: random.new(seed) }
  script = [writer.statement(0)] + writer.chains(1) + [writer.statement(0)]
  rules = parse_rules(writer.lines.join("\n"))
  limits = Limits { max_length: 200, max_parts: 30, can_forward: each(false, true) }
  mails = all_mail(scope).filter(mail => mail.list_ids.is_empty())
  expect_converted_rules_kept(script, rules, limits, scope, mails)
}

const short_blocks: List<Text> = [
  "discard;",
  `fileinto "A";`,
  `addflag "f";`,
  `redirect :copy "c@z.example";`,
  "",
]

// Draws an `if` with a branch for each of up to 20 topics, and a rule on either side of it.
fn topic_script(seed: u64, keyword: Str, all_stop: Bool) -> List<Rule> {
  var rng = random.new(seed)
  var text = "if size :over 9 \{ {short_blocks[rng.below(short_blocks.size)]} }\n"
  for topic in 0..=rng.below(20) {
    block = short_blocks[rng.below(short_blocks.size)]
    ending = if all_stop or rng.below(3) > 0 { "stop;" } else { "" }
    text.add(if topic == 0 { "if" } else { keyword })
    text.add(" header :contains \"subject\" \"topic{topic}x\" \{ {block} {ending} }\n")
  }

  parse_rules("{text}if exists \"cc\" \{ {short_blocks[rng.below(short_blocks.size)]} }")
}

const unlimited = Limits { max_length: 1_000_000, max_parts: 1 }

test "branches that all stop give the same filters as separate ifs" (seed: u64, can_forward: Bool) {
  limits = Limits { ..unlimited, can_forward }
  (chain, separate) =
    (topic_script(seed, "elsif", all_stop: true), topic_script(seed, "if", all_stop: true))
  expect filter_file(chain, convert(chain, limits, :any_message), :any_message)
    == filter_file(separate, convert(separate, limits, :any_message), :any_message)
}

// A filter may ask whether a chain stops the mail and whether it saves it. A delete that skips
// forwarded mail may ask two such questions more.
test "a filter grows no faster than the chain that it excludes" (seed: u64, can_forward: Bool) {
  rules = topic_script(seed, "elsif", all_stop: false)
  outcomes = convert(rules, Limits { ..unlimited, can_forward }, :any_message)
  expect not outcomes.any(outcome => outcome.is_left_out())
  for line in filter_file(rules, outcomes, :any_message).lines() {
    for topic in 0..20 {
      expect line.count("topic{topic}x") <= if can_forward { 2 } else { 4 }
    }
  }
}

// A drawn script seldom puts two rare steps side by side, with nothing else in the way.
test "each step is converted rightly, or left out, before each other step" {
  (first, second) = (each(Step.all), each(Step.all))
  big = Test.text(:subject, :substring, ["big"])
  mails = all_mail(:one_sender).filter(mail => mail.authors.is_empty() and mail.list_ids.is_empty())
  limits = Limits { max_length: 200, max_parts: 1 }
  for first_test in [big, :negation(big)] {
    for second_test in [big, :negation(big), :large] {
      for stops in [false, true] {
        var opening: List<Statement> = [:step(first, 1)]
        if stops { opening.push(:stop) }
        script = [
          Statement.choice([Branch { test: first_test, block: opening }], []),
          Statement.choice([Branch { test: second_test, block: [:step(second, 2)] }], []),
        ]
        rules = parse_rules(
          "if {first_test.source()} \{ {first.source}; {if stops { "stop;" } else { "" }} }\n"
            + "if {second_test.source()} \{ {second.source}; }"
        )
        expect_converted_rules_kept(script, rules, limits, :any_message, mails)
        if [first, second].any(step => step is :redirect | :send_copy) {
          no_forward = Limits { ..limits, can_forward: false }
          expect_converted_rules_kept(script, rules, no_forward, :any_message, mails)
        }

        // A rule may only be left out if one of the two can't be translated. Otherwise, it's only
        // converted in part if a flag is late.
        outcomes = convert(rules, limits, :any_message)
        is_translatable = first.is_translatable() and second.is_translatable()
        is_ever_in_doubt = mails.any(mail => Run(script, mail).has_doubt)
        expect outcomes.any(outcome => outcome.is_left_out()) != is_translatable
        expect outcomes.all(outcome => outcome.is_converted())
          == (is_translatable and not is_ever_in_doubt)
      }
    }
  }
}

const big_test = Test.text(:subject, :substring, ["big"])

// There are so few of these that a rule often can't run, unless the subject has been changed.
const repeated_tests: List<Test> = [big_test, :negation(big_test), :large, :off]

fn Writer.tangle(edit self, depth: Int) -> List<Statement> {
  List.filled_by(1 + @rng.below(3), _ => {
    if depth == 0 or @rng.below(3) == 0 { return @statement(0) }
    branches = List.filled_by(1 + @rng.below(2), at => {
      test = repeated_tests[@rng.below(repeated_tests.size)]
      @lines.push("{if at == 0 { "if" } else { "elsif" }} {test.source()} \{")
      block = @tangle(depth - 1)
      @lines.push("}")
      Branch { test, block }
    })

    :choice(branches, if @rng.below(4) == 0 { @block("else", 0) } else { [] })
  })
}

test "a rule is only converted if no command that really runs has a say" (seed: u64) {
  var writer = Writer { rng: random.new(seed), rarity: 3 }
  mails = all_mail(:one_sender).filter(mail => mail.authors.is_empty() and mail.list_ids.is_empty())
  for _ in 0..10 {
    writer.lines.clear()
    script = writer.tangle(2)
    rules = parse_rules(writer.lines.join("\n"))
    expect_converted_rules_kept(script, rules, unlimited, :any_message, mails)
  }
}

// In each of these, ODD can't run on any mail that MINE does.
const kept_apart: List<Text> = [
  "if false \{ ODD } if A \{ MINE }",
  "if A \{ MINE } if false \{ ODD }",
  "ODD if false \{ MINE }",
  "if B \{ if not B \{ ODD } } if A \{ MINE }",
  "if B \{ stop; ODD } if A \{ MINE }",
  "if B \{ stop; } if B \{ ODD } if A \{ MINE }",
  "if B \{ stop; } if A \{ MINE } if B \{ ODD }",
  "if B \{ stop; } if B \{ ODD } elsif A \{ MINE }",
  "if B \{ } elsif B \{ ODD } elsif A \{ MINE }",
  "if B \{ if A \{ ODD } } else \{ MINE }",
  "if B \{ ODD if A \{ } stop; } if not B \{ MINE }",
  "if A \{ MINE if B \{ } stop; } ODD",
  "if A \{ MINE } if B \{ stop; } if not B \{ stop; } ODD",
]

fn laid_out(layout: Str, mine: Str, odd: Str) -> Text {
  layout
    .replace(" A ", ` header :contains "subject" "a" `)
    .replace(" B ", ` exists "b" `)
    .replace("MINE", mine)
    .replace("ODD", odd)
}

test "no rule is left out for anything that can't run on its mail" {
  layout = each(kept_apart)
  commands = Step.all.filter(step => not step.is_translatable()).map(step => "{step.source};") + [
    `vacation "A"; vacation "B";`,
    `if body "x" { stop; }`,
    `if body "x" { keep; }`,
    `redirect :copy "a@x.example"; set "a" "b";`,
  ]
  for odd in commands {
    for step in Step.all.filter(step => step.is_translatable()) {
      rules = parse_rules(laid_out(layout, "{step.source}; addflag \"mine\";", odd))
      at = rules.find_where(rule => rule.actions.has(:flag("mine"))) else panic("expected a rule")
      expect not convert(rules, unlimited, :any_message)[at].is_left_out()
    }
  }
}

test "a vacation is only an error for mail that may have had another" {
  layout = each(kept_apart)
  away = `vacation "Away";`
  rules = parse_rules(laid_out(layout, away, away))
  expect not rules.any(rule => rule.is_unfamiliar())
}

const single_valued_tests: List<Test> = [
  :text(:address, :exact, ["ann@x"]),
  :text(:address, :exact, ["bob@y", "cy@x"]),
  :text(:subject, :exact, ["big"]),
  :text(:subject, :exact, ["sale"]),
  :text(:to, :exact, ["ann@x"]),
  :text(:subject, :inner_star, [""]),
]

test "--one-sender is advised just if a rule that's too long fits with it" (
  seed: u64,
  scope: Scope,
  can_forward: Bool,
) {
  (_, rules) = overlapping_script(seed, single_valued_tests)
  limits = Limits { max_length: each(20, 30, 50), max_parts: each(1, 9), can_forward }
  (outcomes, with_option) = (convert(rules, limits, scope), convert(rules, limits, :one_sender))
  would_help = any at in 0..rules.size {
    outcomes[at].verdict is :untranslatable(:too_long(_))
      and with_option[at].verdict is not :untranslatable(_)
  }

  report = conversion_report(rules, outcomes, limits, scope)
  expect report.ends_with("try --one-sender.\n") == would_help
}

fn listed(actions: Set<Text>) -> Text {
  if actions.is_empty() { "left alone" } else { actions.keys().sorted().join(", ") }
}

test "a comparison is unknown just if something untranslatable has a say" (seed: u64) {
  (script, rules) = random_script(seed)
  outcomes = convert(rules, Limits { max_length: 200, max_parts: 30 }, :any_message)
  filters = outcomes.flat_map(outcome => outcome.filters)
  for mail in all_mail(:any_message) {
    run = Run(script, mail)
    (before, after) = (listed(run.actions()), listed(actions_of(filters, mail)))
    var comparison = Comparison(rules, filters)
    line = comparison.add("m", sample_of(mail, comparison.headers()))
    expect comparison.is_exact() == (not run.has_doubt and before == after)
    if run.has_doubt {
      expect line.starts_with("m: UNKNOWN: old: depends on rule ") and line.ends_with("{after}\n")
    } else if before == after {
      expect line == "m: same: {before}\n"
    } else {
      expect line == "m: DIFFERENT: old: {before}; new: {after}\n"
    }
  }
}
