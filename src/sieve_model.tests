// Tests the whole path, from a script's text to the text of its filters, against a small Sieve
// interpreter that shares no code with the program.
import random { Rng }
import ./convert { convert }
import ./filter { run_filters }
import ./message { Scope }
import ./notation { action_text, parse_filters }
import ./report { filter_file }
import ./samples { parse_message }
import ./sieve { parse_rules }
import ./split { Limits }

data Mail { senders: List<Text>, subject: Text, size: Size }

fn Mail.text(self) -> Text {
  "From: {@senders.join(", ").upper_ascii()}\r\nSubject: {@subject}\r\n\r\n".pad_end(@size)
}

fn all_mail(scope: Scope) -> List<Mail> {
  var authors: List<List<Text>> = [["ann@x"], ["bob@y"], ["cy@x"]], mail = List<Mail>()
  if scope is :any_message { authors.push(["ann@x", "bob@y"]) }
  for senders in authors {
    for subject in ["hello", "big", "big sale", "a big sale"] {
      for size in 99..=101 { mail.push(Mail { senders, subject, size }) }
    }
  }

  mail
}

table Basic   | source: Str {
  from_ann    | `address "from" "ann@x"`
  from_either | `address :is "from" ["bob@y", "cy@x"]`
  from_x      | `address :domain "from" "x"`
  sale        | `header :contains "subject" "SALE"`
  big_first   | `header :matches "subject" "big*"`
  large       | "size :over 100"
  small       | "size :under 100"
  inner_star  | `header :matches "subject" "a*e"`  // The program can't translate this one.
}

type Test = basic(Basic) | negation(Test) | both(Test, Test) | either(Test, Test)

fn Test.source(self) -> Text {
  match self {
    :basic(basic) => basic.source
    :negation(inner) => "not {inner.source()}"
    :both(a, b) => "allof ({a.source()}, {b.source()})"
    :either(a, b) => "anyof ({a.source()}, {b.source()})"
  }
}

fn Test.passes(self, mail: Mail) -> Bool {
  match self {
    :basic(:from_ann) => mail.senders.has("ann@x")
    :basic(:from_either) => mail.senders.has("bob@y") or mail.senders.has("cy@x")
    :basic(:from_x) => mail.senders != ["bob@y"]
    :basic(:sale) => mail.subject is "big sale" | "a big sale"
    :basic(:big_first) => mail.subject is "big" | "big sale"
    :basic(:large) => mail.size > 100
    :basic(:small) => mail.size < 100
    :basic(:inner_star) => mail.subject == "a big sale"
    :negation(inner) => not inner.passes(mail)
    :both(a, b) => a.passes(mail) and b.passes(mail)
    :either(a, b) => a.passes(mail) or b.passes(mail)
  }
}

table Step  | source: Str                    | effect: Str                | cancels_default: Bool | stores: Bool {
  keep      | "keep"                         | "keep"                     | true                  | true
  file      | `fileinto "A"`                 | `move to "A"`              | true                  | true
  redirect  | `redirect "r@z.example"`       | `forward to "r@z.example"` | true                  | false
  send_copy | `redirect :copy "c@z.example"` | `forward to "c@z.example"` | false                 | false
  flag      | `addflag "f"`                  | `flag "f"`                 | false                 | false
  discard   | "discard"                      | ""                         | true                  | false
}

data Branch { test: Test, block: List<Statement> }
type Statement = step(Step) | stop | choice(List<Branch>, List<Statement>)

fn block_source(block: [Statement]) -> Text {
  var text = ""
  for statement in block {
    match statement {
      :step(step) => text.add("{step.source};\n")
      :stop => text.add("stop;\n")
      :choice(branches, otherwise) => {
        for at, branch in branches {
          keyword = if at == 0 { "if" } else { "elsif" }
          text.add("{keyword} {branch.test.source()} \{\n{block_source(branch.block)}}\n")
        }

        if not otherwise.is_empty() { text.add("else \{\n{block_source(otherwise)}}\n") }
      }
    }
  }

  text
}

// Returns whether the script stopped.
fn interpret(block: [Statement], mail: Mail, edit steps: List<Step>) -> Bool {
  for statement in block {
    match statement {
      :step(step) => steps.push(step)
      :stop => return true
      :choice(branches, otherwise) => {
        taken = branches.first_where(branch => branch.test.passes(mail))?.block else otherwise
        if interpret(taken, mail, edit steps) { return true }
      }
    }
  }

  false
}

fn expected_actions(script: [Statement], mail: Mail) -> Set<Text> {
  var steps = List<Step>(), actions = Set<Text>()
  _ = interpret(script, mail, edit steps)
  for step in steps {
    if not step.effect.is_empty() { actions.add(step.effect) }
  }

  is_lost = steps.any(step => step.cancels_default) and not steps.any(step => step.stores)
  if is_lost { actions.add("delete") }
  actions
}

fn random_test(edit rng: Rng, depth: Int) -> Test {
  match if depth == 0 { 3 } else { rng.below(6) } {
    0 => :negation(random_test(edit rng, depth - 1))
    1 => :both(random_test(edit rng, depth - 1), random_test(edit rng, depth - 1))
    2 => :either(random_test(edit rng, depth - 1), random_test(edit rng, depth - 1))
    else => :basic(Basic.all[rng.below(Basic.all.size)])
  }
}

fn random_choice(edit rng: Rng, depth: Int) -> Statement {
  branches = List.filled_by(1 + rng.below(2), _ => {
    Branch { test: random_test(edit rng, 2), block: random_block(edit rng, depth) }
  })

  :choice(branches, if rng.below(3) == 0 { random_block(edit rng, depth) } else { [] })
}

fn random_block(edit rng: Rng, depth: Int) -> List<Statement> {
  List.filled_by(rng.below(4), _ => match rng.below(6) {
    0 => Statement.stop
    1 if depth > 0 => random_choice(edit rng, depth - 1)
    else => Statement.step(Step.all[rng.below(Step.all.size)])
  })
}

test "the written filters agree with a Sieve interpreter" (seed: u64, scope: Scope, extra: u8) {
  var rng = random.new(seed)
  script = List.filled_by(1 + rng.below(4), _ => random_choice(edit rng, 2))
  limits = Limits { max_length: 60 + Int(extra), max_parts: 30 }
  rules = parse_rules(block_source(script))
  outcomes = convert(rules, limits, scope)
  written = filter_file(rules, outcomes, scope)
  for line in written.lines() {
    if line.strip_prefix("when ") is some(condition) { expect condition.size <= limits.max_length }
  }

  filters = parse_filters(written)
  for mail in all_mail(scope) {
    sample = parse_message(mail.text()) else panic("expected a message")
    actual = Set.of(run_filters(filters, sample).keys().map(action_text))
    expected = expected_actions(script, mail)
    expect expected.has_all(actual)
    if not written.contains("# Left out") { expect actual == expected }
  }
}
