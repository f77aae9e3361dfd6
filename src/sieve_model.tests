// Tests the whole path, from a script's text to the text of its filters, against a small Sieve
// interpreter that shares no code with the program.
import random { Rng }
import ./compare { Comparison }
import ./convert { convert }
import ./filter { Filter, run_filters }
import ./message { Message, Scope }
import ./notation { action_text, parse_filters }
import ./report { filter_file }
import ./samples { parse_message }
import ./sieve { parse_rules }
import ./split { Limits }

data Author { name: Text = "", user: Text, domain: Text }

fn Author.address(self) -> Text { "{@user}@{@domain}" }

fn Author.text(self) -> Text {
  if @name.is_empty() { @address() } else { "{@name} <{@address()}>" }
}

data Mail { authors: List<Author>, subjects: List<Text>, size: Size }

fn Mail.from_headers(self) -> List<Text> {
  if @authors.is_empty() { [] } else { [@authors.map(author => author.text()).join(", ")] }
}

fn Mail.sample(self) -> Message {
  var text = "To: ann@x\r\n"
  for from in @from_headers() { text.add("From: {from.upper_ascii()}\r\n") }
  for subject in @subjects { text.add("Subject: {subject}\r\n") }
  parse_message("{text}\r\n".pad_end(@size)) else panic("expected a message")
}

fn all_mail(scope: Scope) -> List<Mail> {
  (ann, bob) = (Author { user: "ann", domain: "x" }, Author { user: "bob", domain: "y" })
  var senders: List<List<Author>> = [
    [],
    [ann],
    [bob],
    [Author { name: "ann", user: "cy", domain: "x" }],
    [Author { name: "big sale", user: "joann", domain: "y.x" }],
  ]
  var titles: List<List<Text>> = [[], [""], ["hello"], ["big"], ["big sale"], ["a big sale"]]
  if scope is :any_message {
    senders.push([ann, bob])
    titles.push(["sale", "big"])
  }

  var mail = List<Mail>()
  for authors in senders {
    for subjects in titles {
      for size in 99..=101 { mail.push(Mail { authors, subjects, size }) }
    }
  }

  mail
}

// What a test reads, and the words that are worth looking for there.
table Part  | test: Str            | headers: Str          | words: Str {
  subject   | "header"             | `"subject"`           | "big,SALE,big sale,"
  from      | "header"             | `"From"`              | "ann,ann@x,x>,big,"
  either    | "header"             | `["from", "Subject"]` | "big,ann@x,sale"
  address   | "address"            | `"from"`              | "ann@x,bob@y,cy@x,ann,@x,"
  whole     | "address :all"       | `"from"`              | "ann@x,x"
  localpart | "address :localpart" | `"from"`              | "ann,Bob,ann@x,x,"
  domain    | "address :domain"    | `"from"`              | "x,Y,y.x,ann@x,ann,"
}

fn Part.values(self, mail: Mail) -> List<Text> {
  match self {
    :subject => mail.subjects
    :from => mail.from_headers()
    :either => mail.from_headers() + mail.subjects
    :address | :whole => mail.authors.map(author => author.address())
    :localpart => mail.authors.map(author => author.user)
    :domain => mail.authors.map(author => author.domain)
  }
}

// A match type, and what goes around a word to make the key.
table Form   | tag: Str    | before: Str | after: Str | is_translatable: Bool {
  plain      | ""          | ""          | ""         | true
  exact      | ":is"       | ""          | ""         | true
  substring  | ":contains" | ""          | ""         | true
  no_star    | ":matches"  | ""          | ""         | true
  first_star | ":matches"  | "*"         | ""         | true
  last_star  | ":matches"  | ""          | "*"        | true
  both_stars | ":matches"  | "*"         | "*"        | true
  inner_star | ":matches"  | "a*"        | "e"        | false
}

fn Form.key(self, word: Str) -> Text { "{@before}{word}{@after}" }

fn Form.accepts(self, word: Str, value: Str) -> Bool {
  key = @key(word).lower_ascii()
  match @tag {
    ":matches" => fits_stars(key, value)
    ":contains" => value.contains(key)
    else => value == key
  }
}

fn fits_stars(key: [u8], value: [u8]) -> Bool {
  first = key.first() else return value.is_empty()
  if first != '*' {
    return value.first() == first and fits_stars(key[1..], value[1..])
  }

  fits_stars(key[1..], value) or (not value.is_empty() and fits_stars(key, value[1..]))
}

type Test =
  | text(Part, Form, words: List<Text>)
  | large
  | small
  | negation(Test)
  | both(Test, Test)
  | either(Test, Test)

fn Test.source(self) -> Text {
  match self {
    :text(part, form, words) => {
      keys = words.map(word => "\"{form.key(word)}\"").join(", ")
      "{part.test} {form.tag} {part.headers} {if words.size == 1 { keys } else { "[{keys}]" }}"
    }
    :large => "size :over 100"
    :small => "size :under 100"
    :negation(inner) => "not {inner.source()}"
    :both(a, b) => "allof ({a.source()}, {b.source()})"
    :either(a, b) => "anyof ({a.source()}, {b.source()})"
  }
}

fn Test.passes(self, mail: Mail) -> Bool {
  match self {
    :text(part, form, words) =>
      part.values(mail).any(value => words.any(word => form.accepts(word, value)))
    :large => mail.size > 100
    :small => mail.size < 100
    :negation(inner) => not inner.passes(mail)
    :both(a, b) => a.passes(mail) and b.passes(mail)
    :either(a, b) => a.passes(mail) or b.passes(mail)
  }
}

// Returns none if the answer hangs on a test that the program can't translate.
fn Test.known_answer(self, mail: Mail) -> Bool? {
  match self {
    :text(_, form, _) if not form.is_translatable => none
    :text(_, _, _) | :large | :small => @passes(mail)
    :negation(inner) => not (try inner.known_answer(mail))
    :both(a, b) | :either(a, b) => match (self, a.known_answer(mail), b.known_answer(mail)) {
      (:both(_, _), some(false), _) | (:both(_, _), _, some(false)) => false
      (:either(_, _), some(true), _) | (:either(_, _), _, some(true)) => true
      (_, some(_), some(_)) => @passes(mail)
      else => none
    }
  }
}

table Step  | source: Str                    | effect: Str                | cancels_default: Bool | stores: Bool {
  keep      | "keep"                         | "keep"                     | true                  | true
  file      | `fileinto "A"`                 | `move to "A"`              | true                  | true
  redirect  | `redirect "r@z.example"`       | `forward to "r@z.example"` | true                  | false
  send_copy | `redirect :copy "c@z.example"` | `forward to "c@z.example"` | false                 | false
  flag      | `addflag "f"`                  | `flag "f"`                 | false                 | false
  discard   | "discard"                      | ""                         | true                  | false
  vacation  | `vacation "Away"`              | "reply"                    | false                 | false
  file_copy | `fileinto :copy "B"`           | `move to "B"`              | false                 | true
}

fn Step.is_translatable(self) -> Bool {
  self is :keep | :file | :redirect | :send_copy | :flag | :discard
}

data Branch { test: Test, block: List<Statement> }
type Statement = step(Step) | stop | choice(List<Branch>, List<Statement>)

fn block_source(block: [Statement]) -> Text {
  var text = ""
  for statement in block {
    match statement {
      :step(step) => text.add("{step.source};\n")
      :stop => text.add("stop;\n")
      :choice(branches, otherwise) => {
        for at, branch in branches {
          keyword = if at == 0 { "if" } else { "elsif" }
          text.add("{keyword} {branch.test.source()} \{\n{block_source(branch.block)}}\n")
        }

        if not otherwise.is_empty() { text.add("else \{\n{block_source(otherwise)}}\n") }
      }
    }
  }

  text
}

data Run {
  mail: Mail,
  steps: List<Step> = [],
  has_doubt: Bool = false,  // Whether something that the program can't translate had a say.
}

fn Run.new(script: [Statement], mail: Mail) -> Run {
  var run = Run { mail }
  _ = run.interpret(script)
  run
}

// Returns whether the script stopped.
fn Run.interpret(edit self, block: [Statement]) -> Bool {
  for statement in block {
    match statement {
      :step(step) => {
        @steps.push(step)
        if not step.is_translatable() { @has_doubt = true }
      }
      :stop => return true
      :choice(branches, otherwise) => {
        at = @choose(branches)
        if @interpret(branches.get(at)?.block else otherwise) { return true }
      }
    }
  }

  false
}

// Returns the position of the first branch whose test passes, or else the number of branches.
fn Run.choose(edit self, branches: [Branch]) -> Size {
  for at, branch in branches {
    if branch.test.known_answer(@mail) is none { @has_doubt = true }
    if branch.test.passes(@mail) { return at }
  }

  branches.size
}

fn Run.actions(self) -> Set<Text> {
  var actions = Set<Text>()
  for step in @steps {
    if not step.effect.is_empty() { actions.add(step.effect) }
  }

  is_lost = @steps.any(step => step.cancels_default) and not @steps.any(step => step.stores)
  if is_lost { actions.add("delete") }
  actions
}

fn random_text_test(edit rng: Rng) -> Test {
  (part, form) = (Part.all[rng.below(Part.all.size)], Form.all[rng.below(Form.all.size)])
  words = part.words.split(',').list()
  count = if rng.below(4) == 0 { 2 } else { 1 }
  :text(part, form, List.filled_by(count, _ => copy words[rng.below(words.size)]))
}

fn random_test(edit rng: Rng, depth: Int) -> Test {
  match if depth == 0 { 3 } else { rng.below(6) } {
    0 => :negation(random_test(edit rng, depth - 1))
    1 => :both(random_test(edit rng, depth - 1), random_test(edit rng, depth - 1))
    2 => :either(random_test(edit rng, depth - 1), random_test(edit rng, depth - 1))
    else => match rng.below(8) {
      0 => :large
      1 => :small
      else => random_text_test(edit rng)
    }
  }
}

// Most steps are translatable, so that many scripts convert in full.
fn random_step(edit rng: Rng) -> Step {
  is_translatable = rng.below(8) > 0
  steps = Step.all.filter(step => step.is_translatable() == is_translatable)
  steps[rng.below(steps.size)]
}

fn random_choice(edit rng: Rng, depth: Int) -> Statement {
  branches = List.filled_by(1 + rng.below(2), _ => {
    Branch { test: random_test(edit rng, 2), block: random_block(edit rng, depth) }
  })

  :choice(branches, if rng.below(3) == 0 { random_block(edit rng, depth) } else { [] })
}

fn random_block(edit rng: Rng, depth: Int) -> List<Statement> {
  List.filled_by(rng.below(4), _ => match rng.below(6) {
    0 => Statement.stop
    1 if depth > 0 => random_choice(edit rng, depth - 1)
    else => Statement.step(random_step(edit rng))
  })
}

fn random_script(seed: u64) -> List<Statement> {
  var rng = random.new(seed)
  List.filled_by(1 + rng.below(4), _ => random_choice(edit rng, 2))
}

test "each text test is written as a filter that matches the same mail" {
  (part, form) = (each(Part.all), each(Form.all))
  samples =
    all_mail(:any_message).filter(mail => mail.size == 100).map(mail => (mail, mail.sample()))
  for word in part.words.split(',') {
    test = Test.text(part, form, [word])
    rules = parse_rules("if {test.source()} \{ keep; }")
    outcomes = convert(rules, Limits { max_length: 100, max_parts: 1 }, :any_message)
    expect outcomes[0].is_converted() == form.is_translatable

    filters = parse_filters(filter_file(rules, outcomes, :any_message))
    for (mail, sample) in samples {
      expect run_filters(filters, sample).has(:keep) == (form.is_translatable and test.passes(mail))
    }
  }
}

fn actions_of(filters: [Filter], mail: Mail) -> Set<Text> {
  Set.of(run_filters(filters, mail.sample()).keys().map(action_text))
}

test "the written filters agree with a Sieve interpreter" (seed: u64, scope: Scope, extra: u8) {
  script = random_script(seed)
  limits = Limits { max_length: 60 + Int(extra), max_parts: 30 }
  rules = parse_rules(block_source(script))
  outcomes = convert(rules, limits, scope)
  written = filter_file(rules, outcomes, scope)
  for line in written.lines() {
    if line.strip_prefix("when ") is some(condition) { expect condition.size <= limits.max_length }
  }

  filters = parse_filters(written)
  for mail in all_mail(scope) {
    (actual, expected) = (actions_of(filters, mail), Run(script, mail).actions())
    expect expected.has_all(actual)
    if not written.contains("# Left out") { expect actual == expected }
  }
}

fn listed(actions: Set<Text>) -> Text {
  if actions.is_empty() { "left alone" } else { actions.keys().sorted().join(", ") }
}

test "a comparison is unknown just if something untranslatable has a say" (seed: u64) {
  script = random_script(seed)
  rules = parse_rules(block_source(script))
  outcomes = convert(rules, Limits { max_length: 200, max_parts: 30 }, :any_message)
  filters = outcomes.flat_map(outcome => outcome.filters)
  for mail in all_mail(:any_message) {
    run = Run(script, mail)
    (before, after) = (listed(run.actions()), listed(actions_of(filters, mail)))
    var comparison = Comparison(rules, filters)
    line = comparison.add("m", mail.sample())
    expect comparison.is_exact() == (not run.has_doubt and before == after)
    if run.has_doubt {
      expect line.starts_with("m: UNKNOWN: old: depends on rule ") and line.ends_with("{after}\n")
    } else if before == after {
      expect line == "m: same: {before}\n"
    } else {
      expect line == "m: DIFFERENT: old: {before}; new: {after}\n"
    }
  }
}
