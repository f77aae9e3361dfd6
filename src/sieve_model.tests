// Tests the whole path, from a script's text to the text of its filters, against a small Sieve
// interpreter that shares no code with the program.
import random { Rng }
import ./convert { convert }
import ./filter { run_filters }
import ./message { Message, Scope }
import ./notation { action_text, parse_filters }
import ./report { filter_file }
import ./samples { parse_message }
import ./sieve { parse_rules }
import ./split { Limits }

data Author { name: Text = "", user: Text, domain: Text }

fn Author.address(self) -> Text { "{@user}@{@domain}" }

fn Author.text(self) -> Text {
  if @name.is_empty() { @address() } else { "{@name} <{@address()}>" }
}

data Mail { authors: List<Author>, subjects: List<Text>, size: Size }

fn Mail.from_headers(self) -> List<Text> {
  if @authors.is_empty() { [] } else { [@authors.map(author => author.text()).join(", ")] }
}

fn Mail.sample(self) -> Message {
  var text = "To: ann@x\r\n"
  for from in @from_headers() { text.add("From: {from.upper_ascii()}\r\n") }
  for subject in @subjects { text.add("Subject: {subject}\r\n") }
  parse_message("{text}\r\n".pad_end(@size)) else panic("expected a message")
}

fn all_mail(scope: Scope) -> List<Mail> {
  (ann, bob) = (Author { user: "ann", domain: "x" }, Author { user: "bob", domain: "y" })
  var senders: List<List<Author>> = [
    [],
    [ann],
    [bob],
    [Author { name: "ann", user: "cy", domain: "x" }],
    [Author { name: "big sale", user: "joann", domain: "y.x" }],
  ]
  var titles: List<List<Text>> = [[], [""], ["hello"], ["big"], ["big sale"], ["a big sale"]]
  if scope is :any_message {
    senders.push([ann, bob])
    titles.push(["sale", "big"])
  }

  var mail = List<Mail>()
  for authors in senders {
    for subjects in titles {
      for size in 99..=101 { mail.push(Mail { authors, subjects, size }) }
    }
  }

  mail
}

// What a test reads, and the words that are worth looking for there.
table Part  | test: Str            | headers: Str          | words: Str {
  subject   | "header"             | `"subject"`           | "big,SALE,big sale,"
  from      | "header"             | `"From"`              | "ann,ann@x,x>,big,"
  either    | "header"             | `["from", "Subject"]` | "big,ann@x,sale"
  address   | "address"            | `"from"`              | "ann@x,bob@y,cy@x,ann,@x,"
  whole     | "address :all"       | `"from"`              | "ann@x,x"
  localpart | "address :localpart" | `"from"`              | "ann,Bob,ann@x,x,"
  domain    | "address :domain"    | `"from"`              | "x,Y,y.x,ann@x,ann,"
}

fn Part.values(self, mail: Mail) -> List<Text> {
  match self {
    :subject => mail.subjects
    :from => mail.from_headers()
    :either => mail.from_headers() + mail.subjects
    :address | :whole => mail.authors.map(author => author.address())
    :localpart => mail.authors.map(author => author.user)
    :domain => mail.authors.map(author => author.domain)
  }
}

// A match type, and what goes around a word to make the key.
table Form   | tag: Str    | before: Str | after: Str | is_translatable: Bool {
  plain      | ""          | ""          | ""         | true
  exact      | ":is"       | ""          | ""         | true
  substring  | ":contains" | ""          | ""         | true
  no_star    | ":matches"  | ""          | ""         | true
  first_star | ":matches"  | "*"         | ""         | true
  last_star  | ":matches"  | ""          | "*"        | true
  both_stars | ":matches"  | "*"         | "*"        | true
  inner_star | ":matches"  | "a*"        | "e"        | false
}

fn Form.key(self, word: Str) -> Text { "{@before}{word}{@after}" }

fn Form.accepts(self, word: Str, value: Str) -> Bool {
  key = @key(word).lower_ascii()
  match @tag {
    ":matches" => fits_stars(key, value)
    ":contains" => value.contains(key)
    else => value == key
  }
}

fn fits_stars(key: [u8], value: [u8]) -> Bool {
  first = key.first() else return value.is_empty()
  if first != '*' {
    return value.first() == first and fits_stars(key[1..], value[1..])
  }

  fits_stars(key[1..], value) or (not value.is_empty() and fits_stars(key, value[1..]))
}

type Test =
  | text(Part, Form, words: List<Text>)
  | large
  | small
  | negation(Test)
  | both(Test, Test)
  | either(Test, Test)

fn Test.source(self) -> Text {
  match self {
    :text(part, form, words) => {
      keys = words.map(word => "\"{form.key(word)}\"").join(", ")
      "{part.test} {form.tag} {part.headers} {if words.size == 1 { keys } else { "[{keys}]" }}"
    }
    :large => "size :over 100"
    :small => "size :under 100"
    :negation(inner) => "not {inner.source()}"
    :both(a, b) => "allof ({a.source()}, {b.source()})"
    :either(a, b) => "anyof ({a.source()}, {b.source()})"
  }
}

fn Test.passes(self, mail: Mail) -> Bool {
  match self {
    :text(part, form, words) =>
      part.values(mail).any(value => words.any(word => form.accepts(word, value)))
    :large => mail.size > 100
    :small => mail.size < 100
    :negation(inner) => not inner.passes(mail)
    :both(a, b) => a.passes(mail) and b.passes(mail)
    :either(a, b) => a.passes(mail) or b.passes(mail)
  }
}

table Step  | source: Str                    | effect: Str                | cancels_default: Bool | stores: Bool {
  keep      | "keep"                         | "keep"                     | true                  | true
  file      | `fileinto "A"`                 | `move to "A"`              | true                  | true
  redirect  | `redirect "r@z.example"`       | `forward to "r@z.example"` | true                  | false
  send_copy | `redirect :copy "c@z.example"` | `forward to "c@z.example"` | false                 | false
  flag      | `addflag "f"`                  | `flag "f"`                 | false                 | false
  discard   | "discard"                      | ""                         | true                  | false
}

data Branch { test: Test, block: List<Statement> }
type Statement = step(Step) | stop | choice(List<Branch>, List<Statement>)

fn block_source(block: [Statement]) -> Text {
  var text = ""
  for statement in block {
    match statement {
      :step(step) => text.add("{step.source};\n")
      :stop => text.add("stop;\n")
      :choice(branches, otherwise) => {
        for at, branch in branches {
          keyword = if at == 0 { "if" } else { "elsif" }
          text.add("{keyword} {branch.test.source()} \{\n{block_source(branch.block)}}\n")
        }

        if not otherwise.is_empty() { text.add("else \{\n{block_source(otherwise)}}\n") }
      }
    }
  }

  text
}

// Returns whether the script stopped.
fn interpret(block: [Statement], mail: Mail, edit steps: List<Step>) -> Bool {
  for statement in block {
    match statement {
      :step(step) => steps.push(step)
      :stop => return true
      :choice(branches, otherwise) => {
        taken = branches.first_where(branch => branch.test.passes(mail))?.block else otherwise
        if interpret(taken, mail, edit steps) { return true }
      }
    }
  }

  false
}

fn expected_actions(script: [Statement], mail: Mail) -> Set<Text> {
  var steps = List<Step>(), actions = Set<Text>()
  _ = interpret(script, mail, edit steps)
  for step in steps {
    if not step.effect.is_empty() { actions.add(step.effect) }
  }

  is_lost = steps.any(step => step.cancels_default) and not steps.any(step => step.stores)
  if is_lost { actions.add("delete") }
  actions
}

fn random_text_test(edit rng: Rng) -> Test {
  (part, form) = (Part.all[rng.below(Part.all.size)], Form.all[rng.below(Form.all.size)])
  words = part.words.split(',').list()
  count = if rng.below(4) == 0 { 2 } else { 1 }
  :text(part, form, List.filled_by(count, _ => copy words[rng.below(words.size)]))
}

fn random_test(edit rng: Rng, depth: Int) -> Test {
  match if depth == 0 { 3 } else { rng.below(6) } {
    0 => :negation(random_test(edit rng, depth - 1))
    1 => :both(random_test(edit rng, depth - 1), random_test(edit rng, depth - 1))
    2 => :either(random_test(edit rng, depth - 1), random_test(edit rng, depth - 1))
    else => match rng.below(8) {
      0 => :large
      1 => :small
      else => random_text_test(edit rng)
    }
  }
}

fn random_choice(edit rng: Rng, depth: Int) -> Statement {
  branches = List.filled_by(1 + rng.below(2), _ => {
    Branch { test: random_test(edit rng, 2), block: random_block(edit rng, depth) }
  })

  :choice(branches, if rng.below(3) == 0 { random_block(edit rng, depth) } else { [] })
}

fn random_block(edit rng: Rng, depth: Int) -> List<Statement> {
  List.filled_by(rng.below(4), _ => match rng.below(6) {
    0 => Statement.stop
    1 if depth > 0 => random_choice(edit rng, depth - 1)
    else => Statement.step(Step.all[rng.below(Step.all.size)])
  })
}

test "each text test is written as a filter that matches the same mail" {
  (part, form) = (each(Part.all), each(Form.all))
  samples =
    all_mail(:any_message).filter(mail => mail.size == 100).map(mail => (mail, mail.sample()))
  for word in part.words.split(',') {
    test = Test.text(part, form, [word])
    rules = parse_rules("if {test.source()} \{ keep; }")
    outcomes = convert(rules, Limits { max_length: 100, max_parts: 1 }, :any_message)
    expect outcomes[0].is_converted() == form.is_translatable

    filters = parse_filters(filter_file(rules, outcomes, :any_message))
    for (mail, sample) in samples {
      expect run_filters(filters, sample).has(:keep) == (form.is_translatable and test.passes(mail))
    }
  }
}

test "the written filters agree with a Sieve interpreter" (seed: u64, scope: Scope, extra: u8) {
  var rng = random.new(seed)
  script = List.filled_by(1 + rng.below(4), _ => random_choice(edit rng, 2))
  limits = Limits { max_length: 60 + Int(extra), max_parts: 30 }
  rules = parse_rules(block_source(script))
  outcomes = convert(rules, limits, scope)
  written = filter_file(rules, outcomes, scope)
  for line in written.lines() {
    if line.strip_prefix("when ") is some(condition) { expect condition.size <= limits.max_length }
  }

  filters = parse_filters(written)
  for mail in all_mail(scope) {
    actual = Set.of(run_filters(filters, mail.sample()).keys().map(action_text))
    expected = expected_actions(script, mail)
    expect expected.has_all(actual)
    if not written.contains("# Left out") { expect actual == expected }
  }
}
