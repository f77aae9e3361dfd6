// A small Sieve interpreter that shares no code with the program, and mail to run it on.
import ./message { Scope }

pub data Author { name: Text = "", user: Text, domain: Text }

fn Author.address(self) -> Text { "{@user}@{@domain}" }

fn Author.text(self) -> Text {
  if @name.is_empty() { @address() } else { "{@name} <{@address()}>" }
}

// One To or Cc header.
pub data Recipients { header: Text, group: Text? = none, members: List<Author> }

fn Recipients.text(self) -> Text {
  listed = @members.map(member => member.text()).join(", ")
  if @group is some(name) { "{name}: {listed};" } else { listed }
}

pub data Mail {
  authors: List<Author>,
  subjects: List<Text>,
  size: Size,
  recipients: List<Recipients> = [Recipients { header: "To", members: [ann] }],
  list_ids: List<Text> = [],
}

const ann = Author { user: "ann", domain: "x" }
const bob = Author { user: "bob", domain: "y" }

fn Mail.named_in(self, header: Str) -> List<Author> {
  @recipients.filter(line => line.header == header).flat_map(line => line.members)
}

fn Mail.from_headers(self) -> List<Text> {
  if @authors.is_empty() { [] } else { [@authors.map(author => author.text()).join(", ")] }
}

fn Mail.has_header(self, name: Str) -> Bool {
  match name {
    "From" => not @authors.is_empty()
    "Subject" => not @subjects.is_empty()
    "List-Id" => not @list_ids.is_empty()
    else => @recipients.any(line => line.header == name)
  }
}

pub fn Mail.text(self) -> Text {
  var text = "X: y\r\n"  // A message needs at least one header.
  for line in @recipients { text.add("{line.header}: {line.text().upper_ascii()}\r\n") }
  for id in @list_ids { text.add("LIST-id: {id}\r\n") }
  for from in @from_headers() { text.add("From: {from.upper_ascii()}\r\n") }
  for subject in @subjects { text.add("Subject: {subject}\r\n") }
  if text.size + 2 > @size { panic("the headers don't fit in the mail's size") }
  "{text}\r\n".pad_end(@size)
}

pub fn all_mail(scope: Scope) -> List<Mail> {
  var senders: List<List<Author>> = [
    [],
    [ann],
    [bob],
    [Author { name: "ann", user: "cy", domain: "x" }],
    [Author { name: "big sale", user: "joann", domain: "y.x" }],
  ]
  var titles: List<List<Text>> = [[], [""], ["hello"], ["big"], ["big sale"], ["a big sale"]]
  if scope is :any_message {
    senders.push([ann, bob])
    titles.push(["sale", "big"])
  }

  var mail = List<Mail>()
  for authors in senders {
    for subjects in titles {
      for size in 99..=101 { mail.push(Mail { authors, subjects, size }) }
    }
  }

  mail + addressed_mail()
}

// These have one sender and one subject at most, but repeat other headers.
fn addressed_mail() -> List<Mail> {
  (to_ann, to_bob) =
    (Recipients { header: "To", members: [ann] }, Recipients { header: "To", members: [bob] })
  recipient_lines: List<List<Recipients>> = [
    [],
    [to_bob],
    [to_ann, to_bob],
    [to_bob, Recipients { header: "Cc", members: [ann] }],
    [Recipients { header: "Cc", group: "ann", members: [bob, Author { user: "cy", domain: "x" }] }],
    [Recipients { header: "To", group: "bob", members: [] }],
    [Recipients { header: "To", members: [Author { name: "ann", user: "joann", domain: "y.x" }] }],
  ]
  id_lines: List<List<Text>> = [[], [""], ["dev"], ["ops", "dev"]]

  var mail = List<Mail>()
  for recipients in recipient_lines {
    for list_ids in id_lines {
      mail.push(Mail { authors: [], subjects: [], size: 100, recipients, list_ids })
      mail.push(Mail { authors: [ann], subjects: ["big"], size: 101, recipients, list_ids })
    }
  }

  mail
}

// What a test reads, and the words that are worth looking for there.
pub table Part | test: Str            | headers: Str                   | words: Str {
  subject      | "header"             | `"subject"`                    | "big,SALE,big sale,"
  from         | "header"             | `"From"`                       | "ann,ann@x,x>,big,"
  either       | "header"             | `["from", "Subject"]`          | "big,ann@x,sale"
  address      | "address"            | `"from"`                       | "ann@x,bob@y,cy@x,ann,@x,"
  whole        | "address :all"       | `"from"`                       | "ann@x,x"
  localpart    | "address :localpart" | `"from"`                       | "ann,Bob,ann@x,x,"
  domain       | "address :domain"    | `"from"`                       | "x,Y,y.x,ann@x,ann,"
  list_id      | "header"             | `"List-Id"`                    | "dev,OPS,e,"
  mixed        | "header"             | `["list-id", "subject", "CC"]` | "dev,big,ann,"
  to           | "address"            | `"to"`                         | "ann@x,bob@y,ann,bob,@x,"
  to_or_cc     | "address"            | `["To", "cc"]`                 | "ann@x,bob@y,cy@x,ann,"
  to_localpart | "address :localpart" | `["cc", "to"]`                 | "ann,Bob,x,"
  cc_domain    | "address :domain"    | `["from", "cc"]`               | "x,Y,ann@x,"
}

fn Part.values(self, mail: Mail) -> List<Text> {
  match self {
    :subject => mail.subjects
    :from => mail.from_headers()
    :either => mail.from_headers() + mail.subjects
    :address | :whole => mail.authors.map(author => author.address())
    :localpart => mail.authors.map(author => author.user)
    :domain => mail.authors.map(author => author.domain)
    :list_id => mail.list_ids
    :mixed => mail.list_ids
      + mail.subjects
      + mail.recipients.filter(line => line.header == "Cc").map(line => line.text())
    :to => mail.named_in("To").map(person => person.address())
    :to_or_cc => (mail.named_in("To") + mail.named_in("Cc")).map(person => person.address())
    :to_localpart => (mail.named_in("To") + mail.named_in("Cc")).map(person => person.user)
    :cc_domain => (mail.authors + mail.named_in("Cc")).map(person => person.domain)
  }
}

// A match type, and what goes around a word to make the key.
pub table Form | tag: Str    | before: Str | after: Str | is_translatable: Bool {
  plain        | ""          | ""          | ""         | true
  exact        | ":is"       | ""          | ""         | true
  substring    | ":contains" | ""          | ""         | true
  no_star      | ":matches"  | ""          | ""         | true
  first_star   | ":matches"  | "*"         | ""         | true
  last_star    | ":matches"  | ""          | "*"        | true
  both_stars   | ":matches"  | "*"         | "*"        | true
  inner_star   | ":matches"  | "a*"        | "e"        | false
}

fn Form.key(self, word: Str) -> Text { "{@before}{word}{@after}" }

fn Form.accepts(self, word: Str, value: Str) -> Bool {
  key = @key(word).lower_ascii()
  match @tag {
    ":matches" => fits_stars(key, value)
    ":contains" => value.contains(key)
    else => value == key
  }
}

fn fits_stars(key: [u8], value: [u8]) -> Bool {
  first = key.first() else return value.is_empty()
  if first != '*' {
    return value.first() == first and fits_stars(key[1..], value[1..])
  }

  fits_stars(key[1..], value) or (not value.is_empty() and fits_stars(key, value[1..]))
}

pub type Test =
  | text(Part, Form, words: List<Text>)
  | exists(headers: List<Text>)
  | large
  | small
  | off
  | negation(Test)
  | both(Test, Test)
  | either(Test, Test)

pub fn Test.source(self) -> Text {
  match self {
    :text(part, form, words) => {
      keys = words.map(word => "\"{form.key(word)}\"").join(", ")
      "{part.test} {form.tag} {part.headers} {if words.size == 1 { keys } else { "[{keys}]" }}"
    }
    :exists(headers) => "exists [{headers.map(name => "\"{name}\"").join(", ")}]"
    :large => "size :over 100"
    :small => "size :under 100"
    :off => "false"
    :negation(inner) => "not {inner.source()}"
    :both(a, b) => "allof ({a.source()}, {b.source()})"
    :either(a, b) => "anyof ({a.source()}, {b.source()})"
  }
}

pub fn Test.passes(self, mail: Mail) -> Bool {
  match self {
    :text(part, form, words) =>
      part.values(mail).any(value => words.any(word => form.accepts(word, value)))
    :exists(headers) => headers.all(name => mail.has_header(name))
    :large => mail.size > 100
    :small => mail.size < 100
    :off => false
    :negation(inner) => not inner.passes(mail)
    :both(a, b) => a.passes(mail) and b.passes(mail)
    :either(a, b) => a.passes(mail) or b.passes(mail)
  }
}

// Returns none if the answer hangs on a test that the program can't translate.
fn Test.known_answer(self, mail: Mail) -> Bool? {
  match self {
    :text(_, form, _) if not form.is_translatable => none
    :text(_, _, _) | :exists(_) | :large | :small | :off => @passes(mail)
    :negation(inner) => not (try inner.known_answer(mail))
    :both(a, b) | :either(a, b) => match (self, a.known_answer(mail), b.known_answer(mail)) {
      (:both(_, _), some(false), _) | (:both(_, _), _, some(false)) => false
      (:either(_, _), some(true), _) | (:either(_, _), _, some(true)) => true
      (_, some(_), some(_)) => @passes(mail)
      else => none
    }
  }
}

// The program can't see what's in an included script, so those steps all look alike to it.
pub table Step   | source: Str                    | effect: Str                | cancels_default: Bool | stores: Bool {
  keep           | "keep"                         | "keep"                     | true                  | true
  file           | `fileinto "A"`                 | `move to "A"`              | true                  | true
  redirect       | `redirect "r@z.example"`       | `forward to "r@z.example"` | true                  | false
  send_copy      | `redirect :copy "c@z.example"` | `forward to "c@z.example"` | false                 | false
  flag           | `addflag "f"`                  | `flag "f"`                 | false                 | false
  discard        | "discard"                      | ""                         | true                  | false
  vacation       | `vacation "Away"`              | "reply"                    | false                 | false
  file_copy      | `fileinto :copy "B"`           | `move to "B"`              | false                 | true
  unflag         | `removeflag "x F"`             | ""                         | false                 | false
  unflag_other   | `removeflag "g"`               | ""                         | false                 | false
  set_flags      | `setflag "g"`                  | `flag "g"`                 | false                 | false
  keep_flagged   | `keep :flags "g"`              | "keep"                     | true                  | true
  drop_subject   | `deleteheader "subject"`       | ""                         | false                 | false
  add_subject    | `addheader "Subject" "big"`    | ""                         | false                 | false
  include_unflag | `include "more"`               | ""                         | false                 | false
  include_empty  | `include "more"`               | ""                         | false                 | false
  include_keep   | `include "more"`               | "keep"                     | true                  | true
  include_stop   | `include "more"`               | ""                         | false                 | false
  include_both   | `include "more"`               | "keep"                     | true                  | true
  include_edit   | `include "more"`               | ""                         | false                 | false
  include_error  | `include "more"`               | ""                         | false                 | false
  reject         | `reject "No"`                  | "bounce"                   | true                  | false
  vendor_edit    | `filter "retitle"`             | ""                         | false                 | false
  error          | `error "Oops"`                 | ""                         | false                 | false
  bad_redirect   | `redirect "nobody"`            | ""                         | false                 | false
}

fn Step.stops(self) -> Bool { self is :include_stop | :include_both | :reject }

fn Step.forwards(self) -> Bool { self is :redirect | :send_copy }

// Whether it takes off the flag that the step `flag` adds.
fn Step.unflags(self) -> Bool {
  self is :unflag | :set_flags | :keep_flagged | :include_unflag
}

pub fn Step.is_translatable(self) -> Bool {
  self is :keep | :file | :redirect | :send_copy | :flag | :discard
}

pub data Branch { test: Test, block: List<Statement> }

pub type Statement =
  | step(Step, line: Int)
  | stop
  | choice(List<Branch>, otherwise: List<Statement>?)

pub data Run {
  mail: Mail,
  steps: List<(Step, Int)> = [],    // Each step that ran and wasn't undone, with its line.
  history: List<(Step, Int)> = [],  // The same, with those that were undone.
  has_doubt: Bool = false,          // Whether something that the program can't translate had a say.
  has_bare_copy: Bool = false,      // Whether a copy was stored while the flag was off.
}

pub fn Run.new(script: [Statement], mail: Mail) -> Run {
  var run = Run { mail }
  _ = run.interpret(script)
  run
}

fn Run.has_run(self, is_wanted: fn(Step) -> Bool) -> Bool {
  @steps.any(((step, _)) => is_wanted(step))
}

fn Run.is_error(self, step: Step) -> Bool {
  match step {
    :vacation => @has_run(earlier => earlier is :vacation)
    :reject => @has_run(earlier => earlier.forwards())
    else => step is :error | :include_error | :bad_redirect
  }
}

// Returns whether the script stopped.
fn Run.interpret(edit self, block: [Statement]) -> Bool {
  for statement in block {
    match statement {
      // The flag can't reach that copy, so a filter that adds it would be wrong.
      :step(:flag, _) if @has_bare_copy => @has_doubt = true
      // The service drops all but the copies that it has stored, and doesn't delete the mail.
      :step(step, _) if @is_error(step) => {
        is_stored = @has_run(earlier => earlier.stores)
        @steps.retain(((earlier, _)) => earlier.stores or (is_stored and earlier is :flag))
        @has_doubt = true
        return true
      }
      :step(step, line) => {
        if step.unflags() { @steps.retain(((earlier, _)) => earlier is not :flag) }
        if step.stores and not @has_run(earlier => earlier is :flag) { @has_bare_copy = true }
        @steps.push((step, line))
        @history.push((step, line))
        if not step.is_translatable() { @has_doubt = true }
        if step is :drop_subject | :include_edit { @mail.subjects.clear() }
        if step is :add_subject | :vendor_edit { @mail.subjects.push("big") }
        if step.stops() { return true }
      }
      :stop => return true
      :choice(branches, otherwise) => {
        at = @choose(branches)
        if @interpret(branches.get(at)?.block else otherwise else []) { return true }
      }
    }
  }

  false
}

// Returns the position of the first branch whose test passes, or else the number of branches.
fn Run.choose(edit self, branches: [Branch]) -> Size {
  for at, branch in branches {
    if branch.test.known_answer(@mail) is none { @has_doubt = true }
    if branch.test.passes(@mail) { return at }
  }

  branches.size
}

pub fn Run.actions(self) -> Set<Text> { @actions_from((_, _) => true) }

// What happens to the mail in the end because of some of the steps, each given with its line.
pub fn Run.actions_from(self, is_wanted: fn(Step, Int) -> Bool) -> Set<Text> {
  is_stored = @has_run(step => step.stores)
  var actions = Set<Text>()
  for (step, line) in @steps {
    if not is_wanted(step, line) { continue }
    if not step.effect.is_empty() { actions.add(step.effect) }
    if step.cancels_default and not is_stored { actions.add("delete") }
  }

  actions
}
