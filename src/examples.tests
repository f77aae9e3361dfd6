// A small world of conditions and messages, in which generated rules often overlap.
import random
import ./check { Check, Unknown }
import ./condition { Condition, all_of, any_of }
import ./message { Field, Message, Scope }
import ./pattern { Kind, Pattern }

pub fn text_check(field: Field, kind: Kind, text: Str) -> Condition {
  :check(Check { test: :text(field, Pattern { kind, text }) })
}

pub fn sent_by(address: Str) -> Condition { text_check(:sender, :exact, address) }
pub fn about(word: Str) -> Condition { text_check(:subject, :substring, word) }

pub fn sent_to(header: Str, address: Str) -> Condition {
  text_check(:other(header, :address), :exact, address)
}

pub fn has_header(name: Str) -> Condition { :check(Check { test: :exists(name) }) }
pub fn over(size: Size) -> Condition { :check(Check { test: :size_over(size) }) }

pub const body_test = Unknown { id: 0, line: 1, description: "body" }
pub const in_body: Condition = :check(Check { test: :unknown(body_test) })

pub fn random_condition(edit rng: random.Rng, depth: Int) -> Condition {
  if depth == 0 or rng.below(3) == 0 {
    checks = [
      sent_by("ann@x"),
      sent_by("bob@y"),
      text_check(:sender, :suffix, "@x"),
      about("sale"),
      about("big"),
      text_check(:subject, :prefix, "big"),
      sent_to("to", "ann@x"),
      sent_to("to", "bob@y"),
      sent_to("cc", "ann@x"),
      sent_to("cc", "bob@y"),
      has_header("cc"),
      has_header("subject"),
      over(10),
      over(11),
    ]
    chosen = if rng.below(25) == 0 { in_body } else { checks[rng.below(checks.size)] }
    return if rng.below(4) == 0 { chosen.negated() } else { chosen }
  }

  parts = List.filled_by(2 + rng.below(2), _ => random_condition(edit rng, depth - 1))
  if rng.below(2) == 0 { all_of(parts) } else { any_of(parts) }
}

// Messages on both sides of each of those checks.
pub fn messages_in(scope: Scope) -> List<Message> {
  var senders: List<List<Text>> = [[], ["ann@x"], ["bob@y"], ["cy@x"]]
  var subjects: List<List<Text>> = [[], ["sale"], ["big"], ["so big"], ["big sale"], ["a big sale"]]
  if scope is :any_message {
    senders += [["ann@x", "bob@y"], ["bob@y", "cy@x"]]
    subjects.push(["sale", "big"])
  }

  (to, cc) = (Field.other("to", :address), Field.other("cc", :address))
  recipients: List<List<(Field, Text)>> = [
    [],
    [(to, "ann@x")],
    [(cc, "cy@x")],
    [(to, "ann@x"), (to, "bob@y")],
    [(to, "bob@y"), (cc, "ann@x")],
    [(cc, "bob@y")],
  ]

  var messages = List<Message>()
  for addresses in senders {
    for lines in subjects {
      own = addresses.map(text => (Field.sender, text)) + lines.map(text => (Field.subject, text))
      for others in recipients {
        for size in 10..=12 {
          messages.push(Message { values: own + others, size })
          messages.push(Message { values: own + others, size, passes: [body_test.id] })
        }
      }
    }
  }

  messages
}
