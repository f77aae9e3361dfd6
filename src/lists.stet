// Joins a condition's text tests into the lists that the new service accepts.
import ./check { Check }
import ./condition { Condition }
import ./message { Field, Message }
import ./pattern { Kind, Pattern }

// A test that passes if any field matches any text. Several fields are always the same part of
// different headers.
pub data ListCheck { fields: Set<Field>, kind: Kind, texts: Set<Text>, wanted: Bool }

// A condition as it's written. Each text test is a list, even if it has just one item.
pub type Joined = list(ListCheck) | check(Check) | all(List<Joined>) | either(List<Joined>)

spec fn ListCheck.passes(self, message: Message) -> Bool {
  any value in message.values {
    @fields.has(value.0) and any text in @texts { Pattern { kind: @kind, text }.accepts(value.1) }
  }
}

pub spec fn Joined.holds(self, message: Message) -> Bool {
  match self {
    :list(list) => list.passes(message) == list.wanted
    :check(check) => check.holds(message)
    :all(parts) => every part in parts { part.holds(message) }
    :either(parts) => any part in parts { part.holds(message) }
  }
}

pub fn join_lists(condition: Condition) -> Joined {
  claim every message: Message { result.holds(message) == condition.holds(message) }

  match condition {
    :check(Check { test: :text(field, Pattern { kind, text }), wanted }) =>
      :list(ListCheck { fields: Set.of([field]), kind, texts: Set.of([text]), wanted })
    :check(check) => :check(check)
    :all(parts) | :either(parts) => {
      is_either = condition is :either(_)
      inner = parts.map(join_lists)
      prove every message: Message {
        any_answers(inner, is_either, message) == (condition.holds(message) == is_either)
      }

      by_text = join_by(:text, inner, wanted: is_either)
      joined = join_by(:header, by_text, wanted: is_either)
      if joined is [only] { only } else if is_either { :either(joined) } else { :all(joined) }
    }
  }
}

type Difference = text | header

// Joins the lists that want this answer and have only this difference. Each takes the place of its
// first member.
fn join_by(difference: Difference, take parts: List<Joined>, wanted: Bool) -> List<Joined> {
  claim every message: Message {
    any_answers(result, wanted, message) == any_answers(old parts, wanted, message)
  }

  var joined = List<Joined>()
  for part in take parts {
    if part is :list(list) and list.wanted == wanted {
      add_list(edit joined, list, difference)
    } else {
      joined.push(part)
    }
  }

  joined
}

fn add_list(edit parts: List<Joined>, list: ListCheck, difference: Difference) {
  claim every message: Message {
    any_answers(parts, list.wanted, message)
      == (any_answers(old parts, list.wanted, message) or list.passes(message))
  }

  if parts.find_where(part => part is :list(other) and other.can_join(list, difference)) is some(at)
      and edit parts[at] is :list(first) {
    first.join(list)
  } else {
    parts.push(:list(list))
  }
}

// One true part settles an "or", and one false part an "and".
spec fn any_answers(parts: [Joined], answer: Bool, message: Message) -> Bool {
  any part in parts { part.holds(message) == answer }
}

fn ListCheck.can_join(self, other: ListCheck, difference: Difference) -> Bool {
  @wanted == other.wanted and @kind == other.kind and match difference {
    :text => @fields == other.fields
    :header => @texts == other.texts
      and @fields.key_at(0) is :other(_, part)
      and other.fields.key_at(0) is :other(_, other_part)
      and part == other_part
  }
}

fn ListCheck.join(edit self, other: ListCheck) {
  proved require @kind == other.kind and (@fields == other.fields or @texts == other.texts)
  claim @wanted == old @wanted
  claim every message: Message {
    @passes(message) == ((old self).passes(message) or other.passes(message))
  }

  @fields.add_all(other.fields)
  @texts.add_all(other.texts)
}
