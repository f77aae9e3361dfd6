// A single question about a message, with the answer that a condition wants.
import ./message { Field, Message, Scope }
import ./pattern { Pattern }

// A test that the new service lacks. Each use has its own id, since even two that are spelled alike
// may answer differently.
pub data Unknown { id: Int, line: Int, description: Text }

pub type Test = text(Field, Pattern) | exists(header: Text) | size_over(Size) | unknown(Unknown)

pub data Check { test: Test, wanted: Bool = true }

pub fn Check.holds(self, message: Message) -> Bool {
  answer = match @test {
    :text(field, pattern) =>
      message.values.any(value => value.0 == field and pattern.accepts(value.1))
    :exists(header) => message.values.any(value => value.0.header() == header)
    :size_over(limit) => message.size > limit
    :unknown(unknown) => message.passes.has(unknown.id)
  }

  answer == @wanted
}

// Returns the header that the new service has to read for this check.
pub fn Check.header(self) -> Str? {
  match @test {
    :text(field, _) => field.header()
    :exists(header) => header
    :size_over(_) | :unknown(_) => none
  }
}

// Returns true only if no message in the scope meets both checks.
pub fn Check.excludes(self, other: Check, scope: Scope) -> Bool {
  claim every message: Message {
    if result and scope.covers(message) { not (@holds(message) and other.holds(message)) }
  }

  match (@wanted, other.wanted) {
    (true, true) => scope is :one_sender and need_two_values(@test, other.test)
    (true, false) => implies(@test, other.test)
    (false, true) => implies(other.test, @test)
    (false, false) => false
  }
}

fn implies(first: Test, second: Test) -> Bool {
  match first {
    :text(field, a) => match second {
      :text(other_field, b) => field == other_field and a.implies(b)
      :exists(header) => field.header() == header
      else => false
    }
    :exists(a) => second is :exists(b) and a == b
    :size_over(a) => second is :size_over(b) and a >= b
    :unknown(a) => second is :unknown(b) and a.id == b.id
  }
}

// Whether a message could only pass both tests by having two senders or two subjects.
fn need_two_values(first: Test, second: Test) -> Bool {
  first is :text(field, a)
    and second is :text(other_field, b)
    and field is not :other(_, _)
    and field == other_field
    and a.excludes(b)
}
