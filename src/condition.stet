// Conditions on a message, built from checks with "and" and "or". Only checks are ever negated.
import ./check { Check, Unknown }
import ./message { Message, Scope }

pub type Condition = check(Check) | all(List<Condition>) | either(List<Condition>)

pub const everything: Condition = :all([])
pub const nothing: Condition = :either([])

// What a condition means, for claims.
pub spec fn Condition.holds(self, message: Message) -> Bool {
  match self {
    :check(check) => check.holds(message)
    :all(parts) => every part in parts { part.holds(message) }
    :either(parts) => any part in parts { part.holds(message) }
  }
}

pub spec fn all_hold(parts: [Condition], message: Message) -> Bool {
  every part in parts { part.holds(message) }
}

pub fn Condition.matches(self, message: Message) -> Bool {
  claim result == @holds(message)

  match self {
    :check(check) => check.holds(message)
    :all(parts) => parts.all(part => part.matches(message))
    :either(parts) => parts.any(part => part.matches(message))
  }
}

// Like `matches`, but returns none if the known tests don't settle the answer.
pub fn Condition.known_answer(self, message: Message) -> Bool? {
  claim every real: Message {
    if result is some(answer) and real.looks_like(message) { @holds(real) == answer }
  }

  claim result is not none or @has_unknown()

  match self {
    :check(check) => if check.test is :unknown(_) { none } else { check.holds(message) }
    :all(parts) | :either(parts) => {
      decisive = self is :either(_)
      answers = parts.map(part => part.known_answer(message))
      if answers.has(decisive) { decisive } else if answers.has(none) { none } else { not decisive }
    }
  }
}

pub fn Condition.negated(self) -> Condition {
  claim every message: Message { result.holds(message) != @holds(message) }

  match self {
    :check(check) => :check(Check { ..check, wanted: not check.wanted })
    :all(parts) => :either(parts.map(part => part.negated()))
    :either(parts) => :all(parts.map(part => part.negated()))
  }
}

// Joins conditions with "and", without nesting one "and" in another or making a group of one.
pub fn all_of(parts: [Condition]) -> Condition {
  claim every message: Message {
    result.holds(message) == every part in parts { part.holds(message) }
  }

  var joined = List<Condition>()
  for part in parts {
    match part {
      :all(inner) => joined.extend(inner)
      :either([]) => return nothing
      else => joined.push(part)
    }
  }

  if joined.size == 1 { joined.remove(0) } else { :all(joined) }
}

// Joins conditions with "or", in the same way.
pub fn any_of(parts: [Condition]) -> Condition {
  claim every message: Message {
    result.holds(message) == any part in parts { part.holds(message) }
  }

  var joined = List<Condition>()
  for part in parts {
    match part {
      :either(inner) => joined.extend(inner)
      :all([]) => return everything
      else => joined.push(part)
    }
  }

  if joined.size == 1 { joined.remove(0) } else { :either(joined) }
}

// Returns true only if no message in the scope meets both conditions. It may miss a conflict that
// takes a search to find, which costs a needless exclusion but never a wrong one.
pub fn Condition.excludes(self, other: Condition, scope: Scope) -> Bool {
  claim every message: Message {
    if result and scope.covers(message) { not (@holds(message) and other.holds(message)) }
  }

  if self is :check(a) and other is :check(b) { return a.excludes(b, scope) }
  refutes(self, other, scope) or refutes(other, self, scope)
}

// Takes `goal` apart before it picks one part of an "and" in `fact`, so that each alternative in
// the goal can be refuted by a different part.
fn refutes(fact: Condition, goal: Condition, scope: Scope) -> Bool {
  claim every message: Message {
    if result and scope.covers(message) { not (fact.holds(message) and goal.holds(message)) }
  }

  match (fact, goal) {
    (:either(parts), _) => parts.all(part => refutes(part, goal, scope))
    (_, :either(parts)) => parts.all(part => refutes(fact, part, scope))
    (_, :all(parts)) => parts.any(part => refutes(fact, part, scope))
    (:all(parts), _) => parts.any(part => refutes(part, goal, scope))
    (:check(a), :check(b)) => a.excludes(b, scope)
  }
}

pub spec fn Condition.has_unknown(self) -> Bool {
  match self {
    :check(check) => check.test is :unknown(_)
    :all(parts) | :either(parts) => any part in parts { part.has_unknown() }
  }
}

// Returns the first test in the condition that the new service lacks.
pub fn Condition.first_unknown(self) -> Unknown? {
  claim (result is not none) == @has_unknown()

  match self {
    :check(check) => if check.test is :unknown(unknown) { unknown } else { none }
    :all(parts) | :either(parts) => {
      for part in parts {
        if part.first_unknown() is some(unknown) { return unknown }
      }

      none
    }
  }
}

pub spec fn Condition.tests(self, header: Text) -> Bool {
  match self {
    :check(check) => check.header() == header
    :all(parts) | :either(parts) => any part in parts { part.tests(header) }
  }
}

// A condition's answer never hangs on a header that `tests` leaves out.
pub proof fn ignores_untested(condition: Condition, header: Text, first: Message, second: Message) {
  require not condition.tests(header) and first.differs_only_in(header, second)
  claim condition.holds(first) == condition.holds(second)

  if condition is :all(parts) | :either(parts) {
    prove every part in parts { part.holds(first) == part.holds(second) } by {
      ignores_untested(part, header, first, second)
    }
  }
}

// Adds each header that the condition tests.
pub fn Condition.add_headers(self, edit headers: Set<Text>) {
  claim every header: Text {
    headers.has(header) == ((old headers).has(header) or @tests(header))
  }

  match self {
    :check(check) => if check.header() is some(header) { headers.add(header) }
    :all(parts) | :either(parts) => for part in parts { part.add_headers(edit headers) }
  }
}
