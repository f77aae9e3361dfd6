// Ways to match one piece of text, and what a match of one pattern says about another.

pub table Kind | words: Str {
  exact        | "is"
  prefix       | "starts with"
  suffix       | "ends with"
  substring    | "contains"
}

pub data Pattern { kind: Kind, text: Text }

pub fn Pattern.accepts(self, value: Str) -> Bool {
  match @kind {
    :exact => value == @text
    :prefix => value.starts_with(@text)
    :suffix => value.ends_with(@text)
    :substring => value.contains(@text)
  }
}

// Returns true only if `other` accepts every text that this pattern does.
pub fn Pattern.implies(self, other: Pattern) -> Bool {
  claim every value: Text {
    if result and @accepts(value) { other.accepts(value) }
  }

  (@kind is :exact or other.kind is :substring or @kind == other.kind) and other.accepts(@text)
}

// Returns true only if no text is accepted by both patterns.
pub fn Pattern.excludes(self, other: Pattern) -> Bool {
  claim every value: Text {
    if result { not (@accepts(value) and other.accepts(value)) }
  }

  match (@kind, other.kind) {
    (:exact, _) => not other.accepts(@text)
    (_, :exact) => not @accepts(other.text)
    (:prefix, :prefix) | (:suffix, :suffix) => not @accepts(other.text) and not other.accepts(@text)
    else => false
  }
}
