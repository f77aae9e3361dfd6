// What a mail rule can see of a message.

pub type Field =
  | from    // The whole From header, with any display name.
  | sender  // An address in the From header.
  | user    // The part of such an address before the @.
  | domain  // The part after it.
  | subject
  | other(header: Text, part: Part)  // The name is in lower case, and isn't From or Subject.

pub fn Field.header(self) -> Str {
  match self {
    :from | :sender | :user | :domain => "from"
    :subject => "subject"
    :other(header, _) => header
  }
}

// A header's whole text, an address in it, or what's before or after that address's @.
pub type Part = whole | address | user | domain

// Something that an untranslatable command may or may not do. An error may do all of these.
pub type Surprise = save | stop | unflag(Text) | cancel_forward

// A field may have no value or several, as in a message with no subject or two authors. Values have
// their ASCII letters in lower case.
pub data Message {
  values: List<(Field, Text)> = [],
  size: Size = 0,
  // The ids of the unknown tests that this message passes. Nothing can work these out for a real
  // message. They're here so that a claim about every message covers whatever those tests answer.
  passes: List<Int> = [],
  // In the same way, what untranslatable commands do to it, each with its rule's position.
  surprises: List<(Int, Surprise)> = [],
}

// Whether there's at most one sender and one subject. Other headers may have any number of values.
pub spec fn Message.is_single(self) -> Bool {
  every a in @values {
    every b in @values { a.0 is :other(_, _) or a.0 != b.0 or a.1 == b.1 }
  }
}

// Whether two messages differ only in what can't be read from a sample.
pub spec fn Message.looks_like(self, other: Message) -> Bool {
  @values == other.values and @size == other.size
}

// Whether two messages are the same, apart from what this header says or whether it's there.
pub spec fn Message.differs_only_in(self, header: Text, other: Message) -> Bool {
  @size == other.size and @passes == other.passes and every value in @values + other.values {
    value.0.header() == header or (@values.has(value) and other.values.has(value))
  }
}

// The messages that a conversion has to be right for.
pub type Scope = any_message | one_sender

pub spec fn Scope.covers(self, message: Message) -> Bool {
  self is :any_message or message.is_single()
}
