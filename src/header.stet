// The names of mail headers, and which parts of each the new service can test.
import ./message { Field, Part }

// Returns the name in lower case, or none if RFC 5322 doesn't allow it.
pub fn header_name(spelling: Str) -> Text? {
  is_valid = not spelling.is_empty() and spelling.bytes.all(c => c is '!'..='~' and c != ':')
  if is_valid { spelling.lower_ascii() } else { none }
}

// Returns none if the name is invalid, or the new service finds no addresses in that header.
pub fn field_of(spelling: Str, part: Part) -> Field? {
  name = try header_name(spelling)
  match (name[..], part) {
    ("from", :whole) => :from
    ("from", :address) => :sender
    ("from", :user) => :user
    ("from", :domain) => :domain
    ("subject", :whole) => :subject
    else => if part is :whole or has_addresses(name) { :other(name, part) } else { none }
  }
}

fn has_addresses(name: Str) -> Bool {
  name is "to" | "cc" | "bcc" | "sender" | "reply-to" | "resent-from" | "resent-to"
    or name is "delivered-to" | "x-original-to"
}
