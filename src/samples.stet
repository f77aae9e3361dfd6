// Reads what the rules can test from a real message.
import extra/mime
import ./header { field_of }
import ./message { Field, Message, Part }

// Returns none if the bytes don't begin with a mail header. Only the named headers are kept, since
// real mail has dozens, and every check looks at every value.
pub fn parse_message(bytes: [u8], names: Set<Text>) -> Message? {
  headers = mime.Headers.parse(bytes)
  fields = headers.fields()
  if fields.is_empty() { return none }

  values = fields
    .filter(field => names.has(field.name.lower_ascii()))
    .flat_map(field => header_values(field.name, field.unfolded_value()))
  Message { values, size: size_as_sent(bytes) }
}

fn header_values(name: Str, value: [u8]) -> List<(Field, Text)> {
  var parts: List<(Part, Text)> = [(:whole, mime.decode_header_text(value))]
  if field_of(name, :address) is not none {
    for mailbox in mime.parse_mailboxes_lossy(value) {
      parts.push((:address, mailbox.address))
      if mailbox.address.cut_last('@') is (user, some(domain)) {
        parts.push((:user, user))
        parts.push((:domain, domain))
      }
    }
  }

  parts.filter_map(((part, text)) => (try field_of(name, part), text.lower_ascii()))
}

// Sieve counts each line ending as CR LF, even if the message is stored with just LF.
fn size_as_sent(bytes: [u8]) -> Size {
  var size = bytes.size
  for at, byte in bytes {
    if byte == '\n' and (at == 0 or bytes[at - 1] != '\r') { size += 1 }
  }

  size
}
