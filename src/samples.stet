// Reads what the rules can test from a real message.
import extra/mime
import ./message { Field, Message }

// Returns none if the bytes don't begin with a mail header.
pub fn parse_message(bytes: [u8]) -> Message? {
  headers = mime.Headers.parse(bytes)
  if headers.fields().is_empty() { return none }

  var values = List<(Field, Text)>()
  for subject in headers.get_all("subject") { values.push((:subject, header_text(subject))) }
  for from in headers.get_all("from") {
    values.push((:from, header_text(from)))
    for mailbox in mime.parse_mailboxes_lossy(from) {
      address = mailbox.address.lower_ascii()
      values.push((:sender, copy address))
      if address.cut_last('@') is (user, some(domain)) {
        values.push((:user, user))
        values.push((:domain, domain))
      }
    }
  }

  Message { values, size: size_as_sent(bytes) }
}

fn header_text(value: [u8]) -> Text { mime.decode_header_text(value).lower_ascii() }

// Sieve counts each line ending as CR LF, even if the message is stored with just LF.
fn size_as_sent(bytes: [u8]) -> Size {
  var size = bytes.size
  for at, byte in bytes {
    if byte == '\n' and (at == 0 or bytes[at - 1] != '\r') { size += 1 }
  }

  size
}
