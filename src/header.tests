test "a name is printable ASCII with no space or colon" {
  expect header_name("X-Spam_Flag!~") == "x-spam_flag!~"
  expect header_name(each("", "To:", " to", "a b", "a\tb", "é", "a\u{7f}")) is none
}

test "only the listed headers have addresses" {
  part = each(Part.address, Part.user, Part.domain)
  for name in "To Cc Bcc Sender Reply-To Resent-From Resent-To Delivered-To X-Original-To".words() {
    expect field_of(name, part) == :other(name.lower_ascii(), part)
  }

  for name in ["Subject", "Resent-Cc", "Return-Path", "X-Owner"] {
    expect field_of(name, part) is none
  }
}
