import ./message { Part }

fn is_exactly(field: Field, text: Str) -> Check {
  Check { test: :text(field, Pattern { kind: :exact, text }) }
}

test "two senders exclude each other only if a message can't have both" {
  ann = is_exactly(:sender, "ann@a.example")
  bob = is_exactly(:sender, "bob@b.example")
  joint = Message { values: [(:sender, "ann@a.example"), (:sender, "bob@b.example")] }
  expect ann.holds(joint) and bob.holds(joint)
  expect not ann.excludes(bob, :any_message)
  expect ann.excludes(bob, :one_sender)
  expect not ann.excludes(is_exactly(:subject, "hello"), :one_sender)
}

test "two recipients never exclude each other" {
  field = Field.other("to", each(Part.all))
  expect not is_exactly(field, "a").excludes(is_exactly(field, "b"), :one_sender)
}

test "a header that matches exists" {
  (field, header) = each(
    (Field.other("to", :whole), "to"),
    (Field.other("to", :user), "to"),
    (Field.sender, "from"),
    (Field.subject, "subject"),
  )
  (matches, present) = (is_exactly(field, ""), Check { test: :exists(header) })
  expect present.holds(Message { values: [(field, "")] }) and not present.holds(Message {})
  expect matches.excludes(Check { ..present, wanted: false }, :any_message)
  expect not present.excludes(Check { ..matches, wanted: false }, :any_message)
  expect not matches.excludes(Check { test: :exists("cc"), wanted: false }, :any_message)
}

test "a missing subject isn't an empty one" {
  expect not is_exactly(:subject, "").holds(Message {})
  expect is_exactly(:subject, "").holds(Message { values: [(:subject, "")] })
}

test "size checks exclude each other exactly when no size meets both" {
  a = Check { test: :size_over(each(0..3)), wanted: each(true, false) }
  b = Check { test: :size_over(each(0..3)), wanted: each(true, false) }
  messages = List.filled_by(5, size => Message { size })
  expect a.excludes(b, :any_message)
    == not messages.any(sample => a.holds(sample) and b.holds(sample))
}
