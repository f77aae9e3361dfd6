import ./examples { about, body_test, in_body, over, sent_by }

test "joining flattens groups and folds constants" {
  (a, b, c) = (about("a"), about("b"), about("c"))
  expect all_of([all_of([a, b]), everything, c]) == :all([a, b, c])
  expect any_of([a, any_of([b, c])]) == :either([a, b, c])
  expect any_of([nothing, a]) == a
  expect all_of([a, nothing]) == nothing
  expect any_of([a, everything]) == everything
}

test "conflicts are found inside groups, from either side" {
  large_sale = all_of([about("sale"), over(100)])
  other_mail = all_of([sent_by("ann@x"), large_sale.negated()])
  expect large_sale.excludes(other_mail, :any_message)
  expect other_mail.excludes(large_sale, :any_message)
  expect not large_sale.excludes(over(200).negated(), :any_message)

  friends = any_of([sent_by("ann@x"), sent_by("bob@y")])
  expect friends.excludes(sent_by("cy@x"), :one_sender)
  expect not friends.excludes(sent_by("bob@y"), :one_sender)
}

test "an unknown test is found at any depth" {
  expect all_of([over(1), any_of([about("a"), in_body.negated()])]).first_unknown() == body_test
  expect all_of([over(1), about("a")]).first_unknown() is none
}

test "an unknown test only leaves the answer open if it matters" {
  (small, large) = (Message { size: 1 }, Message { size: 2 })
  expect all_of([in_body, over(1)]).known_answer(small) == false
  expect all_of([in_body, over(1)]).known_answer(large) is none
  expect any_of([in_body, over(1)]).known_answer(small) is none
  expect any_of([in_body, over(1)]).known_answer(large) == true
}
