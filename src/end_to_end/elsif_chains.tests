// Rules beside a long `elsif` chain.
import server/scenarios
import ../main { report_on, with_tool }

with scenarios

// An `if` that has a branch for each of so many topics.
fn topic_chain(count: Int, commands: fn(Int) -> Text) -> Text {
  List
    .filled_by(count, at => {
      opening = if at == 0 { "if" } else { "elsif" }
      "{opening} header :contains \"subject\" \"topic{at}x\" \{ {commands(at)} }\n"
    })
    .join("")
}

// The line of a rule that has one filter, in a script that has one rule on each line but the first.
fn one_filter(rule: Int, interceptors: [Int]) -> Text {
  line = "rule {rule} (line {rule + 1}): 1 filter"
  if interceptors.is_empty() { return line }
  noun = if interceptors.size == 1 { "rule" } else { "rules" }
  "{line}; {noun} {interceptors.map(other => "{other}").join(", ")} can intercept it"
}

fn numbers(from: Int, to: Int) -> List<Int> { List.filled_by(max(to - from, 0), at => from + at) }

test "a delete before a long elsif chain is one filter" {
  spam = "require \"fileinto\";\n" + `if header "x-spam-flag" "yes" { discard; }`
  chain =
    topic_chain(18, at => if at % 5 == 0 { "discard; stop;" } else { "fileinto \"f{at}\"; stop;" })
  with_tool(() => {
    report = report_on("{spam}\n{chain}")
    expect report[..19] == numbers(1, 20).map(rule => one_filter(rule, numbers(2, rule)))
    expect report[19..] == [
      "Converted 19 of 19 rules into 19 filters.",
      "The filters need these headers: x-spam-flag.",
    ]
  })
}

test "each rule after a chain in which only some branches stop is one filter" {
  script = "require \"fileinto\";\n"
    + topic_chain(20, at => "fileinto \"f{at}\";{if at % 5 == 0 { "" } else { " stop;" }}")
    + "if size :over 1M \{ fileinto \"Big\"; stop; }\n"
    + `if address "from" "a@x.example" { fileinto "A"; }`
  stopping = numbers(1, 21).filter(rule => rule % 5 != 1)
  with_tool(() => {
    report = report_on(script)
    expect report[..20] == numbers(1, 21).map(rule => one_filter(rule, numbers(1, rule)))
    expect report[20..] == [
      one_filter(21, stopping),
      one_filter(22, stopping + [21]),
      "Converted 22 of 22 rules into 22 filters.",
    ]
  })
}
