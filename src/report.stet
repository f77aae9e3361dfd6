// The two results of a conversion: the file of new filters, and a report on every rule.
import json
import ./advice { one_sender_would_help }
import ./filter { add_filter_headers, filters_test }
import ./message { Scope }
import ./notation { filter_text }
import ./old_rules { Rule }
import ./outcome { Gaps, Outcome, Problem, Spared }
import ./service { Service }
import ./split { Limits }

pub fn rule_name(rules: [Rule], at: Size) -> Text { "rule {at + 1} (line {rules[at].line})" }

pub fn filter_file(rules: [Rule], outcomes: [Outcome], scope: Scope) -> Text {
  var text = "# These filters may run in any order.\n"
  if scope is :one_sender {
    text.add("# They assume that no message has two senders or subjects.\n")
  }

  for at, outcome in outcomes {
    if outcome.is_left_out() { text.add("\n# Left out: {rule_name(rules, at)}\n") }
    for index, filter in outcome.filters {
      text.add("\n# From {rule_name(rules, at)}")
      if outcome.filters.size > 1 { text.add(", part {index + 1} of {outcome.filters.size}") }
      text.add("\n{filter_text(filter)}")
    }
  }

  text
}

pub fn conversion_report(
  rules: [Rule],
  outcomes: [Outcome],
  service: Service,
  scope: Scope,
) -> Text {
  var text = ""
  for at, outcome in outcomes {
    status = match outcome.verdict {
      :converted => converted_status(rules[at], outcome)
      :in_part(gaps) =>
        "{converted_status(rules[at], outcome)}; IN PART: {explain_gaps(gaps, rules, at)}"
      :untranslatable(problem) => "UNTRANSLATABLE: {explain(problem, rules, service.limits)}"
      :held_back(blocker) if blocker > at =>
        "HELD BACK: {rule_name(rules, blocker)} may forward what it deletes"
      :held_back(blocker) => "HELD BACK: it depends on {rule_name(rules, blocker)}"
    }

    text.add("{rule_name(rules, at)}: {status}\n")
  }

  text.add(summary(outcomes))
  headers = needed_headers(outcomes)
  if not headers.is_empty() {
    text.add("The filters need these headers: {headers.join(", ")}.\n")
  }

  if scope is :any_message and one_sender_would_help(rules, outcomes, service) {
    text.add("If the new service refuses mail with two senders or subjects, try --one-sender.\n")
  }

  text
}

fn summary(outcomes: [Outcome]) -> Text {
  converted = outcomes.count(outcome => outcome.is_converted()).with_commas()
  partial = outcomes.count(outcome => outcome.verdict is :in_part(_))
  in_part = if partial == 0 { "" } else { ", and {partial.with_commas()} in part," }
  filters = outcomes.sum(outcome => outcome.filters.size).with_noun("filter", "filters")
  "Converted {converted} of {outcomes.size.with_noun("rule", "rules")}{in_part} into {filters}.\n"
}

// Returns the headers that the filters test, apart from From and Subject, once each and sorted.
pub fn needed_headers(outcomes: [Outcome]) -> List<Text> {
  claim every header: Text {
    result.has(header) == (header is not "from" | "subject" and is_tested(outcomes, header))
  }

  var headers = Set<Text>()
  for done, outcome in outcomes {
    invariant every header: Text { headers.has(header) == is_tested(outcomes[..done], header) }

    add_filter_headers(outcome.filters, edit headers)
  }

  headers.keys().filter(header => header is not "from" | "subject").sorted()
}

spec fn is_tested(outcomes: [Outcome], header: Text) -> Bool {
  any outcome in outcomes { filters_test(outcome.filters, header) }
}

fn converted_status(rule: Rule, outcome: Outcome) -> Text {
  if rule.actions.is_empty() { return "needs no filter, since it has no actions of its own" }
  status = if outcome.filters.is_empty() and outcome.is_converted() {
    "needs no filter, since it never has any effect"
  } else {
    outcome.filters.size.with_noun("filter", "filters")
  }

  match outcome.interceptors.map(earlier => "{earlier + 1}") {
    [] => status
    [only] => "{status}; rule {only} can intercept it"
    several => "{status}; rules {several.join(", ")} can intercept it"
  }
}

fn explain_gaps(gaps: Gaps, rules: [Rule], at: Size) -> Text {
  var reasons = List<Text>()
  if gaps.saver is some(saver) { reasons.push(explain_late_flag(saver, rules, at)) }
  if gaps.spared is some(spared) { reasons.push(explain_spared(spared, rules)) }
  if not gaps.addresses.is_empty() {
    reasons.push("it forwards to {gaps.addresses.map(address => json.quote(address)).join(", ")}")
  }

  reasons.join("; ")
}

fn explain_late_flag(saver: Size, rules: [Rule], at: Size) -> Text {
  if saver == at { return "it adds a flag after storing the message" }
  "it adds a flag after {rule_name(rules, saver)} may store the message"
}

fn explain_spared(spared: Spared, rules: [Rule]) -> Text {
  match spared {
    :with_own_forward => "its delete is dropped with its forward"
    :forwarded_by(first) => "its delete skips mail that {rule_name(rules, first)} may forward"
    :all_mail(forwarder) => "its delete is dropped, since no filter can skip just the mail that"
      + " {rule_name(rules, forwarder)} may forward"
  }
}

fn explain(problem: Problem, rules: [Rule], limits: Limits) -> Text {
  match problem {
    :unknown_test(test) => "it needs {test.description} on line {test.line}"
    :unsupported(command) => "it needs {command.description}"
    :undone(later) => "an untranslatable command in {rule_name(rules, later)} may undo it"
    :too_long(:indivisible(length)) =>
      "a condition of {length} characters can't be split to fit --max-length {limits.max_length}"
    :too_long(:too_many_parts) => "splitting its condition went past --max-parts {limits.max_parts}"
  }
}
