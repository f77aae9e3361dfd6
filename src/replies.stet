// Finds each `vacation` that may follow another. A message only gets one reply, so the second ends
// the script in an error.
import ./analysis { Analysis }
import ./message { Scope }
import ./old_rules { Rule }

// Makes each such `vacation` unfamiliar. Whether a message can get to two of them depends on every
// test and `stop`, so this takes an analysis of all the rules.
pub fn mark_second_replies(edit rules: List<Rule>, scope: Scope) {
  if rules.sum(rule => rule.unsupported.count(command => command.replies)) < 2 { return }
  analysis = Analysis(rules, scope)
  var repliers = List<Size>()
  for at in 0..rules.size {
    if not rules[at].unsupported.any(command => command.replies) { continue }
    var has_replied = repliers.any(earlier => analysis.may_overlap_past_all_stops(earlier, at))
    for edit command in rules[at].unsupported {
      if not command.replies { continue }
      if has_replied { command = command.as_unfamiliar() }
      has_replied = true
    }

    repliers.push(at)
  }
}
