// Decides whether the report should suggest --one-sender.
import ./analysis { Analysis }
import ./convert { translate }
import ./old_rules { Rule }
import ./outcome { Outcome }
import ./service { Service }

// Whether any rule that was too long would fit if each message had one sender and one subject.
pub fn one_sender_would_help(rules: [Rule], outcomes: [Outcome], service: Service) -> Bool {
  require outcomes.size == rules.size

  if not outcomes.any(outcome => outcome.is_too_long()) { return false }
  analysis = Analysis(rules, :one_sender)
  for at, outcome in outcomes {
    if not outcome.is_too_long() { continue }
    has_late_flag = not analysis.early_savers(at).is_empty()
    _ = translate(analysis, at, service, has_late_flag) catch _ { continue }
    return true
  }

  false
}
