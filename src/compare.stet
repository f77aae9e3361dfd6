// Runs the old rules and the new filters on sample messages, and reports where they differ.
import printf
import ./filter { Action, Filter, add_filter_headers, filters_do, run_filters }
import ./message { Message }
import ./notation { action_text }
import ./old_rules { Rule, first_doubt, rules_do, run_rules }
import ./report { rule_name }

pub type Comparison {
  rules: List<Rule>,
  filters: List<Filter>,
  same: Size = 0,
  different: Size = 0,
  unknown: Size = 0,
}

pub fn Comparison.new(take rules: List<Rule>, take filters: List<Filter>) -> Comparison {
  Comparison { rules, filters }
}

// Returns the headers that either set tests. Nothing else in a sample's header matters.
pub fn Comparison.headers(self) -> Set<Text> {
  var headers = Set<Text>()
  for rule in @rules { rule.condition.add_headers(edit headers) }
  add_filter_headers(@filters, edit headers)
  headers
}

// Compares both sets on one message, and returns its line of the report.
pub fn Comparison.add(edit self, name: Str, message: Message) -> Text {
  // Each message is counted once.
  claim @same + @different + @unknown == old @same + old @different + old @unknown + 1

  // It's only called the same, or different, if that's so whatever can't be worked out.
  claim every real: Message {
    if real.looks_like(message) and @unknown == old @unknown {
      (@same > old @same) == every action: Action {
        rules_do(@rules, real, action) == filters_do(@filters, message, action)
      }
    }
  }

  (before, after) = (run_rules(@rules, message), run_filters(@filters, message))
  finding = if first_doubt(@rules, message) is some(at) {
    @unknown += 1
    "UNKNOWN: old: depends on {rule_name(@rules, at)}; new: {actions_text(after)}"
  } else if before == after {
    @same += 1
    "same: {actions_text(before)}"
  } else {
    @different += 1
    "DIFFERENT: old: {actions_text(before)}; new: {actions_text(after)}"
  }

  "{printf.replace_control_chars(name)}: {finding}\n"
}

pub fn Comparison.is_exact(self) -> Bool { @different == 0 and @unknown == 0 }

pub fn Comparison.summary(self) -> Text {
  "Messages: {@same} the same, {@different} different, {@unknown} unknown.\n"
}

fn actions_text(actions: Set<Action>) -> Text {
  if actions.is_empty() {
    "left alone"
  } else {
    actions.keys().map(action_text).sorted().join(", ")
  }
}
