// Finds each rule's editors, which are the rules that may have changed a message by the time that
// it gets there. It follows every path through the script, since a changed message may pass any
// test.
import ./old_rules { Rule }

// The shape of a script, which its flat list of rules has lost. A rule is given by its position.
pub type Step = rule(Size) | choice(List<Branch>)

pub data Branch {
  editing_test: Size?,  // The rule that stands for its test, if that may change the message.
  is_off: Bool,         // It's under `if false`, so not even a changed message can take it.
  block: List<Step>,
}

pub fn mark_editors(edit rules: List<Rule>, script: [Step]) {
  _ = follow_block(edit rules, script, Set())
}

// Takes the editors of a message that enters the block, and returns those of one that leaves it.
fn follow_block(edit rules: List<Rule>, block: [Step], take editors: Set<Int>) -> Set<Int> {
  for step in block {
    match step {
      :rule(at) => {
        rules[at].editors = editors
        if rules[at].may_edit() { editors.add(at) }
        if rules[at].stops { editors.clear() }
      }
      :choice(branches) => editors = follow_choice(edit rules, branches, editors)
    }
  }

  editors
}

// A message meets each test up to that of the branch that it takes, and no other branch's block.
fn follow_choice(edit rules: List<Rule>, branches: [Branch], take editors: Set<Int>) -> Set<Int> {
  var leaving = copy editors
  for branch in branches {
    if branch.editing_test is some(at) {
      editors.add(at)
      leaving.add(at)
    }

    if not branch.is_off {
      leaving.add_all(follow_block(edit rules, branch.block, editors))
    }
  }

  leaving
}
