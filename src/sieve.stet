// Reads a Sieve script as a flat list of rules. Each branch of an `if` is a rule, and so is each
// other run of commands. Once all are read, replies.stet analyzes them to mark each `vacation` that
// may fail.
import scan
import ./condition { Condition, all_of, everything, nothing }
import ./message { Scope }
import ./old_rules { Rule }
import ./replies { mark_second_replies }
import ./sieve_commands { add_command, editing_test, refuses_block }
import ./sieve_conditions { condition_of }
import ./sieve_syntax { Call, Command, parse_script }

type Misplaced { offset: Size, message: Text }

// `lacking` names the headers that the new service won't have, in lower case.
pub fn parse_rules(
  script: Str,
  lacking: Set<Text> = Set(),
  scope: Scope = :any_message,
) -> List<Rule> {
  var rules = List<Rule>()
  commands = parse_script(script)
  top = Rule { condition: everything }
  _ = add_commands(edit rules, commands, top, lacking, has_open_rule: false) catch e {
    fail scan.new(script).error_at(e.offset, e.message)
  }

  mark_second_replies(edit rules, scope)
  rules
}

// `enclosing` is an empty rule that applies wherever these commands are reached. If a rule is open,
// it's the last in the list, and the first commands are added to it. Returns the rules that may
// have changed a message that gets to the end of these commands.
fn add_commands(
  edit rules: List<Rule>,
  commands: [Command],
  enclosing: Rule,
  lacking: Set<Text>,
  has_open_rule: Bool,
) -> Set<Int> {
  var is_open = has_open_rule, editors = copy enclosing.editors
  var chain = List<Int>()         // The branches so far of an `if` that may go on.
  var chain_editors = Set<Int>()  // The editors of a message that has taken none of them.
  for Command { call, block } in commands {
    if call.name is "if" | "elsif" | "else" {
      if call.name == "if" {
        chain.clear()
        chain_editors = editors
      } else if chain.is_empty() {
        fail misplaced(call, "has no `if` before it")
      }

      var branch = Rule {
        line: call.line,
        condition: all_of([copy enclosing.condition, branch_condition(call, lacking)]),
        earlier_branches: Set.of(chain).union(enclosing.earlier_branches),
      }

      // Such a test runs even if its branch isn't taken, so it's a rule of its own.
      if editing_test(call.tests) is some(test) {
        chain_editors.add(rules.size)
        editors.add(rules.size)
        rules.push(Rule { ..branch, condition: enclosing.condition, unsupported: [test] })
      }

      // No change to a message can take it into a branch that's switched off.
      is_off = branch.condition == nothing
      if not is_off { branch.editors = chain_editors }
      if call.name == "else" { chain.clear() } else { chain.push(rules.size) }
      rules.push(branch)
      inner = block else fail misplaced(call, "needs a block")
      branch_editors = add_commands(edit rules, inner, branch, lacking, has_open_rule: true)
      if not is_off { editors.add_all(branch_editors) }
      is_open = false
      continue
    }

    // The grammar would take the `stop` in `discard stop;` for a test.
    if not call.tests.is_empty() { fail misplaced(call, "needs a `;` after it") }
    if block is not none and refuses_block(call) { fail misplaced(call, "takes no block") }
    chain.clear()
    if call.name == "require" { continue }
    if not is_open { rules.push(Rule { ..enclosing, line: call.line, editors }) }
    add_command(edit rules[rules.size - 1], call)
    if rules[rules.size - 1].may_edit() { editors.add(rules.size - 1) }
    if rules[rules.size - 1].stops { editors.clear() }
    is_open = call.name != "stop"
  }

  editors
}

fn misplaced(call: Call, complaint: Str) -> Misplaced {
  Misplaced { offset: call.offset, message: "`{call.name}` {complaint}" }
}

fn branch_condition(call: Call, lacking: Set<Text>) -> Condition {
  match (call.name[..], call.arguments[..], call.tests[..]) {
    ("else", [], []) => everything
    ("else", _, _) => fail misplaced(call, "takes no test")
    (_, [], [test]) => condition_of(test, lacking)
    else => fail misplaced(call, "needs one test")
  }
}
