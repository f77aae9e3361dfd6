// Reads a Sieve script as a flat list of rules. Each branch of an `if` is a rule, and so is each
// other run of commands. Two passes then add what depends on other rules: editors.stet marks those
// that follow a change to the message, and replies.stet analyzes which `vacation`s may fail.
import scan
import ./condition { Condition, all_of, everything, nothing }
import ./editors { Branch, Step, mark_editors }
import ./message { Scope }
import ./old_rules { Rule }
import ./replies { mark_second_replies }
import ./sieve_commands { add_command, editing_test, refuses_block }
import ./sieve_conditions { condition_of }
import ./sieve_syntax { Call, Command, parse_script }

type Misplaced { offset: Size, message: Text }

// `lacking` names the headers that the new service won't have, in lower case.
pub fn parse_rules(
  script: Str,
  lacking: Set<Text> = Set(),
  scope: Scope = :any_message,
) -> List<Rule> {
  commands = parse_script(script)
  var reader = Reader { lacking }
  steps = reader.read_block(commands, Rule { condition: everything }) catch e {
    fail scan.new(script).error_at(e.offset, e.message)
  }

  var rules = take reader.rules
  mark_editors(edit rules, steps)
  mark_second_replies(edit rules, scope)
  rules
}

type Reader { lacking: Set<Text>, rules: List<Rule> = [] }

// Returns the rule's position.
fn Reader.add(edit self, take rule: Rule) -> Size {
  @rules.push(rule)
  @rules.size - 1
}

// `enclosing` is an empty rule that applies wherever these commands are reached.
fn Reader.read_block(edit self, commands: [Command], enclosing: Rule) -> List<Step> {
  var steps = List<Step>(), rest = commands
  while not rest.is_empty() {
    if is_branch(rest[0].call) {
      chain = leading_chain(rest)
      steps.push(:choice(@read_chain(chain, enclosing)))
      rest = rest[chain.size..]
    } else {
      run = leading_run(rest)
      rule = with_commands(copy enclosing, run)
      if run.first_where(command => command.call.name != "require") is some(first) {
        steps.push(:rule(@add(Rule { ..rule, line: first.call.line })))
      }

      rest = rest[run.size..]
    }
  }

  steps
}

fn Reader.read_chain(edit self, chain: [Command], enclosing: Rule) -> List<Branch> {
  if chain[0].call.name != "if" { fail misplaced(chain[0].call, "has no `if` before it") }
  var branches = List<Branch>(), earlier_branches = copy enclosing.earlier_branches
  for Command { call, block } in chain {
    condition = all_of([copy enclosing.condition, branch_condition(call, @lacking)])
    branch = Rule { line: call.line, condition, earlier_branches: copy earlier_branches }
    commands = block else fail misplaced(call, "needs a block")

    // A test that changes the message runs even if its branch isn't taken, so it's a rule of its
    // own.
    test_at = if editing_test(call.tests) is some(test) {
      @add(Rule { ..branch, condition: enclosing.condition, unsupported: [test] })
    } else {
      none
    }

    // The branch's own rule has the commands that its block starts with, if there are any.
    opening = leading_run(commands)
    at = @add(with_commands(branch, opening))
    steps = [Step.rule(at)] + @read_block(commands[opening.size..], branch)
    branches.push(Branch { editing_test: test_at, is_off: condition == nothing, block: steps })
    earlier_branches.add(at)
  }

  branches
}

fn is_branch(call: Call) -> Bool { call.name is "if" | "elsif" | "else" }

// The first branch, with each `elsif` and any `else` that follows it.
fn leading_chain(commands: [Command]) -> [Command] {
  for at in 1..commands.size {
    goes_on = commands[at - 1].call.name != "else" and commands[at].call.name is "elsif" | "else"
    if not goes_on { return commands[..at] }
  }

  commands
}

// The commands before the first branch, as far as the first `stop`.
fn leading_run(commands: [Command]) -> [Command] {
  for at, command in commands {
    if is_branch(command.call) { return commands[..at] }
    if command.call.name == "stop" { return commands[..at + 1] }
  }

  commands
}

fn with_commands(take rule: Rule, run: [Command]) -> Rule {
  for Command { call, block } in run {
    // The grammar would take the `stop` in `discard stop;` for a test.
    if not call.tests.is_empty() { fail misplaced(call, "needs a `;` after it") }
    if block is not none and refuses_block(call) { fail misplaced(call, "takes no block") }
    if call.name != "require" { add_command(edit rule, call) }
  }

  rule
}

fn misplaced(call: Call, complaint: Str) -> Misplaced {
  Misplaced { offset: call.offset, message: "`{call.name}` {complaint}" }
}

fn branch_condition(call: Call, lacking: Set<Text>) -> Condition {
  match (call.name[..], call.arguments[..], call.tests[..]) {
    ("else", [], []) => everything
    ("else", _, _) => fail misplaced(call, "takes no test")
    (_, [], [test]) => condition_of(test, lacking)
    else => fail misplaced(call, "needs one test")
  }
}
