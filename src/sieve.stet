// Reads a Sieve script as a flat list of rules. Each branch of an `if` is a rule, and so is each
// other run of commands.
import json
import scan
import smtp
import ./analysis { Analysis }
import ./condition { Condition, all_of, everything, nothing }
import ./filter { Action }
import ./message { Scope }
import ./old_rules { Flags, Rule, Unsupported }
import ./sieve_conditions { condition_of }
import ./sieve_syntax { Call, Command, parse_script }

type Misplaced { offset: Size, message: Text }

// `lacking` names the headers that the new service won't have, in lower case.
pub fn parse_rules(
  script: Str,
  lacking: Set<Text> = Set(),
  scope: Scope = :any_message,
) -> List<Rule> {
  var rules = List<Rule>()
  commands = parse_script(script)
  top = Rule { condition: everything }
  _ = add_commands(edit rules, commands, top, lacking, has_open_rule: false) catch e {
    fail scan.new(script).error_at(e.offset, e.message)
  }

  mark_second_replies(edit rules, scope)
  rules
}

// A `vacation` ends the script in an error if it isn't the message's first.
fn mark_second_replies(edit rules: List<Rule>, scope: Scope) {
  if rules.sum(rule => rule.unsupported.count(command => command.replies)) < 2 { return }
  analysis = Analysis(rules, scope)
  var repliers = List<Size>()
  for at in 0..rules.size {
    if not rules[at].unsupported.any(command => command.replies) { continue }
    var has_replied = repliers.any(earlier => analysis.may_overlap_past_all_stops(earlier, at))
    for edit command in rules[at].unsupported {
      if not command.replies { continue }
      if has_replied {
        command = Unsupported { ..command, removes: :any_flag, is_unfamiliar: true }
      }

      has_replied = true
    }

    repliers.push(at)
  }
}

// `enclosing` is an empty rule that applies wherever these commands are reached. If a rule is open,
// it's the last in the list, and the first commands are added to it. Returns the rules that may
// have changed a message that gets to the end of these commands.
fn add_commands(
  edit rules: List<Rule>,
  commands: [Command],
  enclosing: Rule,
  lacking: Set<Text>,
  has_open_rule: Bool,
) -> Set<Int> {
  var is_open = has_open_rule, editors = copy enclosing.editors
  var chain = List<Int>()         // The branches so far of an `if` that may go on.
  var chain_editors = Set<Int>()  // The editors of a message that has taken none of them.
  for Command { call, block } in commands {
    if call.name is "if" | "elsif" | "else" {
      if call.name == "if" {
        chain.clear()
        chain_editors = editors
      } else if chain.is_empty() {
        fail misplaced(call, "has no `if` before it")
      }

      var branch = Rule {
        line: call.line,
        condition: all_of([copy enclosing.condition, branch_condition(call, lacking)]),
        earlier_branches: Set.of(chain).union(enclosing.earlier_branches),
      }

      if editing_test(call.tests) is some(name) {
        chain_editors.add(rules.size)
        editors.add(rules.size)
        rules.push(editing_rule(name, branch, enclosing.condition))
      }

      // No change to a message can take it into a branch that's switched off.
      is_off = branch.condition == nothing
      if not is_off { branch.editors = chain_editors }
      if call.name == "else" { chain.clear() } else { chain.push(rules.size) }
      rules.push(branch)
      inner = block else fail misplaced(call, "needs a block")
      branch_editors = add_commands(edit rules, inner, branch, lacking, has_open_rule: true)
      if not is_off { editors.add_all(branch_editors) }
      is_open = false
      continue
    }

    // The grammar would take the `stop` in `discard stop;` for a test.
    if not call.tests.is_empty() { fail misplaced(call, "needs a `;` after it") }
    if block is not none and is_self_contained(call.name) { fail misplaced(call, "takes no block") }
    chain.clear()
    if call.name == "require" { continue }
    if not is_open { rules.push(Rule { ..enclosing, line: call.line, editors }) }
    add_command(edit rules[rules.size - 1], call)
    if not is_self_contained(call.name) and not is_ending(call.name) { editors.add(rules.size - 1) }
    if rules[rules.size - 1].stops { editors.clear() }
    is_open = call.name != "stop"
  }

  editors
}

// Returns the name of the first test, at any depth, that changes the message as it runs.
fn editing_test(tests: [Call]) -> Text? {
  for test in tests {
    if test.name is "convert" | "filter" { return test.name }
    if editing_test(test.tests) is some(name) { return name }
  }

  none
}

// Such a test runs even if its branch isn't taken, so it's a rule of its own, before the branch.
fn editing_rule(name: Str, branch: Rule, reached: Condition) -> Rule {
  test = Unsupported {
    description: "the test `{name}`, which may change the message",
    removes: :any_flag,
    is_unfamiliar: true,
  }

  Rule { ..branch, condition: reached, unsupported: [test] }
}

fn misplaced(call: Call, complaint: Str) -> Misplaced {
  Misplaced { offset: call.offset, message: "`{call.name}` {complaint}" }
}

fn branch_condition(call: Call, lacking: Set<Text>) -> Condition {
  match (call.name[..], call.arguments[..], call.tests[..]) {
    ("else", [], []) => everything
    ("else", _, _) => fail misplaced(call, "takes no test")
    (_, [], [test]) => condition_of(test, lacking)
    else => fail misplaced(call, "needs one test")
  }
}

fn add_command(edit rule: Rule, call: Call) {
  if call.name == "stop" and call.arguments.is_empty() {
    rule.stops = true
  } else if actions_of(call) is some(actions) {
    for action in actions { _ = rule.actions.push_unique(action) }
  } else {
    // A `redirect` that isn't known to be good may end the script in an error.
    is_unfamiliar = call.name == "redirect" or not is_self_contained(call.name)
    rule.unsupported.push(Unsupported {
      description: "the command `{spelled(call)}`",
      saves: call.name is "keep" | "fileinto",
      removes: if is_unfamiliar { :any_flag } else { removed_flags(call) },
      replies: call.name == "vacation",
      is_unfamiliar,
    })
  }
}

// Whether a command leaves the message as it is, and only ends the run if it's an error.
fn is_self_contained(name: Str) -> Bool {
  name is "keep" | "fileinto" | "redirect" | "discard" | "vacation" | "notify"
    or name is "addflag" | "setflag" | "removeflag" | "set" | "require"
}

// Whether a command may end the run, but is known to leave the message as it is.
fn is_ending(name: Str) -> Bool { name is "reject" | "ereject" | "error" | "return" | "stop" }

// The flags that a message may lose to a familiar command, if they were added before it.
fn removed_flags(call: Call) -> Flags {
  match (call.name[..], call.arguments[..]) {
    ("removeflag", [:strings(lists)]) if not call.uses_variables() =>
      :named(lists.flat_map(list => list.words().map(name => name.lower_ascii())))
    ("removeflag" | "setflag", _) => :any_flag
    // These store the message with their own flags, in place of those added so far.
    ("keep" | "fileinto", arguments) if arguments.has(:tag("flags")) => :any_flag
    else => :named([])
  }
}

fn actions_of(call: Call) -> List<Action>? {
  if call.uses_variables() { return none }
  match (call.name[..], call.arguments[..]) {
    ("keep", []) => [:keep]
    ("discard", []) => [:delete]
    ("fileinto", [:strings([folder])] | [:tag("create"), :strings([folder])]) => [:move(folder)]
    ("redirect", [:tag("copy"), :strings([address])]) => [try forward_to(address)]
    // Without `:copy`, a redirect cancels the default delivery just as `discard` does.
    ("redirect", [:strings([address])]) => [try forward_to(address), :delete]
    ("addflag", [:strings(lists)]) =>
      lists.flat_map(list => list.words().map(name => Action.flag(name)))
    else => none
  }
}

fn forward_to(address: Str) -> Action? {
  if smtp.Address.parse(address) is none { none } else { :forward(address) }
}

// Names a command with its tags. One that can usually be translated gets its target too.
fn spelled(call: Call) -> Text {
  var text = copy call.name
  for argument in call.arguments {
    if argument is :tag(tag) { text.add(" :{tag}") }
  }

  if call.name is "fileinto" | "redirect" | "addflag"
      and call.arguments.last() is some(:strings([target])) {
    text.add(" {json.quote(target)}")
  }

  text
}
