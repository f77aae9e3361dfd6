// Turns Sieve's commands into actions, and says what's assumed of those that can't be translated.
import json
import smtp
import ./filter { Action }
import ./old_rules { Flags, Rule, Unsupported }
import ./sieve_syntax { Call }

// What's assumed of a command that can't be translated, and whether a block after it is a mistake.
table Kind | saves: Bool | replies: Bool | is_unfamiliar: Bool | edits: Bool | refuses_block: Bool {
  harmless | false       | false         | false               | false       | true
  saving   | true        | false         | false               | false       | true
  replying | false       | true          | false               | false       | true
  fallible | false       | false         | true                | false       | true
  ending   | false       | false         | true                | false       | false
  unknown  | false       | false         | true                | true        | false
}

fn kind_of(call: Call) -> Kind {
  match call.name {
    "discard" | "notify" | "addflag" | "setflag" | "removeflag" | "set" | "require" => :harmless
    "keep" | "fileinto" => :saving
    "vacation" => :replying
    "redirect" => :fallible  // One that isn't known to be good may end the script in an error.
    "reject" | "ereject" | "error" | "return" | "stop" => :ending
    else => :unknown
  }
}

pub fn refuses_block(call: Call) -> Bool { kind_of(call).refuses_block }

pub fn add_command(edit rule: Rule, call: Call) {
  if call.name == "stop" and call.arguments.is_empty() {
    rule.stops = true
  } else if actions_of(call) is some(actions) {
    for action in actions { _ = rule.actions.push_unique(action) }
  } else {
    rule.unsupported.push(
      assumed(kind_of(call), "the command `{spelled(call)}`", removed_flags(call))
    )
  }
}

// Returns the first test, at any depth, that changes the message as it runs. It counts as an
// unknown command.
pub fn editing_test(tests: [Call]) -> Unsupported? {
  for test in tests {
    if test.name is "convert" | "filter" {
      return assumed(:unknown, "the test `{test.name}`, which may change the message", :any_flag)
    }

    if editing_test(test.tests) is some(inner) { return inner }
  }

  none
}

fn assumed(kind: Kind, description: Str, removes: Flags) -> Unsupported {
  command = Unsupported {
    description,
    removes,
    saves: kind.saves,
    replies: kind.replies,
    edits: kind.edits,
  }

  if kind.is_unfamiliar { command.as_unfamiliar() } else { command }
}

// The flags that a message may lose to a familiar command, if they were added before it.
fn removed_flags(call: Call) -> Flags {
  match (call.name[..], call.arguments[..]) {
    ("removeflag", [:strings(lists)]) if not call.uses_variables() =>
      :named(lists.flat_map(list => list.words().map(name => name.lower_ascii())))
    ("removeflag" | "setflag", _) => :any_flag
    // These store the message with their own flags, in place of those added so far.
    ("keep" | "fileinto", arguments) if arguments.has(:tag("flags")) => :any_flag
    else => :named([])
  }
}

fn actions_of(call: Call) -> List<Action>? {
  if call.uses_variables() { return none }
  match (call.name[..], call.arguments[..]) {
    ("keep", []) => [:keep]
    ("discard", []) => [:delete]
    ("fileinto", [:strings([folder])] | [:tag("create"), :strings([folder])]) => [:move(folder)]
    ("redirect", [:tag("copy"), :strings([address])]) => [try forward_to(address)]
    // Without `:copy`, a redirect cancels the default delivery just as `discard` does.
    ("redirect", [:strings([address])]) => [try forward_to(address), :delete]
    ("addflag", [:strings(lists)]) =>
      lists.flat_map(list => list.words().map(name => Action.flag(name)))
    else => none
  }
}

fn forward_to(address: Str) -> Action? {
  if smtp.Address.parse(address) is none { none } else { :forward(address) }
}

// Names a command with its tags. One that can usually be translated gets its target too.
fn spelled(call: Call) -> Text {
  var text = copy call.name
  for argument in call.arguments {
    if argument is :tag(tag) { text.add(" :{tag}") }
  }

  if call.name is "fileinto" | "redirect" | "addflag"
      and call.arguments.last() is some(:strings([target])) {
    text.add(" {json.quote(target)}")
  }

  text
}
