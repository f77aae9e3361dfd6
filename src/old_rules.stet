// The old service's rules, which run in order and can stop the ones after them.
import ./condition { Condition }
import ./filter { Action }
import ./message { Message }

// Named flags are in lower case.
pub type Flags = named(List<Text>) | any_flag

// A command that the new service lacks.
pub data Unsupported {
  description: Text,
  saves: Bool = false,
  removes: Flags = :named([]),  // The flags that it may take off the message.
  replies: Bool = false,        // It's a `vacation`, which may only run once.
  is_unfamiliar: Bool = false,  // Like `include`, it may or may not save, stop or end in an error.
  edits: Bool = false,          // It may change the message that later rules test.
}

// An error drops what the script has asked for, so an unfamiliar command may take off any flag too.
pub fn Unsupported.as_unfamiliar(self) -> Unsupported {
  Unsupported { ..self, removes: :any_flag, is_unfamiliar: true }
}

fn Unsupported.may_remove(self, flag: Str) -> Bool {
  match @removes {
    :named(names) => names.has(flag.lower_ascii())
    :any_flag => true
  }
}

pub data Rule {
  line: Int = 1,
  condition: Condition,
  // For an `elsif` or an `else`, the positions of the rules whose conditions have to be false.
  earlier_branches: Set<Int> = Set(),
  // The positions of the rules that may have changed a message by the time that it gets here.
  editors: Set<Int> = Set(),
  actions: List<Action> = [],  // In the script's order.
  unsupported: List<Unsupported> = [],
  stops: Bool = false,
}

pub fn Rule.is_unfamiliar(self) -> Bool { @unsupported.any(command => command.is_unfamiliar) }
pub fn Rule.may_edit(self) -> Bool { @unsupported.any(command => command.edits) }

// Whether this rule is sure to put the message in the inbox or a folder. An unfamiliar command
// might stop it first.
pub fn Rule.saves(self) -> Bool {
  has_save = @actions.any(action => action.saves()) or @unsupported.any(command => command.saves)
  has_save and not @is_unfamiliar()
}

// The actions that come before the first `keep` or `fileinto`.
fn Rule.first_actions(self) -> [Action] {
  @actions[..@actions.find_where(action => action.saves()) else @actions.size]
}

// Whether this rule is sure to add a flag before it stores any copy of the message.
pub fn Rule.adds_first(self, flag: Action) -> Bool {
  @unsupported.is_empty() and @first_actions().has(flag)
}

pub fn Rule.may_save(self) -> Bool { @saves() or @is_unfamiliar() }

pub fn Rule.forwards(self) -> Bool { @actions.any(action => action is :forward(_)) }

pub fn Rule.forward_addresses(self) -> List<Text> {
  claim every address: Text { result.has(address) == @actions.has(:forward(address)) }

  @actions.filter_map(action => if action is :forward(address) { copy address } else { none })
}

pub fn Rule.may_stop(self) -> Bool { @stops or @is_unfamiliar() }

pub fn Rule.may_remove(self, action: Action) -> Bool {
  action is :flag(name) and @unsupported.any(command => command.may_remove(name))
}

// Whether this rule's untranslatable commands may take back something that an earlier rule did.
pub fn Rule.may_undo(self, earlier: Rule) -> Bool {
  if @unsupported.is_empty() { return false }
  earlier.actions.any(action => match action {
    :delete => @is_unfamiliar() and not earlier.saves()
    :forward(_) => @is_unfamiliar()
    else => @may_remove(action)
  })
}

// Whether the rule at this position saves this message, if it runs.
pub fn does_save(rules: [Rule], at: Int, message: Message) -> Bool {
  rule = rules.get(at) else return false
  rule.saves() or (rule.is_unfamiliar() and message.surprises.has((at, :save)))
}

pub fn does_stop(rules: [Rule], at: Int, message: Message) -> Bool {
  rule = rules.get(at) else return false
  rule.stops or (rule.is_unfamiliar() and message.surprises.has((at, :stop)))
}

fn does_remove(rules: [Rule], at: Int, message: Message, action: Action) -> Bool {
  rule = rules.get(at) else return false
  match action {
    :flag(name) => rule.may_remove(action) and message.surprises.has((at, :unflag(name)))
    :forward(_) => rule.is_unfamiliar() and message.surprises.has((at, :cancel_forward))
    else => false
  }
}

// Whether the rule at this position runs unless an earlier one has stopped.
pub spec fn applies(rules: [Rule], at: Int, message: Message) -> Bool {
  0 <= at < rules.size and rules[at].condition.holds(message) and every earlier in 0..at {
    not (rules[at].earlier_branches.has(earlier) and rules[earlier].condition.holds(message))
  }
}

// Whether no rule before this position stops.
pub spec fn reaches(rules: [Rule], at: Int, message: Message) -> Bool {
  every earlier in 0..at {
    not (applies(rules, earlier, message) and does_stop(rules, earlier, message))
  }
}

pub spec fn runs(rules: [Rule], at: Int, message: Message) -> Bool {
  applies(rules, at, message) and reaches(rules, at, message)
}

// If any rule before this position would stop, then the first of them runs.
pub proof fn first_stop_runs(rules: [Rule], at: Int, message: Message) {
  claim reaches(rules, at, message) or any earlier in 0..at {
    runs(rules, earlier, message) and does_stop(rules, earlier, message)
  }

  if at > 0 { first_stop_runs(rules, at - 1, message) }
}

// Whether the rule runs, unless an unfamiliar command ends the run first.
pub spec fn may_run(rules: [Rule], at: Int, message: Message) -> Bool {
  applies(rules, at, message) and every earlier in 0..at {
    not (rules[earlier].stops and applies(rules, earlier, message))
  }
}

pub spec fn is_saved(rules: [Rule], message: Message) -> Bool {
  any at in 0..rules.size { does_save(rules, at, message) and runs(rules, at, message) }
}

pub spec fn is_forwarded(rules: [Rule], message: Message) -> Bool {
  any at in 0..rules.size { rules[at].forwards() and runs(rules, at, message) }
}

// Whether a rule in this range takes a flag off again, or cancels a forward.
spec fn is_removed(rules: [Rule], from: Int, to: Int, message: Message, action: Action) -> Bool {
  any at in from..to {
    runs(rules, at, message) and does_remove(rules, at, message, action)
  }
}

// Sieve's `discard` only cancels the default delivery. So it deletes nothing if any rule, before or
// after it, saves the message.
pub spec fn rule_does(rules: [Rule], at: Int, message: Message, action: Action) -> Bool {
  runs(rules, at, message)
    and rules[at].actions.has(action)
    and not (action is :delete and is_saved(rules, message))
    and not is_removed(rules, at, rules.size, message, action)
}

// Whether the old service does this action to this message.
pub spec fn rules_do(rules: [Rule], message: Message, action: Action) -> Bool {
  any at in 0..rules.size { rule_does(rules, at, message, action) }
}

// Whether a rule before this position has asked for this action, and none of them has removed it.
spec fn is_pending(rules: [Rule], at: Int, message: Message, action: Action) -> Bool {
  any done in 0..at {
    runs(rules, done, message)
      and rules[done].actions.has(action)
      and not is_removed(rules, done, at, message, action)
  }
}

// Whether this rule may store a copy that lacks a flag. A copy gets only the flags added before it.
spec fn saves_without(rules: [Rule], at: Int, message: Message, flag: Action) -> Bool {
  runs(rules, at, message)
    and does_save(rules, at, message)
    and not rules[at].adds_first(flag)
    and (rules[at].may_remove(flag) or not is_pending(rules, at, message, flag))
}

// Whether this rule adds a flag too late for a stored copy. No filter can do the same, and
// `rule_does` doesn't describe it.
spec fn flags_late(rules: [Rule], at: Int, message: Message) -> Bool {
  runs(rules, at, message) and any flag in rules[at].actions {
    flag is :flag(_) and any saver in 0..at + 1 { saves_without(rules, saver, message, flag) }
  }
}

// Whether this action is a flag that some stored copy of the message lacks.
pub spec fn is_stored_without(rules: [Rule], message: Message, action: Action) -> Bool {
  action is :flag(_) and any at in 0..rules.size { saves_without(rules, at, message, action) }
}

// Whether this rule stores a copy without having added this flag itself.
pub spec fn stores_first(rules: [Rule], at: Int, message: Message, action: Action) -> Bool {
  action is :flag(_)
    and runs(rules, at, message)
    and does_save(rules, at, message)
    and not rules[at].adds_first(action)
}

// Whether a copy is stored before this rule gets to add this flag. If that copy has the flag all
// the same, it's a third rule's doing.
pub spec fn is_late(rules: [Rule], at: Int, message: Message, action: Action) -> Bool {
  any saver in 0..at + 1 { stores_first(rules, saver, message, action) }
}

pub spec fn does_in_time(rules: [Rule], at: Int, message: Message, action: Action) -> Bool {
  rule_does(rules, at, message, action) and not is_late(rules, at, message, action)
}

// If no stored copy lacks a flag, then the first rule to add it was in time.
pub proof fn first_is_in_time(rules: [Rule], end: Int, message: Message, action: Action) {
  require 0 <= end <= rules.size and not is_stored_without(rules, message, action)
  require every rule in rules { rule.unsupported.size == 0 }
  claim if any at in 0..end { rule_does(rules, at, message, action) } {
    any at in 0..end { does_in_time(rules, at, message, action) }
  }

  if end > 0 { first_is_in_time(rules, end - 1, message, action) }
}

pub fn run_rules(rules: [Rule], message: Message) -> Set<Action> {
  claim every action: Action { result.has(action) == rules_do(rules, message, action) }

  var actions = Set<Action>(), was_saved = false
  for at, rule in rules {
    invariant reaches(rules, at, message)
    invariant was_saved == any done in 0..at {
      does_save(rules, done, message) and runs(rules, done, message)
    }

    invariant every action: Action {
      actions.has(action) == is_pending(rules, at, message, action)
    }

    if not rule.condition.matches(message) or is_skipped(rules, at, message) { continue }
    actions.extend(rule.actions)
    actions.retain(action => not does_remove(rules, at, message, action))
    if does_save(rules, at, message) { was_saved = true }
    prove every action: Action {
      actions.has(action) == is_pending(rules, at + 1, message, action)
    }

    if does_stop(rules, at, message) {
      // No later rule runs, so what's pending now is final.
      prove every later in at + 1..rules.size { not runs(rules, later, message) }
      prove every action: Action {
        is_pending(rules, rules.size, message, action) == is_pending(rules, at + 1, message, action)
      }

      break
    }
  }

  prove was_saved == is_saved(rules, message)
  prove every action: Action {
    actions.has(action) == is_pending(rules, rules.size, message, action)
  }

  if was_saved { _ = actions.swap_remove(:delete) }
  actions
}

// Returns the position of the first rule whose effect on a real message can't be worked out,
// because of an unknown test or command, or a flag that comes too late. If there is one,
// `run_rules` may not say what really happens.
pub fn first_doubt(rules: [Rule], message: Message) -> Size? {
  // If there's no doubt, no untranslatable command runs, and no unknown test decides anything.
  claim every real: Message {
    every at in 0..rules.size {
      if result is none and real.looks_like(message) { runs_alike(rules, at, message, real) }
    }
  }

  // Nor does any flag come too late.
  claim every at in 0..rules.size {
    if result is none { not flags_late(rules, at, message) }
  }

  claim if result is some(at) { at < rules.size and reaches(rules, at, message) }

  var first_actions = Set<Action>(), was_saved = false  // What's done before any copy is stored.
  for at, rule in rules {
    invariant every done in 0..at { not flags_late(rules, done, message) }
    invariant was_saved == any done in 0..at {
      does_save(rules, done, message) and runs(rules, done, message)
    }

    invariant every flag: Action {
      if flag is :flag(_) and first_actions.has(flag) {
        is_pending(rules, at, message, flag)
          and every done in 0..at { not saves_without(rules, done, message, flag) }
      }
    }

    invariant every real: Message {
      if real.looks_like(message) {
        reaches(rules, at, real) and every done in 0..at { runs_alike(rules, done, message, real) }
      }
    }

    answer = known_to_apply(rules, at, message)
    if answer == false { continue }
    if answer is none or not rule.unsupported.is_empty() { return at }
    if not was_saved { first_actions.extend(rule.first_actions()) }
    if rule.actions.any(action => action is :flag(_) and not first_actions.has(action)) {
      return at
    }

    if rule.saves() { was_saved = true }
    if rule.stops { break }
  }

  none
}

spec fn runs_alike(rules: [Rule], at: Int, sample: Message, real: Message) -> Bool {
  runs(rules, at, real) == runs(rules, at, sample)
    and if runs(rules, at, real) { rules[at].unsupported.size == 0 }
}

// Returns none if the known tests don't settle whether the rule applies.
fn known_to_apply(rules: [Rule], at: Size, message: Message) -> Bool? {
  require at < rules.size
  claim every real: Message {
    if result is some(answer) and real.looks_like(message) { applies(rules, at, real) == answer }
  }

  var answer = rules[at].condition.known_answer(message)
  if answer == false { return false }
  for earlier in 0..at {
    if not rules[at].earlier_branches.has(earlier) { continue }
    is_taken = rules[earlier].condition.known_answer(message)
    if is_taken == true { return false }
    if is_taken is none { answer = none }
  }

  answer
}

// Whether the message takes an earlier branch of an `if` that this rule is in.
fn is_skipped(rules: [Rule], at: Size, message: Message) -> Bool {
  any earlier in 0..at {
    rules[at].earlier_branches.has(earlier) and rules[earlier].condition.matches(message)
  }
}
