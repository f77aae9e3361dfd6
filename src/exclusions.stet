// Works out which earlier rules can intercept each rule, and turns the order into conditions.
import ./condition { Condition, all_hold, all_of, any_of, everything, nothing }
import ./message { Message, Scope }
import ./old_rules { Rule, applies, does_save, flags_late, is_saved, reaches, runs }
import ./simplify { simplify }

// Whether one rule gets in the way of a later one for this message: by being an earlier branch of
// the same `if`, by changing the message, by stopping, or by saving what the later rule would
// delete.
pub spec fn intercepts(rules: [Rule], earlier: Int, at: Int, message: Message) -> Bool {
  if not (0 <= earlier < at < rules.size) { return false }
  (first, second) = (rules[earlier], rules[at])
  if second.earlier_branches.has(earlier) {
    return first.condition.holds(message) and second.condition.holds(message)
  }

  // A changed message may meet a condition that it didn't meet when it arrived.
  if first.may_edit() { return applies(rules, earlier, message) }

  applies(rules, earlier, message)
    and applies(rules, at, message)
    and (first.may_stop() or (first.saves() and second.actions.has(:delete)))
}

// Whether this rule would delete a message that an earlier one has forwarded, so that the forwarded
// copy may be the only one.
pub spec fn relies_on_forward(rules: [Rule], earlier: Int, at: Int, message: Message) -> Bool {
  runs(rules, earlier, message)
    and runs(rules, at, message)
    and rules[earlier].forwards()
    and rules[at].actions.has(:delete)
}

// Whether it takes an unfamiliar command to tell if this rule runs on this message.
pub spec fn follows_unfamiliar(rules: [Rule], at: Int, message: Message) -> Bool {
  applies(rules, at, message) and any earlier in 0..at {
    rules[earlier].is_unfamiliar() and applies(rules, earlier, message)
  }
}

// Whether this rule runs on this message, and so does a later one that may undo it.
pub spec fn may_be_undone(rules: [Rule], at: Int, message: Message) -> Bool {
  runs(rules, at, message) and any later in at + 1..rules.size {
    rules[later].may_undo(rules[at]) and runs(rules, later, message)
  }
}

// Whether no untranslatable command has a say in what this rule does to this message.
pub spec fn is_undisturbed(rules: [Rule], at: Int, message: Message) -> Bool {
  rules.get(at)?.unsupported.size == 0
    and not follows_unfamiliar(rules, at, message)
    and not may_be_undone(rules, at, message)
}

pub type Analysis {
  pub readonly rules: List<Rule>,
  pub readonly scope: Scope,
  applying: List<Condition>,  // Each rule's condition, with its earlier branches excluded.
}
  claim @applying.size == @rules.size
  claim every at in 0..@applying.size { says_when_applies(@applying[at], @rules, at, @scope) }

spec fn says_when_applies(condition: Condition, rules: [Rule], at: Int, scope: Scope) -> Bool {
  every message: Message {
    if scope.covers(message) { condition.holds(message) == applies(rules, at, message) }
  }
}

pub fn Analysis.new(rules: [Rule], scope: Scope) -> Analysis {
  claim identical(result.rules, rules) and result.scope == scope

  applying = List.filled_by(rules.size, at => applying_condition(rules, at, scope))
  Analysis { rules, scope, applying }
}

fn applying_condition(rules: [Rule], at: Size, scope: Scope) -> Condition {
  require at < rules.size
  claim says_when_applies(result, rules, at, scope)

  rule = rules[at]
  var parts: List<Condition> = [rule.condition]
  for earlier in 0..at {
    invariant every message: Message {
      if scope.covers(message) {
        all_hold(parts, message)
          == (rule.condition.holds(message) and every done in 0..earlier {
            not (rule.earlier_branches.has(done) and rules[done].condition.holds(message))
          })
      }
    }

    branch = rules[earlier].condition
    if rule.earlier_branches.has(earlier) and not branch.excludes(rule.condition, scope) {
      parts.push(branch.negated())
    }
  }

  simplify(all_of(parts), scope)
}

// Returns the positions of the earlier rules that may intercept this one.
pub fn Analysis.interceptors(self, at: Size) -> List<Size> {
  require at < @rules.size
  claim every earlier in result { earlier < at }
  claim every earlier in 0..at {
    every message: Message {
      if @scope.covers(message) and intercepts(@rules, earlier, at, message) { result.has(earlier) }
    }
  }

  rule = @rules[at]
  var found = List<Size>()
  for earlier in 0..at {
    other = @rules[earlier]
    may_intercept = if rule.earlier_branches.has(earlier) {
      not other.condition.excludes(rule.condition, @scope)
    } else if other.may_edit() {
      true
    } else {
      (other.may_stop() or (other.saves() and rule.actions.has(:delete)))
        and @may_overlap(earlier, at)
    }

    if may_intercept { found.push(earlier) }
  }

  found
}

// Returns the positions of the earlier rules that may forward what this one deletes.
pub fn Analysis.forwarders(self, at: Size) -> List<Size> {
  require at < @rules.size
  claim every earlier in result { earlier < at }
  claim every earlier in 0..at {
    every message: Message {
      if @scope.covers(message) and relies_on_forward(@rules, earlier, at, message) {
        result.has(earlier)
      }
    }
  }

  if not @rules[at].actions.has(:delete) { return [] }
  var found = List<Size>()
  for earlier in 0..at {
    if @rules[earlier].forwards() and @may_overlap(earlier, at) { found.push(earlier) }
  }

  found
}

// Returns the position of the first later rule that may undo this one.
pub fn Analysis.undoer(self, at: Size) -> Size? {
  require at < @rules.size
  claim if result is some(later) {
    at < later < @rules.size and @rules[later].may_undo(@rules[at])
  }

  claim every message: Message {
    if result is none and @scope.covers(message) { not may_be_undone(@rules, at, message) }
  }

  if @rules[at].stops { return none }
  for later in at + 1..@rules.size {
    if @rules[later].may_undo(@rules[at]) and @may_overlap(at, later) { return later }
  }

  none
}

// Returns the position of the first rule that may store a message before this one has flagged it.
// That may be this rule itself.
pub fn Analysis.early_saver(self, at: Size) -> Size? {
  require at < @rules.size
  claim if result is some(saver) { saver <= at and @rules[saver].may_save() }
  claim every message: Message {
    if result is none and @scope.covers(message) { not flags_late(@rules, at, message) }
  }

  rule = @rules[at]
  flags = rule.actions.filter(action => action is :flag(_))
  for saver in 0..at + 1 {
    other = @rules[saver]
    if flags.all(flag => other.adds_first(flag)) or not other.may_save() { continue }
    is_cut_off = other.stops or rule.earlier_branches.has(saver)
    if saver == at or (not is_cut_off and @may_overlap(saver, at)) { return saver }
  }

  none
}

fn Analysis.may_overlap(self, a: Size, b: Size) -> Bool {
  not @applying[a].excludes(@applying[b], @scope)
}

// Returns a condition for exactly the messages that this rule runs on.
pub fn Analysis.running_condition(self, at: Size) -> Condition {
  require at < @rules.size
  claim every message: Message {
    if @scope.covers(message) and not follows_unfamiliar(@rules, at, message) {
      result.holds(message) == runs(@rules, at, message)
    }
  }

  var parts: List<Condition> = [@applying[at]]
  for earlier in 0..at {
    invariant every message: Message {
      if @scope.covers(message) and not follows_unfamiliar(@rules, at, message) {
        all_hold(parts, message)
          == (applies(@rules, at, message) and reaches(@rules, earlier, message))
      }
    }

    // An earlier branch has been excluded already.
    if @rules[at].earlier_branches.has(earlier) { continue }
    if @rules[earlier].stops and @may_overlap(earlier, at) {
      parts.push(@applying[earlier].negated())
    }
  }

  simplify(all_of(parts), @scope)
}

// Returns a condition for exactly the messages that this rule runs on, and that no rule saves.
pub fn Analysis.deleting_condition(self, at: Size) -> Condition {
  require at < @rules.size and @rules[at].actions.has(:delete)
  claim every message: Message {
    if @scope.covers(message) and is_undisturbed(@rules, at, message) {
      result.holds(message) == (runs(@rules, at, message) and not is_saved(@rules, message))
    }
  }

  simplify(all_of([@running_condition(at), @saving_condition(at).negated()]), @scope)
}

// Returns a condition that says which of the messages that this rule runs on are saved. It's built
// from the last rule to the first, so that each rule appears in it at most once.
fn Analysis.saving_condition(self, at: Size) -> Condition {
  require at < @rules.size and @rules[at].actions.has(:delete)
  claim every message: Message {
    if @scope.covers(message)
        and runs(@rules, at, message)
        and is_undisturbed(@rules, at, message) {
      result.holds(message) == is_saved(@rules, message)
    }
  }

  if @rules[at].saves() { return everything }

  var saving = copy nothing
  for other in reverse 0..@rules.size {
    invariant every message: Message {
      if @scope.covers(message)
          and runs(@rules, at, message)
          and is_undisturbed(@rules, at, message)
          and reaches(@rules, other, message) {
        saving.holds(message) == any later in other..@rules.size {
          does_save(@rules, later, message) and runs(@rules, later, message)
        }
      }
    }

    is_cut_off = other != at and @rules[min(other, at)].stops
    if is_cut_off or not @may_overlap(other, at) { continue }
    if @rules[other].saves() {
      saving = any_of([@applying[other], saving])
    } else if @rules[other].stops {
      saving = all_of([@applying[other].negated(), saving])
    }
  }

  saving
}
