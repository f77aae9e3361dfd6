// Works out which earlier rules can intercept each rule, and turns the order into conditions.
import ./branches { Role, avoids_marked, ignores_all, meets_wanted }
import ./condition { Condition, all_hold, all_of, everything, nothing }
import ./filter { Action, Filter, filters_do }
import ./message { Message, Scope }
import ./old_rules {
  Rule, applies, first_stop_runs, is_late, is_saved, may_run, rule_does, runs, stores_first,
}
import ./simplify { is_impossible, simplify }

// Whether one rule gets in the way of a later one for this message: by being an earlier branch of
// the same `if`, by changing the message, by stopping, or by saving what the later rule would
// delete.
pub spec fn intercepts(rules: [Rule], earlier: Int, at: Int, message: Message) -> Bool {
  if not (0 <= earlier < at < rules.size) { return false }
  (first, second) = (rules[earlier], rules[at])
  if second.earlier_branches.has(earlier) {
    return may_run(rules, earlier, message) and second.condition.holds(message)
  }

  // A changed message may meet a condition that it didn't meet when it arrived.
  if second.editors.has(earlier) { return may_run(rules, earlier, message) }

  if first.may_stop() {
    return may_run(rules, earlier, message) and applies(rules, at, message)
  }

  first.saves()
    and second.actions.has(:delete)
    and applies(rules, earlier, message)
    and may_run(rules, at, message)
}

// Whether this rule deletes a message that the other forwards, so that the forwarded copy is the
// only one.
pub spec fn relies_on_forward(rules: [Rule], other: Int, at: Int, message: Message) -> Bool {
  runs(rules, other, message) and rules[other].forwards() and rule_does(rules, at, message, :delete)
}

// Whether this rule has a delete and no `stop`, and the later one has a forward.
pub spec fn deletes_before(rules: [Rule], at: Int, later: Int) -> Bool {
  0 <= at < later < rules.size
    and rules[at].actions.has(:delete)
    and not rules[at].stops
    and rules[later].forwards()
}

// Whether the saver stores this message before this rule has added one of its flags.
spec fn stores_before_flag(rules: [Rule], saver: Int, at: Int, message: Message) -> Bool {
  saver <= at
    and runs(rules, at, message)
    and any flag in rules[at].actions { stores_first(rules, saver, message, flag) }
}

pub spec fn is_never_late(rules: [Rule], at: Int, scope: Scope) -> Bool {
  every message: Message {
    every action: Action {
      if scope.covers(message) and runs(rules, at, message) and rules[at].actions.has(action) {
        not is_late(rules, at, message, action)
      }
    }
  }
}

// Whether it could harm this message to convert this rule without the other.
pub spec fn relies_on(rules: [Rule], at: Int, other: Int, message: Message) -> Bool {
  intercepts(rules, other, at, message)
    or relies_on_forward(rules, other, at, message)
    or stores_before_flag(rules, other, at, message)
}

// Whether it takes an unfamiliar command to tell if this rule runs on this message.
pub spec fn follows_unfamiliar(rules: [Rule], at: Int, message: Message) -> Bool {
  applies(rules, at, message) and any earlier in 0..at {
    rules[earlier].is_unfamiliar() and may_run(rules, earlier, message)
  }
}

// Whether this rule runs on this message, and so does a later one that may undo it.
pub spec fn may_be_undone(rules: [Rule], at: Int, message: Message) -> Bool {
  runs(rules, at, message) and any later in at + 1..rules.size {
    rules[later].may_undo(rules[at]) and runs(rules, later, message)
  }
}

// Whether no untranslatable command has a say in what this rule does to this message.
pub spec fn is_undisturbed(rules: [Rule], at: Int, message: Message) -> Bool {
  rules.get(at)?.unsupported.size == 0
    and not follows_unfamiliar(rules, at, message)
    and not may_be_undone(rules, at, message)
}

pub type Analysis {
  pub readonly rules: List<Rule>,
  pub readonly scope: Scope,
  applying: List<Condition>,  // Each rule's condition, with its earlier branches excluded.
}
  claim @applying.size == @rules.size
  claim every at in 0..@applying.size { says_when_applies(@applying[at], @rules, at, @scope) }

spec fn says_when_applies(condition: Condition, rules: [Rule], at: Int, scope: Scope) -> Bool {
  every message: Message {
    if scope.covers(message) { condition.holds(message) == applies(rules, at, message) }
  }
}

pub fn Analysis.new(rules: [Rule], scope: Scope) -> Analysis {
  claim identical(result.rules, rules) and result.scope == scope

  applying = List.filled_by(rules.size, at => applying_condition(rules, at, scope))
  Analysis { rules, scope, applying }
}

fn applying_condition(rules: [Rule], at: Size, scope: Scope) -> Condition {
  require at < rules.size
  claim says_when_applies(result, rules, at, scope)

  rule = rules[at]
  var parts: List<Condition> = [rule.condition]
  for earlier in 0..at {
    invariant every message: Message {
      if scope.covers(message) {
        all_hold(parts, message)
          == (rule.condition.holds(message) and every done in 0..earlier {
            not (rule.earlier_branches.has(done) and rules[done].condition.holds(message))
          })
      }
    }

    branch = rules[earlier].condition
    if rule.earlier_branches.has(earlier) and not branch.excludes(rule.condition, scope) {
      parts.push(branch.negated())
    }
  }

  simplify(all_of(parts), scope)
}

// Returns the positions of the earlier rules that may intercept this one.
pub fn Analysis.interceptors(self, at: Size) -> List<Size> {
  require at < @rules.size
  claim every earlier in result { earlier < at }
  claim every earlier in 0..at {
    every message: Message {
      if @scope.covers(message) and intercepts(@rules, earlier, at, message) { result.has(earlier) }
    }
  }

  var found = List<Size>()
  for earlier in 0..at {
    if @may_intercept(earlier, at) { found.push(earlier) }
  }

  found
}

fn Analysis.may_intercept(self, earlier: Size, at: Size) -> Bool {
  (other, rule) = (@rules[earlier], @rules[at])
  if rule.earlier_branches.has(earlier) {
    not other.condition.excludes(rule.condition, @scope)
  } else if rule.editors.has(earlier) {
    true
  } else {
    (other.may_stop() or (other.saves() and rule.actions.has(:delete)))
      and @may_overlap(earlier, at)
  }
}

// Returns the positions of the earlier rules that may forward what this one deletes.
pub fn Analysis.forwarders(self, at: Size) -> List<Size> {
  require at < @rules.size
  claim every earlier in result { earlier < at }
  claim every earlier in 0..at {
    every message: Message {
      if @scope.covers(message) and relies_on_forward(@rules, earlier, at, message) {
        result.has(earlier)
      }
    }
  }

  if not @rules[at].actions.has(:delete) { return [] }
  var found = List<Size>()
  for earlier in 0..at {
    if @may_share_forward(earlier, at) { found.push(earlier) }
  }

  found
}

// Whether this rule has a delete, and the other may forward a message that both of them match.
fn Analysis.may_share_forward(self, other: Size, at: Size) -> Bool {
  @rules[other].forwards() and @rules[at].actions.has(:delete) and @may_overlap(other, at)
}

// Whether this rule has to be held back if the earlier one is left out.
pub fn Analysis.depends_on(self, at: Size, earlier: Size) -> Bool {
  require earlier < at < @rules.size
  claim every message: Message {
    if @scope.covers(message) and relies_on(@rules, at, earlier, message) { result }
  }

  (@may_intercept(earlier, at) or @may_share_forward(earlier, at) or @is_early_saver(earlier, at))
    and @may_run_on_mail_of(earlier, at)
}

// Whether the earlier rule may run on a message that this one would otherwise get. Unlike the
// searches for interceptors, forwarders and savers, this allows for each `stop`, so it's slower.
pub fn Analysis.may_run_on_mail_of(self, earlier: Size, at: Size) -> Bool {
  require earlier < at < @rules.size
  claim every message: Message {
    if @scope.covers(message) and relies_on(@rules, at, earlier, message) { result }
  }

  if @rules[at].earlier_branches.has(earlier) { return @may_reach(@rules[at].condition, earlier) }
  if @rules[at].editors.has(earlier) { return @may_reach(everything, earlier) }
  if @rules[earlier].may_stop() { return @may_reach(@applying[at], earlier) }
  @may_both_run(earlier, at)
}

// Whether some message may get to the commands of both rules.
pub fn Analysis.may_both_run(self, earlier: Size, later: Size) -> Bool {
  require earlier < later < @rules.size
  claim every message: Message {
    if @scope.covers(message)
        and applies(@rules, earlier, message)
        and may_run(@rules, later, message) {
      result
    }
  }

  @may_accompany(earlier, later) and @may_reach(@applying[earlier], later)
}

// Whether the other rule comes after this one, and may forward what this one's filters delete.
pub fn Analysis.may_forward_deleted(self, other: Size, at: Size, filters: [Filter]) -> Bool {
  require at < @rules.size and other < @rules.size
  claim if result { deletes_before(@rules, at, other) }
  claim every message: Message {
    if @scope.covers(message)
        and at < other
        and relies_on_forward(@rules, other, at, message)
        and filters_do(filters, message, :delete) {
      result
    }
  }

  is_cut_off = other <= at or @rules[at].stops or @rules[other].earlier_branches.has(at)
  if is_cut_off or not @may_share_forward(other, at) or @rules[other].saves() { return false }
  filters.any(filter => filter.actions.has(:delete) and @may_reach(filter.condition, other))
}

// Returns the position of the first other rule that may forward what these filters of this one
// delete.
pub fn Analysis.first_forwarder(self, at: Size, deletes: [Filter]) -> Size? {
  require at < @rules.size
  claim if result is some(other) {
    other < @rules.size and @rules[other].forwards() and @rules[at].actions.has(:delete)
  }

  claim every other in 0..@rules.size {
    every message: Message {
      if result is none
          and other != at
          and @scope.covers(message)
          and filters_do(deletes, message, :delete) {
        not relies_on_forward(@rules, other, at, message)
      }
    }
  }

  if deletes.is_empty() { return none }
  for earlier in 0..at {
    is_cut_off = @rules[earlier].stops or @rules[at].earlier_branches.has(earlier)
    if is_cut_off or not @may_share_forward(earlier, at) or @rules[earlier].saves() { continue }
    if deletes.any(filter => not filter.condition.excludes(@applying[earlier], @scope)) {
      return earlier
    }
  }

  for later in at + 1..@rules.size {
    if @may_forward_deleted(later, at, deletes) { return later }
  }

  none
}

// Whether a message that meets the condition may get past each `stop` before this rule, and match
// it.
fn Analysis.may_reach(self, condition: Condition, at: Size) -> Bool {
  require at < @rules.size
  claim every message: Message {
    if @scope.covers(message) and condition.holds(message) and may_run(@rules, at, message) {
      result
    }
  }

  // A bare `stop` may switch off hundreds of rules, and each is asked about for every later one.
  if any earlier in 0..at { @rules[earlier].stops and @applying[earlier] is :all([]) } {
    return false
  }

  stoppers = List.filled_by(at, earlier => {
    @may_stop_first(earlier, at) and not condition.excludes(@applying[earlier], @scope)
  })

  not is_impossible(
    all_of([condition, @applying[at], avoids_marked(@rules, stoppers, @scope)]),
    @scope,
  )
}

// Returns the position of the first later rule that may undo this one.
pub fn Analysis.undoer(self, at: Size) -> Size? {
  require at < @rules.size
  claim if result is some(later) {
    at < later < @rules.size and @rules[later].may_undo(@rules[at])
  }

  claim every message: Message {
    if result is none and @scope.covers(message) { not may_be_undone(@rules, at, message) }
  }

  if @rules[at].stops { return none }
  for later in at + 1..@rules.size {
    if @rules[later].may_undo(@rules[at]) and @may_both_run(at, later) { return later }
  }

  none
}

// Returns the positions of the rules that may store a message before this one has flagged it. The
// last may be this rule itself.
pub fn Analysis.early_savers(self, at: Size) -> List<Size> {
  require at < @rules.size
  claim every saver in result { saver <= at and @rules[saver].may_save() }
  claim every saver in 0..at + 1 {
    every message: Message {
      if @scope.covers(message) and stores_before_flag(@rules, saver, at, message) {
        result.has(saver)
      }
    }
  }

  claim if result.is_empty() { is_never_late(@rules, at, @scope) }

  if not @rules[at].actions.any(action => action is :flag(_)) { return [] }
  var found = List<Size>()
  for saver in 0..at + 1 {
    if @is_early_saver(saver, at) { found.push(saver) }
  }

  found
}

fn Analysis.is_early_saver(self, saver: Size, at: Size) -> Bool {
  @rules[at].actions.any(action => action is :flag(_) and @may_store_first(saver, at, action))
}

fn Analysis.may_store_first(self, saver: Size, at: Size, flag: Action) -> Bool {
  other = @rules[saver]
  if other.adds_first(flag) or not other.may_save() { return false }
  is_cut_off = other.stops or @rules[at].earlier_branches.has(saver)
  saver == at or (not is_cut_off and @may_overlap(saver, at))
}

fn Analysis.may_overlap(self, a: Size, b: Size) -> Bool {
  not @applying[a].excludes(@applying[b], @scope)
}

// Returns a condition for exactly the messages that this rule runs on.
pub fn Analysis.running_condition(self, at: Size) -> Condition {
  require at < @rules.size
  claim every message: Message {
    if @scope.covers(message) and not follows_unfamiliar(@rules, at, message) {
      result.holds(message) == runs(@rules, at, message)
    }
  }

  stoppers = List.filled_by(at, earlier => @may_stop_first(earlier, at))
  simplify(all_of([@applying[at], avoids_marked(@rules, stoppers, @scope)]), @scope)
}

// Whether the earlier rule may stop a message that this one applies to.
fn Analysis.may_stop_first(self, earlier: Size, at: Size) -> Bool {
  @rules[earlier].stops
    and not @rules[at].earlier_branches.has(earlier)
    and @may_overlap(earlier, at)
}

// Returns a condition for exactly the messages that this rule runs on, and adds this flag to in
// time.
pub fn Analysis.flagging_condition(self, at: Size, flag: Action) -> Condition {
  require at < @rules.size and flag is :flag(_)
  claim every message: Message {
    if @scope.covers(message) and is_undisturbed(@rules, at, message) {
      result.holds(message)
        == (runs(@rules, at, message) and not is_late(@rules, at, message, flag))
    }
  }

  if @may_store_first(at, at, flag) { return nothing }

  running = @running_condition(at)
  savers = List.filled_by(at, saver => {
    @may_store_first(saver, at, flag) and not running.excludes(@applying[saver], @scope)
  })

  simplify(all_of([running, avoids_marked(@rules, savers, @scope)]), @scope)
}

// Whether this rule may delete any message. Its `discard` does nothing to those that are saved.
pub fn Analysis.may_delete(self, at: Size) -> Bool {
  require at < @rules.size
  claim if result { @rules[at].actions.has(:delete) }
  claim every message: Message {
    if @scope.covers(message)
        and is_undisturbed(@rules, at, message)
        and rule_does(@rules, at, message, :delete) {
      result
    }
  }

  @rules[at].actions.has(:delete)
    and simplify(all_of([@applying[at], @saving_condition(at).negated()]), @scope) != nothing
}

// Returns a condition for exactly the messages that this rule runs on, and that no rule saves.
pub fn Analysis.deleting_condition(self, at: Size) -> Condition {
  require at < @rules.size and @rules[at].actions.has(:delete)
  claim every message: Message {
    if @scope.covers(message) and is_undisturbed(@rules, at, message) {
      result.holds(message) == (runs(@rules, at, message) and not is_saved(@rules, message))
    }
  }

  (running, saving) = (@running_condition(at), @saving_condition(at))
  if saving == nothing { running } else { simplify(all_of([running, saving.negated()]), @scope) }
}

// Returns a condition that says which of the messages that this rule runs on are saved.
fn Analysis.saving_condition(self, at: Size) -> Condition {
  require at < @rules.size and @rules[at].actions.has(:delete)
  claim every message: Message {
    if @scope.covers(message)
        and runs(@rules, at, message)
        and is_undisturbed(@rules, at, message) {
      result.holds(message) == is_saved(@rules, message)
    }
  }

  if @rules[at].saves() { return everything }
  roles = List.filled_by(@rules.size, other => @saving_role(other, at))
  prove every message: Message {
    every other in 0..@rules.size {
      if @scope.covers(message)
          and runs(@rules, at, message)
          and is_undisturbed(@rules, at, message)
          and roles[other] is :wanted
          and applies(@rules, other, message)
          and ignores_all(@rules, roles, 0, other, message) {
        runs(@rules, other, message)
      }
    }
  } by {
    first_stop_runs(@rules, other, message)
  }

  meets_wanted(@rules, roles, @scope)
}

fn Analysis.saving_role(self, other: Size, at: Size) -> Role {
  if not @may_accompany(other, at) { return :ignored }
  if @rules[other].saves() { :wanted } else if @rules[other].stops { :unwanted } else { :ignored }
}

// Whether both rules may apply to a message, and the earlier of them has no `stop`.
fn Analysis.may_accompany(self, other: Size, at: Size) -> Bool {
  (other == at or not @rules[min(other, at)].stops) and @may_overlap(other, at)
}

// Returns a condition that says which of the messages that this rule deletes are forwarded by any
// of these others.
pub fn Analysis.forwarding_condition(self, at: Size, forwarders: Set<Int>) -> Condition {
  require at < @rules.size and @rules[at].actions.has(:delete)
  claim every message: Message {
    if @scope.covers(message)
        and rule_does(@rules, at, message, :delete)
        and is_undisturbed(@rules, at, message) {
      result.holds(message)
        == any other in 0..@rules.size { forwarders.has(other) and runs(@rules, other, message) }
    }
  }

  roles = List.filled_by(@rules.size, other => @forwarding_role(other, at, forwarders))
  prove every message: Message {
    every other in 0..@rules.size {
      if @scope.covers(message)
          and rule_does(@rules, at, message, :delete)
          and is_undisturbed(@rules, at, message)
          and roles[other] is not :ignored
          and applies(@rules, other, message)
          and ignores_all(@rules, roles, 0, other, message) {
        runs(@rules, other, message)
      }
    }
  } by {
    first_stop_runs(@rules, other, message)
  }

  meets_wanted(@rules, roles, @scope)
}

fn Analysis.forwarding_role(self, other: Size, at: Size, forwarders: Set<Int>) -> Role {
  if not @may_accompany(other, at) { return :ignored }
  if @rules[other].saves() { return :ruled_out }
  if forwarders.has(other) { :wanted } else if @rules[other].stops { :unwanted } else { :ignored }
}
