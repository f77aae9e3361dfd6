// Turns the order of the rules into conditions, each of which excludes the mail that other rules
// stop, save or forward.
part of analysis

// Returns a condition for exactly the messages that this rule runs on.
pub fn Analysis.running_condition(self, at: Size) -> Condition {
  require at < @rules.size
  claim every message: Message {
    if @scope.covers(message) and not follows_unfamiliar(@rules, at, message) {
      result.holds(message) == runs(@rules, at, message)
    }
  }

  stoppers = List.filled_by(at, earlier => @may_stop_first(earlier, at))
  simplify(all_of([@applying[at], avoids_marked(@rules, stoppers, @scope)]), @scope)
}

// Returns a condition for exactly the messages that this rule runs on, and adds this flag to in
// time.
pub fn Analysis.flagging_condition(self, at: Size, flag: Action) -> Condition {
  require at < @rules.size and flag is :flag(_)
  claim every message: Message {
    if @scope.covers(message) and is_undisturbed(@rules, at, message) {
      result.holds(message)
        == (runs(@rules, at, message) and not is_late(@rules, at, message, flag))
    }
  }

  if @may_store_first(at, at, flag) { return nothing }

  running = @running_condition(at)
  savers = List.filled_by(at, saver => {
    @may_store_first(saver, at, flag) and not running.excludes(@applying[saver], @scope)
  })

  simplify(all_of([running, avoids_marked(@rules, savers, @scope)]), @scope)
}

// Whether this rule may delete any message. Its `discard` does nothing to those that are saved.
pub fn Analysis.may_delete(self, at: Size) -> Bool {
  require at < @rules.size
  claim if result { @rules[at].actions.has(:delete) }
  claim every message: Message {
    if @scope.covers(message)
        and is_undisturbed(@rules, at, message)
        and rule_does(@rules, at, message, :delete) {
      result
    }
  }

  @rules[at].actions.has(:delete)
    and simplify(all_of([@applying[at], @saving_condition(at).negated()]), @scope) != nothing
}

// Returns a condition for exactly the messages that this rule runs on, and that no rule saves.
pub fn Analysis.deleting_condition(self, at: Size) -> Condition {
  require at < @rules.size and @rules[at].actions.has(:delete)
  claim every message: Message {
    if @scope.covers(message) and is_undisturbed(@rules, at, message) {
      result.holds(message) == (runs(@rules, at, message) and not is_saved(@rules, message))
    }
  }

  (running, saving) = (@running_condition(at), @saving_condition(at))
  if saving == nothing { running } else { simplify(all_of([running, saving.negated()]), @scope) }
}

// Returns a condition that says which of the messages that this rule runs on are saved.
fn Analysis.saving_condition(self, at: Size) -> Condition {
  require at < @rules.size and @rules[at].actions.has(:delete)
  claim every message: Message {
    if @scope.covers(message)
        and runs(@rules, at, message)
        and is_undisturbed(@rules, at, message) {
      result.holds(message) == is_saved(@rules, message)
    }
  }

  if @rules[at].saves() { return everything }
  roles = List.filled_by(@rules.size, other => @saving_role(other, at))
  prove every message: Message {
    every other in 0..@rules.size {
      if @scope.covers(message)
          and runs(@rules, at, message)
          and is_undisturbed(@rules, at, message)
          and roles[other] is :wanted
          and applies(@rules, other, message)
          and ignores_all(@rules, roles, 0, other, message) {
        runs(@rules, other, message)
      }
    }
  } by {
    first_stop_runs(@rules, other, message)
  }

  meets_wanted(@rules, roles, @scope)
}

fn Analysis.saving_role(self, other: Size, at: Size) -> Role {
  if not @may_overlap_past_own_stop(other, at) { return :ignored }
  if @rules[other].saves() { :wanted } else if @rules[other].stops { :unwanted } else { :ignored }
}

// Returns a condition that says which of the messages that this rule deletes are forwarded by any
// of these others.
pub fn Analysis.forwarding_condition(self, at: Size, forwarders: Set<Int>) -> Condition {
  require at < @rules.size and @rules[at].actions.has(:delete)
  claim every message: Message {
    if @scope.covers(message)
        and rule_does(@rules, at, message, :delete)
        and is_undisturbed(@rules, at, message) {
      result.holds(message)
        == any other in 0..@rules.size { forwarders.has(other) and runs(@rules, other, message) }
    }
  }

  roles = List.filled_by(@rules.size, other => @forwarding_role(other, at, forwarders))
  prove every message: Message {
    every other in 0..@rules.size {
      if @scope.covers(message)
          and rule_does(@rules, at, message, :delete)
          and is_undisturbed(@rules, at, message)
          and roles[other] is not :ignored
          and applies(@rules, other, message)
          and ignores_all(@rules, roles, 0, other, message) {
        runs(@rules, other, message)
      }
    }
  } by {
    first_stop_runs(@rules, other, message)
  }

  meets_wanted(@rules, roles, @scope)
}

fn Analysis.forwarding_role(self, other: Size, at: Size, forwarders: Set<Int>) -> Role {
  if not @may_overlap_past_own_stop(other, at) { return :ignored }
  if @rules[other].saves() { return :ruled_out }
  if forwarders.has(other) { :wanted } else if @rules[other].stops { :unwanted } else { :ignored }
}
