// Finds the rules that have a say in what another rule does. A search may find a rule that has
// none, but it never misses one. Those that return a list are quick, as they ignore the `stop`s of
// third rules. So before one of their finds holds a rule back, `may_affect_past_all_stops` has to
// agree.
part of analysis

// Returns the positions of the earlier rules that may intercept this one.
pub fn Analysis.interceptors(self, at: Size) -> List<Size> {
  require at < @rules.size
  claim every earlier in result { earlier < at }
  claim every earlier in 0..at {
    every message: Message {
      if @scope.covers(message) and intercepts(@rules, earlier, at, message) { result.has(earlier) }
    }
  }

  var found = List<Size>()
  for earlier in 0..at {
    if @may_intercept(earlier, at) { found.push(earlier) }
  }

  found
}

fn Analysis.may_intercept(self, earlier: Size, at: Size) -> Bool {
  (other, rule) = (@rules[earlier], @rules[at])
  if rule.earlier_branches.has(earlier) {
    not other.condition.excludes(rule.condition, @scope)
  } else if rule.editors.has(earlier) {
    true
  } else {
    (other.may_stop() or (other.saves() and rule.actions.has(:delete)))
      and @may_overlap_ignoring_stops(earlier, at)
  }
}

// Returns the positions of the earlier rules that may forward what this one deletes.
pub fn Analysis.earlier_forwarders(self, at: Size) -> List<Size> {
  require at < @rules.size
  claim every earlier in result { earlier < at }
  claim every earlier in 0..at {
    every message: Message {
      if @scope.covers(message) and relies_on_forward(@rules, earlier, at, message) {
        result.has(earlier)
      }
    }
  }

  if not @rules[at].actions.has(:delete) { return [] }
  var found = List<Size>()
  for earlier in 0..at {
    if @may_share_forward(earlier, at) { found.push(earlier) }
  }

  found
}

// Whether this rule has a delete, and the other may forward a message that both of them match.
fn Analysis.may_share_forward(self, other: Size, at: Size) -> Bool {
  @rules[other].forwards()
    and @rules[at].actions.has(:delete)
    and @may_overlap_ignoring_stops(other, at)
}

// Returns the positions of the rules that may store a message before this one has flagged it. The
// last may be this rule itself.
pub fn Analysis.early_savers(self, at: Size) -> List<Size> {
  require at < @rules.size
  claim every saver in result { saver <= at and @rules[saver].may_save() }
  claim every saver in 0..at + 1 {
    every message: Message {
      if @scope.covers(message) and stores_before_flag(@rules, saver, at, message) {
        result.has(saver)
      }
    }
  }

  claim if result.is_empty() { is_never_late(@rules, at, @scope) }

  if not @rules[at].actions.any(action => action is :flag(_)) { return [] }
  var found = List<Size>()
  for saver in 0..at + 1 {
    if @is_early_saver(saver, at) { found.push(saver) }
  }

  found
}

fn Analysis.is_early_saver(self, saver: Size, at: Size) -> Bool {
  @rules[at].actions.any(action => action is :flag(_) and @may_store_first(saver, at, action))
}

fn Analysis.may_store_first(self, saver: Size, at: Size, flag: Action) -> Bool {
  other = @rules[saver]
  if other.adds_first(flag) or not other.may_save() { return false }
  saver == at or (not @cuts_off(saver, at) and @may_overlap_ignoring_stops(saver, at))
}

// Whether this rule has to be held back if the earlier one is left out.
pub fn Analysis.depends_on(self, at: Size, earlier: Size) -> Bool {
  require earlier < at < @rules.size
  claim every message: Message {
    if @scope.covers(message) and relies_on(@rules, at, earlier, message) { result }
  }

  (@may_intercept(earlier, at) or @may_share_forward(earlier, at) or @is_early_saver(earlier, at))
    and @may_affect_past_all_stops(earlier, at)
}

// Whether the earlier rule may run on a message that this one would otherwise get.
pub fn Analysis.may_affect_past_all_stops(self, earlier: Size, at: Size) -> Bool {
  require earlier < at < @rules.size
  claim every message: Message {
    if @scope.covers(message) and relies_on(@rules, at, earlier, message) { result }
  }

  if @rules[at].earlier_branches.has(earlier) {
    return @may_reach_past_all_stops(@rules[at].condition, earlier)
  }

  if @rules[at].editors.has(earlier) { return @may_reach_past_all_stops(everything, earlier) }
  if @rules[earlier].may_stop() { return @may_reach_past_all_stops(@applying[at], earlier) }
  @may_overlap_past_all_stops(earlier, at)
}

// Returns the position of the first later rule that may undo this one.
pub fn Analysis.undoer(self, at: Size) -> Size? {
  require at < @rules.size
  claim if result is some(later) {
    at < later < @rules.size and @rules[later].may_undo(@rules[at])
  }

  claim every message: Message {
    if result is none and @scope.covers(message) { not may_be_undone(@rules, at, message) }
  }

  if @rules[at].stops { return none }
  for later in at + 1..@rules.size {
    if @rules[later].may_undo(@rules[at]) and @may_overlap_past_all_stops(at, later) {
      return later
    }
  }

  none
}

// Whether the other rule comes after this one, and may forward what this one's filters delete.
pub fn Analysis.may_forward_deleted(self, other: Size, at: Size, filters: [Filter]) -> Bool {
  require at < @rules.size and other < @rules.size
  claim if result { deletes_before(@rules, at, other) }
  claim every message: Message {
    if @scope.covers(message)
        and at < other
        and relies_on_forward(@rules, other, at, message)
        and filters_do(filters, message, :delete) {
      result
    }
  }

  if other <= at or not @may_forward_only_copy(other, at) { return false }
  filters.any(
    filter => filter.actions.has(:delete) and @may_reach_past_all_stops(filter.condition, other)
  )
}

// Returns the position of the first other rule, earlier or later, that may forward what these
// filters of this one delete.
pub fn Analysis.forwarder_of_deleted(self, at: Size, deletes: [Filter]) -> Size? {
  require at < @rules.size
  claim if result is some(other) {
    other < @rules.size and @rules[other].forwards() and @rules[at].actions.has(:delete)
  }

  claim every other in 0..@rules.size {
    every message: Message {
      if result is none
          and other != at
          and @scope.covers(message)
          and filters_do(deletes, message, :delete) {
        not relies_on_forward(@rules, other, at, message)
      }
    }
  }

  if deletes.is_empty() { return none }
  for earlier in 0..at {
    if not @may_forward_only_copy(earlier, at) { continue }
    if deletes.any(filter => not filter.condition.excludes(@applying[earlier], @scope)) {
      return earlier
    }
  }

  for later in at + 1..@rules.size {
    if @may_forward_deleted(later, at, deletes) { return later }
  }

  none
}

// Like `may_share_forward`, but not if the first of the two cuts the second off, or if the other
// rule saves the message too.
fn Analysis.may_forward_only_copy(self, other: Size, at: Size) -> Bool {
  not @cuts_off(min(other, at), max(other, at))
    and @may_share_forward(other, at)
    and not @rules[other].saves()
}
