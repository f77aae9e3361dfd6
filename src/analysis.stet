// Works out what the order of the old rules means for each of them. This file asks whether the same
// message may get to two rules. searches.stet uses that to find the rules that a rule depends on,
// and exclusions.stet to turn the order into conditions.
//
// A `may_…` method only says no if it's sure. The more `stop`s it allows for, the more often it
// can, but to allow for them all is slow.
part searches, exclusions

import ./branches { Role, avoids_marked, ignores_all, meets_wanted }
import ./condition { Condition, all_hold, all_of, everything, nothing }
import ./filter { Action, Filter, filters_do }
import ./interference {
  deletes_before, follows_unfamiliar, intercepts, is_never_late, is_undisturbed, may_be_undone,
  relies_on, relies_on_forward, stores_before_flag,
}
import ./message { Message, Scope }
import ./old_rules { Rule, applies, first_stop_runs, is_late, is_saved, may_run, rule_does, runs }
import ./simplify { is_impossible, simplify }

pub type Analysis {
  pub readonly rules: List<Rule>,
  pub readonly scope: Scope,
  applying: List<Condition>,  // Each rule's condition, with its earlier branches excluded.
}
  claim @applying.size == @rules.size
  claim every at in 0..@applying.size { says_when_applies(@applying[at], @rules, at, @scope) }

spec fn says_when_applies(condition: Condition, rules: [Rule], at: Int, scope: Scope) -> Bool {
  every message: Message {
    if scope.covers(message) { condition.holds(message) == applies(rules, at, message) }
  }
}

pub fn Analysis.new(rules: [Rule], scope: Scope) -> Analysis {
  claim identical(result.rules, rules) and result.scope == scope

  applying = List.filled_by(rules.size, at => applying_condition(rules, at, scope))
  Analysis { rules, scope, applying }
}

fn applying_condition(rules: [Rule], at: Size, scope: Scope) -> Condition {
  require at < rules.size
  claim says_when_applies(result, rules, at, scope)

  rule = rules[at]
  var parts: List<Condition> = [rule.condition]
  for earlier in 0..at {
    invariant every message: Message {
      if scope.covers(message) {
        all_hold(parts, message)
          == (rule.condition.holds(message) and every done in 0..earlier {
            not (rule.earlier_branches.has(done) and rules[done].condition.holds(message))
          })
      }
    }

    branch = rules[earlier].condition
    if rule.earlier_branches.has(earlier) and not branch.excludes(rule.condition, scope) {
      parts.push(branch.negated())
    }
  }

  simplify(all_of(parts), scope)
}

// Whether a message that the earlier rule runs on can't get to the later one, whatever they test.
fn Analysis.cuts_off(self, earlier: Size, later: Size) -> Bool {
  @rules[earlier].stops or @rules[later].earlier_branches.has(earlier)
}

// Whether both rules may apply to a message, even if it would be stopped before it got to them.
fn Analysis.may_overlap_ignoring_stops(self, a: Size, b: Size) -> Bool {
  not @applying[a].excludes(@applying[b], @scope)
}

// Whether both rules may apply to a message, and the earlier of them has no `stop` of its own.
fn Analysis.may_overlap_past_own_stop(self, other: Size, at: Size) -> Bool {
  (other == at or not @rules[min(other, at)].stops) and @may_overlap_ignoring_stops(other, at)
}

// Whether some message may get past each `stop` to the commands of both rules.
pub fn Analysis.may_overlap_past_all_stops(self, earlier: Size, later: Size) -> Bool {
  require earlier < later < @rules.size
  claim every message: Message {
    if @scope.covers(message)
        and applies(@rules, earlier, message)
        and may_run(@rules, later, message) {
      result
    }
  }

  @may_overlap_past_own_stop(earlier, later)
    and @may_reach_past_all_stops(@applying[earlier], later)
}

// Whether a message that meets the condition may get past each `stop` before this rule, and match
// it.
fn Analysis.may_reach_past_all_stops(self, condition: Condition, at: Size) -> Bool {
  require at < @rules.size
  claim every message: Message {
    if @scope.covers(message) and condition.holds(message) and may_run(@rules, at, message) {
      result
    }
  }

  // A bare `stop` may switch off hundreds of rules, and each is asked about for every later one.
  if any earlier in 0..at { @rules[earlier].stops and @applying[earlier] is :all([]) } {
    return false
  }

  stoppers = List.filled_by(at, earlier => {
    @may_stop_first(earlier, at) and not condition.excludes(@applying[earlier], @scope)
  })

  not is_impossible(
    all_of([condition, @applying[at], avoids_marked(@rules, stoppers, @scope)]),
    @scope,
  )
}

// Whether the earlier rule may stop a message that this one applies to.
fn Analysis.may_stop_first(self, earlier: Size, at: Size) -> Bool {
  @rules[earlier].stops
    and not @rules[at].earlier_branches.has(earlier)
    and @may_overlap_ignoring_stops(earlier, at)
}
