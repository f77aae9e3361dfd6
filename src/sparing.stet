// Keeps each delete away from the mail whose forward is dropped, since that's now the only copy.
import ./condition { all_of }
import ./convert { Gaps, Outcome, Spared, filters_for }
import ./exclusions { Analysis }
import ./filter { without_action }
import ./simplify { simplify }
import ./split { Limits }

// This comes after the holding back, and leaves out no more rules.
pub fn spare_forwarded(edit outcomes: List<Outcome>, analysis: Analysis, limits: Limits) {
  var dropped = Set<Int>()
  for at, outcome in outcomes {
    if not outcome.is_left_out() and analysis.rules[at].forwards() { dropped.add(at) }
  }

  for at, edit outcome in outcomes {
    if analysis.first_forwarder(at, outcome.filters) is some(forwarder) {
      narrow_delete(edit outcome, at, forwarder, dropped, analysis, limits)
    }
  }
}

// `dropped` has the positions of the rules that lose a forward.
fn narrow_delete(
  edit outcome: Outcome,
  at: Size,
  forwarder: Size,
  dropped: Set<Int>,
  analysis: Analysis,
  limits: Limits,
) {
  forwarded = analysis.forwarding_condition(at, dropped)
  condition =
    simplify(all_of([analysis.deleting_condition(at), forwarded.negated()]), analysis.scope)
  var spared = Spared.forwarded_by(forwarder)
  deletes = filters_for(condition, [:delete], limits, analysis.scope) catch _ {
    spared = :all_mail(forwarder)
    []
  }

  outcome.filters = without_action(outcome.filters, :delete) + deletes
  outcome.verdict = :in_part(Gaps { ..outcome.gaps(), spared })
}
