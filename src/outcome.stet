// What became of a rule in a conversion.
import ./check { Unknown }
import ./filter { Filter }
import ./old_rules { Unsupported }
import ./split { SplitError }

pub type Problem =
  | unknown_test(Unknown)
  | unsupported(Unsupported)
  | undone(by: Size)  // A later rule's untranslatable command may take back what this one does.
  | too_long(SplitError)

// Deleting mail whose forward is dropped would destroy its only copy.
pub type Spared =
  | with_own_forward           // The rule itself forwards all that it deletes.
  | forwarded_by(first: Size)  // Just the mail that's forwarded, by that rule or a later one.
  | all_mail(forwarder: Size)  // No filter within the limits could skip just that mail.

// What a rule's filters leave undone.
pub data Gaps {
  saver: Size? = none,         // That rule may store a copy before this one adds its flag.
  spared: Spared? = none,      // The mail that it no longer deletes.
  addresses: List<Text> = [],  // The forwards that are dropped.
}

pub type Verdict =
  | converted
  | in_part(Gaps)
  | untranslatable(Problem)
  | held_back(blocker: Size)  // If that's a later rule, it may forward what this one deletes.

pub data Outcome {
  verdict: Verdict,
  interceptors: List<Size> = [],  // Empty if the rule is left out.
  filters: List<Filter> = [],
  // With --no-forward, the filters of a delete that's too long, until it's tried again without the
  // forwarded mail. They're never written.
  long_deletes: List<Filter> = [],
}

pub fn Outcome.is_converted(self) -> Bool { @verdict is :converted }
pub fn Outcome.is_left_out(self) -> Bool { @verdict is :untranslatable(_) | :held_back(_) }
pub fn Outcome.is_too_long(self) -> Bool { @verdict is :untranslatable(:too_long(_)) }

pub fn Outcome.gaps(self) -> Gaps {
  if @verdict is :in_part(gaps) { gaps } else { Gaps {} }
}

pub fn Outcome.loses_own_delete(self) -> Bool { @gaps().spared is some(:with_own_forward) }

// The filters to look in for the mail that the rule deletes, before --no-forward spares any.
pub fn Outcome.deleting_filters(self) -> [Filter] {
  if @long_deletes.is_empty() { @filters } else { @long_deletes }
}
