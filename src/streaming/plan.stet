// What a run reduces. For a verdict, it's enough to reduce a sum or a remainder together with the
// other terms of its equation. A save checks its copy against that number's *own residues*, which
// take longer to get. In a run that won't save they're none, for each span as for the whole number.
import ../primes { Residues, zero }
import ../reducer { Reducer, Tally }
import ./spans { Span }

pub data Plan { reducer: Reducer, may_save: Bool }

// The own residues of a span in which the number has no bytes.
pub fn Plan.own_zero(self) -> Residues? {
  if @may_save { zero } else { none }
}

pub fn Plan.own_tally(self, span: Span) -> Tally? {
  if @may_save { @reducer.tally(span.start) } else { none }
}

pub fn Plan.join_own(self, lower: Residues?, higher: Residues?) -> Residues? {
  @reducer.primes.add(try lower, try higher)
}
