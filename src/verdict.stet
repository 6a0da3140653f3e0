// Decides what to tell the user: that the calculation passes, how to repair it, or why there's no
// repair.
import ./calculation { Calculation, Part }
import ./primes { Primes, search_count }
import ./search { Clue, Correction, Position }

// A new value for one word of the result.
pub data Repair { part: Part, position: Position, found: u64, proposed: u64 }

pub fn Repair.correction(self) -> Correction {
  claim result.position == @position and @found + result.amount == @proposed

  Correction { position: @position, amount: i128(@proposed) - @found }
}

pub type NoRepair =
  | no_single_word
  | failed_fresh_primes
  | zero_divisor
  | oversized_remainder  // and the equation balances, so the quotient is wrong too
  // two of the search primes divide the divisor, which hides the quotient from them
  | unlucky_primes

pub type Verdict = passes | repairable(Repair) | wrong(NoRepair)

// `read_word` returns a word of the result, and is only asked for one that the search points to.
pub fn judge<E>(
  calculation: Calculation,
  primes: Primes,
  read_word: fn(Part, Position) -> u64 fails E,
) -> Verdict fails E {
  claim calculation.passes(primes) == (succeeds and result is :passes)

  // A repair balances the equation for all the primes, including the fresh ones.
  claim if succeeds and result is :repairable(repair) {
    calculation.corrected(repair.part, repair.correction(), primes).balances(primes)
  }

  // The search never sees the fresh primes, or any residue for one.
  claim before search.locate(clues, words) {
    any part: Part {
      are_search_clues(clues, part, calculation, primes) and words == calculation.words(part)
    }
  }

  // A repair is just what the search found, and only one is ever tried on the fresh primes.
  claim if succeeds and result is :repairable(repair) {
    any search.locate(_, _) returned found { found == repair.correction() }
  }

  claim Calculation.corrected.calls.size <= 1

  if calculation.passes(primes) { return :passes }
  if calculation is :division(d) and d.divisor_words == 0 { return :wrong(:zero_divisor) }
  if calculation.balances(primes) { return :wrong(:oversized_remainder) }

  if calculation is :division(_)
      and try_part(:remainder, calculation, primes, read_word) is some(verdict) {
    return verdict
  }

  // No change to the quotient would bring the remainder below the divisor.
  if calculation.has_oversized_remainder() { return :wrong(:no_single_word) }
  try_part(:answer, calculation, primes, read_word) else :wrong(:no_single_word)
}

// Returns none if no word of this part explains the error.
fn try_part<E>(
  part: Part,
  calculation: Calculation,
  primes: Primes,
  read_word: fn(Part, Position) -> u64 fails E,
) -> Verdict? fails E {
  clues = clues_about(part, calculation, primes)
  if not search.can_locate(clues) { return :wrong(:unlucky_primes) }
  correction = try search.locate(clues, calculation.words(part))
  repair = try propose(part, calculation, correction, read_word(part, correction.position))
  if is_confirmed(repair, calculation, primes) {
    :repairable(repair)
  } else {
    :wrong(:failed_fresh_primes)
  }
}

// What each search prime says about a part, if that's the damaged one.
fn clues_about(part: Part, calculation: Calculation, primes: Primes) -> List<Clue> {
  claim are_search_clues(result, part, calculation, primes)

  List.filled_by(search_count, i => Clue {
    modulus: primes.moduli[i],
    discrepancy: calculation.discrepancy(i, primes.moduli[i]),
    multiplier: calculation.multiplier(part, i),
  })
}

// Whether all that's in the clues comes from the search primes, and from the residues for those.
spec fn are_search_clues(
  clues: [Clue],
  part: Part,
  calculation: Calculation,
  primes: Primes,
) -> Bool {
  opaque

  clues.size == search_count and every i, clue in clues {
    clue.modulus == primes.moduli[i]
      and clue.discrepancy == calculation.shortfall(i).floor_mod(clue.modulus.value)
      and clue.multiplier == calculation.multiplier(part, i)
  }
}

fn propose(part: Part, calculation: Calculation, correction: Correction, found: u64) -> Repair? {
  claim if result is some(repair) {
    repair.part == part and repair.found == found and repair.correction() == correction
  }

  // If the amount would carry into the next word, then more than one word is wrong.
  Correction { position, amount } = correction
  proposed = try u64.of(found + amount)

  // With a short divisor, a wrong quotient can also be balanced by making the remainder too large.
  if calculation is :division(d) and part is :remainder {
    if not d.remainder_to_divisor.is_less_with(position, found, proposed) { return none }
  }

  Repair { part, position, found, proposed }
}

fn is_confirmed(repair: Repair, calculation: Calculation, primes: Primes) -> Bool {
  calculation.corrected(repair.part, repair.correction(), primes).balances(primes)
}
