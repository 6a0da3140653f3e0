// Decides what to tell the user: that the calculation passes, how to repair it, or why there's no
// repair.
import ./calculation { Calculation, Part }
import ./modular { Modulus }
import ./primes { Primes, search_count }
import ./search { Clue, Correction, Position }

// A new value for one word of the result.
pub data Repair { part: Part, position: Position, found: u64, proposed: u64 }

pub fn Repair.correction(self) -> Correction {
  claim result.position == @position and @found + result.amount == @proposed

  Correction { position: @position, amount: i128(@proposed) - @found }
}

pub type NoRepair =
  | no_single_word
  | failed_fresh_primes
  | zero_divisor
  | oversized_remainder  // and the equation balances, so the quotient is wrong too
  // two of the search primes divide the divisor, which hides the quotient from them
  | unlucky_primes

pub type Verdict = passes | repairable(Repair) | wrong(NoRepair)

// `read_word` returns a word of the result, and is only asked for one that the search points to.
pub fn judge<E>(
  calculation: Calculation,
  primes: Primes,
  read_word: fn(Part, Position) -> u64 fails E,
) -> Verdict fails E {
  claim calculation.passes(primes) == (succeeds and result is :passes)

  // A repair balances the equation for all the primes, including the fresh ones.
  claim if succeeds and result is :repairable(repair) {
    calculation.corrected(repair.part, repair.correction(), primes).balances(primes)
  }

  if calculation.passes(primes) { return :passes }
  if calculation is :division(d) and d.divisor_words == 0 { return :wrong(:zero_divisor) }
  if calculation.balances(primes) { return :wrong(:oversized_remainder) }

  // The search isn't given the fresh primes, and gets only one try at passing them.
  for part in calculation.suspects() {
    clues = clues_about(part, calculation, primes.moduli[..search_count])
    if not search.can_locate(clues) { return :wrong(:unlucky_primes) }
    repair = propose(part, calculation, clues, read_word) else continue
    is_confirmed = calculation.corrected(repair.part, repair.correction(), primes).balances(primes)
    return if is_confirmed { :repairable(repair) } else { :wrong(:failed_fresh_primes) }
  }

  :wrong(:no_single_word)
}

// What each search prime says about a part, if that's the damaged one.
fn clues_about(part: Part, calculation: Calculation, moduli: [Modulus]) -> List<Clue> {
  require moduli.size == search_count

  List.filled_by(search_count, i => Clue {
    modulus: moduli[i],
    discrepancy: calculation.discrepancy(i, moduli[i]),
    multiplier: calculation.multiplier(part, i),
  })
}

fn propose<E>(
  part: Part,
  calculation: Calculation,
  clues: [Clue],
  read_word: fn(Part, Position) -> u64 fails E,
) -> Repair? fails E {
  Correction { position, amount } = try search.locate(clues, calculation.words(part))
  found = read_word(part, position)

  // If the amount would carry into the next word, then more than one word is wrong.
  proposed = try u64.of(found + amount)

  // With a short divisor, a wrong quotient can also be balanced by making the remainder too large.
  if calculation is :division(d) and part is :remainder {
    if not d.remainder_to_divisor.is_less_with(position, found, proposed) { return none }
  }

  Repair { part, position, found, proposed }
}
