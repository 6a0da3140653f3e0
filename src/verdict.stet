// Decides what to tell the user: that the calculation passes, how to repair it, or why there's no
// repair.
import ./calculation { Calculation }
import ./modular { Modulus }
import ./primes { Primes, search_count }
import ./search { Clue, Correction, Position }

// A new value for one word of the result.
pub data Repair { position: Position, found: u64, proposed: u64 }

pub fn Repair.correction(self) -> Correction {
  claim result.position == @position and @found + result.amount == @proposed

  Correction { position: @position, amount: i128(@proposed) - @found }
}

pub type NoRepair = no_single_word | failed_fresh_primes

pub type Verdict = passes | repairable(Repair) | wrong(NoRepair)

// `read_word` returns a word of the result, and is only asked for one that the search points to.
pub fn judge<E>(
  calculation: Calculation,
  primes: Primes,
  read_word: fn(Position) -> u64 fails E,
) -> Verdict fails E {
  claim calculation.passes(primes) == (succeeds and result is :passes)

  // A repair passes all the primes, including the fresh ones.
  claim if succeeds and result is :repairable(repair) {
    calculation.corrected(repair.correction(), primes).passes(primes)
  }

  if calculation.passes(primes) { return :passes }

  // The search isn't given the fresh primes, and gets only one try at passing them.
  repair = propose(calculation, primes.moduli[..search_count], read_word)
    else return :wrong(:no_single_word)
  if calculation.corrected(repair.correction(), primes).passes(primes) {
    :repairable(repair)
  } else {
    :wrong(:failed_fresh_primes)
  }
}

fn propose<E>(
  calculation: Calculation,
  moduli: [Modulus],
  read_word: fn(Position) -> u64 fails E,
) -> Repair? fails E {
  require moduli.size == search_count

  clues = List.filled_by(search_count, i => Clue {
    modulus: moduli[i],
    residue: calculation.discrepancy(i, moduli[i]),
  })

  correction = try search.locate([clues[0], clues[1], clues[2]], calculation.result_words())
  found = read_word(correction.position)

  // If the amount would carry into the next word, then more than one word is wrong.
  proposed = try u64.of(found + correction.amount)
  Repair { position: correction.position, found, proposed }
}
