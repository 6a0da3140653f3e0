// Decides what to tell the user: that the calculation passes, how to repair it, or why there's no
// repair.
part proofs/verdict

import ./calculation {
  Calculation, Contents, Kind, Part, balancing_is_exact, search_covers_the_damage,
  shortfall_is_the_error, top_word_bounds,
}
import ./numbers { place, value_in, word_at }
import ./primes { Primes, search_count }
import ./search { Clue, Correction }
import ./word { Position }

// A new value for one word of the result.
pub data Repair { part: Part, position: Position, found: u64, proposed: u64 }

pub fn Repair.correction(self) -> Correction {
  claim result.position == @position and @found + result.amount == @proposed

  Correction { position: @position, amount: i128(@proposed) - @found }
}

pub spec fn Repair.change(self) -> Int { (Int(@proposed) - Int(@found)) * place(8 * @position) }

// Whether just this word of the result is damaged, and this is what it should be.
pub spec fn Repair.mends(self, kind: Kind, files: Contents) -> Bool {
  opaque

  @found == word_at(files.bytes(@part), @position)
    and @proposed != @found
    and kind.is_correct_with(files, @part, @change())
}

// Whether it's a repair to a word that the files have, after which they'd pass.
pub spec fn Repair.passes(self, kind: Kind, files: Contents, primes: Primes) -> Bool {
  remainder = value_in(files.remainder) + if @part is :remainder { @change() } else { 0 }
  @found == word_at(files.bytes(@part), @position)
    and kind.balances_with(files, @part, @change(), primes)
    and if kind is :division { remainder < value_in(files.b) } else { @part is :answer }
}

// Whether these primes happen to hide the files' error, or to make it look like another. That's so
// if all six divide it, if two search primes divide the divisor, or if all three search primes
// divide what a wrong correction would leave of it.
pub spec fn are_unlucky(primes: Primes, calculation: Calculation, files: Contents) -> Bool {
  opaque

  calculation.kind().balances_with(files, :answer, 0, primes)
    or (any part: Part { usable_primes(part, calculation, primes) < 2 })
    or any part: Part {
      any decoy: Correction { is_decoy(decoy, part, primes, calculation, files) }
    }
}

spec fn usable_primes(part: Part, calculation: Calculation, primes: Primes) -> Int {
  range_list(0, search_count)
    .count(i => calculation.multiplier(part, i) % primes.moduli[i].value != 0)
}

spec fn is_decoy(
  decoy: Correction,
  part: Part,
  primes: Primes,
  calculation: Calculation,
  files: Contents,
) -> Bool {
  opaque

  error = calculation.kind().error(files, part, decoy.value())
  decoy.position < calculation.words(part)
    and error != 0
    and every i in 0..search_count { primes.moduli[i].equates(error, 0) }
}

// Whether this is the repair that the user has to be given.
pub spec fn Repair.is_owed(
  self,
  calculation: Calculation,
  files: Contents,
  primes: Primes,
) -> Bool {
  opaque

  calculation.stands_for(files, primes)
    and @mends(calculation.kind(), files)
    and not are_unlucky(primes, calculation, files)
}

pub type NoRepair =
  | no_single_word
  | failed_fresh_primes
  | zero_divisor
  | oversized_remainder  // and the equation balances, so the quotient is wrong too
  // two of the search primes divide the divisor, which hides the quotient from them
  | unlucky_primes

pub type Verdict = passes | repairable(Repair) | wrong(NoRepair)

// `read_word` returns a word of the result, and is only asked for one that the search points to.
pub fn judge<E>(
  calculation: Calculation,
  primes: Primes,
  read_word: fn(Part, Position) -> u64 fails E,
) -> Verdict fails E {
  claim calculation.passes(primes) == (succeeds and result is :passes)

  // A repair balances the equation for all the primes, including the fresh ones.
  claim if succeeds and result is :repairable(repair) {
    calculation.corrected(repair.part, repair.correction(), primes).balances(primes)
  }

  // The search never sees the fresh primes, or any residue for one.
  claim before search.locate(clues, words) {
    any part: Part {
      are_search_clues(clues, part, calculation, primes) and words == calculation.words(part)
    }
  }

  // A repair is just what the search found, and only one is ever tried on the fresh primes.
  claim if succeeds and result is :repairable(repair) {
    any search.locate(_, _) returned found { found == repair.correction() }
  }

  claim Calculation.corrected.calls.size <= 1

  if calculation.passes(primes) { return :passes }
  if beyond_repair(calculation, primes) is some(reason) { return :wrong(reason) }

  if calculation is :division(_)
      and try_part(:remainder, calculation, primes, read_word) is some(verdict) {
    return verdict
  }

  // No change to the quotient would bring the remainder below the divisor.
  if calculation.has_oversized_remainder() { return :wrong(:no_single_word) }
  try_part(:answer, calculation, primes, read_word) else :wrong(:no_single_word)
}

// Why there's no point in searching, if there isn't.
fn beyond_repair(calculation: Calculation, primes: Primes) -> NoRepair? {
  if calculation is :division(d) and d.divisor_words == 0 { return :zero_divisor }
  if calculation.balances(primes) { :oversized_remainder } else { none }
}

// Returns none if no word of this part explains the error.
fn try_part<E>(
  part: Part,
  calculation: Calculation,
  primes: Primes,
  read_word: fn(Part, Position) -> u64 fails E,
) -> Verdict? fails E {
  if not can_search(part, calculation, primes) { return :wrong(:unlucky_primes) }
  correction = try search_part(part, calculation, primes)
  found = read_word(part, correction.position)
  repair = try propose(part, calculation, correction, found, proof_only(primes))
  if is_confirmed(repair, calculation, primes) {
    :repairable(repair)
  } else {
    :wrong(:failed_fresh_primes)
  }
}

fn can_search(part: Part, calculation: Calculation, primes: Primes) -> Bool {
  claim every files: Contents { result or are_unlucky(primes, calculation, files) } by {
    prove result == (usable_primes(part, calculation, primes) >= 2)
  }

  search.can_locate(clues_about(part, calculation, primes))
}

fn search_part(part: Part, calculation: Calculation, primes: Primes) -> Correction? {
  claim every files: Contents {
    every repair: Repair {
      if repair.is_owed(calculation, files, primes) {
        repair.is_served_by(result, part, calculation, files)
      }
    }
  }

  clues = clues_about(part, calculation, primes)
  found = search.locate(clues, calculation.words(part))
  prove every files: Contents {
    every repair: Repair {
      if repair.is_owed(calculation, files, primes) {
        repair.is_served_by(found, part, calculation, files)
      }
    }
  } by {
    repair.is_within_reach(clues, part, calculation, files, primes)
    repair.has_no_rival(found, clues, part, calculation, files, primes)
  }

  found
}

// What each search prime says about a part, if that's the damaged one.
fn clues_about(part: Part, calculation: Calculation, primes: Primes) -> List<Clue> {
  claim are_search_clues(result, part, calculation, primes)

  List.filled_by(search_count, i => Clue {
    modulus: primes.moduli[i],
    discrepancy: calculation.discrepancy(i, primes.moduli[i]),
    multiplier: calculation.multiplier(part, i),
  })
}

// Whether all that's in the clues comes from the search primes, and from the residues for those.
spec fn are_search_clues(
  clues: [Clue],
  part: Part,
  calculation: Calculation,
  primes: Primes,
) -> Bool {
  opaque

  clues.size == search_count and every i, clue in clues {
    clue.modulus == primes.moduli[i]
      and clue.discrepancy == calculation.shortfall(i).floor_mod(clue.modulus.value)
      and clue.multiplier == calculation.multiplier(part, i)
  }
}

fn propose(
  part: Part,
  calculation: Calculation,
  correction: Correction,
  found: u64,
  primes: ProofOnly<Primes>,
) -> Repair? {
  claim if result is some(repair) {
    repair.part == part and repair.found == found and repair.correction() == correction
  }

  // It's refused just when it carries, or leaves the remainder no smaller than the divisor.
  claim every files: Contents {
    if calculation is :division(d)
        and part is :remainder
        and d.remainder_to_divisor.compares(files.remainder, files.b)
        and found == word_at(files.remainder, correction.position)
        and 0 <= found + correction.amount < 1 << 64 {
      (result is not none)
        == (0 <= value_in(files.remainder) + correction.value() < value_in(files.b))
    }
  } by {
    word_is_part_of_number(files.remainder, correction.position)
    if calculation is :division(division) {
      division.remainder_to_divisor.is_less_with_is_exact(
        files.remainder,
        files.b,
        correction.position,
        found,
        u64(found + correction.amount),
      )
    }
  }

  // So of what the search finds, it accepts the right repair, and no rival in the remainder.
  claim every files: Contents {
    every repair: Repair {
      if repair.is_owed(calculation, files, primes)
          and repair.is_served_by(correction, part, calculation, files)
          and found == word_at(files.bytes(part), correction.position) {
        if part == repair.part {
          result == repair
        } else {
          part is :answer or calculation is not :division(_) or result is none
        }
      }
    }
  }

  // If the amount would carry into the next word, then more than one word is wrong.
  Correction { position, amount } = correction
  proposed = try u64.of(found + amount)

  // With a short divisor, a wrong quotient can also be balanced by making the remainder too large.
  if calculation is :division(d) and part is :remainder {
    if not d.remainder_to_divisor.is_less_with(position, found, proposed) { return none }
  }

  Repair { part, position, found, proposed }
}

fn is_confirmed(repair: Repair, calculation: Calculation, primes: Primes) -> Bool {
  claim every files: Contents {
    if calculation.stands_for(files, primes) {
      result == calculation.kind().balances_with(files, repair.part, repair.change(), primes)
    }
  } by {
    balancing_is_exact(calculation, files, primes, repair.part, repair.correction().value())
  }

  calculation.corrected(repair.part, repair.correction(), primes).balances(primes)
}
