// Why one damaged word gets its own repair, and no other.
part of verdict

// Whether a search of one part found this repair, or else nothing that could be taken for it.
spec fn Repair.is_served_by(
  self,
  found: Correction?,
  part: Part,
  calculation: Calculation,
  files: Contents,
) -> Bool {
  opaque

  claim if result and found is none { part != @part }

  if part == @part { return found == @correction() }
  other = found else return true
  part is :answer
    or calculation is not :division(_)
    or not (0 <= value_in(files.remainder) + other.value() < value_in(files.b))
}

// Nothing that `judge` tests before or after its search stands in the way of this repair.
pub proof fn Repair.is_searched_for(
  self,
  calculation: Calculation,
  files: Contents,
  primes: Primes,
) {
  require calculation.stands_for(files, primes),
    @mends(calculation.kind(), files),
    not are_unlucky(primes, calculation, files)
  claim @is_owed(calculation, files, primes), @found == word_at(files.bytes(@part), @position)
  claim not calculation.passes(primes), beyond_repair(calculation, primes) is none
  claim if @part is :answer {
    not calculation.has_oversized_remainder()
  } else {
    calculation is :division(_)
  }

  claim calculation.kind().balances_with(files, @part, @change(), primes)

  unfold @mends(calculation.kind(), files)
  balancing_is_exact(calculation, files, primes, :answer, 0)
  if calculation is :division(d) {
    top_word_bounds(files.b, d.divisor_words)
    d.remainder_to_divisor.is_less_is_exact(files.remainder, files.b)
  }
}

proof fn Repair.is_within_reach(
  self,
  clues: [Clue],
  part: Part,
  calculation: Calculation,
  files: Contents,
  primes: Primes,
) {
  require @is_owed(calculation, files, primes), are_search_clues(clues, part, calculation, primes)

  spec hidden = @correction()
  claim if part == @part {
    hidden.position < calculation.words(part) and hidden.amount != 0 and hidden.fits(clues)
  }

  if part != @part { return }
  search_covers_the_damage(calculation, files, primes, part, hidden)
  fitting_is_exact(hidden, clues, part, calculation, files, primes)
}

proof fn fitting_is_exact(
  correction: Correction,
  clues: [Clue],
  part: Part,
  calculation: Calculation,
  files: Contents,
  primes: Primes,
) {
  require calculation.stands_for(files, primes), are_search_clues(clues, part, calculation, primes)

  spec error = calculation.kind().error(files, part, correction.value())
  claim correction.fits(clues) == every i in 0..search_count { primes.moduli[i].equates(error, 0) }

  prove every i, clue in clues {
    primes.moduli[i].equates(error, 0)
      == ((correction.value() * clue.multiplier).floor_mod(clue.modulus.value) == clue.discrepancy)
  } by {
    shortfall_is_the_error(calculation, files, primes, part, correction.value(), i)
  }
}

proof fn Repair.has_no_rival(
  self,
  found: Correction?,
  clues: [Clue],
  part: Part,
  calculation: Calculation,
  files: Contents,
  primes: Primes,
) {
  require @is_owed(calculation, files, primes), are_search_clues(clues, part, calculation, primes)
  require if found is some(other) {
    other.position < calculation.words(part) and other.fits(clues)
  } else {
    part != @part
  }

  claim @is_served_by(found, part, calculation, files)

  unfold @is_owed(calculation, files, primes)
  if found is some(other) {
    prove calculation.kind().error(files, part, other.value()) == 0 by {
      fitting_is_exact(other, clues, part, calculation, files, primes)
    }

    only_one_change_is_right(calculation.kind(), files, @part, @change(), part, other.value())
    if part == @part {
      only_one_word_makes_a_change(@correction(), other)
      only_one_word_makes_a_change(other, @correction())
    }
  }
}

proof fn only_one_change_is_right(
  kind: Kind,
  files: Contents,
  part: Part,
  change: Int,
  other_part: Part,
  other: Int,
) {
  require kind.is_correct_with(files, part, change),
    change != 0,
    kind.error(files, other_part, other) == 0

  spec (a, b) = (value_in(files.a), value_in(files.b))
  spec remainder = value_in(files.remainder) + other
  claim if part == other_part { other == change }
  claim if kind is :division and part is :answer and other_part is :remainder {
    not (0 <= remainder < b)
  }

  if kind is :division and other_part is :remainder and 0 <= remainder < b {
    division_is_unique(a, b, value_in(files.answer), remainder)
  }
}

proof fn only_one_word_makes_a_change(low: Correction, high: Correction) {
  require low.value() == high.value(), low.value() != 0
  claim if low.position <= high.position { low == high }

  if low.position < high.position {
    numbers.places_multiply(8 * low.position, 8)
    numbers.places_grow(8 * low.position + 8, 8 * high.position)
  }
}

// A word can be lowered as far as zero without making its number negative.
proof fn word_is_part_of_number(bytes: [u8], position: Position) {
  claim word_at(bytes, position) * place(8 * position) <= value_in(bytes)

  numbers.padding_adds_nothing(bytes, 8 * position + 8 + bytes.size)
  numbers.value_splits(bytes, 0, 8 * position + 8, bytes.size)
  numbers.value_splits(bytes, 0, 8 * position, 8)
}
