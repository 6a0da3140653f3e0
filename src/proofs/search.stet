// Why the search can't pass over a correction that fits its clues.
part of search

spec fn are_powers(powers: Pair, base: Pair, exponent: Int, moduli: [Modulus; 2]) -> Bool {
  opaque

  moduli[0].equates(powers[0], base[0].power(exponent))
    and moduli[1].equates(powers[1], base[1].power(exponent))
}

proof fn next_powers(powers: Pair, base: Pair, exponent: Int, moduli: [Modulus; 2]) {
  require exponent >= 0, are_powers(powers, base, exponent, moduli)
  claim are_powers(multiply(moduli, powers, base), base, exponent + 1, moduli)
}

spec fn is_group(
  group: Group,
  g: Int,
  moduli: [Modulus; 2],
  inverses: Pair,
  factors: [Pair],
) -> Bool {
  opaque

  0 <= g < factors.size / group_words and every k in 0..group_words {
    group.is_for(k, moduli, inverses, factors[g * group_words + k])
  }
}

spec fn Slide.reduces(self, value: Int, residues: Pair) -> Bool {
  @moduli[0].equates(residues[0], value) and @moduli[1].equates(residues[1], value)
}

spec fn Slide.points_to(self, correction: Correction) -> Bool {
  opaque

  @reduces(correction.value(), @missing)
}

// Whether these are the residues of the missing value, slid down to this position.
spec fn Slide.is_at(self, position: Int, residues: Pair) -> Bool {
  opaque

  @moduli[0].equates(residues[0], @missing[0] * @one_word[0].power(position))
    and @moduli[1].equates(residues[1], @missing[1] * @one_word[1].power(position))
}

// Whether there's nothing to find at this position.
spec fn Slide.is_clear_at(self, clues: [Clue], position: Int) -> Bool {
  opaque

  every hidden: Correction {
    not (hidden.position == position and @points_to(hidden) and hidden.fits(clues))
  }
}

spec fn Slide.is_clear(self, clues: [Clue], from: Int, to: Int) -> Bool {
  every position in from..to { @is_clear_at(clues, position) }
}

proof fn Slide.slides_down(self, position: Int, residues: Pair, words: Int) {
  require position >= 0, 0 <= words < @factors.size, @is_at(position, residues)
  claim @is_at(position + words, @down(residues, words))

  prove every i, modulus in @moduli {
    modulus.equates(
      residues[i] * @factors[words][i],
      @missing[i] * @one_word[i].power(position + words),
    )
  } by {
    power_of_sum(@one_word[i], position, words)
    modulus.products_equate(
      residues[i],
      @missing[i] * @one_word[i].power(position),
      @factors[words][i],
      @one_word[i].power(words),
    )
  }
}

proof fn sliding_undoes_place(modulus: Modulus, one_word: Int, position: Int) {
  require position >= 0, modulus.equates(one_word * word_base, 1)
  decreases position
  claim modulus.equates(one_word.power(position) * place(word_bytes * position), 1)

  if position > 0 {
    spec below = position - 1
    sliding_undoes_place(modulus, one_word, below)
    numbers.places_multiply(word_bytes * below, word_bytes)
  }
}

proof fn Slide.leaves_the_amount(self, hidden: Correction, residues: Pair) {
  require @points_to(hidden), @is_at(hidden.position, residues)
  claim @reduces(hidden.amount, residues)

  prove every i, modulus in @moduli { modulus.equates(residues[i], hidden.amount) } by {
    sliding_undoes_place(modulus, @one_word[i], hidden.position)
  }
}

proof fn Slide.only_zero_is_missing(self, hidden: Correction) {
  require @points_to(hidden), @missing == [0, 0]
  claim hidden.amount == 0

  @leaves_the_amount(hidden, [0, 0])
  @joining_gives_amount([0, 0], 0, hidden.amount)
}

proof fn Slide.joining_gives_amount(self, residues: Pair, steps: Int, amount: Amount) {
  spec (p, q) = (@moduli[0].value, @moduli[1].value)
  spec value = steps * p + residues[0]

  require @reduces(amount, residues), residues[0] < p, 0 <= steps < q
  require @moduli[1].equates(steps, (residues[1] - residues[0]) * @inverses[1])

  claim value == if amount < 0 { amount + p * q } else { amount }

  sieve.both_divide(@moduli, @inverses, value - amount)
  prove p * q > 1 << 122 and 0 <= value < p * q
}

proof fn Slide.sieve_clears_the_rest(
  self,
  clues: [Clue],
  start: Int,
  residues: Pair,
  g: Int,
  mask: u32,
) {
  require start >= 0,
    @is_at(start, residues),
    0 <= g < @groups.size,
    @groups[g].is_sifted(residues, mask)

  spec first = start + g * group_words
  claim every position in first..first + group_words {
    has_bit(u64(mask), position - first) or @is_clear_at(clues, position)
  }

  prove every hidden: Correction {
    if first <= hidden.position < first + group_words and @points_to(hidden) {
      has_bit(u64(mask), hidden.position - first)
    }
  } by {
    spec (step, k) = (hidden.position - start, hidden.position - first)
    @slides_down(start, residues, step)
    @leaves_the_amount(hidden, @down(residues, step))
    unfold is_group(@groups[g], g, @moduli, @inverses, @factors)
    @groups[g].misses_none(k, @moduli, @inverses, @factors[step], residues, hidden.amount)
  }
}
