import big { Integer }
import sim
import ./primes { Primes, search_count }
import ./samples { fixed_primes }

// The clues that a correction leaves, worked out with big integers.
fn clues_for(primes: Primes, position: Size, amount: i128) -> List<Clue> {
  value = Integer.from_i128(amount).shl(64 * position)
  primes.moduli[..search_count].map(modulus => {
    division = value.div_rem_floor(Integer.from_int(modulus.value)) else panic("it isn't zero")
    Clue { modulus, discrepancy: division.remainder.to_int() else panic("it's below the modulus") }
  })
}

test "any change to any word is found" (position: u8, above: u8, right: u64, wrong: u64) {
  amount = i128(right) - wrong
  found = locate(clues_for(Primes.draw(), position, amount), Int(position) + above + 1)
  expect found == if amount == 0 { none } else { Correction { position, amount } }
}

test "the smallest and largest amounts are found at every position of a short number" {
  words = each(1..=9)
  position = each(0..words)
  amount = each(1 - word_base, -1, 1, word_base - 1)
  expect locate(clues_for(fixed_primes(), position, amount), words)
    == Correction { position, amount }
}

test "nothing is found past the last word" {
  words = each(0..=9)
  expect locate(clues_for(fixed_primes(), words, 5), words) is none
}

test "a change to two words isn't taken for a change to one" {
  amount = each(word_base + 1, -word_base - 1)
  expect locate(clues_for(fixed_primes(), 3, amount), 10) is none
}

test "every clue has to be explained" {
  var clues = clues_for(fixed_primes(), 3, 5)
  clues[each(0..search_count)].discrepancy += 1
  expect locate(clues, 10) is none
}

fn clues_of(primes: Primes, correction: Correction) -> List<Clue> {
  primes.moduli[..search_count].map(modulus => Clue {
    modulus,
    discrepancy: correction.residue(modulus),
  })
}

test "the words at the edges of a group, a stride and a job are searched" {
  set_time_limit(120s)
  correction = Correction {
    position: each(group_words, stride_words, least_job_words, 5 * least_job_words) - each(0, 1),
    amount: -77,
  }

  expect locate(clues_of(fixed_primes(), correction), 5 * least_job_words + 1) == correction
}

// That's the search of a product whose operands have 2^48 bytes each.
test "the last word of the longest search is found" {
  words = 1 << 46
  correction = Correction { position: words - 1, amount: -77 }
  clues = clues_of(fixed_primes(), correction)
  last_stride = Job { start: words - stride_words, end: words }
  expect locate_in(last_stride, clues, Slide(clues[0], clues[1], words)) == correction
}

test "the sieve misses no position of a stride" (right: u64, wrong: u64) {
  primes = Primes.draw()
  amount = i128(right) - wrong
  clues = clues_of(primes, Correction { position: stride_words, amount })
  slide = Slide(clues[0], clues[1], stride_words)
  var suspects = List.filled(slide.groups.size, u32(0))
  step = Sim.below(stride_words)
  sieve.sift(slide.groups, slide.at(stride_words - step), edit suspects)
  expect (suspects[step / group_words] >> (step % group_words)) & 1 == 1

  // If it ruled nothing out, the search would be right but slow.
  expect amount == 0 or suspects.sum(mask => mask.count_ones()) < stride_words / 8
}

// Slides down one word at a time, and works out the exact value at each.
fn plain_locate(clues: [Clue], words: Position) -> Correction? {
  (p, q) = (clues[0].modulus, clues[1].modulus)
  (p_word, q_word) = (p.inverse(p.power(2, 64)), q.inverse(q.power(2, 64)))
  p_inverse = q.inverse(p.value)
  var x = p.multiply(clues[0].discrepancy, p.inverse(clues[0].multiplier))
  var y = q.multiply(clues[1].discrepancy, q.inverse(clues[1].multiplier))
  for position in 0..words {
    value = i128(q.multiply(q.subtract(y, x), p_inverse)) * p.value + x
    for candidate in [value, value - i128(p.value) * q.value] {
      amount = Amount.of(candidate) else continue
      if amount != 0 and explains(Correction { position, amount }, clues) {
        return Correction { position, amount }
      }
    }

    (x, y) = (p.multiply(x, p_word), q.multiply(y, q_word))
  }

  none
}

test "the search finds what a plain slide does" (amount: i128, multiplier: u32) {
  (position, words) = (Sim.below(3 * stride_words), Sim.below(3 * stride_words))
  planted = amount >> Sim.below(128)
  clues = clues_for(Primes.draw(), position, planted).map(clue => Clue {
    modulus: clue.modulus,
    discrepancy: clue.modulus.multiply(clue.discrepancy, Int(multiplier) + 1),
    multiplier: Int(multiplier) + 1,
  })

  expect locate(clues, words) == plain_locate(clues, words)
}
