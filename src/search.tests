import big { Integer }
import ./primes { Primes, search_count }
import ./samples { fixed_primes }

// The clues that a correction leaves, worked out with big integers.
fn clues_for(primes: Primes, position: Size, amount: i128) -> List<Clue> {
  value = Integer.from_i128(amount).shl(64 * position)
  primes.moduli[..search_count].map(modulus => {
    division = value.div_rem_floor(Integer.from_int(modulus.value)) else panic("it isn't zero")
    Clue { modulus, discrepancy: division.remainder.to_int() else panic("it's below the modulus") }
  })
}

test "any change to any word is found" (position: u8, above: u8, right: u64, wrong: u64) {
  amount = i128(right) - wrong
  found = locate(clues_for(Primes.draw(), position, amount), Int(position) + above + 1)
  expect found == if amount == 0 { none } else { Correction { position, amount } }
}

test "the smallest and largest amounts are found at every position of a short number" {
  words = each(1..=9)
  position = each(0..words)
  amount = each(1 - word_base, -1, 1, word_base - 1)
  expect locate(clues_for(fixed_primes(), position, amount), words)
    == Correction { position, amount }
}

test "nothing is found past the last word" {
  words = each(0..=9)
  expect locate(clues_for(fixed_primes(), words, 5), words) is none
}

test "a change to two words isn't taken for a change to one" {
  amount = each(word_base + 1, -word_base - 1)
  expect locate(clues_for(fixed_primes(), 3, amount), 10) is none
}

test "every clue has to be explained" {
  var clues = clues_for(fixed_primes(), 3, 5)
  clues[each(0..search_count)].discrepancy += 1
  expect locate(clues, 10) is none
}

test "the words at the edges of a lane, a job and a round are searched" {
  set_time_limit(120s)
  correction = Correction {
    position: each(lane_words, job_words, round_words) - each(0, 1),
    amount: -77,
  }

  clues =
    fixed_primes().moduli.map(modulus => Clue { modulus, discrepancy: correction.residue(modulus) })
  expect locate(clues[..search_count], round_words + 1) == correction
}
