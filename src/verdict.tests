import big { Nat }
import ./calculation { Division }
import ./comparison { Comparison }
import ./samples {
  bytes_of, fixed_primes, number, plain_difference, plain_sum, prime_values, value_of, with_word,
  word_of, words,
}

type Operation = sum | product

fn Operation.answer(self, a: [u8], b: [u8]) -> List<u8> {
  bytes_of(match self {
    :sum => value_of(a).add(value_of(b))
    :product => value_of(a).mul(value_of(b))
  })
}

fn Operation.verdict(self, a: [u8], b: [u8], claimed: [u8]) -> Verdict {
  primes = fixed_primes()
  calculation: Calculation = match self {
    :sum => :sum(plain_sum(primes, a, b, claimed))
    :product => :product(number(primes, a), number(primes, b), number(primes, claimed))
  }

  judge(calculation, primes, (_, position) => word_of(claimed, position))
}

test "any one damaged word is put right" (
  operation: Operation,
  a: List<u64>,
  b: List<u64>,
  place: u8,
  found: u64,
) {
  answer = operation.answer(words(a), words(b))
  position = Int(place) % (answer.size / 8 + 2)
  proposed = word_of(answer, position)
  expect operation.verdict(words(a), words(b), with_word(answer, position, found))
    == if found == proposed {
      :passes
    } else {
      :repairable(Repair { part: :answer, position, found, proposed })
    }
}

test "a top word that's missing from the file is put back" {
  ones = words([u64.max_value()])
  expect Operation.sum.verdict(ones, [1], [])
    == :repairable(Repair { part: :answer, position: 1, found: 0, proposed: 1 })
  expect Operation.product.verdict(ones, ones, [1])
    == :repairable(Repair { part: :answer, position: 1, found: 0, proposed: u64.max_value() - 1 })
}

test "two damaged words get no repair" {
  expect Operation.sum.verdict(words([1, 2, 3]), [], words([0, 2, 4])) == :wrong(:no_single_word)
}

test "a small error that carries across words gets no repair" {
  (below, above) = (words([u64.max_value(), 0]), words([0, 1]))
  expect Operation.sum.verdict(above, [], below) == :wrong(:no_single_word)
  expect Operation.sum.verdict(below, [], above) == :wrong(:no_single_word)
}

// To every prime but one, this error looks like a 5 that's missing from the lowest word.
test "any one fresh prime can reject a repair that fooled the search" {
  witness = each(search_count..prime_values.size)
  var disguise = Nat.from_u64(1)
  for i, value in prime_values {
    if i != witness { disguise = disguise.mul(Nat.from_u64(u64(value))) }
  }

  expect Operation.sum.verdict(bytes_of(disguise), [5], []) == :wrong(:failed_fresh_primes)
}

fn division_verdict(dividend: [u8], divisor: [u8], quotient: [u8], remainder: [u8]) -> Verdict {
  division_verdict_with(fixed_primes(), dividend, divisor, quotient, remainder)
}

fn division_verdict_with(
  primes: Primes,
  dividend: [u8],
  divisor: [u8],
  quotient: [u8],
  remainder: [u8],
) -> Verdict {
  size = max(divisor.size, remainder.size) / 8 + 1
  division = Division {
    dividend_size: dividend.size,
    remainder_size: remainder.size,
    difference: plain_difference(primes, dividend, remainder),
    divisor: number(primes, divisor),
    quotient: number(primes, quotient),
    remainder_to_divisor: Comparison.of(
      with_word(remainder, size, 0),
      with_word(divisor, size, 0),
      0,
    ),
    divisor_words: bytes_of(value_of(divisor)).size.ceil_div(8),
  }

  judge(:division(division), primes, (part, position) => {
    word_of(if part is :answer { quotient } else { remainder }, position)
  })
}

test "any one damaged word of a quotient or a remainder is put right" (
  a: List<u64>,
  b: List<u64>,
  part: Part,
  place: u8,
  found: u64,
) {
  (dividend, divisor) = (words(a), words(b))
  exact = value_of(dividend).div_rem(value_of(divisor)) else {
    expect division_verdict(dividend, divisor, [], dividend) == :wrong(:zero_divisor)
    return
  }

  var quotient = bytes_of(exact.quotient), remainder = bytes_of(exact.remainder)
  edit damaged = if part is :answer { quotient } else { remainder }
  position = Int(place) % (damaged.size / 8 + 2)
  proposed = word_of(damaged, position)
  damaged = with_word(damaged, position, found)

  // The primes are drawn, as in a real run, since a generated input can be aimed at fixed ones.
  expect division_verdict_with(Primes.draw(), dividend, divisor, quotient, remainder)
    == if found == proposed {
      :passes
    } else {
      :repairable(Repair { part, position, found, proposed })
    }
}

test "a quotient's top word is put back, however many zeros are above its divisor" {
  dividend = words([0, 0, 0, 15])
  divisor = words([0, 3]) + List.filled(each(0, 8, 40), u8(0))
  expect division_verdict(dividend, divisor, [], [])
    == :repairable(Repair { part: :answer, position: 2, found: 0, proposed: 5 })
}

test "every claim about a small division gets the right verdict" {
  (a, b) = (u8(each(0..8)), u8(each(1..5)))
  for q in 0..9 {
    for r in 0..9 {
      expected: Verdict = match (q == a / b, r == a % b) {
        (true, true) => :passes
        (false, true) =>
          :repairable(Repair { part: :answer, position: 0, found: u64(q), proposed: a / b })
        (true, false) =>
          :repairable(Repair { part: :remainder, position: 0, found: u64(r), proposed: a % b })
        (false, false) =>
          :wrong(if q * b + r == a { :oversized_remainder } else { :no_single_word })
      }

      expect division_verdict([a], [b], [u8(q)], [u8(r)]) == expected
    }
  }
}

test "a quotient is repaired even if a search prime divides the divisor" {
  divisor = words([u64(prime_values[each(0..search_count)])])
  expect division_verdict(divisor, divisor, [1], []) == :passes
  expect division_verdict([], divisor, [1], [])
    == :repairable(Repair { part: :answer, position: 0, found: 1, proposed: 0 })
}

test "two primes that divide the divisor can't spoil a pass, and are owned up to in a search" {
  divisor = Operation.product.answer(words([u64(prime_values[0])]), words([u64(prime_values[2])]))
  expect division_verdict(divisor, divisor, [1], []) == :passes
  expect division_verdict(divisor, divisor, [2], []) == :wrong(:unlucky_primes)
}

// The divisor is the first search prime. To the other two, this error looks like one in word 0.
test "a quotient that fools one run's search gets no repair there, and the right one in another" {
  (divisor, found) = (words([u64(prime_values[0])]), u64((1 << 59) - 8))
  quotient = words([0, found])
  expect division_verdict([], divisor, quotient, []) == :wrong(:failed_fresh_primes)
  expect division_verdict_with(Primes.draw(), [], divisor, quotient, [])
    == :repairable(Repair { part: :answer, position: 1, found, proposed: 0 })
}
