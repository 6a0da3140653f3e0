import big { Nat }
import ./samples {
  bytes_of, fixed_primes, number, prime_values, value_of, with_word, word_of, words,
}

type Operation = sum | product

fn Operation.answer(self, a: [u8], b: [u8]) -> List<u8> {
  bytes_of(match self {
    :sum => value_of(a).add(value_of(b))
    :product => value_of(a).mul(value_of(b))
  })
}

fn Operation.verdict(self, a: [u8], b: [u8], claimed: [u8]) -> Verdict {
  primes = fixed_primes()
  (x, y, z) = (number(primes, a), number(primes, b), number(primes, claimed))
  calculation: Calculation = match self {
    :sum => :sum(x, y, z)
    :product => :product(x, y, z)
  }

  judge(calculation, primes, position => word_of(claimed, position))
}

test "any one damaged word is put right" (
  operation: Operation,
  a: List<u64>,
  b: List<u64>,
  place: u8,
  found: u64,
) {
  answer = operation.answer(words(a), words(b))
  position = Int(place) % (answer.size / 8 + 2)
  proposed = word_of(answer, position)
  expect operation.verdict(words(a), words(b), with_word(answer, position, found))
    == if found == proposed { :passes } else { :repairable(Repair { position, found, proposed }) }
}

test "a top word that's missing from the file is put back" {
  ones = words([u64.max_value()])
  expect Operation.sum.verdict(ones, [1], [])
    == :repairable(Repair { position: 1, found: 0, proposed: 1 })
  expect Operation.product.verdict(ones, ones, [1])
    == :repairable(Repair { position: 1, found: 0, proposed: u64.max_value() - 1 })
}

test "two damaged words get no repair" {
  expect Operation.sum.verdict(words([1, 2, 3]), [], words([0, 2, 4])) == :wrong(:no_single_word)
}

test "a small error that carries across words gets no repair" {
  (below, above) = (words([u64.max_value(), 0]), words([0, 1]))
  expect Operation.sum.verdict(above, [], below) == :wrong(:no_single_word)
  expect Operation.sum.verdict(below, [], above) == :wrong(:no_single_word)
}

// To every prime but one, this error looks like a 5 that's missing from the lowest word.
test "any one fresh prime can reject a repair that fooled the search" {
  witness = each(search_count..prime_values.size)
  var disguise = Nat.from_u64(1)
  for i, value in prime_values {
    if i != witness { disguise = disguise.mul(Nat.from_u64(u64(value))) }
  }

  expect Operation.sum.verdict(bytes_of(disguise), [5], []) == :wrong(:failed_fresh_primes)
}
