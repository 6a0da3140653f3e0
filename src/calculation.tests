import big { Nat }
import ./samples { bytes_of, fixed_primes, number, plain_sum, prime_values, value_of, words }

test "a sum or a product passes just when it's right" (a: List<u8>, b: List<u8>, error: u64) {
  primes = fixed_primes()
  (x, y) = (number(primes, a), number(primes, b))
  sum = bytes_of(value_of(a).add(value_of(b)).add(Nat.from_u64(error)))
  product = number(primes, bytes_of(value_of(a).mul(value_of(b)).add(Nat.from_u64(error))))
  expect Calculation.sum(plain_sum(primes, a, b, sum)).passes(primes) == (error == 0)
  expect Calculation.product(x, y, product).passes(primes) == (error == 0)
}

test "any one prime is enough to show that a result is wrong" {
  primes = fixed_primes()
  witness = prime_values[each(0..6)]
  var error = Nat.from_u64(1)
  for value in prime_values {
    if value != witness { error = error.mul(Nat.from_u64(u64(value))) }
  }

  expect not Calculation.sum(plain_sum(primes, [], [], bytes_of(error))).passes(primes)
}

fn kept_sum(sum: [u8]) -> Calculation {
  primes = fixed_primes()
  :sum(Sum { ..plain_sum(primes, [2], [3], sum), own_sum: number(primes, sum).residues })
}

test "correcting a sum gives all that the right sum would" (found: u64, right: u64) {
  primes = fixed_primes()
  correction = Correction { position: 1, amount: i128(right) - found }
  expect kept_sum(words([5, found])).corrected(:answer, correction, primes)
    == kept_sum(words([5, right]))
}
