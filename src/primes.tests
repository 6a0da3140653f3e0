// These lists came from GNU factor.
test "the primes at each end of the range" {
  offsets = List.filled_by(300, i => i + 1)
  expect offsets.filter(n => is_prime((1 << 61) + n)) == [15, 21, 57, 65, 135, 197, 221, 255]
  expect offsets.filter(n => is_prime((1 << 62) - n))
    == [57, 87, 117, 143, 153, 167, 171, 195, 203, 273, 287]
}

test "composites with no small factor" {
  expect not is_prime(149_491 * 747_451 * 34_233_211)  // It fools every base up to 31.
  expect not is_prime(2_147_483_647 * 2_147_483_647)
}

test "a set needs six different primes" {
  five: List<ModulusValue> = [57, 87, 117, 143, 153].map(n => ModulusValue((1 << 62) - n))
  expect Primes.of(five + [(1 << 62) - 167]) is not none
  expect Primes.of(five) is none
  expect Primes.of(five + [five[0]]) is none
  expect Primes.of(five + [(1 << 62) - 1]) is none
}

test "each draw gives new primes" {
  drawn = Primes.draw().moduli + Primes.draw().moduli
  expect Set.of(drawn.map(modulus => modulus.value)).size == 2 * prime_count
}
