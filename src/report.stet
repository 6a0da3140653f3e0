// The words of a verdict.
import ./calculation { Calculation }
import ./primes { prime_count }

pub fn passed(calculation: Calculation) -> Text {
  """
    PASSED: the {calculation.kind()} holds modulo {prime_count} random primes.
    This is a probabilistic check, not a proof. The chance that a wrong result
    of this size would pass is less than {odds(calculation.total_size(), prime_count)}.
    """
}

pub fn wrong(calculation: Calculation) -> Text { "WRONG: the {calculation.kind()} doesn't hold." }

// There are about 2^55.6 primes of 62 bits.
const prime_supply_bits = 55

// A bound on the chance that `count` random primes all miss an error, in files of `size` bytes in
// all. They only miss it if they divide it. Even after a repair it has at most 16 bytes more than
// the files, and each prime factor of 62 bits takes up more than 7 of those.
fn odds(size: Int, count: Int) -> Text {
  most_factors = (size + 16) / 7
  bits = count * max(prime_supply_bits - u64(most_factors).bit_width(), 0)
  "1 in 10^{bits * 3 / 10}"  // 2^10 is more than 10^3.
}
