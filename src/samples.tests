// Fixed primes, sample data and plain arithmetic that the tests share.
import big { Nat }
import codec
import random
import ./calculation { Number, Sum }
import ./layout { Format }
import ./modular { ModulusValue }
import ./primes { Primes, Residues }

// Three from each end of the range, with both ends among the search primes and the fresh ones.
pub const prime_values: [ModulusValue; 6] = [
  (1 << 62) - 57,
  (1 << 61) + 15,
  (1 << 62) - 87,
  (1 << 61) + 21,
  (1 << 62) - 117,
  (1 << 61) + 57,
]

pub fn fixed_primes() -> Primes { Primes.of(prime_values) else panic("these are primes") }

pub fn noise(size: Size, seed: Int) -> List<u8> {
  var rng = random.new(seed)
  List.filled_by(size, _ => u8(rng.below(256)))
}

// The residues of a number by long division, a byte at a time.
pub fn plain_residues(primes: Primes, bytes: [u8]) -> Residues {
  var residues: Residues = [0; 6]
  for i, modulus in primes.moduli {
    for byte in reverse bytes {
      residues[i] = Int((i128(residues[i]) * 256 + byte) % modulus.value)
    }
  }

  residues
}

pub fn value_of(bytes: [u8]) -> Nat { Nat.from_bytes(bytes.reversed()) }

// A number's file, with no zeros at the top.
pub fn bytes_of(value: Nat) -> List<u8> { value.bytes().reversed() }

// The file that holds the same number as this raw one, and has the same size if that isn't zero.
pub fn in_format(format: Format, raw: [u8]) -> List<u8> {
  match format {
    :raw => raw
    :gmp => concat([u32(raw.size).be_bytes(), raw.reversed()])
    :hex => concat([if raw.is_empty() { "0" } else { codec.hex(raw.reversed()) }, "\n"])
  }
}

// The raw file of the number that a file holds, or none if the file doesn't fit its format.
pub fn plain_read(format: Format, file: [u8]) -> List<u8>? {
  match format {
    :raw => copy file
    :gmp => {
      count = try file.be32(0)
      if count < 1 << 31 and count == file.size - 4 { file[4..].reversed() } else { none }
    }
    :hex => {
      line = file.strip_prefix("0x") else file.strip_prefix("0X") else file
      digits = line.strip_suffix("\r\n") else line.strip_suffix("\n") else line
      if digits.is_empty() { return none }
      (try codec.from_hex(concat(["0".repeat(digits.size % 2), digits]))).reversed()
    }
  }
}

pub fn number(primes: Primes, bytes: [u8]) -> Number {
  Number { size: bytes.size, residues: plain_residues(primes, bytes) }
}

pub fn plain_difference(primes: Primes, a: [u8], b: [u8]) -> Residues {
  primes.subtract(plain_residues(primes, a), plain_residues(primes, b))
}

// A sum, with each of its numbers reduced by itself.
pub fn plain_sum(primes: Primes, a: [u8], b: [u8], sum: [u8]) -> Sum {
  operands = primes.add(plain_residues(primes, a), plain_residues(primes, b))
  excess = primes.subtract(plain_residues(primes, sum), operands)
  Sum { a_size: a.size, b_size: b.size, sum_size: sum.size, excess }
}

// A word of a number, which is zero past the end of its file.
pub fn word_of(bytes: [u8], position: Int) -> u64 {
  (bytes + List.filled(8 * position + 8, u8(0))).load_le64(8 * position)
}

pub fn with_word(bytes: [u8], position: Int, word: u64) -> List<u8> {
  var changed = copy bytes
  changed.grow_to(8 * position + 8, 0)
  changed.store_le64(8 * position, word)
  changed
}

pub fn words(values: [u64]) -> List<u8> { values.flat_map(value => copy value.le_bytes()[..]) }
