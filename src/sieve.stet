// Rules out nearly all of a search's positions, many at a time in vector lanes.
//
// Take a number that's x modulo p and y modulo q, and let q' be the inverse of q modulo p, and p'
// that of p modulo q. As a fraction of p * q, the number is x * q' / p + y * p' / q, less a whole
// number. If it fits in a word, that fraction is within 2^-58 of a whole number.
//
// Sliding the number down j words multiplies x and y by constants. So the fraction at any j is a
// sum of x's and y's 16-bit pieces, each times a fraction from a table. Fractions are held in 32
// bits, and their arithmetic wraps, which drops the whole numbers.
part proofs/sieve

import masks
import ./modular { Modulus, Residue }

// A group's positions each get one bit of a mask.
pub const group_words = 32

// For each of the two primes, a residue is cut into two pairs of pieces.
const pair_count = 4

// No piece is larger than 2^15, the two top ones are half that at most, and the table is rounded to
// the nearest unit. So a sum is out by at most 7 * 2^14 units, which is less than this.
const tolerance = 1 << 17

// A number's residues modulo the two primes.
pub type Pair = [Residue; 2]

// A pair of 16-bit numbers for each position of a group.
type Row = [i16; 2 * group_words]

// What each piece is multiplied by at each position of a group, in two signed halves.
pub type Group {
  high: [Row; pair_count] = [[0; 2 * group_words]; pair_count],
  low: [Row; pair_count] = [[0; 2 * group_words]; pair_count],
}

// `inverses` has q' and p'. `factors` has what x and y are multiplied by at each position.
pub fn Group.new(moduli: [Modulus; 2], inverses: Pair, factors: [Pair]) -> Group {
  require factors.size == group_words
  claim every k in 0..group_words { result.is_for(k, moduli, inverses, factors[k]) }

  var group = Group {}
  for k, factor in factors {
    invariant every j in 0..k { group.is_for(j, moduli, inverses, factors[j]) }

    x = fractions(moduli[0], factor[0], inverses[0])
    y = fractions(moduli[1], factor[1], inverses[1])
    group.set(k, [x[0], x[1], x[2], x[3], y[0], y[1], y[2], y[3]])
  }

  group
}

// Whether position k of the group has the fractions for this factor.
pub spec fn Group.is_for(self, k: Int, moduli: [Modulus; 2], inverses: Pair, factor: Pair) -> Bool {
  require 0 <= k < group_words

  every n in 0..2 * pair_count {
    is_fraction(@entry(k, n), factor[n / 4] * inverses[n / 4], n % 4, moduli[n / 4])
  }
}

// A fraction in 32 bits, as its low and high signed halves.
type Fraction = [i16; 2]

fn Group.set(edit self, k: Int, entries: [Fraction; 2 * pair_count]) {
  require 0 <= k < group_words
  claim @has_entries(old self, k, entries, 2 * pair_count)

  for n, entry in entries {
    @low[n / 2][2 * k + n % 2] = entry[0]
    @high[n / 2][2 * k + n % 2] = entry[1]
  }
}

// What each piece of a residue is multiplied by.
fn fractions(modulus: Modulus, factor: Residue, inverse: Residue) -> [Fraction; 4] {
  claim every piece in 0..4 {
    is_fraction(joined(result[piece]), factor * inverse, piece, modulus)
  }

  var fractions: [Fraction; 4] = [[0; 2]; 4], numerator = modulus.multiply(factor, inverse)
  for piece in 0..4 {
    fraction = ((i128(numerator) << 32) + modulus.value / 2) / modulus.value
    [low, high, _, _] = signed_pieces(Int(fraction))
    fractions[piece] = [low, high]
    proof whole_numbers_drop_out(joined([low, high]), numerator, factor * inverse, piece, modulus)
    numerator = modulus.multiply(numerator, 1 << 16)
  }

  fractions
}

// The number's digits in base 2^16, lowest first, each from -2^15 up to 2^15.
inline fn signed_pieces(number: Residue) -> [i16; 4] {
  claim from_pieces(result[0], result[1], result[2], result[3]) == number, 0 <= result[3] <= 1 << 14

  bias = 0x8000_8000_8000
  bits = (number + bias) ^ bias
  [i16.wrap(bits), i16.wrap(bits >> 16), i16.wrap(bits >> 32), i16(bits >> 48)]
}

inline fn pieces_of(residues: Pair) -> [[i16; 2]; pair_count] {
  (x, y) = (signed_pieces(residues[0]), signed_pieces(residues[1]))
  [[x[0], x[1]], [x[2], x[3]], [y[0], y[1]], [y[2], y[3]]]
}

// Sets a bit for each position at which the number may fit in a word. It misses none, and sets
// about one in 16,000 of the others.
pub simd fn sift(groups: [Group], residues: Pair, edit suspects: [u32]) {
  require suspects.size == groups.size
  claim every g in 0..groups.size { groups[g].is_sifted(residues, suspects[g]) }

  pieces = pieces_of(residues)
  var rows = [[i16(0); 2 * group_words]; pair_count]
  for pair in 0..pair_count {
    for n in 0..2 * group_words {
      invariant repeats(rows[pair], pieces[pair], n)

      rows[pair][n] = pieces[pair][n % 2]
    }
  }

  for g in 0..groups.size {
    // Adding the tolerance moves all the fractions that are near a whole number to just above it.
    var sums = [i32(tolerance >> 16); group_words]
    add_products(edit sums, groups[g].high, rows)
    spec highs = sums
    for k in 0..group_words { sums[k] <<%= 16 }
    spec raised = sums
    add_products(edit sums, groups[g].low, rows)
    prove every k in 0..group_words {
      (u32.wrap(sums[k]) < 2 * tolerance) == groups[g].suspects(k, residues)
    } by {
      lane_is_estimate(groups[g], k, residues, rows, highs[k], raised[k], sums[k])
    }

    suspects[g] = masks.bitmask_x32(k => u32.wrap(sums[k]) < 2 * tolerance)
  }
}

// Whether the estimate for position k is within the tolerance of a whole number.
pub spec fn Group.suspects(self, k: Int, residues: Pair) -> Bool {
  opaque

  require 0 <= k < group_words

  estimate = @estimate(k, 0, residues[0]) + @estimate(k, 1, residues[1])
  (estimate + tolerance).floor_mod(1 << 32) < 2 * tolerance
}

pub spec fn Group.is_sifted(self, residues: Pair, mask: u32) -> Bool {
  opaque

  every k in 0..group_words { has_bit(u64(mask), k) == @suspects(k, residues) }
}

inline fn add_products(edit sums: [i32; group_words], a: [Row; pair_count], b: [Row; pair_count]) {
  claim every k in 0..group_words {
    wraps_to((old sums)[k] + products(a, b, k, pair_count), sums[k])
  }

  for pair in 0..pair_count { add_row_products(edit sums, a[pair], b[pair]) }
}

inline fn add_row_products(edit sums: [i32; group_words], a: Row, b: Row) {
  claim every k in 0..group_words { wraps_to((old sums)[k] + row_product(a, b, k), sums[k]) }

  for k in 0..group_words {
    sums[k] +%= i32(a[2 * k]) * b[2 * k] +% i32(a[2 * k + 1]) * b[2 * k + 1]
  }
}

// If the number fits in a word once it's slid down to position k, that position is a suspect.
pub proof fn Group.misses_none(
  self,
  k: Int,
  moduli: [Modulus; 2],
  inverses: Pair,
  factor: Pair,
  residues: Pair,
  amount: Int,
) {
  require 0 <= k < group_words, @is_for(k, moduli, inverses, factor), are_inverses(moduli, inverses)
  require -(1 << 64) < amount < 1 << 64
  require every i in 0..2 { moduli[i].equates(residues[i] * factor[i], amount) }
  claim @suspects(k, residues)

  spec (x, y) = (factor[0] * inverses[0], factor[1] * inverses[1])
  estimate_is_close(self, k, 0, residues[0], x, moduli[0])
  estimate_is_close(self, k, 1, residues[1], y, moduli[1])
  spec (p, q) = (moduli[0].value, moduli[1].value)
  spec rest = residues[0] * x * q + residues[1] * y * p - amount

  // So the two fractions add up to amount / (p * q), and a whole number.
  prove moduli[0].equates(rest, 0) and moduli[1].equates(rest, 0)
  both_divide(moduli, inverses, rest)
  sum_is_nearly_whole(
    p,
    q,
    residues[0] * x,
    residues[1] * y,
    unwrapped_estimate(residues[0], x, moduli[0]),
    unwrapped_estimate(residues[1], y, moduli[1]),
    amount,
    rest / (p * q),
  )
}

// Whether each is the inverse of the other prime.
pub spec fn are_inverses(moduli: [Modulus; 2], inverses: Pair) -> Bool {
  moduli[0].equates(inverses[0] * moduli[1].value, 1)
    and moduli[1].equates(inverses[1] * moduli[0].value, 1)
}
