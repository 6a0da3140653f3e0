// Why the sieve's estimate is within its tolerance.
part of sieve

spec fn from_pieces(a: Int, b: Int, c: Int, d: Int) -> Int {
  a + b * (1 << 16) + c * (1 << 32) + d * (1 << 48)
}

spec fn wraps_to(number: Int, wrapped: Int) -> Bool { (number - wrapped) % (1 << 32) == 0 }

spec fn joined(fraction: Fraction) -> Int { Int(fraction[0]) + Int(fraction[1]) * (1 << 16) }

// What position k multiplies piece n by. The first four pieces are those of the first residue.
spec fn Group.entry(self, k: Int, n: Int) -> Int {
  require 0 <= k < group_words, 0 <= n < 2 * pair_count

  Int(@low[n / 2][2 * k + n % 2]) + Int(@high[n / 2][2 * k + n % 2]) * (1 << 16)
}

spec fn Group.has_entries(
  self,
  before: Group,
  k: Int,
  entries: [Fraction; 2 * pair_count],
  count: Int,
) -> Bool {
  every j in 0..group_words {
    every n in 0..2 * pair_count {
      @entry(j, n) == if j == k and n < count { joined(entries[n]) } else { before.entry(j, n) }
    }
  }
}

spec fn shifted(number: Int, pieces: Int) -> Int {
  if pieces <= 0 { number } else { shifted(number, pieces - 1) * (1 << 16) }
}

// The numerator over the modulus, to the nearest 2^-32, with its whole part.
spec fn rounded(numerator: Int, modulus: Modulus) -> Int {
  opaque

  claim is_within(result, numerator, modulus.value, 1)

  (numerator * (1 << 32) + modulus.value / 2).floor_div(modulus.value)
}

// Whether the fraction is within this many half units of the numerator over p.
spec fn is_within(fraction: Int, numerator: Int, p: Int, halves: Int) -> Bool {
  -halves * p <= 2 * (fraction * p - numerator * (1 << 32)) <= halves * p
}

spec fn is_fraction(entry: Int, numerator: Int, piece: Int, modulus: Modulus) -> Bool {
  opaque

  wraps_to(rounded(shifted(numerator, piece), modulus), entry)
}

proof fn whole_numbers_drop_out(
  entry: Int,
  residue: Int,
  numerator: Int,
  piece: Int,
  modulus: Modulus,
) {
  spec p = modulus.value
  spec fraction = (residue * (1 << 32) + p / 2) / p

  require residue >= 0,
    modulus.equates(residue, shifted(numerator, piece)),
    wraps_to(fraction, entry)

  claim is_fraction(entry, numerator, piece, modulus)

  spec whole = (shifted(numerator, piece) - residue) / p
  prove shifted(numerator, piece) == residue + whole * p
  prove rounded(shifted(numerator, piece), modulus) == fraction + whole * (1 << 32)
}

// Prime i's part of the estimate at position k.
spec fn Group.estimate(self, k: Int, i: Int, residue: Residue) -> Int {
  require 0 <= k < group_words, 0 <= i < 2

  [a, b, c, d] = signed_pieces(residue)
  @entry(k, 4 * i) * a
    + @entry(k, 4 * i + 1) * b
    + @entry(k, 4 * i + 2) * c
    + @entry(k, 4 * i + 3) * d
}

spec fn unwrapped_estimate(residue: Residue, numerator: Int, modulus: Modulus) -> Int {
  opaque

  [a, b, c, d] = signed_pieces(residue)
  rounded(numerator, modulus) * a
    + rounded(numerator * (1 << 16), modulus) * b
    + rounded(numerator * (1 << 32), modulus) * c
    + rounded(numerator * (1 << 48), modulus) * d
}

proof fn term_is_close(entry: Int, numerator: Int, modulus: Modulus, piece: Int, largest: Int) {
  require wraps_to(rounded(numerator, modulus), entry), -largest <= piece <= largest
  claim wraps_to(rounded(numerator, modulus) * piece, entry * piece)
  claim is_within(rounded(numerator, modulus) * piece, numerator * piece, modulus.value, largest)
}

proof fn estimate_is_close(
  group: Group,
  k: Int,
  i: Int,
  residue: Residue,
  numerator: Int,
  modulus: Modulus,
) {
  require 0 <= k < group_words, 0 <= i < 2
  require every piece in 0..4 {
    is_fraction(group.entry(k, 4 * i + piece), numerator, piece, modulus)
  }

  spec estimate = unwrapped_estimate(residue, numerator, modulus)
  claim wraps_to(estimate, group.estimate(k, i, residue))
  claim is_within(estimate, residue * numerator, modulus.value, 7 << 14)

  spec pieces = signed_pieces(residue)
  spec (a, b, c, d) = (pieces[0], pieces[1], pieces[2], pieces[3])
  unfold shifted(numerator, 3) 4
  term_is_close(group.entry(k, 4 * i), numerator, modulus, a, 1 << 15)
  term_is_close(group.entry(k, 4 * i + 1), numerator * (1 << 16), modulus, b, 1 << 15)
  term_is_close(group.entry(k, 4 * i + 2), numerator * (1 << 32), modulus, c, 1 << 15)
  term_is_close(group.entry(k, 4 * i + 3), numerator * (1 << 48), modulus, d, 1 << 14)
  multiply_both_sides(from_pieces(a, b, c, d), residue, numerator)
}

// A multiple of both primes is a multiple of their product.
pub proof fn both_divide(moduli: [Modulus; 2], inverses: Pair, number: Int) {
  spec (p, q) = (moduli[0].value, moduli[1].value)

  require are_inverses(moduli, inverses), moduli[0].equates(number, 0), moduli[1].equates(number, 0)

  claim number == number / (p * q) * p * q

  spec part = number / p
  prove part % q == 0
  prove number == part / q * (p * q)
}

proof fn sum_is_nearly_whole(
  p: Int,
  q: Int,
  x: Int,
  y: Int,
  x_estimate: Int,
  y_estimate: Int,
  amount: Int,
  whole: Int,
) {
  require p > 1 << 61, q > 1 << 61, -(1 << 64) < amount < 1 << 64
  require is_within(x_estimate, x, p, 7 << 14), is_within(y_estimate, y, q, 7 << 14)
  require x * q + y * p - amount == whole * p * q

  spec error = x_estimate + y_estimate - whole * (1 << 32)
  claim -(7 << 14) <= error <= 7 << 14

  prove is_within(x_estimate, x * q, p * q, 7 << 14)
  prove is_within(y_estimate, y * p, p * q, 7 << 14)
  prove p * q > 1 << 122
}

spec fn repeats(row: Row, pair: [i16; 2], count: Int) -> Bool {
  require count <= 2 * group_words

  every n in 0..count { row[n] == pair[n % 2] }
}

spec fn row_product(a: Row, b: Row, k: Int) -> Int {
  require 0 <= k < group_words

  Int(a[2 * k]) * b[2 * k] + Int(a[2 * k + 1]) * b[2 * k + 1]
}

spec fn products(a: [Row; pair_count], b: [Row; pair_count], k: Int, pairs: Int) -> Int {
  require 0 <= k < group_words, pairs <= pair_count

  if pairs <= 0 {
    0
  } else {
    products(a, b, k, pairs - 1) + row_product(a[pairs - 1], b[pairs - 1], k)
  }
}

proof fn lane_is_estimate(
  group: Group,
  k: Int,
  residues: Pair,
  rows: [Row; pair_count],
  high: i32,
  raised: i32,
  sum: i32,
) {
  require 0 <= k < group_words
  require every pair in 0..pair_count {
    repeats(rows[pair], pieces_of(residues)[pair], 2 * group_words)
  }

  spec highs = products(group.high, rows, k, pair_count)
  spec lows = products(group.low, rows, k, pair_count)

  require wraps_to((tolerance >> 16) + highs, high),
    raised == high <<% 16,
    wraps_to(raised + lows, sum)

  claim (u32.wrap(sum) < 2 * tolerance) == group.suspects(k, residues)

  spec (x, y) = (signed_pieces(residues[0]), signed_pieces(residues[1]))
  spec (m, n) = (2 * k, 2 * k + 1)
  prove highs * (1 << 16) + lows
      == group.estimate(k, 0, residues[0]) + group.estimate(k, 1, residues[1]) by {
    prove rows[0][m] == x[0] and rows[0][n] == x[1] and rows[1][m] == x[2] and rows[1][n] == x[3]
    prove rows[2][m] == y[0] and rows[2][n] == y[1] and rows[3][m] == y[2] and rows[3][n] == y[3]
  }
}
