// Rules out nearly all of a search's positions, many at a time in vector lanes.
//
// Take a number that's x modulo p and y modulo q, and let q' be the inverse of q modulo p, and p'
// that of p modulo q. As a fraction of p * q, the number is x * q' / p + y * p' / q, less a whole
// number. If it fits in a word, that fraction is within 2^-58 of a whole number.
//
// Sliding the number down j words multiplies x and y by constants. So the fraction at any j is a
// sum of x's and y's 16-bit pieces, each times a fraction from a table. Fractions are held in 32
// bits, and their arithmetic wraps, which drops the whole numbers.
import masks
import ./modular { Modulus, Residue }

// A group's positions each get one bit of a mask.
pub const group_words = 32

// For each of the two primes, a residue is cut into two pairs of pieces.
const pair_count = 4

// No piece is larger than 2^15, the two top ones are half that at most, and the table is rounded to
// the nearest unit. So a sum is out by at most 7 * 2^14 units, which is less than this.
const tolerance = 1 << 17

// A number's residues modulo the two primes.
pub type Pair = [Residue; 2]

// A pair of 16-bit numbers for each position of a group.
type Row = [i16; 2 * group_words]

// What each piece is multiplied by at each position of a group, in two signed halves.
pub type Group {
  high: [Row; pair_count] = [[0; 2 * group_words]; pair_count],
  low: [Row; pair_count] = [[0; 2 * group_words]; pair_count],
}

// `inverses` has q' and p'. `factors` has what x and y are multiplied by at each position.
pub fn Group.new(moduli: [Modulus; 2], inverses: Pair, factors: [Pair]) -> Group {
  require factors.size == group_words

  var group = Group {}
  for k, factor in factors {
    for i, modulus in moduli {
      var numerator = modulus.multiply(factor[i], inverses[i])
      for piece in 0..4 {
        fraction = ((i128(numerator) << 32) + modulus.value / 2) / modulus.value
        [low, high, _, _] = signed_pieces(Int(fraction))
        group.low[2 * i + piece / 2][2 * k + piece % 2] = low
        group.high[2 * i + piece / 2][2 * k + piece % 2] = high
        numerator = modulus.multiply(numerator, 1 << 16)
      }
    }
  }

  group
}

// The number's digits in base 2^16, lowest first, each from -2^15 up to 2^15.
inline fn signed_pieces(number: Residue) -> [i16; 4] {
  bias = 0x8000_8000_8000
  bits = (number + bias) ^ bias
  [i16.wrap(bits), i16.wrap(bits >> 16), i16.wrap(bits >> 32), i16(bits >> 48)]
}

inline fn pieces_of(residues: Pair) -> [[i16; 2]; pair_count] {
  (x, y) = (signed_pieces(residues[0]), signed_pieces(residues[1]))
  [[x[0], x[1]], [x[2], x[3]], [y[0], y[1]], [y[2], y[3]]]
}

// Sets a bit for each position at which the number may fit in a word. It misses none, and sets
// about one in 16,000 of the others.
pub simd fn sift(groups: [Group], residues: Pair, edit suspects: [u32]) {
  require suspects.size == groups.size

  pieces = pieces_of(residues)
  var rows = [[i16(0); 2 * group_words]; pair_count]
  for pair in 0..pair_count {
    for n in 0..2 * group_words { rows[pair][n] = pieces[pair][n % 2] }
  }

  for g in 0..groups.size {
    // Adding the tolerance moves all the fractions that are near a whole number to just above it.
    var sums = [i32(tolerance >> 16); group_words]
    for pair in 0..pair_count { add_products(edit sums, groups[g].high[pair], rows[pair]) }
    for k in 0..group_words { sums[k] <<%= 16 }
    for pair in 0..pair_count { add_products(edit sums, groups[g].low[pair], rows[pair]) }
    suspects[g] = masks.bitmask_x32(k => u32.wrap(sums[k]) < 2 * tolerance)
  }
}

inline fn add_products(edit sums: [i32; group_words], a: Row, b: Row) {
  for k in 0..group_words {
    sums[k] +%= i32(a[2 * k]) * b[2 * k] +% i32(a[2 * k + 1]) * b[2 * k + 1]
  }
}
