// Reduces a run of bytes modulo all the primes. A check spends most of its time here.
//
// A block is read as rows of 32 words. Each word is multiplied by the residue of its row's place
// value, and added to its column's total. The columns are independent, so they fill vector lanes,
// and they're only reduced at the end of the block. Vectors multiply 32 bits by 32, so a word is
// cut into three pieces of 22 bits and a weight into two halves of 31, which leaves room for the
// totals.
import ./modular { Modulus, Residue }
import ./primes { Primes, Residues, prime_count, zero }

pub const word_bytes = 8

const columns = 32
const row_bytes = columns * word_bytes

// A row adds less than 2^55 to a total, so 256 rows can't overflow it.
const block_rows = 256
const block_bytes = block_rows * row_bytes

const pieces = 3
const piece_bits = 22
const half_bits = 31

// The totals for two primes are as many as AVX-512's registers hold. One at a time is slower.
const group_size = 2

// For each prime and each piece of a word, the low and high halves of that piece's place value.
type RowWeights = [[[u32; 2]; pieces]; prime_count]

// For one prime, each column's totals for the low and high halves of the weights.
type Totals = [[u64; columns]; 2]

pub type Reducer {
  pub readonly primes: Primes,
  weights: List<RowWeights>,
  word_value: Residues,
  block_value: Residues,
} where weights.size == block_rows

pub fn Reducer.new(take primes: Primes) -> Reducer {
  weights = List.filled_by(block_rows, row => row_weights(primes, row))
  word_value = primes.place_value(word_bytes)
  block_value = primes.place_value(block_bytes)
  Reducer { primes, weights, word_value, block_value }
}

fn row_weights(primes: Primes, row: Int) -> RowWeights {
  require 0 <= row < block_rows

  row_value = primes.place_value(row * row_bytes)
  var weights: RowWeights = [[[0; 2]; pieces]; prime_count]
  for i, modulus in primes.moduli {
    for piece in 0..pieces {
      weight = modulus.multiply(row_value[i], 1 << (piece * piece_bits))
      weights[i][piece] = [u32(weight % (1 << half_bits)), u32(weight >> half_bits)]
    }
  }

  weights
}

// Returns what these bytes contribute to a number in which they start at `offset`. The
// contributions of a number's parts add up to its residues.
pub fn Reducer.reduce(self, bytes: [u8], offset: Size) -> Residues {
  var total = zero, place_value = @primes.place_value(offset)
  for block in bytes.chunks(block_bytes) {
    residues = if block.size % row_bytes == 0 {
      @reduce_block(block)
    } else {
      @reduce_block(padded_to_rows(block))
    }

    total = @primes.add(total, @primes.multiply(residues, place_value))
    place_value = @primes.multiply(place_value, @block_value)
  }

  total
}

fn padded_to_rows(block: [u8]) -> List<u8> {
  var padded = copy block
  padded.grow_to(block.size.round_up(row_bytes), 0)
  padded
}

fn Reducer.reduce_block(self, block: [u8]) -> Residues {
  require block.size % row_bytes == 0, block.size <= block_bytes

  var residues = zero
  for first in 0..prime_count by group_size {
    for k, totals in column_totals(block, @weights, first) {
      i = first + k
      residues[i] = join_columns(totals, @primes.moduli[i], @word_value[i])
    }
  }

  residues
}

// Returns the totals for a group of primes that starts at `first`.
simd fn column_totals(block: [u8], weights: [RowWeights], first: Size) -> [Totals; group_size] {
  require block.size % row_bytes == 0, block.size / row_bytes <= weights.size <= block_rows
  require first + group_size <= prime_count

  var totals = [[[u64(0); columns]; 2]; group_size]
  for row in 0..block.size / row_bytes {
    var words = [u64(0); columns]
    for c in 0..columns { words[c] = block.load_le64(row * row_bytes + c * word_bytes) }
    for piece in 0..pieces {
      var cut = [u64(0); columns]
      for c in 0..columns {
        cut[c] = (words[c] >> (piece * piece_bits)) & ((1 << piece_bits) - 1)
      }

      for k in 0..group_size {
        for half in 0..2 {
          weight = u64(weights[row][first + k][piece][half])

          // This never wraps (see block_rows), but a guard would cost more than the sum does.
          for c in 0..columns { totals[k][half][c] +%= cut[c] * weight }
        }
      }
    }
  }

  totals
}

// Each column is worth one word more than the column before it.
fn join_columns(totals: Totals, modulus: Modulus, word_value: Residue) -> Residue {
  var residue: Residue = 0
  for c in reverse 0..columns {
    column = modulus.reduce((i128(totals[1][c]) << half_bits) + totals[0][c])
    residue = modulus.add(modulus.multiply(residue, word_value), column)
  }

  residue
}
