// Reduces a run of bytes modulo all the primes. A check spends most of its own time here.
//
// A block is read as rows of 32 columns, and a column holds two 16-bit pieces. Each piece is
// multiplied by the residue of its place value, and added to its column's total. The columns are
// independent, so they fill vector lanes, and they're only reduced at the end of the block.
//
// Vectors multiply fastest in signed 16-bit pairs, which one instruction also adds to a 32-bit
// total. So a piece is lowered by 2^15 to make it signed, and a residue is cut into five digits
// that are small enough for the twelve rows of a tile to add up in 32 bits.
part proofs/reducer_tables, proofs/reducer_totals

import ./modular { Modulus, Residue }
import ./numbers { place, value_at, value_in }
import ./primes { PrimeIndex, Primes, Residues, prime_count, zero }

const piece_bytes = 2
const piece_bias = 1 << 15

const columns = 32
const column_bytes = 2 * piece_bytes
const row_bytes = columns * column_bytes

// Twelve rows fill 24 of AVX-512's registers, and stay there while every digit multiplies them.
const tile_rows = 12
pub const tile_bytes = tile_rows * row_bytes
const tile_pieces = tile_bytes / piece_bytes

// A longer block has its totals reduced less often, and needs more weights.
const block_tiles = 256
const block_bytes = block_tiles * tile_bytes

// This is the smallest base in which five digits hold 62 bits.
const digit_base = 5405
const digit_count = 5
const largest_digit = digit_base / 2

type Digit = i16 where -largest_digit <= it <= largest_digit

// For one prime and one tile, the digits of the place values of each row's first two pieces.
type Weights = [RowWeights; tile_rows]
type RowWeights = [[Digit; 2]; digit_count]

type Row = [i16; 2 * columns]
type Tile = [Row; tile_rows]

// For one prime and one tile, each digit's sum in each column.
type Sums = [[i32; columns]; digit_count]

// For one prime, those sums' totals over a block. A total outgrows 32 bits, so it's kept as the
// total of the sums' top halves, and as its own value modulo 2^32, which settles the rest.
data Totals {
  tops: [i32; total_count] = [0; total_count],
  wrapped: [i32; total_count] = [0; total_count],
}

const total_count = digit_count * columns

// The total of the sums' top halves, or of their bottom halves.
type HalfTotal = i32 where -(block_tiles << 16) <= it <= block_tiles << 16

// For one prime, what each total is worth, in two halves of 31 bits.
data TotalValues { low: [i32; total_count], high: [i32; total_count] }

const half_bits = 31

pub type Reducer {
  pub readonly primes: Primes,
  weights: List<[Weights; prime_count]>,  // for each tile of a block
  biases: List<Residues>,                 // what lowering the pieces takes off each number of tiles
  total_values: List<TotalValues>,
  block_value: Residues,
}
  where weights.size <= block_tiles,
    biases.size == weights.size + 1,
    total_values.size == prime_count
  claim weighs_tiles(@weights, 0, @primes)
  claim every tiles, residues in @biases { @primes.reduces(bias_of(tiles * tile_pieces), residues) }
  claim every i, modulus in @primes.moduli { @total_values[i].are_right(total_count, modulus) }
  claim @primes.reduces(place(block_bytes), @block_value)

// Returns a reducer for numbers of up to `size` bytes. Short ones need fewer weights.
pub fn Reducer.new(take primes: Primes, size: Size) -> Reducer {
  claim result.primes == primes

  tiles = min(size.ceil_div(tile_bytes), block_tiles)
  Reducer {
    weights: weights_of_tiles(primes, tiles),
    biases: biases_of_tiles(primes, tiles),
    total_values: primes.moduli.map(modulus => TotalValues(modulus)),
    block_value: primes.place_value(block_bytes),
    primes,
  }
}

fn weights_of_tiles(primes: Primes, tiles: Size) -> List<[Weights; prime_count]> {
  require tiles <= block_tiles
  claim result.size == tiles and weighs_tiles(result, 0, primes)

  (row_value, tile_value) = (primes.place_value(row_bytes), primes.place_value(tile_bytes))
  var weights = List<[Weights; prime_count]>(), place_value = primes.place_value(0)
  weights.reserve(tiles)
  for tile in 0..tiles {
    invariant primes.reduces(place(tile * tile_bytes), place_value)

    var next = [no_weights; prime_count]
    for i, modulus in primes.moduli {
      invariant every j in 0..i { weighs_tile(next[j], tile * tile_bytes, primes.moduli[j]) }

      next[i] =
        weights_of_tile(proof_only(tile * tile_bytes), place_value[i], row_value[i], modulus)
    }

    weights.push(next)
    proof primes.place_values_multiply(tile * tile_bytes, place_value, tile_bytes, tile_value)
    place_value = primes.multiply(place_value, tile_value)
  }

  weights
}

const no_weights: Weights = [[[0; 2]; digit_count]; tile_rows]

fn weights_of_tile(
  offset: ProofOnly<Int>,
  first_value: Residue,
  row_value: Residue,
  modulus: Modulus,
) -> Weights {
  proved require offset >= 0, modulus.equates(first_value, place(offset))
  proved require modulus.equates(row_value, place(row_bytes))
  claim weighs_tile(result, offset, modulus)

  var weights = no_weights, place_value = modulus.reduce(first_value)
  for row in 0..tile_rows {
    weights[row] = weights_of_row(place_value, modulus)
    proof same_weights(weights[row], place_value, place(offset + row * row_bytes), modulus)
    proof numbers.places_multiply(offset + row * row_bytes, row_bytes)
    place_value = modulus.multiply(place_value, row_value)
  }

  weights
}

fn weights_of_row(place_value: Residue, modulus: Modulus) -> RowWeights {
  proved require place_value < modulus.value
  claim weighs_row(result, place_value, modulus)

  low = digits(place_value, modulus)
  high = digits(modulus.multiply(place_value, 1 << 16), modulus)
  [[low[0], high[0]], [low[1], high[1]], [low[2], high[2]], [low[3], high[3]], [low[4], high[4]]]
}

// The signed digits, lowest first, of the number nearest to zero that has this residue.
fn digits(residue: Residue, modulus: Modulus) -> [Digit; digit_count] {
  proved require residue < modulus.value
  claim modulus.equates(from_digits(result[0], result[1], result[2], result[3], result[4]), residue)

  nearest = if residue > modulus.value / 2 { residue - modulus.value } else { residue }

  // This raises every digit by largest_digit, so that none is negative.
  var rest = nearest + Int(digit_base).pow(digit_count) / 2
  var digits: [Digit; digit_count] = [0; digit_count]
  for edit digit in digits {
    digit = i16(rest % digit_base - largest_digit)
    rest /= digit_base
  }

  digits
}

fn biases_of_tiles(primes: Primes, tiles: Size) -> List<Residues> {
  claim result.size == tiles + 1
  claim every n, residues in result { primes.reduces(bias_of(n * tile_pieces), residues) }

  tile_bias = primes.residues((_, modulus) => bias_of_tile(modulus))
  tile_value = primes.place_value(tile_bytes)
  var biases: List<Residues> = [zero]
  for tile in 0..tiles {
    invariant biases.size == tile + 1

    shifted = primes.multiply(biases[tile], tile_value)
    proof {
      spec bias = bias_of(tile * tile_pieces)
      biases_join(tile_pieces, tile * tile_pieces)
      primes.products_reduce(bias, biases[tile], place(tile_bytes), tile_value)
      primes.sums_reduce(bias * place(tile_bytes), shifted, bias_of(tile_pieces), tile_bias)
    }

    biases.push(primes.add(shifted, tile_bias))
  }

  biases
}

fn bias_of_tile(modulus: Modulus) -> Residue {
  claim modulus.equates(result, bias_of(tile_pieces))

  var bias: Residue = 0
  for _ in 0..tile_pieces { bias = modulus.reduce((i128(bias) << 16) + piece_bias) }

  bias
}

fn TotalValues.new(modulus: Modulus) -> TotalValues {
  claim result.are_right(total_count, modulus)

  var values = TotalValues { low: [0; total_count], high: [0; total_count] }
  for d in 0..digit_count {
    var value = modulus.power(digit_base, d)
    for c in 0..columns {
      invariant values.are_right(d * columns + c, modulus)
      invariant modulus.equates(value, Int(digit_base).power(d) * place(c * column_bytes))

      values.low[d * columns + c] = i32(value % (1 << half_bits))
      values.high[d * columns + c] = i32(value >> half_bits)
      proof numbers.places_multiply(c * column_bytes, column_bytes)
      value = modulus.multiply(value, 1 << (8 * column_bytes))
    }
  }

  values
}

// Adds up what a run of bytes contributes to a number. The contributions of a number's parts add up
// to its residues.
pub type Tally {
  finished: Residues,     // from the blocks before this one
  place_value: Residues,  // of this block
  tiles: Size = 0,        // how many this block has so far
  totals: List<Totals>,   // An array here wouldn't be aligned for vectors, which costs a tenth.
  pub readonly added: ProofOnly<Added>,
} where tiles <= block_tiles, totals.size == prime_count

// What the bytes so far contribute to their number, and the offset of the next byte.
pub spec data Added { value: Int, end: Int }

// Whether the tally's residues and totals stand for what's been added to it.
pub spec fn Reducer.accounts_for(self, tally: Tally) -> Bool {
  opaque

  start = tally.added.end - tally.tiles * tile_bytes
  start >= 0
    and @primes.reduces(place(start), tally.place_value)
    and every i, modulus in @primes.moduli {
      tally.totals[i].fit(tally.tiles)
        and modulus.equates(tally.finished[i] + place(start) * tally.in_block(i), tally.added.value)
    }
}

// Returns an empty tally, for bytes that start at this offset of their number.
pub fn Reducer.tally(self, offset: Size) -> Tally {
  claim @accounts_for(result), result.added.value == 0, result.added.end == offset

  proof empty_totals(columns)
  Tally {
    finished: zero,
    place_value: @primes.place_value(offset),
    totals: List.filled(prime_count, Totals {}),
    added: proof_only(Added { value: 0, end: offset }),
  }
}

// Adds the next bytes, which are whole tiles.
pub fn Reducer.add(self, edit tally: Tally, bytes: [u8]) {
  require bytes.size % tile_bytes == 0
  proved require @accounts_for(tally)
  spec before = old tally.added
  claim @accounts_for(tally), tally.added.end == before.end + bytes.size
  claim tally.added.value == before.value + place(before.end) * value_in(bytes)

  var at: Size = 0
  while at < bytes.size {
    invariant at <= bytes.size, @accounts_for(tally), tally.added.end == before.end + at
    invariant tally.added.value == before.value + place(before.end) * value_at(bytes, 0, at)

    if tally.tiles == block_tiles { @start_block(edit tally) }
    tiles = min((bytes.size - at) / tile_bytes, block_tiles - tally.tiles)
    end = at + tiles * tile_bytes
    @add_to_block(edit tally, bytes[at..end], tiles)
    proof {
      numbers.same_bytes_same_value(bytes[at..end], 0, bytes, at, end - at)
      numbers.value_splits(bytes, 0, at, end - at)
      numbers.places_multiply(before.end, at)
    }

    at = end
  }
}

fn Reducer.add_to_block(self, edit tally: Tally, bytes: [u8], tiles: Size) {
  require bytes.size == tiles * tile_bytes
  proved require @accounts_for(tally)
  spec before = old tally
  claim @accounts_for(tally), tally.added.end == before.added.end + bytes.size
  claim tally.added.value == before.added.value + place(before.added.end) * value_in(bytes)

  weights = @weights[tally.tiles..tally.tiles + tiles]
  add_tiles(bytes, weights, edit tally.totals)
  tally.tiles += tiles
  tally.added = proof_only(
    Added {
      value: before.added.value + place(before.added.end) * value_in(bytes),
      end: before.added.end + bytes.size,
    }
  )

  spec start = before.added.end - before.tiles * tile_bytes
  prove every i, modulus in @primes.moduli {
    tally.totals[i].fit(tally.tiles)
      and modulus.equates(tally.finished[i] + place(start) * tally.in_block(i), tally.added.value)
  } by {
    tiles_come_to(bytes, weights, i, before.tiles, tiles, modulus)
    biases_join(before.tiles * tile_pieces, tiles * tile_pieces)
    numbers.places_multiply(start, before.tiles * tile_bytes)
  }
}

fn Reducer.start_block(self, edit tally: Tally) {
  proved require @accounts_for(tally), tally.tiles == block_tiles
  claim @accounts_for(tally), tally.added == old tally.added, tally.tiles == 0

  proof @primes.place_values_multiply(
    tally.added.end - block_bytes,
    tally.place_value,
    block_bytes,
    @block_value,
  )
  tally.finished = @total(tally)
  tally.place_value = @primes.multiply(tally.place_value, @block_value)
  tally.tiles = 0
  tally.totals.fill(Totals {})
  proof empty_totals(columns)
}

pub fn Reducer.total(self, tally: Tally) -> Residues {
  proved require @accounts_for(tally)
  claim @primes.reduces(tally.added.value, result)

  block = @primes.residues((i, _) => @block_total(tally, i))
  total = @primes.add(tally.finished, @primes.multiply(block, tally.place_value))
  proof {
    spec start = tally.added.end - tally.tiles * tile_bytes
    prove every i, modulus in @primes.moduli { modulus.equates(total[i], tally.added.value) } by {
      prove modulus.equates(total[i], tally.finished[i] + block[i] * tally.place_value[i])
      modulus.products_equate(tally.place_value[i], place(start), block[i], tally.in_block(i))
    }
  }

  total
}

fn Reducer.block_total(self, tally: Tally, i: PrimeIndex) -> Residue {
  claim @primes.moduli[i].equates(result, tally.in_block(i))

  modulus = @primes.moduli[i]
  proof joining_gives_worth(tally.totals[i], @total_values[i], columns, modulus)
  prove tally.totals[i].joined(@total_values[i], 0) == 0

  // The totals may come to as little as -2^109, which this multiple of the prime outweighs.
  lift = i128(modulus.value) << 50
  modulus.reduce(lift + join_totals(tally.totals[i], @total_values[i]) + @biases[tally.tiles][i])
}

simd fn add_tiles(block: [u8], weights: [[Weights; prime_count]], edit totals: [Totals]) {
  require block.size == weights.size * tile_bytes, totals.size <= prime_count
  claim every i in 0..totals.size {
    totals[i].exceed((old totals)[i], weights.size, tiles_worth(block, weights, i, weights.size))
  }

  for tile in 0..weights.size {
    invariant every i in 0..totals.size {
      totals[i].exceed((old totals)[i], tile, tiles_worth(block, weights, i, tile))
    }

    pieces = load_tile(block, tile * tile_bytes)

    // With a count that isn't a constant this loop isn't unrolled, so the totals stay in memory.
    for i in 0..totals.size {
      invariant every j in 0..i {
        totals[j].exceed((old totals)[j], tile + 1, tiles_worth(block, weights, j, tile + 1))
      }

      spec before = totals[i]
      sums = column_sums(pieces, weights[tile][i])
      totals[i].add(sums)
      proof tile_adds_up((old totals)[i], before, totals[i], sums, pieces, block, weights, i, tile)
    }
  }
}

inline fn load_tile(block: [u8], at: Size) -> Tile {
  require at + tile_bytes <= block.size
  claim is_tile(result, block, at)

  var pieces = [[i16(0); 2 * columns]; tile_rows]
  for row in 0..tile_rows {
    for k in 0..2 * columns {
      pieces[row][k] = lowered(block.load_le16(at + row * row_bytes + k * piece_bytes))
    }
  }

  pieces
}

inline fn lowered(piece: u16) -> i16 {
  claim Int(result) == Int(piece) - piece_bias

  i16.wrap(piece ^ piece_bias)
}

// The ten sums of each row are independent, which keeps the multipliers busy.
inline fn column_sums(pieces: Tile, weights: Weights) -> Sums {
  claim every d in 0..digit_count { are_sums(result[d], pieces, weights, d, tile_rows) }

  var sums: Sums = [[0; columns]; digit_count]
  for d in 0..digit_count {
    invariant every e in 0..d { are_sums(sums[e], pieces, weights, e, 1) }

    sums[d] = pair_products(pieces[0], weights[0][d])
  }

  for row in 1..tile_rows {
    // This is why a tile's sums fit in 32 bits, and need no guard.
    invariant every d in 0..digit_count { fits(sums[d], row) }

    for d in 0..digit_count {
      invariant every e in 0..digit_count {
        are_sums(sums[e], pieces, weights, e, row + Int(e < d))
      }

      products = pair_products(pieces[row], weights[row][d])
      var next = [i32(0); columns]
      for c in 0..columns { next[c] = sums[d][c] + products[c] }
      proof next_row_sums(next, sums[d], pieces, weights, d, row)
      sums[d] = next
    }
  }

  sums
}

// Whether the sums are no larger than this many rows could make them.
spec fn fits(sums: [i32; columns], rows: Int) -> Bool {
  every sum in sums { sum.abs() <= rows * 2 * piece_bias * largest_digit }
}

// Multiplies each column's two pieces by the two digits, and adds the products.
inline fn pair_products(pieces: Row, digits: [Digit; 2]) -> [i32; columns] {
  claim fits(result, 1)
  claim every c in 0..columns { result[c] == pair_product(pieces, digits, c) }

  var factors: [Digit; 2 * columns] = [0; 2 * columns], products = [i32(0); columns]
  for k in 0..2 * columns { factors[k] = digits[k % 2] }
  for c in 0..columns {
    products[c] = i32(pieces[2 * c]) * factors[2 * c] + i32(pieces[2 * c + 1]) * factors[2 * c + 1]
  }

  products
}

inline fn Totals.add(edit self, sums: Sums) {
  claim @have_wrapped(old self, sums, total_count) and @have_tops(old self, sums, total_count)

  for d in 0..digit_count {
    for c in 0..columns { @wrapped[d * columns + c] +%= sums[d][c] }

    // A block's tops stay within a HalfTotal, and never wrap. join_totals checks that range once.
    tops = top_halves(sums[d])
    for c in 0..columns { @tops[d * columns + c] +%= tops[c] }
  }
}

// Multiplying the halves by 0 and 1 lets one instruction shift them and add them to their totals.
inline fn top_halves(sums: [i32; columns]) -> [i32; columns] {
  claim every c in 0..columns { result[c] == sums[c] >> 16 }

  var halves = [i16(0); 2 * columns]
  for k in 0..2 * columns { halves[k] = i16.wrap(sums[k / 2] >> (16 * (k % 2))) }
  pair_products(halves, [0, 1])
}

// Returns the sum of the totals, each times its value.
simd fn join_totals(totals: Totals, values: TotalValues) -> i128 {
  claim result == totals.joined(values, total_count)

  var bottoms_low = 0, bottoms_high = 0, tops_low = 0, tops_high = 0
  for n in 0..total_count {
    invariant (tops_high * (1 << half_bits) + tops_low) * (1 << 16)
        + bottoms_high * (1 << half_bits)
        + bottoms_low
      == totals.joined(values, n)

    top: HalfTotal = totals.tops[n]
    bottom: HalfTotal = totals.wrapped[n] -% (top <<% 16)
    bottoms_low += Int(bottom) * values.low[n]
    bottoms_high += Int(bottom) * values.high[n]
    tops_low += Int(top) * values.low[n]
    tops_high += Int(top) * values.high[n]
  }

  bottoms = (i128(bottoms_high) << half_bits) + bottoms_low
  tops = (i128(tops_high) << half_bits) + tops_low
  (tops << 16) + bottoms
}
