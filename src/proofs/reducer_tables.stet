// What the reducer's tables have to hold.
part of reducer

spec fn from_digits(d0: Int, d1: Int, d2: Int, d3: Int, d4: Int) -> Int {
  d0 + digit_base * (d1 + digit_base * (d2 + digit_base * (d3 + digit_base * d4)))
}

// What the digits for a column's first or second piece come to.
spec fn weight(row: RowWeights, piece: Int) -> Int {
  require 0 <= piece < 2

  from_digits(row[0][piece], row[1][piece], row[2][piece], row[3][piece], row[4][piece])
}

spec fn weighs_row(row: RowWeights, place_value: Int, modulus: Modulus) -> Bool {
  opaque

  modulus.equates(weight(row, 0), place_value)
    and modulus.equates(weight(row, 1), place_value * (1 << 16))
}

spec fn weighs_tile(weights: Weights, offset: Int, modulus: Modulus) -> Bool {
  opaque

  every r in 0..tile_rows {
    weighs_row(weights[r], place(offset + r * row_bytes), modulus)
  }
}

// Whether these are the weights of a block's tiles, from tile `first` on.
spec fn weighs_tiles(weights: [[Weights; prime_count]], first: Int, primes: Primes) -> Bool {
  every tile in 0..weights.size {
    every i in 0..prime_count {
      weighs_tile(weights[tile][i], (first + tile) * tile_bytes, primes.moduli[i])
    }
  }
}

proof fn same_weights(row: RowWeights, a: Int, b: Int, modulus: Modulus) {
  require weighs_row(row, a, modulus), modulus.equates(a, b)
  claim weighs_row(row, b, modulus)
}

// What lowering this many pieces takes off a number.
spec fn bias_of(pieces: Int) -> Int {
  opaque

  if pieces <= 0 { 0 } else { bias_of(pieces - 1) * (1 << 16) + piece_bias }
}

proof fn biases_join(low: Int, high: Int) {
  require low >= 0, high >= 0
  decreases low
  claim bias_of(low + high) == bias_of(low) + place(low * piece_bytes) * bias_of(high)

  if low > 0 {
    biases_join(low - 1, high)
    numbers.places_multiply(piece_bytes, (low - 1) * piece_bytes)
  }
}

spec fn TotalValues.at(self, n: Int) -> Int {
  require 0 <= n < total_count

  Int(@high[n]) * (1 << half_bits) + @low[n]
}

spec fn is_total_value(value: Int, n: Int, modulus: Modulus) -> Bool {
  opaque

  modulus.equates(value, Int(digit_base).power(n / columns) * place(n % columns * column_bytes))
}

// Whether the first `count` are right.
spec fn TotalValues.are_right(self, count: Int, modulus: Modulus) -> Bool {
  require count <= total_count

  every n in 0..count { is_total_value(@at(n), n, modulus) }
}
