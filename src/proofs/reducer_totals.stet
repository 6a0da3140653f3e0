// Why the reducer's totals stand for the bytes that were added. The first half shows that they
// hold the exact sum of the pieces times their weights, although they wrap. The second shows that
// this sum has the bytes' remainder, given the right weights.
part of reducer

spec fn piece_at(bytes: [u8], at: Int) -> Int { value_at(bytes, at, piece_bytes) - piece_bias }

// Whether the row's first `count` pieces are those at this offset.
spec fn is_row(row: Row, bytes: [u8], at: Int, count: Int) -> Bool {
  require count <= 2 * columns

  every k in 0..count { row[k] == piece_at(bytes, at + k * piece_bytes) }
}

spec fn is_tile(pieces: Tile, bytes: [u8], at: Int) -> Bool {
  opaque

  every r in 0..tile_rows { is_row(pieces[r], bytes, at + r * row_bytes, 2 * columns) }
}

spec fn pair_product(row: Row, pair: [Digit; 2], c: Int) -> Int {
  require 0 <= c < columns

  Int(row[2 * c]) * Int(pair[0]) + Int(row[2 * c + 1]) * Int(pair[1])
}

spec fn digit_sum(pieces: Tile, weights: Weights, d: Int, c: Int, rows: Int) -> Int {
  opaque

  require 0 <= d < digit_count, 0 <= c < columns, rows <= tile_rows

  if rows <= 0 { return 0 }
  digit_sum(pieces, weights, d, c, rows - 1)
    + pair_product(pieces[rows - 1], weights[rows - 1][d], c)
}

spec fn are_sums(sums: [i32; columns], pieces: Tile, weights: Weights, d: Int, rows: Int) -> Bool {
  opaque

  require 0 <= d < digit_count, rows <= tile_rows

  every c in 0..columns { sums[c] == digit_sum(pieces, weights, d, c, rows) }
}

proof fn next_row_sums(
  next: [i32; columns],
  sums: [i32; columns],
  pieces: Tile,
  weights: Weights,
  d: Int,
  row: Int,
) {
  require 0 <= d < digit_count, 0 <= row < tile_rows, are_sums(sums, pieces, weights, d, row)
  require every c in 0..columns {
    next[c] == sums[c] + pair_product(pieces[row], weights[row][d], c)
  }

  claim are_sums(next, pieces, weights, d, row + 1)
}

// The pieces of the column that starts at `at`, each times its weight.
spec fn column_worth(bytes: [u8], at: Int, weights: Weights, rows: Int) -> Int {
  opaque

  require rows <= tile_rows

  if rows <= 0 { return 0 }
  row = rows - 1
  column_worth(bytes, at, weights, row)
    + piece_at(bytes, at + row * row_bytes) * weight(weights[row], 0)
    + piece_at(bytes, at + row * row_bytes + piece_bytes) * weight(weights[row], 1)
}

// The first `count` columns of a tile's first rows, each times its place value.
spec fn tile_worth(bytes: [u8], at: Int, weights: Weights, rows: Int, count: Int) -> Int {
  opaque

  require rows <= tile_rows
  decreases count

  if count <= 0 { return 0 }
  offset = (count - 1) * column_bytes
  tile_worth(bytes, at, weights, rows, count - 1)
    + place(offset) * column_worth(bytes, at + offset, weights, rows)
}

spec fn tiles_worth(bytes: [u8], weights: [[Weights; prime_count]], i: Int, tiles: Int) -> Int {
  opaque

  require 0 <= i < prime_count, tiles <= weights.size
  decreases tiles
  claim if tiles == 0 { result == 0 }

  if tiles <= 0 { return 0 }
  tiles_worth(bytes, weights, i, tiles - 1)
    + tile_worth(bytes, (tiles - 1) * tile_bytes, weights[tiles - 1][i], tile_rows, columns)
}

spec fn Totals.bottom(self, n: Int) -> Int {
  require 0 <= n < total_count

  Int(@wrapped[n] -% (@tops[n] <<% 16))
}

spec fn Totals.at(self, n: Int) -> Int {
  opaque

  require 0 <= n < total_count

  Int(@tops[n]) * (1 << 16) + @bottom(n)
}

// Whether the totals' halves are no larger than this many tiles could make them.
spec fn Totals.fit(self, tiles: Int) -> Bool {
  opaque

  every n in 0..total_count { @fit_at(n, tiles) }
}

spec fn Totals.fit_at(self, n: Int, tiles: Int) -> Bool {
  require 0 <= n < total_count

  -tiles * (1 << 15) <= @tops[n] <= tiles * (1 << 15) and 0 <= @bottom(n) <= tiles * (1 << 16)
}

spec fn Totals.column(self, c: Int) -> Int {
  opaque

  require 0 <= c < columns

  from_digits(
    @at(c),
    @at(columns + c),
    @at(2 * columns + c),
    @at(3 * columns + c),
    @at(4 * columns + c),
  )
}

// What the first `count` columns come to.
spec fn Totals.worth(self, count: Int) -> Int {
  opaque

  require count <= columns

  if count <= 0 { return 0 }
  @worth(count - 1) + place((count - 1) * column_bytes) * @column(count - 1)
}

// What a tally has in its current block, for prime i.
spec fn Tally.in_block(self, i: Int) -> Int {
  require 0 <= i < prime_count

  @totals[i].worth(columns) + bias_of(@tiles * tile_pieces)
}

// Whether these totals are the earlier ones with more tiles added, as long as a block has room.
spec fn Totals.exceed(self, earlier: Totals, tiles: Int, amount: Int) -> Bool {
  every had in 0..block_tiles - tiles + 1 {
    if earlier.fit(had) {
      @fit(had + tiles) and @worth(columns) == earlier.worth(columns) + amount
    }
  }
}

spec fn Totals.have_wrapped(self, before: Totals, sums: Sums, count: Int) -> Bool {
  every n in 0..total_count {
    @wrapped[n]
      == if n < count {
        before.wrapped[n] +% sums[n / columns][n % columns]
      } else {
        before.wrapped[n]
      }
  }
}

spec fn Totals.have_tops(self, before: Totals, sums: Sums, count: Int) -> Bool {
  every n in 0..total_count {
    @tops[n]
      == if n < count {
        before.tops[n] +% (sums[n / columns][n % columns] >> 16)
      } else {
        before.tops[n]
      }
  }
}

proof fn empty_totals(count: Int) {
  require 0 <= count <= columns
  claim Totals {}.worth(count) == 0, Totals {}.fit(0), bias_of(0) == 0

  if count > 0 { empty_totals(count - 1) }
}

spec fn Totals.have_sums(self, before: Totals, sums: Sums) -> Bool {
  opaque

  @have_wrapped(before, sums, total_count) and @have_tops(before, sums, total_count)
}

proof fn wrapping_loses_nothing(before: Totals, after: Totals, sums: Sums, had: Int, n: Int) {
  require 0 <= had < block_tiles, before.fit(had), after.have_sums(before, sums)
  require 0 <= n < total_count
  claim after.fit_at(n, had + 1), after.at(n) == before.at(n) + sums[n / columns][n % columns]

  prove before.fit_at(n, had)
}

proof fn digits_make_weights(
  pieces: Tile,
  bytes: [u8],
  at: Int,
  weights: Weights,
  c: Int,
  rows: Int,
) {
  require is_tile(pieces, bytes, at), 0 <= c < columns, 0 <= rows <= tile_rows
  decreases rows
  claim column_worth(bytes, at + c * column_bytes, weights, rows) == from_digits(
    digit_sum(pieces, weights, 0, c, rows),
    digit_sum(pieces, weights, 1, c, rows),
    digit_sum(pieces, weights, 2, c, rows),
    digit_sum(pieces, weights, 3, c, rows),
    digit_sum(pieces, weights, 4, c, rows),
  )

  if rows > 0 {
    digits_make_weights(pieces, bytes, at, weights, c, rows - 1)
    spec offset = at + c * column_bytes + (rows - 1) * row_bytes
    prove pieces[rows - 1][2 * c + 1] == piece_at(bytes, offset + piece_bytes)
  }
}

proof fn columns_add_up(
  before: Totals,
  after: Totals,
  bytes: [u8],
  at: Int,
  weights: Weights,
  count: Int,
) {
  require 0 <= count <= columns
  require every c in 0..columns {
    after.column(c)
      == before.column(c) + column_worth(bytes, at + c * column_bytes, weights, tile_rows)
  }

  decreases count
  claim after.worth(count) == before.worth(count) + tile_worth(bytes, at, weights, tile_rows, count)

  if count > 0 { columns_add_up(before, after, bytes, at, weights, count - 1) }
}

proof fn tile_adds_up(
  first: Totals,
  before: Totals,
  after: Totals,
  sums: Sums,
  pieces: Tile,
  bytes: [u8],
  weights: [[Weights; prime_count]],
  i: Int,
  tile: Int,
) {
  require 0 <= i < prime_count, 0 <= tile < weights.size, is_tile(pieces, bytes, tile * tile_bytes)
  require every d in 0..digit_count { are_sums(sums[d], pieces, weights[tile][i], d, tile_rows) }
  require before.exceed(first, tile, tiles_worth(bytes, weights, i, tile))
  require after.have_sums(before, sums)
  claim after.exceed(first, tile + 1, tiles_worth(bytes, weights, i, tile + 1))

  spec (at, own) = (tile * tile_bytes, weights[tile][i])
  prove every had in 0..block_tiles {
    if before.fit(had) {
      after.fit(had + 1)
        and after.worth(columns)
          == before.worth(columns) + tile_worth(bytes, at, own, tile_rows, columns)
    }
  } by {
    prove every n in 0..total_count { after.fit_at(n, had + 1) } by {
      wrapping_loses_nothing(before, after, sums, had, n)
    }

    prove every c in 0..columns {
      after.column(c)
        == before.column(c) + column_worth(bytes, at + c * column_bytes, own, tile_rows)
    } by {
      digit_adds_up(before, after, sums, had, pieces, own, 0, c)
      digit_adds_up(before, after, sums, had, pieces, own, 1, c)
      digit_adds_up(before, after, sums, had, pieces, own, 2, c)
      digit_adds_up(before, after, sums, had, pieces, own, 3, c)
      digit_adds_up(before, after, sums, had, pieces, own, 4, c)
      digits_make_weights(pieces, bytes, at, own, c, tile_rows)
    }

    columns_add_up(before, after, bytes, at, own, columns)
  }
}

proof fn digit_adds_up(
  before: Totals,
  after: Totals,
  sums: Sums,
  had: Int,
  pieces: Tile,
  weights: Weights,
  d: Int,
  c: Int,
) {
  require 0 <= had < block_tiles, before.fit(had), after.have_sums(before, sums)
  require 0 <= d < digit_count, 0 <= c < columns, are_sums(sums[d], pieces, weights, d, tile_rows)
  claim after.at(d * columns + c)
    == before.at(d * columns + c) + digit_sum(pieces, weights, d, c, tile_rows)
}

// The number in some pieces, once each of them is lowered.
spec fn lowered_value(bytes: [u8], at: Int, pieces: Int) -> Int {
  value_at(bytes, at, pieces * piece_bytes) - bias_of(pieces)
}

proof fn lowered_value_splits(bytes: [u8], at: Int, low: Int, high: Int) {
  require low >= 0, high >= 0
  claim lowered_value(bytes, at, low + high)
    == lowered_value(bytes, at, low)
      + place(low * piece_bytes) * lowered_value(bytes, at + low * piece_bytes, high)

  numbers.value_splits(bytes, at, low * piece_bytes, high * piece_bytes)
  biases_join(low, high)
}

proof fn row_comes_to(
  bytes: [u8],
  at: Int,
  weights: Weights,
  row: Int,
  count: Int,
  unit: Int,
  modulus: Modulus,
) {
  require 0 <= row < tile_rows, count >= 0, weighs_row(weights[row], unit, modulus)
  decreases count
  claim modulus.equates(
    tile_worth(bytes, at, weights, row + 1, count) - tile_worth(bytes, at, weights, row, count),
    unit * lowered_value(bytes, at + row * row_bytes, 2 * count),
  )

  spec start = at + row * row_bytes
  if count == 0 { return }

  spec offset = (count - 1) * column_bytes
  spec pair = lowered_value(bytes, start + offset, 2)
  prove modulus.equates(
    column_worth(bytes, at + offset, weights, row + 1)
      - column_worth(bytes, at + offset, weights, row),
    unit * pair,
  ) by {
    lowered_value_splits(bytes, start + offset, 1, 1)
  }

  row_comes_to(bytes, at, weights, row, count - 1, unit, modulus)
  lowered_value_splits(bytes, start, 2 * (count - 1), 2)
}

proof fn tile_comes_to(
  bytes: [u8],
  at: Int,
  weights: Weights,
  rows: Int,
  offset: Int,
  modulus: Modulus,
) {
  require 0 <= rows <= tile_rows, offset >= 0, weighs_tile(weights, offset, modulus)
  decreases rows
  claim modulus.equates(
    tile_worth(bytes, at, weights, rows, columns),
    place(offset) * lowered_value(bytes, at, rows * 2 * columns),
  )

  if rows == 0 { return }

  spec row = rows - 1
  tile_comes_to(bytes, at, weights, row, offset, modulus)
  row_comes_to(bytes, at, weights, row, columns, place(offset + row * row_bytes), modulus)
  lowered_value_splits(bytes, at, row * 2 * columns, 2 * columns)
  numbers.places_multiply(offset, row * row_bytes)
}

proof fn tiles_come_to(
  bytes: [u8],
  weights: [[Weights; prime_count]],
  i: Int,
  first: Int,
  tiles: Int,
  modulus: Modulus,
) {
  require 0 <= i < prime_count, first >= 0, 0 <= tiles <= weights.size
  require every tile in 0..tiles {
    weighs_tile(weights[tile][i], (first + tile) * tile_bytes, modulus)
  }

  decreases tiles
  claim modulus.equates(
    tiles_worth(bytes, weights, i, tiles),
    place(first * tile_bytes) * lowered_value(bytes, 0, tiles * tile_pieces),
  )

  if tiles == 0 { return }

  spec tile = tiles - 1
  tiles_come_to(bytes, weights, i, first, tile, modulus)
  tile_comes_to(
    bytes,
    tile * tile_bytes,
    weights[tile][i],
    tile_rows,
    (first + tile) * tile_bytes,
    modulus,
  )
  lowered_value_splits(bytes, 0, tile * tile_pieces, tile_pieces)
  numbers.places_multiply(first * tile_bytes, tile * tile_bytes)
}

// The first `count` totals, each times its value.
spec fn Totals.joined(self, values: TotalValues, count: Int) -> Int {
  opaque

  require count <= total_count

  if count <= 0 {
    0
  } else {
    @joined(values, count - 1) + @at(count - 1) * values.at(count - 1)
  }
}

// The part of that which comes from digit d of the first `count` columns.
spec fn Totals.joined_digit(self, values: TotalValues, d: Int, count: Int) -> Int {
  require 0 <= d < digit_count, count <= columns

  @joined(values, d * columns + count) - @joined(values, d * columns)
}

proof fn joining_one(totals: Totals, values: TotalValues, d: Int, c: Int, modulus: Modulus) {
  require 0 <= d < digit_count, 0 <= c < columns, values.are_right(total_count, modulus)
  claim modulus.equates(
    totals.joined_digit(values, d, c + 1) - totals.joined_digit(values, d, c),
    totals.at(d * columns + c) * Int(digit_base).power(d) * place(c * column_bytes),
  )

  spec n = d * columns + c
  unfold is_total_value(values.at(n), n, modulus)
}

spec fn Totals.joined_columns(self, values: TotalValues, count: Int) -> Int {
  require count <= columns

  @joined_digit(values, 0, count)
    + @joined_digit(values, 1, count)
    + @joined_digit(values, 2, count)
    + @joined_digit(values, 3, count)
    + @joined_digit(values, 4, count)
}

proof fn joining_gives_worth(totals: Totals, values: TotalValues, count: Int, modulus: Modulus) {
  require 0 <= count <= columns, values.are_right(total_count, modulus)
  decreases count
  claim modulus.equates(totals.joined_columns(values, count), totals.worth(count))

  if count == 0 { return }
  spec c = count - 1
  prove modulus.equates(
    totals.joined_columns(values, count) - totals.joined_columns(values, c),
    place(c * column_bytes) * totals.column(c),
  ) by {
    joining_one(totals, values, 0, c, modulus)
    joining_one(totals, values, 1, c, modulus)
    joining_one(totals, values, 2, c, modulus)
    joining_one(totals, values, 3, c, modulus)
    joining_one(totals, values, 4, c, modulus)
    unfold totals.column(c)
  }

  joining_gives_worth(totals, values, c, modulus)
}
