import ./samples { fixed_primes, noise, plain_residues }
import ./word { word_bytes }

fn padded(bytes: [u8]) -> List<u8> {
  bytes + List.filled(bytes.size.round_up(tile_bytes) - bytes.size, u8(0))
}

fn reduce(primes: Primes, bytes: [u8], offset: Size) -> Residues {
  reducer = Reducer(primes, bytes.size)
  var tally = reducer.tally(offset)
  reducer.add(edit tally, padded(bytes))
  reducer.total(tally)
}

test "any bytes at any offset reduce as they do by long division" (bytes: List<u8>, offset: u8) {
  primes = Primes.draw()
  number = List.filled(offset, u8(0)) + bytes
  expect reduce(primes, bytes, offset) == plain_residues(primes, number)
}

test "sizes at the edges of a word, a row, a tile and a block" {
  set_time_limit(120s)
  edge = each(word_bytes, row_bytes, tile_bytes, block_bytes, 2 * block_bytes)
  bytes = noise(edge + each(-1, 0, 1), edge)
  expect reduce(fixed_primes(), bytes, 0) == plain_residues(fixed_primes(), bytes)
}

test "a block of the smallest or the largest pieces" {
  bytes = List.filled(block_bytes, u8(each(0, 255)))
  expect reduce(fixed_primes(), bytes, 0) == plain_residues(fixed_primes(), bytes)
}

test "the residues that are furthest from zero have digits that add up to them" {
  modulus = fixed_primes().moduli[each(0, 1)]
  residue = each(0, 1, modulus.value / 2, modulus.value / 2 + 1, modulus.value - 1)
  var value = 0
  for digit in reverse digits(residue, modulus) { value = value * digit_base + digit }
  expect value.floor_mod(modulus.value) == residue
}

test "the largest pieces and weights don't overflow a total" {
  (byte, piece) = each((u8(0), -piece_bias), (u8(255), piece_bias - 1))
  digit: Digit = i16(each(-largest_digit, largest_digit))
  weights: Weights = [[[digit; 2]; digit_count]; tile_rows]
  var totals = [Totals {}]
  add_tiles(
    List.filled(block_bytes, byte),
    List.filled(block_tiles, [weights; prime_count]),
    edit totals,
  )

  half = i32.max_value()
  values = TotalValues { low: [half; total_count], high: [half; total_count] }
  total = i128(piece) * digit * 2 * tile_rows * block_tiles
  expect join_totals(totals[0], values) == total * total_count * ((1 << 62) - 1)
}

test "the parts of a number add up to the whole" (cut: u16) {
  primes = fixed_primes()
  bytes = noise(1000, 1)
  at = Int(cut) % bytes.size
  expect primes.add(reduce(primes, bytes[..at], 0), reduce(primes, bytes[at..], at))
    == plain_residues(primes, bytes)
}

test "a tally may be given whole tiles in runs that cross its blocks" {
  bytes = noise(block_bytes + 10 * tile_bytes + 1, 1)
  reducer = Reducer(fixed_primes(), bytes.size)
  var tally = reducer.tally(0)
  for run in padded(bytes).chunks(7 * tile_bytes) { reducer.add(edit tally, run) }
  expect reducer.total(tally) == plain_residues(reducer.primes, bytes)
}
