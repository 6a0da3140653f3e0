import ./samples { fixed_primes, noise, plain_residues }

test "any bytes at any offset reduce as they do by long division" (bytes: List<u8>, offset: u8) {
  primes = Primes.draw()
  number = List.filled(offset, u8(0)) + bytes
  expect Reducer(primes).reduce(bytes, offset) == plain_residues(primes, number)
}

test "sizes at the edges of a word, a row and a block" {
  reducer = Reducer(fixed_primes())
  edge = each(word_bytes, row_bytes, block_bytes, 2 * block_bytes)
  bytes = noise(edge + each(-1, 0, 1), edge)
  expect reducer.reduce(bytes, 0) == plain_residues(reducer.primes, bytes)
}

test "the largest words and weights don't overflow a total" {
  half = (u32(1) << half_bits) - 1
  weights: List<RowWeights> = List.filled(block_rows, [[[half; 2]; pieces]; prime_count])
  totals = column_totals(List.filled(block_bytes, u8(255)), weights, 0)
  expect i128(totals[0][0][0]) == i128(half) * (0x3f_ffff + 0x3f_ffff + 0xf_ffff) * block_rows
}

test "the parts of a number add up to the whole" (cut: u16) {
  reducer = Reducer(fixed_primes())
  bytes = noise(1000, 1)
  at = Int(cut) % bytes.size
  expect reducer.primes.add(reducer.reduce(bytes[..at], 0), reducer.reduce(bytes[at..], at))
    == plain_residues(reducer.primes, bytes)
}
