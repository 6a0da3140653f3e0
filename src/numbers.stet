// What the claims mean by the number in a file, and the facts about it that their proofs share.
// None of this is built into the program.

// A number's bytes are zero past the end of its file.
pub spec fn byte_at(bytes: [u8], at: Int) -> u8 {
  if 0 <= at < bytes.size { bytes[at] } else { 0 }
}

// What a 1 at this byte offset of a number is worth.
pub spec fn place(offset: Int) -> Int {
  opaque

  claim result >= 1

  Int(256).power(offset)
}

// The number in the `count` bytes that start at `from`, lowest first.
pub spec fn value_at(bytes: [u8], from: Int, count: Int) -> Int {
  opaque

  decreases count
  claim result >= 0

  if count <= 0 {
    0
  } else {
    byte_at(bytes, from) + 256 * value_at(bytes, from + 1, count - 1)
  }
}

pub spec fn value_in(bytes: [u8]) -> Int { value_at(bytes, 0, bytes.size) }

// The number in the bytes below offset `end`.
pub spec fn value_below(bytes: [u8], end: Int) -> Int {
  opaque

  claim if end == 0 { result == 0 }
  claim if end >= bytes.size { result == value_in(bytes) }

  if end >= bytes.size { padding_adds_nothing(bytes, end) }
  value_at(bytes, 0, end)
}

// What the bytes in `from..to` contribute to their number.
pub spec fn share(bytes: [u8], from: Int, to: Int) -> Int {
  value_below(bytes, to) - value_below(bytes, from)
}

pub spec fn word_at(bytes: [u8], position: Int) -> Int {
  opaque

  claim 0 <= result < 1 << 64
  claim if 8 * position >= bytes.size { result == 0 }

  unfold value_at(bytes, 8 * position, 8) 9
  value_at(bytes, 8 * position, 8)
}

// Whether the highest word in `from..to` that isn't zero is just below position `words`. If they're
// all zero, so is `words`.
pub spec fn ends_at(bytes: [u8], words: Int, from: Int, to: Int) -> Bool {
  (words == 0 or (from < words <= to and word_at(bytes, words - 1) != 0))
    and every k in max(words, from)..to { word_at(bytes, k) == 0 }
}

// Whether `run` has the bytes of the number from this offset on.
pub spec fn is_run_of(run: [u8], bytes: [u8], offset: Int) -> Bool {
  every i in 0..run.size { run[i] == byte_at(bytes, offset + i) }
}

pub proof fn small_places() {
  claim place(0) == 1, place(1) == 256, place(2) == 1 << 16, place(4) == 1 << 32
  claim place(8) == 1 << 64
}

pub proof fn places_multiply(m: Int, n: Int) {
  require m >= 0, n >= 0
  claim place(m + n) == place(m) * place(n)
}

pub proof fn places_grow(m: Int, n: Int) {
  require 0 <= m <= n
  claim place(m) <= place(n)
}

pub proof fn value_splits(bytes: [u8], from: Int, low: Int, high: Int) {
  require low >= 0, high >= 0
  decreases low
  claim value_at(bytes, from, low + high)
    == value_at(bytes, from, low) + place(low) * value_at(bytes, from + low, high)

  if low > 0 {
    value_splits(bytes, from + 1, low - 1, high)
    places_multiply(1, low - 1)
  }
}

pub proof fn value_fits(bytes: [u8], from: Int, count: Int) {
  require count >= 0
  decreases count
  claim value_at(bytes, from, count) < place(count)

  if count > 0 { value_fits(bytes, from + 1, count - 1) }
}

pub proof fn same_bytes_same_value(a: [u8], a_from: Int, b: [u8], b_from: Int, count: Int) {
  require every i in a_from..a_from + count { byte_at(a, i) == byte_at(b, i - a_from + b_from) }
  decreases count
  claim value_at(a, a_from, count) == value_at(b, b_from, count)

  if count > 0 {
    same_bytes_same_value(a, a_from + 1, b, b_from + 1, count - 1)
  }
}

pub proof fn zero_past_the_end(bytes: [u8], from: Int, count: Int) {
  require from >= bytes.size
  decreases count
  claim value_at(bytes, from, count) == 0

  if count > 0 { zero_past_the_end(bytes, from + 1, count - 1) }
}

pub proof fn padding_adds_nothing(bytes: [u8], count: Int) {
  require count >= bytes.size
  claim value_at(bytes, 0, count) == value_in(bytes)

  value_splits(bytes, 0, bytes.size, count - bytes.size)
  zero_past_the_end(bytes, bytes.size, count - bytes.size)
}

pub proof fn loads_are_values(bytes: [u8], at: Int) {
  require at >= 0
  claim if at + 2 <= bytes.size { bytes.load_le16(at) == value_at(bytes, at, 2) }
  claim if at + 4 <= bytes.size { bytes.load_le32(at) == value_at(bytes, at, 4) }
  claim if at + 8 <= bytes.size { bytes.load_le64(at) == value_at(bytes, at, 8) }
}

pub proof fn load_is_word(bytes: [u8], position: Int) {
  require 0 <= position, 8 * position + 8 <= bytes.size
  claim bytes.load_le64(8 * position) == word_at(bytes, position)
}

pub proof fn run_has_share(run: [u8], bytes: [u8], offset: Int) {
  require offset >= 0
  claim if is_run_of(run, bytes, offset) {
    place(offset) * value_in(run) == share(bytes, offset, offset + run.size)
  }

  if is_run_of(run, bytes, offset) { same_bytes_same_value(run, 0, bytes, offset, run.size) }
  value_splits(bytes, 0, offset, run.size)
}

pub proof fn run_has_words(run: [u8], bytes: [u8], start: Int) {
  claim if is_run_of(run, bytes, 8 * start) {
    every k in start..start + run.size / 8 { word_at(bytes, k) == word_at(run, k - start) }
  }

  if not is_run_of(run, bytes, 8 * start) { return }
}

// This ties the definitions above to the standard library's.
pub proof fn value_is_little_endian(bytes: [u8], from: Int) {
  require 0 <= from <= bytes.size
  decreases bytes.size - from
  claim value_at(bytes, from, bytes.size - from) == little_endian(bytes[from..])

  if from < bytes.size { value_is_little_endian(bytes, from + 1) }
}
