// How many words a true result can have.
part of calculation

proof fn fits_in(bytes: [u8], size: Int) {
  require size >= bytes.size
  claim value_in(bytes) < place(size)

  numbers.value_fits(bytes, 0, size)
}

proof fn zero_words_are_zero(bytes: [u8], words: Int) {
  require words >= 0, every k in 0..words { word_at(bytes, k) == 0 }
  decreases words
  claim value_at(bytes, 0, words * word_bytes) == 0

  if words > 0 {
    zero_words_are_zero(bytes, words - 1)
    numbers.value_splits(bytes, 0, (words - 1) * word_bytes, word_bytes)
    unfold word_at(bytes, words - 1)
  }
}

pub proof fn top_word_bounds(bytes: [u8], words: Int) {
  require ends_at(bytes, words, 0, bytes.size)
  claim if words == 0 {
    value_in(bytes) == 0
  } else {
    value_in(bytes) >= place((words - 1) * word_bytes)
  }

  numbers.padding_adds_nothing(bytes, bytes.size * word_bytes)
  if words == 0 {
    zero_words_are_zero(bytes, bytes.size)
  } else {
    numbers.value_splits(bytes, 0, words * word_bytes, (bytes.size - words) * word_bytes)
    numbers.value_splits(bytes, 0, (words - 1) * word_bytes, word_bytes)
  }
}

proof fn quotient_fits(dividend: [u8], divisor: Int, divisor_size: Int, size: Int) {
  require divisor_size >= 0,
    size >= 0,
    divisor >= place(divisor_size),
    size + divisor_size >= dividend.size
  claim value_in(dividend) / divisor < place(size)

  fits_in(dividend, size + divisor_size)
  numbers.places_multiply(size, divisor_size)
}

proof fn true_value_fits(
  calculation: Calculation,
  files: Contents,
  primes: Primes,
  part: Part,
  change: Int,
) {
  require calculation.stands_for(files, primes),
    calculation.kind().is_correct_with(files, part, change)

  spec size = calculation.words(part) * word_bytes
  claim 0 <= value_in(files.bytes(part)) + change < place(size)

  if calculation is :sum(_) {
    fits_in(files.a, size - 1)
    fits_in(files.b, size - 1)
  }

  if calculation is :product(_, _, _) {
    fits_in(files.a, files.a.size)
    fits_in(files.b, size - files.a.size)
    numbers.places_multiply(files.a.size, size - files.a.size)
  }

  if calculation is :division(d) {
    top_word_bounds(files.b, d.divisor_words)
    if part is :answer {
      quotient_fits(files.a, value_in(files.b), (d.divisor_words - 1) * word_bytes, size)
    } else {
      fits_in(files.b, size)
    }
  }
}
