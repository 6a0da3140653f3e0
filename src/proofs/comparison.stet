// Why the highest word at which two numbers differ decides their order.
part of comparison

// Two numbers, with a proposed word in place of one of the left one's.
spec data Changed { left: List<u8>, right: List<u8>, position: Position, proposed: u64 }

spec fn Changed.word_gap(self, k: Int) -> Int {
  (if k == @position { Int(@proposed) } else { word_at(@left, k) }) - word_at(@right, k)
}

// The left number's lowest words, less the right one's.
spec fn Changed.gap(self, words: Int) -> Int {
  opaque

  change = (Int(@proposed) - word_at(@left, @position)) * place(@position * word_bytes)
  value_at(@left, 0, words * word_bytes)
    - value_at(@right, 0, words * word_bytes)
    + if @position < words { change } else { 0 }
}

proof fn next_gap(pair: Changed, k: Int) {
  require k >= 0
  claim pair.gap(k + 1) == pair.gap(k) + pair.word_gap(k) * place(k * word_bytes)

  numbers.value_splits(pair.left, 0, k * word_bytes, word_bytes)
  numbers.value_splits(pair.right, 0, k * word_bytes, word_bytes)
}

proof fn gap_is_small(pair: Changed, words: Int) {
  require words >= 0
  decreases words
  claim -place(words * word_bytes) < pair.gap(words) < place(words * word_bytes)

  if words > 0 {
    gap_is_small(pair, words - 1)
    next_gap(pair, words - 1)
    numbers.places_multiply((words - 1) * word_bytes, word_bytes)
  }
}

proof fn equal_words_add_nothing(pair: Changed, from: Int, to: Int) {
  require 0 <= from <= to
  decreases to
  claim if every k in from..to { pair.word_gap(k) == 0 } { pair.gap(to) == pair.gap(from) }

  if from < to {
    equal_words_add_nothing(pair, from, to - 1)
    next_gap(pair, to - 1)
  }
}

proof fn highest_difference_decides(pair: Changed, top: Int, words: Int) {
  require 0 <= top < words
  claim if pair.word_gap(top) != 0 and every k in top + 1..words { pair.word_gap(k) == 0 } {
    (pair.gap(words) < 0) == (pair.word_gap(top) < 0)
  }

  equal_words_add_nothing(pair, top + 1, words)
  next_gap(pair, top)
  gap_is_small(pair, top)
}
