// Compares two numbers as they stream past. Residues can't show that a remainder is smaller than
// its divisor, so this does it exactly.
part proofs/comparison

import ./numbers { is_run_of, place, value_at, value_in, word_at }
import ./word { Position, word_bytes }

data Difference { position: Position, left: u64, right: u64 }

// The two highest words at which the numbers differ. The highest decides their order, and the next
// decides it if a repair removes that difference.
pub type Comparison { highest: Difference? = none, next: Difference? = none }

// Whether it's the comparison of the numbers' words in `from..to`.
pub spec fn Comparison.covers(self, left: [u8], right: [u8], from: Int, to: Int) -> Bool {
  opaque

  is_highest(@highest, left, right, from, to)
    and is_highest(
      @next,
      left,
      right,
      from,
      if @highest is some(top) { top.position } else { from },
    )
}

// Whether it's the comparison of the whole numbers.
pub spec fn Comparison.compares(self, left: [u8], right: [u8]) -> Bool {
  @covers(left, right, 0, (max(left.size, right.size) + word_bytes - 1) / word_bytes)
}

spec fn is_highest(found: Difference?, left: [u8], right: [u8], from: Int, to: Int) -> Bool {
  difference = found else return agree(left, right, from, to)
  from <= difference.position < to
    and difference.left == word_at(left, difference.position)
    and difference.right == word_at(right, difference.position)
    and difference.left != difference.right
    and agree(left, right, difference.position + 1, to)
}

spec fn agree(left: [u8], right: [u8], from: Int, to: Int) -> Bool {
  every k in from..to { word_at(left, k) == word_at(right, k) }
}

pub fn Comparison.equal() -> Comparison { Comparison {} }

// Compares a run of words from each number, which both start at position `start`.
pub fn Comparison.of(left: [u8], right: [u8], start: Position) -> Comparison {
  require left.size == right.size, left.size % word_bytes == 0
  spec end = start + left.size / word_bytes
  claim every x: List<u8> {
    every y: List<u8> {
      if is_run_of(left, x, start * word_bytes) and is_run_of(right, y, start * word_bytes) {
        result.covers(x, y, start, end)
      }
    }
  } by {
    numbers.run_has_words(left, x, start)
    numbers.run_has_words(right, y, start)
  }

  var highest: Difference? = none
  for i in reverse 0..left.size / word_bytes {
    invariant if highest is some(top) {
      start + i <= top.position < end
        and top.left == word_at(left, top.position - start)
        and top.right == word_at(right, top.position - start)
        and top.left != top.right
    }

    invariant every k in i..end - start {
      word_at(left, k) == word_at(right, k) or (highest is some(top) and top.position == start + k)
    }

    proof numbers.load_is_word(left, i)
    (a, b) = (left.load_le64(i * word_bytes), right.load_le64(i * word_bytes))
    if a == b { continue }
    difference = Difference { position: start + i, left: a, right: b }
    if highest is not none { return Comparison { highest, next: difference } }
    highest = difference
  }

  Comparison { highest }
}

// Adds the comparison of the words above these.
pub fn Comparison.join(self, higher: Comparison) -> Comparison {
  if higher.highest is none { return self }
  Comparison { highest: higher.highest, next: higher.next else @highest }
}

pub fn Comparison.is_less(self) -> Bool { shows_less(@highest) }

// Whether the left number would be less if its word at `position` were changed.
pub fn Comparison.is_less_with(self, position: Position, found: u64, proposed: u64) -> Bool {
  if proposed == found { return @is_less() }
  if @highest is some(highest) and highest.position >= position {
    if highest.position > position { return @is_less() }
    return if proposed == highest.right { shows_less(@next) } else { proposed < highest.right }
  }

  // The numbers agree from this position up, so the right one has the same word that was found.
  proposed < found
}

fn shows_less(difference: Difference?) -> Bool {
  difference is some(words) and words.left < words.right
}

pub proof fn Comparison.join_covers_both(
  self,
  higher: Comparison,
  left: [u8],
  right: [u8],
  from: Int,
  middle: Int,
  to: Int,
) {
  require from <= middle <= to
  claim if @covers(left, right, from, middle) and higher.covers(left, right, middle, to) {
    @join(higher).covers(left, right, from, to)
  }
}

pub proof fn Comparison.is_less_is_exact(self, left: [u8], right: [u8]) {
  require @compares(left, right)
  claim @is_less() == (value_in(left) < value_in(right))

  @is_less_with_is_exact(left, right, 0, u64(word_at(left, 0)), u64(word_at(left, 0)))
}

pub proof fn Comparison.is_less_with_is_exact(
  self,
  left: [u8],
  right: [u8],
  position: Position,
  found: u64,
  proposed: u64,
) {
  require @compares(left, right), found == word_at(left, position)
  claim @is_less_with(position, found, proposed)
    == (value_in(left) + (Int(proposed) - Int(found)) * place(position * word_bytes)
      < value_in(right))

  spec pair = Changed { left, right, position, proposed }
  spec words = left.size + right.size + position + 1
  numbers.padding_adds_nothing(left, words * word_bytes)
  numbers.padding_adds_nothing(right, words * word_bytes)
  equal_words_add_nothing(pair, 0, words)
  highest_difference_decides(pair, position, words)
  if @highest is some(highest) { highest_difference_decides(pair, highest.position, words) }
  if @next is some(next) { highest_difference_decides(pair, next.position, words) }
}
