// Compares two numbers as they stream past. Residues can't show that a remainder is smaller than
// its divisor, so this does it exactly.
import ./reducer { word_bytes }
import ./search { Position }

data Difference { position: Position, left: u64, right: u64 }

// The two highest words at which the numbers differ. The highest decides their order, and the next
// decides it if a repair removes that difference.
pub type Comparison { highest: Difference? = none, next: Difference? = none }

pub fn Comparison.equal() -> Comparison { Comparison {} }

// Compares a run of words from each number, which both start at position `start`.
pub fn Comparison.of(left: [u8], right: [u8], start: Position) -> Comparison {
  require left.size == right.size, left.size % word_bytes == 0

  var highest: Difference? = none
  for i in reverse 0..left.size / word_bytes {
    (a, b) = (left.load_le64(i * word_bytes), right.load_le64(i * word_bytes))
    if a == b { continue }
    difference = Difference { position: start + i, left: a, right: b }
    if highest is not none { return Comparison { highest, next: difference } }
    highest = difference
  }

  Comparison { highest }
}

// Adds the comparison of the words above these.
pub fn Comparison.join(self, higher: Comparison) -> Comparison {
  if higher.highest is none { return self }
  Comparison { highest: higher.highest, next: higher.next else @highest }
}

pub fn Comparison.is_less(self) -> Bool { shows_less(@highest) }

// Whether the left number would be less if its word at `position` were changed.
pub fn Comparison.is_less_with(self, position: Position, found: u64, proposed: u64) -> Bool {
  if proposed == found { return @is_less() }
  if @highest is some(highest) and highest.position >= position {
    if highest.position > position { return @is_less() }
    return if proposed == highest.right { shows_less(@next) } else { proposed < highest.right }
  }

  // The numbers agree from this position up, so the right one has the same word that was found.
  proposed < found
}

fn shows_less(difference: Difference?) -> Bool {
  difference is some(words) and words.left < words.right
}
