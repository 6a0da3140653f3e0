import ./samples { words }

// The three words of a number are the digits of `value` in base 3.
fn digits(value: Int) -> List<u64> { [u64(value % 3), u64(value / 3 % 3), u64(value / 9)] }

test "every order of small numbers, wherever they're cut, and after every change to a word" {
  for left in 0..27 {
    for right in 0..27 {
      (a, b) = (words(digits(left)), words(digits(right)))
      whole = Comparison.of(a, b, 0)
      expect whole.is_less() == (left < right)

      for cut in 0..=3 {
        at = cut * word_bytes
        expect Comparison.of(a[..at], b[..at], 0).join(Comparison.of(a[at..], b[at..], cut))
          == whole
      }

      for position, found in digits(left) {
        for proposed in 0..3 {
          changed = left + (proposed - Int(found)) * Int(3).pow(position)
          expect whole.is_less_with(position, found, u64(proposed)) == (changed < right)
        }
      }
    }
  }
}

test "a word's top bit isn't a sign" {
  expect Comparison.of(words([1]), words([u64.max_value()]), 0).is_less()
}
