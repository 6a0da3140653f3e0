// Turns hex digits into a number's bytes.

// The digits come highest first, and the bytes lowest first. Returns where the first byte that
// isn't a digit is, if there is one, and then the bytes mean nothing.
pub fn decode(digits: [u8], edit bytes: [u8]) -> Size? {
  require digits.size == 2 * bytes.size

  if decode_pairs(digits, edit bytes) {
    bytes.reverse()
    return none
  }

  digits.find_where(digit => value_of(digit) >= 16)
}

// Returns whether they were all digits. It doesn't stop early, so that it can use vectors.
simd fn decode_pairs(digits: [u8], edit bytes: [u8]) -> Bool {
  require digits.size == 2 * bytes.size

  var largest: u8 = 0
  for i in 0..bytes.size {
    (high, low) = (value_of(digits[2 * i]), value_of(digits[2 * i + 1]))
    largest = max(largest, max(high, low))
    bytes[i] = (high <<% 4) | low
  }

  largest < 16
}

// It's 16 for a byte that isn't a digit.
inline fn value_of(digit: u8) -> u8 {
  (numeral, letter) = (digit -% '0', (digit | 0x20) -% 'a')
  if numeral < 10 { numeral } else if letter < 6 { letter +% 10 } else { 16 }
}
