// Turns hex digits into a number's bytes.
import ./numbers { byte_at }

// The digits come highest first, and the bytes lowest first. Returns where the first byte that
// isn't a digit is, if there is one, and then the bytes mean nothing.
pub fn decode(digits: [u8], edit bytes: [u8]) -> Size? {
  require digits.size == 2 * bytes.size
  claim if result is some(stray) {
    stray < digits.size and digit_of(digits[stray]) >= 16
  } else {
    (every digit in digits { digit_of(digit) < 16 })
      and every i in 0..bytes.size { bytes[i] == pair_at(digits, bytes.size - 1 - i) }
  }

  if decode_pairs(digits, edit bytes) {
    bytes.reverse()
    return none
  }

  digits.find_where(digit => value_of(digit) >= 16)
}

pub spec fn pair_at(digits: [u8], i: Int) -> Int {
  16 * digit_of(byte_at(digits, 2 * i)) + digit_of(byte_at(digits, 2 * i + 1))
}

// Returns whether they were all digits. It doesn't stop early, so that it can use vectors.
simd fn decode_pairs(digits: [u8], edit bytes: [u8]) -> Bool {
  require digits.size == 2 * bytes.size
  claim result == every digit in digits { digit_of(digit) < 16 }
  claim if result {
    every i in 0..bytes.size { bytes[i] == pair_at(digits, i) }
  }

  var largest: u8 = 0
  for i in 0..bytes.size {
    // The largest value so far shows whether there's been a stray byte.
    invariant (largest < 16) == every at in 0..2 * i { digit_of(digits[at]) < 16 }

    (high, low) = (value_of(digits[2 * i]), value_of(digits[2 * i + 1]))
    largest = max(largest, max(high, low))
    bytes[i] = (high <<% 4) | low
  }

  largest < 16
}

// It's 16 for a byte that isn't a digit.
inline fn value_of(digit: u8) -> u8 {
  claim result == min(digit_of(digit), 16)

  (numeral, letter) = (digit -% '0', (digit | 0x20) -% 'a')
  if numeral < 10 { numeral } else if letter < 6 { letter +% 10 } else { 16 }
}
