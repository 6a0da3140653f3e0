import codec

test "every byte, in every place, is decoded as std does it, or found to be stray" {
  for at in 0..140 {
    for byte in 0..256 {
      var digits = copy "0123456789abcdefABCD".repeat(7).bytes, bytes = List.filled(70, u8(0))
      digits[at] = u8(byte)
      stray = decode(digits, edit bytes)
      if codec.from_hex(digits) is some(expected) {
        expect stray is none and bytes == expected.reversed()
      } else {
        expect stray == at
      }
    }
  }
}
