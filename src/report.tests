import ./calculation { Number }
import ./primes { zero }

test odds {
  0, 6       => "1 in 10^95"
  1 << 30, 6 => "1 in 10^48"
  1 << 40, 6 => "1 in 10^30"
  1 << 40, 3 => "1 in 10^15"
  1 << 58, 6 => "1 in 10^0"
}

test "a repair of the last word of the largest product is reported" {
  largest = Number { size: 1 << 48, residues: zero }
  calculation = Calculation.product(largest, largest, largest)
  repair = Repair { part: :answer, position: calculation.words(:answer) - 1, found: 0, proposed: 1 }
  report =
    repairable(calculation, repair, "c", Layout { format: :raw, start: 0, end: largest.size })
  expect report.contains("70368744177663 (bytes 562949953421304 to 562949953421311, which run past")
  expect report.contains("less than 1 in 10^7.")
}

// The lines of a repair's report that depend on the format.
fn instructions(format: Format, start: Size, end: Size, position: Size) -> List<Text> {
  one = Number { size: 1, residues: zero }
  repair = Repair { part: :answer, position, found: 0, proposed: 0x0123_4567_89ab_cdef }
  report =
    repairable(Calculation.product(one, one, one), repair, "c", Layout { format, start, end })
  report.lines()
    .filter(line => ["  first", "  word", "  as"].any(label => line.starts_with(label)))
    .map(line => copy line.trim())
}

const gmp_word = "as bytes  01 23 45 67 89 ab cd ef"
const hex_word = "as digits 0123456789abcdef"

test "a word that the file holds is given at its offsets, in the file's order" {
  expect instructions(:gmp, 4, 23, 0) == ["word      0 (bytes 15 to 22)", gmp_word]
  expect instructions(:gmp, 4, 20, 1) == ["word      1 (bytes 4 to 11)", gmp_word]
  expect instructions(:hex, 2, 49, 1) == ["word      1 (bytes 17 to 32)", hex_word]
  expect instructions(:hex, 0, 16, 0) == ["word      0 (bytes 0 to 15)", hex_word]
}

test "a number is widened if even one byte or digit of the word is missing" {
  expect instructions(:gmp, 4, 19, 1) == [
    "first     insert 1 zero byte at byte 4, and set the count to 16",
    "word      1 (bytes 4 to 11)",
    gmp_word,
  ]

  expect instructions(:hex, 2, 17, 0)
    == ["first     insert 1 zero digit at byte 2", "word      0 (bytes 2 to 17)", hex_word]
}

test "a number is widened even past its format's limit or the size limit" {
  expect instructions(:gmp, 4, 4, (1 << 28) - 1) == [
    "first     insert 2147483648 zero bytes at byte 4, and set the count to 2147483648",
    "word      268435455 (bytes 4 to 11)",
    gmp_word,
  ]

  expect instructions(:hex, 0, 1 << 48, (1 << 46) - 1) == [
    "first     insert 844424930131968 zero digits at byte 0",
    "word      70368744177663 (bytes 0 to 15)",
    hex_word,
  ]
}
