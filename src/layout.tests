pub fn layout_of(format: Format, file: [u8]) -> Layout {
  Layout.of(format, file.size, file.first_items(count_bytes), file.last_items(count_bytes))
}

test "all of a raw file is its number, whatever it looks like" {
  expect layout_of(:raw, "0x12\n") == Layout { format: :raw, start: 0, end: 5 }
  expect layout_of(:raw, "").size() == 0
}

test "a gmp number follows its count" {
  expect layout_of(:gmp, [0, 0, 0, 2, 7, 10]) == Layout { format: :gmp, start: 4, end: 6 }
  expect layout_of(:gmp, [0, 0, 0, 0]).size() == 0
  expect Layout.of(:gmp, (1 << 31) + 3, [0x7f, 255, 255, 255], [0, 0, 0, 0]).size() == (1 << 31) - 1
}

test "a gmp count with its top bit set is negative, even if it matches the size" {
  expect layout_of(:gmp, [255, 255, 255, 255, 1]) fails :negative
  expect Layout.of(:gmp, (1 << 31) + 4, [0x80, 0, 0, 0], [0, 0, 0, 0]) fails :negative
}

test "any other gmp file has the wrong count" {
  file: List<u8> = each([], [0, 0, 0], [255, 255, 255], [0, 0, 0, 1], [0, 0, 0, 0, 0])
  expect layout_of(:gmp, file) fails :wrong_count
  expect Layout.of(:gmp, (1 << 32) + 5, [0, 0, 0, 1], [0, 0, 0, 0]) fails :wrong_count
}

test "hex digits lie between any prefix and one line ending" {
  (prefix, ending) = (each("", "0x", "0X"), each("", "\n", "\r\n"))
  (digits, size) = each(("0", 1), ("0f", 1), ("00F", 2), ("1\n2\r3", 3))
  layout = layout_of(:hex, "{prefix}{digits}{ending}")
  expect layout == Layout { format: :hex, start: prefix.size, end: prefix.size + digits.size }
  expect layout.size() == size
  expect layout_of(:hex, "{prefix}{ending}") fails :no_digits
}
