// Why a file spells the number that it should, before and after a patch.
part of layout

proof fn gmp_value_from(layout: Layout, file: [u8], number: [u8], from: Int) {
  require layout.format is :gmp, layout.end <= file.size, layout.has_number(file, number)
  require 0 <= from <= number.size
  decreases number.size - from
  claim value_at(number, from, number.size - from)
    == big_endian(file[layout.start..layout.end - from])

  if from < number.size { gmp_value_from(layout, file, number, from + 1) }
}

proof fn hex_value_from(layout: Layout, file: [u8], number: [u8], from: Int) {
  require layout.format is :hex, layout.end <= file.size, layout.has_number(file, number)
  require 0 <= from <= number.size
  decreases number.size - from
  claim value_at(number, from, number.size - from)
    == value_of_digits(file[layout.start..max(layout.end - 2 * from, layout.start)], 16)

  if from < number.size { hex_value_from(layout, file, number, from + 1) }
}
