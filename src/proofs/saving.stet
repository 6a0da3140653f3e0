// What it means to follow a report by hand, which is what a saved file is held to.
part of saving

// The file once a patch's zeros are inserted, any count is set, and the word is written.
spec fn by_hand(layout: Layout, file: [u8], changes: Changes) -> List<u8> {
  require layout.start <= file.size, changes.fit(layout)

  wide = widened(layout, file, changes.patch.zeros)
  long = wide + repeated_byte(0, changes.patch.end - wide.size)
  counted = changes.count + long[changes.count.size..]
  counted[..changes.patch.start] + changes.word + counted[changes.patch.end..]
}

spec fn widened(layout: Layout, file: [u8], zeros: Int) -> List<u8> {
  require layout.start <= file.size

  file[..layout.start] + repeated_byte(zero_of(layout.format), zeros) + file[layout.start..]
}

spec fn zero_of(format: Format) -> u8 {
  if format is :hex { '0' } else { 0 }
}

// Whether the count lies before the number, and the word fills its offsets. Only a raw file's word
// may run past its end.
spec fn Changes.fit(self, layout: Layout) -> Bool {
  @count.size <= layout.start
    and @patch.start + @word.size == @patch.end
    and (layout.format is :raw or @patch.end <= layout.end + @patch.zeros)
}

// Whether these are the widened file's count and the proposed word, as the format spells them.
spec fn Changes.make(self, repair: Repair, layout: Layout) -> Bool {
  @word.size == layout.format.word_width and match layout.format {
    :raw => @count.size == 0 and little_endian(@word) == repair.proposed
    :gmp => @count.size == 4
      and big_endian(@count) == layout.size() + @patch.zeros
      and @count[0] < 128
      and big_endian(@word) == repair.proposed
    :hex => @count.size == 0
      and value_of_digits(@word, 16) == repair.proposed
      and every digit in @word { digit is '0'..='9' | 'a'..='f' }
  }
}

// Whether the input had this file's size when it was opened, and every read so far agreed with it.
spec fn has_bytes(input: Input, file: [u8]) -> Bool {
  input.has(file) and file.size == input.file_size()
}

spec fn is_chunk_of(chunk: [u8], file: [u8], index: Int) -> Bool {
  offset = index * chunk_bytes
  chunk.size == min(file.size - offset, chunk_bytes) and is_run_of(chunk, file, offset)
}

// A saved file fits its format, and its number is the damaged one with just that word changed.
pub proof fn saved_file_is_repaired(
  layout: Layout,
  file: [u8],
  number: [u8],
  repair: Repair,
  count: List<u8>,
  word: List<u8>,
) {
  require layout.spells(file, number), repair.position < 1 << 48, layout.end <= 1 << 48
  require count.size <= 4, word.size <= 16

  spec changes = Changes { patch: layout.patch(repair.position), count, word }
  spec after = Layout { ..layout, end: max(layout.end + changes.patch.zeros, changes.patch.end) }
  claim if changes.make(repair, layout) { changes.fit(layout) }
  claim if changes.make(repair, layout) { after.fits(by_hand(layout, file, changes)) }
  claim if changes.make(repair, layout) {
    every i in 0..after.size() {
      i / 8 == repair.position
        or after.number_byte(by_hand(layout, file, changes), i) == numbers.byte_at(number, i)
    }
  }

  claim if changes.make(repair, layout) {
    by_hand(layout, file, changes)[changes.patch.start..changes.patch.end] == word
  }
}
