// The formats that a number can be saved in, and where each puts the number in its file.
part proofs/layout

import ./numbers { byte_at, value_at, value_in }
import ./word { Position, word_bytes }

// A word takes up `word_width` bytes of the file.
pub table Format | word_width: Size {
  raw            | word_bytes
  gmp            | word_bytes
  hex            | 2 * word_bytes
}

// The bytes or digits that a file of this format has for the word, in the file's order.
pub fn Format.spell(self, word: u64) -> List<u8> {
  match self {
    :raw => word.le_bytes()
    :gmp => word.be_bytes()
    :hex => word.hex(16).bytes
  }
}

// A gmp file starts with its count. No other format has as much before or after its number.
pub const count_bytes = 4

// A larger count has its top bit set, which means a negative number.
pub const max_count = (1 << 31) - 1

// The number's bytes or digits are those in `start..end` of its file.
pub data Layout { format: Format, start: Size, end: Size } where start <= end

// Whether this is where the file's format puts its number, and any count is right.
pub spec fn Layout.is_of(self, file: [u8]) -> Bool {
  opaque

  claim if result { @end <= file.size }

  match @format {
    :raw => @start == 0 and @end == file.size
    :gmp => @start == 4 and @end == file.size and count_in(file) == file.size - 4 and file[0] < 128
    :hex => @start == prefix_size(file) and @end == file.size - ending_size(file) and @start < @end
  }
}

spec fn count_in(file: [u8]) -> Int {
  claim result >= 0

  ((byte_at(file, 0) * 256 + byte_at(file, 1)) * 256 + byte_at(file, 2)) * 256 + byte_at(file, 3)
}

spec fn prefix_size(file: [u8]) -> Int {
  if byte_at(file, 0) == '0' and byte_at(file, 1) is 'x' | 'X' { 2 } else { 0 }
}

spec fn ending_size(file: [u8]) -> Int {
  if byte_at(file, file.size - 1) != '\n' { return 0 }
  if byte_at(file, file.size - 2) == '\r' { 2 } else { 1 }
}

// Whether the file has no stray byte where it holds the number's bytes in `from..to`.
pub spec fn Layout.is_sound(self, file: [u8], from: Int, to: Int) -> Bool {
  @format is not :hex
    or every at in max(@end - 2 * to, @start)..@end - 2 * from { digit_of(byte_at(file, at)) < 16 }
}

pub spec fn Layout.fits(self, file: [u8]) -> Bool { @is_of(file) and @is_sound(file, 0, @size()) }

// Whether the file fits, and a raw file of the same number and size would have these bytes.
pub spec fn Layout.spells(self, file: [u8], number: [u8]) -> Bool {
  opaque

  @is_of(file) and @has_number(file, number)
}

pub spec fn Layout.has_number(self, file: [u8], number: [u8]) -> Bool {
  @is_sound(file, 0, @size())
    and number.size == @size()
    and every i in 0..number.size { number[i] == @number_byte(file, i) }
}

pub spec fn Layout.number_byte(self, file: [u8], i: Int) -> Int {
  match @format {
    :raw => byte_at(file, i)
    :gmp => byte_at(file, @end - 1 - i)
    :hex => 16 * @digit(file, @end - 2 - 2 * i) + @digit(file, @end - 1 - 2 * i)
  }
}

spec fn Layout.digit(self, file: [u8], at: Int) -> Int {
  if at < @start { 0 } else { digit_of(byte_at(file, at)) }
}

// Why a file doesn't fit its format.
pub type Misfit = negative | wrong_count | no_digits | stray_byte(offset: Int)

Misfit is Shown {
  fn text(self) -> LogLine {
    match self {
      :negative => "it's negative"
      :wrong_count => "its count doesn't match its size"
      :no_digits => "it has no digits"
      :stray_byte(offset) => "byte {offset} isn't a hex digit"
    }
  }
}

// `head` and `tail` are the file's first and last `count_bytes` bytes, or all of a shorter file.
// Hex digits aren't checked here, so that they needn't be streamed twice.
pub fn Layout.of(format: Format, file_size: Size, head: [u8], tail: [u8]) -> Layout {
  claim if succeeds { result.format == format and result.end <= file_size }

  // It finds the file's layout, and only fails if there's none.
  claim every file: List<u8> {
    if has_ends(file, file_size, head, tail) {
      if succeeds {
        result.is_of(file)
      } else {
        every layout: Layout { layout.format != format or not layout.is_of(file) }
      }
    }
  }

  match format {
    :raw => Layout { format, start: 0, end: file_size }
    :gmp => {
      count = head.be32(0) else fail Misfit.wrong_count
      if count > max_count { fail Misfit.negative }
      if count != file_size - count_bytes { fail Misfit.wrong_count }
      Layout { format, start: count_bytes, end: file_size }
    }
    :hex => {
      prefix = if head is ['0', 'x' | 'X', ..] { 2 } else { 0 }
      ending = if tail.ends_with("\r\n") { 2 } else if tail.ends_with("\n") { 1 } else { 0 }
      if prefix + ending >= file_size { fail Misfit.no_digits }
      Layout { format, start: prefix, end: file_size - ending }
    }
  }
}

pub spec fn has_ends(file: [u8], size: Int, head: [u8], tail: [u8]) -> Bool {
  count = min(size, count_bytes)
  file.size == size and head == file[..count] and tail == file[size - count..]
}

// The size of a raw file of the same number.
pub fn Layout.size(self) -> Size {
  if @format is :hex { (@end - @start).ceil_div(2) } else { @end - @start }
}

// Where a word is to be written. The offsets are those of the file once `zeros` zero bytes or
// digits have been inserted at the number's start. Only a gmp file has a count, and widening may
// take that past `max_count`.
pub data Patch { zeros: Size, count: Size?, start: Size, end: Size }

// A raw file needs no zeros, since writing past its end lengthens it.
pub fn Layout.patch(self, position: Position) -> Patch {
  (below, through) = (position * @format.word_width, (position + 1) * @format.word_width)
  if @format is :raw {
    return Patch { zeros: 0, count: none, start: below, end: through }
  }

  zeros = max(through - (@end - @start), 0)
  count: Size? = if @format is :gmp { @size() + zeros } else { none }
  Patch { zeros, count, start: @end + zeros - through, end: @end + zeros - below }
}

// So what's proved of the numbers in files is proved of every raw file's own bytes.
pub proof fn raw_spells_itself(file: List<u8>) {
  require file.size <= Size.max_items()
  claim Layout { format: :raw, start: 0, end: file.size }.spells(file, file)
}

// The number that the proofs take a file to hold is the one that the standard library reads in it.
pub proof fn Layout.spells_its_value(self, file: [u8], number: [u8]) {
  require @spells(file, number)
  claim value_in(number) == match @format {
    :raw => little_endian(file)
    :gmp => big_endian(file[4..])
    :hex => value_of_digits(file[@start..@end], 16)
  }

  match @format {
    :raw => numbers.value_is_little_endian(file, 0)
    :gmp => gmp_value_from(self, file, number, 0)
    :hex => hex_value_from(self, file, number, 0)
  }
}

// Whether `wide` is the file with a patch's zeros inserted, and any count set to match.
pub spec fn Layout.widens(self, file: [u8], zeros: Int, wide: [u8]) -> Bool {
  wide.size == file.size + zeros
    and if @format is :gmp {
      count_in(wide) == @size() + zeros
    } else {
      wide[..@start] == file[..@start]
    }
    and (every at in @start..@start + zeros {
      wide[at] == if @format is :hex { '0' } else { 0 }
    })
    and every at in @start + zeros..wide.size { wide[at] == file[at - zeros] }
}

// A patch's zeros leave the number as it was, and widen it just to the top of the word.
pub proof fn Layout.widening_is_exact(
  self,
  file: [u8],
  number: [u8],
  position: Position,
  wide: [u8],
) {
  require @format is not :raw, @spells(file, number), position < 1 << 48, @end <= 1 << 48

  spec zeros = @patch(position).zeros
  spec padded = number + repeated_byte(0, 8 * position + 8 - number.size)
  claim if @widens(file, zeros, wide) and (@format is :hex or padded.size < 1 << 31) {
    Layout { ..self, end: @end + zeros }.spells(wide, padded)
  }
}

// The widened file needs no more zeros, and has the word at the patch's offsets.
pub proof fn Layout.patch_is_of_widened_file(self, position: Position) {
  require @format is not :raw, position < 1 << 48, @end <= 1 << 48

  spec patch = @patch(position)
  claim Layout { ..self, end: @end + patch.zeros }.patch(position) == Patch { ..patch, zeros: 0 }
}

// Writing a word at a patch's offsets changes just that word, and the file still fits its format.
pub proof fn Layout.writing_is_exact(
  self,
  file: [u8],
  number: [u8],
  position: Position,
  word: [u8],
  written: [u8],
) {
  require @format is not :raw, @spells(file, number), position < 1 << 48, @end <= 1 << 52
  require @patch(position).zeros == 0, written.size == @format.word_width
  require Layout { format: @format, start: 0, end: @format.word_width }.has_number(written, word)

  spec patch = @patch(position)
  spec changed = file[..patch.start] + written + file[patch.end..]
  spec repaired = number[..8 * position] + word + number[8 * position + 8..]
  claim @spells(changed, repaired)
}
