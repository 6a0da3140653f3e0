// The formats that a number can be saved in, and where each puts the number in its file.
import ./reducer { word_bytes }
import ./search { Position }

// A word takes up `word_width` bytes of the file.
pub table Format | word_width: Size {
  raw            | word_bytes
  gmp            | word_bytes
  hex            | 2 * word_bytes
}

// A gmp file starts with its count. No other format has as much before or after its number.
pub const count_bytes = 4

// The number's bytes or digits are those in `start..end` of its file.
pub data Layout { format: Format, start: Size, end: Size } where start <= end

// Why a file doesn't fit its format.
pub type Misfit = negative | wrong_count | no_digits | stray_byte(offset: Int)

Misfit is Shown {
  fn text(self) -> LogLine {
    match self {
      :negative => "it's negative"
      :wrong_count => "its count doesn't match its size"
      :no_digits => "it has no digits"
      :stray_byte(offset) => "byte {offset} isn't a hex digit"
    }
  }
}

// `head` and `tail` are the file's first and last `count_bytes` bytes, or all of a shorter file.
// Hex digits aren't checked here, so that they needn't be streamed twice.
pub fn Layout.of(format: Format, file_size: Size, head: [u8], tail: [u8]) -> Layout {
  match format {
    :raw => Layout { format, start: 0, end: file_size }
    :gmp => {
      count = head.be32(0) else fail Misfit.wrong_count
      if count >= 1 << 31 { fail Misfit.negative }
      if count != file_size - count_bytes { fail Misfit.wrong_count }
      Layout { format, start: count_bytes, end: file_size }
    }
    :hex => {
      prefix = if head is ['0', 'x' | 'X', ..] { 2 } else { 0 }
      ending = if tail.ends_with("\r\n") { 2 } else if tail.ends_with("\n") { 1 } else { 0 }
      if prefix + ending >= file_size { fail Misfit.no_digits }
      Layout { format, start: prefix, end: file_size - ending }
    }
  }
}

// The size of a raw file of the same number.
pub fn Layout.size(self) -> Size {
  if @format is :hex { (@end - @start).ceil_div(2) } else { @end - @start }
}

// Where a word is to be written. The offsets are those of the file once `zeros` zero bytes or
// digits have been inserted at the number's start.
pub data Patch { zeros: Size, start: Size, end: Size }

// A raw file needs no zeros, since writing past its end lengthens it.
pub fn Layout.patch(self, position: Position) -> Patch {
  (below, through) = (position * @format.word_width, (position + 1) * @format.word_width)
  if @format is :raw { return Patch { zeros: 0, start: below, end: through } }
  zeros = max(through - (@end - @start), 0)
  Patch { zeros, start: @end + zeros - through, end: @end + zeros - below }
}
