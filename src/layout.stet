// The formats that a number can be saved in, and where each puts the number in its file.

pub type Format = raw | gmp | hex

// A gmp file starts with its count. No other format has as much before or after its number.
pub const count_bytes = 4

// The number's bytes or digits are those in `start..end` of its file.
pub data Layout { format: Format, start: Size, end: Size } where start <= end

// Why a file doesn't fit its format.
pub type Misfit = negative | wrong_count | no_digits | stray_byte(offset: Int)

Misfit is Shown {
  fn text(self) -> LogLine {
    match self {
      :negative => "it's negative"
      :wrong_count => "its count doesn't match its size"
      :no_digits => "it has no digits"
      :stray_byte(offset) => "byte {offset} isn't a hex digit"
    }
  }
}

// `head` and `tail` are the file's first and last `count_bytes` bytes, or all of a shorter file.
// Hex digits aren't checked here, so that they needn't be streamed twice.
pub fn Layout.of(format: Format, file_size: Size, head: [u8], tail: [u8]) -> Layout {
  match format {
    :raw => Layout { format, start: 0, end: file_size }
    :gmp => {
      count = head.be32(0) else fail Misfit.wrong_count
      if count >= 1 << 31 { fail Misfit.negative }
      if count != file_size - count_bytes { fail Misfit.wrong_count }
      Layout { format, start: count_bytes, end: file_size }
    }
    :hex => {
      prefix = if head is ['0', 'x' | 'X', ..] { 2 } else { 0 }
      ending = if tail.ends_with("\r\n") { 2 } else if tail.ends_with("\n") { 1 } else { 0 }
      if prefix + ending >= file_size { fail Misfit.no_digits }
      Layout { format, start: prefix, end: file_size - ending }
    }
  }
}

// The size of a raw file of the same number.
pub fn Layout.size(self) -> Size {
  if @format is :hex { (@end - @start).ceil_div(2) } else { @end - @start }
}
