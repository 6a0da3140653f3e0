// The files that hold the numbers. They're only ever opened for reading.
import file_details
import io
import system { FileTime }
import unix { Metadata }
import ./hex_digits
import ./layout { Format, Layout, Misfit, count_bytes }
import ./numbers { is_run_of, place, run_has_share, share, value_in, word_at }
import ./word { Position, word_bytes }

// A larger file is refused.
pub const max_file_bytes = 1 << 48

pub type Input {
  pub readonly path: Path,
  file: io.File,
  when_opened: Version,
  pub readonly layout: Layout,
  pub readonly size: Size,  // of the number, in bytes
}
  claim @size == @layout.size()
  // The proofs take a file's bytes to be a list, so they cover only the sizes that a list can have.
  claim @size <= Size.max_items(), @layout.end <= @when_opened.size <= Size.max_items()

pub fn Input.open(path: Path, format: Format) -> Input {
  // The size is the one that the system reports, so a file that's too large can't be cut to fit.
  claim if succeeds {
    any file_details.metadata_of(_) returned reported { reported.size == result.when_opened.size }
  }

  // The file has no bytes past the size at which it will be taken to end.
  claim every bytes: List<u8> {
    if succeeds and io.holds(result.file.name, bytes) { bytes.size <= result.when_opened.size }
  }

  // Its number is taken to lie where its format says.
  claim if succeeds { result.layout.format == format }
  claim every bytes: List<u8> {
    if succeeds and io.holds(result.file.name, bytes) and bytes.size == result.when_opened.size {
      result.has(bytes)
    }
  }

  whole = Input.open_raw(path)
  if format is :raw { return whole }
  layout = whole.find_layout(format) catch Misfit(misfit) { whole.refuse(misfit) }
  Input { ..whole, layout, size: layout.size() }
}

fn Input.open_raw(path: Path) -> Input {
  file = io.open(path)
  metadata = file_details.metadata_of(file)
  if metadata.kind is :folder { fail file.error(:is_folder) }

  // A pipe won't do. A repair needs a second look at the suspect word, and a pipe whose writer died
  // looks like a shorter number.
  if metadata.kind is not :file { fail file.error(:not_file) }
  size = metadata.size
  if not (0 <= size <= max_file_bytes) { fail file.error(:too_large) }
  layout = Layout { format: :raw, start: 0, end: size }
  input = Input { path, file, when_opened: Version.of(metadata), layout, size }
  if input.file.read_exact(size, 1) is not none {
    input.check_unchanged()  // It may just have grown.
    fail UnderstatedSize { name: input.name() }
  }

  input
}

// Looks at each end of a file that's open as raw.
fn Input.find_layout(self, format: Format) -> Layout {
  count = min(@size, count_bytes)
  head = @file.read_exact(0, count) else fail @file.error(:changed)
  tail = @file.read_exact(@size - count, count) else fail @file.error(:changed)
  Layout.of(format, @size, head, tail)
}

pub type Malformed { name: Text, misfit: Misfit }

Malformed is Shown {
  fn text(self) -> LogLine { "{@name}: {@misfit}" }
}

// A file that has changed may only seem not to fit, by a mix of its old bytes and its new ones.
fn Input.refuse(self, misfit: Misfit) -> never {
  if @has_changed() { fail @file.error(:changed) }
  fail Malformed { name: @name(), misfit }
}

// Some file systems, such as /proc, report a size of 0 for a file that has bytes.
pub type UnderstatedSize { name: Text }

UnderstatedSize is Shown {
  fn text(self) -> LogLine {
    "{@name}: it holds more bytes than its size says, so check a copy"
  }
}

// Which file it is, and what shows that it's been written to. A writer can put the modification
// time back, but not the time of the last change.
data Version { device: Int, inode: Int, size: Int, modified: FileTime, changed: FileTime }

fn Version.of(metadata: Metadata) -> Version {
  Metadata { device, inode, size, modified, changed, .. } = metadata
  Version { device, inode, size, modified, changed }
}

// Whether the file had these contents' layout when it was opened, and every read so far agreed.
pub spec fn Input.has(self, contents: [u8]) -> Bool {
  @layout.is_of(contents) and io.holds(@file.name, contents)
}

// Whether the file holds, in its format, the number that a raw file of these bytes does.
pub spec fn Input.holds(self, bytes: [u8]) -> Bool {
  @size == bytes.size
    and any contents: List<u8> { @has(contents) and @layout.spells(contents, bytes) }
}

// Whether the file has no stray byte where it holds the number's bytes in `from..to`.
pub spec fn Input.is_sound_in(self, from: Int, to: Int) -> Bool {
  every contents: List<u8> {
    if @has(contents) { @layout.is_sound(contents, from, to) }
  }
}

pub spec fn are_sound_in(a: Input, b: Input, c: Input, from: Int, to: Int) -> Bool {
  a.is_sound_in(from, to) and b.is_sound_in(from, to) and c.is_sound_in(from, to)
}

// Whether all of the file fits its format.
pub spec fn Input.is_sound(self) -> Bool { @is_sound_in(0, @size) }

pub fn Input.name(self) -> Str { @file.name }

pub fn Input.file_size(self) -> Size { @when_opened.size }

// A file that was still being written would make a correct calculation look wrong, so this has to
// be called after the last read and before any verdict is given.
pub fn Input.check_unchanged(self) {
  if @has_changed() { fail @file.error(:changed) }
}

pub spec fn is_checked(input: Input) -> Bool {
  any Input.check_unchanged(checked) returned _ { identical(checked, input) }
}

fn Input.has_changed(self) -> Bool {
  // The user takes a verdict to be about what has this name, which may now be another file.
  now = file_details.metadata(@path, follow: true) else return true
  Version.of(now) != @when_opened
}

// Fills the buffer with the number's bytes, lowest first, which are zero past its size.
pub fn Input.read(self, offset: Int, edit buffer: [u8]) {
  require offset >= 0
  claim if succeeds { @is_sound_in(offset, offset + buffer.size) }
  claim every bytes: List<u8> {
    if succeeds and @holds(bytes) { is_run_of(buffer, bytes, offset) }
  }

  claim every bytes: List<u8> {
    if succeeds and @holds(bytes) {
      place(offset) * value_in(buffer) == share(bytes, offset, offset + buffer.size)
    }
  } by {
    run_has_share(buffer, bytes, offset)
  }

  count = (@size - offset).clamp(0, buffer.size)
  buffer[count..].fill(0)
  if count == 0 { return }

  edit held = buffer[..count]
  match @layout.format {
    :raw => @read_file(offset, edit held)
    :gmp => {
      @read_file(@layout.end - offset - count, edit held)
      held.reverse()
    }
    :hex => @read_hex(offset, edit held)
  }
}

fn Input.read_hex(self, offset: Size, edit buffer: [u8]) {
  proved require @layout.format is :hex, buffer.size > 0, offset + buffer.size <= @size
  claim if succeeds { @is_sound_in(offset, offset + buffer.size) }
  claim every contents: List<u8> {
    if succeeds and @has(contents) {
      every i in 0..buffer.size { buffer[i] == @layout.number_byte(contents, offset + i) }
    }
  }

  // With an odd number of digits, the top byte has no high one in the file.
  from = @layout.end - 2 * (offset + buffer.size)
  missing = max(@layout.start - from, 0)
  var digits = List.filled(2 * buffer.size, u8('0'))
  @read_file(from + missing, edit digits[missing..])
  prove every contents: List<u8> {
    if @has(contents) {
      every at in from + missing..from + digits.size {
        numbers.byte_at(contents, at) == digits[at - from]
      }
    }
  }

  if hex_digits.decode(digits, edit buffer) is some(stray) { @refuse(:stray_byte(from + stray)) }
}

// Fills the buffer with the file's own bytes, whatever its format.
pub fn Input.read_file(self, at: Int, edit buffer: [u8]) {
  if @file.read_at(at, edit buffer) < buffer.size { fail @file.error(:changed) }
}

pub fn Input.word(self, position: Position) -> u64 {
  claim every contents: List<u8> {
    if succeeds and @holds(contents) { result == word_at(contents, position) }
  }

  var bytes = [u8(0); word_bytes]
  @read(position * word_bytes, edit bytes)
  proof numbers.load_is_word(bytes, 0)
  prove every contents: List<u8> {
    if @holds(contents) { word_at(contents, position) == word_at(bytes, 0) }
  }

  bytes.load_le64(0)
}
