import file_details
import io
import system { FakeDisk }
import tasks
import ./samples { fixed_primes, noise, number, plain_read, saved_as, word_of }
import ./streaming/spans { span_bytes }

with Fs, Disk, FileInfo, FileControl = FakeDisk.new()

pub fn input_of(name: Str, bytes: [u8], format: Format = :raw) -> Input {
  Fs.files[name] = bytes
  Input.open("./{name}", format)
}

test "a file of several chunks or spans is reduced as a whole" {
  set_time_limit(120s)
  reducer = Reducer(fixed_primes(), span_bytes)
  bytes = noise(each(chunk_bytes, chunk_bytes + 1, span_bytes + 9), 1)
  expect input_of("a", bytes).reduce(reducer) == number(reducer.primes, bytes)
}

test "a file that shrinks isn't taken for a smaller number" {
  input = input_of("a", [1, 2, 3])
  io.open_to_write("a").resize(2)
  expect input.reduce(Reducer(fixed_primes(), span_bytes)) fails io.Error { reason: :changed, .. }
}

test "a file that grows is noticed" {
  input = input_of("a", [1, 2, 3])
  expect input.check_unchanged() succeeds
  io.open_to_write("a").add([4])
  expect input.check_unchanged() fails io.Error { reason: :changed, .. }
}

test "a file that's replaced by another is noticed" {
  input = input_of("a", [1, 2, 3])
  io.save("a", [4, 5, 6, 7])
  expect input.check_unchanged() fails io.Error { reason: :changed, .. }
}

test "a write is noticed even if the modification time is put back" {
  input = input_of("a", [1, 2, 3])
  opened = file_details.metadata_of(input.file)
  _ = tasks.sleep(1s)
  io.open_to_write("a").write_at(0, [4])
  file_details.set_times("a", opened.modified, opened.accessed)
  expect input.check_unchanged() fails io.Error { reason: :changed, .. }
}

test "a gmp or hex file of several chunks is reduced as its raw file is, and read once" {
  (format, bytes) = (each(Format.gmp, Format.hex), noise(each(chunk_bytes, 2 * chunk_bytes + 9), 1))
  reducer = Reducer(fixed_primes(), span_bytes)
  input = input_of("a", saved_as(format, bytes), format)
  expect input.reduce(reducer) == number(reducer.primes, bytes)
  expect Disk.read_at_yielding.calls.size == bytes.size.ceil_div(chunk_bytes)
}

test "a number has the same words in every format" (bytes: List<u8>, format: Format) {
  input = input_of("a", saved_as(format, bytes), format)
  for position in 0..bytes.size / word_bytes + 2 {
    expect input.word(position) == word_of(bytes, position)
  }
}

test "an odd digit at the top is a byte by itself, even in a chunk of its own" {
  (prefix, size) = (each("", "0x"), each(0, 7, 8, chunk_bytes))
  reducer = Reducer(fixed_primes(), span_bytes)
  expect input_of("a", "{prefix}F{"1e".repeat(size)}", :hex).reduce(reducer)
    == number(reducer.primes, List.filled(size, u8(0x1e)) + [15])
}

test "a stray byte is found at its offset, at each end of each chunk" {
  var file = copy "0x1{"00".repeat(chunk_bytes + 1)}\r\n".bytes
  at = each(2, 3, 4, 5, file.size - 3)
  file[at] = 'g'
  expect input_of("a", file, :hex).reduce(Reducer(fixed_primes(), span_bytes)) fails Malformed {
    name: "./a",
    misfit: :stray_byte(at),
  }
}

test "a file that's rewritten is said to have changed, and not to have a stray byte" {
  input = input_of("a", "1234", :hex)
  _ = tasks.sleep(1s)
  io.open_to_write("a").write_at(0, "123\n")
  expect input.word(0) fails io.Error { reason: :changed, .. }
}

test "every short text is read as hex just as the plain reader reads it, or refused" {
  alphabet = "0xXfg\r\n"
  size = each(0..=4)
  for code in 0..alphabet.size.pow(size) {
    file = List.filled_by(size, i => alphabet[code / alphabet.size.pow(i) % alphabet.size])
    word = input_of("a", file, :hex).word(0) catch Malformed(e) {
      expect plain_read(:hex, file) is none
      if e.misfit is :stray_byte(at) { expect file[at].to_digit(16) is none }
      continue
    }

    expect plain_read(:hex, file) is some(raw) and word == word_of(raw, 0)
  }
}
