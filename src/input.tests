import file_details
import io
import system { FakeDisk }
import tasks
import ./samples { in_format, plain_read, word_of }

with Fs, Disk, FileInfo, FileControl = FakeDisk.new()

pub fn input_of(name: Str, bytes: [u8], format: Format = :raw) -> Input {
  Fs.files[name] = bytes
  Input.open("./{name}", format)
}

test "a file that grows is noticed" {
  input = input_of("a", [1, 2, 3])
  expect input.check_unchanged() succeeds
  io.open_to_write("a").add([4])
  expect input.check_unchanged() fails io.Error { reason: :changed, .. }
}

test "a file that's replaced by another is noticed" {
  input = input_of("a", [1, 2, 3])
  io.save("a", [4, 5, 6, 7])
  expect input.check_unchanged() fails io.Error { reason: :changed, .. }
}

test "a write is noticed even if the modification time is put back" {
  input = input_of("a", [1, 2, 3])
  opened = file_details.metadata_of(input.file)
  _ = tasks.sleep(1s)
  io.open_to_write("a").write_at(0, [4])
  file_details.set_times("a", opened.modified, opened.accessed)
  expect input.check_unchanged() fails io.Error { reason: :changed, .. }
}

test "a number has the same words in every format" (bytes: List<u8>, format: Format) {
  input = input_of("a", in_format(format, bytes), format)
  for position in 0..bytes.size / word_bytes + 2 {
    expect input.word(position) == word_of(bytes, position)
  }
}

test "a file that's rewritten is said to have changed, and not to have a stray byte" {
  input = input_of("a", "1234", :hex)
  _ = tasks.sleep(1s)
  io.open_to_write("a").write_at(0, "123\n")
  expect input.word(0) fails io.Error { reason: :changed, .. }
}

test "every short text is read as hex just as the plain reader reads it, or refused" {
  alphabet = "0xXfg\r\n"
  size = each(0..=4)
  for code in 0..alphabet.size.pow(size) {
    file = List.filled_by(size, i => alphabet[code / alphabet.size.pow(i) % alphabet.size])
    word = input_of("a", file, :hex).word(0) catch Malformed(e) {
      expect plain_read(:hex, file) is none
      if e.misfit is :stray_byte(at) { expect file[at].to_digit(16) is none }
      continue
    }

    expect plain_read(:hex, file) is some(raw) and word == word_of(raw, 0)
  }
}
