import system { FakeDisk }
import ./samples { fixed_primes, in_format, noise, plain_read, plain_residues, with_word, word_of }

with Fs, Disk, FileInfo, FileControl = FakeDisk.new()

const proposed: u64 = 0x0123_4567_89ab_cdef

fn repair_at(position: Size) -> Repair { Repair { part: :answer, position, found: 0, proposed } }

fn saved(format: Format, file: [u8], position: Size) -> List<u8> {
  Fs.files["damaged"] = file
  inputs = [Input.open("damaged", format)]
  save("fixed", inputs, inputs[0], repair_at(position), fingerprint(format, file, position))
  io.read("fixed")
}

// The repaired number's. It may be far too long to write out.
fn fingerprint(format: Format, file: [u8], position: Size) -> Fingerprint {
  primes = fixed_primes()
  number = plain_read(format, file) else panic("it fits")
  found = if position <= number.size { word_of(number, position) } else { 0 }
  correction = Repair { ..repair_at(position), found }.correction()
  change = primes.residues((_, modulus) => correction.residue(modulus))
  Fingerprint { primes, residues: primes.add(plain_residues(primes, number), change) }
}

test "hex keeps its prefix, its line ending and the case of its other digits" {
  (prefix, ending) = (each("", "0x", "0X"), each("", "\n", "\r\n"))
  expect saved(:hex, "{prefix}0aBFFFFFFFFFFFFFFFF{ending}", 0)
    == "{prefix}0aB0123456789abcdef{ending}".bytes
  expect saved(:hex, "{prefix}aBc{ending}", 1)
    == "{prefix}0123456789abcdef0000000000000aBc{ending}".bytes
}

test "a file is lengthened just to the top of the word, with zeros in any gap" {
  (format, number, position) = (each(Format.all), noise(each(0..=17), 1), each(0..4))
  expect saved(format, in_format(format, number), position)
    == in_format(format, with_word(number, position, proposed))
}

test "the zeros and the copied bytes may each take several chunks" {
  (format, number) = (each(Format.all), noise(chunk_bytes + 3, 2))
  position = each(0, chunk_bytes / 8, 3 * chunk_bytes / 8 - 1)
  expect saved(format, in_format(format, number), position)
    == in_format(format, with_word(number, position, proposed))
}

test "a chunk may start and end anywhere, even inside the word" {
  (format, number, position) = (each(Format.all), noise(11, 3), each(0..3))
  Fs.files["damaged"] = in_format(format, number)
  damaged = Input.open("damaged", format)
  changes = Changes.of(damaged.layout, repair_at(position))
  expected = in_format(format, with_word(number, position, proposed))
  for start in 0..expected.size {
    for end in start..=expected.size {
      var chunk = List.filled(end - start, u8(0xee))
      read_repaired(damaged, changes, start, edit chunk)
      expect chunk == expected[start..end]
    }
  }
}

test "a gmp number can be widened until its count would be negative, or wouldn't fit" {
  empty = Layout { format: :gmp, start: 4, end: 4 }
  expect Changes.of(empty, repair_at((1 << 28) - 2)).count == [0x7f, 0xff, 0xff, 0xf8]
  expect Changes.of(
    empty,
    repair_at(each((1 << 28) - 1, 1 << 29, (1 << 46) - 1)),
  ) fails :outgrows_gmp
}

test "a full disk leaves the old file and no other, even for the largest repair" {
  format = each(Format.raw, Format.hex)
  Fs.files["fixed"] = "old".bytes
  Fs.free_bytes = 100
  expect saved(format, "1", (1 << 46) - 1) fails Unsaved {
    name: "fixed",
    obstacle: :failed(io.Error { reason: :full, .. }),
  }

  expect io.read("fixed") == "old".bytes and io.list_names(".") == ["damaged", "fixed"]
}
