import ./layout { layout_of }
import ./samples { fixed_primes, in_format, noise, plain_read, plain_residues }

// Audits what was written, a chunk at a time, in place of the file that was meant.
fn passes_for(format: Format, meant: [u8], written: [u8], chunk_size: Size) -> Bool {
  primes = fixed_primes()
  number = plain_read(format, meant) else panic("it fits")
  var audit = Audit(layout_of(format, meant), Fingerprint {
    primes,
    residues: plain_residues(primes, number),
  })

  for chunk in written.chunks(chunk_size) { audit.add(chunk) }
  audit.passes()
}

fn sample() -> (Format, List<u8>) {
  each(
    (Format.raw, noise(9, 1)),
    (Format.gmp, in_format(:gmp, noise(9, 1))),
    (Format.hex, copy "0x0123456789abcdef0\r\n".bytes),
    (Format.hex, copy "00FEDCBA9876543210\n".bytes),
    (Format.hex, copy "7".bytes),
  )
}

test "a file passes wherever its chunks end, unless it's too short or too long" {
  ((format, file), chunk_size) = (sample(), each(1..=22))
  expect passes_for(format, file, file, chunk_size)
  expect not passes_for(format, file, file[..layout_of(format, file).end - 1], chunk_size)
  expect not passes_for(format, file, file + [0], chunk_size)
}

test "with any byte changed, it passes just if it has the same number in the same place" {
  (format, file) = sample()
  for at in 0..file.size {
    for byte in [0, file[at] ^ 1, file[at] ^ 0x20, file[at] ^ 0x80, '0', 'g', 'x', '\r', '\n'] {
      var changed = copy file
      changed[at] = byte
      is_same = plain_read(format, changed) == plain_read(format, file)
        and layout_of(format, changed) == layout_of(format, file)
      expect passes_for(format, file, changed, 5) == is_same
    }
  }
}

test "a change in any of several whole chunks is found" {
  format = each(Format.all)
  file = in_format(format, noise(2 * chunk_bytes + 3, 2))[each(0, Int(format is :hex))..]
  expect passes_for(format, file, file, chunk_bytes)
  for at in [chunk_bytes - 1, chunk_bytes, file.size - 2] {
    var changed = copy file
    changed[at] = if file[at] == '1' { '2' } else { '1' }
    expect not passes_for(format, file, changed, chunk_bytes)
  }
}
