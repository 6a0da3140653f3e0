import io
import system { FakeDisk }
import ../input { Malformed, input_of }
import ../layout { Format }
import ../samples { fixed_primes, in_format, noise, number }
import ./spans { span_bytes }

with Fs, Disk, FileInfo, FileControl = FakeDisk.new()

test "a file of several chunks or spans is reduced as a whole" {
  set_time_limit(120s)
  reducer = Reducer(fixed_primes(), span_bytes)
  bytes = noise(each(chunk_bytes, chunk_bytes + 1, span_bytes + 9), 1)
  expect reduce_number(input_of("a", bytes), reducer) == number(reducer.primes, bytes)
}

test "a gmp or hex file of several chunks is reduced as its raw file is, and read once" {
  (format, bytes) = (each(Format.gmp, Format.hex), noise(each(chunk_bytes, 2 * chunk_bytes + 9), 1))
  reducer = Reducer(fixed_primes(), span_bytes)
  input = input_of("a", in_format(format, bytes), format)
  expect reduce_number(input, reducer) == number(reducer.primes, bytes)
  expect Disk.read_at_yielding.calls.size == bytes.size.ceil_div(chunk_bytes)
}

test "an odd digit at the top is a byte by itself, even in a chunk of its own" {
  (prefix, size) = (each("", "0x"), each(0, 7, 8, chunk_bytes))
  reducer = Reducer(fixed_primes(), span_bytes)
  expect reduce_number(input_of("a", "{prefix}F{"1e".repeat(size)}", :hex), reducer)
    == number(reducer.primes, List.filled(size, u8(0x1e)) + [15])
}

test "a stray byte is found at its offset, at each end of each chunk" {
  var file = copy "0x1{"00".repeat(chunk_bytes + 1)}\r\n".bytes
  at = each(2, 3, 4, 5, file.size - 3)
  file[at] = 'g'
  expect reduce_number(
    input_of("a", file, :hex),
    Reducer(fixed_primes(), span_bytes),
  ) fails Malformed { name: "./a", misfit: :stray_byte(at) }
}

test "a file that shrinks isn't taken for a smaller number" {
  input = input_of("a", [1, 2, 3])
  io.open_to_write("a").resize(2)
  expect reduce_number(input, Reducer(fixed_primes(), span_bytes)) fails io.Error {
    reason: :changed,
    ..,
  }
}
