// Checks that a file holds a given number, in its format, from its bytes as they're written.
import ./hex_digits
import ./layout { Format, Layout, count_bytes }
import ./primes { Primes, Residues, zero }
import ./reducer { Reducer, tile_bytes }
import ./streaming/spans { chunk_bytes }

// What a number is known by. Another number has the same one only by a tiny chance.
pub data Fingerprint { primes: Primes, residues: Residues }

pub type Audit {
  layout: Layout,  // that the file should have
  expected: Residues,
  reducer: Reducer,
  size: Size = 0,  // This and the rest are of the bytes so far.
  head: List<u8> = [],
  tail: List<u8> = [],
  residues: Residues = zero,
  has_stray_byte: Bool = false,
}

pub fn Audit.new(layout: Layout, number: Fingerprint) -> Audit {
  reducer = Reducer(number.primes, min(layout.size(), chunk_bytes))
  Audit { layout, expected: number.residues, reducer }
}

// Takes the file's next bytes.
pub fn Audit.add(edit self, chunk: [u8]) {
  require chunk.size <= chunk_bytes

  (from, to) = (max(@size, @layout.start), min(@size + chunk.size, @layout.end))
  if from < to { @add_to_number(chunk[from - @size..to - @size], from) }
  @head.extend(chunk.first_items(count_bytes - @head.size))
  @tail = (@tail + chunk.last_items(count_bytes)).last_items(count_bytes)
  @size += chunk.size
}

// `run` is some of the number's bytes or digits, from this offset of the file.
fn Audit.add_to_number(edit self, run: [u8], at: Size) {
  after = @layout.end - at - run.size
  match @layout.format {
    :raw => @add_bytes(run, at)
    :gmp => @add_bytes(run.reversed(), after)
    :hex => {
      // Either end of the run may have just half of a byte.
      digits = concat(["0".repeat((run.size + after) % 2), run, "0".repeat(after % 2)])
      var decoded = List.filled(digits.size / 2, u8(0))
      if hex_digits.decode(digits, edit decoded) is not none { @has_stray_byte = true }
      @add_bytes(decoded, after / 2)
    }
  }
}

// The bytes come lowest first, from this offset of the number.
fn Audit.add_bytes(edit self, take bytes: List<u8>, offset: Size) {
  bytes.grow_to(bytes.size.round_up(tile_bytes), 0)
  var tally = @reducer.tally(offset)
  @reducer.add(edit tally, bytes)
  @residues = @reducer.primes.add(@residues, @reducer.total(tally))
}

// Whether a file of just the bytes so far fits its format, and holds the number.
pub fn Audit.passes(self) -> Bool {
  found = Layout.of(@layout.format, @size, @head, @tail) catch _ { return false }
  found == @layout and not @has_stray_byte and @residues == @expected
}
