// The files that hold the numbers. They're only ever opened for reading.
import cores
import io
import ./calculation { Division, Number, Sum }
import ./comparison { Comparison }
import ./modular { Residue }
import ./primes { Primes, Residues, prime_count, zero }
import ./reducer { Reducer, Tally, tile_bytes, word_bytes }
import ./search { Position }
import ./subtraction { Borrow, subtract }

// A chunk is read at once, and stays in a core's cache while it's reduced.
const chunk_bytes = 64 * tile_bytes

// A span is one core's job. Spans are handed out in order, so the disk is read nearly in order.
const span_bytes = 64 * chunk_bytes

pub type Input { file: io.File, when_opened: io.Stat, pub readonly size: Size }

pub fn Input.open(path: Path) -> Input {
  file = io.open(path)
  when_opened = file.stat()
  if when_opened.kind is :folder { fail file.error(:is_folder) }
  if when_opened.kind is not :file { fail file.error(:not_file) }
  size = Size.of(when_opened.size) else fail file.error(:too_large)
  Input { file, when_opened, size }
}

pub fn Input.name(self) -> Str { @file.name }

// A file that was still being written would make a correct calculation look wrong, so this has to
// be called after the last read and before any verdict is given.
pub fn Input.check_unchanged(self) {
  if @file.stat() != @when_opened { fail @file.error(:changed) }
}

// Fills the buffer with the number's bytes, which are zero past the end of its file. Returns how
// many came from the file.
fn Input.read(self, offset: Int, edit buffer: [u8]) -> Size {
  require offset >= 0

  count = (@size - offset).clamp(0, buffer.size)
  if @file.read_at(offset, edit buffer[..count]) < count { fail @file.error(:changed) }
  buffer[count..].fill(0)
  count
}

pub fn Input.word(self, position: Position) -> u64 {
  var bytes = [u8(0); word_bytes]
  _ = @read(position * word_bytes, edit bytes)
  bytes.load_le64(0)
}

pub fn Input.reduce(self, reducer: Reducer) -> Number {
  residues = fold_spans(
    @size,
    zero,
    span => @reduce_span(span, reducer),
    (total, part) => reducer.primes.add(total, part),
  )

  Number { size: @size, residues }
}

fn Input.reduce_span(self, span: Span, reducer: Reducer) -> Residues {
  var buffer = span.buffer(), tally = reducer.tally(span.start)
  for offset in span.start..span.end by chunk_bytes {
    @add_chunk(offset, edit buffer, edit tally, reducer)
  }

  reducer.total(tally)
}

// Leaves the chunk's bytes in the buffer.
fn Input.add_chunk(self, offset: Size, edit buffer: [u8], edit tally: Tally, reducer: Reducer) {
  count = @read(offset, edit buffer)
  reducer.add(edit tally, buffer[..count])
}

// The three files are read in step, so that they can share one reduction.
pub fn reduce_sum(a: Input, b: Input, sum: Input, reducer: Reducer) -> Sum {
  excess = fold_spans(
    max(max(a.size, b.size), sum.size),
    zero,
    span => reduce_sum_span(a, b, sum, span, reducer),
    (total, part) => reducer.primes.add(total, part),
  )

  Sum { a_size: a.size, b_size: b.size, sum_size: sum.size, excess }
}

fn reduce_sum_span(a: Input, b: Input, sum: Input, span: Span, reducer: Reducer) -> Residues {
  var excess = span.buffer(), operand = span.buffer(), tally = reducer.tally(span.start)
  var a_borrow: Borrow = 0, b_borrow: Borrow = 0
  for offset in span.start..span.end by chunk_bytes {
    size = span.chunk_size(offset)
    _ = sum.read(offset, edit excess[..size])
    if a.reaches(span) {
      _ = a.read(offset, edit operand[..size])
      a_borrow = subtract(edit excess[..size], operand[..size], a_borrow)
    }

    if b.reaches(span) {
      _ = b.read(offset, edit operand[..size])
      b_borrow = subtract(edit excess[..size], operand[..size], b_borrow)
    }

    reducer.add(edit tally, excess[..size])
  }

  span.repay(reducer.total(tally), Int(a_borrow + b_borrow), reducer.primes)
}

// The divisor and the remainder are read in step, so that one pass can also compare them.
pub fn reduce_division(
  dividend: Input,
  divisor: Input,
  quotient: Input,
  remainder: Input,
  reducer: Reducer,
) -> Division {
  pair = fold_spans(
    max(divisor.size, remainder.size),
    Pair {},
    span => reduce_pair_span(divisor, remainder, span, reducer),
    (total, part) => total.join(part, reducer.primes),
  )

  Division {
    dividend: dividend.reduce(reducer),
    divisor: Number { size: divisor.size, residues: pair.divisor },
    quotient: quotient.reduce(reducer),
    remainder: Number { size: remainder.size, residues: pair.remainder },
    remainder_to_divisor: pair.comparison,
    divisor_is_zero: pair.divisor_is_zero,
  }
}

// What's known of a run of the divisor's words, and of the same run of the remainder's.
data Pair {
  divisor: Residues = zero,
  remainder: Residues = zero,
  comparison: Comparison = Comparison.equal(),
  divisor_is_zero: Bool = true,
}

fn Pair.join(self, higher: Pair, primes: Primes) -> Pair {
  Pair {
    divisor: primes.add(@divisor, higher.divisor),
    remainder: primes.add(@remainder, higher.remainder),
    comparison: @comparison.join(higher.comparison),
    divisor_is_zero: @divisor_is_zero and higher.divisor_is_zero,
  }
}

fn reduce_pair_span(divisor: Input, remainder: Input, span: Span, reducer: Reducer) -> Pair {
  var divisor_bytes = span.buffer(), divisor_tally = reducer.tally(span.start)
  var remainder_bytes = span.buffer(), remainder_tally = reducer.tally(span.start)
  var comparison = Comparison.equal(), divisor_is_zero = true
  for offset in span.start..span.end by chunk_bytes {
    divisor.add_chunk(offset, edit divisor_bytes, edit divisor_tally, reducer)
    remainder.add_chunk(offset, edit remainder_bytes, edit remainder_tally, reducer)
    comparison = comparison.join(Comparison.of(remainder_bytes, divisor_bytes, offset / word_bytes))
    divisor_is_zero = divisor_is_zero and divisor_bytes.all(byte => byte == 0)
  }

  Pair {
    divisor: reducer.total(divisor_tally),
    remainder: reducer.total(remainder_tally),
    comparison,
    divisor_is_zero,
  }
}

// It's made of whole tiles, so it may run past the end of every file.
data Span { start: Size, end: Size } where start <= end

fn Input.reaches(self, span: Span) -> Bool { @size > span.start }

fn Span.chunk_size(self, offset: Size) -> Size { min(@end - offset, chunk_bytes) }

// Room for any chunk of the span.
fn Span.buffer(self) -> List<u8> { List.filled(@chunk_size(@start), u8(0)) }

// Takes off what subtractions in the span have borrowed from the byte after it.
fn Span.repay(self, residues: Residues, borrows: Residue, primes: Primes) -> Residues {
  if borrows == 0 { return residues }
  primes.subtract(residues, primes.multiply(primes.place_value(@end), [borrows; prime_count]))
}

// Cuts the next span off the start of this one.
fn Span.next(edit self) -> Span? {
  if @start == @end { return none }
  next = Span { start: @start, end: min(@start + span_bytes, @end) }
  @start = next.end
  next
}

// Summarizes the spans of a file on all cores, and joins the summaries from the lowest up.
inline fn fold_spans<S: Copy + Owned>(
  size: Size,
  take empty: S,
  summarize: concurrent fn(Span) -> S fails io.Error,
  join: concurrent fn(S, S) -> S,
) -> S {
  (total, _) = cores.fold_stream(
    Span { start: 0, end: size.round_up(tile_bytes) },
    Span.next,
    :in_order,
    empty,
    span => summarize(span),
    (edit total, take part) => { total = join(total, part) },
  )

  total
}
