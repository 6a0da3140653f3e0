// The files that hold the numbers. They're only ever opened for reading.
import cores
import io
import ./calculation { Division, Number, Sum }
import ./comparison { Comparison }
import ./modular { Residue }
import ./primes { Primes, Residues, prime_count, zero }
import ./reducer { Reducer, tile_bytes, word_bytes }
import ./search { Position }
import ./subtraction { Borrow, subtract }

// A chunk is read at once, and stays in a core's cache while it's reduced.
const chunk_bytes = 64 * tile_bytes

// A span is one core's job. Spans are handed out in order, so the disk is read nearly in order.
const span_bytes = 64 * chunk_bytes

pub type Input { file: io.File, when_opened: io.Stat, pub readonly size: Size }

pub fn Input.open(path: Path) -> Input {
  file = io.open(path)
  when_opened = file.stat()
  if when_opened.kind is :folder { fail file.error(:is_folder) }
  if when_opened.kind is not :file { fail file.error(:not_file) }
  size = Size.of(when_opened.size) else fail file.error(:too_large)
  Input { file, when_opened, size }
}

pub fn Input.name(self) -> Str { @file.name }

// A file that was still being written would make a correct calculation look wrong, so this has to
// be called after the last read and before any verdict is given.
pub fn Input.check_unchanged(self) {
  if @file.stat() != @when_opened { fail @file.error(:changed) }
}

// Fills the buffer with the number's bytes, which are zero past the end of its file.
fn Input.read(self, offset: Int, edit buffer: [u8]) {
  require offset >= 0

  count = (@size - offset).clamp(0, buffer.size)
  if @file.read_at(offset, edit buffer[..count]) < count { fail @file.error(:changed) }
  buffer[count..].fill(0)
}

pub fn Input.word(self, position: Position) -> u64 {
  var bytes = [u8(0); word_bytes]
  @read(position * word_bytes, edit bytes)
  bytes.load_le64(0)
}

pub fn Input.reduce(self, reducer: Reducer) -> Number {
  residues = fold_spans(
    @size,
    zero,
    span => @reduce_span(span, reducer),
    (total, part) => reducer.primes.add(total, part),
  )

  Number { size: @size, residues }
}

fn Input.reduce_span(self, span: Span, reducer: Reducer) -> Residues {
  var buffer = span.buffer(), tally = reducer.tally(span.start)
  for offset in span.start..span.end by chunk_bytes {
    edit chunk = buffer[..span.chunk_size(offset)]
    @read(offset, edit chunk)
    reducer.add(edit tally, chunk)
  }

  reducer.total(tally)
}

// The three files are read in step, so that they can share one reduction.
pub fn reduce_sum(a: Input, b: Input, sum: Input, reducer: Reducer) -> Sum {
  excess = fold_spans(
    max(max(a.size, b.size), sum.size),
    zero,
    span => reduce_sum_span(a, b, sum, span, reducer),
    (total, part) => reducer.primes.add(total, part),
  )

  Sum { a_size: a.size, b_size: b.size, sum_size: sum.size, excess }
}

fn reduce_sum_span(a: Input, b: Input, sum: Input, span: Span, reducer: Reducer) -> Residues {
  var excess = span.buffer(), operand = span.buffer(), tally = reducer.tally(span.start)
  var a_borrow: Borrow = 0, b_borrow: Borrow = 0
  for offset in span.start..span.end by chunk_bytes {
    size = span.chunk_size(offset)
    sum.read(offset, edit excess[..size])
    if a.reaches(span) {
      a.read(offset, edit operand[..size])
      a_borrow = subtract(edit excess[..size], operand[..size], a_borrow)
    }

    if b.reaches(span) {
      b.read(offset, edit operand[..size])
      b_borrow = subtract(edit excess[..size], operand[..size], b_borrow)
    }

    reducer.add(edit tally, excess[..size])
  }

  span.repay(reducer.total(tally), Int(a_borrow + b_borrow), reducer.primes)
}

// The remainder is read in step with the divisor, to compare them, and with the dividend, to share
// its reduction.
pub fn reduce_division(
  dividend: Input,
  divisor: Input,
  quotient: Input,
  remainder: Input,
  reducer: Reducer,
) -> Division {
  whole = fold_spans(
    max(max(dividend.size, divisor.size), remainder.size),
    DivisionPart {},
    span => reduce_division_span(dividend, divisor, remainder, span, reducer),
    (total, part) => total.join(part, reducer.primes),
  )

  Division {
    dividend_size: dividend.size,
    remainder_size: remainder.size,
    difference: whole.difference,
    divisor: Number { size: divisor.size, residues: whole.divisor },
    quotient: quotient.reduce(reducer),
    remainder_to_divisor: whole.comparison,
    divisor_words: whole.divisor_words,
  }
}

// What's known of a run of words, from the dividend, the divisor and the remainder.
data DivisionPart {
  difference: Residues = zero,
  divisor: Residues = zero,
  comparison: Comparison = Comparison.equal(),
  divisor_words: Position = 0,  // up to its highest that isn't zero, if that's in the run
}

fn DivisionPart.join(self, higher: DivisionPart, primes: Primes) -> DivisionPart {
  DivisionPart {
    difference: primes.add(@difference, higher.difference),
    divisor: primes.add(@divisor, higher.divisor),
    comparison: @comparison.join(higher.comparison),
    divisor_words: max(@divisor_words, higher.divisor_words),
  }
}

fn reduce_division_span(
  dividend: Input,
  divisor: Input,
  remainder: Input,
  span: Span,
  reducer: Reducer,
) -> DivisionPart {
  if not divisor.reaches(span) and not remainder.reaches(span) {
    return DivisionPart { difference: dividend.reduce_span(span, reducer) }
  }

  var buffer = span.buffer(), remainder_buffer = span.buffer()
  var difference_tally = reducer.tally(span.start), divisor_tally = reducer.tally(span.start)
  var part = DivisionPart {}, borrow: Borrow = 0
  for offset in span.start..span.end by chunk_bytes {
    edit chunk = buffer[..span.chunk_size(offset)]
    edit remainder_chunk = remainder_buffer[..chunk.size]
    divisor.read(offset, edit chunk)
    reducer.add(edit divisor_tally, chunk)
    if highest_word(chunk) is some(word) { part.divisor_words = offset / word_bytes + word + 1 }

    remainder.read(offset, edit remainder_chunk)
    part.comparison =
      part.comparison.join(Comparison.of(remainder_chunk, chunk, offset / word_bytes))

    dividend.read(offset, edit chunk)
    borrow = subtract(edit chunk, remainder_chunk, borrow)
    reducer.add(edit difference_tally, chunk)
  }

  part.divisor = reducer.total(divisor_tally)
  part.difference = span.repay(reducer.total(difference_tally), Int(borrow), reducer.primes)
  part
}

// The position of the highest word that isn't zero.
fn highest_word(bytes: [u8]) -> Position? {
  for i in reverse 0..bytes.size / word_bytes {
    if bytes.load_le64(i * word_bytes) != 0 { return i }
  }

  none
}

// It's made of whole tiles, so it may run past the end of every file.
data Span { start: Size, end: Size } where start <= end

fn Input.reaches(self, span: Span) -> Bool { @size > span.start }

fn Span.chunk_size(self, offset: Size) -> Size { min(@end - offset, chunk_bytes) }

// Room for any chunk of the span.
fn Span.buffer(self) -> List<u8> { List.filled(@chunk_size(@start), u8(0)) }

// Takes off what subtractions in the span have borrowed from the byte after it.
fn Span.repay(self, residues: Residues, borrows: Residue, primes: Primes) -> Residues {
  if borrows == 0 { return residues }
  primes.subtract(residues, primes.multiply(primes.place_value(@end), [borrows; prime_count]))
}

// Cuts the next span off the start of this one.
fn Span.next(edit self) -> Span? {
  if @start == @end { return none }
  next = Span { start: @start, end: min(@start + span_bytes, @end) }
  @start = next.end
  next
}

// Summarizes the spans of a file on all cores, and joins the summaries from the lowest up.
inline fn fold_spans<S: Copy + Owned>(
  size: Size,
  take empty: S,
  summarize: concurrent fn(Span) -> S fails io.Error,
  join: concurrent fn(S, S) -> S,
) -> S {
  (total, _) = cores.fold_stream(
    Span { start: 0, end: size.round_up(tile_bytes) },
    Span.next,
    :in_order,
    empty,
    span => summarize(span),
    (edit total, take part) => { total = join(total, part) },
  )

  total
}
