// The files that hold the numbers. They're only ever opened for reading.
import cores
import io
import ./calculation { Number }
import ./primes { Residues, zero }
import ./reducer { Reducer, word_bytes }
import ./search { Position }

// A chunk is read at once, and stays in a core's cache while it's reduced.
const chunk_bytes = 256 * 1024

// A span is one core's job. Spans are handed out in order, so the disk is read nearly in order.
const span_bytes = 16 * chunk_bytes

pub type Input { file: io.File, when_opened: io.Stat, pub readonly size: Size }

pub fn Input.open(path: Path) -> Input {
  file = io.open(path)
  when_opened = file.stat()
  if when_opened.kind is :folder { fail file.error(:is_folder) }
  if when_opened.kind is not :file { fail file.error(:not_file) }
  size = Size.of(when_opened.size) else fail file.error(:too_large)
  Input { file, when_opened, size }
}

pub fn Input.name(self) -> Str { @file.name }

// A file that was still being written would make a correct calculation look wrong, so this has to
// be called after the last read and before any verdict is given.
pub fn Input.check_unchanged(self) {
  if @file.stat() != @when_opened { fail @file.error(:changed) }
}

// Reads as much of the number as fits in the buffer, and returns how many bytes that was.
fn Input.read(self, offset: Int, edit buffer: [u8]) -> Size {
  require offset >= 0

  count = (@size - offset).clamp(0, buffer.size)
  if @file.read_at(offset, edit buffer[..count]) < count { fail @file.error(:changed) }
  count
}

// Bytes past the end of the file count as zero.
pub fn Input.word(self, position: Position) -> u64 {
  var bytes = [u8(0); word_bytes]
  _ = @read(position * word_bytes, edit bytes)
  bytes.load_le64(0)
}

pub fn Input.reduce(self, reducer: Reducer) -> Number {
  residues = fold_spans(
    @size,
    zero,
    span => @reduce_span(span, reducer),
    (total, part) => reducer.primes.add(total, part),
  )

  Number { size: @size, residues }
}

fn Input.reduce_span(self, span: Span, reducer: Reducer) -> Residues {
  var buffer = span.buffer(), total = zero
  for offset in span.start..span.end by chunk_bytes {
    count = @read(offset, edit buffer)
    total = reducer.primes.add(total, reducer.reduce(buffer[..count], offset))
  }

  total
}

data Span { start: Size, end: Size } where start <= end

fn Span.buffer(self) -> List<u8> { List.filled(min(@end - @start, chunk_bytes), u8(0)) }

// Cuts the next span off the start of this one.
fn Span.next(edit self) -> Span? {
  if @start == @end { return none }
  next = Span { start: @start, end: min(@start + span_bytes, @end) }
  @start = next.end
  next
}

// Summarizes the spans of a file on all cores, and joins the summaries from the lowest up.
inline fn fold_spans<S: Copy + Owned>(
  size: Size,
  take empty: S,
  summarize: concurrent fn(Span) -> S fails io.Error,
  join: concurrent fn(S, S) -> S,
) -> S {
  (total, _) = cores.fold_stream(
    Span { start: 0, end: size },
    Span.next,
    :in_order,
    empty,
    span => summarize(span),
    (edit total, take part) => { total = join(total, part) },
  )

  total
}
