// Cuts the numbers into spans, which the cores read side by side, a chunk at a time. All that's
// kept of a span is its summary, and the summaries of neighboring spans join into one of the same
// kind.
import cores
import io
import ../input { Malformed }
import ../modular { Residue }
import ../numbers { place }
import ../primes { Residues, prime_count }
import ../reducer { Reducer, Tally, tile_bytes }

// A chunk is read at once, and stays in a core's cache while it's reduced.
pub const chunk_bytes = 64 * tile_bytes

// A span is one core's job. Spans are handed out in order, so the disk is read nearly in order.
pub const span_bytes = 64 * chunk_bytes

// It's made of whole tiles, so it may run past the end of every file.
pub data Span { start: Size, end: Size }
  where start <= end, start % tile_bytes == 0, end % tile_bytes == 0

pub const no_span = Span { start: 0, end: 0 }

pub fn Span.join(self, higher: Span) -> Span {
  require @end == higher.start

  Span { start: @start, end: higher.end }
}

pub fn Span.chunk_size(self, offset: Size) -> Size { min(@end - offset, chunk_bytes) }

// Room for any chunk of the span.
pub fn Span.buffer(self) -> List<u8> { List.filled(@chunk_size(@start), u8(0)) }

// The span's total, less what its subtractions have borrowed from the byte after it.
pub fn Span.repay(self, tally: Tally, borrows: Residue, reducer: Reducer) -> Residues {
  proved require reducer.accounts_for(tally), tally.added.end == @end
  claim reducer.primes.reduces(after_repaying(tally, borrows), result)

  (primes, residues) = (reducer.primes, reducer.total(tally))
  if borrows == 0 { return residues }
  owed = primes.multiply(primes.place_value(@end), [borrows; prime_count])
  primes.subtract(residues, owed)
}

pub spec fn after_repaying(tally: Tally, borrows: Int) -> Int {
  tally.added.value - borrows * place(tally.added.end)
}

// Cuts the next span off the start of this one.
fn Span.next(edit self) -> Span? {
  if @start == @end { return none }
  next = Span { start: @start, end: min(@start + span_bytes, @end) }
  @start = next.end
  next
}

// Summarizes the spans of `size` bytes on all cores, and joins the summaries from the lowest up.
pub inline fn fold_spans<S: Copy + Owned>(
  size: Size,
  take empty: S,
  summarize: concurrent fn(Span) -> S fails io.Error | Malformed,
  join: concurrent fn(S, S) -> S,
) -> S {
  (total, _) = cores.fold_stream(
    Span { start: 0, end: size.round_up(tile_bytes) },
    Span.next,
    :in_order,
    empty,
    span => summarize(span),
    (edit total, take higher) => { total = join(total, higher) },
  )

  total
}
