// Streams a sum's three files.
import ../calculation { Contents, Sum }
import ../input { Input, are_sound_in }
import ../numbers { place, share, value_in }
import ../primes { Primes, Residues, zero }
import ../reducer { Reducer }
import ../subtraction { Borrow, subtract }
import ./spans { Span, after_repaying, chunk_bytes, fold_spans, no_span }

// The three files are read in step, so that they can share one reduction. With `keeps_sum`, the
// same bytes of the sum are also reduced by themselves, which takes longer.
pub fn reduce_sum(
  a: Input,
  b: Input,
  sum: Input,
  reducer: Reducer,
  keeps_sum: Bool = false,
) -> Sum {
  claim if succeeds { a.is_sound() and b.is_sound() and sum.is_sound() }
  claim every files: Contents {
    if succeeds and hold_sum(a, b, sum, files) { result.stands_for(files, reducer.primes) }
  }

  whole = summarize_whole(a, b, sum, reducer, keeps_sum)
  Sum {
    a_size: a.size,
    b_size: b.size,
    sum_size: sum.size,
    excess: whole.excess,
    sum: if keeps_sum { whole.sum } else { none },
  }
}

// The residues of what a span contributes to sum - a - b, and to the sum if that's kept.
data SumSummary { span: Span = no_span, excess: Residues = zero, sum: Residues = zero }

fn SumSummary.join(self, higher: SumSummary, primes: Primes) -> SumSummary {
  SumSummary {
    span: @span.join(higher.span),
    excess: primes.add(@excess, higher.excess),
    sum: primes.add(@sum, higher.sum),
  }
}

spec fn hold_sum(a: Input, b: Input, sum: Input, files: Contents) -> Bool {
  a.holds(files.a) and b.holds(files.b) and sum.holds(files.answer)
}

spec fn excess_in(files: Contents, from: Int, to: Int) -> Int {
  share(files.answer, from, to) - share(files.a, from, to) - share(files.b, from, to)
}

fn summarize_whole(
  a: Input,
  b: Input,
  sum: Input,
  reducer: Reducer,
  keeps_sum: Bool,
) -> SumSummary {
  claim if succeeds { result.span.end >= max(max(a.size, b.size), sum.size) }
  claim if succeeds { are_sound_in(a, b, sum, 0, result.span.end) }
  claim every files: Contents {
    if succeeds and hold_sum(a, b, sum, files) {
      reducer.primes.reduces(excess_in(files, 0, result.span.end), result.excess)
    }
  }

  fold_spans(
    max(max(a.size, b.size), sum.size),
    SumSummary {},
    span => summarize_span(a, b, sum, span, reducer, keeps_sum),
    (total, higher) => total.join(higher, reducer.primes),
  )
}

fn summarize_span(
  a: Input,
  b: Input,
  sum: Input,
  span: Span,
  reducer: Reducer,
  keeps_sum: Bool,
) -> SumSummary {
  claim if succeeds { result.span == span }
  claim if succeeds { are_sound_in(a, b, sum, span.start, span.end) }
  claim every files: Contents {
    if succeeds and hold_sum(a, b, sum, files) {
      reducer.primes.reduces(excess_in(files, span.start, span.end), result.excess)
    }
  }

  var excess = span.buffer(), scratch = span.buffer(), tally = reducer.tally(span.start)
  var a_borrow: Borrow = 0, b_borrow: Borrow = 0, sum_tally = reducer.tally(span.start)
  for offset in span.start..span.end by chunk_bytes {
    invariant reducer.accounts_for(tally), tally.added.end == min(offset, span.end)
    invariant reducer.accounts_for(sum_tally)
    invariant are_sound_in(a, b, sum, span.start, tally.added.end)
    invariant every files: Contents {
      if hold_sum(a, b, sum, files) {
        after_repaying(tally, Int(a_borrow) + Int(b_borrow))
          == excess_in(files, span.start, tally.added.end)
      }
    }

    edit chunk = excess[..span.chunk_size(offset)]
    sum.read(offset, edit chunk)
    if keeps_sum { reducer.add(edit sum_tally, chunk) }
    a_borrow = subtract_operand(a, edit chunk, offset, a_borrow, edit scratch[..chunk.size])
    b_borrow = subtract_operand(b, edit chunk, offset, b_borrow, edit scratch[..chunk.size])
    reducer.add(edit tally, chunk)
  }

  SumSummary {
    span,
    excess: span.repay(tally, Int(a_borrow + b_borrow), reducer),
    sum: reducer.total(sum_tally),
  }
}

// Takes the operand's bytes at the offset off the chunk, and returns what that borrows.
fn subtract_operand(
  operand: Input,
  edit chunk: [u8],
  offset: Size,
  borrow: Borrow,
  edit scratch: [u8],
) -> Borrow {
  require scratch.size == chunk.size
  spec end = offset + old chunk.size
  claim if succeeds { operand.is_sound_in(offset, end) }
  claim every bytes: List<u8> {
    if succeeds and operand.holds(bytes) {
      place(offset) * value_in(chunk) - Int(result) * place(end)
        == place(offset) * value_in(old chunk)
          - Int(borrow) * place(offset)
          - share(bytes, offset, end)
    }
  }

  if offset >= operand.size and borrow == 0 { return 0 }
  operand.read(offset, edit scratch)
  proof numbers.places_multiply(offset, chunk.size)
  subtract(edit chunk, scratch, borrow)
}
