// Streams a sum's three files.
import ../calculation { Contents, Sum }
import ../input { Input, are_sound_in }
import ../numbers { place, share, value_in }
import ../primes { Residues, zero }
import ../subtraction { Borrow, subtract }
import ./plan { Plan }
import ./spans { Span, after_repaying, chunk_bytes, fold_spans, no_span }

// The three files are read in step, so that they can share one reduction.
pub fn reduce_sum(a: Input, b: Input, sum: Input, plan: Plan) -> Sum {
  claim if succeeds { (result.own_sum is not none) == plan.may_save }
  claim if succeeds { a.is_sound() and b.is_sound() and sum.is_sound() }
  claim every files: Contents {
    if succeeds and hold_sum(a, b, sum, files) { result.stands_for(files, plan.reducer.primes) }
  }

  whole = summarize_whole(a, b, sum, plan)
  Sum {
    a_size: a.size,
    b_size: b.size,
    sum_size: sum.size,
    excess: whole.excess,
    own_sum: whole.own_sum,
  }
}

// The residues of what a span contributes to sum - a - b, and to the sum by itself.
data SumSummary { span: Span = no_span, excess: Residues = zero, own_sum: Residues? }

fn SumSummary.join(self, higher: SumSummary, plan: Plan) -> SumSummary {
  SumSummary {
    span: @span.join(higher.span),
    excess: plan.reducer.primes.add(@excess, higher.excess),
    own_sum: plan.join_own(@own_sum, higher.own_sum),
  }
}

spec fn hold_sum(a: Input, b: Input, sum: Input, files: Contents) -> Bool {
  a.holds(files.a) and b.holds(files.b) and sum.holds(files.answer)
}

spec fn excess_in(files: Contents, from: Int, to: Int) -> Int {
  share(files.answer, from, to) - share(files.a, from, to) - share(files.b, from, to)
}

fn summarize_whole(a: Input, b: Input, sum: Input, plan: Plan) -> SumSummary {
  claim if succeeds { (result.own_sum is not none) == plan.may_save }
  claim if succeeds { result.span.end >= max(max(a.size, b.size), sum.size) }
  claim if succeeds { are_sound_in(a, b, sum, 0, result.span.end) }
  claim every files: Contents {
    if succeeds and hold_sum(a, b, sum, files) {
      plan.reducer.primes.reduces(excess_in(files, 0, result.span.end), result.excess)
    }
  }

  fold_spans(
    max(max(a.size, b.size), sum.size),
    SumSummary { own_sum: plan.own_zero() },
    span => summarize_span(a, b, sum, span, plan),
    (total, higher) => total.join(higher, plan),
  )
}

fn summarize_span(a: Input, b: Input, sum: Input, span: Span, plan: Plan) -> SumSummary {
  claim if succeeds { (result.own_sum is not none) == plan.may_save }
  claim if succeeds { result.span == span }
  claim if succeeds { are_sound_in(a, b, sum, span.start, span.end) }
  claim every files: Contents {
    if succeeds and hold_sum(a, b, sum, files) {
      plan.reducer.primes.reduces(excess_in(files, span.start, span.end), result.excess)
    }
  }

  reducer = plan.reducer
  var excess = span.buffer(), scratch = span.buffer(), tally = reducer.tally(span.start)
  var a_borrow: Borrow = 0, b_borrow: Borrow = 0, own_tally = plan.own_tally(span)
  for offset in span.start..span.end by chunk_bytes {
    invariant reducer.accounts_for(tally), tally.added.end == min(offset, span.end)
    invariant if own_tally is some(own) { reducer.accounts_for(own) }
    invariant are_sound_in(a, b, sum, span.start, tally.added.end)
    invariant every files: Contents {
      if hold_sum(a, b, sum, files) {
        after_repaying(tally, Int(a_borrow) + Int(b_borrow))
          == excess_in(files, span.start, tally.added.end)
      }
    }

    edit chunk = excess[..span.chunk_size(offset)]
    sum.read(offset, edit chunk)
    if edit own_tally is some(own) { reducer.add(edit own, chunk) }
    a_borrow = subtract_operand(a, edit chunk, offset, a_borrow, edit scratch[..chunk.size])
    b_borrow = subtract_operand(b, edit chunk, offset, b_borrow, edit scratch[..chunk.size])
    reducer.add(edit tally, chunk)
  }

  SumSummary {
    span,
    excess: span.repay(tally, Int(a_borrow + b_borrow), reducer),
    own_sum: own_tally.map(own => reducer.total(own)),
  }
}

// Takes the operand's bytes at the offset off the chunk, and returns what that borrows.
fn subtract_operand(
  operand: Input,
  edit chunk: [u8],
  offset: Size,
  borrow: Borrow,
  edit scratch: [u8],
) -> Borrow {
  require scratch.size == chunk.size
  spec end = offset + old chunk.size
  claim if succeeds { operand.is_sound_in(offset, end) }
  claim every bytes: List<u8> {
    if succeeds and operand.holds(bytes) {
      place(offset) * value_in(chunk) - Int(result) * place(end)
        == place(offset) * value_in(old chunk)
          - Int(borrow) * place(offset)
          - share(bytes, offset, end)
    }
  }

  if offset >= operand.size and borrow == 0 { return 0 }
  operand.read(offset, edit scratch)
  proof numbers.places_multiply(offset, chunk.size)
  subtract(edit chunk, scratch, borrow)
}
