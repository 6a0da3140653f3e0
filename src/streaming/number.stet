// Streams one file by itself, as is done for a quotient and for each number of a product.
import ../calculation { Number }
import ../input { Input }
import ../numbers { share }
import ../primes { Primes, Residues, zero }
import ../reducer { Reducer }
import ./spans { Span, chunk_bytes, fold_spans, no_span }

pub fn reduce_number(input: Input, reducer: Reducer) -> Number {
  claim if succeeds { input.is_sound() }
  claim every bytes: List<u8> {
    if succeeds and input.holds(bytes) { result.stands_for(bytes, reducer.primes) }
  }

  Number { size: input.size, residues: summarize_whole(input, reducer).residues }
}

// The residues of what a span contributes to a number.
data NumberSummary { span: Span = no_span, residues: Residues = zero }

fn NumberSummary.join(self, higher: NumberSummary, primes: Primes) -> NumberSummary {
  NumberSummary { span: @span.join(higher.span), residues: primes.add(@residues, higher.residues) }
}

fn summarize_whole(input: Input, reducer: Reducer) -> NumberSummary {
  claim if succeeds { result.span.start == 0 and result.span.end >= input.size }
  claim if succeeds { input.is_sound_in(0, result.span.end) }
  claim every bytes: List<u8> {
    if succeeds and input.holds(bytes) {
      reducer.primes.reduces(share(bytes, 0, result.span.end), result.residues)
    }
  }

  fold_spans(
    input.size,
    NumberSummary {},
    span => NumberSummary { span, residues: reduce_span(input, span, reducer) },
    (total, higher) => total.join(higher, reducer.primes),
  )
}

pub fn reduce_span(input: Input, span: Span, reducer: Reducer) -> Residues {
  claim if succeeds { input.is_sound_in(span.start, span.end) }
  claim every bytes: List<u8> {
    if succeeds and input.holds(bytes) {
      reducer.primes.reduces(share(bytes, span.start, span.end), result)
    }
  }

  var buffer = span.buffer(), tally = reducer.tally(span.start)
  for offset in span.start..span.end by chunk_bytes {
    invariant every bytes: List<u8> {
      if input.holds(bytes) {
        tally.added.value == share(bytes, span.start, tally.added.end)
      }
    }

    edit chunk = buffer[..span.chunk_size(offset)]
    input.read(offset, edit chunk)
    reducer.add(edit tally, chunk)
  }

  reducer.total(tally)
}
