// Streams a division's four files.
import ../calculation { Contents, Division, Number }
import ../comparison { Comparison }
import ../input { Input, are_sound_in }
import ../numbers { ends_at, is_run_of, place, share, value_in }
import ../primes { Primes, Residues, zero }
import ../subtraction { Borrow, subtract }
import ../word { Position, word_bytes }
import ./number { reduce_number, reduce_span }
import ./plan { Plan }
import ./spans { Span, after_repaying, chunk_bytes, fold_spans, no_span }

// The remainder is read in step with the divisor, to compare them, and with the dividend, to share
// its reduction.
pub fn reduce_division(
  dividend: Input,
  divisor: Input,
  quotient: Input,
  remainder: Input,
  plan: Plan,
) -> Division {
  claim if succeeds { (result.own_remainder is not none) == plan.may_save }
  claim if succeeds {
    dividend.is_sound() and divisor.is_sound() and quotient.is_sound() and remainder.is_sound()
  }

  claim every files: Contents {
    if succeeds
        and hold_division(dividend, divisor, remainder, files)
        and quotient.holds(files.answer) {
      result.stands_for(files, plan.reducer.primes)
    }
  }

  whole = summarize_whole(dividend, divisor, remainder, plan)

  Division {
    dividend_size: dividend.size,
    remainder_size: remainder.size,
    difference: whole.difference,
    divisor: Number { size: divisor.size, residues: whole.divisor },
    quotient: reduce_number(quotient, plan.reducer),
    remainder_to_divisor: whole.comparison,
    divisor_words: whole.divisor_words,
    own_remainder: whole.own_remainder,
  }
}

spec fn hold_division(dividend: Input, divisor: Input, remainder: Input, files: Contents) -> Bool {
  dividend.holds(files.a) and divisor.holds(files.b) and remainder.holds(files.remainder)
}

fn summarize_whole(
  dividend: Input,
  divisor: Input,
  remainder: Input,
  plan: Plan,
) -> DivisionSummary {
  claim if succeeds { (result.own_remainder is not none) == plan.may_save }
  claim if succeeds { result.span.start == 0 }
  claim if succeeds {
    are_sound_in(dividend, divisor, remainder, 0, result.span.end)
  }

  claim if succeeds {
    result.span.end >= max(max(dividend.size, divisor.size), remainder.size)
  }

  claim every files: Contents {
    if succeeds and hold_division(dividend, divisor, remainder, files) {
      result.stands_for(files, plan.reducer.primes)
    }
  }

  fold_spans(
    max(max(dividend.size, divisor.size), remainder.size),
    DivisionSummary.empty(plan),
    span => summarize_span(dividend, divisor, remainder, span, plan),
    (total, higher) => total.join(higher, plan),
  )
}

// What's known of a span, from the dividend, the divisor and the remainder.
data DivisionSummary {
  span: Span,
  difference: Residues = zero,
  divisor: Residues = zero,
  comparison: Comparison = Comparison.equal(),
  divisor_words: Position = 0,  // up to its highest that isn't zero, if that's in the span
  own_remainder: Residues?,
}

spec fn DivisionSummary.stands_for(self, files: Contents, primes: Primes) -> Bool {
  opaque

  Span { start, end } = @span
  primes.reduces(share(files.a, start, end) - share(files.remainder, start, end), @difference)
    and primes.reduces(share(files.b, start, end), @divisor)
    and @has_compared(files, end)
}

spec fn DivisionSummary.has_compared(self, files: Contents, end: Int) -> Bool {
  (from, to) = (@span.start / word_bytes, end / word_bytes)
  @comparison.covers(files.remainder, files.b, from, to)
    and ends_at(files.b, @divisor_words, from, to)
}

fn DivisionSummary.empty(plan: Plan) -> DivisionSummary {
  claim result.span == no_span
  claim every files: Contents {
    every primes: Primes { result.stands_for(files, primes) }
  }

  DivisionSummary { span: no_span, own_remainder: plan.own_zero() }
}

// Compares the next chunks, and notes the divisor's highest word.
fn DivisionSummary.compare(edit self, remainder: [u8], divisor: [u8], offset: Size) {
  require offset >= @span.start, offset % word_bytes == 0
  claim @span == old @span
  claim every files: Contents {
    if (old self).has_compared(files, offset)
        and is_run_of(remainder, files.remainder, offset)
        and is_run_of(divisor, files.b, offset) {
      @has_compared(files, offset + divisor.size)
    }
  }

  start = offset / word_bytes
  higher = Comparison.of(remainder, divisor, start)
  @comparison = @comparison.join(higher)
  if highest_word(divisor) is some(word) { @divisor_words = start + word + 1 }

  spec (from, to) = (@span.start / word_bytes, start + divisor.size / word_bytes)
  prove every files: Contents {
    if (old self).has_compared(files, offset)
        and is_run_of(remainder, files.remainder, offset)
        and is_run_of(divisor, files.b, offset) {
      @comparison.covers(files.remainder, files.b, from, to)
        and ends_at(files.b, @divisor_words, from, to)
    }
  } by {
    numbers.run_has_words(divisor, files.b, start)
  }
}

fn DivisionSummary.join(self, higher: DivisionSummary, plan: Plan) -> DivisionSummary {
  spec primes = plan.reducer.primes
  claim result.span.start == @span.start, result.span.end == higher.span.end
  claim every files: Contents {
    if @stands_for(files, primes) and higher.stands_for(files, primes) {
      result.stands_for(files, primes)
    }
  } by {
    unfold @stands_for(files, primes)
    unfold higher.stands_for(files, primes)
    @comparison.join_covers_both(
      higher.comparison,
      files.remainder,
      files.b,
      @span.start / word_bytes,
      @span.end / word_bytes,
      higher.span.end / word_bytes,
    )
  }

  DivisionSummary {
    span: @span.join(higher.span),
    difference: plan.reducer.primes.add(@difference, higher.difference),
    divisor: plan.reducer.primes.add(@divisor, higher.divisor),
    comparison: @comparison.join(higher.comparison),
    divisor_words: max(@divisor_words, higher.divisor_words),
    own_remainder: plan.join_own(@own_remainder, higher.own_remainder),
  }
}

fn summarize_span(
  dividend: Input,
  divisor: Input,
  remainder: Input,
  span: Span,
  plan: Plan,
) -> DivisionSummary {
  claim if succeeds { (result.own_remainder is not none) == plan.may_save }
  claim if succeeds { result.span == span }
  claim if succeeds {
    are_sound_in(dividend, divisor, remainder, span.start, span.end)
  }

  claim every files: Contents {
    if succeeds and hold_division(dividend, divisor, remainder, files) {
      result.stands_for(files, plan.reducer.primes)
    }
  }

  reducer = plan.reducer
  if divisor.size <= span.start and remainder.size <= span.start {
    alone = DivisionSummary {
      span,
      difference: reduce_span(dividend, span, reducer),
      own_remainder: plan.own_zero(),
    }

    prove every files: Contents {
      if hold_division(dividend, divisor, remainder, files) {
        alone.stands_for(files, reducer.primes)
      }
    } by {
      prove reducer.primes.reduces(share(files.a, span.start, span.end), alone.difference)
      prove reducer.primes.reduces(0, zero) and alone.has_compared(files, span.end)
      unfold alone.stands_for(files, reducer.primes)
    }

    return alone
  }

  var buffer = span.buffer(), remainder_buffer = span.buffer()
  var difference_tally = reducer.tally(span.start), divisor_tally = reducer.tally(span.start)
  var own_tally = plan.own_tally(span)
  var summary = DivisionSummary { span, own_remainder: none }, borrow: Borrow = 0
  for offset in span.start..span.end by chunk_bytes {
    spec done = difference_tally.added.end

    invariant reducer.accounts_for(difference_tally), reducer.accounts_for(divisor_tally)
    invariant if own_tally is some(own) { reducer.accounts_for(own) }
    invariant done == min(offset, span.end), divisor_tally.added.end == done, summary.span == span
    invariant are_sound_in(dividend, divisor, remainder, span.start, done)
    invariant every files: Contents {
      if hold_division(dividend, divisor, remainder, files) {
        after_repaying(difference_tally, Int(borrow))
            == share(files.a, span.start, done) - share(files.remainder, span.start, done)
          and divisor_tally.added.value == share(files.b, span.start, done)
          and summary.has_compared(files, done)
      }
    }

    edit chunk = buffer[..span.chunk_size(offset)]
    edit remainder_chunk = remainder_buffer[..chunk.size]
    divisor.read(offset, edit chunk)
    reducer.add(edit divisor_tally, chunk)

    remainder.read(offset, edit remainder_chunk)
    summary.compare(remainder_chunk, chunk, offset)
    if edit own_tally is some(own) { reducer.add(edit own, remainder_chunk) }

    dividend.read(offset, edit chunk)
    spec end = offset + chunk.size
    prove every files: Contents {
      if hold_division(dividend, divisor, remainder, files) {
        after_repaying(difference_tally, Int(borrow))
            == share(files.a, span.start, offset) - share(files.remainder, span.start, offset)
          and place(offset) * value_in(chunk) == share(files.a, offset, end)
          and place(offset) * value_in(remainder_chunk) == share(files.remainder, offset, end)
      }
    }

    proof numbers.places_multiply(offset, chunk.size)
    spec owed = after_repaying(difference_tally, Int(borrow))
      + place(offset) * value_in(chunk)
      - place(offset) * value_in(remainder_chunk)
    borrow = subtract(edit chunk, remainder_chunk, borrow)
    reducer.add(edit difference_tally, chunk)
    prove after_repaying(difference_tally, Int(borrow)) == owed
  }

  prove difference_tally.added.end == span.end and divisor_tally.added.end == span.end
  summary.divisor = reducer.total(divisor_tally)
  summary.own_remainder = own_tally.map(own => reducer.total(own))
  summary.difference = span.repay(difference_tally, Int(borrow), reducer)
  prove every files: Contents {
    if hold_division(dividend, divisor, remainder, files) {
      summary.stands_for(files, reducer.primes)
    }
  } by {
    spec difference =
      share(files.a, span.start, span.end) - share(files.remainder, span.start, span.end)
    prove after_repaying(difference_tally, Int(borrow)) == difference
    prove reducer.primes.reduces(difference, summary.difference)
    prove reducer.primes.reduces(share(files.b, span.start, span.end), summary.divisor)
    prove summary.has_compared(files, span.end)
    unfold summary.stands_for(files, reducer.primes)
  }

  summary
}

// The position of the highest word that isn't zero.
fn highest_word(bytes: [u8]) -> Position? {
  claim ends_at(bytes, if result is some(top) { top + 1 } else { 0 }, 0, bytes.size / word_bytes)

  for i in reverse 0..bytes.size / word_bytes {
    if bytes.load_le64(i * word_bytes) != 0 { return i }
  }

  none
}
