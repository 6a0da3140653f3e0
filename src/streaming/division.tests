import system { FakeDisk }
import ../input { input_of, max_file_bytes }
import ../reducer { Reducer, tile_bytes }
import ../samples { fixed_primes, noise, number, plain_difference }
import ./plan { fixed_plan }
import ./spans { span_bytes }

with Fs, Disk, FileInfo, FileControl = FakeDisk.new()

test "any dividend and remainder reduce together as they do apart" (a: List<u8>, d: List<u8>) {
  plan = fixed_plan(a.size + d.size + 1)
  one = input_of("b", [1])
  expect reduce_division(input_of("a", a), one, one, input_of("d", d), plan).difference
    == plain_difference(fixed_primes(), a, d)
}

test "a divisor and a remainder of different sizes are compared across chunks and spans" {
  set_time_limit(120s)
  plan = fixed_plan(span_bytes)
  short = input_of("short", [9, 9])
  long_bytes = List.filled(each(chunk_bytes, span_bytes), u8(0)) + [1]
  long = input_of("long", long_bytes)

  smaller = reduce_division(short, long, short, short, plan)
  expect smaller.remainder_to_divisor.is_less()
    and smaller.divisor_words == long.size / word_bytes + 1
  expect smaller.divisor == reduce_number(long, plan.reducer) and smaller.difference == zero

  larger = reduce_division(short, short, short, long, plan)
  expect not larger.remainder_to_divisor.is_less() and larger.divisor_words == 1
  expect larger.difference == plain_difference(fixed_primes(), [9, 9], long_bytes)
  expect larger.remainder_to_divisor.is_less_with(long_bytes.size / word_bytes, 1, 0)
}

test "a remainder's borrow reaches the spans that have only the dividend" {
  set_time_limit(120s)
  plan = fixed_plan(span_bytes)
  bytes = List.filled(span_bytes, u8(0)) + [1]
  short = input_of("short", [9, 9])
  expect reduce_division(input_of("long", bytes), short, short, short, plan).difference
    == plain_difference(fixed_primes(), bytes, [9, 9])
}

test "a division reads each of its files once" {
  inputs = ["a", "b", "c", "d"].map(name => input_of(name, noise(chunk_bytes + 1, 1)))
  _ = reduce_division(inputs[0], inputs[1], inputs[2], inputs[3], fixed_plan(span_bytes))
  expect Disk.read_at_yielding.calls.map(call => call.args.at).sorted()
    == List.filled(4, 0) + List.filled(4, chunk_bytes)
}

test "a remainder is also reduced by itself, just in a run that may save" {
  set_time_limit(120s)
  plan = fixed_plan(span_bytes)
  bytes = noise(each(0, 9, span_bytes + 9), 1)
  (kept, other) = (input_of("kept", bytes), input_of("other", noise(chunk_bytes + 1, 2)))
  residues = number(fixed_primes(), bytes).residues

  division = reduce_division(other, other, other, kept, plan)
  expect division.own_remainder is none
  expect reduce_division(other, other, other, kept, fixed_plan(span_bytes, may_save: true))
    == Division { ..division, own_remainder: residues }
}

test "a remainder's own residues outlast the spans that have only the dividend" {
  set_time_limit(120s)
  (long, short) = (input_of("long", List.filled(span_bytes + 1, u8(1))), input_of("short", [9, 9]))
  division = reduce_division(long, short, short, short, fixed_plan(span_bytes, may_save: true))
  expect division.own_remainder == number(fixed_primes(), [9, 9]).residues
}

test "the last tile of the largest file is reduced and compared" {
  reducer = Reducer(fixed_primes(), 4 * max_file_bytes)
  end = max_file_bytes.round_up(tile_bytes)
  span = Span { start: end - tile_bytes, end }
  ones = List.filled(tile_bytes, u8(255))

  // With a borrow from above, a tile of ones stands for -1.
  var tally = reducer.tally(span.start)
  reducer.add(edit tally, ones)
  expect span.repay(tally, 1, reducer)
    == reducer.primes.subtract(zero, reducer.primes.place_value(span.start))

  var summary = DivisionSummary { span, own_remainder: none }
  summary.compare(span.buffer(), ones, span.start)
  expect summary.comparison.is_less() and summary.divisor_words == end / word_bytes
}
