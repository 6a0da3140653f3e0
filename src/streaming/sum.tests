import system { FakeDisk }
import ../input { input_of }
import ../samples { fixed_primes, noise, number, plain_sum }
import ./plan { fixed_plan }
import ./spans { span_bytes }

with Fs, Disk, FileInfo, FileControl = FakeDisk.new()

fn expect_plain_sum(a: [u8], b: [u8], sum: [u8]) {
  plan = fixed_plan(a.size + b.size + sum.size)
  expect reduce_sum(input_of("a", a), input_of("b", b), input_of("c", sum), plan)
    == plain_sum(fixed_primes(), a, b, sum)
}

test "any three numbers reduce together as they do apart" (a: List<u8>, b: List<u8>, c: List<u8>) {
  expect_plain_sum(a, b, c)
}

test "a sum's borrows cross chunks and spans, wherever its numbers end" {
  set_time_limit(120s)
  (short, long) = ([u8(255)], List.filled(each(chunk_bytes, span_bytes) + 1, u8(255)))
  match each(0..3) {
    0 => expect_plain_sum(long, short, [])
    1 => expect_plain_sum(short, long, short)
    else => expect_plain_sum(short, short, List.filled(long.size, u8(0)))
  }
}

test "a sum is also reduced by itself, just in a run that may save" {
  set_time_limit(120s)
  plan = fixed_plan(span_bytes)
  bytes = noise(each(0, 9, span_bytes + 9), 1)
  (kept, other) = (input_of("kept", bytes), input_of("other", noise(chunk_bytes + 1, 2)))
  residues = number(fixed_primes(), bytes).residues

  sum = reduce_sum(other, other, kept, plan)
  expect sum.own_sum is none
  expect reduce_sum(other, other, kept, fixed_plan(span_bytes, may_save: true))
    == Sum { ..sum, own_sum: residues }
}

test "a sum reads each of its files once" {
  inputs = ["a", "b", "c"].map(name => input_of(name, noise(chunk_bytes + 1, 1)))
  _ = reduce_sum(inputs[0], inputs[1], inputs[2], fixed_plan(span_bytes))
  expect Disk.read_at_yielding.calls.map(call => call.args.at).sorted()
    == List.filled(3, 0) + List.filled(3, chunk_bytes)
}
