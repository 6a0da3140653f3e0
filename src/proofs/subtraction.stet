// Why subtracting limb by limb, with the borrows from a mask, subtracts the numbers.
part of subtraction

// Whether `count` bytes of `out` are those of `left` less those of `right`, with these borrows.
spec fn is_difference(
  out: [u8],
  left: [u8],
  right: [u8],
  from: Int,
  count: Int,
  borrow_in: u64,
  borrow_out: u64,
) -> Bool {
  value_at(out, from, count) - Int(borrow_out) * place(count)
    == value_at(left, from, count) - value_at(right, from, count) - Int(borrow_in)
}

spec fn bit(mask: u64, k: Int) -> u64 {
  require 0 <= k < 64

  (mask >> k) & 1
}

spec fn has_limbs(bytes: [u8], at: Int, limbs: Limbs) -> Bool {
  0 <= at <= bytes.size - group_bytes
    and every k in 0..group_limbs { limbs[k] == bytes.load_le32(at + k * limb_bytes) }
}

spec fn limbs_subtract(out: Limbs, a: Limbs, b: Limbs, borrows: u64) -> Bool {
  every k in 0..group_limbs {
    Int(out[k]) - Int(bit(borrows, k + 1)) * (1 << 32) == Int(a[k]) - b[k] - Int(bit(borrows, k))
  }
}

proof fn carries_ripple(less: u64, equal: u64, borrow: u64, borrows: u64) {
  require less < 1 << 32, equal < 1 << 32, borrow <= 1
  require every k in 0..32 { bit(less, k) == 0 or bit(equal, k) == 0 }
  require borrows == ((less << 1) + borrow + equal) ^ equal
  claim borrows >> 32 <= 1 and bit(borrows, 0) == borrow by bits
  claim every k in 0..32 {
    (bit(borrows, k + 1) == 1)
      == (bit(less, k) == 1 or (bit(equal, k) == 1 and bit(borrows, k) == 1))
  } by bits
}

proof fn differences_join(
  out: [u8],
  left: [u8],
  right: [u8],
  from: Int,
  low: Int,
  high: Int,
  borrow_in: u64,
  between: u64,
  borrow_out: u64,
) {
  require low >= 0, high >= 0, is_difference(out, left, right, from, low, borrow_in, between)
  require is_difference(out, left, right, from + low, high, between, borrow_out)
  claim is_difference(out, left, right, from, low + high, borrow_in, borrow_out)

  numbers.value_splits(out, from, low, high)
  numbers.value_splits(left, from, low, high)
  numbers.value_splits(right, from, low, high)
  numbers.places_multiply(low, high)
}

proof fn limbs_join(
  out: [u8],
  left: [u8],
  right: [u8],
  at: Int,
  c: Limbs,
  a: Limbs,
  b: Limbs,
  borrows: u64,
  count: Int,
) {
  require has_limbs(out, at, c), has_limbs(left, at, a), has_limbs(right, at, b)
  require limbs_subtract(c, a, b, borrows), 0 <= count <= group_limbs
  decreases count
  claim is_difference(
    out,
    left,
    right,
    at,
    count * limb_bytes,
    bit(borrows, 0),
    bit(borrows, count),
  )

  if count == 0 { return }

  spec k = count - 1
  spec low = k * limb_bytes
  limbs_join(out, left, right, at, c, a, b, borrows, k)
  prove a[k] == value_at(left, at + low, 4)
  differences_join(
    out,
    left,
    right,
    at,
    low,
    4,
    bit(borrows, 0),
    bit(borrows, k),
    bit(borrows, count),
  )
}
