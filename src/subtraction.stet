// Subtracts one run of bytes from another. The terms that an equation only adds or subtracts can
// then share one reduction, which costs several times as much as this does.
part proofs/subtraction

import masks
import ./numbers { place, value_at, value_in }

// Limbs of 32 bits are the ones whose comparisons become masks most cheaply.
const limb_bytes = 4
const group_limbs = 32
pub const group_bytes = group_limbs * limb_bytes

pub type Borrow = u64 where it <= 1

// Takes `right` and the borrow off `left`, and returns what that borrows from the bytes above.
pub simd fn subtract(edit left: [u8], right: [u8], borrow_in: Borrow) -> Borrow {
  require left.size == right.size, left.size % group_bytes == 0
  claim value_in(left) - Int(result) * place(left.size)
    == value_in(old left) - value_in(right) - Int(borrow_in)

  var borrow: Borrow = borrow_in
  for group in 0..left.size / group_bytes {
    invariant is_difference(left, old left, right, 0, group * group_bytes, borrow_in, borrow)
    invariant every i in group * group_bytes..left.size { left[i] == (old left)[i] }

    at = group * group_bytes
    spec before = left
    spec owed = borrow
    borrow = subtract_group(edit left, right, at, borrow)
    proof {
      numbers.same_bytes_same_value(before, at, old left, at, group_bytes)
      differences_join(left, old left, right, 0, at, group_bytes, borrow_in, owed, borrow)
    }
  }

  borrow
}

type Limbs = [u32; group_limbs]

inline fn subtract_group(edit left: [u8], right: [u8], at: Size, borrow: Borrow) -> Borrow {
  require left.size == right.size, at + group_bytes <= left.size
  claim is_difference(left, old left, right, at, group_bytes, borrow, result)
  claim every i in 0..left.size { at <= i < at + group_bytes or left[i] == (old left)[i] }

  var a = load_limbs(left, at)
  b = load_limbs(right, at)
  spec minuend = a
  borrows = borrows_between(a, b, borrow)
  lenders = u32.wrap(borrows)

  for k in 0..group_limbs { a[k] -%= b[k] }
  for k in 0..group_limbs {
    a[k] = if (lenders >> k) & 1 != 0 { a[k] -% 1 } else { a[k] }
  }

  prove every k in 0..group_limbs { ((lenders >> k) & 1 != 0) == (bit(borrows, k) == 1) }
  store_limbs(edit left, at, a)
  proof limbs_join(left, old left, right, at, a, minuend, b, borrows, group_limbs)
  borrows >> group_limbs
}

// Sets bit k if limb k lends to the one below it. Bit 32 is for the limb above the group.
inline fn borrows_between(a: Limbs, b: Limbs, borrow: Borrow) -> u64 {
  claim result >> group_limbs <= 1, bit(result, 0) == borrow
  claim every k in 0..group_limbs {
    (bit(result, k + 1) == 1) == (a[k] < b[k] or (a[k] == b[k] and bit(result, k) == 1))
  }

  // A borrow ripples up through equal limbs, just as a carry does through a mask's set bits.
  less = u64(masks.bitmask_x32(k => a[k] < b[k]))
  equal = u64(masks.bitmask_x32(k => a[k] == b[k]))

  borrows = ((less << 1) + borrow + equal) ^ equal
  proof carries_ripple(less, equal, borrow, borrows)
  borrows
}

inline fn load_limbs(bytes: [u8], at: Size) -> Limbs {
  require at + group_bytes <= bytes.size
  claim has_limbs(bytes, at, result)

  var limbs = [u32(0); group_limbs]
  for k in 0..group_limbs { limbs[k] = bytes.load_le32(at + k * limb_bytes) }
  limbs
}

inline fn store_limbs(edit bytes: [u8], at: Size, limbs: Limbs) {
  require at + group_bytes <= bytes.size
  claim has_limbs(bytes, at, limbs)
  claim every i in 0..bytes.size { at <= i < at + group_bytes or bytes[i] == (old bytes)[i] }

  for k in 0..group_limbs { bytes.store_le32(at + k * limb_bytes, limbs[k]) }
}
