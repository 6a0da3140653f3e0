// Subtracts one run of bytes from another. The terms that an equation only adds or subtracts can
// then share one reduction, which costs several times as much as this does.
import masks

// Limbs of 32 bits are the ones whose comparisons become masks most cheaply.
const limb_bytes = 4
const group_limbs = 32
pub const group_bytes = group_limbs * limb_bytes

pub type Borrow = u64 where it <= 1

// Takes `right` and the borrow off `left`, and returns what that borrows from the bytes above.
pub simd fn subtract(edit left: [u8], right: [u8], borrow_in: Borrow) -> Borrow {
  require left.size == right.size, left.size % group_bytes == 0

  var borrow: Borrow = borrow_in
  for group in 0..left.size / group_bytes {
    at = group * group_bytes
    var a = [u32(0); group_limbs], b = [u32(0); group_limbs]
    for k in 0..group_limbs { a[k] = left.load_le32(at + k * limb_bytes) }
    for k in 0..group_limbs { b[k] = right.load_le32(at + k * limb_bytes) }

    // A borrow ripples up through equal limbs, just as a carry does through a mask's set bits.
    less = u64(masks.bitmask_x32(k => a[k] < b[k]))
    equal = u64(masks.bitmask_x32(k => a[k] == b[k]))
    rippled = (less << 1) + borrow + equal
    lenders = u32.wrap(rippled ^ equal)
    borrow = rippled >> group_limbs

    for k in 0..group_limbs { a[k] -%= b[k] }
    for k in 0..group_limbs {
      a[k] = if (lenders >> k) & 1 != 0 { a[k] -% 1 } else { a[k] }
    }

    for k in 0..group_limbs { left.store_le32(at + k * limb_bytes, a[k]) }
  }

  borrow
}
