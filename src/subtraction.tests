import sim

// Subtracts a byte at a time.
fn plain_subtract(edit left: [u8], right: [u8], borrow_in: Borrow) -> Borrow {
  var borrow = Int(borrow_in)
  for i, byte in right {
    difference = Int(left[i]) - byte - borrow
    left[i] = u8.wrap(difference)
    borrow = Int(difference < 0)
  }

  u64(borrow)
}

fn expect_plain(left: [u8], right: [u8], borrow: Borrow) {
  var fast = copy left, plain = copy left
  expect subtract(edit fast, right, borrow) == plain_subtract(edit plain, right, borrow)
  expect fast == plain
}

test "a borrow ripples from any limb to any other, or out of the top" {
  size = 2 * group_bytes
  for from in 0..size by limb_bytes {
    for to in from..=size by limb_bytes {
      var left = List.filled(size, u8(0)), right = List.filled(size, u8(0))
      right[from] = 1
      if to < size { left[to] = 1 }
      expect_plain(left, right, 0)
      expect_plain(left, right, 1)
    }
  }
}

test "limbs that are often equal subtract as bytes do" (groups: u8, borrow: Borrow) {
  size = Int(groups % 4) * group_bytes
  var left = List.filled(size, u8(0)), right = List.filled(size, u8(0))
  limbs: List<u32> = [0, 1, 1 << 31, u32.max_value()]
  for at in 0..size by limb_bytes {
    left.store_le32(at, sim.one_of(limbs))
    right.store_le32(at, sim.one_of(limbs))
  }

  expect_plain(left, right, borrow)
}
