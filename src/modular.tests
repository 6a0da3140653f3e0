const smallest: ModulusValue = (1 << 61) + 1
const largest: ModulusValue = (1 << 62) - 1

test "a product has the remainder that division gives" (
  value: ModulusValue,
  a: Residue,
  b: Residue,
) {
  expect Modulus(value).multiply(a, b) == i128(a) * b % value
}

test "the ends of the range reduce as division does" {
  value = each(smallest, largest)
  top = product_limit - 1
  number = each(0, i128(value) - 1, i128(value), top - top % value - 1, top - top % value, top)
  expect Modulus(value).reduce(number) == number % value
}

test "sums and differences wrap around" {
  modulus = Modulus(smallest)
  expect modulus.add(smallest - 1, 3) == 2
  expect modulus.subtract(2, 3) == smallest - 1
}

test "powers" {
  expect Modulus(largest).power(7, 0) == 1
  expect Modulus(largest).power(3, 5) == 243
  expect Modulus(largest).power(2, 62 * 1000 + 3) == 8
}
