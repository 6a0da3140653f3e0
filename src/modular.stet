// Arithmetic modulo a 62-bit number. A remainder is taken by multiplying by the modulus's
// reciprocal (Barrett's method), so the only division is the one that works that out.

// With two bits of a word to spare, a product and its estimated quotient both fit in an i128.
pub type ModulusValue = Int where 1 << 61 < it < 1 << 62

// A remainder. The operations accept any, and return one that's below the modulus.
pub type Residue = Int where 0 <= it < 1 << 62

const product_limit: i128 = 1 << 124

pub type Modulus { pub readonly value: ModulusValue, reciprocal: Reciprocal }
  claim @reciprocal == product_limit / @value

type Reciprocal = Int where 0 <= it

pub fn Modulus.new(value: ModulusValue) -> Modulus {
  claim result.value == value

  Modulus { value, reciprocal: Int(product_limit / value) }
}

// Whether two numbers of any size and sign leave the same remainder.
pub spec fn Modulus.equates(self, a: Int, b: Int) -> Bool { (a - b) % @value == 0 }

pub fn Modulus.reduce(self, number: i128) -> Residue {
  require 0 <= number < product_limit
  claim result == number % @value

  quotient = Int((i128(u64(number >> 60)) * @reciprocal) >> 64)
  proof estimate_is_close(number, @value, @reciprocal, quotient)
  var rest = number - i128(quotient) * @value
  if rest >= @value { rest -= @value }
  if rest >= @value { rest -= @value }
  Int(rest)
}

pub fn Modulus.add(self, a: Residue, b: Residue) -> Residue {
  claim result == (a + b) % @value

  @reduce(a + b)
}

pub fn Modulus.subtract(self, a: Residue, b: Residue) -> Residue {
  claim result == (a - b).floor_mod(@value)

  @reduce(i128(a) + 2 * @value - b)
}

pub fn Modulus.multiply(self, a: Residue, b: Residue) -> Residue {
  claim result == a * b % @value

  @reduce(i128(a) * b)
}

pub fn Modulus.power(self, base: Residue, exponent: Int) -> Residue {
  require exponent >= 0
  claim result == base.power(exponent) % @value

  if exponent == 0 { return 1 }
  root = @power(base, exponent / 2)
  square = @multiply(root, root)
  proof power_by_halves(base, exponent, @value)
  if exponent % 2 == 0 { square } else { @multiply(square, base) }
}

// Fermat's little theorem gives this, so the modulus has to be prime.
pub fn Modulus.inverse(self, a: Residue) -> Residue {
  require a % @value != 0
  claim @equates(result * a, 1)

  // No proof shows that the modulus is prime, so the answer is checked.
  inverse = @power(a, @value - 2)
  if @multiply(inverse, a) != 1 { panic("the modulus is prime") }
  inverse
}

pub proof fn Modulus.products_equate(self, a: Int, x: Int, b: Int, y: Int) {
  require @equates(a, x), @equates(b, y)
  claim @equates(a * b, x * y)
}

// The estimated quotient is never too high, and is at most two too low.
proof fn estimate_is_close(number: Int, modulus: Int, reciprocal: Int, quotient: Int) {
  require 0 <= number < product_limit, 1 << 61 < modulus < 1 << 62
  require reciprocal == product_limit / modulus
  require quotient == number / (1 << 60) * reciprocal / (1 << 64)
  claim 0 <= number - quotient * modulus < 3 * modulus

  spec top = number / (1 << 60)
  prove top * (product_limit - modulus) <= top * reciprocal * modulus <= top * product_limit
  prove quotient * modulus * (1 << 64) <= top * reciprocal * modulus
  prove top * reciprocal * modulus < (quotient + 1) * modulus * (1 << 64)
  prove top * modulus <= modulus * (1 << 64)
}

// A power's remainder follows from that of the power with half the exponent.
proof fn power_by_halves(base: Int, exponent: Int, modulus: Int) {
  require base >= 0, exponent > 0, modulus > 0

  spec root = base.power(exponent / 2) % modulus
  spec square = root * root % modulus
  claim base.power(exponent) % modulus
    == if exponent % 2 == 0 { square } else { square * base % modulus }

  power_of_sum(base, exponent / 2, exponent / 2)
}
