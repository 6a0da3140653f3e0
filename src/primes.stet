// The primes of one run. They're drawn at random, so no particular mistake can hide from them.
import ./modular { Modulus, ModulusValue, Residue }
import ./numbers { place }

// The first primes search for a damaged word. The rest are kept fresh, to test what was found.
pub const search_count = 3
pub const fresh_count = 3
pub const prime_count = search_count + fresh_count

pub type PrimeIndex = Int where 0 <= it < prime_count

// Six different primes.
pub type Primes { pub readonly moduli: List<Modulus> } where moduli.size == prime_count
  claim every j in 0..prime_count {
    every i in 0..j { @moduli[i].value != @moduli[j].value }
  }

// One residue for each prime, in their order.
pub type Residues = [Residue; prime_count]

pub const zero: Residues = [0; prime_count]

// Returns none unless the values are six different primes.
pub fn Primes.of(values: [ModulusValue]) -> Primes? {
  are_different = every j in 0..values.size {
    every i in 0..j { values[i] != values[j] }
  }

  if values.size != prime_count or not are_different { return none }
  if not values.all(value => is_prime(value)) { return none }
  Primes { moduli: values.map(value => Modulus(value)) }
}

// Every prime in the range is equally likely, which the odds of a false pass rely on. Stepping up
// from a random number to the next prime would favor those that follow long gaps.
pub fn Primes.draw() -> Primes {
  var values = List<ModulusValue>()
  while values.size < prime_count {
    odd_number: ModulusValue = (1 << 61) + 2 * Random.below(1 << 60) + 1
    if is_prime(odd_number) { values.push_unique(odd_number) }
  }

  Primes.of(values) else panic("the values are different primes")
}

// No composite number below 2^64 passes the Miller-Rabin test to all of these bases.
const bases: [Residue; 12] = [2, 3, 5, 7, 11, 13, 17, 19, 23, 29, 31, 37]

fn is_prime(value: ModulusValue) -> Bool {
  if bases.any(base => value % base == 0) { return false }
  modulus = Modulus(value)
  bases.all(base => passes_miller_rabin(modulus, base))
}

fn passes_miller_rabin(modulus: Modulus, base: Residue) -> Bool {
  minus_one = modulus.value - 1
  twos = minus_one.trailing_zeros()
  var power = modulus.power(base, minus_one >> twos)
  if power == 1 { return true }
  for _ in 0..twos {
    if power == minus_one { return true }
    power = modulus.multiply(power, power)
  }

  false
}

// Whether these are the residues of `value`, which may be of any size and sign.
pub spec fn Primes.reduces(self, value: Int, residues: Residues) -> Bool {
  opaque

  every i, modulus in @moduli { modulus.equates(residues[i], value) }
}

// Builds Residues from a function of a prime's position and its modulus.
pub inline fn Primes.residues(self, f: fn(Int, Modulus) -> Residue) -> Residues {
  [
    f(0, @moduli[0]),
    f(1, @moduli[1]),
    f(2, @moduli[2]),
    f(3, @moduli[3]),
    f(4, @moduli[4]),
    f(5, @moduli[5]),
  ]
}

pub fn Primes.add(self, a: Residues, b: Residues) -> Residues {
  claim every i, modulus in @moduli { result[i] == (a[i] + b[i]) % modulus.value }

  @residues((i, modulus) => modulus.add(a[i], b[i]))
}

pub fn Primes.subtract(self, a: Residues, b: Residues) -> Residues {
  claim every i, modulus in @moduli { result[i] == (a[i] - b[i]).floor_mod(modulus.value) }

  @residues((i, modulus) => modulus.subtract(a[i], b[i]))
}

pub fn Primes.multiply(self, a: Residues, b: Residues) -> Residues {
  claim every i, modulus in @moduli { result[i] == a[i] * b[i] % modulus.value }

  @residues((i, modulus) => modulus.multiply(a[i], b[i]))
}

// What a 1 at this byte offset of a number is worth.
pub fn Primes.place_value(self, offset: Int) -> Residues {
  require offset >= 0
  claim @reduces(place(offset), result)

  @residues((_, modulus) => modulus.power(256, offset))
}

pub proof fn Primes.sums_reduce(self, x: Int, a: Residues, y: Int, b: Residues) {
  claim if @reduces(x, a) and @reduces(y, b) { @reduces(x + y, @add(a, b)) }
}

pub proof fn Primes.products_reduce(self, x: Int, a: Residues, y: Int, b: Residues) {
  require @reduces(x, a), @reduces(y, b)
  claim @reduces(x * y, @multiply(a, b))
}

pub proof fn Primes.place_values_multiply(self, m: Int, a: Residues, n: Int, b: Residues) {
  require m >= 0, n >= 0, @reduces(place(m), a), @reduces(place(n), b)
  claim @reduces(place(m + n), @multiply(a, b))

  numbers.places_multiply(m, n)
}
