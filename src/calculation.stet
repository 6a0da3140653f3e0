// A claimed calculation, as it's known once its numbers have been reduced, and whether it holds.
import ./modular { Modulus, Residue }
import ./primes { Primes, Residues, PrimeIndex }
import ./reducer { word_bytes }
import ./search { Correction, Position }

// All that's kept of a number: its size in bytes, and its residues.
pub data Number { size: Size, residues: Residues }

fn Number.words(self) -> Position { @size.ceil_div(word_bytes) }

fn Number.corrected(self, correction: Correction, primes: Primes) -> Number {
  claim every i, modulus in primes.moduli {
    result.residues[i] == (@residues[i] + correction.value()).floor_mod(modulus.value)
  }

  change = primes.residues((_, modulus) => correction.residue(modulus))
  Number { ..self, residues: primes.add(@residues, change) }
}

pub type Calculation =
  | sum(a: Number, b: Number, sum: Number)
  | product(a: Number, b: Number, product: Number)

pub fn Calculation.kind(self) -> Str {
  match self {
    :sum(_, _, _) => "sum"
    :product(_, _, _) => "product"
  }
}

// The size in bytes of all its numbers together.
pub fn Calculation.total_size(self) -> Int {
  match self {
    :sum(a, b, c) | :product(a, b, c) => a.size + b.size + c.size
  }
}

// The equation's known side minus its claimed side, worked out from their residues for prime i.
pub spec fn Calculation.shortfall(self, i: PrimeIndex) -> Int {
  match self {
    :sum(a, b, sum) => a.residues[i] + b.residues[i] - sum.residues[i]
    :product(a, b, product) => a.residues[i] * b.residues[i] - product.residues[i]
  }
}

// What the claimed side of the equation lacks, modulo prime i.
pub fn Calculation.discrepancy(self, i: PrimeIndex, modulus: Modulus) -> Residue {
  claim result == @shortfall(i).floor_mod(modulus.value)

  match self {
    :sum(a, b, sum) => modulus.subtract(modulus.add(a.residues[i], b.residues[i]), sum.residues[i])
    :product(a, b, product) =>
      modulus.subtract(modulus.multiply(a.residues[i], b.residues[i]), product.residues[i])
  }
}

pub fn Calculation.passes(self, primes: Primes) -> Bool {
  claim result == every i, modulus in primes.moduli { @shortfall(i).floor_mod(modulus.value) == 0 }

  for i, modulus in primes.moduli {
    if @discrepancy(i, modulus) != 0 { return false }
  }

  true
}

// How many words of the result may be damaged. That covers all that the true result may have, since
// a top word that became zero may not have been written to the file.
pub fn Calculation.result_words(self) -> Position {
  match self {
    :sum(a, b, sum) => max(sum.words(), max(a.words(), b.words()) + 1)
    :product(a, b, product) => max(product.words(), a.words() + b.words())
  }
}

// The calculation as it would be with a corrected result.
pub fn Calculation.corrected(self, correction: Correction, primes: Primes) -> Calculation {
  claim every i, modulus in primes.moduli {
    result.shortfall(i).floor_mod(modulus.value)
      == (@shortfall(i) - correction.value()).floor_mod(modulus.value)
  }

  match self {
    :sum(a, b, sum) => :sum(a, b, sum.corrected(correction, primes))
    :product(a, b, product) => :product(a, b, product.corrected(correction, primes))
  }
}

// Whether these are the residues of `value`, which may be of any size.
spec fn Number.stands_for(self, value: Int, primes: Primes) -> Bool {
  value >= 0 and every i, modulus in primes.moduli { @residues[i] == value % modulus.value }
}

pub proof fn correct_sum_passes(primes: Primes, a: Number, b: Number, sum: Number, x: Int, y: Int) {
  require a.stands_for(x, primes), b.stands_for(y, primes), sum.stands_for(x + y, primes)
  claim Calculation.sum(a, b, sum).passes(primes)
}

pub proof fn correct_product_passes(
  primes: Primes,
  a: Number,
  b: Number,
  product: Number,
  x: Int,
  y: Int,
) {
  require a.stands_for(x, primes), b.stands_for(y, primes), product.stands_for(x * y, primes)
  claim Calculation.product(a, b, product).passes(primes)
}
