// A claimed calculation, as it's known once its numbers have been reduced, and whether it holds.
part proofs/calculation

import ./comparison { Comparison }
import ./modular { Modulus, Residue }
import ./numbers { ends_at, place, value_at, value_in, word_at }
import ./primes { Primes, Residues, PrimeIndex }
import ./search { Correction }
import ./word { Position, word_bytes }

// All that's kept of a number: its size in bytes, and its residues.
pub data Number { size: Size, residues: Residues }

fn words_in(size: Size) -> Position { size.ceil_div(word_bytes) }

fn Number.words(self) -> Position { words_in(@size) }

fn Number.corrected(self, correction: Correction, primes: Primes) -> Number {
  claim every i, modulus in primes.moduli {
    result.residues[i] == (@residues[i] + correction.value()).floor_mod(modulus.value)
  }

  Number { ..self, residues: raised(@residues, correction, primes) }
}

// The residues of a number once the correction is added to it.
fn raised(residues: Residues, correction: Correction, primes: Primes) -> Residues {
  claim every i, modulus in primes.moduli {
    result[i] == (residues[i] + correction.value()).floor_mod(modulus.value)
  }

  primes.add(residues, primes.residues((_, modulus) => correction.residue(modulus)))
}

// The residues of a number once the correction is taken off it.
fn lowered(residues: Residues, correction: Correction, primes: Primes) -> Residues {
  claim every i, modulus in primes.moduli {
    result[i] == (residues[i] - correction.value()).floor_mod(modulus.value)
  }

  primes.subtract(residues, primes.residues((_, modulus) => correction.residue(modulus)))
}

pub type Calculation =
  | sum(Sum)
  | product(a: Number, b: Number, product: Number)
  | division(Division)

// A sum's three numbers are reduced together, which gives the residues of sum - a - b.
pub data Sum {
  a_size: Size,
  b_size: Size,
  sum_size: Size,
  excess: Residues,
  own_sum: Residues? = none,  // only in a run that may save
}

// It's correct if dividend - remainder = quotient * divisor, and the remainder is below the
// divisor. The dividend and the remainder are reduced together.
pub data Division {
  dividend_size: Size,
  remainder_size: Size,
  difference: Residues,  // of dividend - remainder
  divisor: Number,
  quotient: Number,
  remainder_to_divisor: Comparison,
  divisor_words: Position,          // not counting zeros at the top
  own_remainder: Residues? = none,  // only in a run that may save
}

// These say that what was kept is right for files with these contents.
pub spec fn Number.stands_for(self, bytes: [u8], primes: Primes) -> Bool {
  @size == bytes.size and primes.reduces(value_in(bytes), @residues)
}

pub spec fn Sum.stands_for(self, files: Contents, primes: Primes) -> Bool {
  @a_size == files.a.size
    and @b_size == files.b.size
    and @sum_size == files.answer.size
    and primes.reduces(value_in(files.answer) - value_in(files.a) - value_in(files.b), @excess)
}

pub spec fn Division.stands_for(self, files: Contents, primes: Primes) -> Bool {
  @dividend_size == files.a.size
    and @remainder_size == files.remainder.size
    and primes.reduces(value_in(files.a) - value_in(files.remainder), @difference)
    and @divisor.stands_for(files.b, primes)
    and @quotient.stands_for(files.answer, primes)
    and @remainder_to_divisor.compares(files.remainder, files.b)
    and ends_at(files.b, @divisor_words, 0, files.b.size)
}

// The bytes of a command's files, which only claims ever hold. Only a division uses the last.
pub data Contents { a: List<u8>, b: List<u8>, answer: List<u8>, remainder: List<u8> }

// A number that was calculated, and so may be damaged. The answer is the sum, product or quotient.
pub type Part = answer | remainder

pub type Kind = sum | product | division

pub fn Calculation.kind(self) -> Kind {
  match self {
    :sum(_) => :sum
    :product(_, _, _) => :product
    :division(_) => :division
  }
}

// The size in bytes of all its numbers together.
pub fn Calculation.total_size(self) -> Int {
  match self {
    :sum(s) => s.a_size + s.b_size + s.sum_size
    :product(a, b, c) => a.size + b.size + c.size
    :division(d) => d.dividend_size + d.divisor.size + d.quotient.size + d.remainder_size
  }
}

// The equation's known side minus its claimed side, worked out from their residues for prime i.
pub spec fn Calculation.shortfall(self, i: PrimeIndex) -> Int {
  match self {
    :sum(s) => -s.excess[i]
    :product(a, b, product) => a.residues[i] * b.residues[i] - product.residues[i]
    :division(d) => d.difference[i] - d.quotient.residues[i] * d.divisor.residues[i]
  }
}

// What the claimed side of the equation lacks, modulo prime i.
pub fn Calculation.discrepancy(self, i: PrimeIndex, modulus: Modulus) -> Residue {
  claim result == @shortfall(i).floor_mod(modulus.value)

  match self {
    :sum(s) => modulus.subtract(0, s.excess[i])
    :product(a, b, product) =>
      modulus.subtract(modulus.multiply(a.residues[i], b.residues[i]), product.residues[i])
    :division(d) => {
      multiple = modulus.multiply(d.quotient.residues[i], d.divisor.residues[i])
      modulus.subtract(d.difference[i], multiple)
    }
  }
}

// Whether the equation holds modulo every prime.
pub fn Calculation.balances(self, primes: Primes) -> Bool {
  claim result == every i, modulus in primes.moduli { @shortfall(i).floor_mod(modulus.value) == 0 }

  for i, modulus in primes.moduli {
    if @discrepancy(i, modulus) != 0 { return false }
  }

  true
}

pub fn Calculation.has_oversized_remainder(self) -> Bool {
  self is :division(d) and not d.remainder_to_divisor.is_less()
}

pub fn Calculation.passes(self, primes: Primes) -> Bool {
  claim every files: Contents {
    if @stands_for(files, primes) { result == @kind().passes(files, primes) }
  } by {
    balancing_is_exact(self, files, primes, :answer, 0)
    if self is :division(d) {
      d.remainder_to_divisor.is_less_is_exact(files.remainder, files.b)
    }
  }

  @balances(primes) and not @has_oversized_remainder()
}

// How many words of a part may be damaged. That covers all that its true value may have, since a
// top word that became zero may not have been written to the file.
pub fn Calculation.words(self, part: Part) -> Position {
  match self {
    :sum(s) => max(words_in(s.sum_size), words_in(max(s.a_size, s.b_size)) + 1)
    :product(a, b, product) => max(product.words(), a.words() + b.words())
    :division(d) => match part {
      :answer => max(d.quotient.words(), words_in(d.dividend_size) - d.divisor_words + 1)
      :remainder => max(words_in(d.remainder_size), d.divisor.words())
    }
  }
}

// What a part is multiplied by in the equation, modulo prime i.
pub fn Calculation.multiplier(self, part: Part, i: PrimeIndex) -> Residue {
  if self is :division(d) and part is :answer { d.divisor.residues[i] } else { 1 }
}

// Whether each part of the result was reduced by itself, as a product and a quotient always are.
pub spec fn Calculation.has_own_residues(self) -> Bool {
  match self {
    :sum(s) => s.own_sum is not none
    :product(_, _, _) => true
    :division(d) => d.own_remainder is not none
  }
}

pub fn Calculation.own_residues(self, part: Part) -> Residues {
  proved require @has_own_residues()
  claim never panics

  residues: Residues? = match self {
    :sum(s) => s.own_sum
    :product(_, _, product) => product.residues
    :division(d) => if part is :answer { d.quotient.residues } else { d.own_remainder }
  }

  residues else panic("this is proved to be unreachable")
}

// The calculation with the residues that it would have if one part were corrected. Its sizes and a
// division's comparison stay those of the files, since residues can't say how those would change.
pub fn Calculation.corrected(
  self,
  part: Part,
  correction: Correction,
  primes: Primes,
) -> Calculation {
  claim every i, modulus in primes.moduli {
    result.shortfall(i).floor_mod(modulus.value)
      == (@shortfall(i) - correction.value() * @multiplier(part, i)).floor_mod(modulus.value)
  }

  match self {
    :sum(s) => :sum(Sum {
      ..s,
      excess: raised(s.excess, correction, primes),
      own_sum: s.own_sum.map(own => raised(own, correction, primes)),
    })
    :product(a, b, product) => :product(a, b, product.corrected(correction, primes))
    :division(d) => :division(match part {
      :answer => Division { ..d, quotient: d.quotient.corrected(correction, primes) }
      :remainder => Division {
        ..d,
        difference: lowered(d.difference, correction, primes),
        own_remainder: d.own_remainder.map(own => raised(own, correction, primes)),
      }
    })
  }
}

pub spec fn Calculation.stands_for(self, files: Contents, primes: Primes) -> Bool {
  match self {
    :sum(s) => s.stands_for(files, primes)
    :product(a, b, product) => a.stands_for(files.a, primes)
      and b.stands_for(files.b, primes)
      and product.stands_for(files.answer, primes)
    :division(d) => d.stands_for(files, primes)
  }
}

// Whether the files hold a correct calculation of this kind.
pub spec fn Kind.is_correct(self, files: Contents) -> Bool { @is_correct_with(files, :answer, 0) }

// Whether they would, if `change` were added to one part of the result.
pub spec fn Kind.is_correct_with(self, files: Contents, part: Part, change: Int) -> Bool {
  (a, b) = (value_in(files.a), value_in(files.b))
  answer = value_in(files.answer) + if part is :answer { change } else { 0 }
  remainder = value_in(files.remainder) + if part is :remainder { change } else { 0 }
  match self {
    :sum => part is :answer and answer == a + b
    :product => part is :answer and answer == a * b
    :division => b > 0 and answer == a / b and remainder == a % b
  }
}

// What the claimed side of the files' equation would lack, if `change` were added to one part.
pub spec fn Kind.error(self, files: Contents, part: Part, change: Int) -> Int {
  (a, b, answer) = (value_in(files.a), value_in(files.b), value_in(files.answer))
  match self {
    :sum => a + b - answer - change
    :product => a * b - answer - change
    :division => a
      - answer * b
      - value_in(files.remainder)
      - if part is :answer { change * b } else { change }
  }
}

// Whether the files' equation would hold modulo all six primes, with that change.
pub spec fn Kind.balances_with(
  self,
  files: Contents,
  part: Part,
  change: Int,
  primes: Primes,
) -> Bool {
  opaque

  every i in 0..primes.moduli.size { primes.moduli[i].equates(@error(files, part, change), 0) }
}

pub spec fn Contents.bytes(self, part: Part) -> [u8] {
  if part is :answer { @answer } else { @remainder }
}

// Whether the files' equation holds modulo all six primes, and any remainder is below its divisor.
pub spec fn Kind.passes(self, files: Contents, primes: Primes) -> Bool {
  claim if @is_correct(files) { result }

  @balances_with(files, :answer, 0, primes)
    and (self is not :division or value_in(files.remainder) < value_in(files.b))
}

pub proof fn balancing_is_exact(
  calculation: Calculation,
  files: Contents,
  primes: Primes,
  part: Part,
  change: Int,
) {
  require calculation.stands_for(files, primes)
  claim calculation.kind().balances_with(files, part, change, primes)
    == every i, modulus in primes.moduli {
      (calculation.shortfall(i) - change * calculation.multiplier(part, i)).floor_mod(modulus.value)
        == 0
    }

  prove every i, modulus in primes.moduli {
    modulus.equates(calculation.kind().error(files, part, change), 0)
      == ((calculation.shortfall(i) - change * calculation.multiplier(part, i)).floor_mod(
        modulus.value
      ) == 0)
  } by {
    shortfall_is_the_error(calculation, files, primes, part, change, i)
  }
}

pub proof fn shortfall_is_the_error(
  calculation: Calculation,
  files: Contents,
  primes: Primes,
  part: Part,
  change: Int,
  i: PrimeIndex,
) {
  require calculation.stands_for(files, primes)

  spec modulus = primes.moduli[i]
  claim modulus.equates(
    calculation.shortfall(i) - change * calculation.multiplier(part, i),
    calculation.kind().error(files, part, change),
  )

  if calculation is :product(a, b, product) {
    modulus.products_equate(a.residues[i], value_in(files.a), b.residues[i], value_in(files.b))
  }

  if calculation is :division(d) {
    modulus.products_equate(
      d.quotient.residues[i],
      value_in(files.answer),
      d.divisor.residues[i],
      value_in(files.b),
    )
  }
}

// A damaged word is always among those that are searched.
pub proof fn search_covers_the_damage(
  calculation: Calculation,
  files: Contents,
  primes: Primes,
  part: Part,
  correction: Correction,
) {
  require calculation.stands_for(files, primes), correction.amount != 0
  require calculation.kind().is_correct_with(files, part, correction.value())
  claim correction.position < calculation.words(part)

  spec size = calculation.words(part) * word_bytes
  true_value_fits(calculation, files, primes, part, correction.value())
  fits_in(files.bytes(part), size)
  if correction.position >= calculation.words(part) {
    numbers.places_grow(size, word_bytes * correction.position)
  }
}
