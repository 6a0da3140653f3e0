// Finds the one word whose error would explain a discrepancy.
//
// If word k is short by an amount d, the discrepancy is d * 2^(64k). Two primes together give it
// modulo a number of about 124 bits. Dividing that by 2^64 again and again slides it down a word at
// a time, and at position k it becomes d, which has only 64 bits. Anywhere else it's as good as
// random, and hardly ever that small. The third prime then has to agree.
import parallel
import ./modular { Modulus, Residue }
import ./reducer { word_bytes }

const word_base: i128 = 1 << 64

// A word's position in its number, counting from the lowest.
pub type Position = Int where 0 <= it <= 1 << 56

// The difference between two words.
pub type Amount = i128 where -word_base < it < word_base

// An amount to add to one word of a number.
pub data Correction { position: Position, amount: Amount }

// What the correction adds to the number.
pub spec fn Correction.value(self) -> Int { @amount * Int(256).power(word_bytes * @position) }

pub fn Correction.residue(self, modulus: Modulus) -> Residue {
  claim result == @value().floor_mod(modulus.value)

  place_value = modulus.power(256, word_bytes * @position)
  size = modulus.multiply(modulus.reduce(@amount.abs()), place_value)
  if @amount < 0 { modulus.subtract(0, size) } else { size }
}

// What one prime says: the missing value, times the multiplier, leaves this discrepancy.
pub data Clue { modulus: Modulus, discrepancy: Residue, multiplier: Residue = 1 }

// A prime that divides the multiplier can rule a correction out, but can't point to one.
fn Clue.is_usable(self) -> Bool { @multiplier % @modulus.value != 0 }

pub fn can_locate(clues: [Clue]) -> Bool { clues.count(clue => clue.is_usable()) >= 2 }

// Each step of a slide waits for the last, so a core runs several side by side.
const lanes = 4

const lane_words = 1 << 14
const job_words = lanes * lane_words

// Jobs are run a round at a time, so that a search can stop early and needs no list of them all.
const round_words = 64 * job_words

// Returns a correction to one of the first `words` words that explains every clue.
pub fn locate(clues: [Clue], words: Position) -> Correction? {
  require can_locate(clues)

  usable = clues.filter(clue => clue.is_usable())

  // No amount but zero is a multiple of both primes, and zero would be found at every position.
  if usable[0].discrepancy == 0 and usable[1].discrepancy == 0 { return none }

  slide = Slide(usable[0], usable[1])
  for start in 0..words by round_words {
    end = min(start + round_words, words)
    found = parallel.filled_by((end - start).ceil_div(job_words), job => {
      first = start + job * job_words
      locate_between(clues, slide, first, min(first + job_words, end))
    })

    for each in found {
      if each is not none { return each }
    }
  }

  none
}

fn locate_between(clues: [Clue], slide: Slide, start: Position, end: Position) -> Correction? {
  steps = (end - start).ceil_div(lanes)
  var values = [i128(0); lanes]
  for lane in 0..lanes { values[lane] = slide.at(start + lane * steps) }

  for step in 0..steps {
    for lane in 0..lanes {
      if slide.may_be_small(values[lane]) {
        position = start + lane * steps + step
        if position < end and slide.amount(values[lane]) is some(amount) {
          correction = Correction { position, amount }
          if explains(correction, clues) { return correction }
        }
      }

      values[lane] = slide.next(values[lane])
    }
  }

  none
}

fn explains(correction: Correction, clues: [Clue]) -> Bool {
  clues.all(
    clue => clue.modulus.multiply(correction.residue(clue.modulus), clue.multiplier)
      == clue.discrepancy
  )
}

// A discrepancy modulo the product of two primes. Its values are from 0 up to that product.
type Slide {
  first: Clue,
  second: Clue,
  product: i128,
  product_low: u64,
  product_high: Int,
  clearing_factor: u64,  // -1 / product, modulo 2^64
} where 0 <= product_high < 1 << 60

fn Slide.new(first: Clue, second: Clue) -> Slide {
  product = i128(first.modulus.value) * second.modulus.value
  product_low = u64.wrap(product)

  // An odd number is its own inverse in the low three bits, and each of Newton's steps doubles
  // that.
  var inverse = product_low
  for _ in 0..5 { inverse *%= 2 -% product_low *% inverse }

  Slide {
    first,
    second,
    product,
    product_low,
    product_high: Int(product >> 64),
    clearing_factor: 0 -% inverse,
  }
}

// The discrepancy slid down by this many words, joined by the Chinese remainder theorem.
fn Slide.at(self, position: Int) -> i128 {
  (p, q) = (@first.modulus, @second.modulus)
  (low, other) = (@first.slid_down(position), @second.slid_down(position))
  high = q.multiply(q.subtract(other, low), q.inverse(p.value))
  i128(high) * p.value + low
}

fn Clue.slid_down(self, position: Int) -> Residue {
  scale = @modulus.multiply(@multiplier, @modulus.power(256, word_bytes * position))
  @modulus.multiply(@discrepancy, @modulus.inverse(scale))
}

// Slides down one more word, by adding the multiple of the product that clears the low word and
// then dropping that word (Montgomery's reduction).
inline fn Slide.next(self, value: i128) -> i128 {
  low = u64.wrap(value)
  multiple = low *% @clearing_factor
  carry = Int(low != 0)
  i128(multiple) * @product_high + multiple.mul_high(@product_low) + ((value >> 64) + carry)
}

// A quick test that every value with an amount passes.
inline fn Slide.may_be_small(self, value: i128) -> Bool {
  high = Int(value >> 64)
  high == 0 or high >= @product_high - 1
}

// A value just under the product stands for a negative amount.
fn Slide.amount(self, value: i128) -> Amount? { Amount.of(value) else Amount.of(value - @product) }
