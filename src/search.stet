// Finds the one word whose error would explain a discrepancy.
//
// If word k is short by an amount d, the discrepancy is d * 2^(64k). Two primes together give it
// modulo a number of about 124 bits. Dividing that by 2^64 again and again slides it down a word at
// a time, and at position k it becomes d, which has only 64 bits. Anywhere else it's as good as
// random, and hardly ever that small. The third prime then has to agree.
//
// The slide is only worked out exactly once in each stride, and where the sieve can't rule it out.
part proofs/search

import masks
import parallel
import ./modular { Modulus, Residue }
import ./numbers { place }
import ./sieve { Group, Pair, group_words }
import ./word { Position, word_bytes }

const word_base: i128 = 1 << 64

// The difference between two words.
pub type Amount = i128 where -word_base < it < word_base

// An amount to add to one word of a number.
pub data Correction { position: Position, amount: Amount }

// What the correction adds to the number.
pub spec fn Correction.value(self) -> Int { @amount * place(word_bytes * @position) }

pub fn Correction.residue(self, modulus: Modulus) -> Residue {
  claim result == @value().floor_mod(modulus.value)

  place_value = modulus.power(256, word_bytes * @position)
  size = modulus.multiply(modulus.reduce(@amount.abs()), place_value)
  if @amount < 0 { modulus.subtract(0, size) } else { size }
}

// What one prime says: the missing value, times the multiplier, leaves this discrepancy.
pub data Clue { modulus: Modulus, discrepancy: Residue, multiplier: Residue = 1 }

// Whether the correction would account for every clue's discrepancy.
pub spec fn Correction.fits(self, clues: [Clue]) -> Bool {
  opaque

  every clue in clues {
    (@value() * clue.multiplier).floor_mod(clue.modulus.value) == clue.discrepancy
  }
}

// A prime that divides the multiplier can rule a correction out, but can't point to one.
fn Clue.is_usable(self) -> Bool { @multiplier % @modulus.value != 0 }

pub fn can_locate(clues: [Clue]) -> Bool { clues.count(clue => clue.is_usable()) >= 2 }

// The sieve's table for a stride takes 32 KiB, which stays in a core's nearest cache.
const stride_words = 32 * group_words

// A search of any length has at most this many jobs, so it needs no more memory when it's long.
const most_jobs = 1024
const least_job_words = 64 * stride_words

// Returns a correction to one of the first `words` words that explains every clue.
pub fn locate(clues: [Clue], words: Position) -> Correction? {
  require can_locate(clues)
  claim if result is some(found) { found.position < words and found.fits(clues) }

  // If there's such a correction, the search finds one.
  claim every hidden: Correction {
    if hidden.position < words and hidden.amount != 0 and hidden.fits(clues) { result is not none }
  }

  usable = clues.filter(clue => clue.is_usable())
  slide = Slide(usable[0], usable[1], words)
  prove every hidden: Correction {
    if hidden.fits(clues) { slide.points_to(hidden) }
  } by {
    unfold hidden.fits(clues)
  }

  // No amount but zero is a multiple of both primes, and zero would be found at every position.
  if slide.missing == [0, 0] {
    prove every hidden: Correction {
      if slide.points_to(hidden) { hidden.amount == 0 }
    } by {
      slide.only_zero_is_missing(hidden)
    }

    return none
  }

  prove every hidden: Correction {
    if hidden.fits(clues) { not slide.is_clear_at(clues, hidden.position) }
  }

  locate_on_all_cores(clues, words, slide)
}

fn locate_on_all_cores(clues: [Clue], words: Position, slide: Slide) -> Correction? {
  claim if result is some(found) { found.position < words and found.fits(clues) }
  claim if result is none { slide.is_clear(clues, 0, words) }

  job_words = max(words.ceil_div(most_jobs), least_job_words).round_up(stride_words)
  jobs = List.filled_by(words.ceil_div(job_words), job => Job {
    start: job * job_words,
    end: min((job + 1) * job_words, words),
  })

  // This gives only the job's number, so that one job is run again.
  first = parallel.find_where(jobs, job => cleared(job, clues, slide) is none) else {
    prove every position in 0..words { slide.is_clear_at(clues, position) } by {
      spec job = jobs[position / job_words]
      prove job.start <= position < job.end
    }

    return none
  }

  locate_in(jobs[first], clues, slide)
}

data Job { start: Position, end: Position }

// Returns the job if it has nothing to find. A proof can't tell a search that returned none from
// one that never returned, so this turns the answer around.
fn cleared(job: Job, clues: [Clue], slide: Slide) -> Job? {
  claim if result is not none { slide.is_clear(clues, job.start, job.end) }

  if locate_in(job, clues, slide) is none { job } else { none }
}

fn locate_in(job: Job, clues: [Clue], slide: Slide) -> Correction? {
  claim if result is some(found) { found.position < job.end and found.fits(clues) }
  claim if result is none { slide.is_clear(clues, job.start, job.end) }

  var residues = slide.at(job.start), sifted = List.filled(slide.groups.size, u32(0))
  var start: Int = job.start
  while start < job.end {
    decreases job.end - start

    // The residues have slid down to `start`.
    invariant start >= job.start, slide.is_at(start, residues)

    // No correction below it fits.
    invariant slide.is_clear(clues, job.start, min(start, job.end))

    sieve.sift(slide.groups, residues, edit sifted)
    for g, mask in sifted {
      invariant slide.is_clear(clues, job.start, min(start + g * group_words, job.end))

      spec first = start + g * group_words
      var suspects = u64(mask)
      proof slide.sieve_clears_the_rest(clues, start, residues, g, mask)
      while suspects != 0 {
        invariant every position in first..min(first + group_words, job.end) {
          has_bit(suspects, position - first) or slide.is_clear_at(clues, position)
        }

        step = g * group_words + masks.first_set_bit(suspects)
        suspects = masks.clear_first_set_bit(suspects)
        if start + step < job.end
            and slide.examine(start, residues, step, clues) is some(correction) {
          return correction
        }
      }
    }

    proof slide.slides_down(start, residues, slide.stride())
    residues = slide.down(residues, slide.stride())
    start += slide.stride()
  }

  none
}

// Works out exactly whether a correction fits at the position `step` words above `start`.
fn Slide.examine(self, start: Position, residues: Pair, step: Size, clues: [Clue]) -> Correction? {
  require step < @factors.size
  proved require @is_at(start, residues)
  claim if result is some(found) { found.position == start + step and found.fits(clues) }
  claim if result is none { @is_clear_at(clues, start + step) }

  slid = @down(residues, step)
  proof @slides_down(start, residues, step)
  prove every hidden: Correction {
    if hidden.position == start + step and @points_to(hidden) { @reduces(hidden.amount, slid) }
  } by {
    @leaves_the_amount(hidden, slid)
  }

  correction = Correction { position: start + step, amount: try @amount(slid) }
  if explains(correction, clues) { correction } else { none }
}

fn explains(correction: Correction, clues: [Clue]) -> Bool {
  claim result == correction.fits(clues)

  clues.all(clue => clue.left_by(correction) == clue.discrepancy)
}

// The discrepancy that this prime would see if the correction were what's missing.
fn Clue.left_by(self, correction: Correction) -> Residue {
  claim result == (correction.value() * @multiplier).floor_mod(@modulus.value)

  @modulus.multiply(correction.residue(@modulus), @multiplier)
}

// A discrepancy modulo two primes, and the tables that slide it down.
type Slide {
  moduli: [Modulus; 2],
  inverses: Pair,       // of each prime, modulo the other
  missing: Pair,        // the value that would make up the discrepancy
  one_word: Pair,       // the inverse of 2^64, which slides it down a word
  factors: List<Pair>,  // to slide down each number of words, from none to a stride
  groups: List<Group>,
} where groups.size > 0, factors.size == groups.size * group_words + 1
  claim sieve.are_inverses(@moduli, @inverses)
  claim every i, modulus in @moduli { modulus.equates(@one_word[i] * word_base, 1) }
  claim every words, factor in @factors { are_powers(factor, @one_word, words, @moduli) }
  claim every g, group in @groups { is_group(group, g, @moduli, @inverses, @factors) }

// A search that's shorter than a stride gets only as much of the tables as it needs.
fn Slide.new(first: Clue, second: Clue, words: Position) -> Slide {
  claim every hidden: Correction {
    if hidden.fits([first, second]) { result.points_to(hidden) }
  } by {
    prove first.modulus.equates(hidden.value() * first.multiplier, first.discrepancy)
    prove second.modulus.equates(hidden.value() * second.multiplier, second.discrepancy)
  }

  (p, q) = (first.modulus, second.modulus)
  moduli = [p, q]
  inverses: Pair = [p.inverse(q.value), q.inverse(p.value)]
  missing: Pair = [first.missing(), second.missing()]
  one_word: Pair = [p.inverse(p.reduce(word_base)), q.inverse(q.reduce(word_base))]

  group_count = words.clamp(1, stride_words).ceil_div(group_words)
  factors = powers(moduli, one_word, group_count * group_words)
  groups = List.filled_by(group_count, g => group_of(g, moduli, inverses, factors))
  Slide { moduli, inverses, missing, one_word, factors, groups }
}

fn powers(moduli: [Modulus; 2], base: Pair, highest: Size) -> List<Pair> {
  claim result.size == highest + 1
  claim every n, power in result { are_powers(power, base, n, moduli) }

  var powers: List<Pair> = [[1, 1]]
  for step in 0..highest {
    next = multiply(moduli, powers[step], base)
    proof next_powers(powers[step], base, step, moduli)
    powers.push(next)
  }

  powers
}

fn group_of(g: Size, moduli: [Modulus; 2], inverses: Pair, factors: [Pair]) -> Group {
  claim is_group(result, g, moduli, inverses, factors)

  Group(moduli, inverses, factors[g * group_words..(g + 1) * group_words])
}

fn Slide.stride(self) -> Int { @groups.size * group_words }

fn Clue.missing(self) -> Residue {
  claim every hidden: Correction {
    if @modulus.equates(hidden.value() * @multiplier, @discrepancy) {
      @modulus.equates(result, hidden.value())
    }
  }

  @modulus.multiply(@discrepancy, @modulus.inverse(@multiplier))
}

inline fn multiply(moduli: [Modulus; 2], a: Pair, b: Pair) -> Pair {
  [moduli[0].multiply(a[0], b[0]), moduli[1].multiply(a[1], b[1])]
}

// The missing value, slid down by this many words.
fn Slide.at(self, position: Position) -> Pair {
  claim @is_at(position, result)

  ([p, q], [x, y]) = (@moduli, @one_word)
  multiply(@moduli, @missing, [p.power(x, position), q.power(y, position)])
}

inline fn Slide.down(self, residues: Pair, words: Int) -> Pair {
  multiply(@moduli, residues, @factors[words])
}

// Joins the residues by the Chinese remainder theorem. A value just under the product of the primes
// stands for a negative amount.
fn Slide.amount(self, residues: Pair) -> Amount? {
  proved require residues[0] < @moduli[0].value
  claim every amount: Amount {
    if @reduces(amount, residues) { result == amount }
  }

  ([p, q], [x, y]) = (@moduli, residues)
  steps = q.multiply(q.subtract(y, x), @inverses[1])
  value = i128(steps) * p.value + x
  prove every amount: Amount {
    if @reduces(amount, residues) {
      value == if amount < 0 { amount + p.value * q.value } else { amount }
    }
  } by {
    @joining_gives_amount(residues, steps, amount)
  }

  Amount.of(value) else Amount.of(value - i128(p.value) * q.value)
}
