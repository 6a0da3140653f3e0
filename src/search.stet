// Finds the one word whose error would explain a discrepancy.
//
// If word k is short by an amount d, the discrepancy is d * 2^(64k). Two primes together give it
// modulo a number of about 124 bits. Dividing that by 2^64 again and again slides it down a word at
// a time, and at position k it becomes d, which has only 64 bits. Anywhere else it's as good as
// random, and hardly ever that small. The third prime then has to agree.
//
// The slide is only worked out exactly once in each stride, and where the sieve can't rule it out.
import masks
import parallel
import ./modular { Modulus, Residue }
import ./reducer { word_bytes }
import ./sieve { Group, Pair, group_words }

const word_base: i128 = 1 << 64

// A word's position in its number, counting from the lowest.
pub type Position = Int where 0 <= it <= 1 << 56

// The difference between two words.
pub type Amount = i128 where -word_base < it < word_base

// An amount to add to one word of a number.
pub data Correction { position: Position, amount: Amount }

// What the correction adds to the number.
pub spec fn Correction.value(self) -> Int { @amount * Int(256).power(word_bytes * @position) }

pub fn Correction.residue(self, modulus: Modulus) -> Residue {
  claim result == @value().floor_mod(modulus.value)

  place_value = modulus.power(256, word_bytes * @position)
  size = modulus.multiply(modulus.reduce(@amount.abs()), place_value)
  if @amount < 0 { modulus.subtract(0, size) } else { size }
}

// What one prime says: the missing value, times the multiplier, leaves this discrepancy.
pub data Clue { modulus: Modulus, discrepancy: Residue, multiplier: Residue = 1 }

// A prime that divides the multiplier can rule a correction out, but can't point to one.
fn Clue.is_usable(self) -> Bool { @multiplier % @modulus.value != 0 }

pub fn can_locate(clues: [Clue]) -> Bool { clues.count(clue => clue.is_usable()) >= 2 }

// The sieve's table for a stride takes 32 KiB, which stays in a core's nearest cache.
const stride_words = 32 * group_words

// A search of any length has at most this many jobs, so it needs no more memory when it's long.
const most_jobs = 1024
const least_job_words = 64 * stride_words

// Returns a correction to one of the first `words` words that explains every clue.
pub fn locate(clues: [Clue], words: Position) -> Correction? {
  require can_locate(clues)

  usable = clues.filter(clue => clue.is_usable())

  // No amount but zero is a multiple of both primes, and zero would be found at every position.
  if usable[0].discrepancy == 0 and usable[1].discrepancy == 0 { return none }

  slide = Slide(usable[0], usable[1], words)
  job_words = max(words.ceil_div(most_jobs), least_job_words).round_up(stride_words)
  jobs = List.filled_by(words.ceil_div(job_words), job => Job {
    start: job * job_words,
    end: min((job + 1) * job_words, words),
  })

  // This gives only the job's number, so that one job is run again.
  first = try parallel.find_where(jobs, job => locate_in(job, clues, slide) is not none)
  locate_in(jobs[first], clues, slide)
}

data Job { start: Position, end: Position }

fn locate_in(job: Job, clues: [Clue], slide: Slide) -> Correction? {
  var residues = slide.at(job.start), found = List.filled(slide.groups.size, u32(0))
  for start in job.start..job.end by slide.stride() {
    sieve.sift(slide.groups, residues, edit found)
    for g, mask in found {
      var suspects = u64(mask)
      while suspects != 0 {
        step = g * group_words + masks.first_set_bit(suspects)
        suspects = masks.clear_first_set_bit(suspects)
        if start + step < job.end and slide.amount(slide.down(residues, step)) is some(amount) {
          correction = Correction { position: start + step, amount }
          if explains(correction, clues) { return correction }
        }
      }
    }

    residues = slide.down(residues, slide.stride())
  }

  none
}

fn explains(correction: Correction, clues: [Clue]) -> Bool {
  clues.all(
    clue => clue.modulus.multiply(correction.residue(clue.modulus), clue.multiplier)
      == clue.discrepancy
  )
}

// A discrepancy modulo two primes, and the tables that slide it down.
type Slide {
  moduli: [Modulus; 2],
  inverses: Pair,       // of each prime, modulo the other
  missing: Pair,        // the value that would make up the discrepancy
  factors: List<Pair>,  // to slide down each number of words, from none to a stride
  groups: List<Group>,
}

// A search that's shorter than a stride gets only as much of the tables as it needs.
fn Slide.new(first: Clue, second: Clue, words: Position) -> Slide {
  (p, q) = (first.modulus, second.modulus)
  moduli = [p, q]
  inverses: Pair = [p.inverse(q.value), q.inverse(p.value)]
  missing: Pair = [first.missing(), second.missing()]

  stride = min(words.round_up(group_words), stride_words)
  one_word: Pair = [p.inverse(p.reduce(word_base)), q.inverse(q.reduce(word_base))]
  var factors: List<Pair> = [[1, 1]]
  for step in 0..stride { factors.push(multiply(moduli, factors[step], one_word)) }

  groups = factors[..stride].chunks(group_words).map(run => Group(moduli, inverses, run))
  Slide { moduli, inverses, missing, factors, groups }
}

fn Slide.stride(self) -> Int { @groups.size * group_words }

fn Clue.missing(self) -> Residue {
  @modulus.multiply(@discrepancy, @modulus.inverse(@multiplier))
}

inline fn multiply(moduli: [Modulus; 2], a: Pair, b: Pair) -> Pair {
  [moduli[0].multiply(a[0], b[0]), moduli[1].multiply(a[1], b[1])]
}

// The missing value, slid down by this many words.
fn Slide.at(self, position: Position) -> Pair {
  ([p, q], [x, y]) = (@moduli, @factors[1])
  multiply(@moduli, @missing, [p.power(x, position), q.power(y, position)])
}

inline fn Slide.down(self, residues: Pair, words: Int) -> Pair {
  multiply(@moduli, residues, @factors[words])
}

// Joins the residues by the Chinese remainder theorem. A value just under the product of the primes
// stands for a negative amount.
fn Slide.amount(self, residues: Pair) -> Amount? {
  ([p, q], [x, y]) = (@moduli, residues)
  value = i128(q.multiply(q.subtract(y, x), @inverses[1])) * p.value + x
  Amount.of(value) else Amount.of(value - i128(p.value) * q.value)
}
