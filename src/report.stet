// The words of a verdict.
import printf
import ./calculation { Calculation, Kind, Part }
import ./layout { Format, Layout, Patch }
import ./primes { fresh_count, prime_count, search_count }
import ./verdict { NoRepair, Repair }

pub fn passed(calculation: Calculation) -> Text {
  """
    PASSED: the {calculation.kind().name} holds modulo {prime_count} random primes.
    This is a probabilistic check, not a proof. The chance that a wrong result
    of this size would pass is less than {odds(calculation.total_size(), prime_count)}.
    """
}

// Whether a report's last two lines are the caution, and name this part of the result.
pub spec fn ends_with_caution(report: Str, kind: Kind, part: Part) -> Bool {
  number = if kind is not :division {
    kind.name
  } else if part is :answer {
    "quotient"
  } else {
    "remainder"
  }

  report.ends_with(
    "\nCaution: this assumes that the operands are sound. If one of them is damaged,\n"
      + "the repair may spoil a correct {number}, so make it only in a copy."
  )
}

pub fn repairable(
  calculation: Calculation,
  repair: Repair,
  file_name: Str,
  layout: Layout,
  saved_as: Str? = none,
) -> Text {
  claim ends_with_caution(result, calculation.kind(), repair.part)

  Patch { zeros, count, start, end } = layout.patch(repair.position)
  past_end = if end > layout.end + zeros { ", which run past the end of the file" } else { "" }
  flipped = (repair.found ^ repair.proposed).count_ones()
  unchanged = if saved_as is none { " No file was changed." } else { "" }
  """
    WRONG: the {calculation.kind().name} doesn't hold, but changing one word would repair it.
      file      {printf.replace_control_chars(file_name)}{widening(layout, zeros, count)}
      word      {repair.position} (bytes {start} to {end - 1}{past_end})
      found     0x{repair.found.hex(16)}
      proposed  0x{repair.proposed.hex(16)} ({flipped.with_noun("bit differs", "bits differ")})
      {spelling(layout.format, repair.proposed)}{saved_line(saved_as)}
    The repair was found with {search_count} random primes, and then passed {fresh_count} fresh ones.
    This is a probabilistic check, not a proof. The chance that a wrong repair
    of this size would pass is less than {odds(calculation.total_size(), fresh_count)}.{unchanged}
    Caution: this assumes that the operands are sound. If one of them is damaged,
    the repair may spoil a correct {part_name(calculation.kind(), repair.part)}, so make it only in a copy.
    """
}

// The line that says how to make room for the word, after a line break, if it needs room.
fn widening(layout: Layout, zeros: Size, count: Size?) -> Text {
  if zeros == 0 { return "" }
  unit = if layout.format is :hex { "digit" } else { "byte" }
  plural = if zeros == 1 { "" } else { "s" }
  recount = if count is some(widened) { ", and set the count to {widened}" } else { "" }
  "\n  first     insert {zeros} zero {unit}{plural} at byte {layout.start}{recount}"
}

// The line that gives the word as its file has to hold it.
fn spelling(format: Format, word: u64) -> Text {
  spelled = format.spell(word)
  if format is :hex { return "as digits {spelled.utf8_lossy()}" }
  "as bytes  {spelled.map(byte => u64(byte).hex(2)).join(" ")}"
}

// The line that names the repaired copy, after a line break, if one was saved.
fn saved_line(saved_as: Str?) -> Text {
  name = saved_as else return ""
  "\n  saved as  {printf.replace_control_chars(name)}"
}

table part_name(kind: Kind, part: Part) -> Str {
  :sum      | _          => "sum"
  :product  | _          => "product"
  :division | :answer    => "quotient"
  :division | :remainder => "remainder"
}

const format_hint = "\nThe files were read as raw. If they're hex or gmp, give --format."

pub fn wrong(calculation: Calculation, reason: NoRepair, was_format_given: Bool) -> Text {
  "WRONG: the {calculation.kind().name} doesn't hold.\nNo repair is offered: {explanation(reason)}."
    + if was_format_given { "" } else { format_hint }
}

table explanation(reason: NoRepair) -> Str {
  :no_single_word      => "no single word of the result explains the error"
  :failed_fresh_primes => "the word that the search found failed the fresh primes"
  :zero_divisor        => "the divisor is zero"
  :oversized_remainder => "the remainder isn't below the divisor, and the quotient is wrong too"
  :unlucky_primes      => "two of this run's primes divide the divisor, so run it again"
}

// There are about 2^55.6 primes of 62 bits.
const prime_supply_bits = 55

// A bound on the chance that `count` random primes all miss an error, in files of `size` bytes in
// all. They only miss it if they divide it. Even after a repair it has at most 16 bytes more than
// the files, and each prime factor of 62 bits takes up more than 7 of those.
fn odds(size: Int, count: Int) -> Text {
  most_factors = (size + 16) / 7
  bits = count * max(prime_supply_bits - u64(most_factors).bit_width(), 0)
  "1 in 10^{bits * 3 / 10}"  // 2^10 is more than 10^3.
}
