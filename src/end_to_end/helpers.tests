// Ways to make a command's files, and to run it.
import big { Nat }
import sim
import server/scenarios { CommandResult, run_command, write_file }
import ../calculation { Kind, Part }
import ../layout { Format }
import ../samples { bytes_of, in_format, value_of }

// Runs a command on files named a, b, c and so on, which hold these numbers.
pub fn check(command: Str, numbers: [List<u8>]) -> CommandResult {
  names = ["a", "b", "c", "d"].first_items(numbers.size)
  for i, name in names { write_file(name, numbers[i]) }
  run_command("{command} {names.join(" ")}")
}

// A command's numbers, in order. They're correct, unless the divisor is zero.
pub fn calculate(kind: Kind, operands: [List<u8>; 2]) -> List<List<u8>> {
  (x, y) = (value_of(operands[0]), value_of(operands[1]))
  results: List<Nat> = match kind {
    :sum => [x.add(y)]
    :product => [x.mul(y)]
    :division => if x.div_rem(y) is some(exact) {
      [exact.quotient, exact.remainder]
    } else {
      [x, y]
    }
  }

  operands.map(operand => copy operand) + results.map(bytes_of)
}

// Where a part of the result comes among a command's numbers. Only a division has a remainder.
pub fn place_of(part: Part, kind: Kind) -> Size {
  if part is :remainder and kind is :division { 3 } else { 2 }
}

// One of three files, words or line endings. With so few, the same one is often drawn twice.
pub type Choice = Int where 0 <= it < 3

// One of the ways to write a number in a file.
pub data Style {
  format: Format,
  has_prefix: Bool,
  is_upper: Bool,
  is_trimmed: Bool,
  ending: Choice,
}

pub fn Style.write(self, raw: [u8]) -> List<u8> {
  file = in_format(@format, raw)
  if @format is not :hex { return file }
  digits = if @is_trimmed and file.size > 2 and file[0] == '0' { file[1..] } else { file[..] }
  text = concat([if @has_prefix { "0x" } else { "" }, digits.trim(), ["", "\n", "\r\n"][@ending]])
  if @is_upper { text.upper_ascii() } else { text }
}

// Runs a command again and again, with `disturb` just before each of its file operations in turn,
// and lastly not at all. Around each run it calls `prepare`, and then `inspect` with the outcome
// and whether that run was disturbed. `disturb` is given the caller of the file operation.
pub fn disturb_at_each_file_operation(
  arguments: Str,
  prepare: fn(),
  disturb: concurrent fn(Int),
  inspect: fn(CommandResult, Bool),
) {
  var operation = 1
  loop {
    prepare()
    (outcome, disturbance) = sim.pause_at_file_operation(
      operation,
      1m,
      () => run_command(arguments),
      caller => disturb(caller),
    )

    inspect(outcome, disturbance is not none)
    if disturbance is none { return }
    operation += 1
  }
}
