// What a run should print, and its exit code. These are written out apart from the program's own.
import server/scenarios { CommandResult }

pub const exit_wrong = 1
pub const exit_repairable = 3

pub fn passed(kind: Str, odds: Int) -> CommandResult {
  CommandResult {
    stdout: "PASSED: the {kind} holds modulo 6 random primes.\n"
      + "This is a probabilistic check, not a proof. The chance that a wrong result\n"
      + "of this size would pass is less than 1 in 10^{odds}.\n",
  }
}

pub const format_hint = "The files were read as raw. If they're hex or gmp, give --format.\n"

pub fn wrong(kind: Str, reason: Str, has_format: Bool = false) -> CommandResult {
  CommandResult {
    exit_code: exit_wrong,
    stdout: "WRONG: the {kind} doesn't hold.\nNo repair is offered: {reason}.\n"
      + if has_format { "" } else { format_hint },
  }
}

pub fn caution(part: Str) -> Text {
  "Caution: this assumes that the operands are sound. If one of them is damaged,\n"
    + "the repair may spoil a correct {part}, so make it only in a copy.\n"
}

// The whole report of a repair, given its lines about the word.
pub fn repairable(kind: Str, part: Str, odds: Int, details: [Str]) -> CommandResult {
  CommandResult {
    exit_code: exit_repairable,
    stdout: "WRONG: the {kind} doesn't hold, but changing one word would repair it.\n"
      + details.map(line => "  {line}\n").join("")
      + "The repair was found with 3 random primes, and then passed 3 fresh ones.\n"
      + "This is a probabilistic check, not a proof. The chance that a wrong repair\n"
      + "of this size would pass is less than 1 in 10^{odds}. No file was changed.\n"
      + caution(part),
  }
}

// What a repair's report becomes with --save.
pub fn saved(name: Str, offered: CommandResult) -> CommandResult {
  stdout = offered.stdout
    .replace("\nThe repair was found", "\n  saved as  {name}\nThe repair was found")
    .replace(" No file was changed.", "")
  CommandResult { ..offered, stdout }
}

pub fn trouble(message: Str) -> CommandResult {
  CommandResult { exit_code: 2, stderr: "limbcheck: {message}\n" }
}
