// limbcheck: checks a giant calculation from its residues, and looks for one damaged word.
import cli
import io
import ./audit { Fingerprint }
import ./calculation { Calculation, Contents, Kind, Part }
import ./input { Input, is_checked }
import ./layout { Format }
import ./primes { Primes }
import ./reducer { Reducer }
import ./report
import ./saving
import ./streaming/division { reduce_division }
import ./streaming/number { reduce_number }
import ./streaming/plan { Plan }
import ./streaming/sum { reduce_sum }
import ./verdict { Repair, Verdict }

// Checks a giant calculation modulo random primes. The files that it checks are never changed.
// Each holds one unsigned number, in one of these formats:
//   raw  binary, lowest byte first (the default)
//   gmp  a count of four bytes, and then that many bytes of the number, both highest first
//   hex  an optional 0x or 0X, hex digits highest first, and at most one LF or CRLF
data Options {
  format: Formats?,  // raw, gmp or hex for all the files, or one for each, as in gmp,gmp,hex
  save: cli.File?,   // if a repair is offered, write the repaired number to FILE, replacing it
  command: Command,
} where (format?.suit(command) else true), "--format needs one format, or one for each file"

type Command =
  | sum(a: cli.File, b: cli.File, sum: cli.File)          // check that A + B = SUM
  | product(a: cli.File, b: cli.File, product: cli.File)  // check that A * B = PRODUCT
  // check that DIVIDEND / DIVISOR is QUOTIENT, and leaves REMAINDER
  | division(dividend: cli.File, divisor: cli.File, quotient: cli.File, remainder: cli.File)

Options is cli.Cli {
  format as "--format FORMAT", save as "--save FILE", command as "COMMAND"
}

data Formats { listed: List<Format> }

Formats is Shown {
  fn text(self) -> Text { @listed.map(format => format.name).join(",") }
}

Formats is FromText {
  misfit = "must be raw, gmp or hex, or a list of those with commas between"

  fn read(text: Str) -> Formats? {
    var listed = List<Format>()
    for name in text.split(',') { listed.push(try Format.from_name(name)) }
    Formats { listed }
  }
}

fn Formats.suit(self, command: Command) -> Bool {
  @listed.size == 1 or @listed.size == command.files().size
}

// The format of the command's file at this index.
fn Options.format_of(self, index: Size) -> Format {
  formats = @format else return :raw
  if formats.listed is [only] { only } else { formats.listed[index] }
}

const exit_passed = 0
const exit_wrong = 1
const exit_trouble = 2
const exit_repairable = 3
const exit_lost_report = 101
const exit_closed_pipe = 141

fn Command.files(self) -> List<cli.File> {
  match self {
    :sum(a, b, c) | :product(a, b, c) => [a, b, c]
    :division(a, b, c, d) => [a, b, c, d]
  }
}

// Where a part of the result comes among a command's files.
table file_index(part: Part) -> Int {
  :answer    => 2
  :remainder => 3
}

spec fn Command.kind(self) -> Kind {
  match self {
    :sum(_, _, _) => :sum
    :product(_, _, _) => :product
    :division(_, _, _, _) => :division
  }
}

// Whether the command's files held these numbers, each in its format, when opened and when read.
spec fn Command.has_read(self, inputs: [Input], files: Contents) -> Bool {
  inputs.size >= 3
    and inputs[0].holds(files.a)
    and inputs[1].holds(files.b)
    and inputs[2].holds(files.answer)
    and (@kind() is not :division or (inputs.size >= 4 and inputs[3].holds(files.remainder)))
}

// Whether each of the command's files fits its format, if it still has the bytes that were read.
spec fn Command.are_well_formed(self, inputs: [Input]) -> Bool {
  every i in 0..min(inputs.size, if @kind() is :division { 4 } else { 3 }) {
    every contents: List<u8> {
      if inputs[i].has(contents) { inputs[i].layout.fits(contents) }
    }
  }
}

// Streams the inputs, which are the command's files in order.
fn read_calculation(command: Command, inputs: [Input], plan: Plan) -> Calculation {
  claim if succeeds { result.kind() == command.kind() }
  claim if succeeds and plan.may_save { result.has_own_residues() }
  claim if succeeds { command.are_well_formed(inputs) }
  claim every files: Contents {
    if succeeds and command.has_read(inputs, files) {
      result.stands_for(files, plan.reducer.primes)
    }
  }

  (a, b, answer) = (inputs[0], inputs[1], inputs[2])
  match command {
    :sum(_, _, _) => :sum(reduce_sum(a, b, answer, plan))
    :product(_, _, _) => :product(
      reduce_number(a, plan.reducer),
      reduce_number(b, plan.reducer),
      reduce_number(answer, plan.reducer),
    )
    :division(_, _, _, _) => :division(reduce_division(a, b, answer, inputs[3], plan))
  }
}

fn decide(
  command: Command,
  inputs: [Input],
  primes: Primes,
  may_save: Bool,
) -> (Calculation, Verdict) {
  spec kind = command.kind()

  // A save has the residues that it checks its copy against.
  claim if succeeds and may_save { result.0.has_own_residues() }

  // There's no verdict if a file doesn't fit its format.
  claim if succeeds { command.are_well_formed(inputs) }

  // A correct calculation passes, whatever the primes.
  claim every files: Contents {
    if succeeds and command.has_read(inputs, files) and kind.is_correct(files) {
      result.1 is :passes
    }
  }

  // A wrong one passes only if all six primes divide its error.
  claim every files: Contents {
    if succeeds and command.has_read(inputs, files) and result.1 is :passes {
      kind.passes(files, primes)
    }
  }

  // A repair passes all six primes too, and leaves a remainder below its divisor.
  claim every files: Contents {
    if succeeds and command.has_read(inputs, files) and result.1 is :repairable(repair) {
      repair.passes(kind, files, primes)
    }
  }

  // If just one word is damaged, that's the repair, unless the primes are unlucky.
  claim every files: Contents {
    every repair: Repair {
      if succeeds
          and command.has_read(inputs, files)
          and repair.mends(kind, files)
          and not verdict.are_unlucky(primes, result.0, files) {
        result.1 == :repairable(repair)
      }
    }
  } by {
    repair.is_searched_for(result.0, files, primes)
  }

  plan = Plan { reducer: Reducer(primes, inputs.sum(input => input.size)), may_save }
  calculation = read_calculation(command, inputs, plan)
  outcome = verdict.judge(calculation, primes, (part, position) => {
    inputs[file_index(part)].word(position)
  })

  (calculation, outcome)
}

// What a run has found out about its files, and the primes that it used.
data Finding { primes: Primes, calculation: Calculation, verdict: Verdict }

// Draws the primes, decides, and then makes sure that no file changed meanwhile.
fn examine(command: Command, inputs: [Input], may_save: Bool) -> Finding {
  // The finding is what was decided, with primes that were drawn in this run.
  claim before decide(_, _, used, _) {
    any Primes.draw() returned drawn { drawn == used }
  }

  claim if succeeds {
    any decide(_, _, _, _) returned decided { decided.1 == result.verdict }
  }

  // Each file was found unchanged after the verdict was worked out.
  claim before Input.check_unchanged(_) { decide returned _ }
  claim if succeeds {
    every input in inputs { is_checked(input) }
  }

  // The caution and a save rely on these.
  claim if succeeds { result.calculation.kind() == command.kind() }
  claim if succeeds and may_save { result.calculation.has_own_residues() }

  primes = Primes.draw()
  (calculation, outcome) = decide(command, inputs, primes, may_save)
  for input in inputs { input.check_unchanged() }
  Finding { primes, calculation, verdict: outcome }
}

fn save_any_repair(path: Path, inputs: [Input], finding: Finding) {
  proved require finding.calculation.has_own_residues()

  // Only the repair that's offered is saved, from its number's file, and only to this path.
  claim before saving.save(saved, checked, damaged, repair, _) {
    saved == path
      and identical(checked, inputs)
      and identical(damaged, inputs[file_index(repair.part)])
      and finding.verdict == :repairable(repair)
  }

  claim if succeeds and finding.verdict is :repairable(_) { saving.save returned _ }

  :repairable(offered) = finding.verdict else return
  repaired = finding.calculation.corrected(offered.part, offered.correction(), finding.primes)
  fingerprint = Fingerprint {
    primes: finding.primes,
    residues: repaired.own_residues(offered.part),
  }

  saving.save(path, inputs, inputs[file_index(offered.part)], offered, fingerprint)
}

// Returns the report, whose words are in report.stet.
fn describe(finding: Finding, inputs: [Input], saved_to: Path?, was_format_given: Bool) -> Text {
  // Every repair that's offered ends with the caution, which names the number that it changes.
  claim if finding.verdict is :repairable(repair) {
    report.ends_with_caution(result, finding.calculation.kind(), repair.part)
  }

  match finding.verdict {
    :passes => report.passed(finding.calculation)
    :repairable(repair) => {
      damaged = inputs[file_index(repair.part)]
      saved_as = saved_to?.display()
      report.repairable(finding.calculation, repair, damaged.name(), damaged.layout, saved_as)
    }
    :wrong(reason) => report.wrong(finding.calculation, reason, was_format_given)
  }
}

// Prints a verdict's report, and returns the exit code.
fn announce(outcome: Verdict, message: Str) -> u8 {
  claim print_report.calls.size <= 1
  claim before print_report(printed) { printed == message }

  // The exit code says what was decided, or that the report was lost.
  claim (print_report failed _ and result is 101 | 141)
    or result == match outcome {
      :passes => 0
      :wrong(_) => 1
      :repairable(_) => 3
    }

  // A verdict's exit code means that its report was written, and not just put in a buffer.
  claim if result is 0 | 1 | 3 { io.write_stdout returned _ and print_report returned _ }

  print_report(message) catch e {
    if e.reason is :closed { return exit_closed_pipe }
    return io.report(exit_lost_report, "limbcheck: couldn't write the report: {e.reason}")
  }

  match outcome {
    :passes => exit_passed
    :wrong(_) => exit_wrong
    :repairable(_) => exit_repairable
  }
}

// This has to fail if the report is lost, which is why it doesn't call Console.print. That can't
// fail, and what it loses only changes an exit code of 0.
fn print_report(message: Str) {
  claim if succeeds { io.printed() == message.bytes + ['\n'] }

  io.write_stdout("{message}\n")
}

// Each step has its own claims. These say that the steps come in order and are about one finding,
// and that there's no way around them.
fn give_verdict(command: Command, inputs: [Input], save_to: Path?, was_format_given: Bool) -> u8 {
  // There's one decision. Nothing is read after it, except by a save, which checks the files again.
  claim decide.calls.size <= 1
  claim never uses decide except [examine]
  claim never uses Input.read except [decide]
  claim never uses Input.read_file except [decide, saving.save]

  // Only what was found is saved, and only where the user said.
  claim never uses saving.save except [save_any_repair]
  claim before save_any_repair(path, checked, finding) {
    save_to == path and identical(checked, inputs) and was_found(finding, command, inputs)
  }

  // What was found is announced in its own words, once any save is done, and gives the exit code.
  claim before announce(outcome, message) {
    (save_to is none or save_any_repair returned _)
      and any describe(finding, _, _, _) returned worded {
        was_found(finding, command, inputs) and finding.verdict == outcome and worded == message
      }
  }

  claim if succeeds {
    announce.calls.size == 1 and any announce(_, _) returned code { code == result }
  }

  claim never uses print_report except [announce]
  claim never uses Console except [print_report]
  claim never uses Stdout except [print_report]

  found = examine(command, inputs, may_save: save_to is not none)
  if save_to is some(path) { save_any_repair(path, inputs, found) }
  announce(found.verdict, describe(found, inputs, save_to, was_format_given))
}

spec fn was_found(finding: Finding, command: Command, inputs: [Input]) -> Bool {
  any examine(asked, examined, _) returned found {
    identical(asked, command) and identical(examined, inputs) and identical(found, finding)
  }
}

fn run(options: Options) -> u8 {
  // The files' sizes can be added up without a panic.
  claim before give_verdict(_, opened, _, _) { opened.sum(input => input.size) <= Size.largest() }

  // All the files are opened first, so that a mistyped name is reported at once.
  files = options.command.files()
  inputs = List.filled_by(files.size, i => Input.open(files[i].path(), options.format_of(i)))
  give_verdict(options.command, inputs, options.save?.path(), options.format is not none)
}

fn main() -> u8 {
  claim never uses files except [files.read, saving.save]
  claim never uses saving.save except [give_verdict]

  options = cli.read<Options>("limbcheck") catch e { return cli.report(e) }
  run(options) catch e { io.report(exit_trouble, "limbcheck: {e}") }
}
