// limbcheck: checks a giant calculation from its residues, and looks for one damaged word.
import cli
import io
import ./calculation { Calculation, Part }
import ./input { Input, reduce_division, reduce_sum }
import ./primes { Primes }
import ./reducer { Reducer }
import ./report
import ./verdict

// Checks a giant calculation modulo random primes. Each file holds one unsigned number in raw
// binary, lowest byte first. The files are never changed.
data Options { command: Command }

type Command =
  | sum(a: cli.File, b: cli.File, sum: cli.File)          // check that A + B = SUM
  | product(a: cli.File, b: cli.File, product: cli.File)  // check that A * B = PRODUCT
  // check that DIVIDEND / DIVISOR is QUOTIENT, and leaves REMAINDER
  | division(dividend: cli.File, divisor: cli.File, quotient: cli.File, remainder: cli.File)

Options is cli.Cli { command as "COMMAND" }

const exit_passed = 0
const exit_wrong = 1
const exit_trouble = 2
const exit_repairable = 3

fn Command.files(self) -> List<cli.File> {
  match self {
    :sum(a, b, c) | :product(a, b, c) => [a, b, c]
    :division(a, b, c, d) => [a, b, c, d]
  }
}

// Where a part of the result comes among a command's files.
table file_index(part: Part) -> Int {
  :answer    => 2
  :remainder => 3
}

// Streams the inputs, which are the command's files in order.
fn read_calculation(command: Command, inputs: [Input], reducer: Reducer) -> Calculation {
  (a, b, answer) = (inputs[0], inputs[1], inputs[2])
  match command {
    :sum(_, _, _) => :sum(reduce_sum(a, b, answer, reducer))
    :product(_, _, _) => :product(a.reduce(reducer), b.reduce(reducer), answer.reduce(reducer))
    :division(_, _, _, _) => :division(reduce_division(a, b, answer, inputs[3], reducer))
  }
}

fn run(options: Options) -> u8 {
  // All the files are opened first, so that a mistyped name is reported at once.
  inputs = options.command.files().map(file => Input.open(file.path()))
  reducer = Reducer(Primes.draw(), inputs.sum(input => input.size))
  calculation = read_calculation(options.command, inputs, reducer)
  outcome = verdict.judge(calculation, reducer.primes, (part, position) => {
    inputs[file_index(part)].word(position)
  })

  for input in inputs { input.check_unchanged() }

  (exit_code, message): (u8, Text) = match outcome {
    :passes => (exit_passed, report.passed(calculation))
    :repairable(repair) => {
      damaged = inputs[file_index(repair.part)]
      (exit_repairable, report.repairable(calculation, repair, damaged.name(), damaged.size))
    }
    :wrong(reason) => (exit_wrong, report.wrong(calculation, reason))
  }

  Console.print(message)
  exit_code
}

fn main() -> u8 {
  claim never uses files except [files.read]

  options = cli.read<Options>("limbcheck") catch e { return cli.report(e) }
  run(options) catch e { io.report(exit_trouble, "limbcheck: {e}") }
}
