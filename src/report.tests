import ./calculation { Number }
import ./primes { zero }

test odds {
  0, 6       => "1 in 10^95"
  1 << 30, 6 => "1 in 10^48"
  1 << 40, 6 => "1 in 10^30"
  1 << 40, 3 => "1 in 10^15"
  1 << 58, 6 => "1 in 10^0"
}

test "a repair of the last word of the largest product is reported" {
  largest = Number { size: 1 << 48, residues: zero }
  calculation = Calculation.product(largest, largest, largest)
  repair = Repair { part: :answer, position: calculation.words(:answer) - 1, found: 0, proposed: 1 }
  report = repairable(calculation, repair, "c", largest.size)
  expect report.contains("70368744177663 (bytes 562949953421304 to 562949953421311, which run past")
  expect report.contains("less than 1 in 10^7.")
}
