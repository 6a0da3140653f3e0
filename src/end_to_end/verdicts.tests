// Calculations that pass, that are wrong with no repair, and that get no verdict.
import server/scenarios { run_command, write_file }
import ../main { with_tool }
import ../samples { bytes_of, value_of, with_word }
import ./expected { passed, trouble, wrong }
import ./helpers { check }

test "a pass is called probabilistic" with scenarios {
  with_tool(() => {
    expect check("sum", [[200], [100], [44, 1]]) == passed("sum", 95)
    expect check("product", [[200], [100], [0x20, 0x4e]]) == passed("product", 95)
  })
}

test "an empty file is zero, and zeros at the top don't count" with scenarios {
  with_tool(() => {
    expect check("sum", [[], [], []]) == passed("sum", 95)
    expect check("product", [[7, 0], [], [0]]) == passed("product", 95)
  })
}

test "an exact division passes with an empty remainder" with scenarios {
  with_tool(() => {
    expect check("division", ["BBBBBBBBbbbbbbbb", [2], "!!!!!!!!11111111", []])
      == passed("division", 93)
  })
}

test "a correct calculation passes" (a: List<u8>, b: List<u8>) with scenarios {
  (x, y) = (value_of(a), value_of(b))
  with_tool(() => {
    expect check("sum", [a, b, bytes_of(x.add(y))]).exit_code == 0
    expect check("product", [a, b, bytes_of(x.mul(y))]).exit_code == 0
    if x.div_rem(y) is some(exact) {
      expect check("division", [
        a,
        b,
        bytes_of(exact.quotient),
        bytes_of(exact.remainder),
      ]).exit_code == 0
    }
  })
}

test "wider damage is reported with no repair" with scenarios {
  with_tool(() => {
    expect check("sum", [[2], [3], with_word([6], 1, 1)])
      == wrong("sum", "no single word of the result explains the error")
  })
}

test "a sum that lacks a carry into the next word gets no repair" with scenarios {
  with_tool(() => {
    expect check("sum --format hex", ["ffffffffffffffff\n", "1\n", "ffffffffffffffff\n"])
      == wrong("sum", "no single word of the result explains the error", has_format: true)
  })
}

test "a division that only balances is wrong" with scenarios {
  with_tool(() => {
    expect check("division", [[100], [0, 0], [14], [100]])
      == wrong("division", "the divisor is zero")
    expect check("division", [[98], [7], [13], [7]])
      == wrong("division", "the remainder isn't below the divisor, and the quotient is wrong too")
  })
}

test "a file that can't be read gets no verdict" with scenarios {
  with_tool(() => {
    write_file("a", [1])
    expect run_command("sum a a missing") == trouble(`"missing": no such file or folder`)
    expect run_command("sum a . a") == trouble(`".": it's a folder`)
    expect run_command("sum a a").exit_code == 2
  })
}
