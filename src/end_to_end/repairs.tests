// What the report of a repair says.
import server/scenarios { CommandResult, read_file_bytes, run_command, write_file }
import ../calculation { Kind }
import ../main { with_tool }
import ../samples { with_word, words }
import ./expected { caution, passed, repairable, wrong }
import ./helpers { Choice, check }

test "a repair is described, and the files are left as they were" with scenarios {
  factor = with_word([], 1, 0x0123_4567_89ab_cdef)
  damaged = with_word([], 1, 0x0123_4567_89ab_cdee)
  with_tool(() => {
    expect check("product", [factor, [1], damaged]) == CommandResult {
      exit_code: 3,
      stdout: """
        WRONG: the product doesn't hold, but changing one word would repair it.
          file      c
          word      1 (bytes 8 to 15)
          found     0x0123456789abcdee
          proposed  0x0123456789abcdef (1 bit differs)
          as bytes  ef cd ab 89 67 45 23 01
        The repair was found with 3 random primes, and then passed 3 fresh ones.
        This is a probabilistic check, not a proof. The chance that a wrong repair
        of this size would pass is less than 1 in 10^46. No file was changed.
        Caution: this assumes that the operands are sound. If one of them is damaged,
        the repair may spoil a correct product, so make it only in a copy.

        """,
    }

    expect read_file_bytes("a") == factor and read_file_bytes("c") == damaged
  })
}

test "a repair says when it would lengthen the file" with scenarios {
  with_tool(() => {
    report = check("sum", [[200], [100], [44]]).stdout
    expect report.contains("0 (bytes 0 to 7, which run past the end of the file)")
    expect report.contains("as bytes  2c 01 00 00 00 00 00 00")
  })
}

test "a division's repair names the file that's damaged" with scenarios {
  with_tool(() => {
    expect check("division", [[100], [7], [14], [2]]) == passed("division", 95)
    expect check("division", [[98], [7], [14], []]) == passed("division", 95)

    quotient = check("division", [[100], [7], [15], [2]]).stdout
    expect quotient.contains("file      c\n") and quotient.contains("as bytes  0e 00")

    padded_divisor = [u8(7)] + List.filled(2000, u8(0))
    expect check("division", [[100], padded_divisor, [], [2]]).stdout.contains("as bytes  0e 00")

    remainder = check("division", [[100], [7], [14], [130]]).stdout
    expect remainder.contains("file      d\n") and remainder.contains("as bytes  02 00")
  })
}

test "a damaged operand gets a repair of the correct sum, with a caution" with scenarios {
  with_tool(() => {
    write_file("a", "1111111122222222")
    write_file("b", " ".repeat(16))
    write_file("c", "QQQQQQQQRRRRRRRR")
    expect run_command("sum a b c") == passed("sum", 91)

    write_file("a", "1111111122322222")
    expect run_command("sum a b c") == repairable("sum", "sum", 45, [
      "file      c",
      "word      1 (bytes 8 to 15)",
      "found     0x5252525252525252",
      "proposed  0x5252525252535252 (1 bit differs)",
      "as bytes  52 52 53 52 52 52 52 52",
    ])

    write_file("a", "1111111122222222")
    write_file("c", "SQQQQQQQRRRRRRRS")
    expect run_command("sum a b c")
      == wrong("sum", "no single word of the result explains the error")
  })
}

test "a product's repair and a remainder's come with the caution too" with scenarios {
  with_tool(() => {
    write_file("a", "        !!!!!!!!")
    write_file("b", [2])
    write_file("c", "@@@@@@@@BBBBBBCB")
    expect run_command("product a b c") == repairable("product", "product", 46, [
      "file      c",
      "word      1 (bytes 8 to 15)",
      "found     0x4243424242424242",
      "proposed  0x4242424242424242 (1 bit differs)",
      "as bytes  42 42 42 42 42 42 42 42",
    ])

    write_file("a", "RemaindeBBBBBBBBbbbbbbbb")
    write_file("b", [0, 0, 0, 0, 0, 0, 0, 0, 2])
    write_file("q", "!!!!!!!!11111111")
    write_file("r", "remainde")
    expect run_command("division a b q r") == repairable("division", "remainder", 45, [
      "file      r",
      "word      0 (bytes 0 to 7)",
      "found     0x65646e69616d6572",
      "proposed  0x65646e69616d6552 (1 bit differs)",
      "as bytes  52 65 6d 61 69 6e 64 65",
    ])
  })
}

test "a repair names its number, even if that number's file was given twice" with scenarios {
  with_tool(() => {
    write_file("a", [65])
    write_file("b", [66])
    write_file("e", "")
    expect run_command("division a b e e") == repairable("division", "remainder", 47, [
      "file      e",
      "word      0 (bytes 0 to 7, which run past the end of the file)",
      "found     0x0000000000000000",
      "proposed  0x0000000000000041 (2 bits differ)",
      "as bytes  41 00 00 00 00 00 00 00",
    ])

    write_file("a", [66])
    expect run_command("division a b e e") == repairable("division", "quotient", 47, [
      "file      e",
      "word      0 (bytes 0 to 7, which run past the end of the file)",
      "found     0x0000000000000000",
      "proposed  0x0000000000000001 (1 bit differs)",
      "as bytes  01 00 00 00 00 00 00 00",
    ])

    write_file("a", "1111111122222222")
    write_file("b", [5])
    expect run_command("sum a b a") == repairable("sum", "sum", 46, [
      "file      a",
      "word      0 (bytes 0 to 7)",
      "found     0x3131313131313131",
      "proposed  0x3131313131313136 (3 bits differ)",
      "as bytes  36 31 31 31 31 31 31 31",
    ])
  })
}

test "just the repairs have the caution, and a repaired copy passes in the place that it names" (
  kind: Kind,
  values: [u8; 3],
  choices: [Choice; 4],
) with scenarios {
  numbers: List<Text> = match kind {
    :sum => ["a", "b", "sum"]
    :product => ["a", "b", "product"]
    :division => ["dividend", "divisor", "quotient", "remainder"]
  }

  with_tool(() => {
    for i, value in values { write_file("file{i}", [value]) }
    var names = choices[..numbers.size].map(choice => "file{choice}")
    outcome = run_command("{kind.name} {names.join(" ")}")
    expect outcome.stdout.count("Caution") == if outcome.exit_code == 3 { 1 } else { 0 }
    if outcome.exit_code == 3 {
      place = numbers.find_where(number => outcome.stdout.ends_with(caution(number)))
        else panic("the report ends with a caution that names a number")
      expect outcome.stdout.contains("file      {names[place]}\n  word      0 ")

      (_, rest) = outcome.stdout.cut_text("proposed  0x")
      word = rest?.first_bytes(16).parse_digits(16) else panic("the report proposes a word")
      write_file("repaired", words([u64(word)]))
      names[place] = "repaired"
      expect run_command("{kind.name} {names.join(" ")}").exit_code == 0
    }
  })
}
