// What --save writes, and when it writes nothing.
import io
import server/scenarios { CommandResult, read_file_bytes, run_command, write_file }
import ../main { with_tool }
import ./expected { passed, repairable, saved, trouble, wrong }
import ./helpers { check }

test "a saved product replaces an older file, and passes" with scenarios {
  with_tool(() => {
    write_file("fixed", "left over from an earlier run, and longer")
    expect check("product --save fixed", ["        !!!!!!!!", [2], "@@@@@@@@BBBBBBCB"])
      == CommandResult {
        exit_code: 3,
        stdout: """
          WRONG: the product doesn't hold, but changing one word would repair it.
            file      c
            word      1 (bytes 8 to 15)
            found     0x4243424242424242
            proposed  0x4242424242424242 (1 bit differs)
            as bytes  42 42 42 42 42 42 42 42
            saved as  fixed
          The repair was found with 3 random primes, and then passed 3 fresh ones.
          This is a probabilistic check, not a proof. The chance that a wrong repair
          of this size would pass is less than 1 in 10^46.
          Caution: this assumes that the operands are sound. If one of them is damaged,
          the repair may spoil a correct product, so make it only in a copy.

          """,
      }

    expect run_command("product a b fixed") == passed("product", 93)
  })
}

test "a saved raw quotient is lengthened to the word, with zeros in the gap, and passes"
    with scenarios {
  with_tool(() => {
    write_file("a", concat(["CBB", List.filled(13, u8(0)), "b"]))
    write_file("b", [2])
    write_file("q", "!!!")
    write_file("r", [1])
    expect run_command("division --save fixed a b q r")
      == saved("fixed", repairable("division", "quotient", 46, [
        "file      q",
        "word      2 (bytes 16 to 23, which run past the end of the file)",
        "found     0x0000000000000000",
        "proposed  0x0000000000000031 (3 bits differ)",
        "as bytes  31 00 00 00 00 00 00 00",
      ]))

    expect read_file_bytes("fixed")
      == concat(["!!!", List.filled(13, u8(0)), "1", List.filled(7, u8(0))])
    expect run_command("division a b fixed r") == passed("division", 91)
  })
}

test "a saved gmp sum is widened, and passes" with scenarios {
  with_tool(() => {
    write_file("a", "87654321CBA")
    write_file("b", "0x2020202020202020\n")
    write_file("c", concat([[0, 0, 0, 11], "ABGQRSTUVWX"]))
    expect run_command("sum --format raw,hex,gmp --save fixed a b c")
      == saved("fixed", repairable("sum", "sum", 46, [
        "file      c",
        "first     insert 5 zero bytes at byte 4, and set the count to 16",
        "word      1 (bytes 4 to 11)",
        "found     0x0000000000414247",
        "proposed  0x0000000000414243 (1 bit differs)",
        "as bytes  00 00 00 00 00 41 42 43",
      ]))

    expect run_command("sum --format raw,hex,gmp a b fixed") == passed("sum", 93)
  })
}

test "a saved hex remainder keeps its style, and passes" with scenarios {
  with_tool(() => {
    write_file("a", "aafd41fda97530ed27de25f73\n")
    write_file("b", "fedcba9876543210abcdef\n")
    write_file("q", "abc\n")
    write_file("r", "0XABC9E0123456789ABCDEF\r\n")
    expect run_command("division --format hex --save r2 a b q r")
      == saved("r2", repairable("division", "remainder", 46, [
        "file      r",
        "first     insert 11 zero digits at byte 2",
        "word      1 (bytes 2 to 17)",
        "found     0x00000000000abc9e",
        "proposed  0x00000000000abcde (1 bit differs)",
        "as digits 00000000000abcde",
      ]))

    expect read_file_bytes("r2") == "0X00000000000abcde0123456789ABCDEF\r\n".bytes
    expect run_command("division --format hex a b q r2") == passed("division", 91)
  })
}

test "with no repair, --save does nothing, even if its file couldn't be saved" with scenarios {
  (sum, outcome) = each(
    ("QQQQQQQQRRRRRRRR", passed("sum", 91)),
    ("SQQQQQQQRRRRRRRS", wrong("sum", "no single word of the result explains the error")),
  )

  with_tool(() => {
    expect check("sum", ["1111111122222222", " ".repeat(16).bytes, sum.bytes]) == outcome
    write_file("older", "older")
    names = io.list_names(".")
    for name in ["fixed", "older", "c", "nowhere/fixed", "."] {
      expect run_command("sum --save {name} a b c") == outcome
      expect io.list_names(".") == names
      expect read_file_bytes("older") == "older".bytes and read_file_bytes("c") == sum.bytes
    }
  })
}

test "a repair that can't be saved gets no report, and the file is named, with the reason"
    with scenarios {
  with_tool(() => {
    write_file("a", "1111111122222222")
    write_file("b", " ".repeat(16))
    write_file("c", "SQQQQQQQRRRRRRRR")
    expect run_command("sum --save nowhere/fixed a b c")
      == trouble(`"nowhere/fixed" can't be saved: no such file or folder`)
    io.make_folders("folder")
    expect run_command("sum --save folder a b c")
      == trouble(`"folder" can't be saved: it's a folder`)
  })
}
