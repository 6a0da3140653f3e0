// Files in gmp and hex, and the --format option.
import server/scenarios { CommandResult, read_file_bytes, run_command, write_file }
import ../calculation { Kind, Part }
import ../main { with_tool }
import ../samples { bytes_of, plain_read, value_of, with_word }
import ./expected { exit_wrong, format_hint, passed, repairable, saved, trouble, wrong }
import ./helpers { Choice, Style, calculate, check, place_of }

// The words that follow a label on its line of a report.
fn after(label: Str, report: Str) -> List<Str>? {
  (_, rest) = report.cut_text("\n  {label} ")
  (try rest).cut('\n').0.words().list()
}

fn number_in(word: Str, radix: Int = 10) -> Int {
  word.trim_chars(ascii_set("(),")).parse_digits(radix) else panic("{word} is a number")
}

// Makes a report's changes in a copy of the file, going only by what it says.
fn follow(report: Str, file: [u8]) -> List<u8> {
  var changed = copy file
  if after("first", report) is some(step) {
    (zeros, at) = (number_in(step[1]), number_in(step[6]))
    zero: u8 = if step[3].starts_with("digit") { '0' } else { 0 }
    changed = concat([file[..at], List.filled(zeros, zero), file[at..]])
    if step.has("count") { changed.store_be32(0, u32(number_in(step[12]))) }
  }

  (some(place), some(word)) =
    (after("word", report), after("as", report)) else panic("the report gives a word")
  (start, end) = (number_in(place[2]), number_in(place[4]) + 1)
  if place.has("past") { changed.grow_to(end, 0) }
  written = if word[0] == "digits" {
    copy word[1].bytes
  } else {
    word[1..].map(byte => u8(number_in(byte, 16)))
  }

  concat([changed[..start], written, changed[end..]])
}

fn without_offsets(report: Str) -> List<Str> {
  report.lines()
    .filter(line => not line.starts_with("  first") and not line.starts_with("  as"))
    .map(line => line.cut_text(" (bytes").0)
}

test "a product in hex passes, or is repaired in digits" with scenarios {
  with_tool(() => {
    write_file("a", "0x88f924eeceeda7fe92e1f5b1\n")
    write_file("b", "0X0018FAED9951A5676B05F89D07\r\n")
    write_file("c", "d5d9de52463d8bb7b85ae536baf149bca6454b8105344d7")
    expect run_command("product --format hex a b c") == passed("product", 91)
    expect run_command("product a b c").exit_code == exit_wrong  // A format is never guessed.

    write_file("a", "88f924eeceeda7fe92e1f5b1\n")
    write_file("b", "18faed9951a5676b05f89d07\n")
    write_file("c", "0xD5D9DE52463D8BB7B85AE536BAF14DBCA6454B8105344D7\n")
    expect run_command("product --format hex a b c") == repairable("product", "product", 45, [
      "file      c",
      "word      1 (bytes 17 to 32)",
      "found     0x7b85ae536baf14db",
      "proposed  0x7b85ae536baf149b (1 bit differs)",
      "as digits 7b85ae536baf149b",
    ])
  })
}

test "a sum in gmp is repaired highest byte first, and widened if need be" with scenarios {
  with_tool(() => {
    write_file("a", concat([[0, 0, 0, 19], "!!!1234567812345678"]))
    write_file("b", concat([[0, 0, 0, 16], " ".repeat(16)]))
    write_file("c", concat([[0, 0, 0, 19], "!!!QRSTUVWXQRSTUVWx"]))
    expect run_command("sum --format gmp a b c") == repairable("sum", "sum", 45, [
      "file      c",
      "word      0 (bytes 15 to 22)",
      "found     0x5152535455565778",
      "proposed  0x5152535455565758 (1 bit differs)",
      "as bytes  51 52 53 54 55 56 57 58",
    ])

    write_file("a", "87654321CBA")
    write_file("b", "0x2020202020202020\n")
    write_file("c", concat([[0, 0, 0, 11], "ABGQRSTUVWX"]))
    expect run_command("sum --format raw,hex,gmp a b c") == repairable("sum", "sum", 46, [
      "file      c",
      "first     insert 5 zero bytes at byte 4, and set the count to 16",
      "word      1 (bytes 4 to 11)",
      "found     0x0000000000414247",
      "proposed  0x0000000000414243 (1 bit differs)",
      "as bytes  00 00 00 00 00 41 42 43",
    ])
  })
}

test "each of a division's files can have its own format" with scenarios {
  with_tool(() => {
    write_file("a", "414200000000000000000000000004a3e56d\n")
    write_file("b", concat([[0, 0, 0, 2], "AB"]))
    write_file("q", "1234\n")
    write_file("r", "5\n")
    expect run_command("division --format hex,gmp,hex,hex a b q r")
      == repairable("division", "quotient", 46, [
        "file      q",
        "first     insert 44 zero digits at byte 0",
        "word      2 (bytes 0 to 15)",
        "found     0x0000000000000000",
        "proposed  0x0000000000000001 (1 bit differs)",
        "as digits 0000000000000001",
      ])

    write_file("a", "707\n")
    write_file("b", [0, 0, 0, 4, 0, 0, 1, 'A'])
    write_file("q", "4")
    write_file("r", [3, 2])
    expect run_command("division --format hex,gmp,hex,raw a b q r") == wrong(
      "division",
      "the remainder isn't below the divisor, and the quotient is wrong too",
      has_format: true,
    )
  })
}

test "every format gets the raw files' verdict, and a repair is right, by hand or by --save" (
  kind: Kind,
  operands: [List<u8>; 2],
  styles: [Style; 4],
  part: Part,
  damage: List<(Choice, u64)>,
) with scenarios {
  var numbers = calculate(kind, operands)
  place = place_of(part, kind)
  for (position, word) in damage.first_items(2) {
    numbers[place] = bytes_of(value_of(with_word(numbers[place], position, word)))
  }

  // Hex has no empty number, so the raw files are made from the others, to have the same sizes.
  files = List.filled_by(numbers.size, i => styles[i].write(numbers[i]))
  raws =
    List.filled_by(files.size, i => plain_read(styles[i].format, files[i]) else panic("it fits"))
  formats = styles[..files.size].map(style => style.format.name).join(",")
  with_tool(() => {
    expected = check("{kind.name} --format raw", raws)
    outcome = check("{kind.name} --format {formats}", files)
    expect outcome.exit_code == expected.exit_code and outcome.stderr == ""
    expect without_offsets(outcome.stdout) == without_offsets(expected.stdout)

    with_save = check("{kind.name} --format {formats} --save fixed", files)
    if after("file", outcome.stdout) is some([name]) {
      i = name[0] - 'a'
      expect plain_read(styles[i].format, follow(outcome.stdout, files[i]))
        == follow(expected.stdout, raws[i])
      expect with_save == saved("fixed", outcome)
      expect read_file_bytes("fixed") == follow(outcome.stdout, files[i])
    } else {
      expect with_save == outcome and read_file_bytes("fixed") is none
    }
  })
}

test "a file that doesn't fit its format is named, with the reason" with scenarios {
  with_tool(() => {
    expect check("sum --format hex", ["0x1111\n", "0x2222\n", "0x33s3\n"])
      == trouble(`"c": byte 4 isn't a hex digit`)
    expect check("sum --format hex", ["1", "0x\r\n", "1"]) == trouble(`"b": it has no digits`)
    expect check("product --format hex", ["0x12\n", "0x\n", "0x0\n"])
      == trouble(`"b": it has no digits`)
    expect check("sum --format gmp", [[0, 0, 0, 2, '1', '2'], [0, 0, 0, 0], [0, 0, 0, 2, '1']])
      == trouble(`"c": its count doesn't match its size`)
    expect check("sum --format gmp", [[255, 255, 255, 255, 1], [0, 0, 0, 0], [0, 0, 0, 0]])
      == trouble(`"a": it's negative`)
    expect check("sum --format gmp", ["éééé", [0, 0, 0, 0], [0, 0, 0, 0]])
      == trouble(`"a": it's negative`)
  })
}

test "a stray byte in any place stops any verdict, even that the divisor is zero" with scenarios {
  (command, count) = each(("sum", 3), ("product", 3), ("division", 4))
  place = each(0..count)
  with_tool(() => {
    for (text, at) in [("1\r", 1), ("1\n\n", 1), (" 1", 0), ("-1", 0), ("0x0x1", 3), ("00x1", 2)] {
      var numbers = List.filled(count, copy "0".bytes)
      numbers[place] = text.bytes
      expect check("{command} --format hex", numbers)
        == trouble("\"{Char(u8('a' + place))}\": byte {at} isn't a hex digit")
    }
  })
}

test "an unknown format, or a list of another length, is a usage error" with scenarios {
  with_tool(() => {
    for formats in ["decimal", "HEX", "raw,", ",raw", "raw,,raw", "raw,raw,dec"] {
      expect check("sum --format {formats}", [[], [], []]) == trouble(
        "--format must be raw, gmp or hex, or a list of those with commas between (see --help)"
      )
    }

    miscounted = trouble("--format needs one format, or one for each file (see --help)")
    expect check("sum --format raw,raw", [[], [], []]) == miscounted
    expect check("product --format raw,raw,raw,raw", [[], [], []]) == miscounted
    expect check("division --format raw,raw,raw", [[], [], [], []]) == miscounted
    expect check("division --format hex,hex,hex", ["64\n", "7\n", "e\n", "2\n"]) == miscounted
    expect check("sum --format raw", [[], [], []]) == passed("sum", 95)
  })
}

test "a product in hex that's read as raw is wrong, with a hint unless that was asked for"
    with scenarios {
  reason = "no single word of the result explains the error"
  with_tool(() => {
    write_file("a", "0x88f924eeceeda7fe92e1f5b1\n")
    write_file("b", "0x139e862f1509ba9c74345f78771c1\n")
    write_file("c", "0xa7f4f4e1f13c6f095ca38bf32b4458d200dcaf160aadd1245b71\n")
    expect run_command("product a b c") == wrong("product", reason)
    expect run_command("product --format raw a b c") == wrong("product", reason, has_format: true)
    expect run_command("product --format hex a b c") == passed("product", 91)
    expect check("division", ["12345678", "", "1", ""]) == wrong("division", "the divisor is zero")
  })
}

test "leaving out --format adds the hint to a report with no repair, and changes nothing else" (
  kind: Kind,
  operands: [List<u8>; 2],
  replaced: List<(Choice, List<u8>)>,
  is_saving: Bool,
) with scenarios {
  var numbers = calculate(kind, operands)
  for (place, number) in replaced { numbers[numbers.size - 1 - place] = number }
  command = "{kind.name}{if is_saving { " --save fixed" } else { "" }}"
  with_tool(() => {
    told = check("{command} --format raw", numbers)
    expect not told.stdout.contains("--format")
    hint = if told.exit_code == exit_wrong { format_hint } else { "" }
    expect check(command, numbers) == CommandResult { ..told, stdout: told.stdout + hint }
  })
}
