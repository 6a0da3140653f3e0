// These tests run the real main on a simulated machine.
import big { Nat }
import file_details
import io
import sim
import system { FakeDisk, FakeEnv, FakeLog, FakeStdout }
import unix { Metadata }
import server/scenarios {
  CommandResult, check_all_or_nothing, check_concurrent, read_file_bytes, run_command, write_file,
}
import ./samples { bytes_of, noise, plain_read, prime_values, value_of, with_word, words }
import ./streaming/spans { chunk_bytes }
import ./end_to_end/expected { passed, repairable, saved, trouble, wrong }
import ./end_to_end/helpers {
  Change, Choice, Style, calculate, check, disturb_at_each_file_operation, place_of, write_unseen,
}

pub fn with_tool(scene: fn()) { scenarios.run(main, autostart: false, scene) }

// A size from 1 byte to about 2^62. Small values, which are drawn most often, put it near 2^48.
data AnySize { doublings: Int, offset: Int } where -47 <= doublings <= 14, -1 <= offset <= 1

test "whatever their sizes, files are streamed unless one has over 2^48 bytes" (
  kind: Kind,
  drawn: [AnySize; 4],
)
    with Env = FakeEnv { trusts_arguments: true },
      Log = FakeLog.new(),
      Fs, Disk, FileInfo, FileControl = FakeDisk.new() {
  names = ["a", "b", "c", "d"].first_items(if kind is :division { 4 } else { 3 })
  sizes = drawn[..names.size].map(size => (1 << (48 + size.doublings)) + size.offset)
  Env.arguments = [kind.name]
  for name in names {
    Env.arguments.push(name)
    Fs.files[name] = []
  }

  // The files only say that they're this large, so a run that streams them finds them cut short.
  metadata = file_details.metadata_of(io.open("a"))
  for size in sizes {
    FileInfo.stat_of.answer_next(:ok(Metadata { ..metadata, size }))
  }

  expect main() == exit_trouble
  expect Console.print never called and Stdout.write_unbuffered never called
  if sizes.find_where(size => size > 1 << 48) is some(place) {
    expect Log.lines == ["limbcheck: \"{names[place]}\": it's too large"]
    expect Disk.read_at_yielding never called
  } else {
    expect Log.lines is [line] and line.ends_with("it has changed since it was read")
  }
}

test "whatever the disk does, a correct calculation isn't called wrong" with scenarios {
  with_tool(() => {
    expect check("product", [[200], [100], [0x20, 0x4e]]).exit_code == 0
    outcome = simulate(() => run_command("product a b c"))
    expect outcome.stdout == "" or outcome.stdout == passed("product", 95).stdout
  })
}

test "a file that changes during a run gets no verdict" with scenarios {
  set_time_limit(120s)
  (name, how) = (each("a", "b", "c", "d"), each(Change.all))
  changed: List<u8> = each([], [1], [1, 1])
  with_tool(() => {
    var outcomes = List<CommandResult>(), verdict_on_changed = CommandResult {}
    disturb_at_each_file_operation(
      "division a b c d",
      prepare: () => {
        io.remove("./{name}")
        expect check("division", [[100], [7], [14], [2]]) == passed("division", 95)
        scenarios.wait(1s)
      },
      disturb: _ => how.apply(name, changed),
      inspect: (outcome, was_disturbed) => {
        outcomes.push(outcome)
        if was_disturbed { verdict_on_changed = run_command("division a b c d") }
      },
    )

    // A change is only missed after the file's last look, and the run ends with those four looks.
    expect outcomes.count(outcome => outcome == passed("division", 95)) <= 4
    outcomes.dedup()
    expect outcomes == [
      verdict_on_changed,
      trouble("\"{name}\": it has changed since it was read"),
      passed("division", 95),
    ]
  })
}

test "each run draws new primes, so an error that hides from one run doesn't hide from the next"
    with Env = FakeEnv { arguments: ["sum", "zero", "zero", "c"], trusts_arguments: true },
      Stdout = FakeStdout.new(),
      Fs, Disk, FileInfo, FileControl = FakeDisk.new() {
  var error = Nat.from_u64(1)
  for value in prime_values {
    error = error.mul(Nat.from_u64(u64(value)))
    Random.below.answer_next((value - (1 << 61)) / 2)
  }

  Fs.files["zero"] = []
  Fs.files["c"] = bytes_of(error)
  expect main() == exit_passed
  expect main() == exit_wrong
}

test "a saved product replaces an older file, and passes" with scenarios {
  with_tool(() => {
    write_file("fixed", "left over from an earlier run, and longer")
    expect check("product --save fixed", ["        !!!!!!!!", [2], "@@@@@@@@BBBBBBCB"])
      == CommandResult {
        exit_code: 3,
        stdout: """
          WRONG: the product doesn't hold, but changing one word would repair it.
            file      c
            word      1 (bytes 8 to 15)
            found     0x4243424242424242
            proposed  0x4242424242424242 (1 bit differs)
            as bytes  42 42 42 42 42 42 42 42
            saved as  fixed
          The repair was found with 3 random primes, and then passed 3 fresh ones.
          This is a probabilistic check, not a proof. The chance that a wrong repair
          of this size would pass is less than 1 in 10^46.
          Caution: this assumes that the operands are sound. If one of them is damaged,
          the repair may spoil a correct product, so make it only in a copy.

          """,
      }

    expect run_command("product a b fixed") == passed("product", 93)
  })
}

test "a saved gmp sum is widened, and passes" with scenarios {
  with_tool(() => {
    write_file("a", "87654321CBA")
    write_file("b", "0x2020202020202020\n")
    write_file("c", concat([[0, 0, 0, 11], "ABGQRSTUVWX"]))
    expect run_command("sum --format raw,hex,gmp --save fixed a b c")
      == saved("fixed", repairable("sum", "sum", 46, [
        "file      c",
        "first     insert 5 zero bytes at byte 4, and set the count to 16",
        "word      1 (bytes 4 to 11)",
        "found     0x0000000000414247",
        "proposed  0x0000000000414243 (1 bit differs)",
        "as bytes  00 00 00 00 00 41 42 43",
      ]))

    expect run_command("sum --format raw,hex,gmp a b fixed") == passed("sum", 93)
  })
}

test "a saved hex remainder keeps its style, and passes" with scenarios {
  with_tool(() => {
    write_file("a", "aafd41fda97530ed27de25f73\n")
    write_file("b", "fedcba9876543210abcdef\n")
    write_file("q", "abc\n")
    write_file("r", "0XABC9E0123456789ABCDEF\r\n")
    expect run_command("division --format hex --save r2 a b q r")
      == saved("r2", repairable("division", "remainder", 46, [
        "file      r",
        "first     insert 11 zero digits at byte 2",
        "word      1 (bytes 2 to 17)",
        "found     0x00000000000abc9e",
        "proposed  0x00000000000abcde (1 bit differs)",
        "as digits 00000000000abcde",
      ]))

    expect read_file_bytes("r2") == "0X00000000000abcde0123456789ABCDEF\r\n".bytes
    expect run_command("division --format hex a b q r2") == passed("division", 91)
  })
}

test "a saved raw quotient is lengthened to the word, with zeros in the gap, and passes"
    with scenarios {
  with_tool(() => {
    write_file("a", concat(["CBB", List.filled(13, u8(0)), "b"]))
    write_file("b", [2])
    write_file("q", "!!!")
    write_file("r", [1])
    expect run_command("division --save fixed a b q r")
      == saved("fixed", repairable("division", "quotient", 46, [
        "file      q",
        "word      2 (bytes 16 to 23, which run past the end of the file)",
        "found     0x0000000000000000",
        "proposed  0x0000000000000031 (3 bits differ)",
        "as bytes  31 00 00 00 00 00 00 00",
      ]))

    expect read_file_bytes("fixed")
      == concat(["!!!", List.filled(13, u8(0)), "1", List.filled(7, u8(0))])
    expect run_command("division a b fixed r") == passed("division", 91)
  })
}

test "with no repair, --save does nothing, even if its file couldn't be saved" with scenarios {
  (sum, outcome) = each(
    ("QQQQQQQQRRRRRRRR", passed("sum", 91)),
    ("SQQQQQQQRRRRRRRS", wrong("sum", "no single word of the result explains the error")),
  )

  with_tool(() => {
    expect check("sum", ["1111111122222222", " ".repeat(16).bytes, sum.bytes]) == outcome
    write_file("older", "older")
    names = io.list_names(".")
    for name in ["fixed", "older", "c", "nowhere/fixed", "."] {
      expect run_command("sum --save {name} a b c") == outcome
      expect io.list_names(".") == names
      expect read_file_bytes("older") == "older".bytes and read_file_bytes("c") == sum.bytes
    }
  })
}

test "a repair that can't be saved gets no report, and the file is named, with the reason"
    with scenarios {
  with_tool(() => {
    write_file("a", "1111111122222222")
    write_file("b", " ".repeat(16))
    write_file("c", "SQQQQQQQRRRRRRRR")
    expect run_command("sum --save nowhere/fixed a b c")
      == trouble(`"nowhere/fixed" can't be saved: no such file or folder`)
    io.make_folders("folder")
    expect run_command("sum --save folder a b c")
      == trouble(`"folder" can't be saved: it's a folder`)
  })
}

test "a repair is never saved over a file that's being checked, by any name" with scenarios {
  (path, byte): (Path, u8) = each(("a", 100), ("b", 7), ("c", 15), ("d", 2))
  name = path.display()
  with_tool(() => {
    expect check("division", [[100], [7], [15], [2]]).exit_code == exit_repairable
    file_details.make_symlink(path, "link")
    for alias in [name, "./{name}", "link"] {
      expect run_command("division --save {alias} a b c d")
        == trouble("\"{alias}\" can't be saved: it's one of the files that are being checked")
      expect read_file_bytes(name) == [byte]
    }
  })
}

test "a repaired sum isn't saved over the damaged one" with scenarios {
  with_tool(() => {
    expect check("sum --save ./c", ["1111111122222222", " ".repeat(16).bytes, "SQQQQQQQRRRRRRRR"])
      == trouble(`"./c" can't be saved: it's one of the files that are being checked`)
    expect read_file_bytes("c") == "SQQQQQQQRRRRRRRR".bytes
  })
}

test "a kill, a power cut or a failing disk leaves the whole repair, or what was there"
    with scenarios {
  set_time_limit(120s)
  exists = each(false, true)

  // It takes more than one write to save this.
  number = noise(chunk_bytes + 8, 1)
  with_tool(() => {
    expect check("sum", [number, [], with_word(number, 5, 0)]).exit_code == exit_repairable
    if exists { write_file("fixed", "older") }
    check_all_or_nothing("sum --save fixed a b c")
  })
}

test "two runs that save to one file don't mix their numbers" with scenarios {
  with_tool(() => {
    expect check("sum", [[200], [100], [44]]).exit_code == exit_repairable
    check_concurrent("sum --save fixed a b c", "product --save fixed a b c")
  })
}

// `fixed` has to hold the repaired number if the run says so, and otherwise its old text.
fn expect_saved_or_older(outcome: CommandResult, repaired: [u8]) {
  expected: [u8] = if outcome.exit_code == exit_repairable { repaired } else { "older".bytes }
  expect read_file_bytes("fixed") == expected
}

test "a file that changes at any point in a run never spoils what's saved" with scenarios {
  set_time_limit(120s)
  (name, how) = (each("a", "c"), each(Change.all))
  changed: List<u8> = each([], words([9, 9]))
  with_tool(() => {
    var errors = Set<Text>()
    disturb_at_each_file_operation(
      "sum --save fixed a b c",
      prepare: () => {
        io.remove("./{name}")
        write_file("fixed", "older")
        expect check("sum", [words([1, 2]), words([1, 1]), words([7, 3])]).exit_code
          == exit_repairable
        scenarios.wait(1s)
      },
      disturb: _ => how.apply(name, changed),
      inspect: (outcome, was_disturbed) => {
        expect_saved_or_older(outcome, words([2, 3]))
        if was_disturbed { errors.add(outcome.stderr) }
      },
    )

    expect errors.has(
      trouble("\"fixed\" can't be saved: \"{name}\": it has changed since it was read").stderr
    )
  })
}

test "a checked file isn't altered, whenever the name to save becomes a link to it" with scenarios {
  with_tool(() => {
    expect check("sum", [[200], [100], [44]]).exit_code == exit_repairable
    disturb_at_each_file_operation(
      "sum --save fixed a b c",
      prepare: () => io.remove("fixed"),
      disturb: _ => {
        io.remove("fixed")
        file_details.make_symlink("c", "fixed")
      },
      inspect: (_, _) => { expect read_file_bytes("c") == [44] },
    )
  })
}

const hidden_name = ".fixed.bcd5c37fb60a29b9.saving~"

fn unfinished_save(name: Str) -> CommandResult {
  trouble(
    "\"fixed\" can't be saved: a checked file, \"{name}\", is an unfinished save, so rename it first"
  )
}

test "a result with an unfinished save's name is checked and kept, but not saved" with scenarios {
  with_tool(() => {
    write_file("a", "        !!!!!!!!")
    write_file("b", [2])
    write_file(hidden_name, "@@@@@@@@BBBBBBCB")
    outcome = run_command("product --save fixed a b {hidden_name}")
    expect read_file_bytes(hidden_name) == "@@@@@@@@BBBBBBCB".bytes
    expect outcome == unfinished_save(hidden_name) and read_file_bytes("fixed") is none
    expect run_command("product a b {hidden_name}") == repairable("product", "product", 46, [
      "file      {hidden_name}",
      "word      1 (bytes 8 to 15)",
      "found     0x4243424242424242",
      "proposed  0x4242424242424242 (1 bit differs)",
      "as bytes  42 42 42 42 42 42 42 42",
    ])
  })
}

test "an operand with an unfinished save's name is checked and kept too" with scenarios {
  with_tool(() => {
    write_file(hidden_name, "1111111122222222")
    write_file("b", " ".repeat(16))
    write_file("c", "SQQQQQQQRRRRRRRR")
    outcome = run_command("sum --save fixed {hidden_name} b c")
    expect read_file_bytes(hidden_name) == "1111111122222222".bytes
    expect outcome == unfinished_save(hidden_name) and read_file_bytes("fixed") is none
    expect run_command("sum {hidden_name} b c") == repairable("sum", "sum", 45, [
      "file      c",
      "word      0 (bytes 0 to 7)",
      "found     0x5151515151515153",
      "proposed  0x5151515151515151 (1 bit differs)",
      "as bytes  51 51 51 51 51 51 51 51",
    ])

    write_file("c", "QQQQQQQQRRRRRRRR")
    expect run_command("sum --save fixed {hidden_name} b c") == passed("sum", 91)
  })
}

// Every name that a save of `fixed` uses, as found by killing saves at each of their steps.
fn names_that_saves_use() -> List<Text> {
  expect check("sum", [[200], [100], [44]]).exit_code == exit_repairable
  var names = Set<Text>()
  disturb_at_each_file_operation(
    "sum --save fixed a b c",
    prepare: () => {},
    disturb: caller => sim.kill(caller),
    inspect: (_, _) => {
      for name in io.list_names(".") {
        if name is not "a" | "b" | "c" {
          names.add(name)
          io.remove("./{name}")
        }
      }
    },
  )

  names.keys()
}

test "a save leaves every checked file as it was, whatever its name and however it's reached"
    with scenarios {
  set_time_limit(120s)
  numbers: List<List<u8>> = [[100], [7], [15], [2]]
  with_tool(() => {
    names = names_that_saves_use()
    expect names.size > 1
    io.make_folders("folder")
    file_details.make_symlink("link", "link_to_link")
    for name in names {
      file_details.make_symlink(system.any_path(name), "link")
      for place, number in numbers {
        for route in [name, "folder/../{name}", "link", "link_to_link", "hard_link"] {
          expect check("division", numbers).exit_code == exit_repairable
          write_file(name, number)
          file_details.make_hard_link("./{name}", "hard_link")
          var checked: List<Text> = ["a", "b", "c", "d"]
          checked[place] = route
          _ = run_command("division --save fixed {checked.join(" ")}")
          for i, path in checked { expect io.read(system.any_path(path)) == numbers[i] }

          io.remove("hard_link")
          io.remove("./{name}")
        }
      }

      io.remove("link")
    }
  })
}

test "a byte that changes unseen during the copy is never saved" with scenarios {
  set_time_limit(120s)
  with_tool(() => {
    write_file("a", words([0, 0, 0]))
    write_file("b", [])
    var errors = Set<Text>()
    disturb_at_each_file_operation(
      "sum --save fixed a b c",
      prepare: () => {
        write_file("fixed", "older")
        write_unseen("c", words([1, 0, 0]))
      },
      disturb: _ => write_unseen("c", words([1, 0, 9])),
      inspect: (outcome, was_disturbed) => {
        expect_saved_or_older(outcome, words([0, 0, 0]))
        if was_disturbed { errors.add(outcome.stderr) }
      },
    )

    expect errors.has(
      trouble(`"fixed" can't be saved: "c": it has changed since it was read`).stderr
    )
  })
}

test "whichever byte changes unseen, and whenever, what's saved is the true number in its format" (
  kind: Kind,
  operands: [List<u8>; 2],
  part: Part,
  style: Style,
  damage: (Choice, u64),
  change: (u8, u8),
) with scenarios {
  set_time_limit(120s)
  numbers = calculate(kind, operands)
  place = place_of(part, kind)
  name = ["a", "b", "c", "d"][place]
  damaged = style.write(with_word(numbers[place], damage.0, damage.1))
  var changed = copy damaged
  changed[Int(change.0) % changed.size] = change.1
  formats = List.filled_by(numbers.size, i => if i == place { style.format.name } else { "raw" })
  arguments = "{kind.name} --format {formats.join(",")} --save fixed"
  with_tool(() => {
    disturb_at_each_file_operation(
      "{arguments} a b c{if numbers.size == 4 { " d" } else { "" }}",
      prepare: () => {
        write_file("fixed", "older")
        for i, number in numbers { write_unseen(["a", "b", "c", "d"][i], number) }
        write_unseen(name, damaged)
      },
      disturb: _ => write_unseen(name, changed),
      inspect: (outcome, _) => {
        fixed = read_file_bytes("fixed") else panic("it's never removed")
        if outcome.exit_code == exit_repairable {
          expect plain_read(style.format, fixed) is some(number)
            and bytes_of(value_of(number)) == numbers[place]
        } else {
          expect fixed == "older".bytes
        }
      },
    )
  })
}

test "a change is never saved unseen, even if the damaged file is also an operand" with scenarios {
  with_tool(() => {
    write_file("b", [5])
    var numbers_saved = List<List<u8>>()
    disturb_at_each_file_operation(
      "sum --save fixed a b a",
      prepare: () => {
        io.remove("fixed")
        write_unseen("a", words([1, 2]))
      },
      disturb: _ => write_unseen("a", words([1, 9])),
      inspect: (_, _) => numbers_saved.push(read_file_bytes("fixed") else []),
    )

    // Nothing is saved if the change comes after the file is streamed, and before it's copied.
    numbers_saved.dedup()
    expect numbers_saved == [words([6, 9]), [], words([6, 2])]
  })
}
