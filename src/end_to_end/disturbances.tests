// Runs during which the disk fails, the power is cut, another run saves, or a file changes.
import file_details
import io
import server/scenarios {
  CommandResult, check_all_or_nothing, check_concurrent, read_file_bytes, run_command, write_file,
}
import ../calculation { Kind, Part }
import ../main { with_tool }
import ../samples { bytes_of, noise, plain_read, value_of, with_word, words }
import ../streaming/spans { chunk_bytes }
import ./expected { exit_repairable, passed, trouble }
import ./helpers { Choice, Style, calculate, check, disturb_at_each_file_operation, place_of }

// The ways in which a name can come to hold other bytes.
type Change = overwritten | backdated | renamed_over | made_again | linked_elsewhere

fn Change.apply(self, name: Str, bytes: [u8]) {
  path: Path = "./{name}"
  match self {
    :overwritten => write_file(name, bytes)
    :backdated => {
      before = file_details.metadata_of(io.open(path))
      write_file(name, bytes)
      file_details.set_times(path, before.modified, before.accessed)
    }
    :renamed_over => io.save(path, bytes)
    :made_again => {
      io.remove(path)
      io.save_new(path, bytes)
    }
    :linked_elsewhere => {
      write_file("other", bytes)
      io.remove(path)
      file_details.make_symlink("other", path)
    }
  }
}

// Changes a file's bytes and not its times, as a write through a memory mapping may.
fn write_unseen(name: Str, bytes: [u8]) {
  scenarios.main_host().edit_disk(disk => { disk.files[name] = bytes })
}

// `fixed` has to hold the repaired number if the run says so, and otherwise its old text.
fn expect_saved_or_older(outcome: CommandResult, repaired: [u8]) {
  expected: [u8] = if outcome.exit_code == exit_repairable { repaired } else { "older".bytes }
  expect read_file_bytes("fixed") == expected
}

test "whatever the disk does, a correct calculation isn't called wrong" with scenarios {
  with_tool(() => {
    expect check("product", [[200], [100], [0x20, 0x4e]]).exit_code == 0
    outcome = simulate(() => run_command("product a b c"))
    expect outcome.stdout == "" or outcome.stdout == passed("product", 95).stdout
  })
}

test "a kill, a power cut or a failing disk leaves the whole repair, or what was there"
    with scenarios {
  set_time_limit(120s)
  exists = each(false, true)

  // It takes more than one write to save this.
  number = noise(chunk_bytes + 8, 1)
  with_tool(() => {
    expect check("sum", [number, [], with_word(number, 5, 0)]).exit_code == exit_repairable
    if exists { write_file("fixed", "older") }
    check_all_or_nothing("sum --save fixed a b c")
  })
}

test "two runs that save to one file don't mix their numbers" with scenarios {
  with_tool(() => {
    expect check("sum", [[200], [100], [44]]).exit_code == exit_repairable
    check_concurrent("sum --save fixed a b c", "product --save fixed a b c")
  })
}

test "a file that changes during a run gets no verdict" with scenarios {
  set_time_limit(120s)
  (name, how) = (each("a", "b", "c", "d"), each(Change.all))
  changed: List<u8> = each([], [1], [1, 1])
  with_tool(() => {
    var outcomes = List<CommandResult>(), verdict_on_changed = CommandResult {}
    disturb_at_each_file_operation(
      "division a b c d",
      prepare: () => {
        io.remove("./{name}")
        expect check("division", [[100], [7], [14], [2]]) == passed("division", 95)
        scenarios.wait(1s)
      },
      disturb: _ => how.apply(name, changed),
      inspect: (outcome, was_disturbed) => {
        outcomes.push(outcome)
        if was_disturbed { verdict_on_changed = run_command("division a b c d") }
      },
    )

    // A change is only missed after the file's last look, and the run ends with those four looks.
    expect outcomes.count(outcome => outcome == passed("division", 95)) <= 4
    outcomes.dedup()
    expect outcomes == [
      verdict_on_changed,
      trouble("\"{name}\": it has changed since it was read"),
      passed("division", 95),
    ]
  })
}

test "a file that changes at any point in a run never spoils what's saved" with scenarios {
  set_time_limit(120s)
  (name, how) = (each("a", "c"), each(Change.all))
  changed: List<u8> = each([], words([9, 9]))
  with_tool(() => {
    var errors = Set<Text>()
    disturb_at_each_file_operation(
      "sum --save fixed a b c",
      prepare: () => {
        io.remove("./{name}")
        write_file("fixed", "older")
        expect check("sum", [words([1, 2]), words([1, 1]), words([7, 3])]).exit_code
          == exit_repairable
        scenarios.wait(1s)
      },
      disturb: _ => how.apply(name, changed),
      inspect: (outcome, was_disturbed) => {
        expect_saved_or_older(outcome, words([2, 3]))
        if was_disturbed { errors.add(outcome.stderr) }
      },
    )

    expect errors.has(
      trouble("\"fixed\" can't be saved: \"{name}\": it has changed since it was read").stderr
    )
  })
}

test "a byte that changes unseen during the copy is never saved" with scenarios {
  set_time_limit(120s)
  with_tool(() => {
    write_file("a", words([0, 0, 0]))
    write_file("b", [])
    var errors = Set<Text>()
    disturb_at_each_file_operation(
      "sum --save fixed a b c",
      prepare: () => {
        write_file("fixed", "older")
        write_unseen("c", words([1, 0, 0]))
      },
      disturb: _ => write_unseen("c", words([1, 0, 9])),
      inspect: (outcome, was_disturbed) => {
        expect_saved_or_older(outcome, words([0, 0, 0]))
        if was_disturbed { errors.add(outcome.stderr) }
      },
    )

    expect errors.has(
      trouble(`"fixed" can't be saved: "c": it has changed since it was read`).stderr
    )
  })
}

test "whichever byte changes unseen, and whenever, what's saved is the true number in its format" (
  kind: Kind,
  operands: [List<u8>; 2],
  part: Part,
  style: Style,
  damage: (Choice, u64),
  change: (u8, u8),
) with scenarios {
  set_time_limit(120s)
  numbers = calculate(kind, operands)
  place = place_of(part, kind)
  name = ["a", "b", "c", "d"][place]
  damaged = style.write(with_word(numbers[place], damage.0, damage.1))
  var changed = copy damaged
  changed[Int(change.0) % changed.size] = change.1
  formats = List.filled_by(numbers.size, i => if i == place { style.format.name } else { "raw" })
  arguments = "{kind.name} --format {formats.join(",")} --save fixed"
  with_tool(() => {
    disturb_at_each_file_operation(
      "{arguments} a b c{if numbers.size == 4 { " d" } else { "" }}",
      prepare: () => {
        write_file("fixed", "older")
        for i, number in numbers { write_unseen(["a", "b", "c", "d"][i], number) }
        write_unseen(name, damaged)
      },
      disturb: _ => write_unseen(name, changed),
      inspect: (outcome, _) => {
        fixed = read_file_bytes("fixed") else panic("it's never removed")
        if outcome.exit_code == exit_repairable {
          expect plain_read(style.format, fixed) is some(number)
            and bytes_of(value_of(number)) == numbers[place]
        } else {
          expect fixed == "older".bytes
        }
      },
    )
  })
}

test "a change is never saved unseen, even if the damaged file is also an operand" with scenarios {
  with_tool(() => {
    write_file("b", [5])
    var numbers_saved = List<List<u8>>()
    disturb_at_each_file_operation(
      "sum --save fixed a b a",
      prepare: () => {
        io.remove("fixed")
        write_unseen("a", words([1, 2]))
      },
      disturb: _ => write_unseen("a", words([1, 9])),
      inspect: (_, _) => numbers_saved.push(read_file_bytes("fixed") else []),
    )

    // Nothing is saved if the change comes after the file is streamed, and before it's copied.
    numbers_saved.dedup()
    expect numbers_saved == [words([6, 9]), [], words([6, 2])]
  })
}
