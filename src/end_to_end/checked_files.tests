// A save never alters or removes a file that's being checked.
import file_details
import io
import sim
import system
import server/scenarios { CommandResult, read_file_bytes, run_command, write_file }
import ../main { with_tool }
import ./expected { exit_repairable, passed, repairable, trouble }
import ./helpers { check, disturb_at_each_file_operation }

const hidden_name = ".fixed.bcd5c37fb60a29b9.saving~"

fn unfinished_save(name: Str) -> CommandResult {
  trouble(
    "\"fixed\" can't be saved: a checked file, \"{name}\", is an unfinished save, so rename it first"
  )
}

// Every name that a save of `fixed` uses, as found by killing saves at each of their steps.
fn names_that_saves_use() -> List<Text> {
  expect check("sum", [[200], [100], [44]]).exit_code == exit_repairable
  var names = Set<Text>()
  disturb_at_each_file_operation(
    "sum --save fixed a b c",
    prepare: () => {},
    disturb: caller => sim.kill(caller),
    inspect: (_, _) => {
      for name in io.list_names(".") {
        if name is not "a" | "b" | "c" {
          names.add(name)
          io.remove("./{name}")
        }
      }
    },
  )

  names.keys()
}

test "a repaired sum isn't saved over the damaged one" with scenarios {
  with_tool(() => {
    expect check("sum --save ./c", ["1111111122222222", " ".repeat(16).bytes, "SQQQQQQQRRRRRRRR"])
      == trouble(`"./c" can't be saved: it's one of the files that are being checked`)
    expect read_file_bytes("c") == "SQQQQQQQRRRRRRRR".bytes
  })
}

test "a repair is never saved over a file that's being checked, by any name" with scenarios {
  (path, byte): (Path, u8) = each(("a", 100), ("b", 7), ("c", 15), ("d", 2))
  name = path.display()
  with_tool(() => {
    expect check("division", [[100], [7], [15], [2]]).exit_code == exit_repairable
    file_details.make_symlink(path, "link")
    for alias in [name, "./{name}", "link"] {
      expect run_command("division --save {alias} a b c d")
        == trouble("\"{alias}\" can't be saved: it's one of the files that are being checked")
      expect read_file_bytes(name) == [byte]
    }
  })
}

test "a checked file isn't altered, whenever the name to save becomes a link to it" with scenarios {
  with_tool(() => {
    expect check("sum", [[200], [100], [44]]).exit_code == exit_repairable
    disturb_at_each_file_operation(
      "sum --save fixed a b c",
      prepare: () => io.remove("fixed"),
      disturb: _ => {
        io.remove("fixed")
        file_details.make_symlink("c", "fixed")
      },
      inspect: (_, _) => { expect read_file_bytes("c") == [44] },
    )
  })
}

test "a result with an unfinished save's name is checked and kept, but not saved" with scenarios {
  with_tool(() => {
    write_file("a", "        !!!!!!!!")
    write_file("b", [2])
    write_file(hidden_name, "@@@@@@@@BBBBBBCB")
    outcome = run_command("product --save fixed a b {hidden_name}")
    expect read_file_bytes(hidden_name) == "@@@@@@@@BBBBBBCB".bytes
    expect outcome == unfinished_save(hidden_name) and read_file_bytes("fixed") is none
    expect run_command("product a b {hidden_name}") == repairable("product", "product", 46, [
      "file      {hidden_name}",
      "word      1 (bytes 8 to 15)",
      "found     0x4243424242424242",
      "proposed  0x4242424242424242 (1 bit differs)",
      "as bytes  42 42 42 42 42 42 42 42",
    ])
  })
}

test "an operand with an unfinished save's name is checked and kept too" with scenarios {
  with_tool(() => {
    write_file(hidden_name, "1111111122222222")
    write_file("b", " ".repeat(16))
    write_file("c", "SQQQQQQQRRRRRRRR")
    outcome = run_command("sum --save fixed {hidden_name} b c")
    expect read_file_bytes(hidden_name) == "1111111122222222".bytes
    expect outcome == unfinished_save(hidden_name) and read_file_bytes("fixed") is none
    expect run_command("sum {hidden_name} b c") == repairable("sum", "sum", 45, [
      "file      c",
      "word      0 (bytes 0 to 7)",
      "found     0x5151515151515153",
      "proposed  0x5151515151515151 (1 bit differs)",
      "as bytes  51 51 51 51 51 51 51 51",
    ])

    write_file("c", "QQQQQQQQRRRRRRRR")
    expect run_command("sum --save fixed {hidden_name} b c") == passed("sum", 91)
  })
}

test "a save leaves every checked file as it was, whatever its name and however it's reached"
    with scenarios {
  set_time_limit(120s)
  numbers: List<List<u8>> = [[100], [7], [15], [2]]
  with_tool(() => {
    names = names_that_saves_use()
    expect names.size > 1
    io.make_folders("folder")
    file_details.make_symlink("link", "link_to_link")
    for name in names {
      file_details.make_symlink(system.any_path(name), "link")
      for place, number in numbers {
        for route in [name, "folder/../{name}", "link", "link_to_link", "hard_link"] {
          expect check("division", numbers).exit_code == exit_repairable
          write_file(name, number)
          file_details.make_hard_link("./{name}", "hard_link")
          var checked: List<Text> = ["a", "b", "c", "d"]
          checked[place] = route
          _ = run_command("division --save fixed {checked.join(" ")}")
          for i, path in checked { expect io.read(system.any_path(path)) == numbers[i] }

          io.remove("hard_link")
          io.remove("./{name}")
        }
      }

      io.remove("link")
    }
  })
}
