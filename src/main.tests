// These tests call main on fake ports. Those that run it as a user would are in end_to_end/.
import big { Nat }
import file_details
import io
import system { FakeDisk, FakeEnv, FakeLog, FakeStdout }
import unix { Metadata }
import server/scenarios
import ./samples { bytes_of, prime_values }

// Sets up a simulated machine, on which `run_command` runs the real main.
pub fn with_tool(scene: fn()) { scenarios.run(main, autostart: false, scene) }

// A size from 1 byte to about 2^62. Small values, which are drawn most often, put it near 2^48.
data AnySize { doublings: Int, offset: Int } where -47 <= doublings <= 14, -1 <= offset <= 1

test "whatever their sizes, files are streamed unless one has over 2^48 bytes" (
  kind: Kind,
  drawn: [AnySize; 4],
)
    with Env = FakeEnv { trusts_arguments: true },
      Log = FakeLog.new(),
      Fs, Disk, FileInfo, FileControl = FakeDisk.new() {
  names = ["a", "b", "c", "d"].first_items(if kind is :division { 4 } else { 3 })
  sizes = drawn[..names.size].map(size => (1 << (48 + size.doublings)) + size.offset)
  Env.arguments = [kind.name]
  for name in names {
    Env.arguments.push(name)
    Fs.files[name] = []
  }

  // The files only say that they're this large, so a run that streams them finds them cut short.
  metadata = file_details.metadata_of(io.open("a"))
  for size in sizes {
    FileInfo.stat_of.answer_next(:ok(Metadata { ..metadata, size }))
  }

  expect main() == exit_trouble
  expect Console.print never called and Stdout.write_unbuffered never called
  if sizes.find_where(size => size > 1 << 48) is some(place) {
    expect Log.lines == ["limbcheck: \"{names[place]}\": it's too large"]
    expect Disk.read_at_yielding never called
  } else {
    expect Log.lines is [line] and line.ends_with("it has changed since it was read")
  }
}

test "each run draws new primes, so an error that hides from one run doesn't hide from the next"
    with Env = FakeEnv { arguments: ["sum", "zero", "zero", "c"], trusts_arguments: true },
      Stdout = FakeStdout.new(),
      Fs, Disk, FileInfo, FileControl = FakeDisk.new() {
  var error = Nat.from_u64(1)
  for value in prime_values {
    error = error.mul(Nat.from_u64(u64(value)))
    Random.below.answer_next((value - (1 << 61)) / 2)
  }

  Fs.files["zero"] = []
  Fs.files["c"] = bytes_of(error)
  expect main() == exit_passed
  expect main() == exit_wrong
}
