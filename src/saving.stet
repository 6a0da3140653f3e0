// Saves a copy of a damaged file with its repair made. Nothing else in the program writes a file.
part proofs/saving

import file_changes { Writer }
import file_details
import file_trees
import io
import ./audit { Audit, Fingerprint }
import ./input { Input, is_checked }
import ./layout { Format, Layout, Patch, max_count }
import ./numbers { is_run_of }
import ./streaming/spans { chunk_bytes }
import ./verdict { Repair }

pub type Unsaved { name: Text, obstacle: Obstacle }
type Obstacle = is_an_input | unfinished_save(input_name: Text) | outgrows_gmp | failed(io.Error)

Unsaved is Shown {
  fn text(self) -> LogLine {
    match @obstacle {
      :is_an_input => "{@name} can't be saved: it's one of the files that are being checked"
      :unfinished_save(input_name) => "{@name} can't be saved: a checked file, {input_name}, is an unfinished save, so rename it first"
      :outgrows_gmp => "{@name} can't be saved: the repaired number is too large for gmp"
      :failed(error) if error.path == @name => "{@name} can't be saved: {error.reason}"
      :failed(error) => "{@name} can't be saved: {error}"
    }
  }
}

// Saves all of the repaired number, or none of it. `damaged` is one of the inputs.
pub fn save(path: Path, inputs: [Input], damaged: Input, repair: Repair, repaired: Fingerprint) {
  // It writes only by one atomic save, to a name that was found to lead to none of the inputs.
  claim never uses files except [files.read, file_changes.save_by_writer, Writer.add]
  claim file_changes.save_by_writer.calls.size <= 1
  claim before file_changes.save_by_writer(saved, _, _) {
    saved == path and every input in inputs { is_apart(path, input) }
  }

  // What it writes is the damaged file with the report's changes.
  claim before write(_, copied, changes, _) {
    identical(copied, damaged)
      and changes.patch == damaged.layout.patch(repair.position)
      and changes.make(repair, damaged.layout)
  }

  claim never uses Writer.add except [write]
  claim if succeeds {
    file_changes.save_by_writer returned _ and write_and_check returned _
  }

  claim never uses Input.read_file except [write_and_check]

  {
    refuse_inputs(path, inputs)
    for input in inputs { refuse_unfinished_save(input) }
    changes = Changes.of(damaged.layout, repair)
    file_changes.save_by_writer(
      path,
      f: (edit out) => write_and_check(edit out, path, inputs, damaged, changes, repaired),
    )
  } catch e {
    obstacle: Obstacle = match e {
      Obstacle(found) => found
      io.Error(error) => :failed(error)
    }

    fail Unsaved { name: path.display(), obstacle }
  }
}

spec fn is_apart(path: Path, input: Input) -> Bool {
  any io.is_same_file(first, second) returned same {
    first == path and second == input.path and not same
  }
}

fn refuse_inputs(path: Path, inputs: [Input]) {
  for input in inputs {
    if io.is_same_file(path, input.path) { fail Obstacle.is_an_input }
  }
}

// A save begins by removing the hidden file that an interrupted one left, which it knows by name.
fn refuse_unfinished_save(input: Input) {
  // A file with no name, such as one that's only in memory, has no real path.
  if file_details.metadata(input.path, follow: true)?.links == 0 { return }
  real_path = io.real_path(input.path)
  name = real_path.cut_last('/').1 else real_path
  if file_trees.is_unfinished(name) { fail Obstacle.unfinished_save(name) }
}

// What a report says to do to a file. `count` is empty unless the file has one.
data Changes { patch: Patch, count: List<u8>, word: List<u8> }

fn Changes.of(layout: Layout, repair: Repair) -> Changes {
  claim if succeeds {
    result.patch == layout.patch(repair.position) and result.make(repair, layout)
  }

  patch = layout.patch(repair.position)
  word = layout.format.spell(repair.proposed)
  count = patch.count else return Changes { patch, count: [], word }
  if count > max_count { fail Obstacle.outgrows_gmp }
  Changes { patch, count: u32(count).be_bytes(), word }
}

// The copy is a second read, so the inputs have to be checked again before it takes its name. So
// does the copy itself, since a file's bytes can change while its size and times don't.
fn write_and_check(
  edit out: Writer,
  path: Path,
  inputs: [Input],
  damaged: Input,
  changes: Changes,
  repaired: Fingerprint,
) {
  claim if succeeds {
    every input in inputs { is_checked(input) }
  }

  claim if succeeds { write.calls.size == 1 and write returned _ }
  claim before Input.read_file(_, _, _) { Input.check_unchanged never called }

  end = max(damaged.layout.end + changes.patch.zeros, changes.patch.end)
  var audit = Audit(Layout { ..damaged.layout, end }, repaired)
  write(edit out, damaged, changes, edit audit)
  for input in inputs { input.check_unchanged() }
  if not audit.passes() { fail io.error(damaged.path, :changed) }
  refuse_inputs(path, inputs)  // It may have become a link to one as the save began.
}

fn write(edit out: Writer, damaged: Input, changes: Changes, edit audit: Audit) {
  // The chunks that it adds are the whole of the file that's made by hand, in order.
  claim before Writer.add(_, chunk) {
    every file: List<u8> {
      if has_bytes(damaged, file) and changes.fit(damaged.layout) {
        is_chunk_of(chunk, by_hand(damaged.layout, file, changes), Writer.add.calls.size)
      }
    }
  }

  claim every file: List<u8> {
    if succeeds and has_bytes(damaged, file) and changes.fit(damaged.layout) {
      Writer.add.calls.size == by_hand(damaged.layout, file, changes).size.ceil_div(chunk_bytes)
    }
  }

  size = max(damaged.file_size() + changes.patch.zeros, changes.patch.end)
  var buffer = List.filled(min(size, chunk_bytes), u8(0))
  for offset in 0..size by chunk_bytes {
    invariant offset == Writer.add.calls.size * chunk_bytes

    edit chunk = buffer[..min(size - offset, chunk_bytes)]
    read_repaired(damaged, changes, offset, edit chunk)
    audit.add(chunk)
    out.add(chunk)
  }
}

// Fills the chunk with the repaired file's bytes from this offset on.
fn read_repaired(damaged: Input, changes: Changes, offset: Size, edit chunk: [u8]) {
  claim every file: List<u8> {
    if succeeds
        and has_bytes(damaged, file)
        and changes.fit(damaged.layout)
        and offset + chunk.size <= by_hand(damaged.layout, file, changes).size {
      is_run_of(chunk, by_hand(damaged.layout, file, changes), offset)
    }
  }

  read_widened(damaged, changes.patch.zeros, offset, edit chunk)
  overwrite(edit chunk, -offset, changes.count)
  overwrite(edit chunk, changes.patch.start - offset, changes.word)
}

// Reads the file as if it had these zeros at the start of its number, and more past its end.
fn read_widened(damaged: Input, zeros: Size, offset: Size, edit chunk: [u8]) {
  claim every file: List<u8> {
    if succeeds and has_bytes(damaged, file) {
      every i in 0..chunk.size {
        chunk[i]
          == (widened(damaged.layout, file, zeros).get(offset + i)
            else zero_of(damaged.layout.format))
      }
    }
  }

  gap_start = (damaged.layout.start - offset).clamp(0, chunk.size)
  gap_end = (damaged.layout.start + zeros - offset).clamp(0, chunk.size)
  end = (damaged.file_size() + zeros - offset).clamp(0, chunk.size)
  chunk.fill(if damaged.layout.format is :hex { '0' } else { 0 })
  if gap_start > 0 { damaged.read_file(offset, edit chunk[..gap_start]) }
  if end > gap_end {
    damaged.read_file(offset + gap_end - zeros, edit chunk[gap_end..end])
  }
}

// Writes the bytes from index `at` on, apart from any that fall outside the chunk.
fn overwrite(edit chunk: [u8], at: Int, bytes: [u8]) {
  claim every k in 0..chunk.size {
    chunk[k] == if at <= k < at + bytes.size { bytes[k - at] } else { (old chunk)[k] }
  }

  for i, byte in bytes {
    if 0 <= at + i < chunk.size { chunk[at + i] = byte }
  }
}
