// The one file in a store that says which segments count. Replacing it is what commits a change,
// so a segment that it doesn't name is only litter.
import crc
import file_changes
import file_trees
import io
import ./segments { Segment }

// A catalog's file is named for its store's role.
pub type Role = master | replica

pub type Problem =
  | not_a_store(folder: Text, Role)
  | not_empty(folder: Text)
  | damaged(path: Text)
  | unknown_format(path: Text)

pub fn create(folder: Path, role: Role, contents: [u8]) {
  io.make_folders(folder)
  check_empty(folder)  // It may be a store that this very command has locked.
  _lock = io.lock("{folder}/")
  check_empty(folder)
  save(folder, role, contents)
}

fn check_empty(folder: Path) {
  if io.list_names(folder).any(name => not file_trees.is_unfinished(name)) {
    fail Problem.not_empty("{folder}")
  }
}

pub fn lock(folder: Path, role: Role, is_shared: Bool) -> io.Lock {
  if not io.exists("{folder}/{role.name}") { fail Problem.not_a_store("{folder}", role) }
  io.lock("{folder}/", shared: is_shared)
}

pub fn load<T: Owned>(folder: Path, role: Role, decode: fn([u8]) -> T?) -> T {
  path: Path = "{folder}/{role.name}"
  saved = io.read(path)
  if saved.size < 4 or saved.le32(0) != crc.crc32c(0, saved[4..]) { fail Problem.damaged("{path}") }
  decode(saved[4..]) else fail Problem.unknown_format("{path}")
}

pub fn commit(folder: Path, role: Role, contents: [u8], in_use: [Segment]) {
  // Until the new catalog is durable, a power cut could bring back the one that needs the old
  // files.
  claim before io.remove(_, _) { save returned _ }
  claim if succeeds {
    any save(to, as_role, saved) returned _ {
      to == folder and as_role == role and saved == contents
    }
  }

  claim before remove_segment(_, name) { is_unused_name(name, in_use) }
  claim never uses files except [files.read, save, remove_segment, file_changes.remove_temps]

  save(folder, role, contents)
  remove_unused(folder, in_use)
}

// Removes the files that a commit would, for a disk that has no room for that commit. The catalog
// may still name them, so it's only for rows that the store can do without.
pub fn make_room(folder: Path, in_use: [Segment]) {
  claim before remove_segment(_, name) { is_unused_name(name, in_use) }

  io.sync(folder)  // A command that was killed may not have made its catalog durable.
  remove_unused(folder, in_use)
}

spec fn is_unused_name(name: Str, in_use: [Segment]) -> Bool {
  segments.number_in(name) is some(number) and every segment in in_use { segment.number != number }
}

fn remove_unused(folder: Path, in_use: [Segment]) {
  numbers = Set.of(in_use.map(segment => segment.number))
  sweep(folder, number => not numbers.has(number))
}

// Removes the segments of a change that failed before its commit, which may have filled the disk.
// No catalog has ever named a number from `first_new` on.
pub fn abandon(folder: Path, first_new: Int) {
  claim before remove_segment(_, name) {
    segments.number_in(name) is some(number) and number >= first_new
  }

  sweep(folder, number => number >= first_new)
}

// The same for a change that may have got as far as its commit. A commit that fails may still have
// replaced the catalog, so `load_next_segment` has to ask the disk. If it can't, the files stay.
pub fn abandon_unless_committed<E>(
  folder: Path,
  first_new: Int,
  load_next_segment: fn() -> Int fails E,
) {
  next_segment = load_next_segment() catch _ { return }
  if next_segment <= first_new { abandon(folder, first_new) }
}

fn save(folder: Path, role: Role, contents: [u8]) {
  claim before io.save(_, _, durable) { durable }
  claim if succeeds { io.save returned _ }

  io.save("{folder}/{role.name}", concat([crc.crc32c(0, contents).le_bytes(), contents]))
}

// A failure here harms no data, and the next commit tries again.
fn sweep(folder: Path, is_unused: fn(Int) -> Bool) {
  {
    for name in io.list_names(folder) {
      if segments.number_in(name) is some(number) and is_unused(number) {
        remove_segment(folder, name)
      }
    }

    _ = file_changes.remove_temps(folder)
  } catch e {
    warn_of_litter(e)
  }
}

// It doesn't fail, so that one bad file can't keep the others from ever being removed.
fn remove_segment(folder: Path, name: Str) {
  io.remove("{folder}/{name}", durable: false) catch e { warn_of_litter(e) }
}

fn warn_of_litter(e: io.Error) { Log.line("remainder: some unused files are left: {e}") }
