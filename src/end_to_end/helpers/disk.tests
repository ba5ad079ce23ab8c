// Looks at the simulated disk, fills it and harms its files.
import io
import system { At, FsError }
import server/scenarios { main_host, read_file, read_file_bytes, remove_file, write_file }

// The name and the contents of each file in a store.
pub fn files_in(folder: Str) -> List<(Text, List<u8>)> {
  main_host().run_function(() => io.list_names("./{folder}")).map(name => {
    (copy name, read_file_bytes("{folder}/{name}") else panic("{name} was just listed"))
  })
}

pub fn bytes_in(folder: Str) -> Int { files_in(folder).sum(((_, contents)) => contents.size) }

pub fn copy_store(from: Str, to: Str) {
  for (name, contents) in files_in(from) { write_file("{to}/{name}", contents) }
}

pub fn free_bytes() -> Int {
  var free = 0
  main_host().edit_disk(disk => free = disk.free_bytes)
  free
}

pub fn set_free_bytes(free: Int) { main_host().edit_disk(disk => disk.free_bytes = free) }

pub type Damage = flipped_bit | cut_short | missing | unreadable

pub fn damage(path: Str, how: Damage = :flipped_bit) {
  var contents = read_file_bytes(path) else panic("there's no {path}")
  match how {
    :flipped_bit => contents[contents.size / 2] ^= 1
    :cut_short => contents.truncate(contents.size / 2)
    :missing => return remove_file(path)
    :unreadable => return set_fault(path, :other)
  }

  write_file(path, contents)
}

// A memory card with bad spots, which the fake disk can't have. A file "bad/PATH" says why reading
// or removing PATH fails, and how many more times.
pub data BadCard {}

pub BadCard is Fs {
  forward begin, write, list, list_with_stat, stat_path, prefetch, mkdir, mkdir_above, rename

  fn read(self, at: At, max_bytes: Int) -> Fs.read {
    if next_fault(at) is some(reason) { return :failed(reason) }
    Fs.read(at, max_bytes)
  }

  fn remove(self, at: At) -> Fs.remove {
    if next_fault(at) is some(reason) { return :failed(reason) }
    Fs.remove(at)
  }
}

// It doesn't use `write_file`, whose log line would land in a running command's output.
pub fn set_fault(path: Str, reason: FsError, times: Int = Int.max_value()) {
  main_host().edit_disk(disk => disk.write_file("bad/{path}", "{reason.name} {times}"))
}

fn next_fault(at: At) -> FsError? {
  :path(path) = at else return none
  note = try read_file("bad/{path.display()}")
  (name, times) = note.cut(' ')
  (reason, times_left) = (try FsError.from_name(name), try (try times).to_int())
  if times_left == 0 { return none }
  set_fault(path.display(), reason, times_left - 1)
  reason
}
