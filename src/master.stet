// The master store, which has the whole table.
import bytes { Bytes }
import io
import uuid
import ./catalog
import ./region { Region, Row, times_in }
import ./schema { Schema, key_column }
import ./segments { Files, RowLimit, Segment, are_in_bounds, folder_has, times_stored }

data MasterCatalog {
  id: uuid.Uuid,
  layout: Schema,
  segments: List<Segment> = [],
  next_segment: Int = 1,
  change_count: Int = 0,
}

MasterCatalog is Bytes { is_saved = true }

// It stays locked for as long as this value lasts.
pub type Master { folder: Path, saved: MasterCatalog, lock: io.Lock }

pub fn create(folder: Path, layout: Schema) {
  saved = MasterCatalog { id: uuid.v4(Random.bytes(16)), layout }
  catalog.create(folder, :master, bytes.encode(saved))
}

pub fn open_to_read(folder: Path) -> Master { open(folder, is_shared: true) }

// The files of a change that wasn't committed may have filled the disk. So it removes those of one
// that was killed, and its own if it fails.
pub fn change<T: Owned, E>(folder: Path, apply: fn(edit Master) -> T fails E) -> T {
  var store = open(folder, is_shared: false)
  first_new = store.saved.next_segment
  catalog.abandon(folder, first_new)
  apply(edit store) catch e {
    catalog.abandon_unless_committed(folder, first_new, () => load(folder).next_segment)
    fail e
  }
}

fn open(folder: Path, is_shared: Bool) -> Master {
  lock = catalog.lock(folder, :master, is_shared)
  Master { folder, saved: load(folder), lock }
}

fn load(folder: Path) -> MasterCatalog {
  catalog.load(folder, :master, contents => bytes.try_decode<MasterCatalog>(contents))
}

pub fn Master.id(self) -> uuid.Uuid { @saved.id }

// How many puts and deletes have succeeded. Of two copies, the one with fewer is the older.
pub fn Master.change_count(self) -> Int { @saved.change_count }

pub fn Master.layout(self) -> Schema { @saved.layout }

// Returns the rows in the order of their keys.
pub fn Master.select(self, request: Region) -> List<Row> {
  claim every files: Files {
    if succeeds and @has_files(files) {
      every row: Row {
        result.count_of(row)
          == if request.has(row) { times_stored(@saved.segments, files, row) } else { 0 }
      }
    }
  }

  var rows = segments.select(@folder, @saved.segments, request)
  schema.sort_by_key(edit rows)
  rows
}

pub fn Master.segments(self) -> read List<Segment> { @saved.segments }

// Whether these are the rows in the master's files.
pub spec fn Master.has_files(self, files: Files) -> Bool {
  folder_has(@folder, files) and are_in_bounds(@saved.segments, files)
}

// Returns one segment's rows in these regions. It's read once at most, however many regions there
// are, since the master may be at the end of a slow link.
pub fn Master.rows_in(self, segment: Segment, regions: [Region]) -> List<Row> {
  claim every files: Files {
    if succeeds and @has_files(files) and @saved.segments.has(segment) {
      every row: Row {
        result.count_of(row)
          == if times_in(regions, row) > 0 { segment.rows(files).count_of(row) } else { 0 }
      }
    }
  }

  claim every files: Files {
    if succeeds and @has_files(files) and @saved.segments.has(segment) {
      result.size == segment.rows(files).count(row => times_in(regions, row) > 0)
    }
  }

  nearby = regions.filter(piece => piece.overlaps(segment.bounds))
  prove every row: Row {
    if segment.bounds.has(row) { (times_in(regions, row) > 0) == (times_in(nearby, row) > 0) }
  }

  prove every files: Files {
    if @has_files(files) and @saved.segments.has(segment) {
      every row: Row {
        segment.bounds.has(row) or segment.rows(files).count_of(row) == 0
      }
    }
  } by {
    none_outside(segment.rows(files), segment.bounds)
  }

  if nearby.is_empty() { return [] }
  all = segment.read(@folder)
  spec stored = all
  rows = segments.rows_inside(all, nearby)
  prove rows.size == stored.count(row => times_in(nearby, row) > 0)
  prove every files: Files {
    if @has_files(files) and @saved.segments.has(segment) {
      rows.size == segment.rows(files).count(row => times_in(regions, row) > 0)
    }
  } by {
    prove identical(stored, segment.rows(files))
    prove every row in stored { segment.bounds.has(row) }
    count_same(stored, row => times_in(nearby, row) > 0, row => times_in(regions, row) > 0)
  }

  rows
}

proof fn none_outside(rows: [Row], bounds: Region) {
  require every row in rows { bounds.has(row) }

  claim every row: Row { bounds.has(row) or rows.count_of(row) == 0 }

  if rows.size > 0 { none_outside(rows[..rows.size - 1], bounds) }
}

// Adds the rows, in place of any that have their keys. Returns how many were replaced.
pub fn Master.put(edit self, take rows: List<Row>, limit: RowLimit) -> Int {
  claim if succeeds {
    @is_committed() and @saved.change_count == old @saved.change_count + 1
  }

  claim every files: Files {
    if succeeds and (old self).has_files(files) { @has_files(files) }
  }

  claim every files: Files {
    if succeeds and (old self).has_files(files) {
      every row: Row {
        times_stored(@saved.segments, files, row)
          == (old rows).count_of(row)
            + if shares_key(row, old rows) {
              0
            } else {
              times_stored(old @saved.segments, files, row)
            }
      }
    }
  }

  keys = Set.of(rows.map(row => copy row[key_column]))
  prove every row: Row { schema.has_key_in(row, keys) == shares_key(row, rows) }
  count_before = segments.row_count(@saved.segments)
  kept = segments.without_rows(
    @folder,
    edit @saved.next_segment,
    @saved.segments,
    row => schema.has_key_in(row, keys),
  )

  // Small segments are folded into the new ones, so that many small changes don't leave many files.
  @saved.segments.clear()
  for at, segment in kept {
    invariant every files: Files {
      if folder_has(@folder, files) {
        every row: Row {
          times_stored(@saved.segments, files, row) + rows.count_of(row)
            == (old rows).count_of(row) + times_stored(kept[..at], files, row)
        }
      }
    }

    if segment.row_count < limit / 2 {
      rows.append(segment.read(@folder))
    } else {
      @saved.segments.push(segment)
    }
  }

  rows.sort_with((a, b) => is_stored_before(a, b))
  @saved.segments.append(segments.save_all(@folder, edit @saved.next_segment, rows, limit))
  @saved.change_count += 1
  @commit()
  count_before - segments.row_count(kept)
}

spec fn shares_key(row: Row, others: [Row]) -> Bool {
  row.get(key_column) is some(key) and any other in others { other.get(key_column) == key }
}

// Returns how many rows were deleted.
pub fn Master.delete(edit self, unwanted: Region) -> Int {
  claim if succeeds {
    @is_committed() and @saved.change_count == old @saved.change_count + 1
  }

  claim every files: Files {
    if succeeds and (old self).has_files(files) {
      @has_files(files) and every row: Row {
        times_stored(@saved.segments, files, row)
          == if unwanted.has(row) { 0 } else { times_stored(old @saved.segments, files, row) }
      }
    }
  }

  count_before = segments.row_count(@saved.segments)
  @saved.segments = segments.without_rows(
    @folder,
    edit @saved.next_segment,
    @saved.segments,
    row => unwanted.has(row),
  )
  @saved.change_count += 1
  @commit()
  count_before - segments.row_count(@saved.segments)
}

// Sorting by the columns after the key puts a village's rows in few segments, so that a fetch reads
// little of the master.
fn is_stored_before(a: Row, b: Row) -> Bool {
  for at in key_column + 1..a.size {
    if a[at] != b[at] { return a[at].is_before(b[at]) }
  }

  false
}

// Whether the latest commit saved the master as it is now.
spec fn Master.is_committed(self) -> Bool {
  last Master.commit(committed) returned _ and identical(committed.saved, @saved)
}

fn Master.commit(self) {
  claim if succeeds {
    any catalog.commit(folder, role, contents, _) returned _ {
      folder == @folder and role is :master and contents == bytes.encode(@saved)
    }
  }

  claim before catalog.commit(_, _, _, in_use) {
    every segment in @saved.segments { in_use.has(segment) }
  }

  catalog.commit(@folder, :master, bytes.encode(@saved), @saved.segments)
}
