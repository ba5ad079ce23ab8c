// Rows on disk. A segment is a file of rows that's written once, and never changed.
import bytes { Bytes }
import crc
import io
import ./ranges
import ./region { Region, Row, times_in }
import ./schema { key_column }
import ./values { Value, Values }

// A catalog's record of a segment. Its fields can't be set from outside, so there's no Segment
// until its file is durable.
pub type Segment {
  pub readonly number: Int,
  pub readonly row_count: Size,
  pub readonly bounds: Region,  // Every row is in here, so most requests can skip the file.
  checksum: u32,
}

pub Segment is Bytes

data Contents { rows: List<Row> }
Contents is Bytes { is_saved = true }

// A file is missing, or isn't as it was written.
pub data Damaged { path: Text }

// An unreadable file gives I/O errors, and may be fine once its card is pushed back in.
pub type Fault = damaged | unreadable

// The most rows to put in one file. Tests pass a small limit, so that a few rows take several.
pub type RowLimit = Size where it > 0

pub const rows_per_segment: RowLimit = 4096

// Listing more texts than this for one column would bloat the catalog, and skip few files.
const max_texts_in_bounds = 64

// With no more rows or regions than this, it's quickest to try each row in each region.
const max_compared_in_pairs = 24

const read_attempts = 3

const name_prefix = "rows-"

// For claims: the rows in each of a store's files, by its number. A file never changes, so one such
// map describes a folder both before a command and after it.
pub type Files = Map<Int, List<Row>>

pub spec fn Segment.rows(self, files: Files) -> [Row] { files.get(@number) else [] }

// Whether each read and save in this folder so far has agreed with `files`. A proof can't know that
// a disk gives back what was saved, so claims about rows have this as their condition.
pub spec fn folder_has(folder: Path, files: Files) -> Bool {
  (every Segment.read(segment, from) returned rows {
    from != folder or rows == segment.rows(files)
  }) and (every save(to, _, rows) returned segment { to != folder or rows == segment.rows(files) })
}

pub spec fn are_in_bounds(segments: [Segment], files: Files) -> Bool {
  every segment in segments {
    every row in segment.rows(files) { segment.bounds.has(row) }
  }
}

pub spec fn are_numbered_below(segments: [Segment], next_number: Int) -> Bool {
  every segment in segments { segment.number < next_number }
}

pub spec fn has_saved_only_below(next_number: Int) -> Bool {
  every save(_, _, _) returned segment { segment.number < next_number }
}

// How many copies of the row the segments have.
pub spec fn times_stored(segments: [Segment], files: Files, row: Row) -> Int {
  segments.sum(segment => segment.rows(files).count_of(row))
}

// How many copies of the row a download of these regions from these segments should have.
pub spec fn times_offered(source: [Segment], files: Files, regions: [Region], row: Row) -> Int {
  if times_in(regions, row) > 0 { times_stored(source, files, row) } else { 0 }
}

pub spec fn has_key(stored: [Segment], files: Files, key: Value) -> Bool {
  any segment in stored {
    any row in segment.rows(files) { row.get(key_column) == key }
  }
}

// For claims: `row_count`, in arithmetic that can't overflow.
pub spec fn total_rows(segments: [Segment]) -> Int { segments.sum(segment => segment.row_count) }

pub fn Segment.name(self) -> Text { "{name_prefix}{@number}" }

fn Segment.path(self, folder: Path) -> Path { "{folder}/{@name()}" }

// Returns none if the file isn't a segment's.
pub fn number_in(name: Str) -> Int? { (try name.strip_prefix(name_prefix)).parse_digits(10) }

// Takes the file's number from the catalog's counter, so that it can't replace one that's in use.
pub fn save(folder: Path, edit next_number: Int, take rows: List<Row>) -> Segment {
  require rows.size > 0

  claim before io.save(_, _, durable) { durable }
  claim if succeeds {
    any io.save(path, written, _) returned _ { result.is_file(folder, path, written, old rows) }
  }

  claim if succeeds {
    result.number == old next_number and next_number == result.number + 1
  }

  claim if succeeds {
    result.row_count == (old rows).size and every row in old rows { result.bounds.has(row) }
  }

  (row_count, bounds) = (rows.size, bounds_of(rows))
  encoded = bytes.encode(Contents { rows })
  segment = Segment { number: next_number, row_count, bounds, checksum: crc.crc32c(0, encoded) }
  next_number += 1
  io.save(segment.path(folder), encoded)
  segment
}

// Saves the rows in their order, in as many segments as they need.
pub fn save_all(
  folder: Path,
  edit next_number: Int,
  rows: [Row],
  limit: RowLimit,
) -> List<Segment> {
  claim every files: Files {
    if succeeds and folder_has(folder, files) {
      are_in_bounds(result, files)
        and every row: Row { times_stored(result, files, row) == rows.count_of(row) }
    }
  }

  claim if succeeds {
    total_rows(result) == rows.size and are_numbered_below(result, next_number)
  }

  claim next_number >= old next_number and has_saved_only_below(next_number)

  var saved = List<Segment>(), done = 0
  while done < rows.size {
    invariant next_number >= old next_number and has_saved_only_below(next_number)
    invariant every files: Files {
      if folder_has(folder, files) {
        are_in_bounds(saved, files) and every row: Row {
          times_stored(saved, files, row) == rows[..done].count_of(row)
        }
      }
    }

    end = min(done + limit, rows.size)
    saved.push(save(folder, edit next_number, rows[done..end]))
    done = end
  }

  saved
}

// Whether these are the segment's path and contents, if it has these rows.
spec fn Segment.is_file(self, folder: Path, path: Path, contents: [u8], rows: [Row]) -> Bool {
  path == @path(folder)
    and crc.crc32c(0, contents) == @checksum
    and bytes.try_decode<Contents>(contents) is some(decoded)
    and decoded.rows == rows
}

pub fn Segment.read(self, folder: Path) -> List<Row> {
  claim if succeeds {
    any io.read(path, _) returned contents { @is_file(folder, path, contents, result) }
  }

  contents = bytes.try_decode<Contents>(@read_checked(folder)) else fail @damaged(folder)
  take contents.rows
}

// Fails on an error that says nothing about the file itself, such as a lack of permission.
pub fn Segment.find_fault(self, folder: Path) -> Fault? {
  // A sound file is never taken for a damaged one, however many errors it gives.
  claim if succeeds and result == :damaged {
    (any io.read(path, _) returned contents {
      path == @path(folder) and crc.crc32c(0, contents) != @checksum
    })
      or (any io.read(path, _) failed e {
        path == @path(folder) and e.reason is :missing | :is_folder | :not_file
      })
  }

  _ = @read_checked(folder) catch failure {
    match failure {
      Damaged(_) => return :damaged
      io.Error(e) => if e.reason is :other { return :unreadable } else { fail e }
    }
  }

  none
}

fn Segment.read_checked(self, folder: Path) -> List<u8> {
  encoded = read_with_retries(@path(folder)) catch io.Error {
    reason: :missing | :is_folder | :not_file,
    ..,
  } {
    fail @damaged(folder)
  }

  if crc.crc32c(0, encoded) != @checksum { fail @damaged(folder) }
  encoded
}

// One glitch shouldn't cost an answer, or have rows fetched again.
fn read_with_retries(path: Path) -> List<u8> {
  for _ in 1..read_attempts {
    contents = io.read(path) catch io.Error { reason: :other, .. } { continue }
    return contents
  }

  io.read(path)
}

fn Segment.damaged(self, folder: Path) -> Damaged { Damaged { path: "{folder}/{@name()}" } }

// Returns the rows that are in the request, and reads only the files that could have some.
pub fn select(folder: Path, segments: [Segment], request: Region) -> List<Row> {
  claim if succeeds {
    every row in result { request.has(row) }
  }

  claim every files: Files {
    if succeeds and folder_has(folder, files) and are_in_bounds(segments, files) {
      every row: Row {
        result.count_of(row)
          == if request.has(row) { times_stored(segments, files, row) } else { 0 }
      }
    }
  }

  var found = List<Row>()
  for segment in segments {
    if not segment.bounds.overlaps(request) { continue }
    var rows = segment.read(folder)
    rows.retain(row => request.has(row))
    found.append(rows)
  }

  found
}

// Returns segments with the same rows, apart from the unwanted ones. The old files stay as they
// are.
pub fn without_rows(
  folder: Path,
  edit next_number: Int,
  segments: [Segment],
  is_unwanted: fn(Row) -> Bool,
) -> List<Segment> {
  claim every files: Files {
    if succeeds and folder_has(folder, files) {
      every row: Row {
        times_stored(result, files, row)
          == if is_unwanted(row) { 0 } else { times_stored(segments, files, row) }
      }
    }
  }

  claim every files: Files {
    if succeeds and folder_has(folder, files) and are_in_bounds(segments, files) {
      are_in_bounds(result, files)
    }
  }

  claim next_number >= old next_number and has_saved_only_below(next_number)
  claim if succeeds and are_numbered_below(segments, old next_number) {
    are_numbered_below(result, next_number)
  }

  var kept = List<Segment>()
  for at, segment in segments {
    invariant next_number >= old next_number and has_saved_only_below(next_number)
    invariant every files: Files {
      if folder_has(folder, files) {
        every row: Row {
          times_stored(kept, files, row)
            == if is_unwanted(row) { 0 } else { times_stored(segments[..at], files, row) }
        }
      }
    }

    invariant every files: Files {
      if folder_has(folder, files) and are_in_bounds(segments, files) { are_in_bounds(kept, files) }
    }

    var rows = segment.read(folder)
    count_before = rows.size
    rows.retain(row => not is_unwanted(row))
    if rows.size == count_before {
      kept.push(segment)
    } else if rows.size > 0 {
      kept.push(save(folder, edit next_number, rows))
    }
  }

  kept
}

// The same for the rows in some regions. It reads only the files that could have any.
pub fn without_regions(
  folder: Path,
  edit next_number: Int,
  segments: [Segment],
  unwanted: [Region],
) -> List<Segment> {
  claim every files: Files {
    if succeeds and folder_has(folder, files) and are_in_bounds(segments, files) {
      are_in_bounds(result, files) and every row: Row {
        times_stored(result, files, row)
          == if times_in(unwanted, row) > 0 { 0 } else { times_stored(segments, files, row) }
      }
    }
  }

  claim next_number >= old next_number and has_saved_only_below(next_number)
  claim if succeeds and are_numbered_below(segments, old next_number) {
    are_numbered_below(result, next_number)
  }

  var kept = List<Segment>()
  for at, segment in segments {
    invariant next_number >= old next_number and has_saved_only_below(next_number)
    invariant every files: Files {
      if folder_has(folder, files) and are_in_bounds(segments, files) {
        are_in_bounds(kept, files) and every row: Row {
          times_stored(kept, files, row)
            == if times_in(unwanted, row) > 0 {
              0
            } else {
              times_stored(segments[..at], files, row)
            }
        }
      }
    }

    nearby = unwanted.filter(piece => piece.overlaps(segment.bounds))
    if nearby.is_empty() {
      kept.push(segment)
    } else {
      kept.append(
        without_rows(
          folder,
          edit next_number,
          [segment],
          row => nearby.any(piece => piece.has(row)),
        )
      )
    }
  }

  kept
}

// Returns the rows that are in any of the regions. Those that are close in a file are close in the
// table. So many are taken by halves, and each half only meets the regions that reach its bounds.
pub fn rows_inside(take rows: List<Row>, regions: [Region]) -> List<Row> {
  claim result.size == (old rows).count(row => times_in(regions, row) > 0)
  claim every row: Row {
    result.count_of(row) == if times_in(regions, row) > 0 { (old rows).count_of(row) } else { 0 }
  }

  if min(rows.size, regions.size) <= max_compared_in_pairs {
    rows.retain(row => regions.any(piece => piece.has(row)))
    return rows
  }

  bounds = bounds_of(rows)
  nearby = regions.filter(piece => piece.overlaps(bounds))
  second_half = rows.split_off(rows.size / 2)
  rows_inside(rows, nearby) + rows_inside(second_half, nearby)
}

pub fn row_count(segments: [Segment]) -> Int { segments.sum(segment => segment.row_count) }

fn bounds_of(rows: [Row]) -> Region {
  require rows.size > 0, every row in rows { row.size == rows[0].size }

  claim every row in rows { result.has(row) }

  var columns = List<Values>()
  for at, value in rows[0] {
    invariant columns.size == at

    columns.push(if value is :text(_) { text_bounds(rows, at) } else { number_bounds(rows, at) })
  }

  Region { columns }
}

fn text_bounds(rows: [Row], column: Int) -> Values {
  claim every row in rows { result.has(row[column]) }

  var texts = Set<Text>()
  for at, row in rows {
    invariant every earlier in rows[..at] {
      earlier[column] is :text(seen) and (texts.size > max_texts_in_bounds or texts.has(seen))
    }

    :text(text) = row[column] else panic("a column has texts or numbers, never both")
    if texts.size <= max_texts_in_bounds { texts.add(text) }
  }

  if texts.size > max_texts_in_bounds { values.all_texts() } else { values.only(texts) }
}

fn number_bounds(rows: [Row], column: Int) -> Values {
  claim every row in rows { result.has(row[column]) }

  var low = Int.max_value(), high = Int.min_value()
  for at, row in rows {
    invariant every earlier in rows[..at] {
      earlier[column] is :number(seen) and low <= seen <= high
    }

    :number(n) = row[column] else panic("a column has texts or numbers, never both")
    (low, high) = (min(low, n), max(high, n))
  }

  :numbers(ranges.numbers_between(low, high))
}
