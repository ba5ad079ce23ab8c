// The master store, which has the whole table.
import bytes { Bytes }
import io
import uuid
import ./catalog
import ./region { Region, Row }
import ./schema { Schema, key_column }
import ./segments { RowLimit, Segment }

data MasterCatalog {
  id: uuid.Uuid,
  layout: Schema,
  segments: List<Segment> = [],
  next_segment: Int = 1,
}

MasterCatalog is Bytes { is_saved = true }

// It stays locked for as long as this value lasts.
pub type Master { folder: Path, saved: MasterCatalog, lock: io.Lock }

pub fn create(folder: Path, layout: Schema) {
  saved = MasterCatalog { id: uuid.v4(Random.bytes(16)), layout }
  catalog.create(folder, :master, bytes.encode(saved))
}

pub fn open_to_read(folder: Path) -> Master { open(folder, is_shared: true) }

pub fn open_to_edit(folder: Path) -> Master { open(folder, is_shared: false) }

fn open(folder: Path, is_shared: Bool) -> Master {
  lock = catalog.lock(folder, :master, is_shared)
  saved = catalog.load(folder, :master, contents => bytes.try_decode<MasterCatalog>(contents))
  Master { folder, saved, lock }
}

pub fn Master.id(self) -> uuid.Uuid { @saved.id }

pub fn Master.layout(self) -> Schema { @saved.layout }

// Returns the rows in the order of their keys.
pub fn Master.select(self, request: Region) -> List<Row> {
  var rows = segments.select(@folder, @saved.segments, request)
  schema.sort_by_key(edit rows)
  rows
}

// Passes on the rows in these regions. Each segment that could have some is read once, however many
// regions there are, since the master may be at the end of a slow link.
pub fn Master.each_row_in<E>(self, regions: [Region], handle: fn(Row) fails E) {
  for segment in @saved.segments {
    nearby = regions.filter(piece => piece.overlaps(segment.bounds))
    if nearby.is_empty() { continue }
    for row in segment.read(@folder) {
      if nearby.any(piece => piece.has(row)) { handle(row) }
    }
  }
}

// Adds the rows, in place of any that have their keys. Returns how many were replaced.
pub fn Master.put(edit self, take rows: List<Row>, limit: RowLimit) -> Int {
  keys = Set.of(rows.map(row => copy row[key_column]))
  count_before = segments.row_count(@saved.segments)
  kept = segments.without_rows(
    @folder,
    edit @saved.next_segment,
    @saved.segments,
    row => schema.has_key_in(row, keys),
  )

  // Small segments are folded into the new ones, so that many small changes don't leave many files.
  @saved.segments.clear()
  for segment in kept {
    if segment.row_count < limit / 2 {
      rows.append(segment.read(@folder))
    } else {
      @saved.segments.push(segment)
    }
  }

  rows.sort_with((a, b) => is_stored_before(a, b))
  for chunk in rows.chunks(limit) {
    @saved.segments.push(segments.save(@folder, edit @saved.next_segment, chunk))
  }

  @commit()
  count_before - segments.row_count(kept)
}

// Returns how many rows were deleted.
pub fn Master.delete(edit self, unwanted: Region) -> Int {
  count_before = segments.row_count(@saved.segments)
  @saved.segments = segments.without_rows(
    @folder,
    edit @saved.next_segment,
    @saved.segments,
    row => unwanted.has(row),
  )
  @commit()
  count_before - segments.row_count(@saved.segments)
}

// Sorting by the columns after the key puts a village's rows in few segments, so that a fetch reads
// little of the master.
fn is_stored_before(a: Row, b: Row) -> Bool {
  for at in key_column + 1..a.size {
    if a[at] != b[at] { return a[at].is_before(b[at]) }
  }

  false
}

fn Master.commit(self) {
  catalog.commit(@folder, :master, bytes.encode(@saved), @saved.segments)
}
