// The offline store, which holds some regions of a master's table.
import bytes { Bytes }
import io
import uuid
import ./catalog
import ./coverage { Coverage, Download }
import ./master { Master }
import ./planner { Plan }
import ./region { Region, Row }
import ./schema { Schema, key_column }
import ./segments { Fault, RowLimit, Segment }
import ./values { Value }

data ReplicaCatalog {
  master_id: uuid.Uuid,
  layout: Schema,
  lifetime: Duration,
  coverage: Coverage,
  next_segment: Int = 1,
}

ReplicaCatalog is Bytes { is_saved = true }

// It stays locked for as long as this value lasts. `now` is when it got the lock.
pub type Replica { folder: Path, saved: ReplicaCatalog, lock: io.Lock, pub readonly now: Moment }

pub fn create(folder: Path, source: Master, lifetime: Duration) {
  saved = ReplicaCatalog {
    master_id: source.id(),
    layout: source.layout(),
    lifetime,
    coverage: Coverage.new(),
  }

  catalog.create(folder, :replica, bytes.encode(saved))
}

pub fn open(folder: Path) -> Replica {
  lock = catalog.lock(folder, :replica, is_shared: false)
  saved = catalog.load(folder, :replica, contents => bytes.try_decode<ReplicaCatalog>(contents))
  Replica { folder, saved, lock, now: Clock.now() }
}

pub fn Replica.layout(self) -> Schema { @saved.layout }

// Returns what's really held, after checking every file.
pub fn Replica.checked_coverage(edit self) -> Coverage { @drop_damaged(@layout().whole_table()) }

pub fn Replica.plan(edit self, request: Region) -> Plan {
  @drop_damaged(request).plan(request, @now)
}

// Checks the files that this request would read, and returns the coverage without the downloads
// that have lost one. Their loss is saved with the next commit, and until then each command finds
// it out again. But a download that's only unreadable stays in the catalog, in case the disk
// recovers, unless some of it is `unwanted`.
fn Replica.drop_damaged(edit self, request: Region, unwanted: Region? = none) -> Coverage {
  var usable = copy @saved.coverage
  for at in reverse 0..usable.downloads.size {
    download = usable.downloads[at]
    if not download.is_fresh(@now) { continue }
    fault = first_fault(@folder, download.segments, request) else continue
    is_unwanted = unwanted is some(part) and download.regions.any(piece => piece.overlaps(part))
    if fault is :damaged or is_unwanted { @saved.coverage.lose(at) }
    usable.lose(at)
  }

  usable
}

fn first_fault(folder: Path, stored: [Segment], request: Region) -> Fault? {
  for segment in stored {
    if not segment.bounds.overlaps(request) { continue }
    fault = segment.find_fault(folder) else continue
    name = segment.name()
    match fault {
      :damaged =>
        Log.line("remainder: {name} is missing or damaged, so its download is no longer held")
      :unreadable => Log.line("remainder: {name} can't be read, so its download isn't held for now")
    }

    return fault
  }

  none
}

// The rows of the local pieces, in the order of their keys, and the pieces that remain. The rows
// are worth having even if the queue couldn't be saved, as on a full disk.
pub data Answer { rows: List<Row>, remaining: List<Region>, queue_failure: io.Error? = none }

pub fn Replica.query(edit self, request: Region) -> Answer {
  usable = @drop_damaged(request)
  remaining = usable.plan(request, @now).remaining
  var rows = segments.select(@folder, usable.fresh_segments(@now), request)
  schema.sort_by_key(edit rows)
  var answer = Answer { rows, remaining }
  if not answer.remaining.is_empty() {
    @saved.coverage.enqueue(answer.remaining)
    @commit() catch e { answer.queue_failure = e }
  }

  answer
}

// Returns what's still to be fetched.
pub fn Replica.cancel(edit self, unwanted: Region) -> List<Region> {
  var usable = @drop_damaged(@layout().whole_table(), unwanted)
  usable.cancel(unwanted)
  @saved.coverage.cancel(unwanted)
  @commit()
  usable.to_fetch(@layout().whole_table(), @now)
}

// Another master would call regions empty only because it has a different table.
pub data WrongMaster {}

// Downloads what's queued in this part of the table. Returns none if there's nothing to fetch.
pub fn Replica.fetch(edit self, source: Master, part: Region, limit: RowLimit) -> Download? {
  // A region is held only after the whole of its download has succeeded.
  claim before Coverage.record(_, recorded) {
    last Replica.download returned stored and identical(recorded, stored)
  }

  if source.id() != @saved.master_id { fail WrongMaster {} }
  _ = @saved.coverage.expire(@now)

  // With the master in reach, an unreadable download is given up too.
  @saved.coverage = @checked_coverage()
  regions = @saved.coverage.to_fetch(part, @now)
  if regions.is_empty() {
    @commit()
    return none
  }

  first_new = @saved.next_segment
  download = @download(source, regions, limit) catch e {
    catalog.abandon(@folder, first_new)
    fail e
  }

  @saved.coverage.record(download)
  @commit()
  download
}

// Stores the regions' rows, which don't count until they're recorded and committed.
fn Replica.download(edit self, source: Master, regions: [Region], limit: RowLimit) -> Download {
  claim if succeeds { segments.save never failed and Segment.read never failed }
  claim if succeeds { identical(result.regions, regions) }

  copied = copy_rows(source, regions, @folder, edit @saved.next_segment, limit)
  @remove_older_copies(copied.keys)
  Download {
    regions,
    fetched_at: @now,
    expires_at: @now + @saved.lifetime,
    segments: copied.segments,
  }
}

data Copied { segments: List<Segment>, keys: Set<Value> }

fn copy_rows(
  source: Master,
  regions: [Region],
  folder: Path,
  edit next_segment: Int,
  limit: RowLimit,
) -> Copied {
  var saved = List<Segment>(), keys = Set<Value>(), rows = List<Row>()
  source.each_row_in(regions, row => {
    keys.add(row[key_column])
    rows.push(row)
    if rows.size == limit {
      saved.push(segments.save(folder, edit next_segment, replace(edit rows, [])))
    }
  })

  if not rows.is_empty() { saved.push(segments.save(folder, edit next_segment, rows)) }
  Copied { segments: saved, keys }
}

// A row that was corrected in the master can move from a region that's held to one that's being
// fetched. Only the newer copy is kept.
fn Replica.remove_older_copies(edit self, keys: Set<Value>) {
  if keys.is_empty() { return }
  for at in 0..@saved.coverage.downloads.size {
    kept = segments.without_rows(
      @folder,
      edit @saved.next_segment,
      @saved.coverage.downloads[at].segments,
      row => schema.has_key_in(row, keys),
    )
    @saved.coverage.replace_segments(at, kept)
  }
}

// Removes the downloads that have expired, and returns how many there were.
pub fn Replica.expire(edit self) -> Int {
  count = @saved.coverage.expire(@now)
  @commit()
  count
}

fn Replica.commit(self) {
  in_use = @saved.coverage.downloads.flat_map(download => copy download.segments)
  catalog.commit(@folder, :replica, bytes.encode(@saved), in_use)
}
