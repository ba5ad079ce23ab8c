// The offline store, which holds some regions of a master's table.
import bytes { Bytes }
import io
import uuid
import ./catalog
import ./coverage { Coverage }
import ./master { Master }
import ./region { Region, Row }
import ./schema { Schema }
import ./segments

data ReplicaCatalog {
  master_id: uuid.Uuid,
  layout: Schema,
  lifetime: Duration,
  coverage: Coverage,
  next_segment: Int = 1,
}

ReplicaCatalog is Bytes { is_saved = true }

// It stays locked for as long as this value lasts. `now` is when it got the lock.
pub type Replica { folder: Path, saved: ReplicaCatalog, lock: io.Lock, pub readonly now: Moment }

pub fn create(folder: Path, source: Master, lifetime: Duration) {
  saved = ReplicaCatalog {
    master_id: source.id(),
    layout: source.layout(),
    lifetime,
    coverage: Coverage.new(),
  }

  catalog.create(folder, :replica, bytes.encode(saved))
}

pub fn open(folder: Path) -> Replica {
  lock = catalog.lock(folder, :replica, is_shared: false)
  saved = catalog.load(folder, :replica, contents => bytes.try_decode<ReplicaCatalog>(contents))
  Replica { folder, saved, lock, now: Clock.now() }
}

pub fn Replica.layout(self) -> Schema { @saved.layout }

pub fn Replica.coverage(self) -> Coverage { @saved.coverage }

// The rows of the local pieces, in the order of their keys, and the pieces that remain. The rows
// are worth having even if the queue couldn't be saved, as on a full disk.
pub data Answer { rows: List<Row>, remaining: List<Region>, queue_failure: io.Error? = none }

pub fn Replica.query(edit self, request: Region) -> Answer {
  var rows = segments.select(@folder, @saved.coverage.fresh_segments(@now), request)
  schema.sort_by_key(edit rows)
  var answer = Answer { rows, remaining: @saved.coverage.plan(request, @now).remaining }
  if not answer.remaining.is_empty() {
    @saved.coverage.enqueue(answer.remaining)
    @commit() catch e { answer.queue_failure = e }
  }

  answer
}

pub fn Replica.cancel(edit self, unwanted: Region) {
  @saved.coverage.cancel(unwanted)
  @commit()
}

fn Replica.commit(self) {
  in_use = @saved.coverage.downloads.flat_map(download => copy download.segments)
  catalog.commit(@folder, :replica, bytes.encode(@saved), in_use)
}
