// The offline store, which holds some regions of a master's table. This file opens and commits
// it, and its commands are in the parts.
import bytes { Bytes }
import io
import uuid
import ./bad_files {
  Checked, has_bad_file, has_damaged_file, is_in_lost_part, is_in_unreadable_download,
  keeps_sound_part, loses_only_bad_parts,
}
import ./catalog
import ./changes { Changes }
import ./coverage { Coverage, times_fresh }
import ./download { Download }
import ./held_rows
import ./master { Master }
import ./planner { Plan }
import ./portion { MaxRows, Portion }
import ./region { Region, Row, times_in }
import ./schema { Schema, key_column }
import ./segments {
  Files, RowLimit, Segment, are_in_bounds, are_numbered_below, folder_has, has_key,
  has_saved_only_below, times_offered, times_stored,
}
import ./transfer { Copied }
import ./values { Value }

part replica/querying, replica/wanting, replica/expiring, replica/clock
part replica/fetching, replica/downloading, replica/renewing

data ReplicaCatalog {
  master_id: uuid.Uuid,
  layout: Schema,
  lifetime: Duration,
  coverage: Coverage,
  next_segment: Int = 1,

  // When it was cloned, or last trusted a clock that was far behind. Earlier versions didn't say.
  started_at: Moment? = none,

  // The latest date of any download that it has had since, as of when it was last opened.
  latest_download_at: Moment? = none,
}

ReplicaCatalog is Bytes { is_saved = true }

// It stays locked for as long as this value lasts. `now` is when it got the lock.
pub type Replica { folder: Path, saved: ReplicaCatalog, lock: io.Lock, pub readonly now: Moment }

// Another master would call regions empty only because it has a different table. A clock that was
// reset would have sound downloads deleted, and new ones expire as soon as it's set. An older copy
// would move rows back to where they were.
pub table Refusal | message: Str {
  wrong_master    | "the replica was cloned from another master"
  clock_behind    | "the clock is far behind the replica: set it, or add --trust-clock"
  older_copy      | "this copy of the master is older than what the replica holds"
}

pub fn create(folder: Path, source: Master, lifetime: Duration) {
  saved = ReplicaCatalog {
    master_id: source.id(),
    layout: source.layout(),
    lifetime,
    coverage: Coverage.new(),
    started_at: Clock.now(),
  }

  catalog.create(folder, :replica, bytes.encode(saved))
}

pub fn open(folder: Path) -> Replica {
  lock = catalog.lock(folder, :replica, is_shared: false)
  var saved = load(folder)
  saved.note_latest_download()
  Replica { folder, saved, lock, now: Clock.now() }
}

fn load(folder: Path) -> ReplicaCatalog {
  catalog.load(folder, :replica, contents => bytes.try_decode<ReplicaCatalog>(contents))
}

pub fn Replica.layout(self) -> Schema { @saved.layout }

fn Replica.check_files(edit self, request: Region) -> Checked {
  claim every files: Files {
    if (old @saved).is_sound(files) {
      @saved.is_sound(files) and (fails or is_sound(result.usable, @saved.next_segment, files))
    }
  }

  bad_files.check(@folder, edit @saved.coverage, request, @now)
}

fn Replica.commit(self) {
  claim if succeeds {
    any catalog.commit(folder, _, contents, _) returned _ {
      folder == @folder and contents == bytes.encode(@saved)
    }
  }

  // An expired download keeps its files too, since it's the clock that may be wrong.
  claim before catalog.commit(_, _, _, in_use) {
    every download in @saved.coverage.downloads {
      every segment in download.segments { in_use.has(segment) }
    }
  }

  catalog.commit(@folder, :replica, bytes.encode(@saved), @segments_in_use())
}

fn Replica.segments_in_use(self) -> List<Segment> {
  @saved.coverage.downloads.flat_map(download => copy download.segments)
}

// ## Terms for the claims of several commands
// What claims about rows assume of a catalog. It's true of a new one, and each command keeps it so.
spec fn ReplicaCatalog.is_sound(self, files: Files) -> Bool {
  is_sound(@coverage, @next_segment, files)
}

spec fn is_sound(state: Coverage, next_segment: Int, files: Files) -> Bool {
  state.describes(files)
    and every download in state.downloads { are_numbered_below(download.segments, next_segment) }
}

spec fn stays_sound(folder: Path, before: ReplicaCatalog, after: ReplicaCatalog) -> Bool {
  every files: Files {
    if folder_has(folder, files) and before.is_sound(files) { after.is_sound(files) }
  }
}

spec fn follow_the_same(a: Coverage, b: Coverage) -> Bool { identical(a.followed, b.followed) }

spec fn has_touched_no_file() -> Bool { io.save never called and io.remove never called }

// Whether the latest commit saved the replica as it is now.
spec fn Replica.is_committed(self) -> Bool {
  last Replica.commit(committed) returned _ and identical(committed.saved, @saved)
}
