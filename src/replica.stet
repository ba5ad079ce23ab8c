// The offline store, which holds some regions of a master's table.
import bytes { Bytes }
import io
import uuid
import ./bad_files {
  Checked, has_bad_file, has_damaged_file, is_in_lost_part, is_in_unreadable_download,
  keeps_sound_part, loses_only_bad_parts,
}
import ./catalog
import ./changes { Changes }
import ./coverage { Coverage, times_fresh }
import ./download { Download }
import ./held_rows
import ./master { Master }
import ./planner { Plan }
import ./portion { MaxRows }
import ./region { Region, Row, times_in }
import ./schema { Schema, key_column }
import ./segments {
  Files, RowLimit, Segment, are_in_bounds, are_numbered_below, folder_has, has_saved_only_below,
  times_stored,
}
import ./transfer { copy_first_rows, copy_rows, has_key, times_offered }
import ./values { Value }

data ReplicaCatalog {
  master_id: uuid.Uuid,
  layout: Schema,
  lifetime: Duration,
  coverage: Coverage,
  next_segment: Int = 1,

  // When it was cloned, or last trusted a clock that was far behind. Earlier versions didn't say.
  started_at: Moment? = none,

  // The latest date of any download that it has had since. It catches up whenever the replica is
  // opened, which is before a download can be removed.
  latest_download_at: Moment? = none,
}

ReplicaCatalog is Bytes { is_saved = true }

fn ReplicaCatalog.note_latest_download(edit self) {
  claim identical(self, ReplicaCatalog { ..old self, latest_download_at: @latest_download_at })
  claim every download in @coverage.downloads { @remembers(download.fetched_at) }
  claim if old @latest_download_at is some(noted) { @remembers(noted) }
  claim @latest_download_at == old @latest_download_at
    or any download in @coverage.downloads { @latest_download_at == download.fetched_at }

  latest = @coverage.downloads.map(download => download.fetched_at).max() else return
  @latest_download_at = max(latest, @latest_download_at else latest)
}

spec fn ReplicaCatalog.remembers(self, date: Moment) -> Bool {
  @latest_download_at is some(latest) and latest >= date
}

fn ReplicaCatalog.is_clock_far_behind(self, now: Moment) -> Bool {
  @coverage.is_clock_far_behind(now)
    or ((@latest_download_at else @started_at) is some(date) and date - now >= @lifetime)
}

// Only a clock that's far behind, and so has been trusted, makes the replica forget its dates.
spec fn accepts_clock(after: ReplicaCatalog, before: ReplicaCatalog, now: Moment) -> Bool {
  if before.is_clock_far_behind(now) {
    after.started_at == now and before.coverage.is_latest_held(after.latest_download_at, now)
  } else {
    after.started_at == before.started_at and after.latest_download_at == before.latest_download_at
  }
}

// It stays locked for as long as this value lasts. `now` is when it got the lock.
pub type Replica { folder: Path, saved: ReplicaCatalog, lock: io.Lock, pub readonly now: Moment }

// What claims about rows assume of a catalog. It's true of a new one, and each command keeps it so.
spec fn ReplicaCatalog.is_sound(self, files: Files) -> Bool {
  is_sound(@coverage, @next_segment, files)
}

spec fn is_sound(state: Coverage, next_segment: Int, files: Files) -> Bool {
  state.describes(files)
    and every download in state.downloads { are_numbered_below(download.segments, next_segment) }
}

spec fn stays_sound(folder: Path, before: ReplicaCatalog, after: ReplicaCatalog) -> Bool {
  every files: Files {
    if folder_has(folder, files) and before.is_sound(files) { after.is_sound(files) }
  }
}

spec fn follow_the_same(a: Coverage, b: Coverage) -> Bool { identical(a.followed, b.followed) }

pub fn create(folder: Path, source: Master, lifetime: Duration) {
  saved = ReplicaCatalog {
    master_id: source.id(),
    layout: source.layout(),
    lifetime,
    coverage: Coverage.new(),
    started_at: Clock.now(),
  }

  catalog.create(folder, :replica, bytes.encode(saved))
}

pub fn open(folder: Path) -> Replica {
  lock = catalog.lock(folder, :replica, is_shared: false)
  var saved = load(folder)
  saved.note_latest_download()
  Replica { folder, saved, lock, now: Clock.now() }
}

fn load(folder: Path) -> ReplicaCatalog {
  catalog.load(folder, :replica, contents => bytes.try_decode<ReplicaCatalog>(contents))
}

pub fn Replica.layout(self) -> Schema { @saved.layout }

// Returns what's really held, after checking every file.
pub fn Replica.checked_coverage(edit self) -> Coverage { @usable_for(@layout().whole_table()) }

// Returns each download, after checking every file, and how many rows it holds.
pub fn Replica.downloads(edit self) -> List<(Download, Int)> {
  @checked_coverage().downloads.map(download => (copy download, held_rows.count(@folder, download)))
}

pub fn Replica.plan(edit self, request: Region) -> Plan {
  claim if succeeds {
    last Replica.usable_for returned usable and every row: Row {
      times_in(result.local, row) == Int(request.has(row) and usable.holds(row, @now))
        and times_in(result.remaining, row) == Int(request.has(row) and not usable.holds(row, @now))
    }
  }

  @usable_for(request).plan(request, @now)
}

fn Replica.check_files(edit self, request: Region) -> Checked {
  claim every files: Files {
    if (old @saved).is_sound(files) {
      @saved.is_sound(files) and (fails or is_sound(result.usable, @saved.next_segment, files))
    }
  }

  bad_files.check(@folder, edit @saved.coverage, request, @now)
}

fn Replica.usable_for(edit self, request: Region) -> Coverage {
  checked = @check_files(request)
  bad_files.warn_of_unreadable(checked.unreadable, is_given_up: false)
  take checked.usable
}

// The rows of the local pieces, in the order of their keys, and the pieces that remain. The rows
// are worth having even if the queue couldn't be saved, as on a full disk.
pub data Answer { rows: List<Row>, remaining: List<Region>, queue_failure: io.Error? = none }

pub fn Replica.query(edit self, request: Region) -> Answer {
  // Whatever the clock says, a download only changes if it has a damaged file.
  claim every download in old @saved.coverage.downloads {
    @saved.coverage.has(download) or has_damaged_file(download)
  }

  claim loses_only_bad_parts(@saved.coverage, old @saved.coverage)

  // A bad file costs the answer nothing outside its own bounds.
  claim every download in old @saved.coverage.downloads {
    fails or not download.is_fresh(@now) or every row: Row {
      times_in(download.regions, row) == 0
        or times_in(result.remaining, row) == 0
        or is_in_lost_part(download, row)
    }
  }

  // Whichever files are bad, no piece is called local without the rows that were downloaded there.
  claim every files: Files {
    if succeeds and folder_has(@folder, files) and (old @saved.coverage).describes(files) {
      every row: Row {
        not request.has(row)
          or times_in(result.remaining, row) > 0
          or (old @saved.coverage).has_at_most(result.rows.count_of(row), files, row, @now)
      }
    }
  }

  // The answer is planned and read from the same downloads.
  claim if succeeds {
    last Replica.usable_for returned usable and every row: Row {
      times_in(result.remaining, row) == Int(request.has(row) and not usable.holds(row, @now))
    }
  }

  claim every files: Files {
    if succeeds and folder_has(@folder, files) and (old @saved.coverage).describes(files) {
      last Replica.usable_for returned usable and every row: Row {
        result.rows.count_of(row)
          == if request.has(row) { times_fresh(usable.downloads, files, row, @now) } else { 0 }
      }
    }
  }

  claim every row: Row {
    if succeeds and ((old @saved.coverage).has_queued(row) or times_in(result.remaining, row) > 0) {
      @saved.coverage.has_queued(row)
    }
  }

  // Apart from lost parts, it queues nothing but its remainder.
  claim every row: Row {
    if succeeds and @saved.coverage.has_queued(row) and times_in(result.remaining, row) == 0 {
      last Replica.usable_for returned usable and usable.has_queued(row)
    }
  }

  // No row comes from a region that has expired, or that's reported as missing.
  claim every files: Files {
    if succeeds and folder_has(@folder, files) and (old @saved.coverage).describes(files) {
      every row: Row {
        if result.rows.count_of(row) > 0 {
          (old @saved.coverage).holds(row, @now) and times_in(result.remaining, row) == 0
        }
      }
    }
  }

  claim if succeeds and not result.remaining.is_empty() and result.queue_failure is none {
    @is_committed()
  }

  claim if succeeds { stays_sound(@folder, old @saved, @saved) }
  claim follow_the_same(@saved.coverage, old @saved.coverage)

  usable = @usable_for(request)
  remaining = usable.plan(request, @now).remaining
  prove every files: Files {
    every row: Row {
      if (old @saved.coverage).describes(files) and usable.holds(row, @now) {
        (old @saved.coverage).has_at_most(
          times_fresh(usable.downloads, files, row, @now),
          files,
          row,
          @now,
        )
      }
    }
  } by {
    coverage.held_rows_are_kept(old @saved.coverage, usable, files, row, @now)
  }

  prove every files: Files {
    every row: Row {
      usable.holds(row, @now) or times_fresh(usable.downloads, files, row, @now) == 0
    }
  } by {
    coverage.none_unless_held(usable.downloads, files, row, @now)
  }

  var rows = held_rows.select(@folder, usable.downloads, request, @now)
  schema.sort_by_key(edit rows)
  var answer = Answer { rows, remaining }
  if not answer.remaining.is_empty() {
    @saved.coverage.enqueue(answer.remaining)
    @commit() catch e { answer.queue_failure = e }
  }

  answer
}

// Returns what's still to be fetched, which includes all that's unreadable, and whatever is
// followed and not held.
pub fn Replica.cancel(edit self, unwanted: Region) -> List<Region> {
  claim if succeeds { @is_committed() and stays_sound(@folder, old @saved, @saved) }
  claim every download in old @saved.coverage.downloads {
    @saved.coverage.has(download) or has_damaged_file(download)
  }

  claim loses_only_bad_parts(@saved.coverage, old @saved.coverage)
  claim every row: Row {
    if succeeds and unwanted.has(row) {
      not @saved.coverage.has_queued(row)
    } else if succeeds and (old @saved.coverage).has_queued(row) {
      @saved.coverage.has_queued(row)
    }
  }

  claim every row: Row {
    if succeeds and unwanted.has(row) and times_in(result, row) > 0 {
      is_in_unreadable_download(old @saved.coverage, row) or @saved.coverage.follows(row)
    }
  }

  // What's followed stays so, and is held or listed.
  claim follow_the_same(@saved.coverage, old @saved.coverage)
  claim every row: Row {
    if succeeds and @layout().whole_table().has(row) and @saved.coverage.follows(row) {
      last Replica.check_files returned seen
        and (times_in(result, row) > 0) != seen.usable.holds(row, @now)
    }
  }

  checked = @check_files(@layout().whole_table())
  bad_files.warn_of_unreadable(checked.unreadable, is_given_up: false)
  var usable = take checked.usable
  usable.cancel(unwanted)
  if not checked.unreadable.regions.is_empty() { usable.enqueue(checked.unreadable.regions) }
  @saved.coverage.cancel(unwanted)
  @commit()
  usable.to_fetch(@layout().whole_table(), @now)
}

// Returns all that's now followed.
pub fn Replica.follow(edit self, wanted: Region) -> List<Region> {
  claim if succeeds {
    @is_committed() and identical(result, @saved.coverage.followed)
  }

  claim every row: Row {
    @saved.coverage.follows(row) == ((old @saved.coverage).follows(row) or wanted.has(row))
  }

  claim holds_and_queues_the_same(@saved, old @saved) and stays_sound(@folder, old @saved, @saved)

  @saved.coverage.follow(wanted)
  @commit()
  @saved.coverage.followed
}

// Returns all that's still followed.
pub fn Replica.unfollow(edit self, unwanted: Region) -> List<Region> {
  claim if succeeds {
    @is_committed() and identical(result, @saved.coverage.followed)
  }

  claim every row: Row {
    @saved.coverage.follows(row) == ((old @saved.coverage).follows(row) and not unwanted.has(row))
  }

  claim holds_and_queues_the_same(@saved, old @saved) and stays_sound(@folder, old @saved, @saved)

  @saved.coverage.unfollow(unwanted)
  @commit()
  @saved.coverage.followed
}

spec fn holds_and_queues_the_same(after: ReplicaCatalog, before: ReplicaCatalog) -> Bool {
  identical(after.coverage.downloads, before.coverage.downloads) and every row: Row {
    after.coverage.has_queued(row) == before.coverage.has_queued(row)
  }
}

// Another master would call regions empty only because it has a different table. A clock that was
// reset would have sound downloads deleted, and new ones expire as soon as it's set. An older copy
// would move rows back to where they were.
pub table Refusal | message: Str {
  wrong_master    | "the replica was cloned from another master"
  clock_behind    | "the clock is far behind the replica: set it, or add --trust-clock"
  older_copy      | "this copy of the master is older than what the replica holds"
}

spec fn has_touched_no_file() -> Bool { io.save never called and io.remove never called }

// A sync is a fetch that also renews what's followed and held. It can't stop short, since the rows
// that it renews have to be replaced.
pub type Mode = fetch(max_rows: MaxRows?) | sync

spec fn renews(mode: Mode, state: Coverage, part: Region, row: Row) -> Bool {
  mode is :sync and part.has(row) and state.follows(row)
}

spec fn Mode.allows(self, download: Download, rows_left: Int) -> Bool {
  :fetch(some(max_rows)) = self else return rows_left == 0
  segments.total_rows(download.segments) <= max_rows and rows_left >= 0
}

// Only a sync counts its changes, and only `max_rows` leaves rows.
pub data Fetched { download: Download, counts: Changes?, rows_left: Int }

spec fn has_left_rows(fetched: Fetched?) -> Bool {
  fetched is some(Fetched { rows_left, .. }) and rows_left > 0
}

// Downloads what's to fetch in this part of the table. Returns none if there's nothing to download.
pub fn Replica.fetch(
  edit self,
  mode: Mode,
  source: Master,
  part: Region,
  limit: RowLimit,
  trust_clock: Bool,
) -> Fetched? {
  // A region is held only after the whole of its download has succeeded.
  claim before Coverage.record(_, recorded) {
    last Replica.download returned stored and identical(recorded, stored.0)
  }

  // The download has each row that the master has in its regions, as often, and no others.
  claim every master_files: Files {
    every files: Files {
      if succeeds
          and result is some(Fetched { download, .. })
          and source.has_files(master_files)
          and folder_has(@folder, files) {
        every row: Row {
          times_stored(download.segments, files, row)
            == times_offered(source.segments(), master_files, download.regions, row)
        }
      }
    }
  }

  claim every master_files: Files {
    if succeeds and source.has_files(master_files) { stays_sound(@folder, old @saved, @saved) }
  }

  claim if succeeds { @is_committed() and source.id() == @saved.master_id }
  claim if succeeds and result is some(Fetched { download, .. }) {
    @saved.coverage.has(download)
      and download.fetched_at == @now
      and download.expires_at == @now + @saved.lifetime
      and download.master_change_count == source.change_count()
  }

  // No held row is replaced or removed on the word of an older copy.
  claim every held in old @saved.coverage.downloads {
    if held.is_fresh(@now) and source.change_count() < held.master_change_count { fails Refusal(_) }
  }

  claim if fails Refusal(_) { identical(@saved, old @saved) and has_touched_no_file() }
  claim (fails Refusal.wrong_master) == (source.id() != @saved.master_id)
  claim (fails Refusal.clock_behind)
    == (source.id() == @saved.master_id
      and not trust_clock
      and (old @saved).is_clock_far_behind(@now))

  claim if succeeds { accepts_clock(@saved, old @saved, @now) }

  // Unless it's told to, it makes no download that had expired by a time that the replica has seen.
  claim if succeeds
      and not trust_clock
      and result is some(Fetched { download, .. })
      and ((old @saved).latest_download_at else (old @saved).started_at) is some(seen) {
    seen - download.fetched_at < @saved.lifetime
  }

  claim if fails Refusal.older_copy {
    any held in @saved.coverage.downloads {
      held.is_fresh(@now) and source.change_count() < held.master_change_count
    }
  }

  // It never downloads more than `max_rows`, and without that it leaves no rows.
  claim if succeeds and result is some(Fetched { download, rows_left, .. }) {
    mode.allows(download, rows_left)
  }

  // A row leaves the queue only with its download, and none that's asked for is left behind unless
  // it says so.
  claim every row: Row {
    if succeeds and (old @saved.coverage).has_queued(row) {
      (result is some(Fetched { download, .. }) and times_in(download.regions, row) > 0)
        or (@saved.coverage.has_queued(row)
          and (not part.has(row)
            or (old @saved.coverage).holds(row, @now)
            or has_left_rows(result)))
    }
  }

  // It only downloads what's within its conditions, and was queued, followed or lost.
  claim every row: Row {
    if succeeds
        and result is some(Fetched { download, .. })
        and times_in(download.regions, row) > 0 {
      part.has(row)
        and ((old @saved.coverage).has_queued(row)
          or (old @saved.coverage).follows(row)
          or (old @saved.coverage).holds(row, @now))
    }
  }

  // Nothing is fetched again before it expires, unless it's renewed or a bad file has cost it.
  claim if succeeds and result is some(Fetched { download, .. }) {
    every older in old @saved.coverage.downloads {
      not older.is_fresh(@now) or every row: Row {
        times_in(older.regions, row) == 0
          or is_in_lost_part(older, row)
          or times_in(download.regions, row) == 0
          or renews(mode, old @saved.coverage, part, row)
      }
    }
  }

  // Unless the clock is to be trusted, a fetch keeps a sound download until its date of expiry.
  claim every older in old @saved.coverage.downloads {
    fails
      or mode is :sync
      or @now >= older.expires_at
      or (trust_clock and not older.is_fresh(@now))
      or has_bad_file(older)
      or any kept in @saved.coverage.downloads { kept.is_rewrite_of(older) }
  }

  // A sync keeps all that it doesn't renew, with the same dates.
  claim every older in old @saved.coverage.downloads {
    fails or not older.is_fresh(@now) or every row: Row {
      times_in(older.regions, row) == 0
        or is_in_lost_part(older, row)
        or renews(mode, old @saved.coverage, part, row)
        or @saved.coverage.still_has(older, row)
    }
  }

  // What's followed stays so. Within the conditions it's downloaded, unless a fetch finds it held
  // or says that it left rows.
  claim follow_the_same(@saved.coverage, old @saved.coverage)
  claim every row: Row {
    if succeeds and part.has(row) and (old @saved.coverage).follows(row) {
      (result is some(Fetched { download, .. }) and times_in(download.regions, row) > 0)
        or (mode is :fetch(_) and (old @saved.coverage).holds(row, @now))
        or has_left_rows(result)
    }
  }

  // Whatever the clock does later, no older download can answer for a renewed region.
  claim every row: Row {
    if succeeds and renews(mode, old @saved.coverage, part, row) {
      result is some(Fetched { download, .. }) and every other in @saved.coverage.downloads {
        identical(other, download) or times_in(other.regions, row) == 0
      }
    }
  }

  // After a sync, what's followed is held, with each of the master's rows as often, and no others.
  claim every master_files: Files {
    every files: Files {
      if succeeds
          and source.has_files(master_files)
          and folder_has(@folder, files)
          and (old @saved).is_sound(files)
          and @now < @now + @saved.lifetime {
        every row: Row {
          if renews(mode, old @saved.coverage, part, row) {
            @saved.coverage.holds(row, @now)
              and times_fresh(@saved.coverage.downloads, files, row, @now)
                == times_stored(source.segments(), master_files, row)
          }
        }
      }
    }
  }

  // The loss of the old rows is never committed apart from their replacement.
  claim Replica.commit.calls.size <= 1
  claim before Replica.commit(_) {
    Replica.expire_early never called or Coverage.record returned _
  }

  // With nothing to fetch, it keeps the part of a file that's only unreadable.
  claim if succeeds and result is none {
    every older in old @saved.coverage.downloads {
      not older.is_fresh(@now) or @saved.coverage.has(older) or has_damaged_file(older)
    }
  }

  // A file that's in use is never written over, or removed after a failure.
  claim before segments.save(_, number, _) { number >= old @saved.next_segment }
  claim before segments.save(_, number, _) { has_saved_only_below(number) }

  claim before catalog.abandon(_, first_new) { first_new >= old @saved.next_segment }

  if source.id() != @saved.master_id { fail Refusal.wrong_master }
  @check_clock(trust_clock)
  if @saved.coverage.is_newer_than(source.change_count(), @now) { fail Refusal.older_copy }
  @accept_clock()
  _ = @saved.coverage.expire(@now)
  checked = @check_files(@layout().whole_table())

  // The check leaves a sound catalog, which has lost only what its bad files cost.
  prove stays_sound(@folder, old @saved, @saved)
  prove every older in old @saved.coverage.downloads {
    not older.is_fresh(@now)
      or (keeps_sound_part(@saved.coverage, older) and keeps_sound_part(checked.usable, older))
  }

  renewed: List<Region> = if mode is :sync {
    planner.clip(checked.usable.followed, part)
  } else {
    []
  }

  regions = planner.union(checked.usable.to_fetch(part, @now), renewed)
  if regions.is_empty() {
    bad_files.warn_of_unreadable(checked.unreadable, is_given_up: false)
    @commit()
    return none
  }

  // What's unreadable is given up, or it could come back with a second copy of a row.
  @saved.coverage = take checked.usable
  prove stays_sound(@folder, old @saved, @saved)
  first_new = @saved.next_segment
  catalog.abandon(@folder, first_new)  // A fetch that was killed may have filled the disk.
  held_before = @saved.coverage.downloads
  spec usable = @saved.coverage
  fetched = {
    @expire_early(renewed)
    spec rests = @saved.coverage.downloads
    (download, rows_left) = @download(mode, source, regions, limit)
    proof rewrites_keep_rests(@saved.coverage.downloads, rests, usable.downloads, renewed)
    counts: Changes? = if mode is :sync {
      changes.between(@folder, held_before, @saved.coverage.downloads + [download])
    } else {
      none
    }

    Fetched { download, counts, rows_left }
  } catch e {
    bad_files.warn_of_unreadable(checked.unreadable, is_given_up: false)
    catalog.abandon(@folder, first_new)
    fail e
  }

  // The older downloads have lost the renewed regions, and no others.
  prove every older in old @saved.coverage.downloads {
    not older.is_fresh(@now) or has_bad_file(older) or usable.has(older)
  }

  prove every older in usable.downloads { has_rest_of(@saved.coverage.downloads, older, renewed) }
  prove every row: Row {
    (times_in(renewed, row) > 0) == renews(mode, old @saved.coverage, part, row)
  }

  prove every older in usable.downloads {
    every row: Row {
      times_in(older.regions, row) == 0
        or times_in(renewed, row) > 0
        or @saved.coverage.still_has(older, row)
    }
  }

  // This comes before the commit, which may take effect even if it fails.
  bad_files.warn_of_unreadable(checked.unreadable, is_given_up: true)
  @saved.coverage.record(fetched.download)

  @commit() catch e {
    if is_uncommitted(@folder, first_new) { catalog.abandon(@folder, first_new) }
    fail e
  }

  fetched
}

// Whether no segment from `first_new` on is in use. It asks the disk, since a commit that fails may
// still have replaced the catalog.
fn is_uncommitted(folder: Path, first_new: Int) -> Bool {
  saved = load(folder) catch _ { return false }
  saved.next_segment <= first_new
}

// Takes these regions and their rows out of every download. Nothing is lost until the next commit,
// which has to record their replacement.
fn Replica.expire_early(edit self, renewed: [Region]) {
  claim if renewed.is_empty() { identical(@saved, old @saved) }
  claim if succeeds {
    every rest in @saved.coverage.downloads {
      any older in old @saved.coverage.downloads {
        rest.is_rest_of(older, renewed) and keeps_other_rows(@folder, rest, older, renewed)
      }
    }
  }

  claim if succeeds {
    every older in old @saved.coverage.downloads {
      has_rest_of(@saved.coverage.downloads, older, renewed)
    }
  }

  claim follow_the_same(@saved.coverage, old @saved.coverage)
  claim every row: Row {
    @saved.coverage.has_queued(row) == (old @saved.coverage).has_queued(row)
  }

  claim @saved.next_segment >= old @saved.next_segment and has_saved_only_below(@saved.next_segment)
  claim if succeeds { stays_sound(@folder, old @saved, @saved) }

  if renewed.is_empty() { return }
  spec before = @saved.coverage.downloads
  for at in reverse 0..@saved.coverage.downloads.size {
    invariant at <= @saved.coverage.downloads.size
    invariant every i in 0..at { identical(@saved.coverage.downloads[i], before[i]) }
    invariant every rest in @saved.coverage.downloads[at..] {
      any whole in before {
        rest.is_rest_of(whole, renewed) and keeps_other_rows(@folder, rest, whole, renewed)
      }
    }

    invariant every whole in before[at..] {
      has_rest_of(@saved.coverage.downloads[at..], whole, renewed)
    }

    invariant @saved.next_segment >= old @saved.next_segment
      and has_saved_only_below(@saved.next_segment)
    invariant stays_sound(@folder, old @saved, @saved)

    older = @saved.coverage.downloads[at]
    left = planner.subtract(older.regions, renewed)
    kept: List<Segment> = if left.is_empty() {
      []
    } else {
      segments.without_regions(@folder, edit @saved.next_segment, older.segments, renewed)
    }

    @saved.coverage.shrink(at, left, kept)
  }
}

spec fn keeps_other_rows(folder: Path, rest: Download, older: Download, renewed: [Region]) -> Bool {
  every files: Files {
    if folder_has(folder, files) and older.describes(files) {
      every row: Row {
        times_in(renewed, row) > 0
          or times_stored(rest.segments, files, row) == times_stored(older.segments, files, row)
      }
    }
  }
}

spec fn has_rest_of(downloads: [Download], older: Download, renewed: [Region]) -> Bool {
  (any rest in downloads { rest.is_rest_of(older, renewed) }) or every row: Row {
    times_in(older.regions, row) == 0 or times_in(renewed, row) > 0
  }
}

// Stores the regions' rows, which don't count until they're recorded and committed. Also returns
// how many rows it left.
fn Replica.download(
  edit self,
  mode: Mode,
  source: Master,
  regions: [Region],
  limit: RowLimit,
) -> (Download, Int) {
  claim if succeeds { segments.save never failed and Segment.read never failed }
  claim if succeeds and result.1 == 0 { identical(result.0.regions, regions) }
  claim if succeeds { mode.allows(result.0, result.1) }
  claim if succeeds and @now < @now + @saved.lifetime { result.0.is_fresh(@now) }
  claim if succeeds {
    every row: Row { times_in(result.0.regions, row) <= times_in(regions, row) }
  }

  claim if succeeds {
    are_rewrites(@saved.coverage.downloads, old @saved.coverage.downloads)
  }

  claim every master_files: Files {
    every files: Files {
      if succeeds and source.has_files(master_files) and folder_has(@folder, files) {
        result.0.describes(files) and every row: Row {
          times_stored(result.0.segments, files, row)
            == times_offered(source.segments(), master_files, result.0.regions, row)
        }
      }
    }
  }

  // The older downloads lose the rows whose keys this one has, and no others.
  claim every files: Files {
    if succeeds and folder_has(@folder, files) {
      every at, older in old @saved.coverage.downloads {
        every row: Row {
          times_stored(@saved.coverage.downloads[at].segments, files, row)
            == if row.get(key_column) is some(key) and has_key(result.0.segments, files, key) {
              0
            } else {
              times_stored(older.segments, files, row)
            }
        }
      }
    }
  }

  claim if succeeds {
    stays_sound(@folder, old @saved, @saved)
      and are_numbered_below(result.0.segments, @saved.next_segment)
  }

  copied = if mode is :fetch(some(max_rows)) {
    copy_first_rows(source, regions, max_rows, @folder, edit @saved.next_segment, limit)
  } else {
    copy_rows(source, regions, @folder, edit @saved.next_segment, limit)
  }

  @remove_older_copies(copied.keys)
  download = Download {
    regions: copied.regions,
    fetched_at: @now,
    expires_at: @now + @saved.lifetime,
    segments: copied.segments,
    master_change_count: source.change_count(),
  }

  (download, copied.rows_left)
}

// A row that was corrected in the master can move from a region that's held to one that's being
// fetched. Only the newer copy is kept.
fn Replica.remove_older_copies(edit self, keys: Set<Value>) {
  claim are_rewrites(@saved.coverage.downloads, old @saved.coverage.downloads)
  claim every files: Files {
    if succeeds and folder_has(@folder, files) {
      every at, older in old @saved.coverage.downloads {
        lacks_just(keys, @saved.coverage.downloads[at], older, files)
      }
    }
  }

  claim @saved.next_segment >= old @saved.next_segment and has_saved_only_below(@saved.next_segment)
  claim if succeeds { stays_sound(@folder, old @saved, @saved) }

  if keys.is_empty() { return }
  spec before = @saved.coverage.downloads
  for at in 0..@saved.coverage.downloads.size {
    invariant are_rewrites(@saved.coverage.downloads, before)
    invariant every later in at..before.size {
      identical(@saved.coverage.downloads[later], before[later])
    }

    invariant every files: Files {
      if folder_has(@folder, files) {
        every done in 0..at {
          lacks_just(keys, @saved.coverage.downloads[done], before[done], files)
        }
      }
    }

    invariant @saved.next_segment >= old @saved.next_segment
      and has_saved_only_below(@saved.next_segment)
    invariant stays_sound(@folder, old @saved, @saved)

    kept = segments.without_rows(
      @folder,
      edit @saved.next_segment,
      @saved.coverage.downloads[at].segments,
      row => schema.has_key_in(row, keys),
    )
    @saved.coverage.replace_segments(at, kept)
  }
}

spec fn are_rewrites(after: [Download], before: [Download]) -> Bool {
  after.size == before.size and every at in 0..before.size { after[at].is_rewrite_of(before[at]) }
}

// Taking moved rows out of the older downloads' files leaves their regions as they were.
proof fn rewrites_keep_rests(
  after: [Download],
  rests: [Download],
  wholes: [Download],
  renewed: [Region],
) {
  require are_rewrites(after, rests), every older in wholes { has_rest_of(rests, older, renewed) }

  claim every older in wholes { has_rest_of(after, older, renewed) }
}

spec fn lacks_just(keys: Set<Value>, after: Download, before: Download, files: Files) -> Bool {
  every row: Row {
    times_stored(after.segments, files, row)
      == if schema.has_key_in(row, keys) { 0 } else { times_stored(before.segments, files, row) }
  }
}

// Removes the downloads that have expired, and returns how many there were.
pub fn Replica.expire(edit self, trust_clock: Bool) -> Int {
  claim if succeeds { @is_committed() and stays_sound(@folder, old @saved, @saved) }
  claim (fails Refusal(_)) == (not trust_clock and (old @saved).is_clock_far_behind(@now))
  claim if fails Refusal(_) { identical(@saved, old @saved) and has_touched_no_file() }
  claim if succeeds { accepts_clock(@saved, old @saved, @now) }
  claim every download in old @saved.coverage.downloads {
    fails Refusal(_) or @saved.coverage.has(download) == download.is_fresh(@now)
  }

  // However far back the clock is, no download is lost before its own date of expiry.
  claim every download in old @saved.coverage.downloads {
    trust_clock or @now >= download.expires_at or @saved.coverage.has(download)
  }

  claim every row: Row {
    @saved.coverage.has_queued(row) == (old @saved.coverage).has_queued(row)
  }

  claim follow_the_same(@saved.coverage, old @saved.coverage)
  claim before catalog.make_room(_, in_use) {
    every download in old @saved.coverage.downloads {
      not download.is_fresh(old @now) or every segment in download.segments { in_use.has(segment) }
    }
  }

  @check_clock(trust_clock)
  @accept_clock()
  count = @saved.coverage.expire(@now)
  @commit() catch io.Error { reason: :full, .. } {
    catalog.make_room(@folder, @segments_in_use())
    @commit()
  }

  count
}

fn Replica.check_clock(self, trust_clock: Bool) {
  if not trust_clock and @saved.is_clock_far_behind(@now) { fail Refusal.clock_behind }
}

// Once this is committed, the same clock needs no `--trust-clock`.
fn Replica.accept_clock(edit self) {
  if @saved.is_clock_far_behind(@now) {
    @saved.started_at = @now
    @saved.latest_download_at = @saved.coverage.latest_held(@now)
  }
}

// Whether the latest commit saved the replica as it is now.
spec fn Replica.is_committed(self) -> Bool {
  last Replica.commit(committed) returned _ and identical(committed.saved, @saved)
}

fn Replica.commit(self) {
  claim if succeeds {
    any catalog.commit(folder, _, contents, _) returned _ {
      folder == @folder and contents == bytes.encode(@saved)
    }
  }

  // An expired download keeps its files too, since it's the clock that may be wrong.
  claim before catalog.commit(_, _, _, in_use) {
    every download in @saved.coverage.downloads {
      every segment in download.segments { in_use.has(segment) }
    }
  }

  catalog.commit(@folder, :replica, bytes.encode(@saved), @segments_in_use())
}

fn Replica.segments_in_use(self) -> List<Segment> {
  @saved.coverage.downloads.flat_map(download => copy download.segments)
}
