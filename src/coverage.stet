// What a replica holds, follows and is waiting for. Nothing here touches a file or the clock.
import bytes { Bytes }
import ./planner { Plan }
import ./region { Region, Row, times_in }
import ./segments { Files, Segment, are_in_bounds, times_stored }
import ./values { Value, Values }

// What's still held of one fetch or sync. Its regions shrink when a sync renews a part, or a bad
// file loses one. Its segments have every row that the master had in those regions, apart from any
// that a later download found elsewhere. With no segments, the regions are known to be empty.
pub data Download {
  regions: List<Region>,
  fetched_at: Moment,
  expires_at: Moment,
  segments: List<Segment>,
  master_change_count: Int = 0,  // One that was saved without this refuses no copy of the master.

  // The bounds of each bad file that it has given up, which are no longer in its regions. Its other
  // files may have rows there too, and those aren't held.
  lost_bounds: List<Region> = [],
}

pub fn Download.has_lost(self, row: [Value]) -> Bool { @lost_bounds.any(bounds => bounds.has(row)) }

pub type Coverage {
  pub readonly downloads: List<Download> = [],
  queue: List<Region> = [],
  pub readonly followed: List<Region> = [],
}
  // Nothing is queued twice, so no row is fetched twice.
  claim every method {
    if is_disjoint(old @queue) { is_disjoint(@queue) }
  }

// Each long list is saved once, with a stub in each column that has it.
pub data SavedCoverage {
  downloads: List<Download> = [],
  queue: List<Region> = [],
  followed: List<Region> = [],
  long_lists: List<Values> = [],
  stubs: Map<Int, Int> = Map(),  // From a place in `each_column`'s order, to one in `long_lists`.
}

pub SavedCoverage is Bytes

pub Coverage is StandIn {
  fn stand_in(self) -> SavedCoverage {
    var saved = SavedCoverage { downloads: @downloads, queue: @queue, followed: @followed }
    var long_lists = values.Distinct(), stubs = Map<Int, Int>()
    saved.each_column((place, edit allowed) => if allowed.is_long() {
      stubs[place] = long_lists.add(allowed)
      allowed = values.only(Set())
    })

    SavedCoverage { ..saved, long_lists: long_lists.sets, stubs }
  }

  fn from_stand_in(take saved: SavedCoverage) -> Coverage? {
    var lists = Map<Int, Values>()
    for place, number in saved.stubs { lists[place] = try saved.long_lists.get(number) }
    saved.each_column((place, edit allowed) => if lists.get(place) is some(list) {
      allowed = copy list
    })

    Coverage { downloads: saved.downloads, queue: saved.queue, followed: saved.followed }
  }
}

// Catalogs depend on this order.
fn SavedCoverage.each_column(edit self, visit: fn(Int, edit Values)) {
  var place = 0
  for edit download in @downloads { each_column_in(edit download.regions, edit place, visit) }
  each_column_in(edit @queue, edit place, visit)
  each_column_in(edit @followed, edit place, visit)
}

fn each_column_in(edit regions: List<Region>, edit place: Int, visit: fn(Int, edit Values)) {
  for edit piece in regions {
    for edit allowed in piece.columns {
      visit(place, edit allowed)
      place += 1
    }
  }
}

pub fn Coverage.new() -> Coverage {
  claim result.downloads.is_empty() and result.queue.is_empty() and result.followed.is_empty()

  Coverage {}
}

// Setting the clock back a little costs nothing. But a download that's dated a whole lifetime ahead
// isn't trusted, or one fetch with a wrong clock could be trusted for years.
pub fn Download.is_fresh(self, now: Moment) -> Bool {
  claim if now >= @expires_at { not result }
  claim if @fetched_at <= now < @expires_at { result }
  claim if now < @fetched_at < @expires_at {
    result == (@fetched_at.micros() - now.micros() < @expires_at.micros() - @fetched_at.micros())
  }

  now < @expires_at and not @is_far_ahead(now)
}

// Whether it's dated a whole lifetime or more ahead of the clock.
fn Download.is_far_ahead(self, now: Moment) -> Bool {
  @fetched_at - now >= @expires_at - @fetched_at
}

pub fn Coverage.is_clock_far_behind(self, now: Moment) -> Bool {
  @downloads.any(download => download.is_far_ahead(now))
}

// The latest date of any unexpired download.
pub fn Coverage.latest_held(self, now: Moment) -> Moment? {
  claim @is_latest_held(result, now)

  @downloads.filter(download => download.is_fresh(now)).map(download => download.fetched_at).max()
}

pub spec fn Coverage.is_latest_held(self, date: Moment?, now: Moment) -> Bool {
  latest = date else return every each in @downloads { not each.is_fresh(now) }
  (any each in @downloads { each.is_fresh(now) and each.fetched_at == latest })
    and every each in @downloads { not each.is_fresh(now) or each.fetched_at <= latest }
}

pub spec fn Coverage.holds(self, row: [Value], now: Moment) -> Bool {
  any download in @downloads {
    download.is_fresh(now) and times_in(download.regions, row) > 0
  }
}

// How many copies of the row the unexpired downloads hold.
pub spec fn times_fresh(downloads: [Download], files: Files, row: Row, now: Moment) -> Int {
  downloads.sum(download => if download.is_fresh(now) and times_in(download.regions, row) > 0 {
    times_stored(download.segments, files, row)
  } else {
    0
  })
}

pub proof fn none_unless_held(downloads: [Download], files: Files, row: Row, now: Moment) {
  claim if every each in downloads { not each.is_fresh(now) or times_in(each.regions, row) == 0 } {
    times_fresh(downloads, files, row, now) == 0
  }

  if downloads.size > 0 {
    none_unless_held(downloads[..downloads.size - 1], files, row, now)
  }
}

pub spec fn Coverage.has(self, download: Download) -> Bool {
  any each in @downloads { identical(each, download) }
}

// Whether each download's rows are inside its files' bounds, and either in its regions or lost.
pub spec fn Coverage.describes(self, files: Files) -> Bool {
  every download in @downloads { download.describes(files) }
}

pub spec fn Download.describes(self, files: Files) -> Bool {
  are_in_bounds(@segments, files) and every row: Row {
    times_stored(@segments, files, row) == 0 or (times_in(@regions, row) > 0) != @has_lost(row)
  }
}

// Whether they differ only in their files.
pub spec fn Download.is_rewrite_of(self, older: Download) -> Bool {
  identical(self, Download { ..older, segments: @segments })
}

// Whether it's what's left of the older one without these regions.
pub spec fn Download.is_rest_of(self, older: Download, renewed: [Region]) -> Bool {
  @is_dated_as(older) and every row: Row {
    times_in(@regions, row)
      == if times_in(renewed, row) > 0 { 0 } else { times_in(older.regions, row) }
  }
}

pub spec fn Download.is_dated_as(self, other: Download) -> Bool {
  @fetched_at == other.fetched_at
    and @expires_at == other.expires_at
    and @master_change_count == other.master_change_count
}

// Whether the row is in the regions of a download that has the older one's dates.
pub spec fn Coverage.still_has(self, older: Download, row: Row) -> Bool {
  any kept in @downloads { kept.is_dated_as(older) and times_in(kept.regions, row) > 0 }
}

pub spec fn Coverage.has_queued(self, row: [Value]) -> Bool { times_in(@queue, row) > 0 }

pub spec fn Coverage.follows(self, row: [Value]) -> Bool { times_in(@followed, row) > 0 }

spec fn is_disjoint(regions: [Region]) -> Bool {
  every row: Row { times_in(regions, row) <= 1 }
}

// Whether an unexpired download came from a master that had had more changes than this.
pub fn Coverage.is_newer_than(self, change_count: Int, now: Moment) -> Bool {
  @downloads.any(download => download.is_fresh(now) and download.master_change_count > change_count)
}

// The regions that haven't expired, with neighbors combined.
pub fn Coverage.held(self, now: Moment) -> List<Region> {
  claim every row: Row { (times_in(result, row) > 0) == @holds(row, now) }

  var regions = List<Region>()
  for at, download in @downloads {
    invariant every row: Row {
      (times_in(regions, row) > 0) == any earlier in @downloads[..at] {
        earlier.is_fresh(now) and times_in(earlier.regions, row) > 0
      }
    }

    if download.is_fresh(now) { regions.extend(download.regions) }
  }

  planner.combine(regions)
}

pub fn Coverage.fresh_segments(self, now: Moment) -> List<Segment> {
  claim every segment in result {
    any download in @downloads { download.is_fresh(now) and download.segments.has(segment) }
  }

  var fresh = List<Segment>()
  for download in @downloads {
    if download.is_fresh(now) { fresh.extend(download.segments) }
  }

  fresh
}

pub fn Coverage.plan(self, request: Region, now: Moment) -> Plan {
  claim every row: Row {
    times_in(result.local, row) == Int(request.has(row) and @holds(row, now))
      and times_in(result.remaining, row) == Int(request.has(row) and not @holds(row, now))
  }

  planner.plan(request, @held(now))
}

// What a fetch of this part of the table has to ask the master for.
pub fn Coverage.to_fetch(self, part: Region, now: Moment) -> List<Region> {
  claim every row: Row {
    (times_in(result, row) > 0)
      == (part.has(row) and (@has_queued(row) or @follows(row)) and not @holds(row, now))
  }

  claim if is_disjoint(@queue) { is_disjoint(result) }

  wanted = planner.union(planner.clip(@queue, part), planner.clip(@followed, part))
  planner.subtract(wanted, @held(now))
}

pub fn Coverage.follow(edit self, wanted: Region) {
  claim every row: Row {
    @follows(row) == ((old self).follows(row) or wanted.has(row))
  }

  claim identical(@downloads, old @downloads) and identical(@queue, old @queue)

  if not wanted.is_empty() { @followed = planner.union(@followed, [wanted]) }
}

pub fn Coverage.unfollow(edit self, unwanted: Region) {
  claim every row: Row {
    @follows(row) == ((old self).follows(row) and not unwanted.has(row))
  }

  claim identical(@downloads, old @downloads) and identical(@queue, old @queue)

  @followed = planner.subtract(@followed, [unwanted])
}

pub fn Coverage.enqueue(edit self, regions: [Region]) {
  claim every row: Row {
    @has_queued(row) == ((old self).has_queued(row) or times_in(regions, row) > 0)
  }

  claim identical(@downloads, old @downloads)

  @queue = planner.union(@queue, regions)
}

pub fn Coverage.cancel(edit self, unwanted: Region) {
  claim every row: Row {
    @has_queued(row) == ((old self).has_queued(row) and not unwanted.has(row))
  }

  claim identical(@downloads, old @downloads)

  @queue = planner.subtract(@queue, [unwanted])
}

// Moves the download's regions from the queue to what's held.
pub fn Coverage.record(edit self, download: Download) {
  claim identical(@downloads, old @downloads + [download])
  claim every older: Download {
    every row: Row {
      not (old self).still_has(older, row) or @still_has(older, row)
    }
  }

  claim every row: Row {
    @has_queued(row) == ((old self).has_queued(row) and times_in(download.regions, row) == 0)
  }

  // It alone answers for a row that's in no older download's regions.
  claim every files: Files {
    every row: Row {
      every now: Moment {
        if download.is_fresh(now)
            and times_in(download.regions, row) > 0
            and every older in old @downloads { times_in(older.regions, row) == 0 } {
          times_fresh(@downloads, files, row, now) == times_stored(download.segments, files, row)
        }
      }
    }
  }

  @queue = planner.subtract(@queue, download.regions)
  @downloads.push(download)
}

// Whether it has the whole one's dates, some of its files and regions, and all its rows in those.
pub spec fn Download.is_part_of(self, whole: Download) -> Bool {
  @is_dated_as(whole)
    and (every segment in @segments { whole.segments.has(segment) })
    and (every row: Row { times_in(@regions, row) <= times_in(whole.regions, row) })
    and every files: Files {
      if whole.describes(files) {
        @describes(files) and every row: Row {
          times_in(@regions, row) == 0
            or times_stored(@segments, files, row) == times_stored(whole.segments, files, row)
        }
      }
    }
}

pub spec fn Coverage.is_part_of(self, before: Coverage) -> Bool {
  every part in @downloads {
    any whole in before.downloads { part.is_part_of(whole) }
  }
}

// What's still held has all the rows that its download had there.
pub proof fn held_rows_are_kept(
  before: Coverage,
  after: Coverage,
  files: Files,
  row: Row,
  now: Moment,
) {
  claim if after.is_part_of(before) and before.describes(files) and after.holds(row, now) {
    before.has_at_most(times_fresh(after.downloads, files, row, now), files, row, now)
  }
}

// Whether an unexpired download covers the row, and has no more than this many copies of it.
pub spec fn Coverage.has_at_most(self, copies: Int, files: Files, row: Row, now: Moment) -> Bool {
  any download in @downloads {
    download.is_fresh(now)
      and times_in(download.regions, row) > 0
      and times_stored(download.segments, files, row) <= copies
  }
}

pub fn Coverage.replace_downloads(edit self, take downloads: List<Download>) {
  @downloads = downloads
}

pub fn Coverage.replace_segments(edit self, download_at: Int, take segments: List<Segment>) {
  claim identical(@downloads, (old @downloads).with_item_at(download_at, Download {
    ..(old @downloads)[download_at],
    segments: old segments,
  }))

  claim identical(@queue, old @queue)

  @downloads[download_at].segments = segments
}

// Leaves a download just these regions and their rows, or forgets it if there are no regions.
pub fn Coverage.shrink(
  edit self,
  download_at: Int,
  take regions: List<Region>,
  take segments: List<Segment>,
) {
  if regions.is_empty() {
    _ = @downloads.remove(download_at)
  } else {
    @downloads[download_at].regions = regions
    @downloads[download_at].segments = segments
  }
}

// Forgets the downloads that have expired, and returns how many there were.
pub fn Coverage.expire(edit self, now: Moment) -> Int {
  claim every row: Row { @holds(row, now) == (old self).holds(row, now) }
  claim every download in @downloads { download.is_fresh(now) }
  claim identical(@queue, old @queue)

  count_before = @downloads.size
  @downloads.retain(download => download.is_fresh(now))
  count_before - @downloads.size
}
