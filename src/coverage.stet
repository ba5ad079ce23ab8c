// What a replica holds, follows and is waiting for. Nothing here touches a file or the clock.
import bytes { Bytes }
import ./download { Download }
import ./planner { Plan }
import ./region { Region, Row, times_in }
import ./segments { Files, Segment, are_in_bounds, times_stored }
import ./values { Value, Values }

part coverage/wanted, coverage/saved_form

pub type Coverage {
  pub readonly downloads: List<Download> = [],
  queue: List<Region> = [],
  pub readonly followed: List<Region> = [],
}
  // Nothing is queued twice, so no row is fetched twice.
  claim every method {
    if is_disjoint(old @queue) { is_disjoint(@queue) }
  }

pub fn Coverage.new() -> Coverage {
  claim result.downloads.is_empty() and result.queue.is_empty() and result.followed.is_empty()

  Coverage {}
}

// ## What's held
// The regions that haven't expired, with neighbors combined.
pub fn Coverage.held(self, now: Moment) -> List<Region> {
  claim every row: Row { (times_in(result, row) > 0) == @holds(row, now) }

  var regions = List<Region>()
  for at, download in @downloads {
    invariant every row: Row {
      (times_in(regions, row) > 0) == any earlier in @downloads[..at] {
        earlier.is_fresh(now) and times_in(earlier.regions, row) > 0
      }
    }

    if download.is_fresh(now) { regions.extend(download.regions) }
  }

  planner.combine(regions)
}

pub fn Coverage.plan(self, request: Region, now: Moment) -> Plan {
  claim every row: Row {
    times_in(result.local, row) == Int(request.has(row) and @holds(row, now))
      and times_in(result.remaining, row) == Int(request.has(row) and not @holds(row, now))
  }

  planner.plan(request, @held(now))
}

pub fn Coverage.fresh_segments(self, now: Moment) -> List<Segment> {
  claim every segment in result {
    any download in @downloads { download.is_fresh(now) and download.segments.has(segment) }
  }

  var fresh = List<Segment>()
  for download in @downloads {
    if download.is_fresh(now) { fresh.extend(download.segments) }
  }

  fresh
}

// Whether an unexpired download came from a master that had had more changes than this.
pub fn Coverage.is_newer_than(self, change_count: Int, now: Moment) -> Bool {
  @downloads.any(download => download.is_fresh(now) and download.master_change_count > change_count)
}

// The latest date of any unexpired download.
pub fn Coverage.latest_held(self, now: Moment) -> Moment? {
  claim @is_latest_held(result, now)

  @downloads.filter(download => download.is_fresh(now)).map(download => download.fetched_at).max()
}

// ## Changing the downloads
// Moves the download's regions from the queue to what's held.
pub fn Coverage.record(edit self, download: Download) {
  claim identical(@downloads, old @downloads + [download])
  claim every older: Download {
    every row: Row {
      not (old self).still_has(older, row) or @still_has(older, row)
    }
  }

  claim every row: Row {
    @has_queued(row) == ((old self).has_queued(row) and times_in(download.regions, row) == 0)
  }

  // It alone answers for a row that's in no older download's regions.
  claim every files: Files {
    every row: Row {
      every now: Moment {
        if download.is_fresh(now)
            and times_in(download.regions, row) > 0
            and every older in old @downloads { times_in(older.regions, row) == 0 } {
          times_fresh(@downloads, files, row, now) == times_stored(download.segments, files, row)
        }
      }
    }
  }

  @queue = planner.subtract(@queue, download.regions)
  @downloads.push(download)
}

// Forgets the downloads that have expired, and returns how many there were.
pub fn Coverage.expire(edit self, now: Moment) -> Int {
  claim every row: Row { @holds(row, now) == (old self).holds(row, now) }
  claim every download in @downloads { download.is_fresh(now) }
  claim identical(@queue, old @queue)

  count_before = @downloads.size
  @downloads.retain(download => download.is_fresh(now))
  count_before - @downloads.size
}

// Leaves a download just these regions and their rows, or forgets it if there are no regions.
pub fn Coverage.shrink(
  edit self,
  download_at: Int,
  take regions: List<Region>,
  take segments: List<Segment>,
) {
  if regions.is_empty() {
    _ = @downloads.remove(download_at)
  } else {
    @downloads[download_at].regions = regions
    @downloads[download_at].segments = segments
  }
}

pub fn Coverage.replace_segments(edit self, download_at: Int, take segments: List<Segment>) {
  claim identical(@downloads, (old @downloads).with_item_at(download_at, Download {
    ..(old @downloads)[download_at],
    segments: old segments,
  }))

  claim identical(@queue, old @queue)

  @downloads[download_at].segments = segments
}

pub fn Coverage.replace_downloads(edit self, take downloads: List<Download>) {
  @downloads = downloads
}

// ## Terms and lemmas for claims
pub spec fn Coverage.holds(self, row: [Value], now: Moment) -> Bool {
  any download in @downloads {
    download.is_fresh(now) and times_in(download.regions, row) > 0
  }
}

pub spec fn Coverage.has(self, download: Download) -> Bool {
  any each in @downloads { identical(each, download) }
}

// Whether the row is in the regions of a download that has the older one's dates.
pub spec fn Coverage.still_has(self, older: Download, row: Row) -> Bool {
  any kept in @downloads { kept.is_dated_as(older) and times_in(kept.regions, row) > 0 }
}

pub spec fn Coverage.describes(self, files: Files) -> Bool {
  every download in @downloads { download.describes(files) }
}

pub spec fn Coverage.is_part_of(self, before: Coverage) -> Bool {
  every part in @downloads {
    any whole in before.downloads { part.is_part_of(whole) }
  }
}

pub spec fn Coverage.is_latest_held(self, date: Moment?, now: Moment) -> Bool {
  latest = date else return every each in @downloads { not each.is_fresh(now) }
  (any each in @downloads { each.is_fresh(now) and each.fetched_at == latest })
    and every each in @downloads { not each.is_fresh(now) or each.fetched_at <= latest }
}

// How many copies of the row the unexpired downloads hold.
pub spec fn times_fresh(downloads: [Download], files: Files, row: Row, now: Moment) -> Int {
  downloads.sum(download => if download.is_fresh(now) and times_in(download.regions, row) > 0 {
    times_stored(download.segments, files, row)
  } else {
    0
  })
}

pub proof fn none_unless_held(downloads: [Download], files: Files, row: Row, now: Moment) {
  claim if every each in downloads { not each.is_fresh(now) or times_in(each.regions, row) == 0 } {
    times_fresh(downloads, files, row, now) == 0
  }

  if downloads.size > 0 {
    none_unless_held(downloads[..downloads.size - 1], files, row, now)
  }
}

// Whether an unexpired download covers the row, and has no more than this many copies of it.
pub spec fn Coverage.has_at_most(self, copies: Int, files: Files, row: Row, now: Moment) -> Bool {
  any download in @downloads {
    download.is_fresh(now)
      and times_in(download.regions, row) > 0
      and times_stored(download.segments, files, row) <= copies
  }
}

// What's still held has all the rows that its download had there.
pub proof fn held_rows_are_kept(
  before: Coverage,
  after: Coverage,
  files: Files,
  row: Row,
  now: Moment,
) {
  claim if after.is_part_of(before) and before.describes(files) and after.holds(row, now) {
    before.has_at_most(times_fresh(after.downloads, files, row, now), files, row, now)
  }
}
