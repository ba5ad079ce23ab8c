// One download: its regions, its dates and its files.
import ./region { Region, Row, times_in }
import ./segments { Files, Segment, are_in_bounds, times_stored }
import ./values { Value }

// What's still held of one fetch or sync. Its regions shrink when a sync renews a part, or a bad
// file loses one. Its segments have every row that the master had in those regions, apart from any
// that a later download found elsewhere. With no segments, the regions are known to be empty.
pub data Download {
  regions: List<Region>,
  fetched_at: Moment,
  expires_at: Moment,
  segments: List<Segment>,
  master_change_count: Int = 0,  // One that was saved without this refuses no copy of the master.

  // The bounds of each bad file that it has given up, which are no longer in its regions. Its other
  // files may have rows there too, and those aren't held.
  lost_bounds: List<Region> = [],
}

pub fn Download.has_lost(self, row: [Value]) -> Bool { @lost_bounds.any(bounds => bounds.has(row)) }

// Setting the clock back a little costs nothing. But a download that's dated a whole lifetime ahead
// isn't trusted, or one fetch with a wrong clock could be trusted for years.
pub fn Download.is_fresh(self, now: Moment) -> Bool {
  claim if now >= @expires_at { not result }
  claim if @fetched_at <= now < @expires_at { result }
  claim if now < @fetched_at < @expires_at {
    result == (@fetched_at.micros() - now.micros() < @expires_at.micros() - @fetched_at.micros())
  }

  now < @expires_at and not @is_far_ahead(now)
}

// Whether it's dated a whole lifetime or more ahead of the clock.
pub fn Download.is_far_ahead(self, now: Moment) -> Bool {
  @fetched_at - now >= @expires_at - @fetched_at
}

// ## Terms for claims
// Whether its rows are inside its files' bounds, and either in its regions or lost.
pub spec fn Download.describes(self, files: Files) -> Bool {
  are_in_bounds(@segments, files) and every row: Row {
    times_stored(@segments, files, row) == 0 or (times_in(@regions, row) > 0) != @has_lost(row)
  }
}

pub spec fn Download.is_dated_as(self, other: Download) -> Bool {
  @fetched_at == other.fetched_at
    and @expires_at == other.expires_at
    and @master_change_count == other.master_change_count
}

// Whether they differ only in their files.
pub spec fn Download.is_rewrite_of(self, older: Download) -> Bool {
  identical(self, Download { ..older, segments: @segments })
}

// Whether it's what's left of the older one without these regions.
pub spec fn Download.is_rest_of(self, older: Download, renewed: [Region]) -> Bool {
  @is_dated_as(older) and every row: Row {
    times_in(@regions, row)
      == if times_in(renewed, row) > 0 { 0 } else { times_in(older.regions, row) }
  }
}

// Whether it has the whole one's dates, some of its files and regions, and all its rows in those.
pub spec fn Download.is_part_of(self, whole: Download) -> Bool {
  @is_dated_as(whole)
    and (every segment in @segments { whole.segments.has(segment) })
    and (every row: Row { times_in(@regions, row) <= times_in(whole.regions, row) })
    and every files: Files {
      if whole.describes(files) {
        @describes(files) and every row: Row {
          times_in(@regions, row) == 0
            or times_stored(@segments, files, row) == times_stored(whole.segments, files, row)
        }
      }
    }
}
