// Works out what bad files cost their downloads. Nothing here touches a file.
part of bad_files

pub data LostParts { files: List<FileCost> = [], regions: List<Region> = [] }
pub data FileCost { name: Text, costs_whole_download: Bool }

// Takes what these bad files cost out of the unexpired downloads, and queues it again.
fn requeue_lost_parts(edit state: Coverage, bad: [Segment], now: Moment) -> LostParts {
  // What's kept has its own dates, and all of its rows.
  claim state.is_part_of(old state)
  claim every download in (old state).downloads {
    state.has(download) or any segment in download.segments { bad.has(segment) }
  }

  claim has_all_but(state, old state, bad)
  claim every row: Row {
    (times_in(result.regions, row) > 0) == any download in (old state).downloads {
      download.is_fresh(now)
        and times_in(download.regions, row) > 0
        and would_lose(download, bad, row)
    }
  }

  claim every row: Row {
    state.has_queued(row) == ((old state).has_queued(row) or times_in(result.regions, row) > 0)
  }

  claim identical(state.followed, (old state).followed)

  if bad.is_empty() { return LostParts {} }
  var lost = LostParts {}, kept = List<Download>()
  for download in state.downloads {
    own = download.segments.filter(segment => bad.has(segment))
    if own.is_empty() or not download.is_fresh(now) {
      kept.push(download)
      continue
    }

    Remains { rest, lost_regions } = without_files(download, bad)
    costs_whole_download = rest.regions.is_empty()
    lost.files.append(own.map(segment => FileCost { name: segment.name(), costs_whole_download }))
    lost.regions.append(lost_regions)
    if not costs_whole_download { kept.push(rest) }
  }

  state.replace_downloads(kept)
  state.enqueue(lost.regions)
  lost
}

// What's left of a download, and the regions that its bad files cost it.
data Remains { rest: Download, lost_regions: List<Region> }

fn without_files(download: Download, bad: [Segment]) -> Remains {
  require download.segments.any(segment => bad.has(segment))

  claim result.rest.is_part_of(download)
  claim every segment: Segment {
    result.rest.segments.has(segment) == (download.segments.has(segment) and not bad.has(segment))
  }

  claim every row: Row {
    times_in(result.rest.regions, row)
      == if would_lose(download, bad, row) { 0 } else { times_in(download.regions, row) }
  }

  claim every row: Row {
    (times_in(result.lost_regions, row) > 0)
      == (times_in(download.regions, row) > 0 and would_lose(download, bad, row))
  }

  sound = download.segments.filter(segment => not bad.has(segment))
  if sound.is_empty() {
    nothing = Download { ..download, regions: [], segments: [] }
    return Remains { rest: nothing, lost_regions: download.regions }
  }

  bounds = download.segments.filter(segment => bad.has(segment)).map(segment => copy segment.bounds)
  parts = planner.divide(download.regions, bounds)
  prove every files: Files {
    every row: Row {
      if are_in_bounds(download.segments, files) and times_in(bounds, row) == 0 {
        times_stored(sound, files, row) == times_stored(download.segments, files, row)
      }
    }
  } by {
    keeps_rows_outside(download.segments, bad, files, row)
  }

  rest = Download {
    ..download,
    regions: parts.remaining,
    segments: sound,
    lost_bounds: download.lost_bounds + bounds,
  }

  Remains { rest, lost_regions: parts.local }
}

// ## Terms and lemmas for the proofs
// Whether losing these files costs a download this row. With no other file, it goes whole.
spec fn would_lose(download: Download, bad: [Segment], row: Row) -> Bool {
  any segment in download.segments {
    bad.has(segment)
      and (segment.bounds.has(row) or every other in download.segments { bad.has(other) })
  }
}

// Whether the download has just the whole one's files, or lacks only bad ones.
spec fn has_files_of(download: Download, whole: Download, bad: [Segment]) -> Bool {
  (every segment in download.segments { whole.segments.has(segment) })
    and every segment in whole.segments { download.segments.has(segment) or bad.has(segment) }
}

// Whether each download still has all that these files don't cost it.
spec fn has_all_but(after: Coverage, before: Coverage, bad: [Segment]) -> Bool {
  every whole in before.downloads {
    every row: Row {
      times_in(whole.regions, row) == 0
        or would_lose(whole, bad, row)
        or any kept in after.downloads {
          kept.is_dated_as(whole)
            and times_in(kept.regions, row) > 0
            and has_files_of(kept, whole, bad)
        }
    }
  }
}

proof fn keeps_rows_outside(stored: [Segment], bad: [Segment], files: Files, row: Row) {
  claim if are_in_bounds(stored, files)
      and every segment in stored { not (bad.has(segment) and segment.bounds.has(row)) } {
    times_stored(stored.filter(segment => not bad.has(segment)), files, row)
      == times_stored(stored, files, row)
  }

  if stored.size > 0 {
    keeps_rows_outside(stored[..stored.size - 1], bad, files, row)
  }
}

// Losing some files and then others costs no more than losing them all at once.
proof fn losses_add_up(
  before: Coverage,
  first: [Segment],
  between: Coverage,
  second: [Segment],
  after: Coverage,
) {
  require has_all_but(between, before, first), has_all_but(after, between, second)
  require between.is_part_of(before), after.is_part_of(between)

  claim after.is_part_of(before)
  claim every whole in before.downloads {
    every row: Row {
      times_in(whole.regions, row) == 0
        or would_lose(whole, first + second, row)
        or after.still_has(whole, row)
    }
  }

  prove every whole in before.downloads {
    every kept in between.downloads {
      every row: Row {
        if has_files_of(kept, whole, first) and would_lose(kept, second, row) {
          would_lose(whole, first + second, row)
        }
      }
    }
  }
}
