// What a replica does about bad files of rows. A file is *bad* if it's damaged, which includes
// missing, or if it's unreadable. The part of its download within its bounds is then *lost*: it's
// queued instead of held. A download whose files are all bad is lost whole.
import ./coverage { Coverage }
import ./download { Download }
import ./planner
import ./region { Region, Row, times_in }
import ./segments { Fault, Files, Segment, are_in_bounds, times_stored }

part bad_files/lost_parts

// `usable` is what a command can rely on. It lacks the parts of damaged and unreadable files alike.
pub data Checked { usable: Coverage, unreadable: LostParts }

// Checks the files that this request would read. A damaged file's part leaves `state`, and until
// that's committed each command finds it out again. An unreadable file's part stays there, in case
// the disk recovers. It's the caller that warns of those files, once it knows what becomes of them.
pub fn check(folder: Path, edit state: Coverage, request: Region, now: Moment) -> Checked {
  // Whatever the clock says, a download only changes if one of its own files is bad.
  claim every download in (old state).downloads {
    (state.has(download) or has_damaged_file(download))
      and (fails or result.usable.has(download) or has_bad_file(download))
  }

  claim loses_only_bad_parts(state, old state)
  claim if succeeds { loses_only_bad_parts(result.usable, old state) }
  claim if succeeds { result.usable.is_part_of(old state) }
  claim state.is_part_of(old state)

  claim identical(state.followed, (old state).followed)
  claim if succeeds { identical(result.usable.followed, (old state).followed) }

  // What's no longer held is queued.
  claim every row: Row {
    if succeeds and ((old state).has_queued(row) or (old state).holds(row, now)) {
      result.usable.has_queued(row) or result.usable.holds(row, now)
    }
  }

  claim every row: Row {
    if (old state).has_queued(row) {
      state.has_queued(row) and (fails or result.usable.has_queued(row))
    }
  }

  // Only what was held is added to the queue.
  claim every row: Row {
    if succeeds and result.usable.has_queued(row) {
      (old state).has_queued(row) or (old state).holds(row, now)
    }
  }

  claim every row: Row {
    if succeeds and state.has_queued(row) { result.usable.has_queued(row) }
  }

  claim every row: Row {
    if succeeds and times_in(result.unreadable.regions, row) > 0 {
      is_in_unreadable_download(old state, row)
    }
  }

  found = find_bad_files(folder, state.fresh_segments(now), request)
  damaged = requeue_lost_parts(edit state, found.damaged, now)
  warn_of(damaged, "is missing or damaged", is_given_up: true)
  var usable = copy state
  unreadable = requeue_lost_parts(edit usable, found.unreadable, now)

  proof losses_add_up(old state, found.damaged, state, found.unreadable, usable)
  spec bad = found.damaged + found.unreadable
  prove every download in (old state).downloads {
    every row: Row {
      not would_lose(download, bad, row) or is_in_lost_part(download, row)
    }
  }

  Checked { usable, unreadable }
}

data BadFiles { damaged: List<Segment> = [], unreadable: List<Segment> = [] }

fn find_bad_files(folder: Path, stored: [Segment], request: Region) -> BadFiles {
  claim if succeeds {
    (every segment in result.damaged { has_fault(segment, :damaged) })
      and every segment in result.unreadable { has_fault(segment, :unreadable) }
  }

  var found = BadFiles {}
  for segment in stored {
    if not segment.bounds.overlaps(request) { continue }
    match segment.find_fault(folder) {
      some(:damaged) => found.damaged.push(segment)
      some(:unreadable) => found.unreadable.push(segment)
      none => {}
    }
  }

  found
}

pub fn warn_of_unreadable(lost: LostParts, is_given_up: Bool) {
  warn_of(lost, "can't be read", is_given_up)
}

fn warn_of(lost: LostParts, problem: LogLine, is_given_up: Bool) {
  outcome: LogLine = if is_given_up { "is no longer held" } else { "isn't held for now" }
  for file in lost.files {
    cost: LogLine = if file.costs_whole_download { "its download" } else { "part of its download" }
    Log.line("remainder: {file.name} {problem}, so {cost} {outcome}")
  }
}

// ## Terms for claims, which go by the faults that have been found so far
spec fn has_fault(segment: Segment, fault: Fault) -> Bool {
  any Segment.find_fault(checked, _) returned found { checked == segment and found == fault }
}

spec fn is_bad(segment: Segment) -> Bool {
  has_fault(segment, :damaged) or has_fault(segment, :unreadable)
}

pub spec fn has_damaged_file(download: Download) -> Bool {
  any segment in download.segments { has_fault(segment, :damaged) }
}

spec fn has_unreadable_file(download: Download) -> Bool {
  any segment in download.segments { has_fault(segment, :unreadable) }
}

pub spec fn has_bad_file(download: Download) -> Bool {
  has_damaged_file(download) or has_unreadable_file(download)
}

pub spec fn is_in_unreadable_download(state: Coverage, row: Row) -> Bool {
  any download in state.downloads {
    has_unreadable_file(download) and times_in(download.regions, row) > 0
  }
}

// Whether the row is within the bounds of one of the download's bad files, or it has no other file.
pub spec fn is_in_lost_part(download: Download, row: Row) -> Bool {
  any segment in download.segments {
    is_bad(segment)
      and (segment.bounds.has(row) or every other in download.segments { is_bad(other) })
  }
}

// Whether the download still has all its regions, with its own dates, but for its lost part.
pub spec fn keeps_sound_part(state: Coverage, download: Download) -> Bool {
  every row: Row {
    times_in(download.regions, row) == 0
      or is_in_lost_part(download, row)
      or state.still_has(download, row)
  }
}

pub spec fn loses_only_bad_parts(after: Coverage, before: Coverage) -> Bool {
  every download in before.downloads { keeps_sound_part(after, download) }
}
