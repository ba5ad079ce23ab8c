// What a sync does beyond a fetch: it replaces what's followed and held, and counts the changes.
part of replica

// Downloads all that's followed or to fetch in this part of the table, or returns none if there's
// nothing.
fn Replica.download_and_renew(
  edit self,
  take usable: Coverage,
  source: Master,
  part: Region,
  limit: RowLimit,
) -> Fetched? {
  claim follow_the_same(@saved.coverage, old @saved.coverage)
    or follow_the_same(@saved.coverage, old usable)
  claim if succeeds and result is none { identical(@saved, old @saved) }
  claim if succeeds and result is some(Fetched { download, .. }) {
    download.fetched_at == @now
      and @is_ready_to_record(download, source, old usable, old @saved.next_segment)
  }

  // The older downloads lose the renewed regions, and no others.
  claim if succeeds and result is not none {
    every older: Download {
      every row: Row {
        not (old usable).still_has(older, row)
          or renews(:sync, old usable, part, row)
          or @saved.coverage.still_has(older, row)
      }
    }
  }

  claim if succeeds and result is not none {
    every rest in @saved.coverage.downloads {
      every row: Row {
        times_in(rest.regions, row) == 0 or not renews(:sync, old usable, part, row)
      }
    }
  }

  renewed = planner.clip(usable.followed, part)
  regions = planner.union(usable.to_fetch(part, @now), renewed)
  if regions.is_empty() { return none }
  @prepare_to_download(usable)

  held_before = @saved.coverage.downloads
  @expire_early(renewed)
  spec rests = @saved.coverage.downloads
  prove every row: Row {
    (times_in(renewed, row) > 0) == renews(:sync, old usable, part, row)
  }

  prove every rest in rests {
    every row: Row {
      times_in(rest.regions, row) == 0 or times_in(renewed, row) == 0
    }
  }

  stored = @download(source, regions, max_rows: none, limit)
  proof rewrites_keep_rests(@saved.coverage.downloads, rests, held_before, renewed)
  counts = changes.between(@folder, held_before, @saved.coverage.downloads + [stored.download])
  Fetched { ..stored, counts }
}

// Takes these regions and their rows out of every download. Nothing is lost until the next commit,
// which has to record their replacement.
fn Replica.expire_early(edit self, renewed: [Region]) {
  claim if renewed.is_empty() { identical(@saved, old @saved) }
  claim if succeeds {
    every rest in @saved.coverage.downloads {
      any older in old @saved.coverage.downloads {
        rest.is_rest_of(older, renewed) and keeps_other_rows(@folder, rest, older, renewed)
      }
    }
  }

  claim if succeeds {
    every older in old @saved.coverage.downloads {
      has_rest_of(@saved.coverage.downloads, older, renewed)
    }
  }

  claim follow_the_same(@saved.coverage, old @saved.coverage)
  claim every row: Row {
    @saved.coverage.has_queued(row) == (old @saved.coverage).has_queued(row)
  }

  claim @saved.next_segment >= old @saved.next_segment and has_saved_only_below(@saved.next_segment)
  claim if succeeds { stays_sound(@folder, old @saved, @saved) }

  if renewed.is_empty() { return }
  spec before = @saved.coverage.downloads
  for at in reverse 0..@saved.coverage.downloads.size {
    invariant at <= @saved.coverage.downloads.size
    invariant every i in 0..at { identical(@saved.coverage.downloads[i], before[i]) }
    invariant every rest in @saved.coverage.downloads[at..] {
      any whole in before {
        rest.is_rest_of(whole, renewed) and keeps_other_rows(@folder, rest, whole, renewed)
      }
    }

    invariant every whole in before[at..] {
      has_rest_of(@saved.coverage.downloads[at..], whole, renewed)
    }

    invariant @saved.next_segment >= old @saved.next_segment
      and has_saved_only_below(@saved.next_segment)
    invariant stays_sound(@folder, old @saved, @saved)

    older = @saved.coverage.downloads[at]
    left = planner.subtract(older.regions, renewed)
    kept: List<Segment> = if left.is_empty() {
      []
    } else {
      segments.without_regions(@folder, edit @saved.next_segment, older.segments, renewed)
    }

    @saved.coverage.shrink(at, left, kept)
  }
}

// ## Terms and lemmas for claims
spec fn keeps_other_rows(folder: Path, rest: Download, older: Download, renewed: [Region]) -> Bool {
  every files: Files {
    if folder_has(folder, files) and older.describes(files) {
      every row: Row {
        times_in(renewed, row) > 0
          or times_stored(rest.segments, files, row) == times_stored(older.segments, files, row)
      }
    }
  }
}

spec fn has_rest_of(downloads: [Download], older: Download, renewed: [Region]) -> Bool {
  (any rest in downloads { rest.is_rest_of(older, renewed) }) or every row: Row {
    times_in(older.regions, row) == 0 or times_in(renewed, row) > 0
  }
}

// Taking moved rows out of the older downloads' files leaves their regions as they were.
proof fn rewrites_keep_rests(
  after: [Download],
  rests: [Download],
  wholes: [Download],
  renewed: [Region],
) {
  require are_rewrites(after, rests), every older in wholes { has_rest_of(rests, older, renewed) }

  claim every older in wholes { has_rest_of(after, older, renewed) }
}
