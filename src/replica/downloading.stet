// Stores the master's rows as a new download, and takes their older copies out of the others.
part of replica

// Stores the regions' rows, which don't count until they're recorded and committed. Also returns
// how many rows it left.
fn Replica.download(
  edit self,
  mode: Mode,
  source: Master,
  regions: [Region],
  limit: RowLimit,
) -> (Download, Int) {
  claim if succeeds { segments.save never failed and Segment.read never failed }
  claim if succeeds and result.1 == 0 { identical(result.0.regions, regions) }
  claim if succeeds { mode.allows(result.0, result.1) }
  claim if succeeds and @now < @now + @saved.lifetime { result.0.is_fresh(@now) }
  claim if succeeds {
    every row: Row { times_in(result.0.regions, row) <= times_in(regions, row) }
  }

  claim if succeeds {
    are_rewrites(@saved.coverage.downloads, old @saved.coverage.downloads)
  }

  claim every master_files: Files {
    every files: Files {
      if succeeds and source.has_files(master_files) and folder_has(@folder, files) {
        result.0.describes(files) and every row: Row {
          times_stored(result.0.segments, files, row)
            == times_offered(source.segments(), master_files, result.0.regions, row)
        }
      }
    }
  }

  // The older downloads lose the rows whose keys this one has, and no others.
  claim every files: Files {
    if succeeds and folder_has(@folder, files) {
      every at, older in old @saved.coverage.downloads {
        every row: Row {
          times_stored(@saved.coverage.downloads[at].segments, files, row)
            == if row.get(key_column) is some(key) and has_key(result.0.segments, files, key) {
              0
            } else {
              times_stored(older.segments, files, row)
            }
        }
      }
    }
  }

  claim if succeeds {
    stays_sound(@folder, old @saved, @saved)
      and are_numbered_below(result.0.segments, @saved.next_segment)
  }

  copied = if mode is :fetch(some(max_rows)) {
    copy_first_rows(source, regions, max_rows, @folder, edit @saved.next_segment, limit)
  } else {
    copy_rows(source, regions, @folder, edit @saved.next_segment, limit)
  }

  @remove_older_copies(copied.keys)
  download = Download {
    regions: copied.regions,
    fetched_at: @now,
    expires_at: @now + @saved.lifetime,
    segments: copied.segments,
    master_change_count: source.change_count(),
  }

  (download, copied.rows_left)
}

// A row that was corrected in the master can move from a region that's held to one that's being
// fetched. Only the newer copy is kept.
fn Replica.remove_older_copies(edit self, keys: Set<Value>) {
  claim are_rewrites(@saved.coverage.downloads, old @saved.coverage.downloads)
  claim every files: Files {
    if succeeds and folder_has(@folder, files) {
      every at, older in old @saved.coverage.downloads {
        lacks_just(keys, @saved.coverage.downloads[at], older, files)
      }
    }
  }

  claim @saved.next_segment >= old @saved.next_segment and has_saved_only_below(@saved.next_segment)
  claim if succeeds { stays_sound(@folder, old @saved, @saved) }

  if keys.is_empty() { return }
  spec before = @saved.coverage.downloads
  for at in 0..@saved.coverage.downloads.size {
    invariant are_rewrites(@saved.coverage.downloads, before)
    invariant every later in at..before.size {
      identical(@saved.coverage.downloads[later], before[later])
    }

    invariant every files: Files {
      if folder_has(@folder, files) {
        every done in 0..at {
          lacks_just(keys, @saved.coverage.downloads[done], before[done], files)
        }
      }
    }

    invariant @saved.next_segment >= old @saved.next_segment
      and has_saved_only_below(@saved.next_segment)
    invariant stays_sound(@folder, old @saved, @saved)

    kept = segments.without_rows(
      @folder,
      edit @saved.next_segment,
      @saved.coverage.downloads[at].segments,
      row => schema.has_key_in(row, keys),
    )
    @saved.coverage.replace_segments(at, kept)
  }
}

spec fn are_rewrites(after: [Download], before: [Download]) -> Bool {
  after.size == before.size and every at in 0..before.size { after[at].is_rewrite_of(before[at]) }
}

spec fn lacks_just(keys: Set<Value>, after: Download, before: Download, files: Files) -> Bool {
  every row: Row {
    times_stored(after.segments, files, row)
      == if schema.has_key_in(row, keys) { 0 } else { times_stored(before.segments, files, row) }
  }
}
