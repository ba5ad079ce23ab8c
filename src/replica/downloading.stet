// Stores the master's rows as a new download, and takes their older copies out of the others.
part of replica

// What a fetch or a sync did. Only `max_rows` leaves rows, and only a sync counts its changes.
pub data Fetched { download: Download, rows_left: Int = 0, counts: Changes? = none }

// Downloads what's to fetch in this part of the table, or returns none if there's nothing.
fn Replica.download_missing(
  edit self,
  take usable: Coverage,
  source: Master,
  part: Region,
  max_rows: MaxRows?,
  limit: RowLimit,
) -> Fetched? {
  claim follow_the_same(@saved.coverage, old @saved.coverage)
    or follow_the_same(@saved.coverage, old usable)
  claim if succeeds and result is none { identical(@saved, old @saved) }
  claim if succeeds and result is some(Fetched { download, .. }) {
    download.fetched_at == @now
      and @is_ready_to_record(download, source, old usable, old @saved.next_segment)
  }

  claim if succeeds and result is not none {
    every older: Download {
      every row: Row {
        not (old usable).still_has(older, row) or @saved.coverage.still_has(older, row)
      }
    }
  }

  regions = usable.to_fetch(part, @now)
  if regions.is_empty() { return none }
  @prepare_to_download(usable)
  @download(source, regions, max_rows, limit)
}

fn Replica.prepare_to_download(edit self, take usable: Coverage) {
  // What's unreadable is given up, or it could come back with a second copy of a row.
  @saved.coverage = usable

  // A fetch that was killed may have filled the disk.
  catalog.abandon(@folder, @saved.next_segment)
}

// Stores the wanted regions' rows, or just the first `max_rows` of them. They don't count until
// they're recorded and committed.
fn Replica.download(
  edit self,
  source: Master,
  wanted: [Region],
  max_rows: MaxRows?,
  limit: RowLimit,
) -> Fetched {
  claim if succeeds { segments.save never failed and Segment.read never failed }
  claim if succeeds and result.rows_left == 0 { identical(result.download.regions, wanted) }
  claim if succeeds { result.fits(max_rows) }
  claim if succeeds and @now < @now + @saved.lifetime { result.download.is_fresh(@now) }
  claim if succeeds {
    every row: Row {
      times_in(result.download.regions, row) <= times_in(wanted, row)
    }
  }

  claim if succeeds {
    are_rewrites(@saved.coverage.downloads, old @saved.coverage.downloads)
  }

  claim every master_files: Files {
    every files: Files {
      if succeeds and source.has_files(master_files) and folder_has(@folder, files) {
        result.download.describes(files) and every row: Row {
          times_stored(result.download.segments, files, row)
            == times_offered(source.segments(), master_files, result.download.regions, row)
        }
      }
    }
  }

  // The older downloads lose the rows whose keys this one has, and no others.
  claim every files: Files {
    if succeeds and folder_has(@folder, files) {
      every at, older in old @saved.coverage.downloads {
        every row: Row {
          times_stored(@saved.coverage.downloads[at].segments, files, row)
            == if row.get(key_column) is some(key)
                and has_key(result.download.segments, files, key) {
                  0
                } else {
                  times_stored(older.segments, files, row)
                }
        }
      }
    }
  }

  claim if succeeds {
    stays_sound(@folder, old @saved, @saved)
      and are_numbered_below(result.download.segments, @saved.next_segment)
  }

  if max_rows is some(most) {
    Portion { regions, rows, rows_left } = portion.read_first(source, wanted, most)
    copied = transfer.save_rows(rows, @folder, edit @saved.next_segment, limit)
    return Fetched { download: @make_download(source, regions, copied), rows_left }
  }

  copied = transfer.copy_rows(source, wanted, @folder, edit @saved.next_segment, limit)
  Fetched { download: @make_download(source, wanted, copied) }
}

// Dates the copied rows, and makes them the replica's only ones with their keys.
fn Replica.make_download(
  edit self,
  source: Master,
  take regions: List<Region>,
  take copied: Copied,
) -> Download {
  @remove_older_copies(copied.keys)
  Download {
    regions,
    fetched_at: @now,
    expires_at: @now + @saved.lifetime,
    segments: take copied.segments,
    master_change_count: source.change_count(),
  }
}

// A row that was corrected in the master can move from a region that's held to one that's being
// fetched. Only the newer copy is kept.
fn Replica.remove_older_copies(edit self, keys: Set<Value>) {
  claim are_rewrites(@saved.coverage.downloads, old @saved.coverage.downloads)
  claim every files: Files {
    if succeeds and folder_has(@folder, files) {
      every at, older in old @saved.coverage.downloads {
        lacks_just(keys, @saved.coverage.downloads[at], older, files)
      }
    }
  }

  claim @saved.next_segment >= old @saved.next_segment and has_saved_only_below(@saved.next_segment)
  claim if succeeds { stays_sound(@folder, old @saved, @saved) }

  if keys.is_empty() { return }
  spec before = @saved.coverage.downloads
  for at in 0..@saved.coverage.downloads.size {
    invariant are_rewrites(@saved.coverage.downloads, before)
    invariant every later in at..before.size {
      identical(@saved.coverage.downloads[later], before[later])
    }

    invariant every files: Files {
      if folder_has(@folder, files) {
        every done in 0..at {
          lacks_just(keys, @saved.coverage.downloads[done], before[done], files)
        }
      }
    }

    invariant @saved.next_segment >= old @saved.next_segment
      and has_saved_only_below(@saved.next_segment)
    invariant stays_sound(@folder, old @saved, @saved)

    kept = segments.without_rows(
      @folder,
      edit @saved.next_segment,
      @saved.coverage.downloads[at].segments,
      row => schema.has_key_in(row, keys),
    )
    @saved.coverage.replace_segments(at, kept)
  }
}

// ## Terms for claims
spec fn Fetched.fits(self, max_rows: MaxRows?) -> Bool {
  most = max_rows else return @rows_left == 0
  segments.total_rows(@download.segments) <= most and @rows_left >= 0
}

// Whether the catalog and the new download are both sound, if what they were made from was.
spec fn Replica.is_ready_to_record(
  self,
  download: Download,
  source: Master,
  usable: Coverage,
  first_new: Int,
) -> Bool {
  every master_files: Files {
    every files: Files {
      if source.has_files(master_files)
          and folder_has(@folder, files)
          and is_sound(usable, first_new, files) {
        @saved.is_sound(files)
          and download.describes(files)
          and are_numbered_below(download.segments, @saved.next_segment)
      }
    }
  }
}

spec fn are_rewrites(after: [Download], before: [Download]) -> Bool {
  after.size == before.size and every at in 0..before.size { after[at].is_rewrite_of(before[at]) }
}

spec fn lacks_just(keys: Set<Value>, after: Download, before: Download, files: Files) -> Bool {
  every row: Row {
    times_stored(after.segments, files, row)
      == if schema.has_key_in(row, keys) { 0 } else { times_stored(before.segments, files, row) }
  }
}
