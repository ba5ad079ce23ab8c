// Answers from what's held, once its files have been checked.
part of replica

// Returns what's really held, after checking every file.
pub fn Replica.checked_coverage(edit self) -> Coverage { @usable_for(@layout().whole_table()) }

// Returns each download, after checking every file, and how many rows it holds.
pub fn Replica.downloads(edit self) -> List<(Download, Int)> {
  @checked_coverage().downloads.map(download => (copy download, held_rows.count(@folder, download)))
}

pub fn Replica.plan(edit self, request: Region) -> Plan {
  claim if succeeds {
    last Replica.usable_for returned usable and every row: Row {
      times_in(result.local, row) == Int(request.has(row) and usable.holds(row, @now))
        and times_in(result.remaining, row) == Int(request.has(row) and not usable.holds(row, @now))
    }
  }

  @usable_for(request).plan(request, @now)
}

// The rows of the local pieces, in the order of their keys, and the pieces that remain. The rows
// are worth having even if the queue couldn't be saved, as on a full disk.
pub data Answer { rows: List<Row>, remaining: List<Region>, queue_failure: io.Error? = none }

pub fn Replica.query(edit self, request: Region) -> Answer {
  // Whatever the clock says, a download only changes if it has a damaged file.
  claim every download in old @saved.coverage.downloads {
    @saved.coverage.has(download) or has_damaged_file(download)
  }

  claim loses_only_bad_parts(@saved.coverage, old @saved.coverage)

  // A bad file costs the answer nothing outside its own bounds.
  claim every download in old @saved.coverage.downloads {
    fails or not download.is_fresh(@now) or every row: Row {
      times_in(download.regions, row) == 0
        or times_in(result.remaining, row) == 0
        or is_in_lost_part(download, row)
    }
  }

  // Whichever files are bad, no piece is called local without the rows that were downloaded there.
  claim every files: Files {
    if succeeds and folder_has(@folder, files) and (old @saved.coverage).describes(files) {
      every row: Row {
        not request.has(row)
          or times_in(result.remaining, row) > 0
          or (old @saved.coverage).has_at_most(result.rows.count_of(row), files, row, @now)
      }
    }
  }

  // The answer is planned and read from the same downloads.
  claim if succeeds {
    last Replica.usable_for returned usable and every row: Row {
      times_in(result.remaining, row) == Int(request.has(row) and not usable.holds(row, @now))
    }
  }

  claim every files: Files {
    if succeeds and folder_has(@folder, files) and (old @saved.coverage).describes(files) {
      last Replica.usable_for returned usable and every row: Row {
        result.rows.count_of(row)
          == if request.has(row) { times_fresh(usable.downloads, files, row, @now) } else { 0 }
      }
    }
  }

  claim every row: Row {
    if succeeds and ((old @saved.coverage).has_queued(row) or times_in(result.remaining, row) > 0) {
      @saved.coverage.has_queued(row)
    }
  }

  // Apart from lost parts, it queues nothing but its remainder.
  claim every row: Row {
    if succeeds and @saved.coverage.has_queued(row) and times_in(result.remaining, row) == 0 {
      last Replica.usable_for returned usable and usable.has_queued(row)
    }
  }

  // No row comes from a region that has expired, or that's reported as missing.
  claim every files: Files {
    if succeeds and folder_has(@folder, files) and (old @saved.coverage).describes(files) {
      every row: Row {
        if result.rows.count_of(row) > 0 {
          (old @saved.coverage).holds(row, @now) and times_in(result.remaining, row) == 0
        }
      }
    }
  }

  claim if succeeds and not result.remaining.is_empty() and result.queue_failure is none {
    @is_committed()
  }

  claim if succeeds { stays_sound(@folder, old @saved, @saved) }
  claim follow_the_same(@saved.coverage, old @saved.coverage)

  usable = @usable_for(request)
  remaining = usable.plan(request, @now).remaining
  prove every files: Files {
    every row: Row {
      if (old @saved.coverage).describes(files) and usable.holds(row, @now) {
        (old @saved.coverage).has_at_most(
          times_fresh(usable.downloads, files, row, @now),
          files,
          row,
          @now,
        )
      }
    }
  } by {
    coverage.held_rows_are_kept(old @saved.coverage, usable, files, row, @now)
  }

  prove every files: Files {
    every row: Row {
      usable.holds(row, @now) or times_fresh(usable.downloads, files, row, @now) == 0
    }
  } by {
    coverage.none_unless_held(usable.downloads, files, row, @now)
  }

  var rows = held_rows.select(@folder, usable.downloads, request, @now)
  schema.sort_by_key(edit rows)

  // A local row is held, so the answer has all its copies.
  prove every files: Files {
    if folder_has(@folder, files) and (old @saved.coverage).describes(files) {
      every row: Row {
        if request.has(row) and times_in(remaining, row) == 0 {
          usable.holds(row, @now)
            and rows.count_of(row) == times_fresh(usable.downloads, files, row, @now)
        }
      }
    }
  }

  var answer = Answer { rows, remaining }
  if not answer.remaining.is_empty() {
    @saved.coverage.enqueue(answer.remaining)
    @commit() catch e { answer.queue_failure = e }
  }

  answer
}

fn Replica.usable_for(edit self, request: Region) -> Coverage {
  checked = @check_files(request)
  bad_files.warn_of_unreadable(checked.unreadable, is_given_up: false)
  take checked.usable
}
