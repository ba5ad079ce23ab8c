// Changes what's to be fetched: `cancel`, `follow` and `unfollow`.
part of replica

// Returns what's still to be fetched, which includes all that's unreadable, and whatever is
// followed and not held.
pub fn Replica.cancel(edit self, unwanted: Region) -> List<Region> {
  claim if succeeds { @is_committed() and stays_sound(@folder, old @saved, @saved) }
  claim every download in old @saved.coverage.downloads {
    @saved.coverage.has(download) or has_damaged_file(download)
  }

  claim loses_only_bad_parts(@saved.coverage, old @saved.coverage)
  claim every row: Row {
    if succeeds and unwanted.has(row) {
      not @saved.coverage.has_queued(row)
    } else if succeeds and (old @saved.coverage).has_queued(row) {
      @saved.coverage.has_queued(row)
    }
  }

  claim every row: Row {
    if succeeds and unwanted.has(row) and times_in(result, row) > 0 {
      is_in_unreadable_download(old @saved.coverage, row) or @saved.coverage.follows(row)
    }
  }

  // What's followed stays so, and is held or listed.
  claim follow_the_same(@saved.coverage, old @saved.coverage)
  claim every row: Row {
    if succeeds and @layout().whole_table().has(row) and @saved.coverage.follows(row) {
      last Replica.check_files returned seen
        and (times_in(result, row) > 0) != seen.usable.holds(row, @now)
    }
  }

  checked = @check_files(@layout().whole_table())
  bad_files.warn_of_unreadable(checked.unreadable, is_given_up: false)
  var usable = take checked.usable
  usable.cancel(unwanted)
  if not checked.unreadable.regions.is_empty() { usable.enqueue(checked.unreadable.regions) }
  @saved.coverage.cancel(unwanted)
  @commit()
  usable.to_fetch(@layout().whole_table(), @now)
}

// Returns all that's now followed.
pub fn Replica.follow(edit self, wanted: Region) -> List<Region> {
  claim if succeeds {
    @is_committed() and identical(result, @saved.coverage.followed)
  }

  claim every row: Row {
    @saved.coverage.follows(row) == ((old @saved.coverage).follows(row) or wanted.has(row))
  }

  claim holds_and_queues_the_same(@saved, old @saved) and stays_sound(@folder, old @saved, @saved)

  @saved.coverage.follow(wanted)
  @commit()
  @saved.coverage.followed
}

// Returns all that's still followed.
pub fn Replica.unfollow(edit self, unwanted: Region) -> List<Region> {
  claim if succeeds {
    @is_committed() and identical(result, @saved.coverage.followed)
  }

  claim every row: Row {
    @saved.coverage.follows(row) == ((old @saved.coverage).follows(row) and not unwanted.has(row))
  }

  claim holds_and_queues_the_same(@saved, old @saved) and stays_sound(@folder, old @saved, @saved)

  @saved.coverage.unfollow(unwanted)
  @commit()
  @saved.coverage.followed
}

spec fn holds_and_queues_the_same(after: ReplicaCatalog, before: ReplicaCatalog) -> Bool {
  identical(after.coverage.downloads, before.coverage.downloads) and every row: Row {
    after.coverage.has_queued(row) == before.coverage.has_queued(row)
  }
}
