// A fetch or a sync, from its refusals to its commit.
part of replica

// A sync is a fetch that also renews what's followed and held. It can't stop short, since the rows
// that it renews have to be replaced.
pub type Mode = fetch(max_rows: MaxRows?) | sync

// Downloads what's to fetch in this part of the table. Returns none if there's nothing to download.
// Its claims are about the whole call, and each is listed under the stage that it most depends on.
pub fn Replica.fetch(
  edit self,
  mode: Mode,
  source: Master,
  part: Region,
  limit: RowLimit,
  trust_clock: Bool,
) -> Fetched? {
  // ## 1. Refusing, in `check_refusals`
  claim if fails Refusal(_) { identical(@saved, old @saved) and has_touched_no_file() }
  claim (fails Refusal.wrong_master) == (source.id() != @saved.master_id)
  claim (fails Refusal.clock_behind)
    == (source.id() == @saved.master_id
      and not trust_clock
      and (old @saved).is_clock_far_behind(@now))

  // Unless it's told to, it makes no download that had expired by a time that the replica has seen.
  claim if succeeds
      and not trust_clock
      and result is some(Fetched { download, .. })
      and ((old @saved).latest_download_at else (old @saved).started_at) is some(seen) {
    seen - download.fetched_at < @saved.lifetime
  }

  // No held row is replaced or removed on the word of an older copy.
  claim every held in old @saved.coverage.downloads {
    if held.is_fresh(@now) and source.change_count() < held.master_change_count { fails Refusal(_) }
  }

  claim if fails Refusal.older_copy {
    any held in @saved.coverage.downloads {
      held.is_fresh(@now) and source.change_count() < held.master_change_count
    }
  }

  // ## 2. Clearing out what has expired or is lost, in `clear_out`
  claim if succeeds { accepts_clock(@saved, old @saved, @now) }

  // Unless the clock is to be trusted, a fetch keeps a sound download until its date of expiry.
  claim every older in old @saved.coverage.downloads {
    fails
      or mode is :sync
      or @now >= older.expires_at
      or (trust_clock and not older.is_fresh(@now))
      or has_bad_file(older)
      or any kept in @saved.coverage.downloads { kept.is_rewrite_of(older) }
  }

  // With nothing to fetch, it keeps the part of a file that's only unreadable.
  claim if succeeds and result is none {
    every older in old @saved.coverage.downloads {
      not older.is_fresh(@now) or @saved.coverage.has(older) or has_damaged_file(older)
    }
  }

  // ## 3a. Downloading, which a fetch does in `download_missing`, and a sync does too
  // It only downloads what's within its conditions, and was queued, followed or lost.
  claim every row: Row {
    if succeeds
        and result is some(Fetched { download, .. })
        and times_in(download.regions, row) > 0 {
      part.has(row)
        and ((old @saved.coverage).has_queued(row)
          or (old @saved.coverage).follows(row)
          or (old @saved.coverage).holds(row, @now))
    }
  }

  // Nothing is fetched again before it expires, unless it's renewed or a bad file has cost it.
  claim if succeeds and result is some(Fetched { download, .. }) {
    every older in old @saved.coverage.downloads {
      not older.is_fresh(@now) or every row: Row {
        times_in(older.regions, row) == 0
          or is_in_lost_part(older, row)
          or times_in(download.regions, row) == 0
          or renews(mode, old @saved.coverage, part, row)
      }
    }
  }

  // A row leaves the queue only with its download, and none that's asked for is left behind unless
  // it says so.
  claim every row: Row {
    if succeeds and (old @saved.coverage).has_queued(row) {
      (result is some(Fetched { download, .. }) and times_in(download.regions, row) > 0)
        or (@saved.coverage.has_queued(row)
          and (not part.has(row)
            or (old @saved.coverage).holds(row, @now)
            or has_left_rows(result)))
    }
  }

  // What's followed stays so. Within the conditions it's downloaded, unless a fetch finds it held
  // or says that it left rows.
  claim follow_the_same(@saved.coverage, old @saved.coverage)
  claim every row: Row {
    if succeeds and part.has(row) and (old @saved.coverage).follows(row) {
      (result is some(Fetched { download, .. }) and times_in(download.regions, row) > 0)
        or (mode is :fetch(_) and (old @saved.coverage).holds(row, @now))
        or has_left_rows(result)
    }
  }

  // It never downloads more than `max_rows`, and without that it leaves no rows.
  claim if succeeds and result is some(fetched) { fetched.fits(mode.max_rows()) }

  // The download has each row that the master has in its regions, as often, and no others.
  claim every master_files: Files {
    every files: Files {
      if succeeds
          and result is some(Fetched { download, .. })
          and source.has_files(master_files)
          and folder_has(@folder, files) {
        every row: Row {
          times_stored(download.segments, files, row)
            == times_offered(source.segments(), master_files, download.regions, row)
        }
      }
    }
  }

  // A file that's in use is never written over, or removed after a failure.
  claim before segments.save(_, number, _) { number >= old @saved.next_segment }
  claim before segments.save(_, number, _) { has_saved_only_below(number) }
  claim before catalog.abandon(_, first_new) { first_new >= old @saved.next_segment }

  // ## 3b. Renewing, which only a sync does, in `download_and_renew`
  // A sync keeps all that it doesn't renew, with the same dates.
  claim every older in old @saved.coverage.downloads {
    fails or not older.is_fresh(@now) or every row: Row {
      times_in(older.regions, row) == 0
        or is_in_lost_part(older, row)
        or renews(mode, old @saved.coverage, part, row)
        or @saved.coverage.still_has(older, row)
    }
  }

  // Whatever the clock does later, no older download can answer for a renewed region.
  claim every row: Row {
    if succeeds and renews(mode, old @saved.coverage, part, row) {
      result is some(Fetched { download, .. }) and every other in @saved.coverage.downloads {
        identical(other, download) or times_in(other.regions, row) == 0
      }
    }
  }

  // After a sync, what's followed is held, with each of the master's rows as often, and no others.
  claim every master_files: Files {
    every files: Files {
      if succeeds
          and source.has_files(master_files)
          and folder_has(@folder, files)
          and (old @saved).is_sound(files)
          and @now < @now + @saved.lifetime {
        every row: Row {
          if renews(mode, old @saved.coverage, part, row) {
            @saved.coverage.holds(row, @now)
              and times_fresh(@saved.coverage.downloads, files, row, @now)
                == times_stored(source.segments(), master_files, row)
          }
        }
      }
    }
  }

  // ## 4. Committing, in `commit_fetch`
  // A region is held only after the whole of its download has succeeded.
  claim before Coverage.record(_, recorded) {
    last Replica.download returned stored and identical(recorded, stored.download)
  }

  claim if succeeds { @is_committed() and source.id() == @saved.master_id }
  claim if succeeds and result is some(Fetched { download, .. }) {
    @saved.coverage.has(download)
      and download.fetched_at == @now
      and download.expires_at == @now + @saved.lifetime
      and download.master_change_count == source.change_count()
  }

  claim every master_files: Files {
    if succeeds and source.has_files(master_files) { stays_sound(@folder, old @saved, @saved) }
  }

  // The loss of the old rows is never committed apart from their replacement.
  claim Replica.commit.calls.size <= 1
  claim before Replica.commit(_) {
    Replica.expire_early never called or Coverage.record returned _
  }

  @check_refusals(source, trust_clock)
  Checked { usable, unreadable } = @clear_out()

  first_new = @saved.next_segment
  fetched = match mode {
    :fetch(max_rows) => @download_missing(usable, source, part, max_rows, limit)
    :sync => @download_and_renew(usable, source, part, limit)
  } catch e {
    bad_files.warn_of_unreadable(unreadable, is_given_up: false)
    catalog.abandon(@folder, first_new)
    fail e
  }

  // This comes before the commit, which may take effect even if it fails.
  bad_files.warn_of_unreadable(unreadable, is_given_up: fetched is not none)
  @commit_fetch(fetched, first_new)
  fetched
}

fn Replica.check_refusals(self, source: Master, trust_clock: Bool) {
  claim if succeeds and not trust_clock and @saved.recorded_date() is some(date) {
    date - @now < @saved.lifetime
  }

  if source.id() != @saved.master_id { fail Refusal.wrong_master }
  @check_clock(trust_clock)
  if @saved.coverage.is_newer_than(source.change_count(), @now) { fail Refusal.older_copy }
}

// Forgets the expired downloads, and checks every file of the others.
fn Replica.clear_out(edit self) -> Checked {
  // It leaves a sound catalog, which has lost only what its bad files cost.
  claim every files: Files {
    if succeeds and (old @saved).is_sound(files) {
      @saved.is_sound(files) and is_sound(result.usable, @saved.next_segment, files)
    }
  }

  claim every older in old @saved.coverage.downloads {
    fails
      or not older.is_fresh(@now)
      or (keeps_sound_part(@saved.coverage, older) and keeps_sound_part(result.usable, older))
  }

  claim every older in old @saved.coverage.downloads {
    fails or not older.is_fresh(@now) or has_bad_file(older) or result.usable.has(older)
  }

  claim follow_the_same(@saved.coverage, old @saved.coverage)
  claim if succeeds { follow_the_same(result.usable, old @saved.coverage) }

  @accept_clock()
  _ = @saved.coverage.expire(@now)
  prove every older in old @saved.coverage.downloads {
    not older.is_fresh(@now) or @saved.coverage.downloads.has(older)
  }

  @check_files(@layout().whole_table())
}

// Even with nothing downloaded, it commits what was cleared out.
fn Replica.commit_fetch(edit self, fetched: Fetched?, first_new: Int) {
  claim every older: Download {
    every row: Row {
      not (old @saved.coverage).still_has(older, row) or @saved.coverage.still_has(older, row)
    }
  }

  Fetched { download, .. } = fetched else return @commit()
  @saved.coverage.record(download)
  @commit() catch e {
    catalog.abandon_unless_committed(@folder, first_new, () => load(@folder).next_segment)
    fail e
  }
}

// ## Terms for claims
spec fn renews(mode: Mode, state: Coverage, part: Region, row: Row) -> Bool {
  mode is :sync and part.has(row) and state.follows(row)
}

spec fn has_left_rows(fetched: Fetched?) -> Bool {
  fetched is some(Fetched { rows_left, .. }) and rows_left > 0
}

spec fn Mode.max_rows(self) -> MaxRows? {
  if self is :fetch(max_rows) { max_rows } else { none }
}
