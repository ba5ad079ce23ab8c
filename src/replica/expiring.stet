// Frees the space of expired downloads.
part of replica

// Removes the downloads that have expired, and returns how many there were.
pub fn Replica.expire(edit self, trust_clock: Bool) -> Int {
  claim if succeeds { @is_committed() and stays_sound(@folder, old @saved, @saved) }
  claim (fails Refusal(_)) == (not trust_clock and (old @saved).is_clock_far_behind(@now))
  claim if fails Refusal(_) { identical(@saved, old @saved) and has_touched_no_file() }
  claim if succeeds { accepts_clock(@saved, old @saved, @now) }
  claim every download in old @saved.coverage.downloads {
    fails Refusal(_) or @saved.coverage.has(download) == download.is_fresh(@now)
  }

  // However far back the clock is, no download is lost before its own date of expiry.
  claim every download in old @saved.coverage.downloads {
    trust_clock or @now >= download.expires_at or @saved.coverage.has(download)
  }

  claim every row: Row {
    @saved.coverage.has_queued(row) == (old @saved.coverage).has_queued(row)
  }

  claim follow_the_same(@saved.coverage, old @saved.coverage)
  claim before catalog.make_room(_, in_use) {
    every download in old @saved.coverage.downloads {
      not download.is_fresh(old @now) or every segment in download.segments { in_use.has(segment) }
    }
  }

  @check_clock(trust_clock)
  @accept_clock()
  count = @saved.coverage.expire(@now)
  @commit() catch io.Error { reason: :full, .. } {
    catalog.make_room(@folder, @segments_in_use())
    @commit()
  }

  count
}
