// Judges whether the clock has been reset, by the dates that the replica has seen.
part of replica

fn Replica.check_clock(self, trust_clock: Bool) {
  if not trust_clock and @saved.is_clock_far_behind(@now) { fail Refusal.clock_behind }
}

// Once this is committed, the same clock needs no `--trust-clock`.
fn Replica.accept_clock(edit self) {
  if @saved.is_clock_far_behind(@now) {
    @saved.started_at = @now
    @saved.latest_download_at = @saved.coverage.latest_held(@now)
  }
}

// Whether the clock is a whole lifetime or more behind a date that the replica has seen.
//
// The recorded date is what decides in practice: it's never before a download's, and it outlasts
// them. The downloads are asked too, because each goes by its own two dates when it's removed, and
// those are less than a lifetime apart if its expiry was cut off at the greatest Moment. Asking
// them is what proves, of any catalog, that only `--trust-clock` removes a download before its
// expiry.
fn ReplicaCatalog.is_clock_far_behind(self, now: Moment) -> Bool {
  (@recorded_date() is some(date) and date - now >= @lifetime)
    or @coverage.downloads.any(download => download.is_far_ahead(now))
}

// The time of cloning only counts until the first download.
fn ReplicaCatalog.recorded_date(self) -> Moment? { @latest_download_at else @started_at }

// Opening a replica does this, so a download's date is recorded before it can be removed.
fn ReplicaCatalog.note_latest_download(edit self) {
  claim identical(self, ReplicaCatalog { ..old self, latest_download_at: @latest_download_at })
  claim every download in @coverage.downloads { @remembers(download.fetched_at) }
  claim if old @latest_download_at is some(noted) { @remembers(noted) }
  claim @latest_download_at == old @latest_download_at
    or any download in @coverage.downloads { @latest_download_at == download.fetched_at }

  latest = @coverage.downloads.map(download => download.fetched_at).max() else return
  @latest_download_at = max(latest, @latest_download_at else latest)
}

// ## Terms for claims
spec fn ReplicaCatalog.remembers(self, date: Moment) -> Bool {
  @latest_download_at is some(latest) and latest >= date
}

// Only a clock that's far behind, and so has been trusted, makes the replica forget its dates.
spec fn accepts_clock(after: ReplicaCatalog, before: ReplicaCatalog, now: Moment) -> Bool {
  if before.is_clock_far_behind(now) {
    after.started_at == now and before.coverage.is_latest_held(after.latest_download_at, now)
  } else {
    after.started_at == before.started_at and after.latest_download_at == before.latest_download_at
  }
}
