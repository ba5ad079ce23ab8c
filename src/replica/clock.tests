import ../samples { block }

fn hour(n: Int) -> Moment { Moment.from_ms(1_800_000_000_000) + 1h * n }

// It has an empty download from each of these times, and has recorded no date.
fn catalog_with(dates: [Moment], lifetime: Duration = 10h) -> ReplicaCatalog {
  var state = Coverage.new()
  for fetched_at in dates {
    regions: List<Region> = [block([:dolo], (0, 1))]
    state.record(Download { regions, fetched_at, expires_at: fetched_at + lifetime, segments: [] })
  }

  layout = schema.parse(["village:text", "day:number", "cost:number"])
  ReplicaCatalog { master_id: uuid.v4(Random.bytes(16)), layout, lifetime, coverage: state }
}

test "the clock is far behind from exactly a lifetime before any download" {
  expect not catalog_with([]).is_clock_far_behind(Moment.epoch())
  var saved = catalog_with([hour(5), hour(0)])
  if each(false, true) { saved.note_latest_download() }
  expect saved.is_clock_far_behind(hour(-5))
  expect not saved.is_clock_far_behind(each(hour(-5) + 1us, hour(1000)))
}

test "the recorded date still counts once its download is removed" {
  var saved = catalog_with([hour(5)])
  saved.note_latest_download()
  expect saved.coverage.expire(hour(1000)) == 1
  expect saved.is_clock_far_behind(hour(-5)) and not saved.is_clock_far_behind(hour(-5) + 1us)
}

test "a download whose expiry was cut off counts sooner than the recorded date" {
  greatest = Moment.from_ms(576_460_752_303_423)
  var saved = catalog_with([greatest - 1h])
  saved.note_latest_download()
  expect not saved.coverage.downloads[0].is_fresh(greatest - 3h)
  expect saved.is_clock_far_behind(greatest - 3h)
}
