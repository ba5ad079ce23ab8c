import ./samples { Small, block, long_list }

fn hour(n: Int) -> Moment { Moment.from_ms(1_800_000_000_000) + 1h * n }

// It's empty, and lasts for ten hours.
fn download_of(piece: Region, at_hour: Int) -> Download {
  Download {
    regions: [piece],
    fetched_at: hour(at_hour),
    expires_at: hour(at_hour + 10),
    segments: [],
  }
}

fn everywhere() -> Region { block([:bangula, :chapananga, :dolo], (0, 3)) }

test "neighbors are combined, but each expires in its own time" {
  var coverage = Coverage.new()
  coverage.record(download_of(block([:dolo], (0, 1)), 0))
  coverage.record(download_of(block([:dolo], (2, 3)), 5))
  expect coverage.held(hour(10) - 1us) == [block([:dolo], (0, 3))]
  expect coverage.held(hour(10)) == [block([:dolo], (2, 3))]
  expect coverage.expire(hour(10)) == 1
  expect coverage.held(hour(15)).is_empty()
}

test "requests that overlap or touch are queued as one" {
  var coverage = Coverage.new()
  coverage.enqueue([block([:dolo], (0, 1)), block([:dolo], (1, 2))])
  coverage.enqueue([block([:dolo], (3, 3))])
  expect coverage.to_fetch(everywhere(), hour(0)) == [block([:dolo], (0, 3))]
  coverage.cancel(block([:dolo, :bangula], (0, 0)))
  expect coverage.to_fetch(everywhere(), hour(0)) == [block([:dolo], (1, 3))]
}

test "a download from far in the future isn't trusted" {
  download = download_of(everywhere(), 0)
  expect download.is_fresh(hour(-9))
  expect not download.is_fresh(each(hour(-10), Moment.epoch()))
}

test "what was queued while the clock was ahead isn't fetched once it's put right" {
  var coverage = Coverage.new()
  coverage.record(download_of(everywhere(), 0))
  coverage.enqueue(coverage.plan(everywhere(), hour(1000)).remaining)
  expect coverage.to_fetch(everywhere(), hour(1)).is_empty()
}

test "long lists are saved once, and come back in their own pieces" (steps: [(Small, Small); 6]) {
  var coverage = Coverage.new()
  for at, (action, list) in steps {
    piece = block([:dolo], (at % 4, at % 4)).with_column(2, long_list(list))
    match action {
      0 => coverage.enqueue([piece])
      1 => coverage.follow(piece)
      else => coverage.record(download_of(piece, at))
    }
  }

  saved = coverage.stand_in()
  expect saved.long_lists.all(list => saved.long_lists.count(other => other == list) == 1)
  expect Coverage.from_stand_in(saved) == coverage
}
