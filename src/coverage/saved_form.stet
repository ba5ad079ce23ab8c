// How a catalog has the coverage.
part of coverage

// Each long list is saved once, with a stub in each column that has it.
pub data SavedCoverage {
  downloads: List<Download> = [],
  queue: List<Region> = [],
  followed: List<Region> = [],
  long_lists: List<Values> = [],
  stubs: Map<Int, Int> = Map(),  // From a place in `each_column`'s order, to one in `long_lists`.
}

pub SavedCoverage is Bytes

pub Coverage is StandIn {
  fn stand_in(self) -> SavedCoverage {
    var saved = SavedCoverage { downloads: @downloads, queue: @queue, followed: @followed }
    var long_lists = values.Distinct(), stubs = Map<Int, Int>()
    saved.each_column((place, edit allowed) => if allowed.is_long() {
      stubs[place] = long_lists.add(allowed)
      allowed = values.only(Set())
    })

    SavedCoverage { ..saved, long_lists: long_lists.sets, stubs }
  }

  fn from_stand_in(take saved: SavedCoverage) -> Coverage? {
    var lists = Map<Int, Values>()
    for place, number in saved.stubs { lists[place] = try saved.long_lists.get(number) }
    saved.each_column((place, edit allowed) => if lists.get(place) is some(list) {
      allowed = copy list
    })

    Coverage { downloads: saved.downloads, queue: saved.queue, followed: saved.followed }
  }
}

// Catalogs depend on this order.
fn SavedCoverage.each_column(edit self, visit: fn(Int, edit Values)) {
  var place = 0
  for edit download in @downloads { each_column_in(edit download.regions, edit place, visit) }
  each_column_in(edit @queue, edit place, visit)
  each_column_in(edit @followed, edit place, visit)
}

fn each_column_in(edit regions: List<Region>, edit place: Int, visit: fn(Int, edit Values)) {
  for edit piece in regions {
    for edit allowed in piece.columns {
      visit(place, edit allowed)
      place += 1
    }
  }
}
