// Splits a request into what's held and what's missing, and combines neighboring regions.
import ./region { Region, Row, times_in }

pub data Plan { local: List<Region>, remaining: List<Region> }

// The held regions may overlap each other.
pub fn plan(request: Region, held: [Region]) -> Plan {
  // The pieces never overlap, and together equal the request.
  claim every row: Row {
    times_in(result.local, row) + times_in(result.remaining, row) == Int(request.has(row))
  }

  // Nothing that's held is fetched again, and nothing else is answered locally.
  claim every row: Row {
    times_in(result.local, row) == Int(request.has(row) and times_in(held, row) > 0)
  }

  if request.is_empty() { return Plan { local: [], remaining: [] } }
  parts = split([request], held)
  if parts.remaining.is_empty() { return Plan { local: [request], remaining: [] } }
  Plan { local: combine(parts.local), remaining: combine(parts.remaining) }
}

// Returns what's left of the regions outside all the holes.
pub fn subtract(regions: [Region], holes: [Region]) -> List<Region> {
  claim every row: Row {
    times_in(result, row) == if times_in(holes, row) > 0 { 0 } else { times_in(regions, row) }
  }

  combine(split(regions, holes).remaining)
}

// Returns the parts of the regions that are inside the window.
pub fn clip(regions: [Region], window: Region) -> List<Region> {
  claim every row: Row {
    times_in(result, row) == if window.has(row) { times_in(regions, row) } else { 0 }
  }

  split_by_one(regions, window).local
}

fn split(regions: [Region], held: [Region]) -> Plan {
  claim every row: Row {
    times_in(result.local, row) + times_in(result.remaining, row) == times_in(regions, row)
  }

  claim every row: Row {
    times_in(result.remaining, row)
      == if times_in(held, row) > 0 { 0 } else { times_in(regions, row) }
  }

  var parts = Plan { local: [], remaining: regions }
  for at, hole in held {
    invariant every row: Row {
      times_in(parts.local, row) + times_in(parts.remaining, row) == times_in(regions, row)
    }

    invariant every row: Row {
      times_in(parts.remaining, row)
        == if times_in(held[..at], row) > 0 { 0 } else { times_in(regions, row) }
    }

    cut = split_by_one(take parts.remaining, hole)
    parts.local.append(take cut.local)
    parts.remaining = take cut.remaining
  }

  parts
}

fn split_by_one(take regions: List<Region>, hole: Region) -> Plan {
  claim every row: Row {
    times_in(result.local, row) == if hole.has(row) { times_in(old regions, row) } else { 0 }
  }

  claim every row: Row {
    times_in(result.remaining, row) == if hole.has(row) { 0 } else { times_in(old regions, row) }
  }

  var local = List<Region>(), remaining = List<Region>()
  for at, piece in take regions {
    invariant every row: Row {
      times_in(local, row) == if hole.has(row) { times_in((old regions)[..at], row) } else { 0 }
    }

    invariant every row: Row {
      times_in(remaining, row) == if hole.has(row) { 0 } else { times_in((old regions)[..at], row) }
    }

    if not piece.overlaps(hole) {
      remaining.push(piece)
      continue
    }

    cut = piece.cut(hole)
    if cut.inside is some(shared) { local.push(shared) }
    remaining.append(take cut.outside)
  }

  Plan { local, remaining }
}

// Joins neighbors until no two are left.
pub fn combine(regions: [Region]) -> List<Region> {
  claim every row: Row { times_in(result, row) == times_in(regions, row) }

  var combined = List<Region>()
  for at, next in regions {
    invariant every row: Row { times_in(combined, row) == times_in(regions[..at], row) }

    var growing = copy next
    while take_neighbor(edit combined, growing) is some(both) {
      invariant every row: Row {
        times_in(combined, row) + Int(growing.has(row)) == times_in(regions[..at + 1], row)
      }

      growing = both
    }

    combined.push(growing)
  }

  combined
}

// Removes one of the region's neighbors from the list, and returns the two joined.
fn take_neighbor(edit regions: List<Region>, lone: Region) -> Region? {
  claim if result is some(both) {
    every row: Row {
      times_in(regions, row) + Int(both.has(row)) == times_in(old regions, row) + Int(lone.has(row))
    }
  } else {
    identical(regions, old regions)
  }

  for at in 0..regions.size {
    invariant identical(regions, old regions)

    if regions[at].join(lone) is some(both) {
      _ = regions.remove(at)
      return both
    }
  }

  none
}
