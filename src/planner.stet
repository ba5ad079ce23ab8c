// Splits a request into what's held and what's missing.
import ./neighbors
import ./region { Region, Row, times_in }
import ./shorthand { Shortened }

pub data Plan { local: List<Region>, remaining: List<Region> }

// The held regions may overlap each other.
pub fn plan(request: Region, held: [Region]) -> Plan {
  // The pieces never overlap, and together equal the request.
  claim every row: Row {
    times_in(result.local, row) + times_in(result.remaining, row) == Int(request.has(row))
  }

  // Nothing that's held is fetched again, and nothing else is answered locally.
  claim every row: Row {
    times_in(result.local, row) == Int(request.has(row) and times_in(held, row) > 0)
  }

  if request.is_empty() { return Plan { local: [], remaining: [] } }
  divide([request], held)
}

// Like `plan`, for several regions at once.
pub fn divide(regions: [Region], held: [Region]) -> Plan {
  claim every row: Row {
    times_in(result.local, row) + times_in(result.remaining, row) == times_in(regions, row)
      and times_in(if times_in(held, row) > 0 { result.remaining } else { result.local }, row) == 0
  }

  short = shorthand.shorten(regions, held)
  parts = split(short.regions, short.others)
  if parts.remaining.is_empty() { return Plan { local: regions, remaining: [] } }
  Plan {
    local: combine_and_expand(short, parts.local),
    remaining: combine_and_expand(short, parts.remaining),
  }
}

// Returns what's left of the regions outside all the holes.
pub fn subtract(regions: [Region], holes: [Region]) -> List<Region> {
  claim every row: Row {
    times_in(result, row) == if times_in(holes, row) > 0 { 0 } else { times_in(regions, row) }
  }

  short = shorthand.shorten(regions, holes)
  combine_and_expand(short, split(short.regions, short.others).remaining)
}

// Where a new region overlaps old ones, it's the old ones that are cut. So a wide request swallows
// the narrow ones before it, and isn't broken up by them.
pub fn union(regions: [Region], more: [Region]) -> List<Region> {
  claim every row: Row {
    times_in(result, row) == if times_in(more, row) > 0 { 1 } else { times_in(regions, row) }
  }

  if more.is_empty() { return copy regions }
  short = shorthand.shorten(regions, more)
  combine_and_expand(short, overlay(short.regions, without_overlaps(short.others)))
}

// Returns the same rows in fewer regions, if it can.
pub fn combine(regions: [Region]) -> List<Region> {
  claim every row: Row { times_in(result, row) == times_in(regions, row) }

  short = shorthand.shorten(regions)
  combine_and_expand(short, short.regions)
}

// Returns the smallest region that includes all of these.
pub fn around(regions: [Region]) -> Region {
  require regions.size > 0

  claim every row: Row { result.has(row) or times_in(regions, row) == 0 }

  short = shorthand.shorten(regions)
  [bounds] = short.shorthand.expand([region.around(short.regions)]) else panic("it was given one")
  bounds
}

// The pieces are in shorthand, where it's quickest to combine them.
fn combine_and_expand(short: Shortened, take pieces: List<Region>) -> List<Region> {
  claim every row: Row {
    times_in(result, row) == times_in(old pieces, short.shorthand.coded(row))
  }

  short.shorthand.expand(neighbors.combine(pieces))
}

// Returns the upper regions, and what they leave uncovered of the lower ones.
fn overlay(lower: [Region], upper: [Region]) -> List<Region> {
  claim every row: Row {
    times_in(result, row)
      == if times_in(upper, row) > 0 { times_in(upper, row) } else { times_in(lower, row) }
  }

  var all = split(lower, upper).remaining
  all.extend(upper)
  all
}

fn without_overlaps(regions: [Region]) -> List<Region> {
  claim every row: Row { times_in(result, row) == Int(times_in(regions, row) > 0) }

  if regions.size <= 1 { return copy regions }
  half = regions.size / 2
  overlay(without_overlaps(regions[..half]), without_overlaps(regions[half..]))
}

// Returns the parts of the regions that are inside the window.
pub fn clip(regions: [Region], window: Region) -> List<Region> {
  claim every row: Row {
    times_in(result, row) == if window.has(row) { times_in(regions, row) } else { 0 }
  }

  short = shorthand.shorten(regions, [window])
  var inside = List<Region>()
  [short_window] = short.others else panic("it was given one")
  prove every row: Row {
    short_window.has(short.shorthand.coded(row)) == window.has(row)
  }

  for at, piece in short.regions {
    invariant every row: Row {
      times_in(inside, row)
        == if short_window.has(row) { times_in(short.regions[..at], row) } else { 0 }
    }

    if piece.cut(short_window).inside is some(shared) { inside.push(shared) }
  }

  short.shorthand.expand(inside)
}

// With no more pieces or candidates than this, it's quickest to compare every pair.
const max_compared_in_pairs = 16

// A piece that's still to be split, and the positions of the held regions that overlap it.
data Unsplit { piece: Region, nearby: List<Int> }

// Whether `nearby` has each held region that shares a row with the piece.
spec fn has_all_nearby(piece: Region, nearby: [Int], held: [Region]) -> Bool {
  every at in 0..held.size {
    nearby.has(at) or every row: Row { not (piece.has(row) and held[at].has(row)) }
  }
}

// Pieces that are close in a list tend to be close in the table. So a long list is taken by halves,
// and each half is only compared with the candidates that reach the region around it.
fn unsplit(pieces: [Region], candidates: [Int], held: [Region]) -> List<Unsplit> {
  proved require every piece in pieces { has_all_nearby(piece, candidates, held) }

  claim every each in result { has_all_nearby(each.piece, each.nearby, held) }
  claim every row: Row {
    result.count(each => each.piece.has(row)) == times_in(pieces, row)
  }

  if min(pieces.size, candidates.size) > max_compared_in_pairs {
    bounds = region.around(pieces)
    nearby = candidates.filter(at => held[at].overlaps(bounds))
    half = pieces.size / 2
    return unsplit(pieces[..half], nearby, held) + unsplit(pieces[half..], nearby, held)
  }

  var waiting = List<Unsplit>()
  for piece in pieces {
    waiting.push(Unsplit { piece, nearby: candidates.filter(at => held[at].overlaps(piece)) })
  }

  waiting
}

// Each slice of a piece is only compared with the held regions that overlapped that piece, so the
// lists to search get shorter as the pieces get smaller.
fn split(regions: [Region], held: [Region]) -> Plan {
  claim every row: Row {
    times_in(result.local, row) + times_in(result.remaining, row) == times_in(regions, row)
  }

  claim every row: Row {
    if times_in(held, row) > 0 {
      times_in(result.remaining, row) == 0
    } else {
      times_in(result.local, row) == 0
    }
  }

  all_held = List.filled_by(held.size, at => at)
  var waiting = unsplit(regions, all_held, held)
  var local = List<Region>(), remaining = List<Region>()
  while waiting.pop() is some(next) {
    invariant every each in waiting { has_all_nearby(each.piece, each.nearby, held) }
    invariant every row: Row {
      times_in(local, row) + times_in(remaining, row) + waiting.count(each => each.piece.has(row))
        == times_in(regions, row)
    }

    invariant every row: Row {
      if times_in(held, row) > 0 {
        times_in(remaining, row) == 0
      } else {
        times_in(local, row) == 0
      }
    }

    if next.nearby.is_empty() {
      remaining.push(next.piece)
      continue
    }

    cut = next.piece.cut(held[next.nearby[0]])
    if cut.inside is some(shared) { local.push(shared) }
    waiting.append(unsplit(cut.outside, next.nearby, held))
  }

  Plan { local, remaining }
}
