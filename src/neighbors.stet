// Combines neighboring regions.
import ./region { Region, Row, times_in }
import ./values { Values }

// Reslicing can multiply the pieces with each column, and it only makes a list tidier. So it stops
// after looking at this many, which takes about a tenth of a second.
const reslicing_budget = 500_000

// Returns the same rows in fewer regions, if it can.
pub fn combine(take regions: List<Region>) -> List<Region> {
  claim every row: Row { times_in(result, row) == times_in(old regions, row) }

  joined = join_neighbors(regions)
  var budget = reslicing_budget
  if reslice(joined, 0, edit budget) is some(resliced) and resliced.size < joined.size {
    return resliced
  }

  joined
}

// Pieces can fit together though no two of them line up, like bricks in a wall. So this slices
// them all at the same places in each column from this one on, and joins the slices. Pieces that
// fill one region become that region. Returns none if the budget runs out.
fn reslice(regions: [Region], column: Int, edit budget: Int) -> List<Region>? {
  claim if result is some(resliced) {
    every row: Row { times_in(resliced, row) == times_in(regions, row) }
  }

  if regions.size <= 1 or column == regions[0].columns.size { return copy regions }

  var left = copy regions, slices = List<Region>()
  while not left.is_empty() {
    invariant every row: Row {
      times_in(left, row) + times_in(slices, row) == times_in(regions, row)
    }

    taken = unbroken_values(left, column)
    budget -= left.sum(piece => 1 + cost_of_list(piece.columns[column]) + cost_of_list(taken))
    if budget < 0 { return none }
    slice = take_slice(edit left, column, taken)
    slices.append(try reslice(slice, column + 1, edit budget))
  }

  join_neighbors(slices)
}

// Each item of a long list counts as a piece. Even a code is long if many lists cross.
fn cost_of_list(allowed: Values) -> Int {
  if allowed.is_long() { allowed.edge_count() / 2 } else { 0 }
}

// Returns some of the first region's values in this column, such that each region has all of them
// or none.
fn unbroken_values(regions: [Region], column: Int) -> Values {
  var unbroken = copy regions[0].columns[column]
  for piece in regions[1..] {
    allowed = piece.columns[column]
    if unbroken != allowed and unbroken.overlaps(allowed) {
      unbroken = allowed.intersection(unbroken)
    }
  }

  unbroken
}

// Removes the parts of the regions that have these values in this column, and returns them.
fn take_slice(edit regions: List<Region>, column: Int, taken: Values) -> List<Region> {
  claim every row: Row {
    times_in(regions, row) + times_in(result, row) == times_in(old regions, row)
  }

  var slice = List<Region>()
  whole = replace(edit regions, [])
  for at, piece in take whole {
    invariant every row: Row {
      times_in(regions, row) + times_in(slice, row) == times_in((old regions)[..at], row)
    }

    allowed = piece.columns[column]
    if allowed == taken {
      slice.push(piece)
    } else if not allowed.overlaps(taken) {
      regions.push(piece)
    } else {
      slice.push(piece.with_column(column, allowed.intersection(taken)))
      rest = allowed.minus(taken)
      if not rest.is_empty() { regions.push(piece.with_column(column, rest)) }
    }
  }

  slice
}

// Joins neighbors until no two are left.
fn join_neighbors(take regions: List<Region>) -> List<Region> {
  claim every row: Row { times_in(result, row) == times_in(old regions, row) }

  var joined = regions
  while joined.size > 1 {
    size_before = joined.size
    for column in reverse 0..joined[0].columns.size { joined = join_along(joined, column) }

    if joined.size == size_before { break }
  }

  joined
}

// The hash only suggests a neighbor, and `join` decides.
fn join_along(take regions: List<Region>, column: Int) -> List<Region> {
  claim every row: Row { times_in(result, row) == times_in(old regions, row) }

  var joined = List<Region>(), places = Map<u64, Int>()
  for piece in take regions {
    hash = piece.hash_without(column)
    if places.get(hash) is some(place) and joined[place].join(piece) is some(both) {
      joined[place] = both
    } else {
      places[hash] = joined.size
      joined.push(piece)
    }
  }

  joined
}
