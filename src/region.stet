// A region of a table: the rows that meet one condition in each column.
import splitmix
import ./values { Value, Values }

pub type Row = List<Value>

pub data Region { columns: List<Values> }

pub fn Region.has(self, row: [Value]) -> Bool {
  row.size == @columns.size and every i in 0..row.size { @columns[i].has(row[i]) }
}

// Whether the conditions rule out every possible row, whatever the table holds.
pub fn Region.is_empty(self) -> Bool {
  claim if result {
    every row: Row { not @has(row) }
  }

  @columns.any(allowed => allowed.is_empty())
}

pub fn Region.overlaps(self, other: Region) -> Bool {
  require @columns.size == other.columns.size

  claim if not result {
    every row: Row { not (@has(row) and other.has(row)) }
  }

  every i in 0..@columns.size { @columns[i].overlaps(other.columns[i]) }
}

// A region that has been cut along another's borders.
pub data Cut { inside: Region?, outside: List<Region> }

// Takes one column at a time, and slices off what the other region doesn't allow there.
pub fn Region.cut(self, other: Region) -> Cut {
  require @columns.size == other.columns.size

  claim every row: Row {
    (result.inside is some(shared) and shared.has(row)) == (@has(row) and other.has(row))
  }

  claim every row: Row {
    times_in(result.outside, row) == Int(@has(row) and not other.has(row))
  }

  if not @overlaps(other) { return Cut { inside: none, outside: [self] } }

  var inside = copy self, outside = List<Region>()
  for at, allowed in other.columns {
    invariant every row: Row {
      inside.has(row) == (@has(row) and every i in 0..at { other.columns[i].has(row[i]) })
    }

    invariant every row: Row {
      times_in(outside, row) + Int(inside.has(row)) == Int(@has(row))
    }

    beyond = inside.columns[at].minus(allowed)
    if beyond.is_empty() { continue }
    outside.push(inside.with_column(at, beyond))
    inside = inside.with_column(at, inside.columns[at].intersection(allowed))
  }

  Cut { inside, outside }
}

// Returns both regions as one, if they're neighbors: the same in all but one column, where they
// have nothing in common.
pub fn Region.join(self, other: Region) -> Region? {
  require @columns.size == other.columns.size

  claim if result is some(both) {
    every row: Row { Int(both.has(row)) == Int(@has(row)) + Int(other.has(row)) }
  }

  var differing: Int? = none
  for at, allowed in @columns {
    invariant every i in 0..at { differing == i or @columns[i] == other.columns[i] }

    if allowed == other.columns[at] { continue }
    if differing is not none { return none }
    differing = at
  }

  at = try differing
  if @columns[at].overlaps(other.columns[at]) { return none }
  @with_column(at, @columns[at].union(other.columns[at]))
}

// Returns the smallest region that includes all of these.
pub fn around(regions: [Region]) -> Region {
  require regions.size > 0

  claim every piece in regions {
    every row: Row { result.has(row) or not piece.has(row) }
  }

  var bounds = copy regions[0]
  for piece in regions { bounds.widen(piece) }

  bounds
}

fn Region.widen(edit self, other: Region) {
  require @columns.size == other.columns.size

  claim every row: Row { @has(row) or not ((old self).has(row) or other.has(row)) }

  for at, allowed in other.columns {
    invariant every i in 0..@columns.size {
      every value: Value {
        @columns[i].has(value)
          == ((old @columns)[i].has(value) or (i < at and other.columns[i].has(value)))
      }
    }

    if @columns[at] != allowed { @columns[at] = @columns[at].union(allowed) }
  }
}

// Regions that differ only in this column have the same hash.
pub fn Region.hash_without(self, column: Int) -> u64 {
  var hash: u64 = 0
  for at, allowed in @columns {
    if at != column {
      hash = splitmix.mix(hash +% splitmix.increment) ^ allowed.hash()
    }
  }

  hash
}

pub fn Region.with_column(self, at: Int, take allowed: Values) -> Region {
  var columns = copy @columns
  columns[at] = allowed
  Region { columns }
}

// How many of the regions have this row. The row needn't be in any table.
pub spec fn times_in(regions: [Region], row: [Value]) -> Int {
  regions.count(region => region.has(row))
}
