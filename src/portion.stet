// The part of a fetch that fits in `--max-rows`.
import ./master { Master }
import ./neighbors
import ./ranges
import ./region { Region, Row }
import ./schema { key_column }
import ./values { Value, Values }

pub type MaxRows = Int where it >= 1, "has to be 1 or more"

// The rows are all that the master has in the regions. They stay in the master's order, which lets
// a query skip most of their files.
pub data Portion { regions: List<Region>, rows: List<Row>, rows_left: Int }

// Takes the rows of these regions that come first by key. It goes through the master just once,
// since that may be at the end of a slow link, and keeps about twice `max_rows` in memory.
pub fn read_first(source: Master, wanted: [Region], max_rows: MaxRows) -> Portion {
  var rows = List<Row>(), total = 0
  var cutoff: Value? = none
  for segment in source.segments() {
    var found = source.rows_in(segment, wanted)
    total += found.size
    found.retain(row => comes_before(row, cutoff))
    rows.append(found)
    if rows.size / 2 > max_rows { cutoff = keep_first(edit rows, max_rows) }
  }

  if total <= max_rows { return Portion { regions: wanted, rows, rows_left: 0 } }
  if rows.size > max_rows { _ = keep_first(edit rows, max_rows) }
  Portion { regions: narrow(wanted, rows), rows_left: total - rows.size, rows }
}

fn comes_before(row: Row, cutoff: Value?) -> Bool {
  cutoff is not some(key) or row[key_column].is_before(key)
}

// Returns the first key that it leaves out.
fn keep_first(edit rows: List<Row>, max_rows: MaxRows) -> Value {
  require rows.size > max_rows

  var keys = rows.map(row => copy row[key_column])
  keys.sort_with((a, b) => a.is_before(b))
  cutoff = keys[max_rows]
  rows.retain(row => row[key_column].is_before(cutoff))
  cutoff
}

// Returns parts of the regions that have all these rows, and no later key.
fn narrow(regions: [Region], rows: [Row]) -> List<Region> {
  require rows.size > 0

  last = last_key(rows)
  var parts = List<Region>()
  for piece in regions {
    reached: Values = match last {
      :number(n) => :numbers(ranges.between(Int.min_value(), n))
      :text(_) => :only(text_keys_in(piece, rows))  // Texts have no ranges.
    }

    keys = reached.intersection(piece.columns[key_column])
    if not keys.is_empty() { parts.push(piece.with_column(key_column, keys)) }
  }

  neighbors.combine(parts)
}

fn last_key(rows: [Row]) -> Value {
  require rows.size > 0

  var last = 0
  for at, row in rows {
    if rows[last][key_column].is_before(row[key_column]) { last = at }
  }

  rows[last][key_column]
}

fn text_keys_in(piece: Region, rows: [Row]) -> Set<Text> {
  var keys = Set<Text>()
  for row in rows {
    if piece.has(row) and row[key_column] is :text(key) { keys.add(key) }
  }

  keys
}
