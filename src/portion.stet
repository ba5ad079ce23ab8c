// The part of a fetch that fits in `--max-rows`.
import ./master { Master }
import ./planner
import ./ranges
import ./region { Region, Row, times_in }
import ./schema { key_column }
import ./segments { Files, Segment, times_offered }
import ./values { Value, Values }

pub type MaxRows = Int where it >= 1, "has to be 1 or more"

// The rows are all that the master has in the regions. They stay in the master's order, which lets
// a query skip most of their files.
pub data Portion { regions: List<Region>, rows: List<Row>, rows_left: Int }

// Takes the rows of these regions that come first by key. It goes through the master just once,
// since that may be at the end of a slow link, and keeps about twice `max_rows` in memory.
pub fn read_first(source: Master, wanted: [Region], max_rows: MaxRows) -> Portion {
  claim if succeeds { result.rows.size <= max_rows and result.rows_left >= 0 }
  claim if succeeds and result.rows_left == 0 { identical(result.regions, wanted) }
  claim if succeeds {
    every row: Row { times_in(result.regions, row) <= times_in(wanted, row) }
  }

  claim every files: Files {
    if succeeds and source.has_files(files) {
      every row: Row {
        result.rows.count_of(row) == times_offered(source.segments(), files, result.regions, row)
      }
    }
  }

  // It counts exactly the rows that it leaves, and leaves none if they all fit.
  claim every files: Files {
    if succeeds and source.has_files(files) {
      result.rows.size + result.rows_left == count_offered(source.segments(), files, wanted)
        and (result.rows_left > 0) == (count_offered(source.segments(), files, wanted) > max_rows)
    }
  }

  // Each row that it takes comes before each one that it leaves.
  claim every files: Files {
    if succeeds and source.has_files(files) {
      every left: Row {
        if times_offered(source.segments(), files, wanted, left) > result.rows.count_of(left) {
          every taken in result.rows { key_of(taken).precedes(key_of(left)) }
        }
      }
    }
  }

  var rows = List<Row>(), total = 0
  var cutoff: Value? = none
  for at, segment in source.segments() {
    invariant rows.size <= total
      and if cutoff is none { rows.size == total } else { total > max_rows }
    invariant every files: Files {
      if source.has_files(files) {
        total == count_offered(source.segments()[..at], files, wanted)
      }
    }

    invariant every row in rows { is_within(row, cutoff) }
    invariant every files: Files {
      if source.has_files(files) {
        every row: Row {
          rows.count_of(row)
            == if is_within(row, cutoff) {
              times_offered(source.segments()[..at], files, wanted, row)
            } else {
              0
            }
        }
      }
    }

    var found = source.rows_in(segment, wanted)
    total += found.size
    found.retain(row => comes_before(row, cutoff))
    rows.append(found)
    if rows.size / 2 > max_rows { cutoff = keep_first(edit rows, max_rows) }
  }

  if total <= max_rows { return Portion { regions: wanted, rows, rows_left: 0 } }
  if rows.size > max_rows { cutoff = keep_first(edit rows, max_rows) }
  Portion { regions: narrow(wanted, rows), rows_left: total - rows.size, rows }
}

spec fn count_offered(source: [Segment], files: Files, regions: [Region]) -> Int {
  source.sum(segment => segment.rows(files).count(row => times_in(regions, row) > 0))
}

spec fn key_of(row: Row) -> Value { row.get(key_column) else :number(0) }

spec fn is_within(row: Row, cutoff: Value?) -> Bool {
  cutoff is not some(key) or key_of(row).precedes(key)
}

fn comes_before(row: Row, cutoff: Value?) -> Bool {
  cutoff is not some(key) or row[key_column].is_before(key)
}

// Returns the first key that it leaves out.
fn keep_first(edit rows: List<Row>, max_rows: MaxRows) -> Value {
  require rows.size > max_rows

  claim rows.size <= max_rows
  claim any row in old rows { key_of(row) == result }
  claim every row: Row {
    rows.count_of(row) == if is_within(row, result) { (old rows).count_of(row) } else { 0 }
  }

  var keys = rows.map(row => copy row[key_column])
  keys.sort_with((a, b) => a.is_before(b))
  cutoff = keys[max_rows]
  rows.retain(row => row[key_column].is_before(cutoff))

  // No comparison panicked, so the keys are all of one kind, and the sort put them in order.
  prove every row in old rows { (key_of(row) is :text(_)) == (cutoff is :text(_)) }
  prove every at in max_rows..keys.size { not keys[at].precedes(cutoff) }
  prove keys.count(key => key.precedes(cutoff)) <= max_rows

  prove (old rows).count(row => key_of(row).precedes(cutoff)) <= max_rows
  cutoff
}

// Returns parts of the regions that have all these rows, and no later key.
fn narrow(regions: [Region], rows: [Row]) -> List<Region> {
  require rows.size > 0

  claim every row: Row { times_in(result, row) <= times_in(regions, row) }
  claim every row in rows { times_in(result, row) == times_in(regions, row) }
  claim every row: Row {
    times_in(result, row) == 0 or any taken in rows { not key_of(taken).precedes(key_of(row)) }
  }

  last = last_key(rows)
  reached: Values = match last {
    :number(n) => :numbers(ranges.numbers_between(Int.min_value(), n))
    :text(text) => :texts(ranges.texts_between("", text))
  }

  prove every row in rows { reached.has(key_of(row)) }
  planner.combine(planner.clip(regions, planner.around(regions).with_column(key_column, reached)))
}

fn last_key(rows: [Row]) -> Value {
  require rows.size > 0

  claim any row in rows { row.get(key_column) == result }
  claim every row in rows {
    not result.precedes(key_of(row)) and (result is :text(_)) == (key_of(row) is :text(_))
  }

  var last = 0
  for at, row in rows {
    if rows[last][key_column].is_before(row[key_column]) { last = at }
  }

  rows[last][key_column]
}
