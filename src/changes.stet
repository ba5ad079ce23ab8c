// What a sync changed in the rows that a replica holds.
import ./download { Download }
import ./held_rows
import ./region { Row }
import ./schema { key_column }
import ./values { Value }

pub data Changes { new: Int, changed: Int, gone: Int }

// Compares rows by key. Neither side has a key twice, so a file that's on both needn't be read.
pub fn between(folder: Path, before: [Download], after: [Download]) -> Changes {
  var unmatched = Map<Value, Row>()
  each_row_only_in(folder, before, after, (take row) => unmatched[row[key_column]] = row)

  var new = 0, changed = 0
  each_row_only_in(
    folder,
    after,
    before,
    (take row) => match unmatched.swap_remove(row[key_column]) {
      some(earlier) => if earlier != row { changed += 1 }
      none => new += 1
    },
  )

  Changes { new, changed, gone: unmatched.size }
}

// Visits the rows that are held in files which the other downloads don't have.
fn each_row_only_in(folder: Path, these: [Download], others: [Download], visit: fn(take Row)) {
  numbers = Set.of(others.flat_map(download => download.segments.map(segment => segment.number)))
  for download in these {
    for segment in download.segments {
      if numbers.has(segment.number) { continue }
      for row in take held_rows.in_file(folder, download, segment) { visit(row) }
    }
  }
}
