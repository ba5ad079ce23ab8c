// What a sync changed in the rows that a replica holds.
import ./region { Row }
import ./schema { key_column }
import ./segments { Segment }
import ./values { Value }

pub data Changes { new: Int, changed: Int, gone: Int }

// Compares rows by key. Neither side has a key twice, so a file that's on both needn't be read.
pub fn between(folder: Path, before: [Segment], after: [Segment]) -> Changes {
  var unmatched = Map<Value, Row>()
  for segment in only_in(before, after) {
    for row in take segment.read(folder) { unmatched[row[key_column]] = row }
  }

  var new = 0, changed = 0
  for segment in only_in(after, before) {
    for row in segment.read(folder) {
      match unmatched.swap_remove(row[key_column]) {
        some(earlier) => if earlier != row { changed += 1 }
        none => new += 1
      }
    }
  }

  Changes { new, changed, gone: unmatched.size }
}

fn only_in(these: [Segment], others: [Segment]) -> List<Segment> {
  numbers = Set.of(others.map(segment => segment.number))
  these.filter(segment => not numbers.has(segment.number))
}
