// Copies the rows of some regions from a master into a replica's folder.
import ./master { Master }
import ./region { Region, Row }
import ./schema { key_column }
import ./segments {
  Files, RowLimit, Segment, are_in_bounds, are_numbered_below, folder_has, has_key,
  has_saved_only_below, times_offered, times_stored,
}
import ./values { Value }

// The new files, and the keys of their rows.
pub data Copied { segments: List<Segment>, keys: Set<Value> }

// Saves the rows in new segments, a few at a time, so that they needn't all be in memory.
pub fn copy_rows(
  source: Master,
  regions: [Region],
  folder: Path,
  edit next_segment: Int,
  limit: RowLimit,
) -> Copied {
  claim every master_files: Files {
    every files: Files {
      if succeeds and source.has_files(master_files) and folder_has(folder, files) {
        every row: Row {
          times_stored(result.segments, files, row)
            == times_offered(source.segments(), master_files, regions, row)
        }
      }
    }
  }

  claim every files: Files {
    if succeeds and folder_has(folder, files) {
      are_in_bounds(result.segments, files)
        and every key: Value { result.keys.has(key) == has_key(result.segments, files, key) }
    }
  }

  claim next_segment >= old next_segment and has_saved_only_below(next_segment)
  claim if succeeds { are_numbered_below(result.segments, next_segment) }

  var saved = List<Segment>(), keys = Set<Value>(), rows = List<Row>()
  for at, segment in source.segments() {
    invariant next_segment >= old next_segment and has_saved_only_below(next_segment)
    invariant every master_files: Files {
      every files: Files {
        if source.has_files(master_files) and folder_has(folder, files) {
          every row: Row {
            times_stored(saved, files, row) + rows.count_of(row)
              == times_offered(source.segments()[..at], master_files, regions, row)
          }
        }
      }
    }

    invariant every files: Files {
      if folder_has(folder, files) {
        are_in_bounds(saved, files) and every key: Value {
          keys.has(key)
            == (has_key(saved, files, key) or any row in rows { row.get(key_column) == key })
        }
      }
    }

    found = source.rows_in(segment, regions)
    spec all_found = found
    for done, row in take found {
      invariant next_segment >= old next_segment and has_saved_only_below(next_segment)
      invariant every master_files: Files {
        every files: Files {
          if source.has_files(master_files) and folder_has(folder, files) {
            every each: Row {
              times_stored(saved, files, each) + rows.count_of(each)
                == all_found[..done].count_of(each)
                  + times_offered(source.segments()[..at], master_files, regions, each)
            }
          }
        }
      }

      invariant every files: Files {
        if folder_has(folder, files) {
          are_in_bounds(saved, files) and every key: Value {
            keys.has(key)
              == (has_key(saved, files, key) or any each in rows { each.get(key_column) == key })
          }
        }
      }

      keys.add(row[key_column])
      rows.push(row)
      if rows.size == limit {
        saved.push(segments.save(folder, edit next_segment, replace(edit rows, [])))
      }
    }
  }

  if not rows.is_empty() { saved.push(segments.save(folder, edit next_segment, rows)) }
  Copied { segments: saved, keys }
}

// The same for rows that have already been read from the master.
pub fn save_rows(
  take rows: List<Row>,
  folder: Path,
  edit next_segment: Int,
  limit: RowLimit,
) -> Copied {
  claim if succeeds { segments.total_rows(result.segments) == (old rows).size }
  claim every files: Files {
    if succeeds and folder_has(folder, files) {
      every row: Row {
        times_stored(result.segments, files, row) == (old rows).count_of(row)
      }
    }
  }

  claim every files: Files {
    if succeeds and folder_has(folder, files) {
      are_in_bounds(result.segments, files)
        and every key: Value { result.keys.has(key) == has_key(result.segments, files, key) }
    }
  }

  claim next_segment >= old next_segment and has_saved_only_below(next_segment)
  claim if succeeds { are_numbered_below(result.segments, next_segment) }

  saved = segments.save_all(folder, edit next_segment, rows, limit)
  keys = rows.map(row => copy row[key_column])
  _ = take rows  // The set can then have their memory.
  Copied { segments: saved, keys: Set.of(keys) }
}
