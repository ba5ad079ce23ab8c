// Reads the rows that downloads hold, which leaves out any in a lost part.
import ./coverage { times_fresh }
import ./download { Download }
import ./region { Region, Row }
import ./segments { Files, Segment, folder_has }

// Returns the unexpired downloads' rows that are in the request.
pub fn select(folder: Path, downloads: [Download], request: Region, now: Moment) -> List<Row> {
  claim every files: Files {
    if succeeds
        and folder_has(folder, files)
        and every each in downloads { each.describes(files) } {
      every row: Row {
        result.count_of(row)
          == if request.has(row) { times_fresh(downloads, files, row, now) } else { 0 }
      }
    }
  }

  var found = List<Row>()
  for download in downloads {
    if not download.is_fresh(now) { continue }
    var rows = segments.select(folder, download.segments, request)
    rows.retain(row => not download.has_lost(row))
    found.append(rows)
  }

  found
}

pub fn in_file(folder: Path, download: Download, segment: Segment) -> List<Row> {
  var rows = segment.read(folder)
  rows.retain(row => not download.has_lost(row))
  rows
}

// It reads only the files that could have a lost row. Those of an expired download may be bad, and
// are then counted whole.
pub fn count(folder: Path, download: Download) -> Int {
  download.segments.sum(segment => {
    may_have_lost = download.lost_bounds.any(bounds => bounds.overlaps(segment.bounds))
    if may_have_lost and segment.find_fault(folder) is none {
      in_file(folder, download, segment).size
    } else {
      segment.row_count
    }
  })
}
