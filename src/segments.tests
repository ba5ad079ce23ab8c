import system { FakeDisk }
import ./samples { Sketch, all_rows, block }

with Fs, Disk, FileInfo, FileControl = FakeDisk.new()

// There's one segment for each village.
fn saved_table(edit next_number: Int) -> List<Segment> {
  io.make_folders("store")
  var saved = List<Segment>()
  for rows in all_rows().chunks(16) { saved.push(save("store", edit next_number, rows)) }
  saved
}

test "a selection has just the rows in its region" (request: Sketch) {
  var next_number = 0
  expect select("store", saved_table(edit next_number), request.region())
    == all_rows().filter(row => request.region().has(row))
}

test "a selection doesn't read a file that can't have its rows" {
  var next_number = 0
  saved = saved_table(edit next_number)
  io.remove("store/rows-0")
  expect select("store", saved, block([:dolo], (0, 0))).size == 4
  expect select("store", saved, block([:bangula], (0, 0))) fails Damaged { path: "store/rows-0" }
}

test "a changed or shortened file is noticed" (position: u16, flip: u8) {
  var next_number = 0
  segment = saved_table(edit next_number)[0]
  var contents = io.read("store/rows-0")
  at = Int(position) % contents.size
  if flip == 0 { contents.truncate(at) } else { contents[at] ^= flip }
  io.save("store/rows-0", contents)
  expect segment.read("store") fails Damaged { .. }
}

test "a folder in a file's place is damage" {
  var next_number = 0
  segment = saved_table(edit next_number)[0]
  io.remove("store/rows-0")
  io.make_folders("store/rows-0")
  expect segment.find_fault("store") == :damaged
}

test "removing rows rewrites only the segments that had some" {
  var next_number = 0
  saved = saved_table(edit next_number)
  (all, some_of) = (block([:bangula], (0, 3)), block([:dolo], (0, 0)))
  kept = without_rows("store", edit next_number, saved, row => all.has(row) or some_of.has(row))
  expect kept.map(segment => (segment.number, segment.row_count)) == [(1, 16), (4, 12), (3, 16)]
}

test "removing regions doesn't read a file that can't have their rows" {
  var next_number = 0
  saved = saved_table(edit next_number)
  io.remove("store/rows-1")
  unwanted = [block([:bangula], (0, 3)), block([:dolo], (0, 0))]
  kept = without_regions("store", edit next_number, saved, unwanted)
  expect kept.map(segment => (segment.number, segment.row_count)) == [(1, 16), (4, 12), (3, 16)]
}

test "the rows inside many regions are those that any of them has" (sketches: [Sketch; 40]) {
  regions = sketches.map(
    sketch => Sketch {
      ..sketch,
      days: (sketch.days.0, sketch.days.0),
      costs: (sketch.costs.0, sketch.costs.0),
    }.region()
  )
  expect rows_inside(all_rows(), regions)
    == all_rows().filter(row => regions.any(piece => piece.has(row)))
}

test "a column with many texts is bounded by all texts" {
  rows: List<Row> = List.filled_by(max_texts_in_bounds + 1, i => [:text("note {i}")])
  expect bounds_of(rows).columns == [values.all_texts()]
  expect not bounds_of(rows[1..]).has(rows[0])
}
