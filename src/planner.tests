import ./samples { Sketch, all_rows, block }

test "the remainder is what the held regions leave out" {
  parts = plan(block([:bangula, :dolo], (0, 3)), [block([:dolo, :chapananga], (0, 1))])
  expect parts.local == [block([:dolo], (0, 1))]
  expect parts.remaining.size == 2
  expect parts.remaining.has(block([:bangula], (0, 3)))
    and parts.remaining.has(block([:dolo], (2, 3)))
}

test "four quarters combine into one region, even if a corner comes second" {
  quarters = [
    block([:dolo], (0, 1)),
    block([:bangula], (2, 3)),
    block([:bangula], (0, 1)),
    block([:dolo], (2, 3)),
  ]
  expect combine(quarters) == [block([:bangula, :dolo], (0, 3))]
}

test "no piece of a plan is empty, or has a neighbor left" (request: Sketch, held: List<Sketch>) {
  parts = plan(request.region(), held.map(sketch => sketch.region()))
  for pieces in [parts.local, parts.remaining] {
    for piece in pieces {
      expect all_rows().any(row => piece.has(row))
      expect pieces.all(other => piece.join(other) is none)
    }
  }
}
