import ./samples { Sketch, all_rows, block }

test "the remainder is what the held regions leave out" {
  parts = plan(block([:bangula, :dolo], (0, 3)), [block([:dolo, :chapananga], (0, 1))])
  expect parts.local == [block([:dolo], (0, 1))]
  expect parts.remaining.size == 2
  expect parts.remaining.has(block([:bangula], (0, 3)))
    and parts.remaining.has(block([:dolo], (2, 3)))
}

test "a plan's pieces combine back into the request" (request: Sketch, held: List<Sketch>) {
  if request.region().is_empty() { return }
  parts = plan(request.region(), held.map(sketch => sketch.region()))
  expect combine(parts.local + parts.remaining) == [request.region()]
}

test "no piece of a plan is empty, or has a neighbor left" (request: Sketch, held: List<Sketch>) {
  parts = plan(request.region(), held.map(sketch => sketch.region()))
  for pieces in [parts.local, parts.remaining] {
    for piece in pieces {
      expect all_rows().any(row => piece.has(row))
      expect pieces.all(other => piece.join(other) is none)
    }
  }
}
