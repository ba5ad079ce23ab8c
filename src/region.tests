import ./samples { Sketch, all_rows, block }

test "a hole in the middle leaves two pieces" {
  cut = block([:dolo], (0, 3), (0, 3)).cut(block([:dolo, :bangula], (1, 2), (1, 2)))
  expect cut.inside == block([:dolo], (1, 2), (1, 2))
  expect cut.outside.size == 2
}

test "neighbors join, and regions that only share a corner don't" {
  expect block([:dolo], (0, 1)).join(block([:dolo], (2, 3))) == block([:dolo], (0, 3))
  expect block([:dolo], (0, 1)).join(block([:bangula], (0, 1))) == block([:bangula, :dolo], (0, 1))
  expect block([:dolo], (0, 1)).join(block([:bangula], (2, 3))) is none
}

test "regions overlap only if some row is in both" (a: Sketch, b: Sketch) {
  (first, second) = (a.region(), b.region())
  expect first.overlaps(second) == all_rows().any(row => first.has(row) and second.has(row))
}

test "a cut makes no empty pieces" (a: Sketch, b: Sketch) {
  if a.region().is_empty() { return }
  for piece in a.region().cut(b.region()).outside { expect all_rows().any(row => piece.has(row)) }
}
