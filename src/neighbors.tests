import ./samples { block }

test "four quarters combine into one region, even if a corner comes second" {
  quarters = [
    block([:dolo], (0, 1)),
    block([:bangula], (2, 3)),
    block([:bangula], (0, 1)),
    block([:dolo], (2, 3)),
  ]
  expect combine(quarters) == [block([:bangula, :dolo], (0, 3))]
}

test "a pinwheel combines, though no two of its pieces are neighbors" {
  pinwheel = [
    block([:dolo], (0, 1), (0, 0)),
    block([:dolo], (2, 2), (0, 1)),
    block([:dolo], (1, 2), (2, 2)),
    block([:dolo], (0, 0), (1, 2)),
    block([:dolo], (1, 1), (1, 1)),
  ]
  expect join_neighbors(pinwheel).size == 5
  expect combine(pinwheel) == [block([:dolo], (0, 2), (0, 2))]

  var small_budget = 10
  expect reslice(pinwheel, 0, edit small_budget) is none
}
