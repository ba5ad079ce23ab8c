import ./ranges
import ./samples { block }

test "four quarters combine into one region, even if a corner comes second" {
  quarters = [
    block([:dolo], (0, 1)),
    block([:bangula], (2, 3)),
    block([:bangula], (0, 1)),
    block([:dolo], (2, 3)),
  ]
  expect combine(quarters) == [block([:bangula, :dolo], (0, 3))]
}

test "a pinwheel combines, though no two of its pieces are neighbors" {
  pinwheel = [
    block([:dolo], (0, 1), (0, 0)),
    block([:dolo], (2, 2), (0, 1)),
    block([:dolo], (1, 2), (2, 2)),
    block([:dolo], (0, 0), (1, 2)),
    block([:dolo], (1, 1), (1, 1)),
  ]
  expect join_neighbors(pinwheel).size == 5
  expect combine(pinwheel) == [block([:dolo], (0, 2), (0, 2))]

  var small_budget = 10
  expect reslice(pinwheel, 0, edit small_budget) is none
}

test "each item of a long list counts against the budget for reslicing" {
  (item_count, fits) = each((3, true), (200, false))
  pieces = List.filled_by(10, day => {
    items = Set.of(List.filled_by(item_count, i => "{day}-{i}"))
    Region {
      columns: [
        values.all_texts().minus(values.only(items)),
        :numbers(ranges.numbers_between(day, day)),
      ],
    }
  })

  var budget = 10_000
  expect (reslice(pieces, 0, edit budget) is not none) == fits
}
