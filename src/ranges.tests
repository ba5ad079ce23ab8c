// A few numbers, so that ranges often touch, with both ends of Int among them.
table Point | n: Int {
  least     | Int.min_value()
  second    | Int.min_value() + 1
  zero      | 0
  one       | 1
  two       | 2
  three     | 3
  next_most | Int.max_value() - 1
  most      | Int.max_value()
}

fn without(holes: [(Point, Point)]) -> Ranges<Int> {
  var left = numbers_between(Int.min_value(), Int.max_value())
  for (low, high) in holes {
    left = left.intersection(numbers_between(low.n, high.n).complement())
  }

  left
}

expect numbers_between(3, 2).is_empty()

expect number_spans(numbers_between(1, 9).intersection(numbers_between(4, 5).complement()))
  == [Span { low: 1, high: 3 }, Span { low: 6, high: 9 }]

test "the spans have the set's members, in order, and never touch" (holes: List<(Point, Point)>) {
  found = number_spans(without(holes))
  for point in Point.all {
    is_left = not holes.any(((low, high)) => low.n <= point.n <= high.n)
    expect found.any(span => span.low <= point.n <= span.high) == is_left
  }

  expect found.all(span => span.low <= span.high)
  for i in 1..found.size { expect found[i - 1].high + 1 < found[i].low }
}

test "a set is written in only one way" (holes: List<(Point, Point)>) {
  expect without(holes) == without(holes.reversed())
  expect without(holes).is_empty() == number_spans(without(holes)).is_empty()
}

test "sets overlap if their intersection has something" (
  a: List<(Point, Point)>,
  b: List<(Point, Point)>,
) {
  (first, second) = (without(a), without(b).complement())
  expect first.overlaps(second) == not first.intersection(second).is_empty()
}
