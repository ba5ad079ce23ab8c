// Sets of whole numbers.
part of ranges

// The numbers from `low` to `high`, including both.
pub data Span { low: Int, high: Int }

pub fn numbers_between(low: Int, high: Int) -> Ranges<Int> {
  claim every n: Int { result.has(n) == (low <= n <= high) }

  if low > high { return new(false, List<Int>()) }
  var edges = List<Int>()
  if low > Int.min_value() { edges.push(low) }
  if high < Int.max_value() { edges.push(high + 1) }
  new(low == Int.min_value(), edges)
}

// The set's ranges, in order.
pub fn number_spans(numbers: Ranges<Int>) -> List<Span> {
  var found = List<Span>(), low = Int.min_value()
  for passed, edge in numbers.edges.value {
    if numbers.is_inside_after(passed) { found.push(Span { low, high: edge - 1 }) }
    low = edge
  }

  if numbers.is_inside_after(numbers.edges.size) { found.push(Span { low, high: Int.max_value() }) }
  found
}
