// Sets of whole numbers, such as "up to 5, and 9 to 12".
import bytes { Bytes }
import splitmix

// Going up the number line, each edge is the first number on the other side: the set starts there,
// or has just ended. Each set can be written in only one way, so ranges that touch are always one
// range, and `==` compares the members.
pub type Ranges { starts_inside: Bool, edges: List<Int> }
  claim every i in 1..@edges.size { @edges[i - 1] < @edges[i] }

pub Ranges is Bytes

// The numbers from `low` to `high`, including both.
pub data Span { low: Int, high: Int }

pub fn between(low: Int, high: Int) -> Ranges {
  claim every n: Int { result.has(n) == (low <= n <= high) }

  if low > high { return Ranges { starts_inside: false, edges: [] } }
  var edges = List<Int>()
  if low > Int.min_value() { edges.push(low) }
  if high < Int.max_value() { edges.push(high + 1) }
  Ranges { starts_inside: low == Int.min_value(), edges }
}

// Whether a number is in the set, if it has this many edges at or below it.
fn Ranges.is_inside_after(self, passed: Int) -> Bool { @starts_inside == (passed % 2 == 0) }

pub fn Ranges.has(self, n: Int) -> Bool {
  claim result == @is_inside_after(edges_up_to(@edges, n))

  passed = @edges.partition_point(edge => edge <= n)
  @is_inside_after(passed)
}

pub fn Ranges.is_empty(self) -> Bool {
  claim if result {
    every n: Int { not @has(n) }
  }

  not @starts_inside and @edges.is_empty()
}

pub fn Ranges.complement(self) -> Ranges {
  claim every n: Int { result.has(n) == not @has(n) }

  Ranges { starts_inside: not @starts_inside, edges: @edges }
}

// Walks up both lists of edges at once, and keeps those where the answer changes.
pub fn Ranges.intersection(self, other: Ranges) -> Ranges {
  claim every n: Int { result.has(n) == (@has(n) and other.has(n)) }

  starts_inside = @starts_inside and other.starts_inside
  var edges = List<Int>(), mine = 0, theirs = 0, is_inside = starts_inside
  spec var reached = Int.min_value() - 1
  while mine < @edges.size or theirs < other.edges.size {
    invariant is_place_of(@edges, mine, reached) and is_place_of(other.edges, theirs, reached)
    invariant every kept in edges { kept <= reached }

    // The walk is inside both sets just when the edges kept so far end inside the result.
    invariant is_inside == (@is_inside_after(mine) and other.is_inside_after(theirs))
    invariant is_inside == (starts_inside == (edges.size % 2 == 0))
    invariant every n: Int {
      if is_before(n, @edges, mine) and is_before(n, other.edges, theirs) {
        (starts_inside == (edges_up_to(edges, n) % 2 == 0))
          == (@is_inside_after(edges_up_to(@edges, n))
            and other.is_inside_after(edges_up_to(other.edges, n)))
      }
    }

    edge = min(@edges.get(mine) else Int.max_value(), other.edges.get(theirs) else Int.max_value())
    if @edges.get(mine) == edge { mine += 1 }
    if other.edges.get(theirs) == edge { theirs += 1 }
    if is_inside != (@is_inside_after(mine) and other.is_inside_after(theirs)) {
      edges.push(edge)
      is_inside = not is_inside
    }

    spec reached = edge
    prove every n: Int {
      if edge <= n and is_before(n, @edges, mine) and is_before(n, other.edges, theirs) {
        edges_up_to(edges, n) == edges.size
          and edges_up_to(@edges, n) == mine
          and edges_up_to(other.edges, n) == theirs
      }
    } by {
      counts_to_place(@edges, mine, n)
      counts_to_place(other.edges, theirs, n)
    }
  }

  Ranges { starts_inside, edges }
}

// Like `intersection`, but stops at the first common member, and builds nothing.
pub fn Ranges.overlaps(self, other: Ranges) -> Bool {
  claim if not result {
    every n: Int { not (@has(n) and other.has(n)) }
  }

  var mine = 0, theirs = 0
  spec var reached = Int.min_value() - 1
  while not (@is_inside_after(mine) and other.is_inside_after(theirs)) {
    invariant is_place_of(@edges, mine, reached) and is_place_of(other.edges, theirs, reached)
    invariant every n: Int {
      if n < reached { not (@has(n) and other.has(n)) }
    }

    prove every n: Int {
      if reached <= n and is_before(n, @edges, mine) and is_before(n, other.edges, theirs) {
        edges_up_to(@edges, n) == mine and edges_up_to(other.edges, n) == theirs
      }
    } by {
      counts_to_place(@edges, mine, n)
      counts_to_place(other.edges, theirs, n)
    }

    if mine == @edges.size and theirs == other.edges.size { return false }
    edge = min(@edges.get(mine) else Int.max_value(), other.edges.get(theirs) else Int.max_value())
    if @edges.get(mine) == edge { mine += 1 }
    if other.edges.get(theirs) == edge { theirs += 1 }
    spec reached = edge
  }

  true
}

pub fn Ranges.hash(self) -> u64 {
  var hash = u64(Int(@starts_inside)) +% splitmix.increment
  for edge in @edges { hash = splitmix.mix(splitmix.mix(hash) ^ u64.wrap(edge)) }
  hash
}

// The set's ranges, in order.
pub fn Ranges.spans(self) -> List<Span> {
  var spans = List<Span>(), low = Int.min_value()
  for passed, edge in @edges {
    if @is_inside_after(passed) { spans.push(Span { low, high: edge - 1 }) }
    low = edge
  }

  if @is_inside_after(@edges.size) { spans.push(Span { low, high: Int.max_value() }) }
  spans
}

spec fn edges_up_to(edges: [Int], n: Int) -> Int { edges.count(edge => edge <= n) }

spec fn is_before(n: Int, edges: [Int], place: Int) -> Bool {
  not 0 <= place < edges.size or n < edges[place]
}

// Whether `n` lies between the edge before `place` and the one at it.
spec fn is_place_of(edges: [Int], place: Int, n: Int) -> Bool {
  0 <= place <= edges.size and (place == 0 or edges[place - 1] <= n) and is_before(n, edges, place)
}

proof fn counts_to_place(edges: [Int], place: Int, n: Int) {
  require every i in 1..edges.size { edges[i - 1] < edges[i] }

  claim if is_place_of(edges, place, n) { edges_up_to(edges, n) == place }

  if edges.size > 0 {
    counts_to_place(edges[..edges.size - 1], min(place, edges.size - 1), n)
  }
}
