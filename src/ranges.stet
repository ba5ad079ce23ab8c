// Sets of whole numbers or of texts, such as "up to 5, and 9 to 12". What's in this file works
// for either kind.
import fnv
import splitmix

part ranges/numbers, ranges/texts, ranges/proofs

pub trait Hashed { hashed(self) -> u64 }

Int is Hashed {
  fn hashed(self) -> u64 { u64.wrap(self) }
}

Text is Hashed {
  fn hashed(self) -> u64 { fnv.hash_64(self) }
}

// Going up from the least value, each edge is the first one on the other side: the set starts
// there, or has just ended. Each set can be written in only one way, so ranges that touch are
// always one range, and `==` compares the members.
pub type Ranges<T: Ordered + Copy + Owned + Hashed> {
  pub readonly starts_inside: Bool,
  edges_hash: u64,  // This comes first, so that `==` tells long lists apart at once.
  pub readonly edges: Frozen<List<T>>,  // Hundreds of pieces can have the same long list.
}
  claim every i in 1..@edges.size { @edges.value[i - 1] < @edges.value[i] }

fn new<T: Ordered + Copy + Owned + Hashed>(starts_inside: Bool, take edges: List<T>) -> Ranges<T> {
  proved require every i in 1..edges.size { edges[i - 1] < edges[i] }

  claim result.starts_inside == starts_inside and identical(result.edges.value, old edges)

  var edges_hash = splitmix.increment
  for edge in edges {
    edges_hash = splitmix.mix(splitmix.mix(edges_hash) ^ edge.hashed())
  }

  Ranges { starts_inside, edges_hash, edges: Frozen.of(edges) }
}

pub fn from_edges<T: Ordered + Copy + Owned + Hashed>(
  starts_inside: Bool,
  take edges: List<T>,
) -> Ranges<T>? {
  if not every i in 1..edges.size { edges[i - 1] < edges[i] } { return none }
  new(starts_inside, edges)
}

// The borders divide all values into stretches, and `is_inside` says which of those the set has.
pub fn from_stretches<T: Ordered + Copy + Owned + Hashed>(
  borders: [T],
  is_inside: [Bool],
) -> Ranges<T> {
  proved require every i in 1..borders.size { borders[i - 1] < borders[i] }
  require is_inside.size == borders.size + 1

  claim every value: T {
    is_inside.get(edges_up_to(borders, value)) == result.has(value)
  }

  var edges = List<T>()
  for at, border in borders {
    invariant every value: T {
      is_inside[edges_up_to(borders[..at], value)]
        == (is_inside[0] == (edges_up_to(edges, value) % 2 == 0))
    }

    if is_inside[at] != is_inside[at + 1] { edges.push(border) }
  }

  new(is_inside[0], edges)
}

pub spec fn edges_up_to<T: Ordered + Copy + Owned>(edges: [T], value: T) -> Int {
  edges.count(edge => edge <= value)
}

// Whether a value is in the set, if it has this many edges at or below it.
fn Ranges.is_inside_after(self, passed: Int) -> Bool { @starts_inside == (passed % 2 == 0) }

pub fn Ranges.has(self, value: T) -> Bool {
  claim result == @is_inside_after(edges_up_to(@edges.value, value))

  passed = @edges.value.partition_point(edge => edge <= value)
  @is_inside_after(passed)
}

pub fn Ranges.is_empty(self) -> Bool {
  claim if result {
    every value: T { not @has(value) }
  }

  not @starts_inside and @edges.value.is_empty()
}

pub fn Ranges.complement(self) -> Ranges<T> {
  claim every value: T { result.has(value) == not @has(value) }

  Ranges { ..self, starts_inside: not @starts_inside }
}

// Walks up both lists of edges at once, and keeps those where the answer changes.
pub fn Ranges.intersection(self, other: Ranges<T>) -> Ranges<T> {
  claim every value: T { result.has(value) == (@has(value) and other.has(value)) }

  if @edges.size == 0 {
    return if @starts_inside { other } else { self }
  }

  if other.edges.size == 0 {
    return if other.starts_inside { self } else { other }
  }

  starts_inside = @starts_inside and other.starts_inside
  var edges = List<T>(), mine = 0, theirs = 0, is_inside = starts_inside
  while mine < @edges.size or theirs < other.edges.size {
    invariant are_level(@edges.value, mine, other.edges.value, theirs)
    invariant every kept in edges {
      is_before(kept, @edges.value, mine) and is_before(kept, other.edges.value, theirs)
    }

    // The walk is inside both sets just when the edges kept so far end inside the result.
    invariant is_inside == (@is_inside_after(mine) and other.is_inside_after(theirs))
    invariant is_inside == (starts_inside == (edges.size % 2 == 0))
    invariant every value: T {
      if is_before(value, @edges.value, mine) and is_before(value, other.edges.value, theirs) {
        (starts_inside == (edges_up_to(edges, value) % 2 == 0))
          == (@is_inside_after(edges_up_to(@edges.value, value))
            and other.is_inside_after(edges_up_to(other.edges.value, value)))
      }
    }

    edge = next_edge(@edges.value, mine, other.edges.value, theirs)
    if @edges.value.get(mine) == edge { mine += 1 }
    if other.edges.value.get(theirs) == edge { theirs += 1 }
    if is_inside != (@is_inside_after(mine) and other.is_inside_after(theirs)) {
      edges.push(edge)
      is_inside = not is_inside
    }

    prove every value: T {
      if edge <= value
          and is_before(value, @edges.value, mine)
          and is_before(value, other.edges.value, theirs) {
        edges_up_to(edges, value) == edges.size
          and edges_up_to(@edges.value, value) == mine
          and edges_up_to(other.edges.value, value) == theirs
      }
    } by {
      counts_to_place(@edges.value, mine, value)
      counts_to_place(other.edges.value, theirs, value)
    }
  }

  new(starts_inside, edges)
}

// The lesser of the edges at these places. One of the lists may have run out.
fn next_edge<T: Ordered>(a: [T], a_place: Int, b: [T], b_place: Int) -> read T {
  if b_place == b.size or (a_place < a.size and a[a_place] < b[b_place]) {
    a[a_place]
  } else {
    b[b_place]
  }
}

// Looks up each range of the set that has fewer in the other.
pub fn Ranges.overlaps(self, other: Ranges<T>) -> Bool {
  claim if not result {
    every value: T { not (@has(value) and other.has(value)) }
  }

  if @edges.size <= other.edges.size { @reaches_into(other) } else { other.reaches_into(self) }
}

fn Ranges.reaches_into(self, other: Ranges<T>) -> Bool {
  claim if not result {
    every value: T { not (@has(value) and other.has(value)) }
  }

  (mine, theirs) = (@edges.value[..], other.edges.value[..])
  for passed in 0..mine.size + 1 {
    invariant every value: T {
      edges_up_to(mine, value) >= passed or not (@has(value) and other.has(value))
    }

    if not @is_inside_after(passed) { continue }

    // The other set has this range's first value, or else starts again before the range ends.
    place = if passed == 0 { 0 } else { theirs.partition_point(edge => edge <= mine[passed - 1]) }
    if other.is_inside_after(place) { return true }
    if place < theirs.size and (passed == mine.size or theirs[place] < mine[passed]) { return true }
    prove every value: T {
      if edges_up_to(mine, value) == passed { edges_up_to(theirs, value) == place }
    } by {
      has_a_place(mine, value)
      counts_to_place(theirs, place, value)
    }
  }

  false
}

pub fn Ranges.hash(self) -> u64 {
  if @starts_inside { ~@edges_hash } else { @edges_hash }
}
