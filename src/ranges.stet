// Sets of whole numbers or of texts, such as "up to 5, and 9 to 12".
import fnv
import splitmix

pub trait Hashed { hashed(self) -> u64 }

Int is Hashed {
  fn hashed(self) -> u64 { u64.wrap(self) }
}

Text is Hashed {
  fn hashed(self) -> u64 { fnv.hash_64(self) }
}

// Going up from the least value, each edge is the first one on the other side: the set starts
// there, or has just ended. Each set can be written in only one way, so ranges that touch are
// always one range, and `==` compares the members.
pub type Ranges<T: Ordered + Copy + Owned + Hashed> {
  pub readonly starts_inside: Bool,
  edges_hash: u64,  // This comes first, so that `==` tells long lists apart at once.
  pub readonly edges: Frozen<List<T>>,  // Hundreds of pieces can have the same long list.
}
  claim every i in 1..@edges.size { @edges.value[i - 1] < @edges.value[i] }

fn new<T: Ordered + Copy + Owned + Hashed>(starts_inside: Bool, take edges: List<T>) -> Ranges<T> {
  proved require every i in 1..edges.size { edges[i - 1] < edges[i] }

  claim result.starts_inside == starts_inside and identical(result.edges.value, old edges)

  var edges_hash = splitmix.increment
  for edge in edges {
    edges_hash = splitmix.mix(splitmix.mix(edges_hash) ^ edge.hashed())
  }

  Ranges { starts_inside, edges_hash, edges: Frozen.of(edges) }
}

pub fn from_edges<T: Ordered + Copy + Owned + Hashed>(
  starts_inside: Bool,
  take edges: List<T>,
) -> Ranges<T>? {
  if not every i in 1..edges.size { edges[i - 1] < edges[i] } { return none }
  new(starts_inside, edges)
}

// The borders divide all values into stretches, and `is_inside` says which of those the set has.
pub fn from_stretches<T: Ordered + Copy + Owned + Hashed>(
  borders: [T],
  is_inside: [Bool],
) -> Ranges<T> {
  proved require every i in 1..borders.size { borders[i - 1] < borders[i] }
  require is_inside.size == borders.size + 1

  claim every n: T { is_inside.get(edges_up_to(borders, n)) == result.has(n) }

  var edges = List<T>()
  for at, border in borders {
    invariant every kept in edges { is_before(kept, borders, at) }
    invariant every n: T {
      is_inside[edges_up_to(borders[..at], n)] == (is_inside[0] == (edges_up_to(edges, n) % 2 == 0))
    }

    if is_inside[at] != is_inside[at + 1] { edges.push(border) }
  }

  new(is_inside[0], edges)
}

// The numbers from `low` to `high`, including both.
pub data Span { low: Int, high: Int }

// The texts from `start` on, up to but not including any `end`.
pub data TextSpan { start: Text, end: Text? }

// Returns none if it has no end, or if no text comes just before that.
pub fn TextSpan.last(self) -> Str? { previous_text(try @end) }

pub fn between(low: Int, high: Int) -> Ranges<Int> {
  claim every n: Int { result.has(n) == (low <= n <= high) }

  if low > high { return new(false, List<Int>()) }
  var edges = List<Int>()
  if low > Int.min_value() { edges.push(low) }
  if high < Int.max_value() { edges.push(high + 1) }
  new(low == Int.min_value(), edges)
}

// With no `high`, it has every text from `low` on.
pub fn texts_between(low: Text, high: Text?) -> Ranges<Text> {
  require high is not some(last) or low <= last

  claim every text: Text {
    result.has(text) == (low <= text and (high is not some(last) or text <= last))
  }

  var edges = List<Text>()
  if not low.is_empty() { edges.push(low) }
  if high is some(last) { edges.push(next_text(last)) }
  new(low.is_empty(), edges)
}

pub fn only(texts: Set<Text>) -> Ranges<Text> {
  claim every text: Text { result.has(text) == texts.has(text) }

  var edges = List<Text>()
  sorted = texts.keys().sorted()
  prove every i in 1..sorted.size { sorted[i - 1] < sorted[i] }
  prove every text: Text { sorted.has(text) == texts.has(text) }
  prove texts.has("") == (sorted.size > 0 and sorted[0] == "")
  for at, text in sorted {
    invariant every i in 1..edges.size { edges[i - 1] < edges[i] }
    invariant at == sorted.size or every kept in edges { kept <= sorted[at] }
    invariant if at == 0 { edges.is_empty() } else { texts.has("") == (edges.size % 2 == 1) }
    invariant at == 0 or every other: Text {
      sorted[..at].has(other) == (texts.has("") == (edges_up_to(edges, other) % 2 == 0))
    }

    prove every other: Text { other < text or edges_up_to(edges, other) == edges.size }
    spec before = edges
    if edges.last() == text { _ = edges.pop() } else if not text.is_empty() { edges.push(text) }

    prove every kept in edges { kept <= text }
    prove texts.has("") == (edges.size % 2 == 0)

    prove every earlier in sorted[..at] { earlier < text }
    edges.push(next_text(text))
    prove every other: Text {
      edges_up_to(edges, other)
        == if other < text {
          edges_up_to(before, other)
        } else if other == text {
          edges.size - 1
        } else {
          edges.size
        }
    }

    prove every other: Text {
      sorted[..at + 1].has(other) == (sorted[..at].has(other) or other == text)
    }
  }

  new(texts.has(""), edges)
}

// Texts are ordered by their bytes, so there's none between a text and this one.
fn next_text(text: Str) -> Text {
  claim every other: Text { (other < result) == (other <= text) } by {
    nothing_between(text, other)
  }

  text + "\0"
}

proof fn nothing_between(text: [u8], other: [u8]) {
  claim other.less(text + [0]) == not text.less(other)

  if other.size > 0 and other[0] == (text + [0])[0] {
    if text.size > 0 { nothing_between(text[1..], other[1..]) }
  }
}

// Most texts have none that comes just before them.
pub fn previous_text(text: Str) -> Str? { text.strip_suffix("\0") }

// Whether a value is in the set, if it has this many edges at or below it.
fn Ranges.is_inside_after(self, passed: Int) -> Bool { @starts_inside == (passed % 2 == 0) }

pub fn Ranges.has(self, n: T) -> Bool {
  claim result == @is_inside_after(edges_up_to(@edges.value, n))

  passed = @edges.value.partition_point(edge => edge <= n)
  @is_inside_after(passed)
}

pub fn Ranges.is_empty(self) -> Bool {
  claim if result {
    every n: T { not @has(n) }
  }

  not @starts_inside and @edges.value.is_empty()
}

pub fn Ranges.complement(self) -> Ranges<T> {
  claim every n: T { result.has(n) == not @has(n) }

  Ranges { ..self, starts_inside: not @starts_inside }
}

// Walks up both lists of edges at once, and keeps those where the answer changes.
pub fn Ranges.intersection(self, other: Ranges<T>) -> Ranges<T> {
  claim every n: T { result.has(n) == (@has(n) and other.has(n)) }

  if @edges.size == 0 {
    return if @starts_inside { other } else { self }
  }

  if other.edges.size == 0 {
    return if other.starts_inside { self } else { other }
  }

  starts_inside = @starts_inside and other.starts_inside
  var edges = List<T>(), mine = 0, theirs = 0, is_inside = starts_inside
  while mine < @edges.size or theirs < other.edges.size {
    invariant are_level(@edges.value, mine, other.edges.value, theirs)
    invariant every kept in edges {
      is_before(kept, @edges.value, mine) and is_before(kept, other.edges.value, theirs)
    }

    // The walk is inside both sets just when the edges kept so far end inside the result.
    invariant is_inside == (@is_inside_after(mine) and other.is_inside_after(theirs))
    invariant is_inside == (starts_inside == (edges.size % 2 == 0))
    invariant every n: T {
      if is_before(n, @edges.value, mine) and is_before(n, other.edges.value, theirs) {
        (starts_inside == (edges_up_to(edges, n) % 2 == 0))
          == (@is_inside_after(edges_up_to(@edges.value, n))
            and other.is_inside_after(edges_up_to(other.edges.value, n)))
      }
    }

    edge = next_edge(@edges.value, mine, other.edges.value, theirs)
    if @edges.value.get(mine) == edge { mine += 1 }
    if other.edges.value.get(theirs) == edge { theirs += 1 }
    if is_inside != (@is_inside_after(mine) and other.is_inside_after(theirs)) {
      edges.push(edge)
      is_inside = not is_inside
    }

    prove every n: T {
      if edge <= n
          and is_before(n, @edges.value, mine)
          and is_before(n, other.edges.value, theirs) {
        edges_up_to(edges, n) == edges.size
          and edges_up_to(@edges.value, n) == mine
          and edges_up_to(other.edges.value, n) == theirs
      }
    } by {
      counts_to_place(@edges.value, mine, n)
      counts_to_place(other.edges.value, theirs, n)
    }
  }

  new(starts_inside, edges)
}

// Looks up each range of the set that has fewer in the other.
pub fn Ranges.overlaps(self, other: Ranges<T>) -> Bool {
  claim if not result {
    every n: T { not (@has(n) and other.has(n)) }
  }

  if @edges.size <= other.edges.size { @reaches_into(other) } else { other.reaches_into(self) }
}

fn Ranges.reaches_into(self, other: Ranges<T>) -> Bool {
  claim if not result {
    every n: T { not (@has(n) and other.has(n)) }
  }

  (mine, theirs) = (@edges.value[..], other.edges.value[..])
  for passed in 0..mine.size + 1 {
    invariant every n: T {
      edges_up_to(mine, n) >= passed or not (@has(n) and other.has(n))
    }

    if not @is_inside_after(passed) { continue }

    // The other set has this range's first value, or else starts again before the range ends.
    place = if passed == 0 { 0 } else { theirs.partition_point(edge => edge <= mine[passed - 1]) }
    if other.is_inside_after(place) { return true }
    if place < theirs.size and (passed == mine.size or theirs[place] < mine[passed]) { return true }
    prove every n: T {
      if edges_up_to(mine, n) == passed { edges_up_to(theirs, n) == place }
    } by {
      has_a_place(mine, n)
      counts_to_place(theirs, place, n)
    }
  }

  false
}

pub fn Ranges.hash(self) -> u64 {
  if @starts_inside { ~@edges_hash } else { @edges_hash }
}

// The lesser of the edges at these places. One of the lists may have run out.
fn next_edge<T: Ordered>(a: [T], a_place: Int, b: [T], b_place: Int) -> read T {
  if b_place == b.size or (a_place < a.size and a[a_place] < b[b_place]) {
    a[a_place]
  } else {
    b[b_place]
  }
}

// The set's ranges, in order.
pub fn spans(numbers: Ranges<Int>) -> List<Span> {
  var found = List<Span>(), low = Int.min_value()
  for passed, edge in numbers.edges.value {
    if numbers.is_inside_after(passed) { found.push(Span { low, high: edge - 1 }) }
    low = edge
  }

  if numbers.is_inside_after(numbers.edges.size) { found.push(Span { low, high: Int.max_value() }) }
  found
}

pub fn text_spans(texts: Ranges<Text>) -> List<TextSpan> {
  var found = List<TextSpan>(), start = ""
  for passed, edge in texts.edges.value {
    if texts.is_inside_after(passed) { found.push(TextSpan { start, end: edge }) }
    start = edge
  }

  if texts.is_inside_after(texts.edges.size) { found.push(TextSpan { start, end: none }) }
  found
}

// The set's texts, in order, unless it has a range of them.
pub fn listed_texts(texts: Ranges<Text>) -> List<Text>? {
  var listed = List<Text>()
  for span in take text_spans(texts) {
    if span.last() != span.start { return none }
    listed.push(span.start)
  }

  listed
}

pub spec fn edges_up_to<T: Ordered + Copy + Owned>(edges: [T], n: T) -> Int {
  edges.count(edge => edge <= n)
}

spec fn is_before<T: Ordered + Copy + Owned>(n: T, edges: [T], place: Int) -> Bool {
  not 0 <= place < edges.size or n < edges[place]
}

// Whether `n` lies between the edge before `place` and the one at it.
spec fn is_place_of<T: Ordered + Copy + Owned>(edges: [T], place: Int, n: T) -> Bool {
  0 <= place <= edges.size and (place == 0 or edges[place - 1] <= n) and is_before(n, edges, place)
}

// Whether each edge before these places is less than each edge from them on.
spec fn are_level<T: Ordered + Copy + Owned>(a: [T], a_place: Int, b: [T], b_place: Int) -> Bool {
  0 <= a_place <= a.size
    and 0 <= b_place <= b.size
    and (a_place == 0 or is_before(a[a_place - 1], b, b_place))
    and (b_place == 0 or is_before(b[b_place - 1], a, a_place))
}

proof fn counts_to_place<T: Ordered + Copy + Owned>(edges: [T], place: Int, n: T) {
  require every i in 1..edges.size { edges[i - 1] < edges[i] }

  claim if is_place_of(edges, place, n) { edges_up_to(edges, n) == place }

  if edges.size > 0 {
    counts_to_place(edges[..edges.size - 1], min(place, edges.size - 1), n)
  }
}

proof fn has_a_place<T: Ordered + Copy + Owned>(edges: [T], n: T) {
  require every i in 1..edges.size { edges[i - 1] < edges[i] }

  claim is_place_of(edges, edges_up_to(edges, n), n)

  if edges.size > 0 { has_a_place(edges[..edges.size - 1], n) }
}
