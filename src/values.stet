// The values in a table's cells, and the sets of them that a condition allows in one column.
import bytes { Bytes }
import ./ranges { Ranges }

// A date is kept as its day number.
pub type Value = text(Text) | number(Int)

// The order of keys, for claims, which also ask it of a text and a number.
pub spec fn Value.precedes(self, other: Value) -> Bool {
  match (self, other) {
    (:text(a), :text(b)) => a < b
    (:number(a), :number(b)) => a < b
    else => self is :number(_)
  }
}

pub fn Value.is_before(self, other: Value) -> Bool {
  claim result == @precedes(other)

  match (self, other) {
    (:text(a), :text(b)) => a < b
    (:number(a), :number(b)) => a < b
    else => panic("a column has texts or numbers, never both")
  }
}

pub type Values = texts(Ranges<Text>) | numbers(Ranges<Int>)

// Each item of a list has two edges.
const max_short_edges = 256

// Earlier versions had no ranges of texts. A master's catalog still has none, so they can read it.
pub type SavedValues =
  | only(Set<Text>)
  | all_but(Set<Text>)
  | numbers(SavedNumbers)
  | texts(starts_inside: Bool, edges: List<Text>)

pub data SavedNumbers { starts_inside: Bool, edges: List<Int> }
pub SavedNumbers is Bytes

pub Values is StandIn {
  fn stand_in(self) -> SavedValues {
    match self {
      :texts(texts) if ranges.listed_texts(texts) is some(listed) => :only(Set.of(listed))
      :texts(texts) if ranges.listed_texts(texts.complement()) is some(listed) =>
        :all_but(Set.of(listed))
      :texts(texts) => :texts(texts.starts_inside, texts.edges.value)
      :numbers(numbers) =>
        :numbers(SavedNumbers { starts_inside: numbers.starts_inside, edges: numbers.edges.value })
    }
  }

  fn from_stand_in(take saved: SavedValues) -> Values? {
    match take saved {
      :only(texts) => only(texts)
      :all_but(texts) => only(texts).complement()
      :texts(starts_inside, edges) => :texts(try ranges.from_edges(starts_inside, edges))
      :numbers(SavedNumbers { starts_inside, edges }) =>
        :numbers(try ranges.from_edges(starts_inside, edges))
    }
  }
}

pub fn only(texts: Set<Text>) -> Values { :texts(ranges.only(texts)) }

// This includes texts that no row has yet, such as a new village.
pub fn all_texts() -> Values { :texts(ranges.texts_between("", none)) }

pub fn Values.has(self, value: Value) -> Bool {
  match self {
    :texts(texts) => value is :text(text) and texts.has(text)
    :numbers(numbers) => value is :number(n) and numbers.has(n)
  }
}

pub fn Values.is_empty(self) -> Bool {
  claim if result {
    every value: Value { not @has(value) }
  }

  match self {
    :texts(texts) => texts.is_empty()
    :numbers(numbers) => numbers.is_empty()
  }
}

pub fn Values.intersection(self, other: Values) -> Values {
  claim every value: Value { result.has(value) == (@has(value) and other.has(value)) }

  match (self, other) {
    (:texts(a), :texts(b)) => :texts(a.intersection(b))
    (:numbers(a), :numbers(b)) => :numbers(a.intersection(b))
    else => panic("a column has texts or numbers, never both")
  }
}

pub fn Values.minus(self, other: Values) -> Values {
  claim every value: Value { result.has(value) == (@has(value) and not other.has(value)) }

  @intersection(other.complement())
}

pub fn Values.union(self, other: Values) -> Values {
  claim every value: Value { result.has(value) == (@has(value) or other.has(value)) }

  @complement().minus(other).complement()
}

pub fn Values.overlaps(self, other: Values) -> Bool {
  claim if not result {
    every value: Value { not (@has(value) and other.has(value)) }
  }

  match (self, other) {
    (:texts(a), :texts(b)) => a.overlaps(b)
    (:numbers(a), :numbers(b)) => a.overlaps(b)
    else => panic("a column has texts or numbers, never both")
  }
}

// Equal sets have the same hash.
pub fn Values.hash(self) -> u64 {
  match self {
    :texts(texts) => texts.hash()
    :numbers(numbers) => numbers.hash()
  }
}

// The time that it takes to cut or join sets goes by this.
pub fn Values.edge_count(self) -> Size {
  match self {
    :texts(texts) => texts.edges.size
    :numbers(numbers) => numbers.edges.size
  }
}

// Whether it's worth some trouble to save, plan or print this set just once.
pub fn Values.is_long(self) -> Bool { @edge_count() > max_short_edges }

// The other texts, or the other numbers.
fn Values.complement(self) -> Values {
  match self {
    :texts(texts) => :texts(texts.complement())
    :numbers(numbers) => :numbers(numbers.complement())
  }
}

// Numbers the different sets that it's given.
pub type Distinct { pub readonly sets: List<Values> = [], numbers: Map<u64, Int> = Map() }

pub fn Distinct.new() -> Distinct { Distinct {} }

// Returns the set's place in `sets`, which is the last if it's new.
pub fn Distinct.add(edit self, set: Values) -> Int {
  claim @sets.get(result) == set

  if @numbers.get(set.hash()) is some(number) and @sets.get(number) == set { return number }
  @numbers[set.hash()] = @sets.size
  @sets.push(set)
  @sets.size - 1
}
