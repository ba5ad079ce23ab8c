// The values in a table's cells, and the sets of them that a condition allows in one column.
import fnv
import splitmix
import ./ranges { Ranges }

// A date is kept as its day number.
pub type Value = text(Text) | number(Int)

// The order of keys, for claims, which also ask it of a text and a number.
pub spec fn Value.precedes(self, other: Value) -> Bool {
  match (self, other) {
    (:text(a), :text(b)) => a < b
    (:number(a), :number(b)) => a < b
    else => self is :number(_)
  }
}

pub fn Value.is_before(self, other: Value) -> Bool {
  claim result == @precedes(other)

  match (self, other) {
    (:text(a), :text(b)) => a < b
    (:number(a), :number(b)) => a < b
    else => panic("a column has texts or numbers, never both")
  }
}

pub type Values =
  | only(Set<Text>)
  | all_but(Set<Text>)  // This includes texts that no row has yet, such as a new village.
  | numbers(Ranges)

pub fn Values.has(self, value: Value) -> Bool {
  match self {
    :only(texts) => value is :text(text) and texts.has(text)
    :all_but(texts) => value is :text(text) and not texts.has(text)
    :numbers(numbers) => value is :number(n) and numbers.has(n)
  }
}

pub fn Values.is_empty(self) -> Bool {
  claim if result {
    every value: Value { not @has(value) }
  }

  match self {
    :only(texts) => texts.is_empty()
    :all_but(_) => false
    :numbers(numbers) => numbers.is_empty()
  }
}

pub fn Values.intersection(self, other: Values) -> Values {
  claim every value: Value { result.has(value) == (@has(value) and other.has(value)) }

  match (self, other) {
    (:only(a), :only(b)) => :only(a.intersection(b))
    (:only(a), :all_but(b)) => :only(a.difference(b))
    (:all_but(a), :only(b)) => :only(b.difference(a))
    (:all_but(a), :all_but(b)) => :all_but(a.union(b))
    (:numbers(a), :numbers(b)) => :numbers(a.intersection(b))
    else => panic("a column has texts or numbers, never both")
  }
}

pub fn Values.minus(self, other: Values) -> Values {
  claim every value: Value { result.has(value) == (@has(value) and not other.has(value)) }

  @intersection(other.complement())
}

pub fn Values.union(self, other: Values) -> Values {
  claim every value: Value { result.has(value) == (@has(value) or other.has(value)) }

  @complement().minus(other).complement()
}

pub fn Values.overlaps(self, other: Values) -> Bool {
  claim if not result {
    every value: Value { not (@has(value) and other.has(value)) }
  }

  match (self, other) {
    (:only(a), :only(b)) => if a.size < b.size { b.has_any(a) } else { a.has_any(b) }
    (:only(a), :all_but(b)) => not b.has_all(a)
    (:all_but(a), :only(b)) => not a.has_all(b)
    (:all_but(_), :all_but(_)) => true
    (:numbers(a), :numbers(b)) => a.overlaps(b)
    else => panic("a column has texts or numbers, never both")
  }
}

// Equal sets have the same hash, in whatever order their texts were added.
pub fn Values.hash(self) -> u64 {
  match self {
    :only(texts) => hash_of(texts)
    :all_but(texts) => ~hash_of(texts)
    :numbers(numbers) => numbers.hash()
  }
}

fn hash_of(texts: Set<Text>) -> u64 {
  var sum: u64 = 0
  for text in texts { sum = sum +% splitmix.mix(fnv.hash_64(text)) }
  sum
}

// The other texts, or the other numbers.
fn Values.complement(self) -> Values {
  match self {
    :only(texts) => :all_but(texts)
    :all_but(texts) => :only(texts)
    :numbers(numbers) => :numbers(numbers.complement())
  }
}
