// Sorts all of a column's values into classes, whose members some sets don't tell apart. Two lists
// make at most four classes, however long they are.
import splitmix
import ./ranges { Hashed, Ranges }

pub type Classes<T: Ordered + Copy + Owned + Hashed> {
  edges: List<T>,
  class_after: List<Int>,  // The class of a value that has this many edges at or below it.
  least_members: List<T>,  // Those of the classes from 1 on. Class 0 has what's below every edge.
}
  claim every i in 1..@edges.size { @edges[i - 1] < @edges[i] }
  claim @class_after.size == @edges.size + 1

// Each set has a random tag. A value's class goes by the XOR of the tags of the sets that it's in.
pub fn of<T: Ordered + Copy + Owned + Hashed + Key>(sets: [Ranges<T>]) -> Classes<T> {
  var flips = Map<T, u64>()
  for at, set in sets {
    tag = splitmix.mix(u64(at + 1) *% splitmix.increment)
    for edge in set.edges.value { flips.get_or_insert(edge, 0) ^= tag }
  }

  edges = flips.keys().sorted()
  var class_after: List<Int> = [0], least_members = List<T>()
  var tags: u64 = 0, classes = Map.of_pairs([(tags, 0)])
  for edge in edges {
    tags ^= flips.get(edge) else panic("the edges are its keys")
    if not classes.has(tags) { least_members.push(edge) }
    class_after.push(classes.get_or_insert(tags, least_members.size))
  }

  Classes { edges, class_after, least_members }
}

pub spec fn Classes.class_of(self, value: T) -> Int {
  @class_after.get(ranges.edges_up_to(@edges, value)) else 0
}

// Returns the classes that make up one of the sets.
pub fn Classes.classes_in(self, set: Ranges<T>) -> Ranges<Int> {
  numbers = List.filled_by(@least_members.size, at => at + 1)
  is_inside: List<Bool> = [set.starts_inside] + @least_members.map(member => set.has(member))
  ranges.from_stretches(numbers, is_inside)
}

// Returns all the values in these classes.
pub fn Classes.members(self, classes: Ranges<Int>) -> Ranges<T> {
  claim every value: T { result.has(value) == classes.has(@class_of(value)) }

  is_wanted = List.filled_by(@least_members.size + 1, class => classes.has(class))
  ranges.from_stretches(@edges, @class_after.map(class => is_wanted[class]))
}
