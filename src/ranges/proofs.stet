// Lemmas about edges, and the terms that only proofs use.
part of ranges

spec fn is_before<T: Ordered + Copy + Owned>(value: T, edges: [T], place: Int) -> Bool {
  not 0 <= place < edges.size or value < edges[place]
}

// Whether `value` lies between the edge before `place` and the one at it.
spec fn is_place_of<T: Ordered + Copy + Owned>(edges: [T], place: Int, value: T) -> Bool {
  0 <= place <= edges.size
    and (place == 0 or edges[place - 1] <= value)
    and is_before(value, edges, place)
}

// Whether each edge before these places is less than each edge from them on.
spec fn are_level<T: Ordered + Copy + Owned>(a: [T], a_place: Int, b: [T], b_place: Int) -> Bool {
  0 <= a_place <= a.size
    and 0 <= b_place <= b.size
    and (a_place == 0 or is_before(a[a_place - 1], b, b_place))
    and (b_place == 0 or is_before(b[b_place - 1], a, a_place))
}

proof fn counts_to_place<T: Ordered + Copy + Owned>(edges: [T], place: Int, value: T) {
  require every i in 1..edges.size { edges[i - 1] < edges[i] }

  claim if is_place_of(edges, place, value) { edges_up_to(edges, value) == place }

  if edges.size > 0 {
    counts_to_place(edges[..edges.size - 1], min(place, edges.size - 1), value)
  }
}

proof fn has_a_place<T: Ordered + Copy + Owned>(edges: [T], value: T) {
  require every i in 1..edges.size { edges[i - 1] < edges[i] }

  claim is_place_of(edges, edges_up_to(edges, value), value)

  if edges.size > 0 { has_a_place(edges[..edges.size - 1], value) }
}

proof fn nothing_between(text: [u8], other: [u8]) {
  claim other.less(text + [0]) == not text.less(other)

  if other.size > 0 and other[0] == (text + [0])[0] {
    if text.size > 0 { nothing_between(text[1..], other[1..]) }
  }
}
