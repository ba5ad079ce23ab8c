import ./samples { Sketch, Small, all_rows, block, long_list }
import ./schema { Kind }
import ./values

test "the remainder is what the held regions leave out" {
  parts = plan(block([:bangula, :dolo], (0, 3)), [block([:dolo, :chapananga], (0, 1))])
  expect parts.local == [block([:dolo], (0, 1))]
  expect parts.remaining.size == 2
  expect parts.remaining.has(block([:bangula], (0, 3)))
    and parts.remaining.has(block([:dolo], (2, 3)))
}

test "a plan's pieces combine back into the request" (request: Sketch, held: List<Sketch>) {
  if request.region().is_empty() { return }
  parts = plan(request.region(), held.map(sketch => sketch.region()))
  expect combine(parts.local + parts.remaining) == [request.region()]
}

test "no piece of a plan is empty, or has a neighbor left" (request: Sketch, held: List<Sketch>) {
  parts = plan(request.region(), held.map(sketch => sketch.region()))
  for pieces in [parts.local, parts.remaining] {
    for piece in pieces {
      expect all_rows().any(row => piece.has(row))
      expect pieces.all(other => piece.join(other) is none)
    }
  }
}

// Its villages may have a long list added, and its costs may be one, or all but one.
data Listing { sketch: Sketch, villages: Small?, costs: (Small, Bool)? }

fn Listing.region(self) -> Region {
  var piece = @sketch.region()
  if @villages is some(step) {
    more = values.only(Set.of(List.filled_by(200, i => "v{i * (step + 1)}")))
    piece.columns[0] = piece.columns[0].union(more)
  }

  if @costs is some((which, is_excluded)) {
    list = long_list(which)
    piece.columns[2] = if is_excluded { Kind.number.all_values().minus(list) } else { list }
  }

  piece
}

test "shorthand changes no piece of a plan" (request: Listing, listings: [Listing; 4]) {
  (whole, held) = (request.region(), listings.map(listing => listing.region()))
  plain = split([whole], held)
  if whole.is_empty() or plain.remaining.is_empty() { return }
  expect plan(whole, held)
    == Plan { local: neighbors.combine(plain.local), remaining: neighbors.combine(plain.remaining) }
}
