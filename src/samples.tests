// A table so small that generated regions often overlap, and a test can try each of its rows.
import ./ranges
import ./region { Region, Row }
import ./values { Values }

pub type Village = bangula | chapananga | dolo
pub type Small = Int where 0 <= it <= 3

pub data Sketch {
  villages: List<Village>,
  is_all_but: Bool,
  days: (Small, Small),
  costs: (Small, Small),
}

pub fn Sketch.region(self) -> Region {
  names = values.only(Set.of(@villages.map(village => "{village.name}")))
  villages = if @is_all_but { values.all_texts().minus(names) } else { names }
  Region { columns: [villages, between(@days), between(@costs)] }
}

fn between(ends: (Small, Small)) -> Values {
  :numbers(ranges.numbers_between(min(ends.0, ends.1), max(ends.0, ends.1)))
}

pub fn block(villages: [Village], days: (Small, Small), costs: (Small, Small) = (0, 3)) -> Region {
  Sketch { villages, is_all_but: false, days, costs }.region()
}

// One of the villages here is in no condition.
pub fn all_rows() -> List<Row> {
  var rows = List<Row>()
  for village in ["bangula", "chapananga", "dolo", "elsewhere"] {
    for day in 0..=3 {
      for cost in 0..=3 { rows.push([:text(village), :number(day), :number(cost)]) }
    }
  }

  rows
}

// A few hundred multiples of a number from 2 to 5.
pub fn long_list(which: Small) -> Values {
  edges = List.filled_by(600, i => i / 2 * (which + 2) + i % 2)
  :numbers(ranges.from_edges(false, edges) else panic("the edges rise"))
}
