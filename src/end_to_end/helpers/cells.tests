// A table so small that a test can list every row that it could have, and requests to make of it.
import shlex
import ../../conditions
import ../../region
import ../../schema
import ../../segments { RowLimit }

pub type Small = Int where 1 <= it <= 3

pub data Cell { id: Int, village: Int, day: Int }

pub fn Cell.line(self) -> Text { "{@id},v{@village},2026-01-0{@day}\n" }

// The last day of 2025 is day 20,453.
pub fn Cell.row(self) -> region.Row { [:number(@id), :text("v{@village}"), :number(20_453 + @day)] }

pub fn csv_of(cells: [Cell]) -> Text {
  "id,village,date\n{cells.map(cell => cell.line()).join("")}"
}

// Conditions only name 1 to 3, so the cells beyond those stand for all the other values. A fetch
// can stop at any id, so 0 stands for those before the first row.
pub fn all_cells() -> List<Cell> {
  var cells = List<Cell>()
  for id in 0..=6 {
    for village in 1..=4 {
      for day in 0..=4 { cells.push(Cell { id, village, day }) }
    }
  }

  cells
}

pub type Condition =
  | id_is_not(Small)
  | in_villages(Small, Small)
  | not_in(Small)
  | since(Small)
  | until(Small)

pub fn Condition.allows(self, cell: Cell) -> Bool {
  match self {
    :id_is_not(id) => cell.id != id
    :in_villages(a, b) => cell.village == a or cell.village == b
    :not_in(village) => cell.village != village
    :since(day) => cell.day >= day
    :until(day) => cell.day <= day
  }
}

pub fn Condition.word(self) -> Text {
  match self {
    :id_is_not(id) => "id!={id}"
    :in_villages(a, b) => "village=v{a},v{b}"
    :not_in(village) => "village!=v{village}"
    :since(day) => "date=2026-01-0{day}.."
    :until(day) => "date=..2026-01-0{day}"
  }
}

pub type Request = List<Condition> where it.size <= 2

pub fn words_of(request: [Condition]) -> Text {
  request.map(condition => condition.word()).join(" ")
}

pub fn cells_in(request: [Condition]) -> List<Cell> {
  all_cells().filter(cell => request.all(condition => condition.allows(cell)))
}

// The cells of each region that's printed under the heading. One that's in two is listed twice.
pub fn cells_under(heading: Str, output: Str) -> List<Cell> {
  layout = schema.parse(["id:number", "village:text", "date:date"])
  var pieces = List<region.Region>(), is_under = false
  for line in output.lines() {
    if not line.starts_with("  ") {
      is_under = line.starts_with(heading)
    } else if is_under {
      words = shlex.split(line.replace("(the whole table)", "")) else panic("bad quotes")
      pieces.push(conditions.parse(layout, words))
    }
  }

  all_cells().flat_map(cell => {
    row = cell.row()
    List.filled(pieces.count(piece => piece.has(row)), cell)
  })
}

// With the small limits, a download takes several files. With 4, a `put` folds some and keeps
// others.
pub table Limit | rows: RowLimit {
  one           | 1
  two           | 2
  four          | 4
  usual         | segments.rows_per_segment
}
