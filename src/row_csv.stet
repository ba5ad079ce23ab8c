// Rows as CSV, which is how they enter the master and leave a query.
import csv
import ./region { Row }
import ./schema { Schema, key_column }
import ./values { Value }

pub data BadRow { line: Int, message: Text }

// The header has to name each of the table's columns, in any order.
pub fn read(layout: Schema, contents: [u8]) -> List<Row> {
  text = contents.utf8() else {
    line = contents.split('\n').list().find_where(part => part.utf8() is none)
      else panic("a line break is never part of a longer character")
    fail BadRow { line: line + 1, message: "it isn't UTF-8" }
  }

  read_rows(layout, text) catch csv.ParseError(e) {
    fail BadRow { line: e.line, message: "{e.kind.message()}" }
  }
}

fn read_rows(layout: Schema, text: Str) -> List<Row> {
  var reader = csv.named_reader(text, ',')
  positions = layout.names().filter_map(name => reader.names.find(name))
  if positions.size != layout.columns.size or positions.size != reader.names.size {
    names = layout.names().join(", ")
    fail BadRow { line: 1, message: "the header has to have just these columns: {names}" }
  }

  var rows = List<Row>(), keys = Set<Value>()
  while reader.next() {
    var row = Row()
    row.reserve(positions.size)
    for at, column in layout.columns {
      cell = reader.row[positions[at]]
      value = column.kind.read(cell) else {
        message = "{column.name}: \"{cell}\" isn't {column.kind.expected}"
        fail BadRow { line: reader.line, message }
      }

      row.push(value)
    }

    if not keys.add(row[key_column]) {
      key = layout.columns[key_column]
      message = "an earlier row also has {key.name} {key.kind.write(row[key_column])}"
      fail BadRow { line: reader.line, message }
    }

    rows.push(row)
  }

  rows
}

pub fn write(layout: Schema, rows: [Row]) -> Text {
  var writer = csv.Writer.for_programs(',', line_ending: :lf)
  writer.write_row(layout.names())
  for row in rows {
    for at, column in layout.columns { writer.write_cell(column.kind.write(row[at])) }
    writer.end_row()
  }

  writer.take_text()
}
