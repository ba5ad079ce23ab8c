// A table's columns, and how their values are written.
import time
import ./ranges { Span }
import ./region { Region, Row }
import ./values { Value, Values }

// A mistake in the columns or the conditions that the user typed.
pub data Mistake { message: Text }

pub table Kind | expected: Str {
  text         | "text"
  number       | "a whole number"
  date         | "a date such as 2026-03-31"
}

pub data Column { name: Text, kind: Kind }

// The first column is the key, which no two rows share.
pub data Schema { columns: List<Column> } where columns.size > 0

pub const key_column = 0

// The day numbers of 0000-01-01 and 9999-12-31.
const all_days = Span { low: -719_528, high: 2_932_896 }

// Reads words such as "village:text".
pub fn parse(words: [Text]) -> Schema {
  var columns = List<Column>()
  for word in words {
    (name, kind_name) = word.cut_last(':')
    kind = Kind.from_name(kind_name else "")
      else fail Mistake { message: "{word}: expected NAME:text, NAME:number or NAME:date" }
    if name.is_empty() or name.starts_with("-") or name.has('=') or name.has('!') {
      fail Mistake { message: "{word}: a name can't be empty, start with -, or have = or ! in it" }
    }

    if name.char_list().any(c => c.is_unsafe_to_print()) {
      fail Mistake { message: "{word}: a name can't have a control character or a direction mark" }
    }

    if columns.any(column => column.name == name) {
      fail Mistake { message: "there are two columns named {name}" }
    }

    columns.push(Column { name, kind })
  }

  if columns.is_empty() { fail Mistake { message: "a table needs a column" } }
  Schema { columns }
}

// Claims ask this of every list of values, so it has an answer even for an empty one.
pub fn has_key_in(row: Row, keys: Set<Value>) -> Bool {
  row.get(key_column) is some(key) and keys.has(key)
}

pub fn sort_by_key(edit rows: List<Row>) {
  rows.sort_with((a, b) => a[key_column].is_before(b[key_column]))
}

pub fn Schema.names(self) -> List<Text> { @columns.map(column => copy column.name) }

pub fn Schema.whole_table(self) -> Region {
  Region { columns: @columns.map(column => column.kind.all_values()) }
}

pub fn Kind.all_values(self) -> Values {
  if self is :text { return values.all_texts() }
  :numbers(ranges.numbers_between(@limits().low, @limits().high))
}

pub fn Kind.limits(self) -> Span {
  require self is not :text

  if self is :date { all_days } else { Span { low: Int.min_value(), high: Int.max_value() } }
}

pub fn Kind.read(self, written: Str) -> Value? {
  match self {
    :text => :text(written)
    :number => :number(try written.to_int())
    :date => :number((try time.Date.parse(written)).day_number())
  }
}

pub fn Kind.write(self, value: Value) -> Text {
  match value {
    :text(text) => text
    :number(n) if self is :date => "{time.Date.from_day_number(n)}"
    :number(n) => "{n}"
  }
}
