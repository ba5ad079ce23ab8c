import time

fn repairs() -> Schema { schema.parse(["id:number", "village:text", "date:date"]) }

fn read(line: Str) -> Region { parse(repairs(), shlex.split(line) else panic("bad quotes")) }

fn tidied(line: Str) -> Text { write(repairs(), read(line)) }

expect tidied("") == "(the whole table)"
expect tidied("village=Dolo,Bangula,Dolo id=7,1..3,4") == "id=1..4,7 village=Bangula,Dolo"
expect tidied("id=1..9 id!=5") == "id=1..4,6..9"
expect tidied("id!=-5") == "id=..-6,-4.."
expect tidied("'village!=Nchalo Boma'") == "village!='Nchalo Boma'"
expect tidied("date=..2024-02-29,2024-03-01..2024-03-31") == "date=..2024-03-31"
expect tidied("date=0000-01-01..9999-12-31") == "(the whole table)"
expect tidied(`'village=\u{44}olo\u{0D}'`) == `village='Dolo'\\'u{d}'`
expect read("village=Dolo village=Bangula").is_empty()
expect read(`'village=a\,b,,c..d'`).columns[1] == :only(Set.of<Text>(["a,b", "", "c..d"]))

test "bad conditions are refused" {
  line = each(
    "id",
    "ID=1",
    "id=",
    "id=1,",
    "id=x",
    "id=2..1",
    "id=1..2..3",
    "id=9223372036854775808",
    "date=2026-02-30",
    "date=5",
    `'village=a\'`,
    `'village=a\b'`,
    `'village=\u{d'`,
    `'village=\u{}'`,
    `'village=\u{d800}'`,
    `'village=\u{fffffffffffffffff}'`,
  )
  expect read(line) fails Mistake { .. }
}

test "a region reads back as it was written" (
  villages: List<Text>,
  is_all_but: Bool,
  holes: List<(Int, Int)>,
  days: (time.DayNumber, time.DayNumber),
) {
  var ids = Kind.number.all_values()
  for (low, high) in holes { ids = ids.minus(:numbers(ranges.between(low, high))) }
  names: Values = if is_all_but { :all_but(Set.of(villages)) } else { :only(Set.of(villages)) }
  piece = Region { columns: [ids, names, :numbers(ranges.between(days.0, days.1))] }
  if piece.is_empty() or piece == repairs().whole_table() { return }
  expect read(write(repairs(), piece)) == piece
}

test "whatever its name and its texts, a piece is one line that's safe to print" (
  name: Text,
  text: Text,
) {
  layout = schema.parse([each("village:text", "{name}:text")]) catch _ { return }
  piece = Region { columns: [:only(Set.of([text]))] }
  line = write(layout, piece)
  expect not line.char_list().any(c => c.is_unsafe_to_print())
  expect parse(layout, shlex.split(line) else panic("bad quotes")) == piece
}

test "no text makes the reader panic" (column: Int, list: Text) {
  _ = parse(repairs(), ["{repairs().names()[column.floor_mod(3)]}={list}"]) catch _ { return }
}
