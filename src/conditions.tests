import time

fn repairs() -> Schema { schema.parse(["id:number", "village:text", "date:date"]) }

fn read(line: Str) -> Region { parse(repairs(), shlex.split(line) else panic("bad quotes")) }

fn line_for(layout: Schema, piece: Region) -> Text {
  write(layout, [piece])[0].map(part => copy part.value).join("")
}

fn tidied(line: Str) -> Text { line_for(repairs(), read(line)) }

expect tidied("") == "(the whole table)"
expect tidied("village=Dolo,Bangula,Dolo id=7,1..3,4") == "id=1..4,7 village=Bangula,Dolo"
expect tidied("id=1..9 id!=5") == "id=1..4,6..9"
expect tidied("id!=-5") == "id=..-6,-4.."
expect tidied("'village!=Nchalo Boma'") == "village!='Nchalo Boma'"
expect tidied("date=..2024-02-29,2024-03-01..2024-03-31") == "date=..2024-03-31"
expect tidied("date=0000-01-01..9999-12-31") == "(the whole table)"
expect tidied(`'village=\u{44}olo\u{0D}'`) == `village='Dolo'\\'u{d}'`
expect read("village=Dolo village=Bangula").is_empty()
expect read(`'village=a\,b,,c..d'`).columns[1] == values.only(Set.of<Text>(["a,b", "", "c..d"]))

// It leaves out the shell's quotes, so the texts mustn't have spaces.
fn retyped(line: Str) -> Text {
  piece = parse(repairs(), line.words().map(word => "{word}"))
  (shlex.split(line_for(repairs(), piece)) else panic("bad quotes")).join(" ")
}

expect retyped(`village=B\..D,C\..E,A,C`) == `village=A,B\..E`
expect retyped(`village=D\.. village!=D`) == `village!=\..D`
expect retyped(`village=\..D village!=\..B`) == `village=B\..D village!=B`
expect retyped(`village!=D\..`) == `village=\..D village!=D`
expect retyped(`village=a..\..b..`) == `village=a..\..b..`
expect retyped(`village=a\\..b`) == `village=a\\..b`
expect tidied(`'village=\..'`) == "(the whole table)"

test "a long list is written as it was typed, with `=` or with `!=`" {
  (name, kind) = each(("id", Kind.number), ("date", Kind.date))
  list = List.filled_by(200, i => kind.write(:number(i * 10))).join(",")
  line = "{name}{each("=", "!=")}{list}"
  expect tidied(line) == line
}

test "bad conditions are refused" {
  line = each(
    "id",
    "ID=1",
    "id=",
    "id=1,",
    "id=x",
    "id=2..1",
    "id=1..2..3",
    "id=9223372036854775808",
    "date=2026-02-30",
    "date=5",
    `'village=a\'`,
    `'village=a\b'`,
    `'village=a\.b'`,
    `'village=b\..a'`,
    `'village=a\..b\..c'`,
    `'id=1\..2'`,
    `'village=\u{d'`,
    `'village=\u{}'`,
    `'village=\u{d800}'`,
    `'village=\u{fffffffffffffffff}'`,
  )
  expect read(line) fails Mistake { .. }
}

test "a region reads back as it was written" (
  villages: List<Text>,
  is_all_but: Bool,
  holes: List<(Int, Int)>,
  days: (time.DayNumber, time.DayNumber),
) {
  var ids = Kind.number.all_values()
  for (low, high) in holes { ids = ids.minus(:numbers(ranges.numbers_between(low, high))) }
  listed = values.only(Set.of(villages))
  names = if is_all_but { values.all_texts().minus(listed) } else { listed }
  piece = Region { columns: [ids, names, :numbers(ranges.numbers_between(days.0, days.1))] }
  if piece.is_empty() or piece == repairs().whole_table() { return }
  expect read(line_for(repairs(), piece)) == piece
}

// Several of these have no text between them.
table Nearby | text: Str {
  blank      | ""
  least      | "\0"
  dots       | ".."
  a          | "a"
  after_a    | "a\0"
  and_next   | "a\0\0"
  comma      | "a,\\"
  b          | "b"
}

test "ranges of texts have the texts between their ends, and read back as they were written" (
  lists: List<(Bool, [(Nearby, Nearby); 2])>,
) {
  var words = List<Text>(), allowed = copy Nearby.all[..]
  for (is_excluded, items) in lists.first_items(3) {
    ends = items.map(((x, y)) => if y is :blank or x.text <= y.text { (x, y) } else { (y, x) })
    list = ends.map(((low, high)) => "{escape(low.text)}\\..{escape(high.text)}").join(",")
    words.push(if is_excluded { "village!={list}" } else { "village={list}" })
    allowed.retain(
      each => is_excluded != ends.any(((low, high)) => {
        low.text <= each.text and (high is :blank or each.text <= high.text)
      })
    )
  }

  piece = parse(repairs(), words)
  expect Nearby.all.filter(each => piece.columns[1].has(:text(each.text))) == allowed
  if piece.is_empty() or piece == repairs().whole_table() { return }
  expect read(line_for(repairs(), piece)) == piece
  expect Values.from_stand_in(piece.columns[1].stand_in()) == piece.columns[1]
}

test "whatever its name and its texts, a piece is one line that's safe to print" (
  name: Text,
  text: Text,
) {
  layout = schema.parse([each("village:text", "{name}:text")]) catch _ { return }
  piece = Region { columns: [values.only(Set.of([text]))] }
  line = line_for(layout, piece)
  expect not line.char_list().any(c => c.is_unsafe_to_print())
  expect parse(layout, shlex.split(line) else panic("bad quotes")) == piece
}

test "no text makes the reader panic" (column: Int, list: Text) {
  _ = parse(repairs(), ["{repairs().names()[column.floor_mod(3)]}={list}"]) catch _ { return }
}
