fn repairs() -> Schema { schema.parse(["id:number", "village:text", "date:date"]) }

expect read(repairs(), "date,id,village\r\n1970-01-03,7,\"a,b\"\r\n")
  == [[:number(7), :text("a,b"), :number(2)]]

test "the header has to match the table" {
  header = each("", "id,village", "id,village,day", "id,village,date,cost", "id,id,village,date")
  expect read(repairs(), header) fails BadRow { line: 1, .. }
}

test "a bad row is refused with its line" {
  row = each("x,a,2026-01-01", "2,a,", "2,a", "2,\"a,2026-01-01", "01,b,2026-01-02")
  expect read(repairs(), "id,village,date\n1,a,2026-01-01\n{row}\n") fails BadRow { line: 3, .. }
}

test "rows read back as they were written, even with one blank cell" (names: Set<Text>) {
  layout = schema.parse(["name:text"])
  rows: List<Row> = names.map(name => [:text(name)])
  expect read(layout, write(layout, rows)) == rows
}

expect read(repairs(), concat(["id,village,date\n1,", [0xff], ",2026-01-01\n"])) fails BadRow {
  line: 2,
  ..,
}
