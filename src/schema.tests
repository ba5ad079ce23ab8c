expect parse(["id:number", "a:b:text"]).columns
  == [Column { name: "id", kind: :number }, Column { name: "a:b", kind: :text }]

test "bad columns are refused" {
  expect parse([each("id", "id:float", ":text", "-a:text", "a=b:text", "a!:text")]) fails Mistake {
    ..,
  }

  expect parse(["id:number", "id:text"]) fails Mistake { .. }
  expect parse([]) fails Mistake { .. }
}

test "a date column allows the first date and the last, and nothing beyond" {
  expect Kind.date.write(:number(all_days.low)) == "0000-01-01"
  expect Kind.date.write(:number(all_days.high)) == "9999-12-31"
  expect Kind.date.read(each("10000-01-01", "2026-02-29", "")) is none
}
