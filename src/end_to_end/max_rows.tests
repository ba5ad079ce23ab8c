// Fetching a few rows at a time, with `--max-rows`.
import tasks
import server/scenarios { CommandResult, run_command, write_file }
import ../main { with_machine }
import ../report
import ../schema
import ../segments
import ./helpers/cells { Cell, Limit, Request, Small, words_of }
import ./helpers/commands { ask, fetch_at_most, hold, output_of, refusal, start_following }
import ./helpers/disk { copy_store, files_in }
import ./helpers/stores { header, row_1, row_2, row_3, row_4, rows_in_ngabu, with_replica }

test "a fetch whose rows fit in `--max-rows` takes all its regions" with scenarios {
  with_machine(() => {
    wanted = "2,Dolo\n3,Bangula\n5,Dolo\n8,Bangula\n10,Dolo\n"
    expect output_of("create office id:number village:text") == ""
    expect output_of("put office -", "id,village\n1,Nsanje\n{wanted}")
      == "added 6 rows, replaced 0\n"
    expect output_of("clone office phone") == ""
    expect output_of("follow phone village=Dolo,Bangula,Tengani")
      == "followed:\n  village=Bangula,Dolo,Tengani\n"
    expect run_command("fetch phone office --max-rows 0")
      == refusal(2, "--max-rows: has to be 1 or more (see --help)")
    expect output_of("fetch phone office village=Dolo,Tengani --max-rows 3")
      == "fetched 3 rows:\n  village=Dolo,Tengani\n"
    expect fetch_at_most(4, "--trust-clock") == "fetched 2 rows:\n  village=Bangula\n"
    expect output_of("query phone village=Bangula,Dolo,Tengani") == "id,village\n{wanted}"
    expect fetch_at_most(1) == "nothing to fetch\n"
    ask("village=Ngabu")
    expect fetch_at_most(Int.max_value()) == "fetched 0 rows:\n  village=Ngabu\n"
  })
}

test "`--max-rows` needs a whole number from 1 up, and isn't for `sync`" with scenarios {
  (command, count) = each(
    ("fetch", ""),
    ("fetch", "-1"),
    ("fetch", "1.5"),
    ("fetch", "1,000"),
    ("fetch", "few"),
    ("sync", "1"),
  )
  with_replica(() => {
    ask("")
    before = files_in("phone")
    ended = run_command("{command} phone office --max-rows {count}")
    expect (ended.exit_code, ended.stdout) == (2, "") and ended.stderr.contains("--max-rows")
    expect files_in("phone") == before
  })
}

test "a fetch takes the first rows by key, and the next carries on" with scenarios {
  with_replica(each(1, segments.rows_per_segment), () => {
    ask("pump!=Malda")
    expect fetch_at_most(1) == "fetched 1 row:\n  id=..1 pump!=Malda\n2 rows left\n"
    expect run_command("query phone pump!=Malda") == CommandResult {
      exit_code: 3,
      stdout: header + row_1,
      stderr: "incomplete, and queued:\n  id=2.. pump!=Malda\n",
    }

    _ = tasks.sleep(24h)
    expect fetch_at_most(1) == "fetched 1 row:\n  id=2..3 pump!=Malda\n1 row left\n"
    expect output_of("downloads phone")
      == "1 row fetched 2027-03-01T09:00Z, expires 2027-03-15T09:00Z:\n  id=..1 pump!=Malda\n"
        + "1 row fetched 2027-03-02T09:00Z, expires 2027-03-16T09:00Z:\n  id=2..3 pump!=Malda\n"
    expect output_of("fetch phone office") == "fetched 1 row:\n  id=4.. pump!=Malda\n"
    expect output_of("status phone") == "held:\n  pump!=Malda\nto fetch: nothing\n"
  })
}

test "the rows left are those within the conditions, and aren't queued if they weren't"
    with scenarios {
  with_replica(() => {
    _ = output_of("put office -", rows_in_ngabu(2250))
    start_following("")
    expect fetch_at_most(1000, "village=Ngabu")
      == "fetched 1,000 rows:\n  id=..1004 village=Ngabu\n1,250 rows left\n"
    _ = output_of("unfollow phone")
    expect output_of("status phone") == "held:\n  id=..1004 village=Ngabu\nto fetch: nothing\n"
  })
}

test "`--max-rows` goes by a query's order, whatever the key's kind" with scenarios {
  (kind, keys, taken, rest) = each(
    ("number", ["-9223372036854775808", "9", "10"], "key=..9", "key=10.."),
    ("date", ["0000-01-01", "9999-12-30", "9999-12-31"], "key=..9999-12-30", "key=9999-12-31"),
    ("text", ["10", "9", "90"], `key=\\..9`, `key!=\\..9`),
    ("text", ["", "Z", "a"], `key=\\..Z`, `key!=\\..Z`),
    ("text", ["e", "z", "é"], `key=\\..z`, `key!=\\..z`),
  )
  with_machine(() => {
    (first, last) = ("key,village\n{keys[0]},Ngabu\n{keys[1]},Dolo\n", "{keys[2]},Bangula\n")
    _ = output_of("create office key:{kind} village:text")
    _ = output_of("put office -", first + last)
    _ = output_of("clone office phone")
    ask("")
    expect fetch_at_most(2) == "fetched 2 rows:\n  {taken}\n1 row left\n"
    expect output_of("query phone {taken}") == first
    expect fetch_at_most(2) == "fetched 1 row:\n  {rest}\n"
    expect output_of("query phone") == first + last
    expect output_of("status phone") == "held:\n  (the whole table)\nto fetch: nothing\n"
  })
}

test "with a text key, each piece is held up to the last key that was taken" with scenarios {
  with_machine(() => {
    _ = output_of("create office id:text village:text pump:text date:date")
    _ = output_of("put office -", header + row_1 + row_2 + row_3 + row_4)
    _ = output_of("clone office phone")
    for request in ["village=Dolo pump=Malda", "village=Bangula pump=Afridev", "pump=Climax"] {
      ask(request)
    }

    expect fetch_at_most(2) == """
      fetched 2 rows:
        id=\\\\..3 pump=Climax
        id=\\\\..3 village=Bangula pump=Afridev
        id=\\\\..3 village=Dolo pump=Malda
      1 row left

      """
  })
}

test "what a partial fetch leaves of a text key is planned, and outlasts a cancel" with scenarios {
  with_machine(() => {
    expect output_of("create depot code:text village:text date:date") == ""
    write_file(
      "repairs.csv",
      """
        date,code,village
        2026-01-20,B1,Bangula
        2026-03-01,A2,Dolo
        2026-02-10,A10,"Nchalo, Boma"
        2026-01-05,A1,Dolo

        """,
    )
    expect output_of("put depot repairs.csv") == "added 4 rows, replaced 0\n"
    request = `'code=A1\..A2' 'village=Bangula,Dolo,Nchalo\, Boma' date=..2026-02-10`
    expect output_of("select depot {request}")
      == "code,village,date\nA1,Dolo,2026-01-05\nA10,\"Nchalo, Boma\",2026-02-10\n"

    expect output_of("clone depot tablet --keep 7d") == ""
    expect output_of("follow tablet village!=Bangula") == "followed:\n  village!=Bangula\n"
    (taken, rest) = (`code=\\..A10`, `code!=\\..A10`)
    expect output_of("fetch tablet depot --max-rows 2")
      == "fetched 2 rows:\n  {taken} village!=Bangula\n1 row left\n"
    dolo = "village=Dolo date=2026-01-01.."
    expect output_of("plan tablet {dolo}")
      == "local:\n  {taken} {dolo}\nremaining:\n  {rest} {dolo}\n"
    expect output_of("cancel tablet") == "to fetch:\n  {rest} village!=Bangula\n"
  })
}

test "a row that moved stays where it was held until a fetch reaches it" with scenarios {
  with_replica(() => {
    hold("village=Bangula")
    moved_row_3 = row_3.replace("Bangula", "Dolo")
    _ = output_of("put office -", header + moved_row_3)
    ask("village=Dolo")
    _ = fetch_at_most(2)
    expect run_command("query phone village=Bangula,Dolo").stdout == header + row_1 + row_2 + row_3
    _ = fetch_at_most(2)
    expect output_of("query phone village=Bangula,Dolo") == header + row_1 + row_2 + moved_row_3
  })
}

test "repeated fetches give the rows of one plain fetch, in order, and none twice" (
  limit: Limit,
  kind: schema.Kind,
  places: [(Small, Small); 12],
  requests: [Request; 3],
  max_rows: Small,
) with scenarios {
  set_time_limit(120s)
  with_machine(limit.rows, () => {
    _ = output_of("create office key:{kind.name} id:number village:text date:date")
    lines = List.filled_by(12, i => {
      cell = Cell { id: i % 4, village: places[i].0, day: places[i].1 }
      "{kind.write(:number(i - 1))},{cell.line()}"
    })

    _ = output_of("put office -", "key,id,village,date\n{lines.join("")}")
    for name in ["phone", "tablet"] {
      _ = output_of("clone office {name}")
      _ = run_command("query {name} {words_of(requests[0])} id=0,1")
      _ = output_of("fetch {name} office")
      _ = run_command("query {name} {words_of(requests[1])}")
      _ = output_of("follow {name} {words_of(requests[2])}")
    }

    _ = output_of("fetch tablet office")
    (held_before, wanted) = (rows_held_in("phone"), rows_held_in("tablet"))
    var left = wanted.filter(row => not held_before.has(row))
    loop {
      output = fetch_at_most(max_rows)
      if output == "nothing to fetch\n" { break }
      taken = min(left.size, max_rows)
      left.remove_range(0, taken)
      expect output.starts_with("fetched {report.rows(taken)}:")
      expect rows_held_in("phone") == wanted.filter(row => not left.has(row))
      if left.is_empty() {
        expect not output.contains("left") and fetch_at_most(max_rows) == "nothing to fetch\n"
      } else {
        expect output.ends_with("\n{report.rows(left.size)} left\n")
      }
    }

    expect left.is_empty()
    for request in requests[1..] {
      expect output_of("query phone {words_of(request)}")
        == output_of("query tablet {words_of(request)}")
    }
  })
}

// It asks a copy, since a query would queue the rest of the table.
fn rows_held_in(folder: Str) -> List<Text> {
  copy_store(folder, "spare")
  run_command("query spare").stdout.lines()[1..].map(line => "{line}")
}

test "a piece names only where partial fetches stopped, however many rows they took" (
  kind: schema.Kind,
  rounds: [(Request, Small); 4],
) with scenarios {
  with_machine(() => {
    _ = output_of("create office key:{kind.name} id:number village:text date:date")
    keys = List.filled_by(240, i => kind.write(:number(7000 + i * 2)))
    lines = List.filled_by(keys.size, i => {
      "{keys[i]},{Cell { id: i % 5, village: i % 4, day: 1 + i % 3 }.line()}"
    })

    _ = output_of("put office -", "key,id,village,date\n{lines.join("")}")
    _ = output_of("clone office phone")
    for done, (request, tens) in rounds {
      _ = run_command("query phone {words_of(request)}")
      printed = fetch_at_most(tens * 10) + output_of("status phone") + output_of("plan phone")
      expect keys.count(key => printed.contains(key)) <= done + 1
    }
  })
}
