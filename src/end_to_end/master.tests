// The commands that make, change and read a master.
import server/scenarios { read_file_bytes, run_command, write_file }
import ./helpers/commands { output_of, refusal }
import ./helpers/stores { header, moved_row_1, row_1, row_2, row_3, row_4, with_master }

test "the master answers by key, and a row replaces the one with its key" with scenarios {
  with_master(() => {
    expect output_of("select office") == header + row_1 + row_2 + row_3 + row_4
    expect output_of("select office village!=Dolo date=..2026-02-28") == header + row_3
    expect output_of("put office move.csv") == "added 0 rows, replaced 1\n"
    expect output_of("select office village=Bangula") == header + moved_row_1 + row_3
  })
}

test "delete removes just the rows that meet its conditions, and needs one" with scenarios {
  with_master(() => {
    expect run_command("delete office").exit_code == 2
    expect output_of("delete office pump=Afridev") == "deleted 2 rows\n"
    expect output_of("select office") == header + row_2 + row_4
  })
}

test "mistakes are explained, and change nothing" with scenarios {
  with_master(() => {
    expect run_command("create office id:number") == refusal(1, "office isn't empty")
    expect run_command("select nowhere") == refusal(1, "there's no master at nowhere")
    expect run_command("select office town=Dolo")
      == refusal(2, "there's no column named town: the table has id, village, pump, date")
    expect run_command("put office -", input: header + moved_row_1 + "5,Dolo,Malda,soon\n")
      == refusal(1, "line 3: date: \"soon\" isn't a date such as 2026-03-31")
    expect output_of("select office id=1") == header + row_1
  })
}

test "a change removes the files that it replaced, and no others" with scenarios {
  with_master(() => {
    write_file("office/rows-to-check", "mine")
    _ = output_of("put office move.csv")
    expect ["rows-1", "rows-2", "rows-3", "rows-to-check"].map(
      name => read_file_bytes("office/{name}") is not none
    ) == [false, false, true, true]
  })
}
