// What a plain fetch downloads.
import server/scenarios { CommandResult, read_file_bytes, run_command, start_command }
import ../segments
import ./helpers/commands { ask, hold, output_of, refusal }
import ./helpers/disk { damage }
import ./helpers/stores { header, moved_row_1, row_1, row_2, row_3, with_replica }

test "only the remainder of a request is fetched" with scenarios {
  with_replica(() => {
    hold("village=Dolo date=2026-01-01..2026-01-31")
    request = "village=Dolo,Bangula date=2026-01-01..2026-02-28"
    remainder =
      "  village=Bangula date=2026-01-01..2026-02-28\n  village=Dolo date=2026-02-01..2026-02-28\n"
    expect output_of("plan phone {request}")
      == "local:\n  village=Dolo date=2026-01-01..2026-01-31\nremaining:\n{remainder}"
    expect run_command("query phone {request}") == CommandResult {
      exit_code: 3,
      stdout: header + row_1,
      stderr: "incomplete, and queued:\n{remainder}",
    }

    expect output_of("fetch phone office") == "fetched 2 rows:\n{remainder}"
    expect output_of("query phone {request}") == header + row_1 + row_2 + row_3
    expect output_of("status phone")
      == "held:\n  village=Bangula,Dolo date=2026-01-01..2026-02-28\nto fetch: nothing\n"
  })
}

test "a fetch with conditions leaves the rest of the queue" with scenarios {
  with_replica(() => {
    ask("village=Dolo,Bangula")
    expect output_of("fetch phone office village!=Dolo") == "fetched 1 row:\n  village=Bangula\n"
    expect output_of("status phone") == "held:\n  village=Bangula\nto fetch:\n  village=Dolo\n"
  })
}

test "a row that moved in the master is only shown where it was last seen" with scenarios {
  with_replica(() => {
    hold("village=Dolo")
    _ = output_of("put office move.csv")
    hold("village=Bangula")
    expect output_of("query phone village=Dolo,Bangula") == header + moved_row_1 + row_2 + row_3
    expect output_of("query phone village=Dolo") == header + row_2
  })
}

test "a master that's absent, damaged or another one never makes a region held" with scenarios {
  with_replica(() => {
    ask("village=Dolo")
    _ = output_of("create other id:number village:text pump:text date:date")
    damage("office/rows-1")
    expect run_command("fetch phone usb") == refusal(1, "there's no master at usb")
    expect run_command("fetch phone phone") == refusal(1, "there's no master at phone")
    expect run_command("fetch phone other")
      == refusal(1, "the replica was cloned from another master")
    expect run_command("fetch phone office") == refusal(1, "office/rows-1 is missing or damaged")
    expect output_of("status phone") == "held: nothing\nto fetch:\n  village=Dolo\n"
  })
}

test "a fetch from its own folder doesn't wait for itself" with scenarios {
  with_replica(() => {
    _ = output_of("create phone/master id:number")
    source = each("phone", "./phone")
    process = start_command("fetch phone {source}")
    expect process.wait_for_exit(1m) == 1
    expect process.stderr() == "remainder: there's no master at {source}\n"
  })
}

// The master has two segments, and the replica has queued the whole table.
fn with_long_fetch(scene: fn()) {
  with_replica(() => {
    more = List.filled_by(segments.rows_per_segment, i => "{i + 5},Ngabu,Malda,2026-04-01\n")
    _ = output_of("put office -", header + more.join(""))
    ask("")
    scene()
  })
}

test "a fetch that loses the master halfway holds nothing, and frees what it wrote" with scenarios {
  with_long_fetch(() => {
    damage("office/rows-3")
    expect run_command("fetch phone office") == refusal(1, "office/rows-3 is missing or damaged")
    expect output_of("status phone") == "held: nothing\nto fetch:\n  (the whole table)\n"
    expect read_file_bytes("phone/rows-1") is none
  })
}

test "a fetch doesn't read a part of the master that can't have its rows" with scenarios {
  with_long_fetch(() => {
    damage("office/rows-3")
    expect output_of("fetch phone office village=Dolo") == "fetched 2 rows:\n  village=Dolo\n"
  })
}
