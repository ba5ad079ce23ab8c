// These tests run the real main on a simulated machine.
import tasks
import server/scenarios { CommandResult, read_file_bytes, run_command, start_command, write_file }
import ./end_to_end/helpers/commands { ask, hold, output_of, refusal }
import ./end_to_end/helpers/disk { BadCard, damage, set_free_bytes }
import ./end_to_end/helpers/stores {
  header, moved_row_1, row_1, row_2, row_3, row_4, with_busy_replica, with_master, with_replica,
}

// Runs a scene on an empty disk. A small limit makes a few rows take several files.
pub fn with_machine(limit: RowLimit = segments.rows_per_segment, scene: fn()) {
  scenarios.run(() => with Fs = BadCard {} { run_command_line(limit) }, autostart: false, scene)
}

test "the master answers by key, and a row replaces the one with its key" with scenarios {
  with_master(() => {
    expect output_of("select office") == header + row_1 + row_2 + row_3 + row_4
    expect output_of("select office village!=Dolo date=..2026-02-28") == header + row_3
    expect output_of("put office move.csv") == "added 0 rows, replaced 1\n"
    expect output_of("select office village=Bangula") == header + moved_row_1 + row_3
  })
}

test "delete removes just the rows that meet its conditions, and needs one" with scenarios {
  with_master(() => {
    expect run_command("delete office").exit_code == 2
    expect output_of("delete office pump=Afridev") == "deleted 2 rows\n"
    expect output_of("select office") == header + row_2 + row_4
  })
}

test "mistakes are explained, and change nothing" with scenarios {
  with_master(() => {
    expect run_command("create office id:number") == refusal(1, "office isn't empty")
    expect run_command("select nowhere") == refusal(1, "there's no master at nowhere")
    expect run_command("select office town=Dolo")
      == refusal(2, "there's no column named town: the table has id, village, pump, date")
    expect run_command("put office -", input: header + moved_row_1 + "5,Dolo,Malda,soon\n")
      == refusal(1, "line 3: date: \"soon\" isn't a date such as 2026-03-31")
    expect output_of("select office id=1") == header + row_1
  })
}

test "a change removes the files that it replaced, and no others" with scenarios {
  with_master(() => {
    write_file("office/rows-to-check", "mine")
    _ = output_of("put office move.csv")
    expect ["rows-1", "rows-2", "rows-3", "rows-to-check"].map(
      name => read_file_bytes("office/{name}") is not none
    ) == [false, false, true, true]
  })
}

test "a new replica holds nothing, and queues what it's asked for" with scenarios {
  with_replica(() => {
    expect output_of("plan phone village=Dolo") == "local: nothing\nremaining:\n  village=Dolo\n"
    expect output_of("status phone") == "held: nothing\nto fetch: nothing\n"
    expect run_command("query phone village=Dolo") == CommandResult {
      exit_code: 3,
      stdout: header,
      stderr: "incomplete, and queued:\n  village=Dolo\n",
    }

    ask("village=Bangula")
    expect output_of("status phone") == "held: nothing\nto fetch:\n  village=Bangula,Dolo\n"
    expect output_of("cancel phone pump=Malda") == "to fetch:\n  village=Bangula,Dolo pump!=Malda\n"
    expect output_of("cancel phone") == "to fetch: nothing\n"
  })
}

test "conditions that no row could meet need nothing from the master" with scenarios {
  with_replica(() => {
    expect output_of("query phone id=1 id=2") == header
    expect output_of("plan phone id=1 id=2") == "local: nothing\nremaining: nothing\n"
  })
}

test "a piece with a stray carriage return can be pasted to cancel it" with scenarios {
  with_replica(() => {
    notice = run_command("query phone 'village=Dolo\r'").stderr
    expect output_of("cancel phone {notice.lines()[1]}") == "to fetch: nothing\n"
  })
}

test "a store isn't taken for the other kind, or cloned over" with scenarios {
  with_replica(() => {
    expect run_command("query office") == refusal(1, "there's no replica at office")
    expect run_command("put phone move.csv") == refusal(1, "there's no master at phone")
    expect run_command("clone office office") == refusal(1, "office isn't empty")
    expect run_command("clone office phone") == refusal(1, "phone isn't empty")
    expect run_command("clone office tablet --keep 0s").exit_code == 2
  })
}

test "only the remainder of a request is fetched" with scenarios {
  with_replica(() => {
    hold("village=Dolo date=2026-01-01..2026-01-31")
    request = "village=Dolo,Bangula date=2026-01-01..2026-02-28"
    remainder =
      "  village=Bangula date=2026-01-01..2026-02-28\n  village=Dolo date=2026-02-01..2026-02-28\n"
    expect output_of("plan phone {request}")
      == "local:\n  village=Dolo date=2026-01-01..2026-01-31\nremaining:\n{remainder}"
    expect run_command("query phone {request}") == CommandResult {
      exit_code: 3,
      stdout: header + row_1,
      stderr: "incomplete, and queued:\n{remainder}",
    }

    expect output_of("fetch phone office") == "fetched 2 rows:\n{remainder}"
    expect output_of("query phone {request}") == header + row_1 + row_2 + row_3
    expect output_of("status phone")
      == "held:\n  village=Bangula,Dolo date=2026-01-01..2026-02-28\nto fetch: nothing\n"
  })
}

test "a region that's known to be empty isn't fetched again until it expires" with scenarios {
  with_replica(() => {
    ask("village=Ngabu")
    expect output_of("fetch phone office") == "fetched 0 rows:\n  village=Ngabu\n"
    new_row = "5,Ngabu,Malda,2026-04-01\n"
    _ = output_of("put office -", header + new_row)

    _ = tasks.sleep(335h + 59m)
    expect output_of("query phone village=Ngabu") == header
    expect output_of("fetch phone office") == "nothing to fetch\n"

    _ = tasks.sleep(1m)
    hold("village=Ngabu")
    expect output_of("query phone village=Ngabu") == header + new_row
  })
}

test "an expired download gives no rows, and `expire` frees its space" with scenarios {
  with_replica(() => {
    hold("village=Dolo")
    _ = tasks.sleep(200h)
    hold("village=Bangula")
    _ = tasks.sleep(200h)
    expect run_command("query phone village=Dolo,Bangula").stdout == header + row_3
    expect output_of("downloads phone").contains(", expired:\n  village=Dolo\n")
    expect read_file_bytes("phone/rows-1") is not none
    expect output_of("expire phone") == "removed 1 download\n"
    expect read_file_bytes("phone/rows-1") is none
    expect output_of("status phone") == "held:\n  village=Bangula\nto fetch:\n  village=Dolo\n"
  })
}

test "a fetch with conditions leaves the rest of the queue" with scenarios {
  with_replica(() => {
    ask("village=Dolo,Bangula")
    expect output_of("fetch phone office village!=Dolo") == "fetched 1 row:\n  village=Bangula\n"
    expect output_of("status phone") == "held:\n  village=Bangula\nto fetch:\n  village=Dolo\n"
  })
}

test "a master that's absent, damaged or another one never makes a region held" with scenarios {
  with_replica(() => {
    ask("village=Dolo")
    _ = output_of("create other id:number village:text pump:text date:date")
    damage("office/rows-1")
    expect run_command("fetch phone usb") == refusal(1, "there's no master at usb")
    expect run_command("fetch phone phone") == refusal(1, "there's no master at phone")
    expect run_command("fetch phone other")
      == refusal(1, "the replica was cloned from another master")
    expect run_command("fetch phone office") == refusal(1, "office/rows-1 is missing or damaged")
    expect output_of("status phone") == "held: nothing\nto fetch:\n  village=Dolo\n"
  })
}

test "a fetch from its own folder doesn't wait for itself" with scenarios {
  with_replica(() => {
    _ = output_of("create phone/master id:number")
    source = each("phone", "./phone")
    process = start_command("fetch phone {source}")
    expect process.wait_for_exit(1m) == 1
    expect process.stderr() == "remainder: there's no master at {source}\n"
  })
}

test "a row that moved in the master is only shown where it was last seen" with scenarios {
  with_replica(() => {
    hold("village=Dolo")
    _ = output_of("put office move.csv")
    hold("village=Bangula")
    expect output_of("query phone village=Dolo,Bangula") == header + moved_row_1 + row_2 + row_3
    expect output_of("query phone village=Dolo") == header + row_2
  })
}

// The master has two segments, and the replica has queued the whole table.
fn with_long_fetch(scene: fn()) {
  with_replica(() => {
    more = List.filled_by(segments.rows_per_segment, i => "{i + 5},Ngabu,Malda,2026-04-01\n")
    _ = output_of("put office -", header + more.join(""))
    ask("")
    scene()
  })
}

test "a fetch that loses the master halfway holds nothing, and frees what it wrote" with scenarios {
  with_long_fetch(() => {
    damage("office/rows-3")
    expect run_command("fetch phone office") == refusal(1, "office/rows-3 is missing or damaged")
    expect output_of("status phone") == "held: nothing\nto fetch:\n  (the whole table)\n"
    expect read_file_bytes("phone/rows-1") is none
  })
}

test "a fetch doesn't read a part of the master that can't have its rows" with scenarios {
  with_long_fetch(() => {
    damage("office/rows-3")
    expect output_of("fetch phone office village=Dolo") == "fetched 2 rows:\n  village=Dolo\n"
  })
}

test "a reader that goes away ends the tool with 141" with scenarios {
  with_master(() => {
    process = start_command("select office")
    process.close_output()
    expect process.wait_for_exit(1m) == 141
  })
}

test "a query says that it's incomplete even if its reader goes away" with scenarios {
  with_replica(() => {
    hold("village=Dolo")
    process = start_command("query phone")
    process.close_output()
    expect process.wait_for_exit(1m) == 141
    expect process.stderr() == "incomplete, and queued:\n  village!=Dolo\n"
  })
}

test "no warning is lost when a reader goes away" with scenarios {
  with_busy_replica(() => {
    if each(false, true) { damage("phone/rows-2") }
    if each(false, true) { set_free_bytes(0) }
    command = each("query phone", "query phone village=Dolo", "plan phone", "status phone")
    _ = run_command(command)  // After this, each run says the same.
    process = start_command(command)
    process.close_output()
    expect process.wait_for_exit(1m) == 141
    expect process.stderr() == run_command(command).stderr
  })
}
