// These tests run the real main on a simulated machine.
import crc
import tasks
import server/scenarios {
  CommandResult, move_clock, read_file_bytes, run_command, start_command, write_file,
}
import ./end_to_end/helpers/commands {
  ask, clock_behind, clock_option, expect_refused, hold, older_copy, output_of, refusal,
  start_following, sync,
}
import ./end_to_end/helpers/disk { BadCard, copy_store, damage, set_free_bytes }
import ./end_to_end/helpers/stores {
  header, moved_row_1, row_1, row_2, row_3, row_4, with_busy_replica, with_master, with_replica,
}

// Runs a scene on an empty disk. A small limit makes a few rows take several files.
pub fn with_machine(limit: RowLimit = segments.rows_per_segment, scene: fn()) {
  scenarios.run(() => with Fs = BadCard {} { run_command_line(limit) }, autostart: false, scene)
}

test "the master answers by key, and a row replaces the one with its key" with scenarios {
  with_master(() => {
    expect output_of("select office") == header + row_1 + row_2 + row_3 + row_4
    expect output_of("select office village!=Dolo date=..2026-02-28") == header + row_3
    expect output_of("put office move.csv") == "added 0 rows, replaced 1\n"
    expect output_of("select office village=Bangula") == header + moved_row_1 + row_3
  })
}

test "delete removes just the rows that meet its conditions, and needs one" with scenarios {
  with_master(() => {
    expect run_command("delete office").exit_code == 2
    expect output_of("delete office pump=Afridev") == "deleted 2 rows\n"
    expect output_of("select office") == header + row_2 + row_4
  })
}

test "mistakes are explained, and change nothing" with scenarios {
  with_master(() => {
    expect run_command("create office id:number") == refusal(1, "office isn't empty")
    expect run_command("select nowhere") == refusal(1, "there's no master at nowhere")
    expect run_command("select office town=Dolo")
      == refusal(2, "there's no column named town: the table has id, village, pump, date")
    expect run_command("put office -", input: header + moved_row_1 + "5,Dolo,Malda,soon\n")
      == refusal(1, "line 3: date: \"soon\" isn't a date such as 2026-03-31")
    expect output_of("select office id=1") == header + row_1
  })
}

test "a change removes the files that it replaced, and no others" with scenarios {
  with_master(() => {
    write_file("office/rows-to-check", "mine")
    _ = output_of("put office move.csv")
    expect ["rows-1", "rows-2", "rows-3", "rows-to-check"].map(
      name => read_file_bytes("office/{name}") is not none
    ) == [false, false, true, true]
  })
}

test "a new replica holds nothing, and queues what it's asked for" with scenarios {
  with_replica(() => {
    expect output_of("plan phone village=Dolo") == "local: nothing\nremaining:\n  village=Dolo\n"
    expect output_of("status phone") == "held: nothing\nto fetch: nothing\n"
    expect run_command("query phone village=Dolo") == CommandResult {
      exit_code: 3,
      stdout: header,
      stderr: "incomplete, and queued:\n  village=Dolo\n",
    }

    ask("village=Bangula")
    expect output_of("status phone") == "held: nothing\nto fetch:\n  village=Bangula,Dolo\n"
    expect output_of("cancel phone pump=Malda") == "to fetch:\n  village=Bangula,Dolo pump!=Malda\n"
    expect output_of("cancel phone") == "to fetch: nothing\n"
  })
}

test "conditions that no row could meet need nothing from the master" with scenarios {
  with_replica(() => {
    expect output_of("query phone id=1 id=2") == header
    expect output_of("plan phone id=1 id=2") == "local: nothing\nremaining: nothing\n"
  })
}

test "a piece with a stray carriage return can be pasted to cancel it" with scenarios {
  with_replica(() => {
    notice = run_command("query phone 'village=Dolo\r'").stderr
    expect output_of("cancel phone {notice.lines()[1]}") == "to fetch: nothing\n"
  })
}

test "a store isn't taken for the other kind, or cloned over" with scenarios {
  with_replica(() => {
    expect run_command("query office") == refusal(1, "there's no replica at office")
    expect run_command("put phone move.csv") == refusal(1, "there's no master at phone")
    expect run_command("clone office office") == refusal(1, "office isn't empty")
    expect run_command("clone office phone") == refusal(1, "phone isn't empty")
    expect run_command("clone office tablet --keep 0s").exit_code == 2
  })
}

test "only the remainder of a request is fetched" with scenarios {
  with_replica(() => {
    hold("village=Dolo date=2026-01-01..2026-01-31")
    request = "village=Dolo,Bangula date=2026-01-01..2026-02-28"
    remainder =
      "  village=Bangula date=2026-01-01..2026-02-28\n  village=Dolo date=2026-02-01..2026-02-28\n"
    expect output_of("plan phone {request}")
      == "local:\n  village=Dolo date=2026-01-01..2026-01-31\nremaining:\n{remainder}"
    expect run_command("query phone {request}") == CommandResult {
      exit_code: 3,
      stdout: header + row_1,
      stderr: "incomplete, and queued:\n{remainder}",
    }

    expect output_of("fetch phone office") == "fetched 2 rows:\n{remainder}"
    expect output_of("query phone {request}") == header + row_1 + row_2 + row_3
    expect output_of("status phone")
      == "held:\n  village=Bangula,Dolo date=2026-01-01..2026-02-28\nto fetch: nothing\n"
  })
}

test "a region that's known to be empty isn't fetched again until it expires" with scenarios {
  with_replica(() => {
    ask("village=Ngabu")
    expect output_of("fetch phone office") == "fetched 0 rows:\n  village=Ngabu\n"
    new_row = "5,Ngabu,Malda,2026-04-01\n"
    _ = output_of("put office -", header + new_row)

    _ = tasks.sleep(335h + 59m)
    expect output_of("query phone village=Ngabu") == header
    expect output_of("fetch phone office") == "nothing to fetch\n"

    _ = tasks.sleep(1m)
    hold("village=Ngabu")
    expect output_of("query phone village=Ngabu") == header + new_row
  })
}

test "an expired download gives no rows, and `expire` frees its space" with scenarios {
  with_replica(() => {
    hold("village=Dolo")
    _ = tasks.sleep(200h)
    hold("village=Bangula")
    _ = tasks.sleep(200h)
    expect run_command("query phone village=Dolo,Bangula").stdout == header + row_3
    expect output_of("downloads phone").contains(", expired:\n  village=Dolo\n")
    expect read_file_bytes("phone/rows-1") is not none
    expect output_of("expire phone") == "removed 1 download\n"
    expect read_file_bytes("phone/rows-1") is none
    expect output_of("status phone") == "held:\n  village=Bangula\nto fetch:\n  village=Dolo\n"
  })
}

test "a wrong clock in the field loses nothing once it's put right" with scenarios {
  with_replica(() => {
    hold("village=Dolo")
    ask("village=Bangula")
    before = output_of("downloads phone")
    error = each(-500_000h, -337h, -335h, -1h, 335h, 337h, 500_000h)
    move_clock(error)
    command =
      each("query phone village=Dolo,Bangula", "plan phone", "status phone", "downloads phone")
    expect run_command(command).exit_code == if command.starts_with("query") { 3 } else { 0 }
    _ = output_of("cancel phone village=Ngabu")

    move_clock(-error)
    expect output_of("downloads phone") == before
    expect output_of("query phone village=Dolo") == header + row_1 + row_2
    expect output_of("status phone") == "held:\n  village=Dolo\nto fetch:\n  village=Bangula\n"
  })
}

test "a download is trusted until the clock is a whole lifetime behind it" with scenarios {
  with_replica(() => {
    expect output_of("downloads phone") == "no downloads\n"
    hold("village=Dolo")
    heading = "2 rows fetched 2027-03-01T09:00Z"
    move_clock(-335h - 59m)
    expect output_of("query phone village=Dolo") == header + row_1 + row_2
    expect output_of("downloads phone") == "{heading}, expires 2027-03-15T09:00Z:\n  village=Dolo\n"

    move_clock(-2m)
    answer = run_command("query phone village=Dolo")
    expect (answer.exit_code, answer.stdout) == (3, header)
    expect output_of("downloads phone")
      == "{heading}, not trusted, as the clock is far behind that:\n  village=Dolo\n"
  })
}

test "after the clock is reset to 1970, `fetch` and `expire` delete nothing" with scenarios {
  with_replica(() => {
    hold("village=Dolo")
    error = Moment.epoch() - Clock.now()
    move_clock(error)
    ended = run_command(each("fetch phone office", "expire phone"))
    move_clock(-error)
    expect output_of("status phone") == "held:\n  village=Dolo\nto fetch: nothing\n"
    expect ended == refusal(1, clock_behind)
  })
}

test "after the clock is reset to 1970, a new replica's fetch loses nothing" with scenarios {
  with_replica(() => {
    ask("village=Dolo")
    error = Moment.epoch() - Clock.now()
    move_clock(error)
    ended = run_command(each("fetch phone office", "sync phone office"))
    move_clock(-error)
    expect output_of("status phone") == "held: nothing\nto fetch:\n  village=Dolo\n"
    expect ended == refusal(1, clock_behind)
  })
}

test "the clock is checked against a download that's gone, until it's trusted" with scenarios {
  commands = ["fetch phone office", "sync phone office", "expire phone"]
  with_replica(() => {
    _ = tasks.sleep(1000h)
    hold("village=Dolo")
    _ = tasks.sleep(400h)
    expect output_of("expire phone") == "removed 1 download\n"
    move_clock(-400h - 335h - 59m)
    for command in commands { _ = output_of("{command} {clock_option(each(false, true))}") }

    move_clock(-2m)
    for command in commands { expect_refused(command, clock_behind) }
    _ = output_of("{commands[each(0..3)]} --trust-clock")
    for command in commands { _ = output_of(command) }

    move_clock(-337h)
    for command in commands { expect_refused(command, clock_behind) }
  })
}

test "a sync that trusts the clock remembers the date of a held download that it renews"
    with scenarios {
  with_replica(() => {
    start_following("village=Dolo")
    _ = sync()
    move_clock(200h)
    hold("village=Bangula")
    move_clock(-400h)
    _ = sync("--trust-clock")
    move_clock(-200h)
    expect_refused("expire phone", clock_behind)
  })
}

test "the time of cloning only counts until the first download" with scenarios {
  with_replica(() => {
    move_clock(-200h)
    hold("village=Dolo")
    move_clock(-200h)
    hold("village=Bangula")
  })
}

test "a replica from an earlier version goes by the downloads that it had" with scenarios {
  with_old_stores(() => {
    move_clock(100_000h)
    expect output_of("expire phone") == "removed 1 download\n"
    move_clock(-200_000h)
    expect_refused("fetch phone office", clock_behind)
    move_clock(100_000h)
    expect output_of("fetch phone office") == "nothing to fetch\n"
  })
}

test "`--trust-clock` is the way out after a fetch under a fast clock" with scenarios {
  (command, output) =
    each(("fetch phone office", "nothing to fetch\n"), ("expire phone", "removed 1 download\n"))
  with_replica(() => {
    move_clock(337h)
    hold("village=Dolo")
    move_clock(-200h)
    hold("village=Bangula")
    move_clock(-137h)
    expect_refused(command, clock_behind)
    expect output_of("{command} --trust-clock") == output
    _ = output_of(command)
    expect output_of("status phone") == "held:\n  village=Bangula\nto fetch: nothing\n"
  })
}

test "a fetch checks for another master, then the clock, then an older copy" with scenarios {
  command = each("fetch", "fetch --max-rows 1", "sync")
  with_replica(() => {
    _ = output_of("create other id:number village:text pump:text date:date")
    copy_store("office", "stick")
    _ = output_of("put office move.csv")
    hold("village=Bangula")
    move_clock(200h)
    hold("village=Dolo")
    move_clock(-400h)
    write_file("phone/rows-50", "Even a killed command's litter is left.")
    expect_refused("{command} phone other", "the replica was cloned from another master")
    expect_refused("{command} phone stick", clock_behind)
    expect_refused("{command} phone stick --trust-clock", older_copy)
  })
}

test "a fetch with conditions, and `expire`, take `--trust-clock` when it's right" with scenarios {
  with_machine(() => {
    expect output_of("create office id:number village:text") == ""
    expect output_of("put office -", "id,village\n1,Dolo\n2,Dolo\n3,Bangula\n")
      == "added 3 rows, replaced 0\n"
    expect output_of("clone office phone") == ""
    expect run_command("query phone village=Dolo,Bangula") == CommandResult {
      exit_code: 3,
      stdout: "id,village\n",
      stderr: "incomplete, and queued:\n  village=Bangula,Dolo\n",
    }

    expect output_of("fetch phone office village=Dolo --trust-clock")
      == "fetched 2 rows:\n  village=Dolo\n"
    expect output_of("delete office id=1..3") == "deleted 3 rows\n"
    expect output_of("fetch phone office") == "fetched 0 rows:\n  village=Bangula\n"
    expect output_of("expire phone --trust-clock") == "removed 0 downloads\n"
  })
}

test "a fetch under a wrong clock leaves no second copy of a row" with scenarios {
  with_replica(() => {
    hold("village=Dolo")
    error = each(-337h, 337h)
    move_clock(error)
    ask("village=Dolo")
    _ = output_of("fetch phone office {clock_option(trust_clock: error < 0s)}")

    // Halfway between the two fetches, the clock could trust them both.
    move_clock(-error / 2)
    expect output_of("query phone village=Dolo") == header + row_1 + row_2
    expect output_of("downloads phone").count("village=Dolo") == 1
  })
}

test "a fetch with conditions leaves the rest of the queue" with scenarios {
  with_replica(() => {
    ask("village=Dolo,Bangula")
    expect output_of("fetch phone office village!=Dolo") == "fetched 1 row:\n  village=Bangula\n"
    expect output_of("status phone") == "held:\n  village=Bangula\nto fetch:\n  village=Dolo\n"
  })
}

test "a master that's absent, damaged or another one never makes a region held" with scenarios {
  with_replica(() => {
    ask("village=Dolo")
    _ = output_of("create other id:number village:text pump:text date:date")
    damage("office/rows-1")
    expect run_command("fetch phone usb") == refusal(1, "there's no master at usb")
    expect run_command("fetch phone phone") == refusal(1, "there's no master at phone")
    expect run_command("fetch phone other")
      == refusal(1, "the replica was cloned from another master")
    expect run_command("fetch phone office") == refusal(1, "office/rows-1 is missing or damaged")
    expect output_of("status phone") == "held: nothing\nto fetch:\n  village=Dolo\n"
  })
}

test "a fetch from its own folder doesn't wait for itself" with scenarios {
  with_replica(() => {
    _ = output_of("create phone/master id:number")
    source = each("phone", "./phone")
    process = start_command("fetch phone {source}")
    expect process.wait_for_exit(1m) == 1
    expect process.stderr() == "remainder: there's no master at {source}\n"
  })
}

test "a row that moved in the master is only shown where it was last seen" with scenarios {
  with_replica(() => {
    hold("village=Dolo")
    _ = output_of("put office move.csv")
    hold("village=Bangula")
    expect output_of("query phone village=Dolo,Bangula") == header + moved_row_1 + row_2 + row_3
    expect output_of("query phone village=Dolo") == header + row_2
  })
}

test "an old copy of the master can't take a row out of a held region" with scenarios {
  with_replica(() => {
    copy_store("office", "stick")
    _ = output_of("put office move.csv")
    hold("village=Bangula")
    ask("village=Dolo")
    ended = run_command("fetch phone stick")
    expect output_of("query phone village=Bangula") == header + moved_row_1 + row_3
    expect ended == refusal(1, older_copy)
  })
}

test "each put or delete that succeeds makes a copy older, even with no rows" with scenarios {
  (command, input, exit_code) = each(
    ("put office -", header, 0),
    ("delete office id=9", "", 0),
    ("put office -", "id\n", 1),
    ("delete office town=Dolo", "", 2),
  )
  with_replica(() => {
    copy_store("office", "stick")
    expect run_command(command, input: input).exit_code == exit_code
    hold("village=Ngabu")
    if exit_code == 0 {
      expect_refused("fetch phone stick", older_copy)
    } else {
      expect output_of("fetch phone stick") == "nothing to fetch\n"
    }
  })
}

test "a copy with as many changes or more is accepted, whatever they were" with scenarios {
  with_replica(() => {
    copy_store("office", "stick")
    _ = output_of("put office move.csv")
    hold("village=Bangula")
    for _ in 0..each(1, 2) { _ = output_of("delete stick id=1") }
    ask("village=Dolo")
    expect output_of("fetch phone stick") == "fetched 1 row:\n  village=Dolo\n"
  })
}

test "a backup is accepted by a new replica, or once the newer downloads expire" with scenarios {
  with_replica(() => {
    copy_store("office", "backup")
    _ = output_of("put office move.csv")
    hold("village=Bangula")
    _ = output_of("clone office tablet")
    copy_store("backup", "office")
    expect output_of("fetch tablet office") == "nothing to fetch\n"

    _ = tasks.sleep(335h + 59m)
    expect_refused("fetch phone office", older_copy)
    _ = tasks.sleep(1m)
    hold("village=Dolo")
    expect output_of("query phone village=Dolo") == header + row_1 + row_2
  })
}

// The last version that didn't count changes wrote office, which has rows 1 and 3, and phone, which
// holds Dolo until 2037. The last one with no ranges of texts wrote depot and tablet.
const old_stores = embed "old_stores/"

fn with_old_stores(scene: fn()) {
  with_machine(() => {
    for (path, contents) in old_stores { write_file(path, contents) }
    scene()
  })
}

test "stores from before changes were counted open, and refuse no copy at first" with scenarios {
  with_old_stores(() => {
    copy_store("office", "stick")
    expect output_of("put office -", header + moved_row_1) == "added 0 rows, replaced 1\n"
    expect output_of("fetch phone stick") == "nothing to fetch\n"
    expect output_of("query phone village=Dolo") == header + row_1

    hold("village=Bangula")
    expect output_of("query phone village=Dolo,Bangula") == header + moved_row_1 + row_3
    expect_refused("fetch phone stick", older_copy)
  })
}

test "stores from before texts had ranges open, with their lists" with scenarios {
  with_old_stores(() => {
    rest = "  code!=A1,A2 cost=1..9,40\n"
    expect output_of("status tablet") == "held:\n  code=A1,A2 cost=1..9,40\nto fetch:\n{rest}"
    expect output_of("fetch tablet depot") == "fetched 1 row:\n{rest}"
    expect output_of("query tablet cost=1..9,40") == "code,cost\nA1,5\nA2,40\nB1,7\n"
  })
}

test "a catalog from another version is refused, and its files are left" with scenarios {
  with_replica(() => {
    hold("village=Dolo")
    write_file("phone/replica", concat([crc.crc32c(0, "newer").le_bytes(), "newer"]))
    expect run_command("expire phone") == refusal(1, "phone/replica wasn't written by this version")
    expect read_file_bytes("phone/rows-1") is not none
  })
}

// The master has two segments, and the replica has queued the whole table.
fn with_long_fetch(scene: fn()) {
  with_replica(() => {
    more = List.filled_by(segments.rows_per_segment, i => "{i + 5},Ngabu,Malda,2026-04-01\n")
    _ = output_of("put office -", header + more.join(""))
    ask("")
    scene()
  })
}

test "a fetch that loses the master halfway holds nothing, and frees what it wrote" with scenarios {
  with_long_fetch(() => {
    damage("office/rows-3")
    expect run_command("fetch phone office") == refusal(1, "office/rows-3 is missing or damaged")
    expect output_of("status phone") == "held: nothing\nto fetch:\n  (the whole table)\n"
    expect read_file_bytes("phone/rows-1") is none
  })
}

test "a fetch doesn't read a part of the master that can't have its rows" with scenarios {
  with_long_fetch(() => {
    damage("office/rows-3")
    expect output_of("fetch phone office village=Dolo") == "fetched 2 rows:\n  village=Dolo\n"
  })
}

test "a reader that goes away ends the tool with 141" with scenarios {
  with_master(() => {
    process = start_command("select office")
    process.close_output()
    expect process.wait_for_exit(1m) == 141
  })
}

test "a query says that it's incomplete even if its reader goes away" with scenarios {
  with_replica(() => {
    hold("village=Dolo")
    process = start_command("query phone")
    process.close_output()
    expect process.wait_for_exit(1m) == 141
    expect process.stderr() == "incomplete, and queued:\n  village!=Dolo\n"
  })
}

test "no warning is lost when a reader goes away" with scenarios {
  with_busy_replica(() => {
    if each(false, true) { damage("phone/rows-2") }
    if each(false, true) { set_free_bytes(0) }
    command = each("query phone", "query phone village=Dolo", "plan phone", "status phone")
    _ = run_command(command)  // After this, each run says the same.
    process = start_command(command)
    process.close_output()
    expect process.wait_for_exit(1m) == 141
    expect process.stderr() == run_command(command).stderr
  })
}

test "a replica from an earlier version follows nothing, until it's told to" with scenarios {
  with_old_stores(() => {
    expect output_of("status phone") == "held:\n  village=Dolo\nto fetch: nothing\n"
    start_following("village=Dolo,Bangula")
    expect output_of("fetch phone office") == "fetched 1 row:\n  village=Bangula\n"
  })
}
