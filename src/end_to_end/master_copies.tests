// Fetching from another master, or from an older copy of the right one.
import tasks
import server/scenarios { move_clock, run_command, write_file }
import ./helpers/commands {
  ask, clock_behind, expect_refused, hold, older_copy, output_of, refusal,
}
import ./helpers/disk { copy_store }
import ./helpers/stores { header, moved_row_1, row_1, row_2, row_3, with_replica }

test "an old copy of the master can't take a row out of a held region" with scenarios {
  with_replica(() => {
    copy_store("office", "stick")
    _ = output_of("put office move.csv")
    hold("village=Bangula")
    ask("village=Dolo")
    ended = run_command("fetch phone stick")
    expect output_of("query phone village=Bangula") == header + moved_row_1 + row_3
    expect ended == refusal(1, older_copy)
  })
}

test "each put or delete that succeeds makes a copy older, even with no rows" with scenarios {
  (command, input, exit_code) = each(
    ("put office -", header, 0),
    ("delete office id=9", "", 0),
    ("put office -", "id\n", 1),
    ("delete office town=Dolo", "", 2),
  )
  with_replica(() => {
    copy_store("office", "stick")
    expect run_command(command, input: input).exit_code == exit_code
    hold("village=Ngabu")
    if exit_code == 0 {
      expect_refused("fetch phone stick", older_copy)
    } else {
      expect output_of("fetch phone stick") == "nothing to fetch\n"
    }
  })
}

test "a copy with as many changes or more is accepted, whatever they were" with scenarios {
  with_replica(() => {
    copy_store("office", "stick")
    _ = output_of("put office move.csv")
    hold("village=Bangula")
    for _ in 0..each(1, 2) { _ = output_of("delete stick id=1") }
    ask("village=Dolo")
    expect output_of("fetch phone stick") == "fetched 1 row:\n  village=Dolo\n"
  })
}

test "a backup is accepted by a new replica, or once the newer downloads expire" with scenarios {
  with_replica(() => {
    copy_store("office", "backup")
    _ = output_of("put office move.csv")
    hold("village=Bangula")
    _ = output_of("clone office tablet")
    copy_store("backup", "office")
    expect output_of("fetch tablet office") == "nothing to fetch\n"

    _ = tasks.sleep(335h + 59m)
    expect_refused("fetch phone office", older_copy)
    _ = tasks.sleep(1m)
    hold("village=Dolo")
    expect output_of("query phone village=Dolo") == header + row_1 + row_2
  })
}

test "a fetch checks for another master, then the clock, then an older copy" with scenarios {
  command = each("fetch", "fetch --max-rows 1", "sync")
  with_replica(() => {
    _ = output_of("create other id:number village:text pump:text date:date")
    copy_store("office", "stick")
    _ = output_of("put office move.csv")
    hold("village=Bangula")
    move_clock(200h)
    hold("village=Dolo")
    move_clock(-400h)
    write_file("phone/rows-50", "Even a killed command's litter is left.")
    expect_refused("{command} phone other", "the replica was cloned from another master")
    expect_refused("{command} phone stick", clock_behind)
    expect_refused("{command} phone stick --trust-clock", older_copy)
  })
}
