// What a sync renews, keeps and counts.
import tasks
import server/scenarios { move_clock, run_command }
import ../main { with_machine }
import ./helpers/commands {
  ask, expect_refused, hold, older_copy, output_of, start_following, sync,
}
import ./helpers/disk { Damage, bytes_in, copy_store, damage, files_in }
import ./helpers/stores { header, moved_row_1, row_1, row_2, row_3, rows_in_ngabu, with_replica }

test "a sync gives a renewed region the master's rows, and says what changed" with scenarios {
  with_machine(() => {
    names = "id,village,pump\n"
    expect output_of("create office id:number village:text pump:text") == ""
    first = "1,Dolo,Afridev\n2,Dolo,Malda\n3,Bangula,Afridev\n4,Dolo,Climax\n"
    expect output_of("put office -", names + first) == "added 4 rows, replaced 0\n"
    expect output_of("clone office phone") == ""
    expect output_of("follow phone village=Tengani,Dolo") == "followed:\n  village=Dolo,Tengani\n"
    expect output_of("fetch phone office") == "fetched 3 rows:\n  village=Dolo,Tengani\n"

    later = "1,Dolo,Malda\n2,Bangula,Malda\n3,Dolo,Afridev\n5,Dolo,Afridev\n6,Tengani,Malda\n"
    expect output_of("put office -", names + later) == "added 2 rows, replaced 3\n"
    expect sync("village=Dolo,Bangula")
      == "fetched 4 rows:\n  village=Dolo\n2 new, 1 changed, 1 gone\n"
    expect output_of("query phone village=Dolo,Tengani")
      == "{names}1,Dolo,Malda\n3,Dolo,Afridev\n4,Dolo,Climax\n5,Dolo,Afridev\n"
  })
}

test "a row that moves into a renewed region is changed if it was held, or else new"
    with scenarios {
  with_replica(() => {
    hold("village=Dolo")
    _ = tasks.sleep(200h)
    start_following("village=Bangula")
    _ = sync()
    _ = output_of("put office move.csv")
    (has_expired, fault) = (each(false, true), each(none, Damage.missing, :unreadable))
    if has_expired { _ = tasks.sleep(200h) }
    if fault is some(how) { damage("phone/rows-1", how) }

    counts = if has_expired or fault is not none { "1 new, 0 changed" } else { "0 new, 1 changed" }
    expect run_command("sync phone office village=Bangula").stdout
      == "fetched 2 rows:\n  village=Bangula\n{counts}, 0 gone\n"
    expect run_command("query phone id=1").stdout == header + moved_row_1
  })
}

test "with a sync every ten days, an answer is current and never incomplete" with scenarios {
  with_replica(() => {
    start_following("village=Ngabu")
    for day in 0..90 {
      _ = output_of("put office -", rows_in_ngabu(day))
      if day % 10 == 0 { _ = sync() }
      expect output_of("query phone village=Ngabu") == rows_in_ngabu(day - day % 10)
      _ = tasks.sleep(24h)
    }
  })
}

test "a sync renews only what's followed and within its conditions, empty or not" with scenarios {
  with_replica(() => {
    hold("village=Dolo,Ngabu")
    expect sync() == "nothing to fetch\n"
    start_following("village=Ngabu")
    expect sync("village=Dolo") == "nothing to fetch\n"
    ask("village=Bangula")
    _ = output_of("put office -", rows_in_ngabu(1))
    expect sync() == "fetched 2 rows:\n  village=Bangula,Ngabu\n2 new, 0 changed, 0 gone\n"
  })
}

test "the rest of a renewed download keeps its rows and its expiry" with scenarios {
  with_replica(() => {
    hold("village=Dolo,Bangula")
    start_following("village=Dolo")
    for _ in 0..2 {
      _ = tasks.sleep(120h)
      _ = sync()
    }

    expect output_of("downloads phone")
      == "1 row fetched 2027-03-01T09:00Z, expires 2027-03-15T09:00Z:\n  village=Bangula\n"
        + "2 rows fetched 2027-03-11T09:00Z, expires 2027-03-25T09:00Z:\n  village=Dolo\n"
    _ = tasks.sleep(120h)
    expect run_command("query phone").stdout == header + row_1 + row_2
  })
}

test "no clock brings back a row that a sync found to be gone" with scenarios {
  with_replica(() => {
    hold("village=Dolo,Bangula")
    start_following("village=Dolo")
    _ = output_of("put office move.csv")
    _ = output_of("delete office id=2")

    // Afterwards, the clock trusts only the older download.
    error = each(-200h, 200h)
    move_clock(error)
    _ = sync()
    move_clock(-error * 2)
    answer = run_command("query phone village=Dolo,Bangula")
    expect (answer.exit_code, answer.stdout) == (3, header + row_3)
  })
}

test "syncing daily doesn't make the replica grow" with scenarios {
  with_replica(() => {
    hold("")
    start_following("pump=Afridev")
    _ = sync()
    (file_count, size) = (files_in("phone").size, bytes_in("phone"))
    for _ in 0..20 {
      _ = tasks.sleep(24h)
      _ = sync()
      expect files_in("phone").size <= file_count and bytes_in("phone") <= size
    }
  })
}

test "a sync that loses the master, or is given an old copy, changes no file" with scenarios {
  with_replica(() => {
    copy_store("office", "stick")
    _ = output_of("delete office id=9")
    hold("village=Dolo")
    start_following("pump=Malda")
    expect_refused("sync phone stick", older_copy)
    damage("office/rows-1")
    expect_refused("sync phone office", "office/rows-1 is missing or damaged")
  })
}
