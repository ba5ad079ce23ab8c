// Commands that run out of room.
import tasks
import server/scenarios { check_all_or_nothing, main_host, move_clock, run_command, write_file }
import ./helpers/commands { SampleCommand, ask, clock_behind, expect_refused, hold, output_of }
import ./helpers/disk { free_bytes, set_free_bytes }
import ./helpers/stores {
  header, row_1, row_2, rows_in_ngabu, sync_state, with_busy_replica, with_busy_sync, with_master,
  with_replica,
}

test "on a full disk, a query still gives its rows, and a fetch holds nothing" with scenarios {
  with_replica(() => {
    hold("village=Dolo")
    ask("village=Bangula")
    main_host().edit_disk(disk => disk.free_bytes = 0)
    answer = run_command("query phone")
    expect (answer.exit_code, answer.stdout) == (1, header + row_1 + row_2)
    expect answer.stderr.starts_with("incomplete, and not queued:\n  village!=Dolo\n")
    expect run_command("fetch phone office").exit_code == 1
    expect output_of("status phone") == "held:\n  village=Dolo\nto fetch:\n  village=Bangula\n"
  })
}

test "a put that's too big for the disk leaves room for a small one" with scenarios {
  with_master(4, () => {
    set_free_bytes(2000)
    expect run_command("put office -", input: rows_in_ngabu(200)).stderr.contains("disk is full")
    expect output_of("put office move.csv") == "added 0 rows, replaced 1\n"
  })
}

test "wherever the disk fills, a command that fails gives back what it took" with scenarios {
  command = each(SampleCommand.all).arguments
  with_busy_replica(1, () => {
    for room in 0..10_000 by 25 {
      set_free_bytes(room)
      ended = run_command(command)
      if ended.exit_code is 0 | 3 { return }
      expect ended.exit_code == 1 and ended.stderr.contains("the disk is full")
      expect free_bytes() >= room
    }

    panic("{command} never had enough room")
  })
}

test "wherever the disk fills, a sync gives up no held row to make room" with scenarios {
  with_busy_sync(() => {
    before = sync_state.map(command => output_of(command))
    for room in 0..10_000 by 25 {
      set_free_bytes(room)
      ended = run_command("sync phone office")
      if ended.exit_code == 0 {
        expect ended.stdout.ends_with("\n1 new, 1 changed, 1 gone\n")
        return
      }

      expect ended.exit_code == 1 and ended.stderr.contains("the disk is full")
      expect free_bytes() >= room
      expect sync_state.map(command => output_of(command)) == before
    }

    panic("the sync never had enough room")
  })
}

test "the files of a killed command don't keep the next from storing its rows" with scenarios {
  (folder, command) = each(
    ("office", "put office move.csv"),
    ("office", "delete office id=2"),
    ("phone", "fetch phone office"),
  )
  with_replica(() => {
    ask("village=Dolo")
    write_file("{folder}/rows-50", "x".repeat(5000))
    set_free_bytes(0)
    _ = output_of(command)
  })
}

// ## Making room by removing expired downloads
// Dolo is held. Ngabu, which has 200 rows, has expired and is queued again.
fn with_large_expired(scene: fn()) {
  with_replica(50, () => {
    _ = output_of("put office -", rows_in_ngabu(200))
    hold("village=Ngabu")
    _ = tasks.sleep(200h)
    hold("village=Dolo")
    _ = tasks.sleep(200h)
    ask("village=Ngabu")
    scene()
  })
}

test "`expire` frees a full disk" with scenarios {
  with_large_expired(() => {
    set_free_bytes(0)
    expect output_of("expire phone") == "removed 1 download\n"
    ask("village=Bangula")
  })
}

test "expired downloads never keep a fetch or `expire` from having room" with scenarios {
  (command, room) = (each("expire phone", "fetch phone office"), each(0, 100, 1000, 3000))
  with_large_expired(() => {
    _ = output_of("delete office id=185..")  // This leaves room for two catalogs at once.
    set_free_bytes(room)
    _ = output_of(command)
    expect not output_of("downloads phone").contains("expired")
    expect output_of("query phone village=Dolo") == header + row_1 + row_2
    _ = output_of("fetch phone office")
    expect output_of("query phone village=Ngabu") == rows_in_ngabu(180)
  })
}

test "a fetch only makes room by a clock that's far behind if it's told to" with scenarios {
  with_large_expired(() => {
    _ = output_of("delete office id=185..")
    set_free_bytes(0)
    move_clock(-1000h)
    expect_refused("fetch phone office", clock_behind)
    expect output_of("fetch phone office --trust-clock") == "fetched 180 rows:\n  village=Ngabu\n"
  })
}

test "whatever fails while a full disk is being freed, what's held stays held" with scenarios {
  set_time_limit(120s)
  with_large_expired(() => {
    set_free_bytes(0)
    check_all_or_nothing("expire phone", reads: [
      "status phone",
      "downloads phone",
      "query phone village=Dolo",
    ])
  })
}
