// Files that are missing, damaged or unreadable.
import system { FsError }
import tasks
import server/scenarios { CommandResult, read_file_bytes, remove_file, run_command, write_file }
import ../main { with_machine }
import ./helpers/commands {
  ask, expect_refused, hold, older_copy, output_of, refusal, start_following, sync,
}
import ./helpers/disk { Damage, copy_store, damage, set_fault }
import ./helpers/stores { header, row_1, row_2, row_3, with_busy_sync, with_master, with_replica }

const not_held_for_now = "remainder: rows-1 can't be read, so its download isn't held for now\n"

// It holds ids 1 to 5,000. The first 4,096 rows are in one file, and the other four in a second.
fn with_two_files(scene: fn()) {
  with_machine(() => {
    expect output_of("create office id:number") == ""
    expect output_of("put office -", "id\n" + List.filled_by(4100, i => "{i + 1}\n").join(""))
      == "added 4,100 rows, replaced 0\n"
    expect output_of("clone office phone") == ""
    ask("id=1..5000")
    expect output_of("fetch phone office") == "fetched 4,100 rows:\n  id=1..5000\n"
    scene()
  })
}

// ## What a bad file costs
test "a download with a damaged file isn't held, and the next fetch mends it" with scenarios {
  with_replica(() => {
    hold("village=Dolo")
    hold("village=Bangula")
    how = each(Damage.all)
    damage("phone/rows-1", how)
    expect run_command("status phone").stdout
      .starts_with("held:\n  village=Bangula\nto fetch:\n  village=Dolo\n")
    expect run_command("plan phone village=Dolo").stdout.starts_with("local: nothing\n")
    if each(false, true) {
      answer = run_command("query phone village=Dolo,Bangula")
      expect (answer.exit_code, answer.stdout) == (3, header + row_3)
      warning = if how is :unreadable { "can't be read" } else { "is missing or damaged" }
      expect answer.stderr.contains("rows-1 {warning}")
    }

    expect run_command("fetch phone office").stdout == "fetched 2 rows:\n  village=Dolo\n"
    expect output_of("query phone village=Dolo,Bangula") == header + row_1 + row_2 + row_3
  })
}

test "a damaged file costs only the part of its download within its bounds" with scenarios {
  with_two_files(() => {
    write_file("phone/rows-1", "spoilt\n")
    expect run_command("query phone id=4095..4200") == CommandResult {
      exit_code: 3,
      stdout: "id\n4097\n4098\n4099\n4100\n",
      stderr: "remainder: rows-1 is missing or damaged, so part of its download is no longer held\n"
        + "incomplete, and queued:\n  id=4095..4096\n",
    }

    expect output_of("status phone") == "held:\n  id=4097..5000\nto fetch:\n  id=1..4096\n"
    expect output_of("fetch phone office") == "fetched 4,096 rows:\n  id=1..4096\n"
  })
}

test "a download with no sound file left goes whole" with scenarios {
  with_replica(1, () => {
    hold("village=Dolo")
    damage("phone/rows-1", each(Damage.missing, :unreadable))
    if each(false, true) { ask("id=1 village=Dolo") }
    damage("phone/rows-2", each(Damage.missing, :unreadable))
    expect run_command("status phone").stdout == "held: nothing\nto fetch:\n  village=Dolo\n"
  })
}

test "a sound file's row inside a lost part is neither shown nor counted" with scenarios {
  with_machine(2, () => {
    _ = output_of("create office id:number village:text")
    _ = output_of("put office -", "id,village\n1,Dolo\n3,Dolo\n2,Dolo\n4,Dolo\n")
    _ = output_of("clone office phone")
    start_following("village=Dolo")
    _ = sync()
    damage("phone/rows-1", :missing)
    expect run_command("query phone village=Dolo").stdout == "id,village\n4,Dolo\n"
    expect output_of("downloads phone").starts_with("1 row fetched")

    _ = output_of("delete office id=2")
    if each(false, true) {
      expect sync() == "fetched 3 rows:\n  village=Dolo\n2 new, 0 changed, 0 gone\n"
    } else {
      expect output_of("fetch phone office") == "fetched 2 rows:\n  id=1..3 village=Dolo\n"
    }

    expect output_of("query phone village=Dolo") == "id,village\n1,Dolo\n3,Dolo\n4,Dolo\n"
  })
}

test "a missing file's part can be canceled, and doesn't cost an unreadable file's" with scenarios {
  (unreadable, missing, kept) =
    each(("phone/rows-1", "phone/rows-2", row_1), ("phone/rows-2", "phone/rows-1", row_2))
  with_replica(1, () => {
    hold("village=Dolo")
    damage(unreadable, :unreadable)
    damage(missing, :missing)
    expect run_command("cancel phone").exit_code == 0
    remove_file("bad/{unreadable}")
    expect output_of("status phone").ends_with("to fetch: nothing\n")
    expect run_command("query phone village=Dolo").stdout == header + kept
  })
}

test "a cancel lists a lost part, and can take a damaged file's off the queue" with scenarios {
  with_replica(() => {
    hold("village=Dolo")
    how = each(Damage.all)
    damage("phone/rows-1", how)
    expect run_command("cancel phone village=Ngabu").stdout == "to fetch:\n  village=Dolo\n"
    (left, warning) = if how is :unreadable {
      ("to fetch:\n  village=Dolo\n", not_held_for_now)
    } else {
      ("to fetch:\n  village=Dolo pump!=Malda\n", "")
    }

    expect run_command("cancel phone pump=Malda").stdout == left
    expect run_command("status phone")
      == CommandResult { stdout: "held: nothing\n{left}", stderr: warning }
  })
}

// ## Unreadable files, which may recover
test "a read that fails only for a moment loses nothing" with scenarios {
  with_replica(() => {
    hold("village=Dolo")
    set_fault("phone/rows-1", :other, times: each(1, 2))
    expect output_of("query phone village=Dolo") == header + row_1 + row_2
  })
}

test "an unreadable download is held again if the card recovers before a fetch" with scenarios {
  with_replica(() => {
    hold("village=Dolo")
    damage("phone/rows-1", :unreadable)
    ask("village=Dolo,Bangula")
    expect run_command("cancel phone village=Bangula").stdout == "to fetch:\n  village=Dolo\n"
    expect output_of("expire phone") == "removed 0 downloads\n"
    remove_file("bad/phone/rows-1")
    expect output_of("query phone village=Dolo") == header + row_1 + row_2
    expect output_of("status phone") == "held:\n  village=Dolo\nto fetch: nothing\n"
  })
}

test "a cancel, or a fetch of nothing, keeps a download that's only unreadable" with scenarios {
  (command, stdout) = each(
    ("cancel phone", "to fetch:\n  village=Dolo\n"),
    ("cancel phone pump=Malda", "to fetch:\n  village=Dolo\n"),
    ("fetch phone office village=Bangula", "nothing to fetch\n"),
  )
  with_replica(() => {
    hold("village=Dolo")
    damage("phone/rows-1", :unreadable)
    if each(false, true) { ask("village=Dolo") }
    ended = run_command(command)
    remove_file("bad/phone/rows-1")
    expect output_of("status phone") == "held:\n  village=Dolo\nto fetch: nothing\n"
    expect output_of("query phone village=Dolo") == header + row_1 + row_2
    expect ended == CommandResult { stdout, stderr: not_held_for_now }
  })
}

test "a fetch that's refused, or loses the master, keeps an unreadable download" with scenarios {
  with_replica(() => {
    copy_store("office", "stick")
    _ = output_of("delete office id=9")
    hold("village=Dolo")
    damage("phone/rows-1", :unreadable)
    expect_refused("fetch phone stick", older_copy)
    damage("office/rows-1")
    expect run_command("fetch phone office") == CommandResult {
      exit_code: 1,
      stderr: "{not_held_for_now}remainder: office/rows-1 is missing or damaged\n",
    }

    remove_file("bad/phone/rows-1")
    expect output_of("query phone village=Dolo") == header + row_1 + row_2
  })
}

test "a fetch of another region says that it gives up an unreadable download" with scenarios {
  with_replica(() => {
    hold("village=Dolo")
    ask("village=Bangula")
    set_fault("phone/rows-1", :other, times: 3)
    expect run_command("fetch phone office village=Bangula") == CommandResult {
      stdout: "fetched 1 row:\n  village=Bangula\n",
      stderr: "remainder: rows-1 can't be read, so its download is no longer held\n",
    }

    expect output_of("status phone") == "held:\n  village=Bangula\nto fetch:\n  village=Dolo\n"
  })
}

test "a sync of another region gives up an unreadable download, as a fetch does" with scenarios {
  with_busy_sync(1, () => {
    set_fault("phone/rows-3", :other, times: 3)
    expect run_command("sync phone office village=Ngabu") == CommandResult {
      stdout: "fetched 0 rows:\n  id=5 village=Ngabu\n0 new, 0 changed, 1 gone\n",
      stderr: "remainder: rows-3 can't be read, so its download is no longer held\n",
    }

    expect output_of("status phone")
      .starts_with("held:\n  village=Dolo,Ngabu\nto fetch:\n  village='Bangula,Nchalo Boma'\n")
  })
}

test "a fetch gives up only the part of a download that's unreadable" with scenarios {
  with_two_files(() => {
    ask("id=6000")
    _ = tasks.sleep(24h)
    set_fault("phone/rows-2", :other, times: 3)
    ended = run_command("fetch phone office id=6000 --max-rows 10")
    expect output_of("downloads phone").starts_with(
      "4,096 rows fetched 2027-03-01T09:00Z, expires 2027-03-15T09:00Z:\n  id=1..4096,4101..5000\n"
    )
    expect output_of("status phone").ends_with("to fetch:\n  id=4097..4100\n")
    expect ended.stderr
      == "remainder: rows-2 can't be read, so part of its download is no longer held\n"
  })
}

test "a file that can't be removed doesn't keep others from being freed" with scenarios {
  with_replica(() => {
    hold("village=Dolo")
    hold("village=Bangula")
    damage("phone/rows-1", :unreadable)
    _ = tasks.sleep(400h)
    ended = run_command("expire phone")
    expect (ended.exit_code, ended.stdout) == (0, "removed 2 downloads\n")
    expect ended.stderr.contains("rows-1")
    expect read_file_bytes("phone/rows-2") is none
  })
}

// ## Faults that are errors
test "a file that's forbidden or busy isn't taken for a damaged one" with scenarios {
  with_replica(() => {
    hold("village=Dolo")
    set_fault("phone/rows-1", each(FsError.denied, :busy, :too_many))
    ended = run_command(each("query phone", "cancel phone", "fetch phone office"))
    expect (ended.exit_code, ended.stdout) == (1, "")
    remove_file("bad/phone/rows-1")
    expect output_of("query phone village=Dolo") == header + row_1 + row_2
  })
}

test "a file that can't be read, in the master or as a catalog, is an error" with scenarios {
  with_replica(() => {
    ask("village=Dolo")
    path = each("office/rows-1", "office/master", "phone/replica")
    damage(path, :unreadable)
    expect run_command("fetch phone office") == refusal(1, "{path}: the system reported an error")
    remove_file("bad/{path}")
    expect output_of("status phone") == "held: nothing\nto fetch:\n  village=Dolo\n"
  })
}

test "a damaged catalog is reported, and not taken for an empty one" with scenarios {
  with_replica(() => {
    hold("village=Dolo")
    damage("phone/replica")
    expect run_command(each("query phone", "fetch phone office"))
      == refusal(1, "phone/replica is damaged")
    expect read_file_bytes("phone/rows-1") is not none
  })
}

test "a damaged master says so" with scenarios {
  with_master(() => {
    damage("office/rows-1")
    expect run_command("select office") == refusal(1, "office/rows-1 is missing or damaged")
    damage("office/master")
    expect run_command("select office") == refusal(1, "office/master is damaged")
  })
}
