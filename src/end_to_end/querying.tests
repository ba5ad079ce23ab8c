// What a replica answers and queues, and when its downloads expire.
import tasks
import server/scenarios { CommandResult, read_file_bytes, run_command }
import ./helpers/commands { ask, hold, output_of, refusal }
import ./helpers/stores { header, row_3, with_replica }

test "a new replica holds nothing, and queues what it's asked for" with scenarios {
  with_replica(() => {
    expect output_of("plan phone village=Dolo") == "local: nothing\nremaining:\n  village=Dolo\n"
    expect output_of("status phone") == "held: nothing\nto fetch: nothing\n"
    expect run_command("query phone village=Dolo") == CommandResult {
      exit_code: 3,
      stdout: header,
      stderr: "incomplete, and queued:\n  village=Dolo\n",
    }

    ask("village=Bangula")
    expect output_of("status phone") == "held: nothing\nto fetch:\n  village=Bangula,Dolo\n"
    expect output_of("cancel phone pump=Malda") == "to fetch:\n  village=Bangula,Dolo pump!=Malda\n"
    expect output_of("cancel phone") == "to fetch: nothing\n"
  })
}

test "a store isn't taken for the other kind, or cloned over" with scenarios {
  with_replica(() => {
    expect run_command("query office") == refusal(1, "there's no replica at office")
    expect run_command("put phone move.csv") == refusal(1, "there's no master at phone")
    expect run_command("clone office office") == refusal(1, "office isn't empty")
    expect run_command("clone office phone") == refusal(1, "phone isn't empty")
    expect run_command("clone office tablet --keep 0s").exit_code == 2
  })
}

test "conditions that no row could meet need nothing from the master" with scenarios {
  with_replica(() => {
    expect output_of("query phone id=1 id=2") == header
    expect output_of("plan phone id=1 id=2") == "local: nothing\nremaining: nothing\n"
  })
}

test "a piece with a stray carriage return can be pasted to cancel it" with scenarios {
  with_replica(() => {
    notice = run_command("query phone 'village=Dolo\r'").stderr
    expect output_of("cancel phone {notice.lines()[1]}") == "to fetch: nothing\n"
  })
}

test "a region that's known to be empty isn't fetched again until it expires" with scenarios {
  with_replica(() => {
    ask("village=Ngabu")
    expect output_of("fetch phone office") == "fetched 0 rows:\n  village=Ngabu\n"
    new_row = "5,Ngabu,Malda,2026-04-01\n"
    _ = output_of("put office -", header + new_row)

    _ = tasks.sleep(335h + 59m)
    expect output_of("query phone village=Ngabu") == header
    expect output_of("fetch phone office") == "nothing to fetch\n"

    _ = tasks.sleep(1m)
    hold("village=Ngabu")
    expect output_of("query phone village=Ngabu") == header + new_row
  })
}

test "an expired download gives no rows, and `expire` frees its space" with scenarios {
  with_replica(() => {
    hold("village=Dolo")
    _ = tasks.sleep(200h)
    hold("village=Bangula")
    _ = tasks.sleep(200h)
    expect run_command("query phone village=Dolo,Bangula").stdout == header + row_3
    expect output_of("downloads phone").contains(", expired:\n  village=Dolo\n")
    expect read_file_bytes("phone/rows-1") is not none
    expect output_of("expire phone") == "removed 1 download\n"
    expect read_file_bytes("phone/rows-1") is none
    expect output_of("status phone") == "held:\n  village=Bangula\nto fetch:\n  village=Dolo\n"
  })
}
