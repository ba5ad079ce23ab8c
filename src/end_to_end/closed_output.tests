// A reader that stops early, as `head` does.
import server/scenarios { run_command, start_command }
import ./helpers/commands { hold }
import ./helpers/disk { damage, set_free_bytes }
import ./helpers/stores { with_busy_replica, with_master, with_replica }

test "a reader that goes away ends the tool with 141" with scenarios {
  with_master(() => {
    process = start_command("select office")
    process.close_output()
    expect process.wait_for_exit(1m) == 141
  })
}

test "a query says that it's incomplete even if its reader goes away" with scenarios {
  with_replica(() => {
    hold("village=Dolo")
    process = start_command("query phone")
    process.close_output()
    expect process.wait_for_exit(1m) == 141
    expect process.stderr() == "incomplete, and queued:\n  village!=Dolo\n"
  })
}

test "no warning is lost when a reader goes away" with scenarios {
  with_busy_replica(() => {
    if each(false, true) { damage("phone/rows-2") }
    if each(false, true) { set_free_bytes(0) }
    command = each("query phone", "query phone village=Dolo", "plan phone", "status phone")
    _ = run_command(command)  // After this, each run says the same.
    process = start_command(command)
    process.close_output()
    expect process.wait_for_exit(1m) == 141
    expect process.stderr() == run_command(command).stderr
  })
}
