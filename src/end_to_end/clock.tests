// Commands under a clock that is wrong.
import tasks
import server/scenarios { CommandResult, move_clock, run_command }
import ../main { with_machine }
import ./helpers/commands {
  ask, clock_behind, clock_option, expect_refused, hold, output_of, refusal, start_following, sync,
}
import ./helpers/stores { header, row_1, row_2, with_replica }

// ## Commands that only read the clock
test "a wrong clock in the field loses nothing once it's put right" with scenarios {
  with_replica(() => {
    hold("village=Dolo")
    ask("village=Bangula")
    before = output_of("downloads phone")
    error = each(-500_000h, -337h, -335h, -1h, 335h, 337h, 500_000h)
    move_clock(error)
    command =
      each("query phone village=Dolo,Bangula", "plan phone", "status phone", "downloads phone")
    expect run_command(command).exit_code == if command.starts_with("query") { 3 } else { 0 }
    _ = output_of("cancel phone village=Ngabu")

    move_clock(-error)
    expect output_of("downloads phone") == before
    expect output_of("query phone village=Dolo") == header + row_1 + row_2
    expect output_of("status phone") == "held:\n  village=Dolo\nto fetch:\n  village=Bangula\n"
  })
}

test "a download is trusted until the clock is a whole lifetime behind it" with scenarios {
  with_replica(() => {
    expect output_of("downloads phone") == "no downloads\n"
    hold("village=Dolo")
    heading = "2 rows fetched 2027-03-01T09:00Z"
    move_clock(-335h - 59m)
    expect output_of("query phone village=Dolo") == header + row_1 + row_2
    expect output_of("downloads phone") == "{heading}, expires 2027-03-15T09:00Z:\n  village=Dolo\n"

    move_clock(-2m)
    answer = run_command("query phone village=Dolo")
    expect (answer.exit_code, answer.stdout) == (3, header)
    expect output_of("downloads phone")
      == "{heading}, not trusted, as the clock is far behind that:\n  village=Dolo\n"
  })
}

// ## Refusing a clock that's far behind
test "after the clock is reset to 1970, `fetch` and `expire` delete nothing" with scenarios {
  with_replica(() => {
    hold("village=Dolo")
    error = Moment.epoch() - Clock.now()
    move_clock(error)
    ended = run_command(each("fetch phone office", "expire phone"))
    move_clock(-error)
    expect output_of("status phone") == "held:\n  village=Dolo\nto fetch: nothing\n"
    expect ended == refusal(1, clock_behind)
  })
}

test "after the clock is reset to 1970, a new replica's fetch loses nothing" with scenarios {
  with_replica(() => {
    ask("village=Dolo")
    error = Moment.epoch() - Clock.now()
    move_clock(error)
    ended = run_command(each("fetch phone office", "sync phone office"))
    move_clock(-error)
    expect output_of("status phone") == "held: nothing\nto fetch:\n  village=Dolo\n"
    expect ended == refusal(1, clock_behind)
  })
}

test "the clock is checked against a download that's gone, until it's trusted" with scenarios {
  commands = ["fetch phone office", "sync phone office", "expire phone"]
  with_replica(() => {
    _ = tasks.sleep(1000h)
    hold("village=Dolo")
    _ = tasks.sleep(400h)
    expect output_of("expire phone") == "removed 1 download\n"
    move_clock(-400h - 335h - 59m)
    for command in commands { _ = output_of("{command} {clock_option(each(false, true))}") }

    move_clock(-2m)
    for command in commands { expect_refused(command, clock_behind) }
    _ = output_of("{commands[each(0..3)]} --trust-clock")
    for command in commands { _ = output_of(command) }

    move_clock(-337h)
    for command in commands { expect_refused(command, clock_behind) }
  })
}

test "the time of cloning only counts until the first download" with scenarios {
  with_replica(() => {
    move_clock(-200h)
    hold("village=Dolo")
    move_clock(-200h)
    hold("village=Bangula")
  })
}

// ## Trusting it
test "`--trust-clock` is the way out after a fetch under a fast clock" with scenarios {
  (command, output) =
    each(("fetch phone office", "nothing to fetch\n"), ("expire phone", "removed 1 download\n"))
  with_replica(() => {
    move_clock(337h)
    hold("village=Dolo")
    move_clock(-200h)
    hold("village=Bangula")
    move_clock(-137h)
    expect_refused(command, clock_behind)
    expect output_of("{command} --trust-clock") == output
    _ = output_of(command)
    expect output_of("status phone") == "held:\n  village=Bangula\nto fetch: nothing\n"
  })
}

test "a sync that trusts the clock remembers the date of a held download that it renews"
    with scenarios {
  with_replica(() => {
    start_following("village=Dolo")
    _ = sync()
    move_clock(200h)
    hold("village=Bangula")
    move_clock(-400h)
    _ = sync("--trust-clock")
    move_clock(-200h)
    expect_refused("expire phone", clock_behind)
  })
}

test "a fetch with conditions, and `expire`, take `--trust-clock` when it's right" with scenarios {
  with_machine(() => {
    expect output_of("create office id:number village:text") == ""
    expect output_of("put office -", "id,village\n1,Dolo\n2,Dolo\n3,Bangula\n")
      == "added 3 rows, replaced 0\n"
    expect output_of("clone office phone") == ""
    expect run_command("query phone village=Dolo,Bangula") == CommandResult {
      exit_code: 3,
      stdout: "id,village\n",
      stderr: "incomplete, and queued:\n  village=Bangula,Dolo\n",
    }

    expect output_of("fetch phone office village=Dolo --trust-clock")
      == "fetched 2 rows:\n  village=Dolo\n"
    expect output_of("delete office id=1..3") == "deleted 3 rows\n"
    expect output_of("fetch phone office") == "fetched 0 rows:\n  village=Bangula\n"
    expect output_of("expire phone --trust-clock") == "removed 0 downloads\n"
  })
}

test "a fetch under a wrong clock leaves no second copy of a row" with scenarios {
  with_replica(() => {
    hold("village=Dolo")
    error = each(-337h, 337h)
    move_clock(error)
    ask("village=Dolo")
    _ = output_of("fetch phone office {clock_option(trust_clock: error < 0s)}")

    // Halfway between the two fetches, the clock could trust them both.
    move_clock(-error / 2)
    expect output_of("query phone village=Dolo") == header + row_1 + row_2
    expect output_of("downloads phone").count("village=Dolo") == 1
  })
}
