// Following a region, and unfollowing it.
import tasks
import server/scenarios { remove_file, run_command }
import ./helpers/commands { ask, output_of, start_following }
import ./helpers/stores { with_replica }

test "`follow` and `unfollow` print all that's followed, with no master in reach" with scenarios {
  with_replica(() => {
    remove_file("office/master")
    expect output_of("unfollow phone village=Dolo") == "followed: nothing\n"
    expect output_of("follow phone id=1 id=2") == "followed: nothing\n"
    expect output_of("follow phone village=Dolo") == "followed:\n  village=Dolo\n"
    expect output_of("follow phone village=Bangula") == "followed:\n  village=Bangula,Dolo\n"
    expect output_of("follow phone village=Dolo id=1") == "followed:\n  village=Bangula,Dolo\n"
    expect run_command("{each("follow", "unfollow")} phone town=Dolo").exit_code == 2

    left = "  village=Bangula,Dolo pump!=Malda\n"
    expect output_of("unfollow phone pump=Malda") == "followed:\n{left}"
    expect output_of("status phone") == "held: nothing\nto fetch:\n{left}followed:\n{left}"
    expect output_of("follow phone") == "followed:\n  (the whole table)\n"
    expect output_of("unfollow phone") == "followed: nothing\n"
    expect output_of("status phone") == "held: nothing\nto fetch: nothing\n"
  })
}

test "what's followed is to fetch whenever it isn't held, even after a cancel" with scenarios {
  with_replica(() => {
    start_following("village=Dolo")
    for _ in 0..2 {
      expect output_of("cancel phone") == "to fetch:\n  village=Dolo\n"
      expect output_of("fetch phone office") == "fetched 2 rows:\n  village=Dolo\n"
      expect output_of("fetch phone office") == "nothing to fetch\n"
      expect output_of("cancel phone") == "to fetch: nothing\n"
      _ = tasks.sleep(336h)
    }
  })
}

test "`unfollow` leaves what's held, and what a query has queued" with scenarios {
  with_replica(() => {
    start_following("village=Dolo,Bangula,Ngabu")
    _ = output_of("fetch phone office village=Dolo")
    ask("village=Bangula")
    _ = output_of("unfollow phone")
    expect output_of("status phone") == "held:\n  village=Dolo\nto fetch:\n  village=Bangula\n"
  })
}
