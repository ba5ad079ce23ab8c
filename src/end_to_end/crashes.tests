// A kill, a power cut or a failing disk leaves the old state or the new.
import server/scenarios { check_all_or_nothing, main_host }
import ../segments { RowLimit }
import ./helpers/commands { ask, hold, output_of, start_following }
import ./helpers/disk { Damage, damage }
import ./helpers/stores {
  replica_state, sync_state, with_busy_replica, with_busy_sync, with_master, with_replica,
}

test "whatever fails, the master has the old rows or the new" with scenarios {
  command = each("put office move.csv", "delete office id=2")
  with_master(() => check_all_or_nothing(command, reads: ["select office"]))
}

test "whatever fails, a new replica is there whole or not at all" with scenarios {
  with_master(() => check_all_or_nothing("clone office phone", reads: ["status phone"]))
}

// ## The queue, and what's followed
test "whatever fails, a query leaves the old queue or the new" with scenarios {
  with_busy_replica(() => check_all_or_nothing("query phone pump=Malda", reads: ["status phone"]))
}

test "what a query says that it queued survives a power cut" with scenarios {
  with_replica(() => {
    ask("village=Dolo")
    main_host().edit_disk(disk => disk.restart(each(0..10)))
    expect output_of("status phone") == "held: nothing\nto fetch:\n  village=Dolo\n"
  })
}

test "whatever fails, the queue and the downloads are the old ones or the new" with scenarios {
  command = each("cancel phone village=Ngabu", "expire phone")
  with_busy_replica(() => check_all_or_nothing(command, reads: ["status phone", "downloads phone"]))
}

test "whatever fails, what's followed is the old list or the new" with scenarios {
  command = each("follow phone village=Tengani", "unfollow phone pump=Malda")
  with_busy_replica(() => {
    start_following("village=Dolo")
    check_all_or_nothing(command, reads: ["status phone", "downloads phone"])
  })
}

// ## Fetching
test "whatever fails, a region is held with all its rows, or is still queued" with scenarios {
  set_time_limit(120s)
  limit: RowLimit = each(1, segments.rows_per_segment)
  with_busy_replica(limit, () => check_all_or_nothing("fetch phone office", reads: replica_state))
}

test "whatever fails, a fetch that mends a download leaves it queued or whole" with scenarios {
  set_time_limit(120s)
  with_replica(1, () => {
    hold("village=Dolo")
    damage("phone/rows-2", each(Damage.flipped_bit, :missing))
    check_all_or_nothing("fetch phone office", reads: ["status phone", "query phone village=Dolo"])
  })
}

test "whatever fails, a fetch holds all of its first rows or none" with scenarios {
  set_time_limit(120s)
  with_busy_replica(
    () => check_all_or_nothing("fetch phone office --max-rows 1", reads: replica_state)
  )
}

// ## Syncing
test "whatever fails, a sync leaves all that was held, or all of its result" with scenarios {
  set_time_limit(120s)
  limit: RowLimit = each(1, segments.rows_per_segment)
  with_busy_sync(limit, () => check_all_or_nothing("sync phone office", reads: sync_state))
}

// Errors can make a download outside its conditions unreadable, which has another result. The next
// test has errors, and so does one of a sync in bad_files.tests.
test "wherever a sync with conditions is cut off, it's all done or not at all" with scenarios {
  set_time_limit(120s)
  limit: RowLimit = each(1, segments.rows_per_segment)
  with_busy_sync(limit, () => {
    check_all_or_nothing("sync phone office village=Ngabu", reads: sync_state, except: [:error])
  })
}

test "whatever fails, a sync that downloads no rows removes all that are gone, or none"
    with scenarios {
  set_time_limit(120s)
  with_replica(1, () => {
    hold("village=Dolo")
    start_following("village=Dolo,Bangula")
    _ = output_of("delete office village=Dolo")
    check_all_or_nothing("sync phone office village=Dolo", reads: [
      "status phone",
      "query phone village=Dolo",
    ])
  })
}
