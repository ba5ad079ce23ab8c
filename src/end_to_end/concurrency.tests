// Commands that run at the same time.
import server/scenarios { check_concurrent }
import ./helpers/commands { SampleCommand }
import ./helpers/stores { sync_state, with_busy_replica, with_busy_sync }

test "two commands at once act as if one ran after the other" (
  first: SampleCommand,
  second: SampleCommand,
) with scenarios {
  set_time_limit(120s)
  reads: List<Text> = ["select office", "status phone"]
  with_busy_replica(() => check_concurrent(first.arguments, second.arguments, reads))
}

test "a sync and another command at once act as if one ran after the other" (other: SampleCommand)
    with scenarios {
  set_time_limit(120s)
  with_busy_sync(() => check_concurrent("sync phone office", other.arguments, sync_state))
}
