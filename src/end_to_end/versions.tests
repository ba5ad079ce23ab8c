// Stores that other versions wrote.
import crc
import server/scenarios { move_clock, read_file_bytes, run_command, write_file }
import ../main { with_machine }
import ./helpers/commands {
  clock_behind, expect_refused, hold, older_copy, output_of, refusal, start_following,
}
import ./helpers/disk { copy_store }
import ./helpers/stores { header, moved_row_1, row_1, row_3, with_replica }

// The last version that didn't count changes wrote office, which has rows 1 and 3, and phone, which
// holds Dolo until 2037. The last one with no ranges of texts wrote depot and tablet.
const old_stores = embed "../old_stores/"

fn with_old_stores(scene: fn()) {
  with_machine(() => {
    for (path, contents) in old_stores { write_file(path, contents) }
    scene()
  })
}

test "stores from before changes were counted open, and refuse no copy at first" with scenarios {
  with_old_stores(() => {
    copy_store("office", "stick")
    expect output_of("put office -", header + moved_row_1) == "added 0 rows, replaced 1\n"
    expect output_of("fetch phone stick") == "nothing to fetch\n"
    expect output_of("query phone village=Dolo") == header + row_1

    hold("village=Bangula")
    expect output_of("query phone village=Dolo,Bangula") == header + moved_row_1 + row_3
    expect_refused("fetch phone stick", older_copy)
  })
}

test "stores from before texts had ranges open, with their lists" with scenarios {
  with_old_stores(() => {
    rest = "  code!=A1,A2 cost=1..9,40\n"
    expect output_of("status tablet") == "held:\n  code=A1,A2 cost=1..9,40\nto fetch:\n{rest}"
    expect output_of("fetch tablet depot") == "fetched 1 row:\n{rest}"
    expect output_of("query tablet cost=1..9,40") == "code,cost\nA1,5\nA2,40\nB1,7\n"
  })
}

test "a replica from an earlier version goes by the downloads that it had" with scenarios {
  with_old_stores(() => {
    move_clock(100_000h)
    expect output_of("expire phone") == "removed 1 download\n"
    move_clock(-200_000h)
    expect_refused("fetch phone office", clock_behind)
    move_clock(100_000h)
    expect output_of("fetch phone office") == "nothing to fetch\n"
  })
}

test "a replica from an earlier version follows nothing, until it's told to" with scenarios {
  with_old_stores(() => {
    expect output_of("status phone") == "held:\n  village=Dolo\nto fetch: nothing\n"
    start_following("village=Dolo,Bangula")
    expect output_of("fetch phone office") == "fetched 1 row:\n  village=Bangula\n"
  })
}

test "a catalog from another version is refused, and its files are left" with scenarios {
  with_replica(() => {
    hold("village=Dolo")
    write_file("phone/replica", concat([crc.crc32c(0, "newer").le_bytes(), "newer"]))
    expect run_command("expire phone") == refusal(1, "phone/replica wasn't written by this version")
    expect read_file_bytes("phone/rows-1") is not none
  })
}
