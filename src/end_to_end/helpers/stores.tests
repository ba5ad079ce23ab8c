// The rows and the stores that tests in more than one file start from.
import tasks
import server/scenarios { write_file }
import ../../main { with_machine }
import ../../segments { RowLimit }
import ./commands { ask, hold, output_of, start_following }

pub const header = "id,village,pump,date\n"
pub const row_1 = "1,Dolo,Afridev,2026-01-05\n"
pub const row_2 = "2,Dolo,Malda,2026-02-10\n"
pub const row_3 = "3,Bangula,Afridev,2026-01-20\n"
pub const row_4 = "4,Nchalo Boma,Climax,2026-03-01\n"
pub const moved_row_1 = "1,Bangula,Afridev,2026-01-05\n"

pub fn rows_in_ngabu(count: Size) -> Text {
  header + List.filled_by(count, i => "{i + 5},Ngabu,Malda,2026-04-01\n").join("")
}

// The master "office" has rows 1 to 4, and putting move.csv would move row 1 to Bangula.
pub fn with_master(limit: RowLimit = segments.rows_per_segment, scene: fn()) {
  with_machine(limit, () => {
    write_file("move.csv", header + moved_row_1)
    _ = output_of("create office id:number village:text pump:text date:date")
    _ = output_of("put office -", header + row_4 + row_3 + row_2 + row_1)
    scene()
  })
}

// It also has the replica "phone", which holds nothing yet.
pub fn with_replica(limit: RowLimit = segments.rows_per_segment, scene: fn()) {
  with_master(limit, () => {
    _ = output_of("clone office phone")
    scene()
  })
}

// The next fetch has to drop an expired download, store a new one, and rewrite a third, which has a
// row that moved.
pub fn with_busy_replica(limit: RowLimit = segments.rows_per_segment, scene: fn()) {
  with_replica(limit, () => {
    hold("village='Nchalo Boma'")
    _ = tasks.sleep(200h)
    hold("village=Dolo")
    _ = tasks.sleep(200h)
    _ = output_of("put office move.csv")
    ask("village=Bangula,Ngabu")
    scene()
  })
}

// These commands show what that fetch changes.
pub const replica_state: List<Text> = [
  "status phone",
  "query phone village=Dolo",
  "query phone village=Bangula,Ngabu",
]

// The next sync has to drop an expired download, replace all of one and part of another, take a row
// that moved out of a fourth, and fetch what's queued.
pub fn with_busy_sync(limit: RowLimit = segments.rows_per_segment, scene: fn()) {
  with_replica(limit, () => {
    _ = output_of("put office -", rows_in_ngabu(2))
    hold("village=Tengani")
    _ = tasks.sleep(200h)
    for village in ["Dolo", "Bangula", "Ngabu"] { hold("village={village}") }
    _ = tasks.sleep(200h)
    start_following("village=Bangula")
    start_following("village=Ngabu id=5")
    _ = output_of("put office move.csv")
    _ = output_of("delete office id=5")
    ask("village='Nchalo Boma'")
    scene()
  })
}

// These commands show what that sync changes.
pub const sync_state: List<Text> = ["status phone", "query phone village=Dolo,Bangula,Ngabu"]
