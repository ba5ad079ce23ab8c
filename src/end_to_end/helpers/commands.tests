// Runs commands on the replica "phone" and the master "office", and checks how they end.
import server/scenarios { CommandResult, run_command }
import ./disk { files_in }

// Runs a command that has to succeed, and returns its output.
pub fn output_of(command: Str, input: Str = "") -> Text {
  ended = run_command(command, input: input)
  expect (ended.exit_code, ended.stderr) == (0, "")
  ended.stdout
}

// Asks for something that isn't all held, which queues the rest.
pub fn ask(request: Str) { expect run_command("query phone {request}").exit_code == 3 }

pub fn hold(request: Str) {
  ask(request)
  _ = output_of("fetch phone office")
}

pub fn start_following(request: Str) { _ = output_of("follow phone {request}") }

pub fn sync(request: Str = "") -> Text { output_of("sync phone office {request}") }

pub fn fetch_at_most(max_rows: Int, more: Str = "") -> Text {
  output_of("fetch phone office --max-rows {max_rows} {more}")
}

pub fn clock_option(trust_clock: Bool) -> Str {
  if trust_clock { "--trust-clock" } else { "" }
}

pub fn refusal(exit_code: u8, message: Str) -> CommandResult {
  CommandResult { exit_code, stderr: "remainder: {message}\n" }
}

pub fn expect_refused(command: Str, reason: Str) {
  before = files_in("phone")
  expect run_command(command) == refusal(1, reason)
  expect files_in("phone") == before
}

pub const clock_behind = "the clock is far behind the replica: set it, or add --trust-clock"
pub const older_copy = "this copy of the master is older than what the replica holds"

// Typical commands, for tests that try each one on a full disk, or beside another.
pub table SampleCommand | arguments: Str {
  put                   | "put office move.csv"
  delete                | "delete office village=Bangula"
  select                | "select office"
  fetch                 | "fetch phone office"
  fetch_some            | "fetch phone office --max-rows 1"
  query                 | "query phone pump=Afridev"
  cancel                | "cancel phone village=Bangula"
  expire                | "expire phone"
  follow                | "follow phone village=Dolo,Tengani"
  unfollow              | "unfollow phone pump=Malda"
  sync                  | "sync phone office"
}
