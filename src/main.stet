// The command line. Each command lets go of its stores before it prints, so that a slow reader of
// its output doesn't hold up other commands.
import cli
import io
import system
import ./bad_files
import ./catalog
import ./conditions
import ./coverage
import ./master
import ./portion { MaxRows }
import ./printout { Printout }
import ./replica
import ./report
import ./row_csv
import ./schema
import ./segments { RowLimit }

// The only way for a region to become held is a fetch, which has its own claim about that.
claim never uses coverage.Coverage.record except [replica.Replica.fetch]

// What the check of the files puts in a download's place is proved to be part of it.
claim never uses coverage.Coverage.replace_downloads except [bad_files.check]

// A wrong clock in the field loses nothing, since no other command deletes by it.
claim never uses coverage.Coverage.expire except [replica.Replica.fetch, replica.Replica.expire]

// Only these change a store, and each has claims about what it keeps.
claim never uses catalog.commit except [
  master.Master.put,
  master.Master.delete,
  replica.Replica.query,
  replica.Replica.fetch,
  replica.Replica.cancel,
  replica.Replica.follow,
  replica.Replica.unfollow,
  replica.Replica.expire,
]

claim never uses catalog.make_room except [replica.Replica.expire]

// Keeps part of a table for use offline, and fetches only what's missing.
//
// Conditions look like village=Dolo,Bangula or pump!=Afridev or date=2026-01-01..2026-03-31.
type Command =
  | create(master: cli.File, columns: SomeWords)  // make a master, from NAME:text|number|date
  | put(master: cli.File, csv: cli.FileOrDash)  // add or replace rows in a master
  | delete(master: cli.File, conditions: SomeWords)  // delete rows from a master
  | select(master: cli.File, conditions: List<Text>)  // print rows straight from a master
  | clone(master: cli.File, replica: cli.File, Clone)  // make a replica that holds nothing yet
  | plan(replica: cli.File, conditions: List<Text>)  // show a request's local and remaining pieces
  | query(replica: cli.File, conditions: List<Text>)  // print the local rows, and queue the rest
  // download what's missing
  | fetch(replica: cli.File, master: cli.File, conditions: List<Text>, Fetch)
  | follow(replica: cli.File, conditions: List<Text>)    // always fetch a region if it isn't held
  | unfollow(replica: cli.File, conditions: List<Text>)  // stop following a region
  // fetch, and renew what's followed
  | sync(replica: cli.File, master: cli.File, conditions: List<Text>, Trust)
  | status(replica: cli.File)                          // show what's held and what's left to fetch
  | downloads(replica: cli.File)                       // list each download, and when it expires
  | cancel(replica: cli.File, conditions: List<Text>)  // take a region off the queue
  | expire(replica: cli.File, Trust)                   // free the space of expired downloads

data Clone {
  keep: Lifetime = 336h,  // how long each download is trusted
}

data Trust {
  trust_clock: Bool,  // believe the clock, and delete any download that's dated far ahead of it
}

data Fetch {
  max_rows: MaxRows?,  // take only the first N rows by key, and leave the rest for later
  trust_clock: Bool,   // believe the clock, and delete any download that's dated far ahead of it
}

Command is cli.Cli
Fetch is cli.Cli { max_rows as "--max-rows N" }

type Lifetime = Duration where it > 0s, "has to be more than 0"
type SomeWords = List<Text> where it.size > 0

// What a command prints on standard output and standard error, and its exit code.
data Reply { output: Printout = [], notice: Printout = [], exit_code: u8 = 0 }

const exit_failed: u8 = 1
const exit_mistake: u8 = 2
const exit_incomplete: u8 = 3
const exit_closed_pipe: u8 = 141

fn run(command: Command, limit: RowLimit) -> Reply {
  match command {
    :create(folder, columns) => {
      master.create(folder.path(), schema.parse(columns))
      Reply {}
    }
    :put(folder, file) => put(folder.path(), file.path(), limit)
    :delete(folder, words) => delete(folder.path(), words)
    :select(folder, words) => select(folder.path(), words)
    :clone(source, folder, options) => clone(source.path(), folder.path(), options.keep)
    :plan(folder, words) => plan(folder.path(), words)
    :query(folder, words) => query(folder.path(), words)
    :fetch(folder, source, words, options) => FetchOrSync {
      mode: :fetch(options.max_rows),
      folder: folder.path(),
      master_folder: source.path(),
      words,
      trust_clock: options.trust_clock,
    }.run(limit)
    :follow(folder, words) => follow(folder.path(), words)
    :unfollow(folder, words) => unfollow(folder.path(), words)
    :sync(folder, source, words, options) => FetchOrSync {
      mode: :sync,
      folder: folder.path(),
      master_folder: source.path(),
      words,
      trust_clock: options.trust_clock,
    }.run(limit)
    :status(folder) => status(folder.path())
    :downloads(folder) => downloads(folder.path())
    :cancel(folder, words) => cancel(folder.path(), words)
    :expire(folder, options) => expire(folder.path(), options.trust_clock)
  }
}

fn put(folder: Path, file: Path?, limit: RowLimit) -> Reply {
  // The input is read before the lock is taken, since it may be piped from a `select`.
  input = io.reader_or_stdin(file)
  contents = input.read_all()
  master.change(folder, (edit source) => {
    rows = row_csv.read(source.layout(), contents)
    count = rows.size
    replaced = source.put(rows, limit)
    Reply { output: printout.of("added {report.rows(count - replaced)}, replaced {replaced}\n") }
  })
}

fn delete(folder: Path, words: [Text]) -> Reply {
  master.change(folder, (edit source) => {
    count = source.delete(conditions.parse(source.layout(), words))
    Reply { output: printout.of("deleted {report.rows(count)}\n") }
  })
}

fn select(folder: Path, words: [Text]) -> Reply {
  source = master.open_to_read(folder)
  rows = source.select(conditions.parse(source.layout(), words))
  Reply { output: printout.of(row_csv.write(source.layout(), rows)) }
}

fn clone(master_folder: Path, folder: Path, lifetime: Duration) -> Reply {
  replica.create(folder, master.open_to_read(master_folder), lifetime)
  Reply {}
}

fn plan(folder: Path, words: [Text]) -> Reply {
  var store = replica.open(folder)
  parts = store.plan(conditions.parse(store.layout(), words))
  Reply { output: report.plan(store.layout(), parts) }
}

fn query(folder: Path, words: [Text]) -> Reply {
  var store = replica.open(folder)
  layout = store.layout()
  answer = store.query(conditions.parse(layout, words))
  output = printout.of(row_csv.write(layout, answer.rows))
  if answer.queue_failure is some(e) {
    notice = report.section(layout, "incomplete, and not queued", answer.remaining)
      + printout.of("remainder: {e.unquoted()}\n")
    return Reply { output, notice, exit_code: exit_failed }
  }

  if answer.remaining.is_empty() { return Reply { output } }
  notice = report.section(layout, "incomplete, and queued", answer.remaining)
  Reply { output, notice, exit_code: exit_incomplete }
}

data FetchOrSync {
  mode: replica.Mode,
  folder: Path,
  master_folder: Path,
  words: List<Text>,
  trust_clock: Bool,
}

// An attempt frees expired downloads as it commits, which is too late if it needed their space.
fn FetchOrSync.run(self, limit: RowLimit) -> Reply {
  @attempt(limit) catch io.Error(e) {
    if e.reason is not :full or remove_expired(@folder, @trust_clock) == 0 { fail e }
    @attempt(limit)
  }
}

fn FetchOrSync.attempt(self, limit: RowLimit) -> Reply {
  var store = replica.open(@folder)

  // Given one folder as both of its stores, it would wait for its own lock.
  if io.is_same_file(@folder, @master_folder) {
    fail catalog.Problem.not_a_store("{@master_folder}", :master)
  }

  part = conditions.parse(store.layout(), @words)
  fetched = store.fetch(@mode, master.open_to_read(@master_folder), part, limit, @trust_clock)
    else return Reply { output: printout.of("nothing to fetch\n") }
  Reply { output: report.fetched(store.layout(), fetched) }
}

fn follow(folder: Path, words: [Text]) -> Reply {
  var store = replica.open(folder)
  followed = store.follow(conditions.parse(store.layout(), words))
  Reply { output: report.followed(store.layout(), followed) }
}

fn unfollow(folder: Path, words: [Text]) -> Reply {
  var store = replica.open(folder)
  followed = store.unfollow(conditions.parse(store.layout(), words))
  Reply { output: report.followed(store.layout(), followed) }
}

fn status(folder: Path) -> Reply {
  var store = replica.open(folder)
  state = store.checked_coverage()
  Reply { output: report.status(store.layout(), state, store.now) }
}

fn downloads(folder: Path) -> Reply {
  var store = replica.open(folder)
  listed = store.downloads()
  Reply { output: report.downloads(store.layout(), listed, store.now) }
}

fn cancel(folder: Path, words: [Text]) -> Reply {
  var store = replica.open(folder)
  left = store.cancel(conditions.parse(store.layout(), words))
  Reply { output: report.section(store.layout(), "to fetch", left) }
}

fn expire(folder: Path, trust_clock: Bool) -> Reply {
  count = remove_expired(folder, trust_clock)
  Reply { output: printout.of("removed {count.with_noun("download", "downloads")}\n") }
}

fn remove_expired(folder: Path, trust_clock: Bool) -> Int {
  var store = replica.open(folder)
  store.expire(trust_clock)
}

fn describe(problem: catalog.Problem) -> Text {
  match problem {
    :not_a_store(folder, role) => "there's no {role.name} at {folder}"
    :not_empty(folder) => "{folder} isn't empty"
    :damaged(path) => "{path} is damaged"
    :unknown_format(path) => "{path} wasn't written by this version"
  }
}

fn complain(exit_code: u8, message: Str) -> u8 {
  io.report(exit_code, "remainder: {system.unquoted_line(message)}")
}

fn main() -> u8 { run_command_line(segments.rows_per_segment) }

fn run_command_line(limit: RowLimit) -> u8 {
  command = cli.read<Command>("remainder") catch e { return cli.report(e) }
  reply = run(command, limit) catch failure {
    return match failure {
      schema.Mistake(e) => complain(exit_mistake, e.message)
      row_csv.BadRow(e) => complain(exit_failed, "line {e.line}: {e.message}")
      catalog.Problem(problem) => complain(exit_failed, describe(problem))
      segments.Damaged(e) => complain(exit_failed, "{e.path} is missing or damaged")
      replica.Refusal(refusal) => complain(exit_failed, refusal.message)
      io.Error(e) => complain(exit_failed, e.unquoted())
    }
  }

  var exit_code = reply.exit_code
  printout.in_batches(reply.output, lines => io.write_stdout(lines)) catch e {
    exit_code = if e.reason is :closed {
      exit_closed_pipe
    } else {
      complain(exit_failed, "the output is incomplete: {e.unquoted()}")
    }
  }

  // Someone who only reads the first rows, as with `head`, needs the notice too.
  printout.in_batches(reply.notice, lines => io.print_error(lines.trim_suffix("\n")))
  exit_code
}
