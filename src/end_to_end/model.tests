// Compares random runs of commands with a slow model. The model knows nothing of regions: it keeps
// a note for each row that the table could have.
import bytes { Bytes }
import io
import tasks
import server/scenarios {
  CommandResult, main_host, move_clock, read_file_bytes, remove_file, run_command,
}
import ../main { with_machine }
import ../region
import ../report
import ../segments
import ./helpers/cells {
  Cell, Condition, Limit, Request, Small, all_cells, cells_in, cells_under, csv_of, words_of,
}
import ./helpers/commands { clock_behind, clock_option, expect_refused, older_copy, output_of }
import ./helpers/disk { Damage, copy_store, damage }

// ## The runs
test "any run of commands matches the model" (limit: Limit, first_rows: FirstRows, steps: Steps)
    with scenarios {
  set_time_limit(120s)
  expect_model_matches(limit, first_rows, steps)
}

type ClockCommand = fetch | sync | expire

test "a run whose clock moves before each command matches the model" (
  first_rows: FirstRows,
  moves: [(Days, ClockCommand, Request, Bool); 16],
) with scenarios {
  set_time_limit(120s)
  var steps: List<Step> = [:follow([:since(2)])]
  for (days, command, request, trust_clock) in moves {
    steps.push(:move_clock(days))
    steps.push(match command {
      :fetch => :query_and_fetch(request, trust_clock)
      :sync => :sync(:office, request, trust_clock)
      :expire => :expire(trust_clock)
    })
  }

  expect_model_matches(:usual, first_rows, steps)
}

test "a run that keeps harming the files of wide downloads matches the model" (
  limit: Limit,
  first_rows: FirstRows,
  rounds: [(Request, [(Id, Damage, Request, Step); 3]); 4],
) with scenarios {
  set_time_limit(120s)
  var steps = List<Step>()
  for (held, harms) in rounds {
    steps.push(:query_and_fetch(held, trust_clock: true))
    for (id, how, request, step) in harms {
      steps.extend([:damage(id, how), :query(request), step])
    }
  }

  expect_model_matches(limit, first_rows, steps)
}

fn expect_model_matches(limit: Limit, first_rows: FirstRows, steps: [Step]) {
  with_machine(limit.rows, () => {
    _ = output_of("create office id:number village:text date:date")
    _ = output_of("clone office phone --keep 2d")
    copy_store("office", "stick")
    var model = Model {}
    model.put(List.filled_by(6, i => Cell {
      id: i + 1,
      village: first_rows[i].0,
      day: first_rows[i].1,
    }))

    for step in steps { model.take_step(step) }
    model.query([])
  })
}

// The village and the day of each row that the master starts with.
type FirstRows = [(Small, Small); 6]

// Generated lists are mostly too short to move a row between two fetches, so the length is fixed.
type Steps = [Step; 80]

type Step =
  | put(Id, Small, Small)
  | delete(Id)
  | query(Request)
  | fetch(Request, trust_clock: Bool)
  | query_and_fetch(Request, trust_clock: Bool)
  | fetch_some(Source, Request, max_rows: Small, trust_clock: Bool)
  | query_and_fetch_some(Request, max_rows: Small)
  | copy_to_stick
  | query_and_fetch_from_stick(Request, trust_clock: Bool)
  | cancel(Request)
  | follow(Request)
  | unfollow(Request)
  | sync(Source, Request, trust_clock: Bool)
  | put_and_sync(Id, Small, Small, Request)
  | expire(trust_clock: Bool)
  | wait_a_day
  | move_clock(Days)
  | damage(Id, Damage)
  | card_recovers

type Id = Int where 1 <= it <= 6

type Days = Int where -3 <= it <= 3

type Source = office | stick

fn Model.take_step(edit self, step: Step) {
  match step {
    :put(id, village, day) => @put([Cell { id, village, day }])
    :delete(id) => {
      _ = output_of("delete office id={id}")
      _ = @office.rows.swap_remove(id)
      @office.puts_and_deletes += 1
      @check_master()
    }
    :query(request) => @query(request)
    :fetch(request, trust_clock) => @fetch(:office, request, trust_clock)
    :query_and_fetch(request, trust_clock) => {
      @query(request)
      @fetch(:office, [], trust_clock)
    }
    :fetch_some(source, request, max_rows, trust_clock) =>
      @fetch(source, request, trust_clock, max_rows: max_rows)
    :query_and_fetch_some(request, max_rows) => {
      @query(request)
      @fetch(:office, [], trust_clock: true, max_rows: max_rows)
      @check_downloads()
    }
    :copy_to_stick => {
      copy_store("office", "stick")
      @stick = @office
    }
    :query_and_fetch_from_stick(request, trust_clock) => {
      @query(request)
      @fetch(:stick, [], trust_clock)
    }
    :cancel(request) => @cancel(request)
    :follow(request) => {
      @followed.extend(cells_in(request))
      @check_followed(@output_of("follow phone {words_of(request)}", reads_no_file))
    }
    :unfollow(request) => {
      for cell in cells_in(request) { @followed.swap_remove(cell) }
      @check_followed(@output_of("unfollow phone {words_of(request)}", reads_no_file))
    }
    :sync(source, request, trust_clock) => @sync(source, request, trust_clock)
    :put_and_sync(id, village, day, request) => {
      @put([Cell { id, village, day }])
      @sync(:office, request, trust_clock: true)
    }
    :expire(trust_clock) => @expire(trust_clock)
    :wait_a_day => {
      _ = tasks.sleep(24h)
      @today += 1
    }
    :move_clock(days) => {
      move_clock(24h * days)
      @today += days
    }
    :damage(id, how) => @damage(id, how)
    :card_recovers => @recover_card()
  }

  (state, seen) = (@output_of("status phone"), @as_seen([]))
  expect cells_under("held", state) == all_cells().filter(cell => seen.holds(cell))
  expect cells_under("to fetch", state) == seen.to_fetch([])
  @check_followed(state)
}

// ## What the model knows
type Model {
  office: ModelMaster = ModelMaster {},
  stick: ModelMaster = ModelMaster {},
  downloads: List<ModelDownload> = [],
  queued: Set<Cell> = Set(),
  followed: Set<Cell> = Set(),
  today: Int = 0,
  first_day: Int = 0,
  download_days: List<Int> = [],  // These include the days of downloads that have been removed.
  bad_spots: Set<Text> = Set(),   // These files can't be removed either, so some are litter.
}

data ModelMaster { rows: Map<Int, Cell> = Map(), puts_and_deletes: Int = 0 }

data ModelDownload {
  cells: List<Cell>,
  rows: List<Cell>,  // Those that a bad file's span has taken out of `cells` are still in files.
  day: Int,
  puts_and_deletes: Int,
  files: List<ModelFile> = [],
}

// `span` is the cells within the bounds of the file's rows. A request for one of them reads it.
data ModelFile { name: Text, rows: List<Cell>, span: List<Cell>, fault: segments.Fault? = none }

fn ModelDownload.held_rows(self) -> List<Cell> { @rows.filter(row => @cells.has(row)) }

// It lasts two days. Commands take a few milliseconds, so a clock that's set back by two days is
// just short of a whole lifetime behind.
fn ModelDownload.is_fresh(self, today: Int) -> Bool { -2 <= today - @day < 2 }

fn Model.holds(self, cell: Cell) -> Bool {
  @downloads.any(download => download.is_fresh(@today) and download.cells.has(cell))
}

fn Model.held_rows(self) -> List<Cell> {
  fresh = @as_seen([]).downloads.filter(download => download.is_fresh(@today))
  fresh.flat_map(download => download.held_rows())
}

fn Model.to_fetch(self, request: [Condition]) -> List<Cell> {
  cells_in(request).filter(cell => (@queued.has(cell) or @followed.has(cell)) and not @holds(cell))
}

fn Model.is_clock_behind(self) -> Bool { (@download_days.max() else @first_day) - @today > 2 }

// A command only gets this far under a clock that's behind if it was told to trust it.
fn Model.drop_expired(edit self) -> Int {
  (count_before, today) = (@downloads.size, @today)
  @downloads.retain(download => download.is_fresh(today))
  if @is_clock_behind() {
    (@first_day, @download_days) = (today, @downloads.map(download => download.day))
  }

  count_before - @downloads.size
}

// ## Commands
fn Model.put(edit self, cells: [Cell]) {
  replaced = cells.count(cell => @office.rows.has(cell.id))
  expect output_of("put office -", csv_of(cells))
    == "added {report.rows(cells.size - replaced)}, replaced {replaced}\n"
  for cell in cells { @office.rows[cell.id] = cell }
  @office.puts_and_deletes += 1
  @check_master()
}

fn Model.check_master(self) {
  expect output_of("select office") == csv_of(@office.rows.values().sorted_by(cell => cell.id))
}

fn Model.query(edit self, request: [Condition]) {
  (cells, seen) = (cells_in(request), @as_seen(request))
  local = cells.filter(cell => seen.holds(cell))
  remaining = cells.filter(cell => not seen.holds(cell))
  parts = @output_of("plan phone {words_of(request)}", request)
  expect cells_under("local", parts) == local
  expect cells_under("remaining", parts) == remaining

  answer = @run("query phone {words_of(request)}", request)
  rows = local.filter(cell => @downloads.any(download => download.held_rows().has(cell)))
  expect answer.stdout == csv_of(rows)
  expect answer.exit_code == if remaining.is_empty() { 0 } else { 3 }
  expect cells_under("incomplete", answer.stderr) == remaining
  if remaining.is_empty() { return }

  @give_up(request, unreadable_too: false)
  @queued.extend(remaining)
}

fn Model.fetch(
  edit self,
  source: Source,
  request: [Condition],
  trust_clock: Bool,
  is_sync: Bool = false,
  max_rows: Int? = none,
) {
  verb = if is_sync { "sync" } else { "fetch" }
  var command = "{verb} phone {source.name} {words_of(request)} {clock_option(trust_clock)}"
  if max_rows is some(most) { command += " --max-rows {most}" }
  if @is_clock_behind() and not trust_clock { return expect_refused(command, clock_behind) }
  offered = if source is :office { copy @office } else { copy @stick }
  puts_and_deletes = offered.puts_and_deletes
  if @downloads.any(held => held.is_fresh(@today) and puts_and_deletes < held.puts_and_deletes) {
    return expect_refused(command, older_copy)
  }

  missing = @as_seen([]).to_fetch(request)
  var cells =
    cells_in(request).filter(cell => missing.has(cell) or (is_sync and @followed.has(cell)))
  var rows = cells.filter(cell => offered.rows.get(cell.id) == cell), left_line = ""
  if max_rows is some(most) and rows.size > most {
    left_line = "{report.rows(rows.size - most)} left"
    rows.truncate(most)
    cells.retain(cell => cell.id <= rows[most - 1].id)
  }

  (is_download, held_before) = (not cells.is_empty(), @held_rows())
  output = @output_of(command, [], is_download)
  _ = @drop_expired()
  @give_up([], unreadable_too: is_download)
  expect cells_under("fetched", output) == cells
  if not is_download {
    expect output == "nothing to fetch\n"
    return
  }

  expect output.starts_with("fetched {report.rows(rows.size)}:")
  for edit older in @downloads {
    older.rows.retain(kept => rows.all(row => row.id != kept.id))
    if is_sync {
      older.cells.retain(cell => not cells.has(cell))
      older.rows.retain(row => not (cells.has(row) and @followed.has(row)))
    }
  }

  @downloads.retain(older => not older.cells.is_empty())
  for cell in cells { @queued.swap_remove(cell) }
  @downloads.push(ModelDownload { cells, rows, day: @today, puts_and_deletes })
  @download_days.push(@today)
  @find_files()
  last_lines = output.lines()[1..].filter(line => not line.starts_with("  ")).join("\n")
  expect last_lines == if is_sync { changes_line(held_before, @held_rows()) } else { left_line }
}

fn changes_line(before: [Cell], after: [Cell]) -> Text {
  new = after.count(row => before.all(other => other.id != row.id))
  changed = after.count(row => before.any(other => other.id == row.id and other != row))
  gone = before.count(row => after.all(other => other.id != row.id))
  "{new} new, {changed} changed, {gone} gone"
}

fn Model.sync(edit self, source: Source, request: [Condition], trust_clock: Bool) {
  @fetch(source, request, trust_clock, is_sync: true)
  @check_downloads()
}

fn Model.check_downloads(self) {
  var sections = List<Text>()
  for line in @output_of("downloads phone").trim_prefix("no downloads\n").lines() {
    if not line.starts_with("  ") { sections.push("") }
    sections[sections.size - 1] += "{line}\n"
  }

  listed = @as_seen([]).downloads
  expect sections.size == listed.size
  for at, download in listed {
    heading = "{report.rows(download.held_rows().size)} fetched"
    expect cells_under(heading, sections[at]) == download.cells
  }
}

fn Model.cancel(edit self, request: [Condition]) {
  output = @output_of("cancel phone {words_of(request)}")
  @give_up([], unreadable_too: false)
  for cell in cells_in(request) { @queued.swap_remove(cell) }
  expect cells_under("to fetch", output) == @as_seen([]).to_fetch([])
}

fn Model.check_followed(self, output: Str) {
  expect cells_under("followed", output) == all_cells().filter(cell => @followed.has(cell))
}

fn Model.expire(edit self, trust_clock: Bool) {
  command = "expire phone {clock_option(trust_clock)}"
  if @is_clock_behind() and not trust_clock { return expect_refused(command, clock_behind) }
  output = @output_of(command, reads_no_file)
  expect output.starts_with("removed {@drop_expired()} download")
}

// ## Warnings
// Runs a command that has to warn of each bad file that the request runs into, and of no others.
// Only one that downloads something may say that an unreadable file's download is lost.
fn Model.run(self, command: Str, checked: [Condition], is_download: Bool = false) -> CommandResult {
  ended = run_command(command)
  warnings = ended.stderr.lines().filter(line => line.starts_with("remainder: rows-"))
  var expected = List<Text>()
  for download in @downloads {
    for file in download.bad_files(checked, @today, unreadable_too: true) {
      is_unreadable = file.fault == :unreadable
      problem = if is_unreadable { "can't be read" } else { "is missing or damaged" }
      lost = download.cost_of(download.bad_files(checked, @today, unreadable_too: is_unreadable))
      extent = if lost == download.cells { "its download" } else { "part of its download" }
      outcome = if is_unreadable and not is_download {
        "isn't held for now"
      } else {
        "is no longer held"
      }

      expected.push("remainder: {file.name} {problem}, so {extent} {outcome}")
    }
  }

  expect warnings.sorted().join("\n") == expected.sorted().join("\n")
  others =
    ended.stderr.lines().filter(line => not warnings.has(line) and not @is_about_litter(line))
  CommandResult { ..ended, stderr: others.join("\n") }
}

fn Model.is_about_litter(self, line: Str) -> Bool {
  @bad_spots.any(
    name => line.starts_with("remainder: some unused files are left: \"phone/{name}\"")
  )
}

fn Model.output_of(
  self,
  command: Str,
  checked: [Condition] = [],
  is_download: Bool = false,
) -> Text {
  ended = @run(command, checked, is_download)
  expect (ended.exit_code, ended.stderr) == (0, "")
  ended.stdout
}

const reads_no_file: List<Condition> = [:since(2), :until(1)]

// ## Bad files
// Harms the sound file that has this row, or the next row that such a file has.
fn Model.damage(edit self, id: Id, how: Damage) {
  sound = @downloads.flat_map(download => download.files.filter(file => file.fault is none))
  row = sound.flat_map(file => copy file.rows).min_by(cell => (cell.id - id).floor_mod(6))
    else return
  for edit download in @downloads {
    edit file = download.files.first_where(each => each.rows.has(row)) else continue
    damage("phone/{file.name}", how)
    file.fault = if how is :unreadable { :unreadable } else { :damaged }
    if how is :unreadable { @bad_spots.add(file.name) }
  }
}

// Litter stays bad, so that it's never taken for a file that counts.
fn Model.recover_card(edit self) {
  for edit download in @downloads {
    for edit file in download.files {
      if file.fault != :unreadable { continue }
      remove_file("bad/phone/{file.name}")
      @bad_spots.swap_remove(file.name)
      file.fault = none
    }
  }
}

// The bad files that this request runs into.
fn ModelDownload.bad_files(
  self,
  request: [Condition],
  today: Int,
  unreadable_too: Bool,
) -> List<ModelFile> {
  @files.filter(file => {
    @is_fresh(today)
      and (file.fault == :damaged or (unreadable_too and file.fault == :unreadable))
      and file.span.any(cell => request.all(condition => condition.allows(cell)))
  })
}

// A bad file costs the cells in its span, unless the download has no other file.
fn ModelDownload.cost_of(self, bad: [ModelFile]) -> List<Cell> {
  @cells.filter(cell => bad.any(file => file.span.has(cell) or bad.size == @files.size))
}

// Queues again what's lost with the bad files that this request runs into.
fn Model.give_up(edit self, request: [Condition], unreadable_too: Bool) {
  for edit download in @downloads {
    bad = download.bad_files(request, @today, unreadable_too)
    lost = download.cost_of(bad)
    download.cells.retain(cell => not lost.has(cell))
    download.rows.retain(row => not bad.any(file => file.rows.has(row)))
    download.files.retain(file => not bad.has(file))
    @queued.extend(lost)
  }

  @downloads.retain(download => not download.cells.is_empty())
}

// How the replica looks to a command that checks the files for this request.
fn Model.as_seen(self, request: [Condition]) -> Model {
  var seen = copy self
  seen.give_up(request, unreadable_too: true)
  seen
}

data FileOfRows { rows: List<region.Row> }
FileOfRows is Bytes { is_saved = true }

// Sees how a fetch has divided the rows among files. Each row has to be in exactly one.
fn Model.find_files(edit self) {
  names = main_host().run_function(() => io.list_names("phone"))
  files = names.filter(name => name.starts_with("rows-") and not @bad_spots.has(name)).map(name => {
    contents = read_file_bytes("phone/{name}") else panic("{name} was just listed")
    file = bytes.try_decode<FileOfRows>(contents) else panic("{name} has no rows")
    rows = all_cells().filter(cell => file.rows.has(cell.row()))
    ModelFile { name, span: span_of(rows), rows }
  })

  for edit download in @downloads {
    download.files = files.filter(file => download.rows.has(file.rows[0]))
    expect download.files.flat_map(file => copy file.rows).sorted_by(row => row.id) == download.rows
  }
}

fn span_of(rows: [Cell]) -> List<Cell> {
  all_cells().filter(cell => {
    rows.any(stored => stored.village == cell.village)
      and rows.any(stored => stored.id <= cell.id)
      and rows.any(stored => stored.id >= cell.id)
      and rows.any(stored => stored.day <= cell.day)
      and rows.any(stored => stored.day >= cell.day)
  })
}
