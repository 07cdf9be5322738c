// Writes a board for people to read.
import printf
import unicode
import ./board { Board, Elapsed, FileList, FileReport, Row }
import ./meters { Flow }

// Stands for a time that nobody measured.
const unknown = "-"

pub fn render(board: Board) -> Text {
  sections = [
    lines(findings(board)),
    folder_table(board),
    lines(summary(board)),
    file_section("Retry loops", board.retry_loops),
    file_section("Overtaken", board.overtaken),
    file_section("Failed", board.failed),
    file_section("Unaccounted for", board.unaccounted),
  ]
  sections.filter(section => not section.is_empty()).join("\n")
}

// Another system chooses the files' names, so they mustn't be able to steer the terminal.
fn lines(texts: [Text]) -> Text {
  texts.map(text => "{printf.replace_control_chars(text)}\n").join("")
}

// What's wrong, with the likeliest cause first.
fn findings(board: Board) -> List<Text> {
  var found: List<Text> = board.unwatched.map(spot => "CAN'T WATCH {spot.folder}: {spot.reason}.")
  if board.save_error is some(reason) { found.insert(0, "CAN'T SAVE: {reason}.") }
  if board.delays_begin_at is some(folder) { found.push("Delays begin at {folder}.") }
  found += board.stages.reversed().filter_map(row => describe_delay(row))
  if board.retry_loops.count > 0 {
    subject = board.retry_loops.count.with_noun("file keeps", "files keep")
    found.push("RETRY LOOP: {subject} being retried.")
  }

  if board.overtaken.count > 0 {
    found.push("OVERTAKEN: later arrivals have left {files(board.overtaken.count)} behind.")
  }

  if board.source.is_quiet {
    silence = board.source.since_last_file else board.watched_for
    found.push("QUIET SOURCE: no new file has come for {duration(silence)}.")
  }

  if found.is_empty() { ["No stage is delayed."] } else { found }
}

fn describe_delay(row: Row) -> Text? {
  holding = "{row.folder} holds {files(row.files)}"
  match try row.status {
    :idle | :flowing | :unclear | :retrying => none
    :slow => {
      usual = row.flow.median.map(wait => " The median wait is {duration(wait)}.") else ""
      "SLOW: {holding}, and the first has waited {elapsed(try row.longest_wait)}.{usual}"
    }
    :blocked => "BLOCKED: {holding}, and only those in a retry loop leave it."
    :stopped => if row.since_last_exit is some(time) {
      "STOPPED: {holding}, and none has left for {duration(time)}."
    } else {
      "STOPPED: {holding}, and none has left since the watch began."
    }
  }
}

fn folder_table(board: Board) -> Text {
  var rows: List<List<Text>> = [
    ["FOLDER", "STATUS", "FILES", "WAITING", "THROUGH", "PER MIN", "MEDIAN", "LONGEST", "UNTIMED"],
  ]
  for row in board.stages { rows.push(row_cells(row, board.window)) }
  if board.error is some(row) { rows.push(row_cells(row, board.window)) }
  done: List<Text> = [board.done.folder, "", "", ""]
  rows.push(done + flow_cells(board.done.flow, board.window))
  unicode.format_table(rows, [:left, :left] + List.filled(7, unicode.Align.right))
}

fn row_cells(row: Row, window: Duration) -> List<Text> {
  waiting = row.longest_wait.map(wait => elapsed(wait)) else unknown
  cells: List<Text> = [row.folder, row.status?.name else "", "{row.files}", waiting]
  cells + flow_cells(row.flow, window)
}

fn flow_cells(flow: Flow, window: Duration) -> List<Text> {
  minutes = window.float_seconds() / 60.0
  rate = if window >= 1s { (F64(flow.count) / minutes).to_fixed(1) } else { unknown }
  ["{flow.count}", rate, measured(flow.median), measured(flow.longest), "{flow.untimed}"]
}

fn summary(board: Board) -> List<Text> {
  totals = board.totals
  fates = "{totals.finished} finished + {totals.present} present + {totals.unaccounted} unaccounted"
  latest = board.source.since_last_file.map(time => " The latest came {duration(time)} ago.")
  new_files = files(board.source.new_files)
  var texts: List<Text> = [
    "In the last {duration(board.window)}: {new_files} from the source.{latest else ""}",
    "In all {duration(board.watched_for)}: {totals.entered} entered = {fates} for.",
  ]
  if board.gap is some(gap) { texts.push("Resumed after a gap of {duration(gap)}.") }
  if board.overflows > 0 {
    times = board.overflows.with_noun("time", "times")
    texts.push("The kernel dropped notices {times}, so some steps and retries were missed.")
  }

  texts
}

fn file_section(title: Str, list: FileList) -> Text {
  if list.count == 0 { return "" }
  var texts: List<Text> = ["{title}: {list.count}"]
  for file in list.files {
    texts.push("  {describe_file(file)}")
    texts.push("    {route(file)}")
  }

  if 0 < list.files.size < list.count { texts.push("  and {list.count - list.files.size} more") }
  lines(texts)
}

fn describe_file(file: FileReport) -> Text {
  var text = "{file.name}: age {elapsed(file.age)}"
  if file.retries > 0 { text += ", {file.retries.with_noun("retry", "retries")}" }
  if file.overtaken_by > 0 { text += ", overtaken by {file.overtaken_by}" }
  text
}

fn route(file: FileReport) -> Text {
  var steps = file.latest_steps.map(step => {
    wait = step.wait.map(time => duration(time)) else "(untimed)"
    "{step.folder} {wait}"
  })

  steps.push("{if file.is_missing { "missing" } else { file.folder }} {elapsed(file.wait)} so far")
  steps.join(" → ")
}

fn files(count: Int) -> Text { count.with_noun("file", "files") }

fn measured(time: Duration?) -> Text {
  if time is some(known) { duration(known) } else { unknown }
}

fn elapsed(time: Elapsed) -> Text {
  if time.is_exact { duration(time.seconds) } else { "≥{duration(time.seconds)}" }
}

// It rounds down, so that a lower bound stays true.
fn duration(time: Duration) -> Text {
  seconds = time.seconds()
  if time < 1m { return "{seconds}.{time.ms() % 1000 / 100}s" }
  if time < 1h { return "{seconds / 60}m{(seconds % 60).zero_pad(2)}s" }
  "{seconds / 3600}h{(seconds % 3600 / 60).zero_pad(2)}m"
}
