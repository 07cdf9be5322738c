// stuck STAGE... --done FOLDER [--error FOLDER]
//
// Follows files through another system's folders, and prints a board of where they're held up.
import cli
import file_details
import io
import json
import sockets
import system
import tasks
import time
import unicode
import unix
import ./board { Board }
import ./board_text
import ./diagnosis { Period, Thresholds }
import ./ledger
import ./monitor { Settings }
import ./naming { Naming, StemPattern }
import ./places { Layout }
import ./session { Session, finished_memory }
import ./sightings
import ./state_file { InWatchedFolder, StateFile }
import ./tracer
import ./watcher

// No message is ever opened, and nothing in the folders is changed. StateFile checks as it runs
// that its own files are outside them.
claim never uses files except [
  io.list_names,
  io.stat,
  io.stat_no_follow,
  file_details.metadata,
  unix.Watch,
  StateFile.open,
  StateFile.load,
  StateFile.renew,
  StateFile.write,
]

// Only a notice from the kernel can be marked exact, and never what a survey finds.
claim never uses sightings.heard except [watcher.Watcher.take_in]

// Only a file's going can lower the count of those that entered.
claim never uses ledger.Ledger.merge except [tracer.Tracer.vanish]

// Follows files through the STAGE folders, given in order, and shows where they're held up. It
// never opens a message or changes those folders.
data Options {
  stages: Stages,
  done: cli.File,            // where finished files go
  error: cli.File?,          // where failed files go
  slow_after: Period = 30s,  // the wait that makes a stage slow
  stall_after: Period = 2m,  // how long a stage may hold work and pass none on
  quiet_after: Period = 5m,  // how long the source may send nothing
  retries: Retries = 3,      // how many retries make a loop
  stem: List<StemPattern>,   // where a name's stem is, marked by %, as in 'wrk_%.*'
  ignore: List<Text>,        // names that aren't messages, as in '*.tmp'
  window: Window = 5m,       // how far back throughput and waits are measured
  every: Period = 2s,        // how often to print the board
  rescan: Period = 30s,      // how often to list the folders for changes that weren't reported
  list: Size = 5,            // how many files to name under each heading
  as_json: Bool,             // print each board as one line of JSON
  time_limit: Period?,       // stop after this long
  state: cli.File?,          // where to keep the books, so that a restart resumes them
  save_every: Period?,       // how often to save them there (default 10s)
} where state is not none or save_every is none, "--save-every needs --state"

Options is cli.Cli {
  stages as "STAGE"
  done as "--done FOLDER"
  error as "--error FOLDER"
  stem as "--stem PATTERN"
  ignore as "--ignore PATTERN"
  as_json as "--json"
  time_limit as "--for"
  state as "--state FILE"
}

type Stages = List<cli.File> where it.size > 0
type Window = Duration where 0s < it <= finished_memory
type Retries = Int where it >= 1

const usual_save_interval = 10s

// How long the last save and board may take after a signal.
const grace = 10s

const clear_screen = "\u{1b}[H\u{1b}[J"

fn Options.folders(self) -> Layout<Path> {
  Layout { stages: @stages.map(stage => stage.path()), error: @error?.path(), done: @done.path() }
}

// A folder goes by its last name, unless another has the same.
fn Options.labels(self) -> Layout<Text> {
  given = Layout<Text> {
    stages: @stages.map(stage => stage.text()),
    error: @error?.text(),
    done: @done.text(),
  }

  names = given.folders().map(folder => last_name(given.of(folder)))
  given.map(path => {
    name = last_name(path)
    if names.count(other => other == name) == 1 { name } else { path }
  })
}

fn last_name(path: Str) -> Str {
  path.split('/').filter(name => not name.is_empty()).last() else path
}

fn Options.settings(self) -> Settings {
  thresholds = Thresholds {
    stall_after: @stall_after,
    slow_after: @slow_after,
    quiet_after: @quiet_after,
    loop_retries: @retries,
  }

  Settings { labels: @labels(), thresholds, window: @window, max_listed: @list }
}

fn show(board: Board, as_json: Bool, is_last: Bool) {
  if as_json { return io.write_stdout("{json.encode(board)}\n") }
  text = "== {time.format(Clock.now().round_down(1s))} ==\n{board_text.render(board)}"
  if not Terminal.is_terminal(:output) { return io.write_stdout("{text}\n") }

  // The findings are at the top, so a board that's too tall mustn't scroll.
  shown = match Terminal.size(:output) {
    :ok(columns, rows) if not is_last and columns > 0 and rows > 2 => fit(text, columns, rows - 1)
    else => text
  }

  io.write_stdout("{clear_screen}{shown}")
}

// Cuts a text to so many rows of a terminal, on which a long line takes several.
fn fit(text: Str, columns: Int, rows: Int) -> Text {
  lines = text.lines()
  heights = lines.map(line => max(unicode.display_width(line).ceil_div(columns), 1))
  if heights.sum() <= rows { return text }

  var kept = "", room = rows - 1
  for at, line in lines {
    room -= heights[at]
    if room < 0 { break }
    kept.add("{line}\n")
  }

  hint = unicode.truncate("(Ctrl-C stops the watch, and shows the whole board.)", columns)
  "{kept}{hint}\n"
}

fn begin(options: Options, state: StateFile?) -> Session {
  naming = Naming { stem_patterns: options.stem, ignored: options.ignore }
  (folders, settings) = (options.folders(), options.settings())
  file = state else return Session.start(folders, naming, settings, options.rescan)
  match file.load(naming) {
    some(saved) => Session.resume(folders, saved, settings, options.rescan)
    none => Session.start(folders, naming, settings, options.rescan, will_save: true)
  }
}

// Watches until the time limit, or until the task is canceled. A cancel would make the folders seem
// unreadable, so it only takes effect between steps.
fn follow(edit session: Session, edit state: StateFile?, options: Options) {
  end = session.started_at() + (options.time_limit else forever)
  save_every = options.save_every else usual_save_interval
  var next_board = if session.is_resumed() { 0s } else { options.every }
  var next_save = session.now() + save_every
  while not tasks.is_canceled() and session.now() < end {
    tasks.uncanceled(forever, () => {
      if session.now() >= next_save {
        session.save_to(edit state)
        next_save = session.now() + save_every
      }

      if session.now() >= next_board {
        show(session.board(), options.as_json, is_last: false)
        next_board = session.now() + options.every
      }

      session.advance(min(min(next_board, next_save), end))
    })
  }
}

fn watch(options: Options) -> u8 {
  var state: StateFile? = none
  var session = tasks.uncanceled(forever, () => {
    if options.state is some(file) { state = StateFile.open(file.setting(), options.folders()) }
    begin(options, state)
  })

  session.save_to(edit state)
  if session.save_error is some(reason) { return report_unsaved(reason) }

  follow(edit session, edit state, options) catch e {
    session.save_to(edit state)
    if session.save_error is some(reason) { return report_unsaved(reason) }
    fail e
  }

  tasks.uncanceled(forever, () => {
    session.catch_up()
    session.save_to(edit state)
    show(session.board(), options.as_json, is_last: true)
  })

  if session.save_error is some(reason) { report_unsaved(reason) } else { 0 }
}

fn report_unsaved(reason: Str) -> u8 {
  io.report(1, "stuck: can't save: {system.unquoted_line(reason)}")
}

pub fn main() -> u8 {
  options = cli.read<Options>("stuck") catch e { return cli.report(e) }
  (code, _) = sockets.until_signal([:int, :term, :hup], grace, () => watch(options)) catch e {
    if e is io.Error { reason: :closed, .. } { return unix.SignalKind.pipe.exit_code() }
    return io.report(if e is InWatchedFolder(_) { 2 } else { 1 }, "stuck: {e}")
  }

  code
}
