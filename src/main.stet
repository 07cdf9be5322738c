// stuck STAGE... --done FOLDER [--error FOLDER]
//
// Follows files through another system's folders, and prints a board of where they're held up.
import cli
import io
import json
import sockets
import tasks
import time
import unicode
import unix
import ./board { Board }
import ./board_text
import ./diagnosis { Period, Thresholds }
import ./ledger
import ./monitor { Settings }
import ./naming { Naming, StemPattern }
import ./places { Layout }
import ./session { Session, finished_memory }
import ./sightings
import ./tracer
import ./watcher

// No message is ever opened, and nothing in the folders is changed.
claim never uses files except [io.list_names, io.stat, io.stat_no_follow, unix.Watch]

// Only a notice from the kernel can be marked exact, and never what a survey finds.
claim never uses sightings.heard except [watcher.Watcher.take_in]

// Only a file's going can lower the count of those that entered.
claim never uses ledger.Ledger.merge except [tracer.Tracer.vanish]

// Follows files through the STAGE folders, given in order, and shows where they're held up. It
// never opens a file or changes a folder.
data Options {
  stages: Stages,
  done: cli.File,            // where finished files go
  error: cli.File?,          // where failed files go
  slow_after: Period = 30s,  // the wait that makes a stage slow
  stall_after: Period = 2m,  // how long a stage may hold work and pass none on
  quiet_after: Period = 5m,  // how long the source may send nothing
  retries: Retries = 3,      // how many retries make a loop
  stem: List<StemPattern>,   // where a name's stem is, marked by %, as in 'wrk_%.*'
  ignore: List<Text>,        // names that aren't messages, as in '*.tmp'
  window: Window = 5m,       // how far back throughput and waits are measured
  every: Period = 2s,        // how often to print the board
  rescan: Period = 30s,      // how often to list the folders for changes that weren't reported
  list: Size = 5,            // how many files to name under each heading
  as_json: Bool,             // print each board as one line of JSON
  time_limit: Period?,       // stop after this long
}

Options is cli.Cli {
  stages as "STAGE"
  done as "--done FOLDER"
  error as "--error FOLDER"
  stem as "--stem PATTERN"
  ignore as "--ignore PATTERN"
  as_json as "--json"
  time_limit as "--for"
}

type Stages = List<cli.File> where it.size > 0
type Window = Duration where 0s < it <= finished_memory
type Retries = Int where it >= 1

// How long the last board may take after a signal.
const grace = 10s

const clear_screen = "\u{1b}[H\u{1b}[J"

fn Options.folders(self) -> Layout<Path> {
  Layout { stages: @stages.map(stage => stage.path()), error: @error?.path(), done: @done.path() }
}

// A folder goes by its last name, unless another has the same.
fn Options.labels(self) -> Layout<Text> {
  given = Layout<Text> {
    stages: @stages.map(stage => stage.text()),
    error: @error?.text(),
    done: @done.text(),
  }

  names = given.folders().map(folder => last_name(given.of(folder)))
  given.map(path => {
    name = last_name(path)
    if names.count(other => other == name) == 1 { name } else { path }
  })
}

fn last_name(path: Str) -> Str {
  path.split('/').filter(name => not name.is_empty()).last() else path
}

fn Options.settings(self) -> Settings {
  thresholds = Thresholds {
    stall_after: @stall_after,
    slow_after: @slow_after,
    quiet_after: @quiet_after,
    loop_retries: @retries,
  }

  Settings { labels: @labels(), thresholds, window: @window, max_listed: @list }
}

fn show(board: Board, as_json: Bool, is_last: Bool) {
  if as_json { return io.write_stdout("{json.encode(board)}\n") }
  text = "== {time.format(Clock.now().round_down(1s))} ==\n{board_text.render(board)}"
  if not Terminal.is_terminal(:output) { return io.write_stdout("{text}\n") }

  // The findings are at the top, so a board that's too tall mustn't scroll.
  shown = match Terminal.size(:output) {
    :ok(columns, rows) if not is_last and columns > 0 and rows > 2 => fit(text, columns, rows - 1)
    else => text
  }

  io.write_stdout("{clear_screen}{shown}")
}

// Cuts a text to so many rows of a terminal, on which a long line takes several.
fn fit(text: Str, columns: Int, rows: Int) -> Text {
  lines = text.lines()
  heights = lines.map(line => max(unicode.display_width(line).ceil_div(columns), 1))
  if heights.sum() <= rows { return text }

  var kept = "", room = rows - 1
  for at, line in lines {
    room -= heights[at]
    if room < 0 { break }
    kept.add("{line}\n")
  }

  hint = unicode.truncate("(Ctrl-C stops the watch, and shows the whole board.)", columns)
  "{kept}{hint}\n"
}

// Watches until the time limit, or until the task is canceled. A cancel would make the folders seem
// unreadable, so it only takes effect between steps.
fn watch(options: Options) {
  naming = Naming { stem_patterns: options.stem, ignored: options.ignore }
  var session = Session.start(options.folders(), naming, options.settings(), options.rescan)
  end = options.time_limit else forever
  var next_board = options.every
  while not tasks.is_canceled() and session.now() < end {
    tasks.uncanceled(forever, () => {
      if session.now() >= next_board {
        show(session.board(), options.as_json, is_last: false)
        next_board = session.now() + options.every
      }

      session.advance(min(next_board, end))
    })
  }

  tasks.uncanceled(forever, () => {
    session.catch_up()
    show(session.board(), options.as_json, is_last: true)
  })
}

fn main() -> u8 {
  options = cli.read<Options>("stuck") catch e { return cli.report(e) }
  _ = sockets.until_signal([:int, :term, :hup], grace, () => watch(options)) catch e {
    if e is io.Error { reason: :closed, .. } { return unix.SignalKind.pipe.exit_code() }
    return io.report(1, "stuck: {e}")
  }

  0
}
