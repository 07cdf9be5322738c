// Runs the real main on a simulated machine, beside a lab interface that the test plays.
import io
import server/scenarios { HostProcess, main_host, start_command, wait }
import ./main

pub const lab_folders = "lab/incoming lab/working --done lab/sent --error lab/error"
pub const briskly = "--slow-after 1s --stall-after 2s --quiet-after 3s"
pub const keeping_books = "{briskly} --state keep/books"

pub fn with_lab(scene: fn()) {
  files: List<(Str, [u8])> = [
    ("lab/incoming/.keep", ""),
    ("lab/working/.keep", ""),
    ("lab/error/.keep", ""),
    ("lab/sent/yesterday.hl7", "MSH"),
    ("keep/.keep", ""),
  ]
  scenarios.run(main.main, autostart: false, files: files, scene)
}

// It returns 300ms later, when the watch is under way.
pub fn start_watching(options: Str = "", every: Duration = 1h) -> HostProcess {
  process = start_command("{lab_folders} {options} --every {every.ms()}ms")
  wait(300ms)
  process
}

pub fn receive(name: Str) {
  main_host().run_function(() => {
    io.save("lab/incoming/{name}", "MSH") catch e { panic("the lab couldn't save: {e}") }
  })
}

pub fn move(from: Str, to: Str) {
  main_host().run_function(() => {
    io.Folder.open_to_edit("lab").rename(from, to) catch e { panic("the lab couldn't move: {e}") }
  })
}

// Stops the watcher, and returns all that it printed.
pub fn stop(process: HostProcess) -> Text {
  process.signal(:term)
  expect process.wait_for_exit(5s) == 0
  process.stdout()
}

pub fn step(action: fn() fails io.Error) {
  main_host().run_function(() => action() catch e { panic("the step failed: {e}") })
  wait(100ms)
}

pub fn write(path: Path) { step(() => io.create_new(path, replacing: none).add("MSH")) }

pub fn delete(path: Path) { step(() => io.remove_tree(path)) }

// The first board of a run that's stopped as soon as it has resumed.
pub fn restart(options: Str = "") -> Text {
  process = start_watching("{keeping_books} {options}")
  board = process.stdout()
  _ = stop(process)
  board
}

pub fn last_board(output: Str) -> Text {
  output.split_text(" ==\n").last() else panic("it has a part")
}

// Moves a file along a route such as "incoming working sent".
pub fn pass(name: Str, route: Str) {
  folders = route.words().list()
  for at in 1..folders.size {
    move("{folders[at - 1]}/{name}", "{folders[at]}/{name}")
    wait(100ms)
  }
}

// A folder's row of a board's table.
pub fn cells(board: Str, folder: Str) -> List<Text> {
  row = board.lines().first_where(line => line.starts_with(folder)) else panic("it has a row")
  row.words().map(cell => copy cell)
}

// Whether a cell is a lower bound of under 10s, from `least` to half a second more.
pub fn is_about(cell: Str, least: F64) -> Bool {
  seconds = cell.strip_prefix("≥")?.trim_suffix("s").to_float() else return false
  least <= seconds <= least + 0.5
}

pub fn expect_stage(board: Str, folder: Str, status: Str, waiting: F64) {
  row = cells(board, folder)
  expect row[1] == status and is_about(row[3], waiting)
}
