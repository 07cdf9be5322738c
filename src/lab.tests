// A short way to write what happens in a lab's folders.
import system { FileTime }
import ./board { Board, Elapsed }
import ./diagnosis { Thresholds }
import ./events { Event, Identity, Survey }
import ./ledger { Totals }
import ./monitor { BlindSpots, Monitor, Settings }
import ./naming { Naming }
import ./places { Folder, Layout, Place }
import ./sightings { Restart, exactly, no_later_than }
import ./tracer { Tracer }

pub type LabFolder = incoming | working | error | sent

table folder_named(name: Str) -> Folder {
  "incoming" => :stage(0)
  "working"  => :stage(1)
  "error"    => :error
  "sent"     => :done
  else       => panic("the lab has no such folder")
}

// Reads a path such as "incoming/a.hl7".
pub fn place(path: Str) -> Place {
  (folder, some(name)) = path.cut('/') else panic("a path has a folder and a name")
  Place { folder: folder_named(folder), name }
}

pub fn identity(inode: Int) -> Identity {
  Identity { device: 1, inode, size: 100, modified: FileTime.from_seconds(0) }
}

pub fn appeared(path: Str, inode: Int? = none) -> Event {
  :appeared(place(path), inode.map(number => identity(number)))
}

pub fn moved_in(path: Str, inode: Int? = none) -> Event {
  :moved_in(place(path), inode.map(number => identity(number)))
}

pub fn renamed(from: Str, to: Str, inode: Int? = none) -> Event {
  :renamed(place(from), place(to), inode.map(number => identity(number)))
}

pub fn changed(path: Str, inode: Int) -> Event { :changed(place(path), identity(inode)) }

pub fn deleted(path: Str) -> Event { :deleted(place(path)) }

pub fn moved_out(path: Str) -> Event { :moved_out(place(path)) }

// A survey that found these paths, with these inode numbers.
pub fn survey_of(files: [(Str, Int)]) -> Survey {
  var survey = Survey {}
  for (path, inode) in files { survey.files[place(path)] = identity(inode) }
  survey
}

// A file's path, its inode and its change time.
pub type Found = (Str, Int, Duration)

pub fn dated_survey(files: [Found]) -> Survey {
  var survey = survey_of(files.map(((path, inode, _)) => (path, inode)))
  for (path, _, changed_at) in files { survey.change_times[place(path)] = changed_at }
  survey
}

pub fn at_least(seconds: Duration) -> Elapsed { Elapsed { seconds, is_exact: false } }

// The totals as "entered = finished + present + unaccounted".
pub fn tally(totals: Totals) -> Text {
  "{totals.entered} = {totals.finished} + {totals.present} + {totals.unaccounted}"
}

// A lab that's being watched, with a clock that the test moves.
pub data Lab { tracer: Tracer, monitor: Monitor, now: Duration = 0s }

const usual = Thresholds { stall_after: 2m, slow_after: 30s, quiet_after: 5m, loop_retries: 3 }

pub fn settings(thresholds: Thresholds = usual) -> Settings {
  Settings {
    labels: Layout { stages: ["incoming", "working"], error: "error", done: "sent" },
    thresholds,
    window: 5m,
    max_listed: 2,
  }
}

pub fn Lab.new(thresholds: Thresholds = usual) -> Lab {
  Lab { tracer: Tracer(Naming {}), monitor: Monitor(settings(thresholds)) }
}

// A lab that has seen a file come for each path, and go there. Their inodes count from 1.
pub fn lab_that_saw(paths: [Str], now: Duration = 0s) -> Lab {
  var lab = Lab()
  for at, path in paths {
    lab.see(appeared("incoming/next", at + 1))
    lab.see(renamed("incoming/next", path))
  }

  Lab { ..lab, now }
}

// A lab whose first start found these files.
pub fn lab_that_found(files: [Found]) -> Lab {
  var lab = Lab()
  lab.tracer.take_stock(dated_survey(files), no_later_than(0s))
  lab
}

pub fn Lab.see(edit self, event: Event) { @tracer.apply(event, exactly(@now)) }

pub fn Lab.receive(edit self, name: Str) { @see(appeared("incoming/{name}")) }

// Moves a file along a route such as "incoming working sent", after a wait in each folder.
pub fn Lab.pass(edit self, name: Str, route: Str, wait: Duration = 1s) {
  folders = route.words().list()
  for at in 1..folders.size {
    @now += wait
    @see(renamed("{folders[at - 1]}/{name}", "{folders[at]}/{name}"))
  }
}

pub fn Lab.board_after(edit self, wait: Duration) -> Board {
  @now += wait
  @monitor.record(@tracer.take_visits())
  @monitor.board(@tracer.ledger, BlindSpots {}, @now)
}

// Restarts after a gap, in whose last second the folders in `written` gained or lost a name.
pub fn Lab.restart(
  edit self,
  take survey: Survey,
  written: [Str] = [],
  gap: Duration? = 1m,
) -> Board {
  _ = @board_after(0s)
  @now += gap else 0s
  for name in written { survey.folder_times[folder_named(name)] = @now - 1s }
  restart = Restart { at: @now, gap }
  exits = @tracer.resume(survey, restart, stages: 2)
  @monitor = Monitor.resume(settings(), @monitor.meters, restart, exits)
  @board_after(0s)
}
