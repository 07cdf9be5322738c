// A short way to write what happens in a lab's folders.
import system { FileTime }
import ./board { Board }
import ./diagnosis { Thresholds }
import ./events { Event, Identity, Survey }
import ./monitor { BlindSpots, Monitor, Settings }
import ./naming { Naming }
import ./places { Folder, Layout, Place }
import ./sightings { exactly }
import ./tracer { Tracer }

table folder_named(name: Str) -> Folder {
  "incoming" => :stage(0)
  "working"  => :stage(1)
  "error"    => :error
  "sent"     => :done
  else       => panic("the lab has no such folder")
}

// Reads a path such as "incoming/a.hl7".
pub fn place(path: Str) -> Place {
  (folder, some(name)) = path.cut('/') else panic("a path has a folder and a name")
  Place { folder: folder_named(folder), name }
}

pub fn identity(inode: Int) -> Identity {
  Identity { device: 1, inode, size: 100, modified: FileTime.from_seconds(0) }
}

pub fn appeared(path: Str, inode: Int? = none) -> Event {
  :appeared(place(path), inode.map(number => identity(number)))
}

pub fn moved_in(path: Str, inode: Int? = none) -> Event {
  :moved_in(place(path), inode.map(number => identity(number)))
}

pub fn renamed(from: Str, to: Str, inode: Int? = none) -> Event {
  :renamed(place(from), place(to), inode.map(number => identity(number)))
}

pub fn changed(path: Str, inode: Int) -> Event { :changed(place(path), identity(inode)) }

pub fn deleted(path: Str) -> Event { :deleted(place(path)) }

pub fn moved_out(path: Str) -> Event { :moved_out(place(path)) }

// A survey that found these paths, with these inode numbers.
pub fn survey_of(files: [(Str, Int)]) -> Survey {
  var survey = Survey {}
  for (path, inode) in files { survey.files[place(path)] = identity(inode) }
  survey
}

// A lab that's being watched, with a clock that the test moves.
pub data Lab { tracer: Tracer, monitor: Monitor, now: Duration = 0s }

const usual = Thresholds { stall_after: 2m, slow_after: 30s, quiet_after: 5m, loop_retries: 3 }

pub fn settings(thresholds: Thresholds = usual) -> Settings {
  Settings {
    labels: Layout { stages: ["incoming", "working"], error: "error", done: "sent" },
    thresholds,
    window: 5m,
    max_listed: 2,
  }
}

pub fn Lab.new(thresholds: Thresholds = usual) -> Lab {
  Lab { tracer: Tracer(Naming {}), monitor: Monitor(settings(thresholds)) }
}

pub fn Lab.see(edit self, event: Event) { @tracer.apply(event, exactly(@now)) }

pub fn Lab.receive(edit self, name: Str) { @see(appeared("incoming/{name}")) }

// Moves a file along a route such as "incoming working sent", after a wait in each folder.
pub fn Lab.pass(edit self, name: Str, route: Str, wait: Duration = 1s) {
  folders = route.words().list()
  for at in 1..folders.size {
    @now += wait
    @see(renamed("{folders[at - 1]}/{name}", "{folders[at]}/{name}"))
  }
}

pub fn Lab.board_after(edit self, wait: Duration) -> Board {
  @now += wait
  @monitor.record(@tracer.take_visits())
  @monitor.board(@tracer.ledger, BlindSpots {}, @now)
}
