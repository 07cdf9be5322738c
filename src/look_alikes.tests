// Sends a batch whose messages differ only in their inodes, which the disk uses again. The source's
// steps fall anywhere among the watcher's reads and lookups.
import file_details
import io
import system { FileTime }
import unix
import ./lab
import ./lab_disk { DiskLab, brisk, watch_lab, write_message }
import ./ledger { Totals }
import ./monitor { Settings }
import ./naming { Naming }
import ./places { Layout }
import ./session { Session }
import ./state_file { StateFile }

with lab_disk

type Action =
  | create(Text)
  | write(Text)
  | open_and_close(Text)
  | set_time(Text)
  | rename(Text, Text)
  | link(Text, Text)
  | remove(Text)

const here: Path = "."

fn path(name: Str) -> Path { here.inside(name) else panic("it's in the lab") }

fn Action.take_place(self) {
  match self {
    :create(name) => _ = io.create_new(path(name), replacing: none)
    :write(name) => io.open_to_write(path(name)).add("MSH")
    :open_and_close(name) => _ = io.open_to_write(path(name))
    :set_time(name) => {
      file_details.set_times(path(name), FileTime.from_seconds(9), FileTime.from_seconds(9))
    }
    :rename(from, to) => io.rename(path(from), path(to))
    :link(from, to) => file_details.make_hard_link(path(from), path(to))
    :remove(name) => io.remove(path(name))
  }
}

type Reads = Int where 0 <= it <= 2

// Each action waits for so many of the watcher's reads, and comes before the last one's lookups.
// A deletion's notice is dropped.
data BusyWatch { actions: List<Action> = [], pauses: List<Reads> }

BusyWatch is Watch {
  forward open, add, add_tree, remove, close

  fn read(edit self, watcher: unix.Watcher) -> Watch.read {
    var answer = Watch.read(watcher)
    if edit answer is :ok(changes) {
      for edit change in changes {
        if change.kind is :removed { change = unix.Change { id: -1, kind: :events_lost } }
      }
    }

    while not @actions.is_empty() {
      if @pauses.pop() is some(reads) and reads > 0 {
        @pauses.push(reads - 1)
        break
      }

      as_cleanup(() => @actions.remove(0).take_place()) catch e { panic("the step failed: {e}") }
    }

    answer
  }
}

// Returns once the watcher has looked up every file that's still in sight.
fn Session.watch(edit self, edit source: BusyWatch, actions: [Action]) {
  source.actions += actions
  while not source.actions.is_empty() {
    with Watch = edit source { @advance(forever) }
  }

  with Watch = edit source {
    for _ in 0..3 { @advance(forever) }
  }
}

// A message that comes back does so under another stem, so that only its identity can tell.
type Fate = sent | lost | lost_unheard | moved_back | linked_back(is_then_written: Bool)

data Message { is_hidden_at_first: Bool, fate: Fate, is_after_restart: Bool }

type Batch = List<Message> where it.size <= 6

test "each message that's made is booked once, whichever inode it gets" (
  batch: Batch,
  is_empty: Bool,
  pauses: List<Reads>,
) {
  for name in ["incoming", "sent", "out"] { io.make_folders("./{name}") }
  paths = Layout<Path> { stages: ["incoming"], error: none, done: "sent" }
  labels = Layout<Text> { stages: ["incoming"], error: none, done: "sent" }
  settings = Settings { ..lab.settings(), labels, max_listed: 99 }
  var session = Session.start(paths, Naming {}, settings, rescan: 30s)
  var source = BusyWatch { pauses }, lost = Set<Text>(), actions = List<Action>()
  for number, message in batch {
    if message.is_after_restart {
      session.watch(edit source, replace(edit actions, []))
      var state: StateFile? = StateFile.open("books", paths)
      session.save_to(edit state)
      saved = state?.load(Naming {}) else panic("they were saved")
      session = Session.resume(paths, saved, settings, rescan: 30s)
    }

    (waiting, done) = ("incoming/m{number}", "sent/x{number}")
    first = if message.is_hidden_at_first { "incoming/.part" } else { waiting }
    actions.push(:create(first))
    if not is_empty { actions.push(:write(first)) }
    actions.push(:set_time(first))
    if first != waiting { actions.push(:rename(first, waiting)) }
    session.watch(edit source, replace(edit actions, []))

    actions = match message.fate {
      :sent => [:rename(waiting, done)]
      :lost => [:rename(waiting, "out/m")]
      :lost_unheard => [:remove(waiting)]
      :moved_back => [:rename(waiting, "out/m"), :rename("out/m", done)]
      :linked_back(_) => [
        :rename(waiting, "out/m"),
        :link("out/m", done),
        :remove("out/m"),
        :open_and_close(done),
      ]
    }

    if message.fate is :lost | :lost_unheard {
      lost.add("m{number}")
    } else {
      // Opening an empty file is all that can be heard of making it.
      if is_empty { actions.retain(action => action is not :open_and_close(_)) }
      session.watch(edit source, replace(edit actions, []))
      if message.fate is :linked_back(true) { actions.push(:write(done)) }
      actions.push(:rename(done, "out/m"))
    }

    // The next message may follow these steps before the watcher has heard of them.
    if message.fate is not :lost_unheard { actions.push(:remove("out/m")) }
  }

  session.watch(edit source, actions)
  shown = session.board()
  (entered, unaccounted) = (batch.size, lost.size)
  expect shown.totals
    == Totals { entered, finished: entered - unaccounted, present: 0, unaccounted }
  expect Set.of(shown.unaccounted.files.map(file => file.name)) == lost
}

// Copies in one of a batch with its times kept, so that only its inode can differ from the rest.
fn DiskLab.receive_look_alike(edit self, name: Str) {
  write_message("incoming/{name}")
  written_at = system.FileTime.from_seconds(9 * 3600)
  file_details.set_times("incoming/{name}", written_at, written_at)
  @run_for(100ms)
}

test "a lost message isn't finished by a look-alike that gets its inode, but is by its own link" {
  var watch = watch_lab(lab.settings(brisk))
  watch.receive_look_alike("m1.hl7")
  watch.move("incoming/m1.hl7", "elsewhere/m1.hl7")
  lost = each(1, 0)
  if lost == 1 {
    io.remove("elsewhere/m1.hl7")
    watch.receive_look_alike("m2.hl7")
    watch.move("incoming/m2.hl7", "sent/m2.hl7")
  } else {
    file_details.make_hard_link("elsewhere/m1.hl7", "sent/x.out")
    watch.run_for(100ms)
  }

  shown = watch.board()
  expect shown.totals == Totals { entered: 1 + lost, finished: 1, present: 0, unaccounted: lost }
  expect shown.unaccounted.files.all(file => file.name == "m1.hl7")
}

test "look-alikes that are sent and cleared away in turn are each the source's" {
  var watch = watch_lab(lab.settings(brisk))
  for number in 1..=5 {
    name = "m{number}.hl7"
    watch.receive_look_alike(name)
    watch.move("incoming/{name}", "sent/{name}")
    watch.move("sent/{name}", "elsewhere/{name}")
    io.remove("elsewhere/{name}")
    watch.run_for(500ms)
  }

  shown = watch.board()
  expect shown.totals == Totals { entered: 5, finished: 5, present: 0, unaccounted: 0 }
  expect shown.source.new_files == 5 and not shown.source.is_quiet
}
