// A whole watch on a fake disk, through holdups, overflows and folders that go away.
import file_details
import io
import sim
import system
import ./board_text { render }
import ./diagnosis { Thresholds }
import ./journeys { Journey }
import ./lab { LabFolder }
import ./lab_disk {
  brisk, lab_paths, overflow, resume_lab, watch_lab, watch_quiet_lab, write_message,
}
import ./ledger { Totals }

with lab_disk

// Other modules' tests reach into a session through these.
pub fn renew_watches(edit session: Session) { session.watcher.renew_watches() }

pub fn journeys_of(session: Session) -> List<Journey> { session.tracer.ledger.journeys.values() }

fn lab_addresses() -> Layout<Address> {
  lab_paths().map(path => Address { written: path.display(), resolved: path.display() })
}

pub fn save_and_read_back(edit session: Session) -> Books {
  books.decode(session.save(lab_addresses(), saved => copy saved), lab_addresses(), Naming {})
}

test "a wait that began just before notices were dropped isn't timed" {
  var watch = watch_lab()
  write_message("incoming/a")
  overflow(() => {
    io.rename("incoming/a", "working/a")
    io.rename("working/a", "incoming/a")
  })

  watch.run_for(1s)
  io.rename("incoming/a", "working/a")
  watch.run_for(1s)
  flow = watch.board().stages[0].flow
  expect flow.count == 1 and flow.median is none
}

test "a stage that was emptied while the watcher was held up isn't called stopped" {
  var watch = watch_lab()
  write_message("incoming/a")
  write_message("sent/b")
  watch.run_for(1s)

  // A move out of sight holds back the notices behind it for a moment.
  io.rename("sent/b", "elsewhere/b")
  io.rename("incoming/a", "sent/a")
  _ = tasks.sleep(5m)
  if each(false, true) { watch.session.advance(forever) }
  shown = watch.board()
  expect shown.stages[0].status == :idle and shown.totals.finished == 2
}

test "a stage that can't be watched has no status, and the others keep theirs" {
  var watch = watch_lab()
  write_message("incoming/a")
  write_message("working/b")
  watch.run_for(1s)
  io.rename("working", "elsewhere/working")
  watch.run_for(2m)
  shown = watch.board()
  expect shown.stages.map(row => row.status) == [:stopped, none]
  expect shown.delays_begin_at == "incoming" and shown.totals.unaccounted == 1
}

test "a worker's one name for its messages mixes up none of them in an overflow" {
  var watch = watch_lab()
  write_message("working/busy")
  write_message("incoming/b")
  watch.run_for(1s)
  overflow(() => {
    io.remove("working/busy")
    io.rename("incoming/b", "working/busy")
  })

  io.rename("working/busy", "sent/b")
  watch.run_for(1s)
  shown = watch.board()
  expect shown.unaccounted.files.map(file => file.name) == ["busy"] and shown.totals.entered == 2
  expect render(shown).contains("The kernel dropped notices 1 time,")
}

test "a file that's moved by a link, and moves on at once, keeps its entry" {
  var watch = watch_lab()
  write_message("incoming/a.hl7")
  watch.run_for(1s)
  file_details.make_hard_link("incoming/a.hl7", "working/job1")
  io.remove("incoming/a.hl7")
  io.rename("working/job1", "error/job1")
  watch.run_for(1s)
  shown = watch.board()
  expect shown.unaccounted.count == 0 and shown.totals.entered == 1
  expect shown.failed.files.map(file => file.age.seconds >= 2s) == [true]
}

test "the source isn't quiet while its files arrive unheard" {
  var watch = watch_lab()
  watch.run_for(5m)
  overflow(() => {
    write_message("incoming/a")
    io.rename("incoming/a", "working/a")
  })

  if each(false, true) { io.rename("working/a", "sent/a") }
  watch.run_for(1s)
  source = watch.board().source
  expect not source.is_quiet and source.new_files == 1
}

test "a file that goes out and comes back while the watcher is held up is retried" {
  var watch = watch_lab()
  write_message("working/a")
  watch.run_for(1s)
  for _ in 0..3 {
    io.rename("working/a", "elsewhere/a")
    io.rename("elsewhere/a", "working/a")
  }

  _ = tasks.sleep(1s)
  watch.run_for(1s)
  expect watch.board().retry_loops.files.map(file => file.retries) == [3]
}

test "a lost message isn't finished by the next, whose name differs only in its number" {
  var watch = watch_lab(lab.settings(brisk))
  watch.write("incoming/LAB.ORU.1.hl7")
  watch.move("incoming/LAB.ORU.1.hl7", "working/LAB.ORU.1.wrk")
  io.remove("working/LAB.ORU.1.wrk")
  watch.run_for(100ms)
  watch.write("incoming/LAB.ORU.2.hl7")
  watch.move("incoming/LAB.ORU.2.hl7", "working/LAB.ORU.2.wrk")
  watch.move("working/LAB.ORU.2.wrk", "sent/LAB.ORU.2.hl7")
  shown = watch.board()
  expect shown.totals == Totals { entered: 2, finished: 1, present: 0, unaccounted: 1 }
  expect shown.unaccounted.files is [lost] and lost.name == "LAB.ORU.1.wrk" and lost.retries == 0
}

test "a stage that dies near the end of an unordered batch is unclear until another file comes" {
  var watch = watch_lab(lab.settings(brisk))
  for name in ["a", "b", "c", "d", "e"] {
    watch.write("incoming/{name}")
    watch.move("incoming/{name}", "working/{name}")
  }

  for name in ["c", "d", "e"] { watch.move("working/{name}", "sent/{name}") }
  watch.run_for(1.4s)
  expect watch.board().stages[1].status == :flowing

  watch.run_for(1s)
  shown = watch.board()
  expect shown.stages[1].status == :unclear and shown.delays_begin_at is none
  expect shown.overtaken.files.map(file => file.name) == ["a", "b"]

  is_alive = each(true, false)
  watch.write("incoming/f")
  watch.move("incoming/f", "working/f")
  if is_alive { watch.move("working/f", "sent/f") } else { watch.run_for(2.4s) }
  expect watch.board().stages[1].status == if is_alive { :flowing } else { :stopped }
}

test "a file that's moved straight into a later stage leaves the source quiet" {
  var watch = watch_quiet_lab(old_files: 0)
  watch.write("elsewhere/a.hl7")
  watch.move("elsewhere/a.hl7", "working/a.hl7")
  shown = watch.board()
  expect shown.totals == Totals { entered: 1, finished: 0, present: 1, unaccounted: 0 }
  expect shown.source.new_files == 0 and shown.source.is_quiet
}

test "steps are timed while a slow save is under way" {
  sim.set_max_delay(0ms)
  var watch = watch_lab()
  _ = tasks.all(
    () => watch.session.save(lab_addresses(), _ => tasks.sleep(5s)),
    () => {
      write_message("incoming/a")
      _ = tasks.sleep(2s)
      io.rename("incoming/a", "sent/a")
    },
  )

  expect watch.board().done.flow.median == 2s
}

test "the count of overflows and overtakes that no board has shown are carried on" {
  var watch = watch_lab()
  overflow(() => write_message("incoming/a"))
  watch.run_for(1s)
  watch.write("incoming/b")
  watch.move("incoming/b", "sent/b")
  watch = resume_lab(watch.saved())
  watch.run_for(30s)
  shown = watch.board()
  expect shown.overflows == 1 and shown.overtaken.files.map(file => file.overtaken_by) == [1]
}

// Finishes every file in working just before a listing.
type HastyWorker { lists_before: Int }

HastyWorker is Fs {
  forward begin, read, write, list_with_stat, stat_path, prefetch
  forward mkdir, mkdir_above, rename, remove

  fn list(edit self, at: system.At) -> Fs.list {
    if @lists_before == 0 {
      for name in ["1", "2"] {
        io.rename("working/{name}", "sent/out{name}") catch e { panic("couldn't move: {e}") }
      }
    }

    @lists_before -= 1
    Fs.list(at)
  }
}

test "a step during the restart's own survey is told from the gap's steps" {
  var watch = watch_lab()
  watch.write("incoming/a")
  saved = watch.saved()
  io.rename("incoming/a", "working/1")
  write_message("working/2")
  var worker = HastyWorker { lists_before: each(0..4) }
  watch = with Fs = edit worker { resume_lab(saved) }
  watch.run_for(100ms)
  shown = watch.board()
  expect shown.totals == Totals { entered: 2, finished: 2, present: 0, unaccounted: 0 }
  expect shown.stages.map(row => (row.flow.count, row.flow.untimed)) == [(0, 0), (2, 2)]
  expect shown.source.new_files == 0
}

test "a file that reaches a replaced folder before it's watched is counted once" {
  var watch = watch_lab()
  (folder, finished) = each(("sent", 1), ("working", 0))
  io.rename("./{folder}", "away")
  io.make_folders("./{folder}")
  write_message("incoming/b.hl7")
  io.rename("incoming/b.hl7", "./{folder}/b.out")
  watch.session.catch_up()
  watch.run_for(1s)
  expect watch.board().totals
    == Totals { entered: 1, finished, present: 1 - finished, unaccounted: 0 }
}

test "a file that's found later in a run waits from then, whatever its change time" {
  var watch = watch_lab()
  io.make_folders("elsewhere/working")
  write_message("elsewhere/working/a")
  watch.run_for(1m)
  io.remove("working")
  io.rename("elsewhere/working", "working")
  watch.session.catch_up()
  expect watch.board().stages[1].longest_wait is some(wait) and wait.seconds < 1s
}

type Shelf = incoming | working | error

// What's done to a message while nobody watches, a second after the last thing.
type Handling = move(to: Shelf, is_renamed: Bool) | chmod | restart

type Handlings = List<Handling> where it.size <= 12

// The clock can't stand in for this, since a test may resume a little late after a call.
fn change_time(path: Path) -> Moment {
  file = file_details.metadata(path, follow: false) else panic("it's there")
  file.changed.moment()
}

test "across any restarts, a wait has no time from another folder, and an age never falls" (
  handlings: Handlings,
) {
  _ = watch_lab()
  var shelf = Shelf.incoming, name = 0, saved: Books? = none, oldest: Moment? = none
  write_message("incoming/0")
  var changed_at = change_time("incoming/0"), moved_at = changed_at
  for handling in handlings + [:restart] {
    _ = tasks.sleep(1s)
    path: Path = "./{shelf.name}/{name}"
    match handling {
      :move(to, is_renamed) => {
        if to == shelf and not is_renamed { continue }
        if is_renamed { name += 1 }
        io.rename(path, "./{to.name}/{name}")
        changed_at = change_time("./{to.name}/{name}")
        if to != shelf { moved_at = changed_at }
        shelf = to
      }
      :chmod => {
        file_details.chmod(path, 0o600)
        changed_at = change_time(path)
      }
      :restart => {
        var watch = match take saved {
          some(kept) => resume_lab(kept)
          none => watch_lab()
        }

        [journey] = journeys_of(watch.session) else panic("there's one message")
        began = Clock.now() - watch.now()
        oldest = oldest else changed_at
        expect began + journey.first_seen.at == oldest
        expect moved_at <= began + journey.stay.arrived.at <= changed_at
        saved = watch.saved()
      }
    }
  }
}

// A lock comes and goes in a folder, which makes a write to it. Another message may pass through
// both stages.
type GapStep = move(to: LabFolder, is_renamed: Bool) | chmod | lock(LabFolder) | other | restart

type GapSteps = List<GapStep> where it.size <= 12

test "no restart makes a stage flowing that has held a file too long, or stopped that hasn't" (
  steps: GapSteps,
) {
  settings = lab.settings(Thresholds { ..brisk, stall_after: 2.5s, slow_after: 1h })
  var watch = watch_lab(settings), folder = LabFolder.incoming, name = 0
  watch.write("incoming/0")

  // When the file came to its folder, and since when the books have known it to be there.
  var moved_at = change_time("incoming/0"), known_since: Moment? = moved_at
  var saved = watch.saved(), passed_at = moved_at
  for number, step in steps + [:restart] {
    _ = tasks.sleep(1s)
    path: Path = "./{folder.name}/{name}"
    match step {
      :move(to, is_renamed) => {
        if to == folder and not is_renamed { continue }
        if is_renamed { name += 1 }
        io.rename(path, "./{to.name}/{name}")
        if to != folder {
          (moved_at, known_since) = (change_time("./{to.name}/{name}"), none)
        }

        folder = to
      }
      :chmod => file_details.chmod(path, 0o600)
      :lock(beside) => {
        write_message("./{beside.name}/.lock")
        io.remove("./{beside.name}/.lock")
      }
      :other => {
        write_message("incoming/other")
        io.rename("incoming/other", "working/other")
        io.rename("working/other", "sent/other{number}")
        passed_at = Clock.now()
      }
      :restart => {
        watch = resume_lab(saved, settings)
        since = known_since else change_time(path)
        known_since = since
        if watch.board().stages.get(Int(folder)) is some(row) {
          expect row.status != :flowing or Clock.now() - max(since, passed_at) < 2.6s
          expect row.status != :stopped or Clock.now() - moved_at >= 2.5s
        }

        saved = watch.saved()
      }
    }
  }
}
