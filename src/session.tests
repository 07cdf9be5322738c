// A whole watch on a fake disk, through holdups, overflows and folders that go away.
import file_details
import io
import sim
import ./board_text { render }
import ./journeys { Journey }
import ./lab
import ./lab_disk { brisk, lab_paths, overflow, watch_lab, watch_quiet_lab, write_message }
import ./ledger { Totals }

with lab_disk

// Other modules' tests reach into a session through these.
pub fn renew_watches(edit session: Session) { session.watcher.renew_watches() }

pub fn journeys_of(session: Session) -> List<Journey> { session.tracer.ledger.journeys.values() }

fn lab_addresses() -> Layout<Address> {
  lab_paths().map(path => Address { written: path.display(), resolved: path.display() })
}

pub fn save_and_read_back(edit session: Session) -> Books {
  books.decode(session.save(lab_addresses(), saved => copy saved), lab_addresses(), Naming {})
}

test "a wait that began just before notices were dropped isn't timed" {
  var watch = watch_lab()
  write_message("incoming/a")
  overflow(() => {
    io.rename("incoming/a", "working/a")
    io.rename("working/a", "incoming/a")
  })

  watch.run_for(1s)
  io.rename("incoming/a", "working/a")
  watch.run_for(1s)
  flow = watch.board().stages[0].flow
  expect flow.count == 1 and flow.median is none
}

test "a stage that was emptied while the watcher was held up isn't called stopped" {
  var watch = watch_lab()
  write_message("incoming/a")
  write_message("sent/b")
  watch.run_for(1s)

  // A move out of sight holds back the notices behind it for a moment.
  io.rename("sent/b", "elsewhere/b")
  io.rename("incoming/a", "sent/a")
  _ = tasks.sleep(5m)
  if each(false, true) { watch.session.advance(forever) }
  shown = watch.board()
  expect shown.stages[0].status == :idle and shown.totals.finished == 2
}

test "a stage that can't be watched has no status, and the others keep theirs" {
  var watch = watch_lab()
  write_message("incoming/a")
  write_message("working/b")
  watch.run_for(1s)
  io.rename("working", "elsewhere/working")
  watch.run_for(2m)
  shown = watch.board()
  expect shown.stages.map(row => row.status) == [:stopped, none]
  expect shown.delays_begin_at == "incoming" and shown.totals.unaccounted == 1
}

test "a worker's one name for its messages mixes up none of them in an overflow" {
  var watch = watch_lab()
  write_message("working/busy")
  write_message("incoming/b")
  watch.run_for(1s)
  overflow(() => {
    io.remove("working/busy")
    io.rename("incoming/b", "working/busy")
  })

  io.rename("working/busy", "sent/b")
  watch.run_for(1s)
  shown = watch.board()
  expect shown.unaccounted.files.map(file => file.name) == ["busy"] and shown.totals.entered == 2
  expect render(shown).contains("The kernel dropped notices 1 time,")
}

test "a file that's moved by a link, and moves on at once, keeps its entry" {
  var watch = watch_lab()
  write_message("incoming/a.hl7")
  watch.run_for(1s)
  file_details.make_hard_link("incoming/a.hl7", "working/job1")
  io.remove("incoming/a.hl7")
  io.rename("working/job1", "error/job1")
  watch.run_for(1s)
  shown = watch.board()
  expect shown.unaccounted.count == 0 and shown.totals.entered == 1
  expect shown.failed.files.map(file => file.age.seconds >= 2s) == [true]
}

test "the source isn't quiet while its files arrive unheard" {
  var watch = watch_lab()
  watch.run_for(5m)
  overflow(() => {
    write_message("incoming/a")
    io.rename("incoming/a", "working/a")
  })

  if each(false, true) { io.rename("working/a", "sent/a") }
  watch.run_for(1s)
  source = watch.board().source
  expect not source.is_quiet and source.new_files == 1
}

test "a file that goes out and comes back while the watcher is held up is retried" {
  var watch = watch_lab()
  write_message("working/a")
  watch.run_for(1s)
  for _ in 0..3 {
    io.rename("working/a", "elsewhere/a")
    io.rename("elsewhere/a", "working/a")
  }

  _ = tasks.sleep(1s)
  watch.run_for(1s)
  expect watch.board().retry_loops.files.map(file => file.retries) == [3]
}

test "a lost message isn't finished by the next, whose name differs only in its number" {
  var watch = watch_lab(lab.settings(brisk))
  watch.write("incoming/LAB.ORU.1.hl7")
  watch.move("incoming/LAB.ORU.1.hl7", "working/LAB.ORU.1.wrk")
  io.remove("working/LAB.ORU.1.wrk")
  watch.run_for(100ms)
  watch.write("incoming/LAB.ORU.2.hl7")
  watch.move("incoming/LAB.ORU.2.hl7", "working/LAB.ORU.2.wrk")
  watch.move("working/LAB.ORU.2.wrk", "sent/LAB.ORU.2.hl7")
  shown = watch.board()
  expect shown.totals == Totals { entered: 2, finished: 1, present: 0, unaccounted: 1 }
  expect shown.unaccounted.files is [lost] and lost.name == "LAB.ORU.1.wrk" and lost.retries == 0
}

test "a stage that dies near the end of an unordered batch is unclear until another file comes" {
  var watch = watch_lab(lab.settings(brisk))
  for name in ["a", "b", "c", "d", "e"] {
    watch.write("incoming/{name}")
    watch.move("incoming/{name}", "working/{name}")
  }

  for name in ["c", "d", "e"] { watch.move("working/{name}", "sent/{name}") }
  watch.run_for(1.4s)
  expect watch.board().stages[1].status == :flowing

  watch.run_for(1s)
  shown = watch.board()
  expect shown.stages[1].status == :unclear and shown.delays_begin_at is none
  expect shown.overtaken.files.map(file => file.name) == ["a", "b"]

  is_alive = each(true, false)
  watch.write("incoming/f")
  watch.move("incoming/f", "working/f")
  if is_alive { watch.move("working/f", "sent/f") } else { watch.run_for(2.4s) }
  expect watch.board().stages[1].status == if is_alive { :flowing } else { :stopped }
}

test "a file that's moved straight into a later stage leaves the source quiet" {
  var watch = watch_quiet_lab(old_files: 0)
  watch.write("elsewhere/a.hl7")
  watch.move("elsewhere/a.hl7", "working/a.hl7")
  shown = watch.board()
  expect shown.totals == Totals { entered: 1, finished: 0, present: 1, unaccounted: 0 }
  expect shown.source.new_files == 0 and shown.source.is_quiet
}

test "steps are timed while a slow save is under way" {
  sim.set_max_delay(0ms)
  var watch = watch_lab()
  _ = tasks.all(
    () => watch.session.save(lab_addresses(), _ => tasks.sleep(5s)),
    () => {
      write_message("incoming/a")
      _ = tasks.sleep(2s)
      io.rename("incoming/a", "sent/a")
    },
  )

  expect watch.board().done.flow.median == 2s
}

test "a file that reaches a replaced folder before it's watched is counted once" {
  var watch = watch_lab()
  (folder, finished) = each(("sent", 1), ("working", 0))
  io.rename("./{folder}", "away")
  io.make_folders("./{folder}")
  write_message("incoming/b.hl7")
  io.rename("incoming/b.hl7", "./{folder}/b.out")
  watch.session.catch_up()
  watch.run_for(1s)
  expect watch.board().totals
    == Totals { entered: 1, finished, present: 1 - finished, unaccounted: 0 }
}
