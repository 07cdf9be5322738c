// What the books make of the folders as they're found at a restart.
import io
import json
import sim
import system
import server/scenarios { run_command, wait }
import ./board_text { render }
import ./lab { appeared, deleted, lab_that_saw, moved_out, renamed, survey_of, tally }
import ./lab_command {
  cells, delete, keeping_books, lab_folders, last_board, move, pass, restart, start_watching, step,
  stop, with_lab, write,
}
import ./lab_disk { overflow, resume_lab, watch_lab, write_message }
import ./ledger { Totals }

test "a wait that spans the gap is untimed, and the age stays exact" {
  var lab = lab_that_saw(["working/a"])
  _ = lab.restart(survey_of([("working/a", 1)]))
  lab.pass("a", "working error")
  file = lab.board_after(0s).failed.files[0]
  expect file.age.seconds == 61s and file.age.is_exact
  expect file.latest_steps.map(step => step.wait is none) == [false, true]
}

test "after a gap of unknown length, every time that's carried is a lower bound" {
  var lab = lab_that_saw(["error/a", "working/b"])
  lab.see(moved_out("working/b"))
  lab.now += 5s
  board = lab.restart(survey_of([("error/a", 1)]), gap: none)
  for file in [board.failed.files[0], board.unaccounted.files[0]] {
    expect file.age.seconds == 5s and not file.age.is_exact and not file.wait.is_exact
  }

  // It was still heard to leave, so its return is a retry.
  lab.see(appeared("working/b", 2))
  lab.pass("b", "working error")
  expect lab.board_after(0s).failed.files[0].retries == 1
}

test "a file that's still in its folder keeps its wait and overtakes, whatever its identity" {
  var lab = lab_that_saw(["working/a.wrk", "working/b"])
  lab.see(deleted("working/b"))
  board = lab.restart(survey_of([(each("working/a.wrk", "working/a.tmp"), each(1, 9))]))
  expect tally(board.totals) == "2 = 0 + 1 + 1"
  expect board.overtaken.files is [file]
    and (file.wait.seconds, file.overtaken_by, file.latest_steps.size) == (1m, 1, 1)
}

test "a file is found by its identity before another can take its name or its stem" {
  var lab = lab_that_saw(["incoming/a.hl7"])
  if each(false, true) { lab.see(moved_out("incoming/a.hl7")) }
  board = lab.restart(survey_of([(each("incoming/a.hl7", "incoming/a.txt"), 9), ("error/z", 1)]))
  expect tally(board.totals) == "2 = 0 + 2 + 0" and board.failed.files[0].age.seconds == 1m
}

test "a file that was seen arriving before the gap can overtake after it" {
  var lab = lab_that_saw(["working/a", "working/b"])
  for _ in 0..2 {
    _ = lab.restart(survey_of([("working/a", 1), ("working/b", 2)]))
  }

  has_overflowed = each(false, true)
  if has_overflowed { lab.see(:notices_lost) }
  lab.pass("b", "working sent")
  expect lab.board_after(0s).overtaken.count == if has_overflowed { 0 } else { 1 }
}

test "an original that goes in the gap lives on in its copy in a stage" {
  var lab = lab_that_saw(["error/a"])
  lab.see(appeared("incoming/a", 2))
  expect tally(lab.restart(survey_of([("incoming/a", 2)])).totals) == "1 = 0 + 1 + 0"
}

test "a copy that was done at the save continues only an original that's still there" {
  var lab = lab_that_saw(["working/a", "working/b"])
  lab.see(appeared("sent/a", 3))
  lab.see(appeared("sent/b", 4))
  expect tally(lab.restart(survey_of([("working/b", 2), ("sent/a", 3), ("sent/b", 4)])).totals)
    == "4 = 2 + 1 + 1"
  lab.see(deleted("working/b"))
  expect tally(lab.board_after(0s).totals) == "3 = 2 + 0 + 1"
}

test "the window starts afresh, and has nothing from the gap or before it" {
  var lab = lab_that_saw(["working/a", "sent/b"])
  gap = each(0s, 3s)
  _ = lab.restart(survey_of([("sent/a", 1), ("sent/b", 2), ("sent/c", 3)]), gap: gap)
  board = lab.board_after(1s)
  expect board.window == 1s and board.watched_for == gap + 1s and board.gap == gap
  expect board.stages.all(row => row.flow.count == 0) and board.done.flow.count == 0
  expect board.source.new_files == 0 and board.source.since_last_file == 1s
  expect render(board).contains("unaccounted for.\nResumed after a gap of {gap.seconds()}.0s.\n")

  lab.receive("d")
  lab.pass("d", "incoming sent")
  later = lab.board_after(0s)
  expect later.source.new_files == 1 and later.done.flow.count == 1
}

test "a copy back in the gap is a retry though its file has another copy, and passes no stage" {
  var lab = lab_that_saw(["working/a.wrk"])
  for event in [renamed("working/a.wrk", "error/a.err"), appeared("sent/a.out", 2)] {
    lab.see(event)
  }

  board = lab.restart(survey_of([("working/a.wrk", 3), ("error/a.err", 1), ("sent/a.out", 2)]))
  expect board.stages[0].since_last_exit == 1m and board.source.since_last_file == 1m
  lab.pass("a.wrk", "working error")
  expect lab.board_after(0s).failed.files[0].retries == 1
}

test "the count of overflows and overtakes that no board has shown are carried on" with lab_disk {
  var watch = watch_lab()
  overflow(() => write_message("incoming/a"))
  watch.run_for(1s)
  watch.write("incoming/b")
  watch.move("incoming/b", "sent/b")
  watch = resume_lab(watch.saved())
  watch.run_for(30s)
  shown = watch.board()
  expect shown.overflows == 1 and shown.overtaken.files.map(file => file.overtaken_by) == [1]
}

// Finishes every file in working just before a listing.
type HastyWorker { lists_before: Int }

HastyWorker is Fs {
  forward begin, read, write, list_with_stat, stat_path, prefetch
  forward mkdir, mkdir_above, rename, remove

  fn list(edit self, at: system.At) -> Fs.list {
    if @lists_before == 0 {
      for name in ["1", "2"] {
        io.rename("working/{name}", "sent/out{name}") catch e { panic("couldn't move: {e}") }
      }
    }

    @lists_before -= 1
    Fs.list(at)
  }
}

test "a step during the restart's own survey is told from the gap's steps" with lab_disk {
  var watch = watch_lab()
  watch.write("incoming/a")
  saved = watch.saved()
  io.rename("incoming/a", "working/1")
  write_message("working/2")
  var worker = HastyWorker { lists_before: each(0..4) }
  watch = with Fs = edit worker { resume_lab(saved) }
  watch.run_for(100ms)
  shown = watch.board()
  expect shown.totals == Totals { entered: 2, finished: 2, present: 0, unaccounted: 0 }
  expect shown.stages.map(row => (row.flow.count, row.flow.untimed)) == [(0, 0), (2, 2)]
  expect shown.source.new_files == 0
}

test "a loss and a retry loop outlast restarts, and the gap counts toward the loop's end"
    with scenarios {
  with_lab(() => {
    var process = start_watching(keeping_books)
    write("lab/incoming/lost.hl7")
    delete("lab/incoming/lost.hl7")
    written_at = Clock.now()
    write("lab/incoming/bad.hl7")
    for _ in 0..3 { pass("bad.hl7", "incoming error incoming") }
    _ = stop(process)

    age = (Clock.now() - written_at).float_seconds()
    board = json.parse(restart("--json"))
    expect board.at("totals").json() == `{"entered":2,"finished":0,"present":1,"unaccounted":1}`
    expect board.at("unaccounted").at("files").item(0).at("name").text() == "lost.hl7"
    bad = board.at("retry_loops").at("files").item(0)
    expect bad.at("retries").int() == 3 and bad.at("age").at("is_exact").bool()
    expect (bad.at("age").at("seconds").float() - age).abs() < 0.2

    wait(3s)
    process = start_watching(keeping_books)
    later = process.stdout()
    expect later.contains("Resumed after a gap of 3.0s.") and not later.contains("RETRY LOOP")
    expect later.contains("STOPPED: incoming") and later.contains("QUIET SOURCE")

    pass("bad.hl7", "incoming error incoming")
    last = last_board(stop(process))
    expect last.contains("RETRY LOOP") and last.contains(", 4 retries")
    expect last.contains("Resumed after a gap of 3.0s.")
  })
}

test "each file is found again after a gap, whose steps aren't in the window" with scenarios {
  with_lab(() => {
    var process = start_watching(keeping_books)
    for name in ["a.hl7", "b.hl7", "c.hl7", "d.hl7"] {
      write("lab/incoming/{name}")
      pass(name, "incoming working")
    }

    _ = stop(process)
    move("working/a.hl7", "sent/x.out")
    step(() => io.copy_file("lab/working/b.hl7", "lab/sent/b.out"))
    delete("lab/working/b.hl7")
    delete("lab/working/c.hl7")
    pass("d.hl7", "working incoming")
    write("lab/incoming/e.hl7")
    write("lab/sent/f.out")

    process = start_watching(keeping_books)
    (board, totals) = (process.stdout(), "6 entered = 3 finished + 2 present + 1 unaccounted for.")
    expect board.contains(totals) and board.contains("Unaccounted for: 1\n  c.hl7")
    expect board.contains(": 0 files from the source.")
    for folder in ["incoming", "working", "error", "sent"] {
      expect cells(board, folder) is [.., "0", _, "-", "-", "0"]
    }

    pass("d.hl7", "incoming error")
    expect last_board(stop(process))
      .lines()
      .any(line => line.starts_with("  d.hl7") and line.ends_with(", 1 retry"))
    expect restart().contains(totals)
  })
}

test "a clock that's set back makes no gap, and leaves the ages as lower bounds" with scenarios {
  sim.set_max_delay(0ms)
  with_lab(() => {
    process = start_watching(keeping_books)
    write("lab/incoming/a.hl7")
    pass("a.hl7", "incoming error")
    wait(4.74s)  // The two steps and the last survey make that 5s.
    expect stop(process).contains("a.hl7: age 5.0s")
    scenarios.move_clock(-1h)
    board = restart()
    expect board.contains("Resumed after a gap of 0.0s.") and board.contains("a.hl7: age ≥5.0s")
  })
}

test "the time in all includes the gaps, and --for counts one run" with scenarios {
  with_lab(() => {
    command = "{lab_folders} --state keep/books --for 5s --every 1h"
    expect not run_command(command).stdout.contains("Resumed")
    wait(1m)
    board = last_board(run_command(command).stdout)
    expect board.contains("In all 1m10s") and board.contains("In the last 5.")
  })
}
