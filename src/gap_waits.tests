// The waits, stall clocks and statuses that a restart works out for its gap.
import file_details
import io
import tasks
import server/scenarios { wait }
import ./board { Elapsed }
import ./books { Books }
import ./diagnosis { Status, Thresholds }
import ./events { Identity }
import ./lab {
  Found, Lab, LabFolder, appeared, at_least, dated_survey, deleted, identity, lab_that_found,
  lab_that_saw, moved_out, place, renamed, survey_of,
}
import ./lab_command {
  cells, expect_stage, is_about, keeping_books, last_board, move, pass, restart, start_watching,
  step, stop, with_lab, write,
}
import ./lab_disk { brisk, resume_lab, watch_lab, write_message }
import ./session { journeys_of }
import ./sightings { no_later_than }

test "a file that moved in the gap keeps its age, and waits from the move" {
  (changed_at, wait) = each((50s, 20s), (2h, 0s), (-1h, 1m))
  var lab = lab_that_saw(["working/a.hl7"], now: 10s)
  board = lab.restart(dated_survey([("error/a.err", 1, changed_at)]), ["working", "error"])
  expect board.failed.files is [file]
    and file.wait == at_least(wait)
    and file.age == Elapsed { seconds: 70s, is_exact: true }
}

test "a change time that's too early adds no time from another folder at a later restart" {
  var lab = lab_that_found([("working/a", 1, -1h)])
  for wait in [1m, 2m] {
    file = lab.restart(dated_survey([("error/a", 1, -1h)])).failed.files[0]
    expect file.wait == at_least(wait) and file.age == at_least(1h + wait)
  }
}

test "a saved file that has stayed in its folder keeps its wait" {
  (found, written) = each<(Found, List<Str>)>(
    (("working/a.hl7", 1, 0s), ["incoming", "working"]),   // untouched
    (("working/a.hl7", 1, -1h), ["incoming", "working"]),  // on a disk whose clock is behind
    (("working/a.hl7", 1, 1h), ["incoming", "working"]),   // or ahead
    (("working/a.hl7", 1, 50s), ["incoming", "error"]),    // with new permissions
    (("working/a.tmp", 1, 50s), ["working"]),              // renamed
    (("working/a.hl7", 9, 50s), ["working"]),              // restored
  )
  var lab = lab_that_saw(["working/a.hl7"], now: 10s)
  expect lab.restart(dated_survey([found]), written).stages[1].longest_wait == at_least(70s)
}

test "one that may have been out and back waits from its change time, and keeps its age" {
  (found, written) = each<(Found, List<Str>)>(
    (("error/a.err", 1, 50s), ["error"]),
    (("error/a.err", 1, 50s), ["incoming", "error"]),
    (("error/a.err2", 1, 50s), ["incoming", "error"]),
    (("error/a.err", 9, 50s), ["incoming", "error"]),
    (("error/a.err", 9, 50s), ["sent", "error"]),
  )
  var lab = lab_that_saw(["error/a.err"], now: 10s)
  expect lab.restart(dated_survey([found]), written).failed.files is [file]
    and file.wait == at_least(20s)
    and file.age == Elapsed { seconds: 70s, is_exact: true }
}

test "its stage is unclear from when it would have waited the stall time, until a file leaves" {
  var lab = lab_that_saw(["working/a.hl7"], now: 59s)
  expect lab.restart(dated_survey([("working/a.hl7", 1, 110s)]), ["working"]).stages[1].status
    == :flowing
  if each(false, true) {
    for event in [appeared("working/a.new", 2), deleted("working/a.hl7")] { lab.see(event) }
  }

  expect lab.board_after(1s).stages[1].status == :unclear
  lab.receive("b")
  lab.pass("b", "incoming working sent")
  expect lab.board_after(0s).stages[1].status == :flowing
}

test "its next wait starts afresh" {
  var lab = lab_that_saw(["incoming/a.hl7"], now: 1h)
  expect lab.restart(dated_survey([("incoming/a.hl7", 1, 1h + 59s)]), ["incoming"]).stages[0].status
    == :unclear
  lab.pass("a.hl7", "incoming working")
  expect lab.board_after(0s).stages[1].status == :flowing
}

test "a saved file whose arrival wasn't seen counts from an earlier change time" {
  var lab = Lab()
  lab.tracer.take_stock(survey_of([("error/a", 1)]), no_later_than(0s))
  file = lab.restart(dated_survey([("error/a", 1, -1h)])).failed.files[0]
  expect file.wait == at_least(61m) and file.age == at_least(61m)
}

test "a file that grew in the gap has been ready since its change time" {
  var lab = Lab()
  lab.see(:appeared(place("incoming/a"), Identity { ..identity(1), size: 1 }))
  (changed_at, status) = each((30s, Status.slow), (31s, Status.flowing))
  expect lab.restart(dated_survey([("incoming/a", 1, changed_at)])).stages[0].status == status
}

test "the source's new file counts from the restart, even once it's merged or forgotten" {
  var lab = Lab()
  board = lab.restart(dated_survey([("working/a", 1, 5s)]), ["working"])
  expect board.stages[1].longest_wait == at_least(55s) and board.source.since_last_file == 0s

  lab.now += 1s
  lab.see(appeared("sent/a", 2))
  lab.see(deleted("working/a"))
  if each(false, true) { lab.tracer.forget_finished_before(forever) }
  source = lab.board_after(1s).source
  expect source.since_last_file == 2s and source.new_files == 0
}

// Whether each stage's stall clock starts again, if a file that was at `saved` leaves these behind.
fn restarted_clocks(saved: Str, found: [(Str, Int)]) -> List<Bool> {
  var lab = lab_that_saw(["working/a"])
  lab.see(if saved == "missing" { moved_out("working/a") } else { renamed("working/a", saved) })
  lab.restart(survey_of(found)).stages.map(row => row.since_last_exit == 0s)
}

test "a stall clock starts again just if a file has left its stage or got past it" {
  expect restarted_clocks("incoming/a", [("incoming/z", 1)]) == [false, false]
  expect restarted_clocks("incoming/a", [("incoming/a", 9)]) == [false, false]
  expect restarted_clocks("incoming/a", []) == [true, false]
  expect restarted_clocks("incoming/a", [(each("working/a", "error/a"), 1)]) == [true, false]
  expect restarted_clocks("incoming/a", [("sent/a", 1)]) == [true, true]
  expect restarted_clocks("working/a.wrk", [("incoming/a", 1)]) == [false, true]
  expect restarted_clocks("working/a.wrk", [("sent/a", 9)]) == [false, true]
  expect restarted_clocks("working/a.wrk", [("working/a.wrk", 1), ("sent/a", 9)]) == [false, true]
  expect restarted_clocks("error/a", [("working/a", 1)]) == [false, false]
  expect restarted_clocks("error/a", [("sent/a", 1)]) == [false, true]
  expect restarted_clocks("missing", [("sent/a", 1)]) == [false, false]
  expect restarted_clocks("sent/a", [("working/a", 1)]) == [false, false]
  expect restarted_clocks("sent/a", [("incoming/b", 2), ("error/c", 3)]) == [false, false]
  expect restarted_clocks("sent/a", [("working/b", 2)]) == [true, false]
  expect restarted_clocks("sent/a", [("sent/b", 2)]) == [true, true]
}

type Shelf = incoming | working | error

// What's done to a message while nobody watches, a second after the last thing.
type Handling = move(to: Shelf, is_renamed: Bool) | chmod | restart

type Handlings = List<Handling> where it.size <= 12

// The clock can't stand in for this, since a test may resume a little late after a call.
fn change_time(path: Path) -> Moment {
  file = file_details.metadata(path, follow: false) else panic("it's there")
  file.changed.moment()
}

test "across any restarts, a wait has no time from another folder, and an age never falls" (
  handlings: Handlings,
) with lab_disk {
  _ = watch_lab()
  var shelf = Shelf.incoming, name = 0, saved: Books? = none, oldest: Moment? = none
  write_message("incoming/0")
  var changed_at = change_time("incoming/0"), moved_at = changed_at
  for handling in handlings + [:restart] {
    _ = tasks.sleep(1s)
    path: Path = "./{shelf.name}/{name}"
    match handling {
      :move(to, is_renamed) => {
        if to == shelf and not is_renamed { continue }
        if is_renamed { name += 1 }
        io.rename(path, "./{to.name}/{name}")
        changed_at = change_time("./{to.name}/{name}")
        if to != shelf { moved_at = changed_at }
        shelf = to
      }
      :chmod => {
        file_details.chmod(path, 0o600)
        changed_at = change_time(path)
      }
      :restart => {
        var watch = match take saved {
          some(kept) => resume_lab(kept)
          none => watch_lab()
        }

        [journey] = journeys_of(watch.session) else panic("there's one message")
        began = Clock.now() - watch.now()
        oldest = oldest else changed_at
        expect began + journey.first_seen.at == oldest
        expect moved_at <= began + journey.stay.arrived.at <= changed_at
        saved = watch.saved()
      }
    }
  }
}

// A lock comes and goes in a folder, which makes a write to it. Another message may pass through
// both stages.
type GapStep = move(to: LabFolder, is_renamed: Bool) | chmod | lock(LabFolder) | other | restart

type GapSteps = List<GapStep> where it.size <= 12

test "no restart makes a stage flowing that has held a file too long, or stopped that hasn't" (
  steps: GapSteps,
) with lab_disk {
  settings = lab.settings(Thresholds { ..brisk, stall_after: 2.5s, slow_after: 1h })
  var watch = watch_lab(settings), folder = LabFolder.incoming, name = 0
  watch.write("incoming/0")

  // When the file came to its folder, and since when the books have known it to be there.
  var moved_at = change_time("incoming/0"), known_since: Moment? = moved_at
  var saved = watch.saved(), passed_at = moved_at
  for number, step in steps + [:restart] {
    _ = tasks.sleep(1s)
    path: Path = "./{folder.name}/{name}"
    match step {
      :move(to, is_renamed) => {
        if to == folder and not is_renamed { continue }
        if is_renamed { name += 1 }
        io.rename(path, "./{to.name}/{name}")
        if to != folder {
          (moved_at, known_since) = (change_time("./{to.name}/{name}"), none)
        }

        folder = to
      }
      :chmod => file_details.chmod(path, 0o600)
      :lock(beside) => {
        write_message("./{beside.name}/.lock")
        io.remove("./{beside.name}/.lock")
      }
      :other => {
        write_message("incoming/other")
        io.rename("incoming/other", "working/other")
        io.rename("working/other", "sent/other{number}")
        passed_at = Clock.now()
      }
      :restart => {
        watch = resume_lab(saved, settings)
        since = known_since else change_time(path)
        known_since = since
        if watch.board().stages.get(Int(folder)) is some(row) {
          expect row.status != :flowing or Clock.now() - max(since, passed_at) < 2.6s
          expect row.status != :stopped or Clock.now() - moved_at >= 2.5s
        }

        saved = watch.saved()
      }
    }
  }
}

test "a file that gets past a stage in the gap starts its stall clock again" with scenarios {
  with_lab(() => {
    var process = start_watching(keeping_books)
    written_at = Clock.now()
    write("lab/incoming/a.hl7")
    pass("a.hl7", "incoming working")
    _ = stop(process)
    write("lab/incoming/b.hl7")
    pass("b.hl7", "incoming working sent")
    wait(3.5s)

    process = start_watching(keeping_books, every: 2500ms)
    expect cells(process.stdout(), "working") is [_, "slow", "1", waiting, ..]
      and "≥3.5s" < waiting < "≥4.5s"
    expect not process.stdout().contains("QUIET")
    wait(2.5s)
    expect cells(last_board(process.stdout()), "working")[1] == "stopped"

    wait(written_at + 10.05s - Clock.now())
    pass("a.hl7", "working sent")
    board = last_board(stop(process))
    expect cells(board, "working") is [.., "1", _, "-", "-", "1"]
    expect cells(board, "sent") is [_, "1", _, "10.0s", "10.0s", "0"]
  })
}

test "a file that came in the gap has waited since then, and the source isn't quiet"
    with scenarios {
  with_lab(() => {
    _ = stop(start_watching(keeping_books))
    write("lab/incoming/n.hl7")
    wait(2.9s)
    board = restart()
    expect_stage(board, "incoming", "stopped", 3.0)
    expect board.contains("The latest came 0.0s ago.") and not board.contains("QUIET")
    expect board.contains("1 entered = 0 finished + 1 present + 0 unaccounted for.")
  })
}

test "a trip in the gap shortens a wait, new permissions don't, and neither changes an age"
    with scenarios {
  with_lab(() => {
    process = start_watching(keeping_books)
    written_at = Clock.now()
    write("lab/incoming/a.hl7")
    pass("a.hl7", "incoming error")
    _ = stop(process)
    is_trip = each(false, true)
    if is_trip { pass("a.hl7", "error working") }
    wait(written_at + 5s - Clock.now())
    if is_trip {
      pass("a.hl7", "working error")
    } else {
      step(() => file_details.chmod("lab/error/a.hl7", 0o600))
    }

    wait(written_at + 8.05s - Clock.now())
    board = restart()
    expect board.contains("a.hl7: age 8.0s")
    expect cells(board, "error") is [_, "1", waiting, ..]
      and is_about(waiting, if is_trip { 3.0 } else { 7.8 })
  })
}

test "a restart doesn't clear a stopped stage whose file may have been out and back"
    with scenarios {
  with_lab(() => {
    var process = start_watching(keeping_books)
    write("lab/incoming/a.hl7")
    wait(3s)
    expect cells(last_board(stop(process)), "incoming")[1] == "stopped"
    changed_at = Clock.now()
    step(() => file_details.chmod("lab/incoming/a.hl7", 0o600))
    write("lab/incoming/b.hl7")
    expect_stage(restart(), "incoming", "unclear", 0.1)

    process = start_watching(keeping_books, every: 100ms)
    expect_stage(last_board(process.stdout()), "incoming", "unclear", 0.4)
    for (after, status) in [(1.3s, "slow"), (2.5s, "stopped")] {
      wait(changed_at + after - Clock.now())
      expect cells(last_board(process.stdout()), "incoming")[1] == status
    }
  })
}

test "a gap that's spent in the done folder isn't a wait, but one before a rename is"
    with scenarios {
  (spent_in, status, waiting) = each(("sent", "unclear", 0.0), ("working", "stopped", 3.0))
  with_lab(() => {
    process = start_watching(keeping_books)
    write("lab/incoming/a.hl7")
    pass("a.hl7", "incoming working")
    _ = stop(process)
    if spent_in == "sent" { move("working/a.hl7", "sent/a.hl7") }
    wait(3s)
    move("{spent_in}/a.hl7", "working/a.wrk")
    board = restart()
    expect_stage(board, "working", status, waiting)
    expect board.contains("1 entered = 0 finished + 1 present + 0 unaccounted for.")
  })
}

test "a file that left early in a long gap doesn't clear its stage either" with scenarios {
  (left_before, status) = each((3s, "unclear"), (0s, "flowing"))
  with_lab(() => {
    process = start_watching(keeping_books)
    for name in ["b.hl7", "a.hl7"] { write("lab/incoming/{name}") }
    _ = stop(process)
    wait(3s - left_before)
    pass("b.hl7", each("incoming sent", "incoming error"))
    wait(left_before)
    step(() => file_details.chmod("lab/incoming/a.hl7", 0o600))
    write("lab/incoming/c.hl7")
    for _ in 0..2 { expect cells(restart(), "incoming")[1] == status }
  })
}
