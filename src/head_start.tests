// What the books make of the change times of the files that are found at a start.
import ./board { Elapsed }
import ./diagnosis { Status }
import ./events { Identity }
import ./lab {
  Found, Lab, appeared, at_least, dated_survey, deleted, identity, lab_that_found, lab_that_saw,
  place, survey_of,
}
import ./sightings { no_later_than }

test "the longest wait is that of the oldest change time, and the source has sent nothing" {
  var lab = lab_that_found([("working/a", 1, -1m), ("working/b", 2, -1h), ("working/c", 3, -1s)])
  board = lab.board_after(1s)
  expect board.stages[1].longest_wait == at_least(1h + 1s) and board.stages[1].status == :slow
  expect not board.source.is_quiet and board.source.since_last_file is none
  expect lab.board_after(119s).stages[1].status == :stopped
}

test "a change time that's later than the start counts as the start" {
  var lab = lab_that_found([("error/a", 1, 1h)])
  file = lab.board_after(1s).failed.files[0]
  expect file.age == at_least(1s) and file.wait == at_least(1s)
}

test "a file takes its age to the next folder, but not its wait, which is never timed" {
  var lab = lab_that_found([("incoming/a", 1, -1h), ("incoming/b", 2, -1m)])
  lab.pass("b", "incoming sent")
  lab.pass("a", "incoming error")
  board = lab.board_after(1s)
  expect board.failed.files is [file] and file.age == at_least(1h + 3s) and file.wait.seconds == 1s
  expect board.stages[0].flow.untimed == 2 and board.done.flow.untimed == 1
}

test "a file that's rewritten where it lies keeps the wait that it was found with" {
  var lab = lab_that_found([("working/a.wrk", 1, -1h)])
  lab.see(appeared("working/a.new", 2))
  lab.see(deleted("working/a.wrk"))
  row = lab.board_after(1s).stages[1]
  expect row.longest_wait == at_least(1h + 1s) and row.status == :slow
}

test "a file that moved in the gap keeps its age, and waits from the move" {
  (changed_at, wait) = each((50s, 20s), (2h, 0s), (-1h, 1m))
  var lab = lab_that_saw(["working/a.hl7"], now: 10s)
  board = lab.restart(dated_survey([("error/a.err", 1, changed_at)]), ["working", "error"])
  expect board.failed.files is [file]
    and file.wait == at_least(wait)
    and file.age == Elapsed { seconds: 70s, is_exact: true }
}

test "a change time that's too early adds no time from another folder at a later restart" {
  var lab = lab_that_found([("working/a", 1, -1h)])
  for wait in [1m, 2m] {
    file = lab.restart(dated_survey([("error/a", 1, -1h)])).failed.files[0]
    expect file.wait == at_least(wait) and file.age == at_least(1h + wait)
  }
}

test "a saved file that has stayed in its folder keeps its wait" {
  (found, written) = each<(Found, List<Str>)>(
    (("working/a.hl7", 1, 0s), ["incoming", "working"]),   // untouched
    (("working/a.hl7", 1, -1h), ["incoming", "working"]),  // on a disk whose clock is behind
    (("working/a.hl7", 1, 1h), ["incoming", "working"]),   // or ahead
    (("working/a.hl7", 1, 50s), ["incoming", "error"]),    // with new permissions
    (("working/a.tmp", 1, 50s), ["working"]),              // renamed
    (("working/a.hl7", 9, 50s), ["working"]),              // restored
  )
  var lab = lab_that_saw(["working/a.hl7"], now: 10s)
  expect lab.restart(dated_survey([found]), written).stages[1].longest_wait == at_least(70s)
}

test "one that may have been out and back waits from its change time, and keeps its age" {
  (found, written) = each<(Found, List<Str>)>(
    (("error/a.err", 1, 50s), ["error"]),
    (("error/a.err", 1, 50s), ["incoming", "error"]),
    (("error/a.err2", 1, 50s), ["incoming", "error"]),
    (("error/a.err", 9, 50s), ["incoming", "error"]),
    (("error/a.err", 9, 50s), ["sent", "error"]),
  )
  var lab = lab_that_saw(["error/a.err"], now: 10s)
  expect lab.restart(dated_survey([found]), written).failed.files is [file]
    and file.wait == at_least(20s)
    and file.age == Elapsed { seconds: 70s, is_exact: true }
}

test "its stage is unclear from when it would have waited the stall time, until a file leaves" {
  var lab = lab_that_saw(["working/a.hl7"], now: 59s)
  expect lab.restart(dated_survey([("working/a.hl7", 1, 110s)]), ["working"]).stages[1].status
    == :flowing
  if each(false, true) {
    for event in [appeared("working/a.new", 2), deleted("working/a.hl7")] { lab.see(event) }
  }

  expect lab.board_after(1s).stages[1].status == :unclear
  lab.receive("b")
  lab.pass("b", "incoming working sent")
  expect lab.board_after(0s).stages[1].status == :flowing
}

test "its next wait starts afresh" {
  var lab = lab_that_saw(["incoming/a.hl7"], now: 1h)
  expect lab.restart(dated_survey([("incoming/a.hl7", 1, 1h + 59s)]), ["incoming"]).stages[0].status
    == :unclear
  lab.pass("a.hl7", "incoming working")
  expect lab.board_after(0s).stages[1].status == :flowing
}

test "a saved file whose arrival wasn't seen counts from an earlier change time" {
  var lab = Lab()
  lab.tracer.take_stock(survey_of([("error/a", 1)]), no_later_than(0s))
  file = lab.restart(dated_survey([("error/a", 1, -1h)])).failed.files[0]
  expect file.wait == at_least(61m) and file.age == at_least(61m)
}

test "a file that grew in the gap has been ready since its change time" {
  var lab = Lab()
  lab.see(:appeared(place("incoming/a"), Identity { ..identity(1), size: 1 }))
  (changed_at, status) = each((30s, Status.slow), (31s, Status.flowing))
  expect lab.restart(dated_survey([("incoming/a", 1, changed_at)])).stages[0].status == status
}

test "the source's new file counts from the restart, even once it's merged or forgotten" {
  var lab = Lab()
  board = lab.restart(dated_survey([("working/a", 1, 5s)]), ["working"])
  expect board.stages[1].longest_wait == at_least(55s) and board.source.since_last_file == 0s

  lab.now += 1s
  lab.see(appeared("sent/a", 2))
  lab.see(deleted("working/a"))
  if each(false, true) { lab.tracer.forget_finished_before(forever) }
  source = lab.board_after(1s).source
  expect source.since_last_file == 2s and source.new_files == 0
}
