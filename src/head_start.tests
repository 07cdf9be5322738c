// What the books make of the change times of the files that are found at a start.
import ./board { Elapsed }
import ./diagnosis { Status }
import ./events { Identity }
import ./lab {
  Found, Lab, LabFolder, appeared, dated_survey, deleted, identity, lab_that_found, lab_that_saw,
  place, survey_of,
}
import ./sightings { no_later_than }

fn at_least(seconds: Duration) -> Elapsed { Elapsed { seconds, is_exact: false } }

test "the longest wait is that of the oldest change time, and the source has sent nothing" {
  var lab = lab_that_found([("working/a", 1, -1m), ("working/b", 2, -1h), ("working/c", 3, -1s)])
  board = lab.board_after(1s)
  expect board.stages[1].longest_wait == at_least(1h + 1s) and board.stages[1].status == :slow
  expect not board.source.is_quiet and board.source.since_last_file is none
  expect lab.board_after(119s).stages[1].status == :stopped
}

test "a change time that's later than the start counts as the start" {
  var lab = lab_that_found([("error/a", 1, 1h)])
  file = lab.board_after(1s).failed.files[0]
  expect file.age == at_least(1s) and file.wait == at_least(1s)
}

test "a file takes its age to the next folder, but not its wait, which is never timed" {
  var lab = lab_that_found([("incoming/a", 1, -1h), ("incoming/b", 2, -1m)])
  lab.pass("b", "incoming sent")
  lab.pass("a", "incoming error")
  board = lab.board_after(1s)
  expect board.failed.files is [file] and file.age == at_least(1h + 3s) and file.wait.seconds == 1s
  expect board.stages[0].flow.untimed == 2 and board.done.flow.untimed == 1
}

test "a file that's rewritten where it lies keeps the wait that it was found with" {
  var lab = lab_that_found([("working/a.wrk", 1, -1h)])
  lab.see(appeared("working/a.new", 2))
  lab.see(deleted("working/a.wrk"))
  row = lab.board_after(1s).stages[1]
  expect row.longest_wait == at_least(1h + 1s) and row.status == :slow
}

test "a message that's found beside a newer lock keeps its wait when that goes" {
  var lab = lab_that_found([("working/a.lock", 1, -1s), ("working/a.wrk", 2, -1h)])
  lab.see(deleted("working/a.lock"))
  expect lab.board_after(1s).stages[1].longest_wait == at_least(1h + 1s)
}

test "a copy in the next folder takes its original's age, but not its wait" {
  var lab = lab_that_found([("working/a", 1, -1h), ("error/a", 2, -1s)])
  lab.see(deleted("working/a"))
  file = lab.board_after(0s).failed.files[0]
  expect file.age == at_least(1h) and file.wait == at_least(1s)
}

test "a file that moved in the gap keeps its age, and waits from the move" {
  (changed_at, wait) = each((50s, 20s), (2h, 0s), (-1h, 1m))
  var lab = lab_that_saw(["working/a.hl7"], now: 10s)
  board = lab.restart(dated_survey([("error/a.err", 1, changed_at)]), ["working", "error"])
  expect board.failed.files is [file]
    and file.wait == at_least(wait)
    and file.age == Elapsed { seconds: 70s, is_exact: true }
}

test "a change time that's too early adds no time from another folder at a later restart" {
  var lab = lab_that_found([("working/a", 1, -1h)])
  for wait in [1m, 2m] {
    file = lab.restart(dated_survey([("error/a", 1, -1h)])).failed.files[0]
    expect file.wait == at_least(wait) and file.age == at_least(1h + wait)
  }
}

test "a saved file that has stayed in its folder keeps its wait" {
  (found, written) = each<(Found, List<Str>)>(
    (("working/a.hl7", 1, 0s), ["incoming", "working"]),   // untouched
    (("working/a.hl7", 1, -1h), ["incoming", "working"]),  // on a disk whose clock is behind
    (("working/a.hl7", 1, 1h), ["incoming", "working"]),   // or ahead
    (("working/a.hl7", 1, 50s), ["incoming", "error"]),    // with new permissions
    (("working/a.tmp", 1, 50s), ["working"]),              // renamed
    (("working/a.hl7", 9, 50s), ["working"]),              // restored
  )
  var lab = lab_that_saw(["working/a.hl7"], now: 10s)
  expect lab.restart(dated_survey([found]), written).stages[1].longest_wait == at_least(70s)
}

test "one that may have been out and back waits from its change time, and keeps its age" {
  (found, written) = each<(Found, List<Str>)>(
    (("error/a.err", 1, 50s), ["error"]),
    (("error/a.err", 1, 50s), ["incoming", "error"]),
    (("error/a.err2", 1, 50s), ["incoming", "error"]),
    (("error/a.err", 9, 50s), ["incoming", "error"]),
    (("error/a.err", 9, 50s), ["sent", "error"]),
  )
  var lab = lab_that_saw(["error/a.err"], now: 10s)
  expect lab.restart(dated_survey([found]), written).failed.files is [file]
    and file.wait == at_least(20s)
    and file.age == Elapsed { seconds: 70s, is_exact: true }
}

test "its stage is unclear from when it would have waited the stall time, until a file leaves" {
  var lab = lab_that_saw(["working/a.hl7"], now: 59s)
  expect lab.restart(dated_survey([("working/a.hl7", 1, 110s)]), ["working"]).stages[1].status
    == :flowing
  if each(false, true) {
    for event in [appeared("working/a.new", 2), deleted("working/a.hl7")] { lab.see(event) }
  }

  expect lab.board_after(1s).stages[1].status == :unclear
  lab.receive("b")
  lab.pass("b", "incoming working sent")
  expect lab.board_after(0s).stages[1].status == :flowing
}

test "its next wait starts afresh" {
  var lab = lab_that_saw(["incoming/a.hl7"], now: 1h)
  expect lab.restart(dated_survey([("incoming/a.hl7", 1, 1h + 59s)]), ["incoming"]).stages[0].status
    == :unclear
  lab.pass("a.hl7", "incoming working")
  expect lab.board_after(0s).stages[1].status == :flowing
}

test "a saved file whose arrival wasn't seen counts from an earlier change time" {
  var lab = Lab()
  lab.tracer.take_stock(survey_of([("error/a", 1)]), no_later_than(0s))
  file = lab.restart(dated_survey([("error/a", 1, -1h)])).failed.files[0]
  expect file.wait == at_least(61m) and file.age == at_least(61m)
}

test "a file that grew in the gap has been ready since its change time" {
  var lab = Lab()
  lab.see(:appeared(place("incoming/a"), Identity { ..identity(1), size: 1 }))
  (changed_at, status) = each((30s, Status.slow), (31s, Status.flowing))
  expect lab.restart(dated_survey([("incoming/a", 1, changed_at)])).stages[0].status == status
}

test "the source's new file counts from the restart, even once it's merged or forgotten" {
  var lab = Lab()
  board = lab.restart(dated_survey([("working/a", 1, 5s)]), ["working"])
  expect board.stages[1].longest_wait == at_least(55s) and board.source.since_last_file == 0s

  lab.now += 1s
  lab.see(appeared("sent/a", 2))
  lab.see(deleted("working/a"))
  if each(false, true) { lab.tracer.forget_finished_before(forever) }
  source = lab.board_after(1s).source
  expect source.since_last_file == 2s and source.new_files == 0
}

data File { folder: LabFolder, is_other_message: Bool }

type Files = List<File> where it.size <= 8

// Each unfinished file's name, whether it's present, its retries and its age.
fn Lab.histories(self) -> List<(Text, Bool, Int, Duration)> {
  files = @tracer.ledger.journeys.values().filter(file => file.fate() is not :finished)
  files.map(file => (file.name, file.left is none, file.retries.count, file.age(@now))).sorted()
}

test "files that are found together are connected just as if they'd been seen to come" (
  files: Files,
  deletions: List<Size>,
  seen_before_gap: Size?,
) {
  var watched = Lab(), late = Lab(), found = List<Found>()
  paths: List<Text> = List.filled_by(files.size, at => {
    // The names are in neither the order of the times nor its reverse.
    "{files[at].folder}/{if files[at].is_other_message { "b" } else { "a" }}.x{at * 3 % 8}"
  })

  saved = (seen_before_gap else 0) % (files.size + 1)
  for at, path in paths {
    // Files that were finished before a first start are no part of its books.
    if seen_before_gap is none and files[at].folder is :sent { continue }
    watched.now += 1s
    watched.see(appeared(path, at))
    if at < saved { late = copy watched }
    found.push((path, at, watched.now))
  }

  listing = found.sorted_by(((path, at, _)) => (Int(files[at].folder), path))
  if seen_before_gap is none {
    late.now = 1m
    late.tracer.take_stock(dated_survey(listing), no_later_than(late.now))
  } else {
    _ = late.restart(dated_survey(listing))
  }

  watched.now = late.now
  for deletion in deletions {
    if found.is_empty() { break }
    (path, _, _) = found.remove(deletion % found.size)
    watched.see(deleted(path))
    late.see(deleted(path))
  }

  expect late.tracer.ledger.totals() == watched.tracer.ledger.totals()
  expect late.histories() == watched.histories()
}

test "of two files with one change time, the one that's listed later is the copy" {
  var lab = lab_that_found([("incoming/a.hl7", 1, -1m), ("error/a.err", 2, -1m)])
  lab.see(deleted("incoming/a.hl7"))
  expect lab.board_after(0s).totals.entered == 1
}

test "change times don't order the failed files that aren't connected" {
  var lab = lab_that_found([("incoming/a", 1, -1s), ("error/a", 2, -1m), ("error/b", 3, -1h)])
  expect lab.board_after(0s).failed.files.map(file => file.name) == ["b", "a"]
}

test "a copy back under a saved file's name isn't merged into the failed file when it's lost" {
  var lab = lab_that_saw(["working/a.wrk"], now: 10s)
  (changed_at, unaccounted) = each((50s, 1), (30s, 0))
  found: List<Found> = [("working/a.wrk", 9, changed_at), ("error/a.err", 2, 40s)]
  _ = lab.restart(dated_survey(found), ["working", "error"])
  lab.see(deleted("working/a.wrk"))
  expect lab.board_after(0s).totals.unaccounted == unaccounted
}
