// What the books make of the folders as they're found at a restart.
import ./board_text { render }
import ./lab { appeared, deleted, lab_that_saw, moved_out, renamed, survey_of, tally }

test "a wait that spans the gap is untimed, and the age stays exact" {
  var lab = lab_that_saw(["working/a"])
  _ = lab.restart(survey_of([("working/a", 1)]))
  lab.pass("a", "working error")
  file = lab.board_after(0s).failed.files[0]
  expect file.age.seconds == 61s and file.age.is_exact
  expect file.latest_steps.map(step => step.wait is none) == [false, true]
}

test "after a gap of unknown length, every time that's carried is a lower bound" {
  var lab = lab_that_saw(["error/a", "working/b"])
  lab.see(moved_out("working/b"))
  lab.now += 5s
  board = lab.restart(survey_of([("error/a", 1)]), gap: none)
  for file in [board.failed.files[0], board.unaccounted.files[0]] {
    expect file.age.seconds == 5s and not file.age.is_exact and not file.wait.is_exact
  }

  // It was still heard to leave, so its return is a retry.
  lab.see(appeared("working/b", 2))
  lab.pass("b", "working error")
  expect lab.board_after(0s).failed.files[0].retries == 1
}

test "a file that's still in its folder keeps its wait and overtakes, whatever its identity" {
  var lab = lab_that_saw(["working/a.wrk", "working/b"])
  lab.see(deleted("working/b"))
  board = lab.restart(survey_of([(each("working/a.wrk", "working/a.tmp"), each(1, 9))]))
  expect tally(board.totals) == "2 = 0 + 1 + 1"
  expect board.overtaken.files is [file]
    and (file.wait.seconds, file.overtaken_by, file.latest_steps.size) == (1m, 1, 1)
}

test "a file is found by its identity before another can take its name or its stem" {
  var lab = lab_that_saw(["incoming/a.hl7"])
  if each(false, true) { lab.see(moved_out("incoming/a.hl7")) }
  board = lab.restart(survey_of([(each("incoming/a.hl7", "incoming/a.txt"), 9), ("error/z", 1)]))
  expect tally(board.totals) == "2 = 0 + 2 + 0" and board.failed.files[0].age.seconds == 1m
}

test "a file that was seen arriving before the gap can overtake after it" {
  var lab = lab_that_saw(["working/a", "working/b"])
  for _ in 0..2 {
    _ = lab.restart(survey_of([("working/a", 1), ("working/b", 2)]))
  }

  has_overflowed = each(false, true)
  if has_overflowed { lab.see(:notices_lost) }
  lab.pass("b", "working sent")
  expect lab.board_after(0s).overtaken.count == if has_overflowed { 0 } else { 1 }
}

test "an original that goes in the gap lives on in its copy in a stage" {
  var lab = lab_that_saw(["error/a"])
  lab.see(appeared("incoming/a", 2))
  expect tally(lab.restart(survey_of([("incoming/a", 2)])).totals) == "1 = 0 + 1 + 0"
}

test "a copy that was done at the save continues only an original that's still there" {
  var lab = lab_that_saw(["working/a", "working/b"])
  lab.see(appeared("sent/a", 3))
  lab.see(appeared("sent/b", 4))
  expect tally(lab.restart(survey_of([("working/b", 2), ("sent/a", 3), ("sent/b", 4)])).totals)
    == "4 = 2 + 1 + 1"
  lab.see(deleted("working/b"))
  expect tally(lab.board_after(0s).totals) == "3 = 2 + 0 + 1"
}

test "the window starts afresh, and has nothing from the gap or before it" {
  var lab = lab_that_saw(["working/a", "sent/b"])
  gap = each(0s, 3s)
  _ = lab.restart(survey_of([("sent/a", 1), ("sent/b", 2), ("sent/c", 3)]), gap: gap)
  board = lab.board_after(1s)
  expect board.window == 1s and board.watched_for == gap + 1s and board.gap == gap
  expect board.stages.all(row => row.flow.count == 0) and board.done.flow.count == 0
  expect board.source.new_files == 0 and board.source.since_last_file == 1s
  expect render(board).contains("unaccounted for.\nResumed after a gap of {gap.seconds()}.0s.\n")

  lab.receive("d")
  lab.pass("d", "incoming sent")
  later = lab.board_after(0s)
  expect later.source.new_files == 1 and later.done.flow.count == 1
}

test "a copy back in the gap is a retry though its file has another copy, and passes no stage" {
  var lab = lab_that_saw(["working/a.wrk"])
  for event in [renamed("working/a.wrk", "error/a.err"), appeared("sent/a.out", 2)] {
    lab.see(event)
  }

  board = lab.restart(survey_of([("working/a.wrk", 3), ("error/a.err", 1), ("sent/a.out", 2)]))
  expect board.stages[0].since_last_exit == 1m and board.source.since_last_file == 1m
  lab.pass("a.wrk", "working error")
  expect lab.board_after(0s).failed.files[0].retries == 1
}
