// What the books make of the change times of the files that are found at a start.
import ./lab { appeared, at_least, deleted, lab_that_found }

test "the longest wait is that of the oldest change time, and the source has sent nothing" {
  var lab = lab_that_found([("working/a", 1, -1m), ("working/b", 2, -1h), ("working/c", 3, -1s)])
  board = lab.board_after(1s)
  expect board.stages[1].longest_wait == at_least(1h + 1s) and board.stages[1].status == :slow
  expect not board.source.is_quiet and board.source.since_last_file is none
  expect lab.board_after(119s).stages[1].status == :stopped
}

test "a change time that's later than the start counts as the start" {
  var lab = lab_that_found([("error/a", 1, 1h)])
  file = lab.board_after(1s).failed.files[0]
  expect file.age == at_least(1s) and file.wait == at_least(1s)
}

test "a file takes its age to the next folder, but not its wait, which is never timed" {
  var lab = lab_that_found([("incoming/a", 1, -1h), ("incoming/b", 2, -1m)])
  lab.pass("b", "incoming sent")
  lab.pass("a", "incoming error")
  board = lab.board_after(1s)
  expect board.failed.files is [file] and file.age == at_least(1h + 3s) and file.wait.seconds == 1s
  expect board.stages[0].flow.untimed == 2 and board.done.flow.untimed == 1
}

test "a file that's rewritten where it lies keeps the wait that it was found with" {
  var lab = lab_that_found([("working/a.wrk", 1, -1h)])
  lab.see(appeared("working/a.new", 2))
  lab.see(deleted("working/a.wrk"))
  row = lab.board_after(1s).stages[1]
  expect row.longest_wait == at_least(1h + 1s) and row.status == :slow
}
