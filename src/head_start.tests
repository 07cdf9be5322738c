// What the books make of the change times of the files that are found at a start.
import ./board { Board, Elapsed }
import ./events { Survey }
import ./lab { Lab, appeared, deleted, place, renamed, survey_of }
import ./sightings { no_later_than }

// A file's path, its inode and its change time.
type Found = (Str, Int, Duration)

fn dated_survey(files: [Found]) -> Survey {
  var survey = survey_of(files.map(((path, inode, _)) => (path, inode)))
  for (path, _, changed_at) in files { survey.change_times[place(path)] = changed_at }
  survey
}

fn lab_with(files: [Found]) -> Lab {
  var lab = Lab()
  lab.tracer.take_stock(dated_survey(files), no_later_than(0s))
  lab
}

fn at_least(seconds: Duration) -> Elapsed { Elapsed { seconds, is_exact: false } }

test "the longest wait is that of the oldest change time, and the source has sent nothing" {
  var lab = lab_with([("working/a", 1, -1m), ("working/b", 2, -1h), ("working/c", 3, -1s)])
  board = lab.board_after(1s)
  expect board.stages[1].longest_wait == at_least(1h + 1s) and board.stages[1].status == :slow
  expect not board.source.is_quiet and board.source.since_last_file is none
  expect lab.board_after(119s).stages[1].status == :stopped
}

test "a change time that's later than the start counts as the start" {
  var lab = lab_with([("error/a", 1, 1h)])
  file = lab.board_after(1s).failed.files[0]
  expect file.age == at_least(1s) and file.wait == at_least(1s)
}

test "a file takes its age to the next folder, but not its wait, which is never timed" {
  var lab = lab_with([("incoming/a", 1, -1h), ("incoming/b", 2, -1m)])
  lab.pass("b", "incoming sent")
  lab.pass("a", "incoming error")
  board = lab.board_after(1s)
  expect board.failed.files is [file] and file.age == at_least(1h + 3s) and file.wait.seconds == 1s
  expect board.stages[0].flow.untimed == 2 and board.done.flow.untimed == 1
}

test "a file that's rewritten where it lies keeps the wait that it was found with" {
  var lab = lab_with([("working/a.wrk", 1, -1h)])
  lab.see(appeared("working/a.new", 2))
  lab.see(deleted("working/a.wrk"))
  row = lab.board_after(1s).stages[1]
  expect row.longest_wait == at_least(1h + 1s) and row.status == :slow
}

test "a message that's found beside a newer lock keeps its wait when that goes" {
  var lab = lab_with([("working/a.lock", 1, -1s), ("working/a.wrk", 2, -1h)])
  lab.see(deleted("working/a.lock"))
  expect lab.board_after(1s).stages[1].longest_wait == at_least(1h + 1s)
}

test "a copy in the next folder takes its original's age, but not its wait" {
  var lab = lab_with([("working/a", 1, -1h), ("error/a", 2, -1s)])
  lab.see(deleted("working/a"))
  file = lab.board_after(0s).failed.files[0]
  expect file.age == at_least(1h) and file.wait == at_least(1s)
}
