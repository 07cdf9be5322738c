// What the books make of the change times of the files that are found at a start.
import file_details
import io
import system
import server/scenarios { wait }
import ./lab { appeared, at_least, deleted, lab_that_found }
import ./lab_command {
  briskly, cells, expect_stage, is_about, last_board, move, pass, start_watching, step, stop,
  with_lab, write,
}
import ./lab_disk { watch_lab, write_message }

test "the longest wait is that of the oldest change time, and the source has sent nothing" {
  var lab = lab_that_found([("working/a", 1, -1m), ("working/b", 2, -1h), ("working/c", 3, -1s)])
  board = lab.board_after(1s)
  expect board.stages[1].longest_wait == at_least(1h + 1s) and board.stages[1].status == :slow
  expect not board.source.is_quiet and board.source.since_last_file is none
  expect lab.board_after(119s).stages[1].status == :stopped
}

test "a change time that's later than the start counts as the start" {
  var lab = lab_that_found([("error/a", 1, 1h)])
  file = lab.board_after(1s).failed.files[0]
  expect file.age == at_least(1s) and file.wait == at_least(1s)
}

test "a file takes its age to the next folder, but not its wait, which is never timed" {
  var lab = lab_that_found([("incoming/a", 1, -1h), ("incoming/b", 2, -1m)])
  lab.pass("b", "incoming sent")
  lab.pass("a", "incoming error")
  board = lab.board_after(1s)
  expect board.failed.files is [file] and file.age == at_least(1h + 3s) and file.wait.seconds == 1s
  expect board.stages[0].flow.untimed == 2 and board.done.flow.untimed == 1
}

test "a file that's rewritten where it lies keeps the wait that it was found with" {
  var lab = lab_that_found([("working/a.wrk", 1, -1h)])
  lab.see(appeared("working/a.new", 2))
  lab.see(deleted("working/a.wrk"))
  row = lab.board_after(1s).stages[1]
  expect row.longest_wait == at_least(1h + 1s) and row.status == :slow
}

test "a file that's found later in a run waits from then, whatever its change time" with lab_disk {
  var watch = watch_lab()
  io.make_folders("elsewhere/working")
  write_message("elsewhere/working/a")
  watch.run_for(1m)
  io.remove("working")
  io.rename("elsewhere/working", "working")
  watch.session.catch_up()
  expect watch.board().stages[1].longest_wait is some(wait) and wait.seconds < 1s
}

test "files that were waiting make their stages slow at once, and stopped after the stall time"
    with scenarios {
  with_lab(() => {
    write("lab/incoming/a.hl7")
    move("incoming/a.hl7", "working/a.hl7")
    write("lab/incoming/b.hl7")
    wait(2.9s)
    process = start_watching(briskly, every: 200ms)
    first = process.stdout()
    expect first.contains("Delays begin at working.") and not first.contains("QUIET")
    expect first.contains("2 entered = 0 finished + 2 present + 0 unaccounted for.")
    expect first.contains(": 0 files from the source.\n")
    for stage in ["incoming", "working"] { expect_stage(first, stage, "slow", 3.0) }

    wait(1.6s)
    expect not process.stdout().contains("STOPPED")
    wait(0.6s)
    last = last_board(stop(process))
    for stage in ["incoming", "working"] { expect_stage(last, stage, "stopped", 5.5) }
  })
}

test "the time that a file spent in an earlier folder isn't its wait" with scenarios {
  with_lab(() => {
    write("lab/incoming/a.hl7")
    wait(3s)
    move("incoming/a.hl7", "working/a.hl7")
    board = start_watching(briskly, every: 200ms).stdout()
    expect cells(board, "incoming")[1] == "idle"
    expect_stage(board, "working", "flowing", 0.0)
  })
}

test "the time of a file's last write isn't its wait" with scenarios {
  with_lab(() => {
    write("lab/incoming/a.hl7")
    long_ago = system.FileTime.of(Clock.now() - 1h)
    step(() => file_details.set_times("lab/incoming/a.hl7", long_ago, long_ago))
    expect_stage(start_watching(briskly, every: 200ms).stdout(), "incoming", "flowing", 0.0)
  })
}

test "a failed file's age counts from its change time, and a finished one doesn't enter"
    with scenarios {
  with_lab(() => {
    write("lab/sent/z.hl7")
    write("lab/error/c.err")
    wait(2.9s)
    board = start_watching(briskly, every: 200ms).stdout()
    for stage in ["incoming", "working"] { expect cells(board, stage)[1] == "idle" }
    expect board.contains("Failed: 1\n  c.err")
    expect cells(board, "  c.err") is [_, "age", age] and is_about(age, 3.0)
    expect board.contains("1 entered = 0 finished + 1 present + 0 unaccounted for.")
  })
}

test "a file that was waiting is overtaken as soon as a later one leaves" with scenarios {
  with_lab(() => {
    write("lab/incoming/a.hl7")
    wait(2.9s)
    process = start_watching(briskly, every: 200ms)
    write("lab/incoming/b.hl7")
    pass("b.hl7", "incoming working")
    board = last_board(stop(process))
    expect board.contains("Overtaken: 1\n  a.hl7")
    expect cells(board, "  a.hl7") is [_, "age", age, "overtaken", "by", "1"]
      and is_about(age.trim_suffix(","), 3.3)
  })
}

test "a change time that's ahead of the system's clock counts as the start" with scenarios {
  with_lab(() => {
    write("lab/working/a.hl7")
    scenarios.move_clock(-1h)
    process = start_watching(briskly, every: 200ms)
    wait(200ms)
    expect_stage(last_board(process.stdout()), "working", "flowing", 0.4)
    wait(2s)
    expect_stage(last_board(stop(process)), "working", "stopped", 2.5)
  })
}
