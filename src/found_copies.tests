// Which of two connected files is the copy, when a start or a restart finds both.
import server/scenarios { wait }
import ./lab {
  Found, Lab, LabFolder, appeared, at_least, dated_survey, deleted, lab_that_found, lab_that_saw,
}
import ./lab_command {
  briskly, cells, delete, expect_stage, is_about, keeping_books, last_board, pass, start_watching,
  stop, with_lab, write,
}
import ./sightings { no_later_than }

test "a message that's found beside a newer lock keeps its wait when that goes" {
  var lab = lab_that_found([("working/a.lock", 1, -1s), ("working/a.wrk", 2, -1h)])
  lab.see(deleted("working/a.lock"))
  expect lab.board_after(1s).stages[1].longest_wait == at_least(1h + 1s)
}

test "a copy in the next folder takes its original's age, but not its wait" {
  var lab = lab_that_found([("working/a", 1, -1h), ("error/a", 2, -1s)])
  lab.see(deleted("working/a"))
  file = lab.board_after(0s).failed.files[0]
  expect file.age == at_least(1h) and file.wait == at_least(1s)
}

data File { folder: LabFolder, is_other_message: Bool }

type Files = List<File> where it.size <= 8

// Each unfinished file's name, whether it's present, its retries and its age.
fn Lab.histories(self) -> List<(Text, Bool, Int, Duration)> {
  files = @tracer.ledger.journeys.values().filter(file => file.fate() is not :finished)
  files.map(file => (file.name, file.left is none, file.retries.count, file.age(@now))).sorted()
}

test "files that are found together are connected just as if they'd been seen to come" (
  files: Files,
  deletions: List<Size>,
  seen_before_gap: Size?,
) {
  var watched = Lab(), late = Lab(), found = List<Found>()
  paths: List<Text> = List.filled_by(files.size, at => {
    // The names are in neither the order of the times nor its reverse.
    "{files[at].folder}/{if files[at].is_other_message { "b" } else { "a" }}.x{at * 3 % 8}"
  })

  saved = (seen_before_gap else 0) % (files.size + 1)
  for at, path in paths {
    // Files that were finished before a first start are no part of its books.
    if seen_before_gap is none and files[at].folder is :sent { continue }
    watched.now += 1s
    watched.see(appeared(path, at))
    if at < saved { late = copy watched }
    found.push((path, at, watched.now))
  }

  listing = found.sorted_by(((path, at, _)) => (Int(files[at].folder), path))
  if seen_before_gap is none {
    late.now = 1m
    late.tracer.take_stock(dated_survey(listing), no_later_than(late.now))
  } else {
    _ = late.restart(dated_survey(listing))
  }

  watched.now = late.now
  for deletion in deletions {
    if found.is_empty() { break }
    (path, _, _) = found.remove(deletion % found.size)
    watched.see(deleted(path))
    late.see(deleted(path))
  }

  expect late.tracer.ledger.totals() == watched.tracer.ledger.totals()
  expect late.histories() == watched.histories()
}

test "of two files with one change time, the one that's listed later is the copy" {
  var lab = lab_that_found([("incoming/a.hl7", 1, -1m), ("error/a.err", 2, -1m)])
  lab.see(deleted("incoming/a.hl7"))
  expect lab.board_after(0s).totals.entered == 1
}

test "change times don't order the failed files that aren't connected" {
  var lab = lab_that_found([("incoming/a", 1, -1s), ("error/a", 2, -1m), ("error/b", 3, -1h)])
  expect lab.board_after(0s).failed.files.map(file => file.name) == ["b", "a"]
}

test "a copy back under a saved file's name isn't merged into the failed file when it's lost" {
  var lab = lab_that_saw(["working/a.wrk"], now: 10s)
  (changed_at, unaccounted) = each((50s, 1), (30s, 0))
  found: List<Found> = [("working/a.wrk", 9, changed_at), ("error/a.err", 2, 40s)]
  _ = lab.restart(dated_survey(found), ["working", "error"])
  lab.see(deleted("working/a.wrk"))
  expect lab.board_after(0s).totals.unaccounted == unaccounted
}

test "of two files that are found together, the later is the copy" with scenarios {
  (has_failed, is_in_gap) = (each(true, false), each(false, true))
  older: Path = if has_failed { "lab/error/a.err" } else { "lab/working/a.wrk" }
  with_lab(() => {
    if is_in_gap { _ = stop(start_watching(keeping_books)) }
    write(older)
    wait(3s)
    write("lab/incoming/a.hl7")
    process = start_watching(if is_in_gap { keeping_books } else { briskly }, every: 200ms)
    first = process.stdout()
    expect first.contains("2 entered = 0 finished + 2 present + 0 unaccounted for.")
    expect_stage(first, "incoming", "flowing", 0.1)

    if each(true, false) {
      delete("lab/incoming/a.hl7")
      board = last_board(stop(process))
      expect board.contains("2 entered = 0 finished + 1 present + 1 unaccounted for.")
      expect board.contains("Unaccounted for: 1\n  a.hl7")
      if has_failed {
        expect cells(board, "  a.hl7") is [_, "age", age, "1", "retry"]
          and is_about(age.trim_suffix(","), 3.5)
      }
    } else {
      delete(older)
      pass("a.hl7", "incoming sent")
      expect last_board(stop(process)).contains("1 entered = 1 finished + 0 present + 0 unacc")
    }
  })
}

test "a file that came after a sent namesake in the gap doesn't live on in that" with scenarios {
  with_lab(() => {
    _ = stop(start_watching(keeping_books))
    write("lab/sent/a.out")
    write("lab/incoming/a.hl7")
    process = start_watching(keeping_books)
    delete("lab/incoming/a.hl7")
    expect last_board(stop(process)).contains("2 entered = 1 finished + 0 present + 1 unaccounted")
  })
}
