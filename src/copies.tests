// Retries one message by copying it, and compares the books with its true age and retries.
import bytes
import io
import json
import server/scenarios
import ./board { Elapsed }
import ./journeys { Journey }
import ./lab { Lab, appeared, deleted, place, renamed }
import ./lab_command { delete, keeping_books, start_watching, step, stop, with_lab, write }
import ./lab_disk { DiskLab, brisk, watch_lab }
import ./ledger { Totals }
import ./monitor { Settings }
import ./sightings { exactly }
import ./tracer { Tracer }

// The message came from the source at 0s. Each step takes a second.
data Story { lab: Lab = Lab(), is_by_link: Bool, inodes: Int = 0, retries: Int = 0 }

fn Story.new(is_by_link: Bool) -> Story {
  var story = Story { is_by_link }
  story.lab.see(appeared("incoming/a.hl7", 0))
  story
}

fn Story.write(edit self, path: Str) {
  @inodes += 1
  @lab.now += 1s
  @lab.see(appeared(path, @inodes))
}

fn Story.copy_to(edit self, path: Str) {
  if not @is_by_link { return @write(path) }
  @lab.now += 1s
  @lab.see(appeared(path, 0))
}

fn Story.delete(edit self, path: Str) {
  @lab.now += 1s
  @lab.see(deleted(path))
}

fn Story.rename(edit self, from: Str, to: Str) {
  @lab.now += 1s
  @lab.see(renamed(from, to))
}

fn Story.file(self, path: Str) -> Journey {
  files = @lab.tracer.ledger.journeys.values()
  files.first_where(file => file.left is none and file.place() == place(path))
    else panic("it's there")
}

fn Story.expect_whole_history(self, path: Str) {
  expect @file(path).first_seen == exactly(0s) and @file(path).retries.count == @retries
}

// In which order an attempt is copied to the error folder, sent back and deleted.
type Failure = fail_copy_delete | fail_delete_copy | copy_fail_delete | fail_rename

data Round { is_taken_by_copy: Bool, failure: Failure }

// No stem connects more than 16 files.
type Rounds = List<Round> where it.size <= 14

test "a message is one loop with its whole history, in whatever order its copies are made" (
  rounds: Rounds,
  is_by_link: Bool,
) {
  (waiting, working) = ("incoming/a.hl7", "working/a.wrk")
  var story = Story(is_by_link), has_failed_copy = false
  for number, round in rounds {
    // Once the waiting file has been copied to error, a copy in working could be a copy of either.
    if round.is_taken_by_copy and not has_failed_copy {
      story.copy_to(working)
      story.delete(waiting)
    } else {
      story.rename(waiting, working)
    }

    has_failed_copy = round.failure is :copy_fail_delete
    if has_failed_copy { story.copy_to(waiting) }
    story.copy_to("error/a.err{number}")
    match round.failure {
      :fail_copy_delete => {
        story.copy_to(waiting)
        story.delete(working)
      }
      :fail_delete_copy => {
        story.delete(working)
        story.copy_to(waiting)
      }
      :copy_fail_delete => story.delete(working)
      :fail_rename => story.rename(working, waiting)
    }

    story.retries += 1
    story.expect_whole_history(waiting)
    shown = story.lab.board_after(0s)
    expect shown.retry_loops.count == if story.retries >= 3 { 1 } else { 0 }
    expect shown.totals.present == number + 2 and shown.totals.entered == number + 2
  }
}

type Way = rename | copy_and_delete | delete_and_write

fn Story.move(edit self, from: Str, to: Str, way: Way) {
  match way {
    :rename => @rename(from, to)
    :copy_and_delete => {
      @copy_to(to)
      @delete(from)
    }
    :delete_and_write => {
      @delete(from)
      @write(to)
    }
  }
}

test "a copy that goes forward from among several is no retry, and keeps the history" {
  var story = Story(is_by_link: false)
  story.rename("incoming/a.hl7", "error/a.err")
  for path in ["incoming/a.one", "incoming/a.two", "working/a.wrk"] { story.copy_to(path) }
  story.retries = 2
  story.expect_whole_history("working/a.wrk")
}

type Outcome = waiting | lost | failed | sent | cleared | forgotten

// What becomes of a copy back. One that starts in working has no way to get there.
data Attempt { way: Way?, is_sent_back: Bool, outcome: Outcome, is_then_saved: Bool }

type Attempts = List<Attempt> where it.size <= 14

test "each copy back is the next retry, and not the source's, whatever became of the one before" (
  attempts: Attempts,
  is_by_link: Bool,
) {
  var story = Story(is_by_link)
  story.rename("incoming/a.hl7", "error/a.err")
  for number, attempt in attempts {
    (waiting, working, sent) = ("incoming/a.in{number}", "working/a.wrk{number}", "sent/a{number}")
    story.retries += 1
    if attempt.way is some(way) {
      story.copy_to(waiting)
      story.expect_whole_history(waiting)
      story.move(waiting, working, way)
    } else {
      story.copy_to(working)
    }

    story.expect_whole_history(working)
    if attempt.is_sent_back {
      story.rename(working, waiting)
      story.rename(waiting, working)
      story.retries += 1
    }

    match attempt.outcome {
      :waiting => {}
      :lost => story.delete(working)
      :failed => story.rename(working, "error/a.err{number}")
      :sent | :cleared | :forgotten => story.rename(working, sent)
    }

    source = story.lab.board_after(0s).source
    expect source.new_files == 1 and source.since_last_file == story.lab.now
    if attempt.outcome is :cleared { story.delete(sent) }
    if attempt.outcome is :forgotten { story.lab.tracer.forget_finished_before(forever) }
    if attempt.is_then_saved {
      saved = bytes.encode(story.lab.tracer)
      story.lab.tracer = bytes.try_decode<Tracer>(saved) else panic("it reads back")
    }
  }
}

test "a message that's retried by copying is one retry loop" with lab_disk {
  var watch = watch_lab(Settings { ..lab.settings(brisk), max_listed: 5 })
  watch.write("incoming/a.hl7")
  for attempt in 0..4 {
    failed = "a.err{attempt}"
    watch.move("incoming/a.hl7", "error/{failed}")
    watch.write("incoming/a.hl7")
  }

  watch.move("incoming/a.hl7", "error/a.err4")
  shown = watch.board()
  expect shown.retry_loops.count == 1
  expect shown.retry_loops.files is [bad] and bad.name == "a.err4" and bad.retries == 4
  expect shown.failed.files.map(file => file.retries) == [4, 3, 2, 1, 0]
  expect shown.failed.files.all(file => file.age == shown.retry_loops.files[0].age)
  expect shown.totals == Totals { entered: 5, finished: 0, present: 5, unaccounted: 0 }

  watch.move("error/a.err4", "sent/a.err4")
  expect watch.board().retry_loops.count == 0
}

// Whether an age counts from `start`, give or take a test's late wakeups.
fn DiskLab.is_age_since(self, age: Elapsed, start: Duration) -> Bool {
  age.is_exact and (@now() - age.seconds - start).abs() < 50ms
}

test "a loop is reported though each attempt leaves a copy in the error folder" with lab_disk {
  var watch = watch_lab(lab.settings(brisk))
  (is_numbered, rounds, written_at) = (each(true, false), each(6, 20), watch.now())
  watch.write("incoming/a.hl7")
  for round in 1..=rounds {
    watch.move("incoming/a.hl7", "working/a.wrk")
    failed = if is_numbered { "a.err{round}" } else { "a.err" }
    io.open_to_write("error/{failed}").write_at(0, "MSH")
    watch.run_for(100ms)
    watch.write("incoming/a.hl7")
    watch.delete("working/a.wrk")
  }

  (shown, entered) = (watch.board(), if is_numbered { rounds + 1 } else { 2 })
  expect shown.retry_loops.count == 1 and shown.stages[0].status == :retrying
  expect shown.retry_loops.files is [bad] and (bad.name, bad.retries) == ("a.hl7", rounds)
  expect watch.is_age_since(shown.retry_loops.files[0].age, written_at)
  expect shown.totals == Totals { entered, finished: 0, present: entered, unaccounted: 0 }
}

test "a failed file that's copied back a second time has two retries, and isn't the source's"
    with lab_disk {
  var watch = watch_lab(lab.settings(brisk))
  written_at = watch.now()
  watch.write("incoming/a.hl7")
  watch.move("incoming/a.hl7", "error/a.err")
  watch.run_for(3s)
  watch.write("incoming/a.hl7")
  (folder, is_by_copy) = each(("working", false), ("working", true), ("sent", false))
  if is_by_copy {
    watch.write("./{folder}/a.wrk")
    watch.delete("incoming/a.hl7")
  } else {
    watch.move("incoming/a.hl7", "./{folder}/a.wrk")
  }

  watch.write("incoming/a.hl7")
  watch.move("incoming/a.hl7", "error/a.err2")
  (shown, finished) = (watch.board(), if folder == "sent" { 1 } else { 0 })
  expect shown.failed.files is [last, _] and (last.name, last.retries) == ("a.err2", 2)
  expect watch.is_age_since(shown.failed.files[0].age, written_at)
  expect shown.source.is_quiet and shown.source.new_files == 1
  expect shown.totals == Totals { entered: 3, finished, present: 3 - finished, unaccounted: 0 }
}

test "a new file beside a copy back is another retry, but a new name for it isn't" with scenarios {
  (is_rewritten, retries) = each((true, 2), (false, 1))
  with_lab(() => {
    process = start_watching("{keeping_books} --json")
    written_at = Clock.now()
    write("lab/incoming/a.hl7")
    step(() => io.rename("lab/incoming/a.hl7", "lab/error/a.err"))
    write("lab/working/a.wrk")
    if is_rewritten {
      write("lab/working/a.out")
      delete("lab/working/a.wrk")
    } else {
      step(() => io.rename("lab/working/a.wrk", "lab/working/a.out"))
    }

    step(() => io.rename("lab/working/a.out", "lab/error/a.err2"))
    board = json.parse(stop(process))
    age = (Clock.now() - written_at).float_seconds()
    last = board.at("failed").at("files").item(0)
    expect last.at("name").text() == "a.err2" and last.at("retries").int() == retries
    expect (last.at("age").at("seconds").float() - age).abs() < 0.1
    expect board.at("source").at("new_files").int() == 1
    expect board.at("totals").json() == `{"entered":2,"finished":0,"present":2,"unaccounted":0}`
  })
}
