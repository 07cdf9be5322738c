// Retries one message by copying it, and compares the books with its true age and retries.
import bytes
import ./journeys { Journey }
import ./lab { Lab, appeared, deleted, place, renamed }
import ./sightings { exactly }
import ./tracer { Tracer }

// The message came from the source at 0s. Each step takes a second.
data Story { lab: Lab = Lab(), is_by_link: Bool, inodes: Int = 0, retries: Int = 0 }

fn Story.new(is_by_link: Bool) -> Story {
  var story = Story { is_by_link }
  story.lab.see(appeared("incoming/a.hl7", 0))
  story
}

fn Story.write(edit self, path: Str) {
  @inodes += 1
  @lab.now += 1s
  @lab.see(appeared(path, @inodes))
}

fn Story.copy_to(edit self, path: Str) {
  if not @is_by_link { return @write(path) }
  @lab.now += 1s
  @lab.see(appeared(path, 0))
}

fn Story.delete(edit self, path: Str) {
  @lab.now += 1s
  @lab.see(deleted(path))
}

fn Story.rename(edit self, from: Str, to: Str) {
  @lab.now += 1s
  @lab.see(renamed(from, to))
}

fn Story.file(self, path: Str) -> Journey {
  files = @lab.tracer.ledger.journeys.values()
  files.first_where(file => file.left is none and file.place() == place(path))
    else panic("it's there")
}

fn Story.expect_whole_history(self, path: Str) {
  expect @file(path).first_seen == exactly(0s) and @file(path).retries.count == @retries
}

// In which order an attempt is copied to the error folder, sent back and deleted.
type Failure = fail_copy_delete | fail_delete_copy | copy_fail_delete | fail_rename

data Round { is_taken_by_copy: Bool, failure: Failure }

// No stem connects more than 16 files.
type Rounds = List<Round> where it.size <= 14

test "a message is one loop with its whole history, in whatever order its copies are made" (
  rounds: Rounds,
  is_by_link: Bool,
) {
  (waiting, working) = ("incoming/a.hl7", "working/a.wrk")
  var story = Story(is_by_link), has_failed_copy = false
  for number, round in rounds {
    // Once the waiting file has been copied to error, a copy in working could be a copy of either.
    if round.is_taken_by_copy and not has_failed_copy {
      story.copy_to(working)
      story.delete(waiting)
    } else {
      story.rename(waiting, working)
    }

    has_failed_copy = round.failure is :copy_fail_delete
    if has_failed_copy { story.copy_to(waiting) }
    story.copy_to("error/a.err{number}")
    match round.failure {
      :fail_copy_delete => {
        story.copy_to(waiting)
        story.delete(working)
      }
      :fail_delete_copy => {
        story.delete(working)
        story.copy_to(waiting)
      }
      :copy_fail_delete => story.delete(working)
      :fail_rename => story.rename(working, waiting)
    }

    story.retries += 1
    story.expect_whole_history(waiting)
    shown = story.lab.board_after(0s)
    expect shown.retry_loops.count == if story.retries >= 3 { 1 } else { 0 }
    expect shown.totals.present == number + 2 and shown.totals.entered == number + 2
  }
}

type Way = rename | copy_and_delete | delete_and_write

fn Story.move(edit self, from: Str, to: Str, way: Way) {
  match way {
    :rename => @rename(from, to)
    :copy_and_delete => {
      @copy_to(to)
      @delete(from)
    }
    :delete_and_write => {
      @delete(from)
      @write(to)
    }
  }
}

test "a copy that goes forward from among several is no retry, and keeps the history" {
  var story = Story(is_by_link: false)
  story.rename("incoming/a.hl7", "error/a.err")
  for path in ["incoming/a.one", "incoming/a.two", "working/a.wrk"] { story.copy_to(path) }
  story.retries = 2
  story.expect_whole_history("working/a.wrk")
}

type Outcome = waiting | lost | failed | sent | cleared | forgotten

// What becomes of a copy back. One that starts in working has no way to get there.
data Attempt { way: Way?, is_sent_back: Bool, outcome: Outcome, is_then_saved: Bool }

type Attempts = List<Attempt> where it.size <= 14

test "each copy back is the next retry, and not the source's, whatever became of the one before" (
  attempts: Attempts,
  is_by_link: Bool,
) {
  var story = Story(is_by_link)
  story.rename("incoming/a.hl7", "error/a.err")
  for number, attempt in attempts {
    (waiting, working, sent) = ("incoming/a.in{number}", "working/a.wrk{number}", "sent/a{number}")
    story.retries += 1
    if attempt.way is some(way) {
      story.copy_to(waiting)
      story.expect_whole_history(waiting)
      story.move(waiting, working, way)
    } else {
      story.copy_to(working)
    }

    story.expect_whole_history(working)
    if attempt.is_sent_back {
      story.rename(working, waiting)
      story.rename(waiting, working)
      story.retries += 1
    }

    match attempt.outcome {
      :waiting => {}
      :lost => story.delete(working)
      :failed => story.rename(working, "error/a.err{number}")
      :sent | :cleared | :forgotten => story.rename(working, sent)
    }

    source = story.lab.board_after(0s).source
    expect source.new_files == 1 and source.since_last_file == story.lab.now
    if attempt.outcome is :cleared { story.delete(sent) }
    if attempt.outcome is :forgotten { story.lab.tracer.forget_finished_before(forever) }
    if attempt.is_then_saved {
      saved = bytes.encode(story.lab.tracer)
      story.lab.tracer = bytes.try_decode<Tracer>(saved) else panic("it reads back")
    }
  }
}
