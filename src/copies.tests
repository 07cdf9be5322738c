// Retries one message by copying it, and compares the books with its true age and retries.
import ./journeys { Journey }
import ./lab { Lab, appeared, deleted, place, renamed }
import ./sightings { exactly }

// The message came from the source at 0s. Each step takes a second.
data Story { lab: Lab = Lab(), is_by_link: Bool, inodes: Int = 0, retries: Int = 0 }

fn Story.new(is_by_link: Bool) -> Story {
  var story = Story { is_by_link }
  story.lab.see(appeared("incoming/a.hl7", 0))
  story
}

fn Story.copy_to(edit self, path: Str) {
  if not @is_by_link { @inodes += 1 }
  @lab.now += 1s
  @lab.see(appeared(path, @inodes))
}

fn Story.delete(edit self, path: Str) {
  @lab.now += 1s
  @lab.see(deleted(path))
}

fn Story.rename(edit self, from: Str, to: Str) {
  @lab.now += 1s
  @lab.see(renamed(from, to))
}

fn Story.file(self, path: Str) -> Journey {
  files = @lab.tracer.ledger.journeys.values()
  files.first_where(file => file.left is none and file.place() == place(path))
    else panic("it's there")
}

fn Story.expect_whole_history(self, path: Str) {
  expect @file(path).first_seen == exactly(0s) and @file(path).retries.count == @retries
}

// In which order an attempt is copied to the error folder, sent back and deleted.
type Failure = fail_copy_delete | fail_delete_copy | copy_fail_delete | fail_rename

data Round { is_taken_by_copy: Bool, failure: Failure }

// No stem connects more than 16 files.
type Rounds = List<Round> where it.size <= 14

test "a message is one loop with its whole history, in whatever order its copies are made" (
  rounds: Rounds,
  is_by_link: Bool,
) {
  (waiting, working) = ("incoming/a.hl7", "working/a.wrk")
  var story = Story(is_by_link), has_failed_copy = false
  for number, round in rounds {
    // Once the waiting file has been copied to error, a copy in working could be a copy of either.
    if round.is_taken_by_copy and not has_failed_copy {
      story.copy_to(working)
      story.delete(waiting)
    } else {
      story.rename(waiting, working)
    }

    has_failed_copy = round.failure is :copy_fail_delete
    if has_failed_copy { story.copy_to(waiting) }
    story.copy_to("error/a.err{number}")
    match round.failure {
      :fail_copy_delete => {
        story.copy_to(waiting)
        story.delete(working)
      }
      :fail_delete_copy => {
        story.delete(working)
        story.copy_to(waiting)
      }
      :copy_fail_delete => story.delete(working)
      :fail_rename => story.rename(working, waiting)
    }

    story.retries += 1
    story.expect_whole_history(waiting)
    shown = story.lab.board_after(0s)
    expect shown.retry_loops.count == if story.retries >= 3 { 1 } else { 0 }
    expect shown.totals.present == number + 2 and shown.totals.entered == number + 2
  }
}
