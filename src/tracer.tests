import ./journeys { Journey }
import ./lab { appeared, deleted, moved_out, renamed }
import ./sightings { exactly }

// Applies one event a second, from 0s.
fn traced(story: [Event]) -> Tracer {
  var tracer = Tracer(Naming {})
  for second, event in story { tracer.apply(event, exactly(second * 1s)) }
  tracer
}

fn Tracer.file(self, path: Str) -> Journey { @ledger.journeys[@occupants[lab.place(path)]] }

// The totals as "entered = finished + present + unaccounted".
fn Tracer.books(self) -> Text {
  totals = @ledger.totals()
  "{totals.entered} = {totals.finished} + {totals.present} + {totals.unaccounted}"
}

test "a rename is followed, whatever the new name" {
  var tracer = traced([
    appeared("incoming/a.hl7"),
    renamed("incoming/a.hl7", "working/.job7"),
    renamed("working/.job7", "sent/0001"),
  ])
  expect tracer.books() == "1 = 1 + 0 + 0"
  expect tracer.take_visits().filter_map(visit => visit.wait()) == [1s, 1s]
}

test "a file that's deleted, moved out or overwritten is unaccounted for" {
  tracer = traced([
    appeared("incoming/a"),
    appeared("incoming/b"),
    appeared("incoming/c"),
    deleted("incoming/a"),
    moved_out("incoming/b"),
    renamed("incoming/.next", "incoming/c"),
  ])
  expect tracer.books() == "4 = 0 + 1 + 3"
}

test "a file enters when it drops its hidden name" {
  tracer = traced([appeared("incoming/.a"), renamed("incoming/.a", "incoming/a")])
  expect tracer.books() == "1 = 0 + 1 + 0"
  expect tracer.file("incoming/a").first_seen == exactly(1s)
}

test "a stage that a file skips gets no visit" {
  var tracer = traced([appeared("incoming/a"), renamed("incoming/a", "sent/a")])
  expect tracer.take_visits().map(visit => visit.stay.folder) == [entrance]
}

test "a file that's first seen along the way has no known age" {
  expect not traced([appeared("working/a")]).file("working/a").first_seen.is_exact
}

test "a file that comes back from an unwatched folder is known by its identity" {
  tracer = traced([appeared("incoming/a", 7), moved_out("incoming/a"), appeared("working/z", 7)])
  expect tracer.books() == "1 = 0 + 1 + 0"
  expect tracer.file("working/z").first_seen == exactly(0s)
}

test "a deleted file's inode number says nothing about the next file to get it" {
  tracer = traced([appeared("incoming/a", 7), deleted("incoming/a"), appeared("incoming/b", 7)])
  expect tracer.books() == "2 = 0 + 1 + 1"
}

test "a file that's deleted and written anew is known by its stem" {
  tracer = traced([
    appeared("working/a.wrk", 7),
    deleted("working/a.wrk"),
    appeared("incoming/a.hl7.retry1", 8),
  ])
  journey = tracer.file("incoming/a.hl7.retry1")
  expect tracer.books() == "1 = 0 + 1 + 0" and journey.retries == 1 and journey.age(9s) == 9s
}

test "a chain of copies is one file, whichever original is deleted first" {
  (first, second) = each(("incoming/a.hl7", "working/a.wrk"), ("working/a.wrk", "incoming/a.hl7"))
  tracer = traced([
    appeared("incoming/a.hl7", 7),
    appeared("working/a.wrk", 8),
    appeared("sent/a.sent", 9),
    deleted(first),
    deleted(second),
  ])
  journey = tracer.file("sent/a.sent")
  expect tracer.books() == "1 = 1 + 0 + 0"
  expect journey.first_seen == exactly(0s) and journey.retries == 0
}

test "a link and an unlink are a move" {
  tracer = traced([appeared("incoming/a", 7), appeared("working/z", 7), deleted("incoming/a")])
  expect tracer.books() == "1 = 0 + 1 + 0"
}

test "a failed file that's copied back keeps its age while the original stays" {
  tracer = traced([
    appeared("incoming/a", 7),
    renamed("incoming/a", "error/a.err"),
    appeared("incoming/a", 8),
  ])
  journey = tracer.file("incoming/a")
  expect tracer.books() == "2 = 0 + 2 + 0" and journey.retries == 1 and journey.age(9s) == 9s
}

test "messages that reuse a name aren't retries of one another" {
  tracer = traced([
    appeared("incoming/result", 7),
    renamed("incoming/result", "working/result"),
    appeared("incoming/result", 8),
    renamed("working/result", "sent/result"),
    renamed("incoming/result", "working/result"),
    renamed("working/result", "sent/result"),
    appeared("incoming/result", 7),
  ])
  expect tracer.books() == "3 = 2 + 1 + 0"
  expect tracer.ledger.journeys.all((_, journey) => journey.retries == 0)
}

test "a stem that two files share is settled by the whole name, or not at all" {
  (path, books) = each(("working/a.pdf", "2 = 0 + 2 + 0"), ("working/a.wrk", "3 = 0 + 2 + 1"))
  tracer = traced([
    appeared("incoming/a.hl7", 7),
    appeared("incoming/a.pdf", 8),
    appeared(path, 9),
    deleted("incoming/a.pdf"),
  ])
  expect tracer.books() == books
}

test "a sent file that's moved back is a retry" {
  tracer = traced([
    appeared("incoming/a"),
    renamed("incoming/a", "sent/a"),
    renamed("sent/a", "incoming/a"),
  ])
  journey = tracer.file("incoming/a")
  expect tracer.books() == "1 = 0 + 1 + 0" and journey.retries == 1 and journey.age(9s) == 9s
}
