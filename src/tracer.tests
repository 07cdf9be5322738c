import ./journeys { Journey }
import ./lab { appeared, deleted, moved_out, renamed }
import ./sightings { exactly }

// Applies one event a second, from 0s.
fn traced(story: [Event]) -> Tracer {
  var tracer = Tracer(Naming {})
  for second, event in story { tracer.apply(event, exactly(second * 1s)) }
  tracer
}

fn Tracer.file(self, path: Str) -> Journey { @ledger.journeys[@occupants[lab.place(path)]] }

// The totals as "entered = finished + present + unaccounted".
fn Tracer.books(self) -> Text {
  totals = @ledger.totals()
  "{totals.entered} = {totals.finished} + {totals.present} + {totals.unaccounted}"
}

test "a rename is followed, whatever the new name" {
  var tracer = traced([
    appeared("incoming/a.hl7"),
    renamed("incoming/a.hl7", "working/.job7"),
    renamed("working/.job7", "sent/0001"),
  ])
  expect tracer.books() == "1 = 1 + 0 + 0"
  expect tracer.take_visits().filter_map(visit => visit.wait()) == [1s, 1s]
}

test "a file that's deleted, moved out or overwritten is unaccounted for" {
  tracer = traced([
    appeared("incoming/a"),
    appeared("incoming/b"),
    appeared("incoming/c"),
    deleted("incoming/a"),
    moved_out("incoming/b"),
    renamed("incoming/.next", "incoming/c"),
  ])
  expect tracer.books() == "4 = 0 + 1 + 3"
}

test "a file enters when it drops its hidden name" {
  tracer = traced([appeared("incoming/.a"), renamed("incoming/.a", "incoming/a")])
  expect tracer.books() == "1 = 0 + 1 + 0"
  expect tracer.file("incoming/a").first_seen == exactly(1s)
}

test "a stage that a file skips gets no visit" {
  var tracer = traced([appeared("incoming/a"), renamed("incoming/a", "sent/a")])
  expect tracer.take_visits().map(visit => visit.stay.folder) == [entrance]
}

test "a file that's first seen along the way has no known age" {
  expect not traced([appeared("working/a")]).file("working/a").first_seen.is_exact
}
