import ./journeys { Journey }
import ./lab {
  LabFolder, appeared, changed, deleted, moved_in, moved_out, renamed, survey_of, tally,
}
import ./sightings { exactly, heard }

// Applies one event a second, from 0s.
fn traced(story: [Event]) -> Tracer {
  var tracer = Tracer(Naming {})
  for second, event in story { tracer.apply(event, exactly(second * 1s)) }
  tracer
}

fn Tracer.file(self, path: Str) -> Journey { @ledger.journeys[@occupants[lab.place(path)]] }

fn Tracer.books(self) -> Text { tally(@ledger.totals()) }

test "a rename is followed, whatever the new name" {
  var tracer = traced([
    appeared("incoming/a.hl7"),
    renamed("incoming/a.hl7", "working/.job7"),
    renamed("working/.job7", "sent/0001"),
  ])
  expect tracer.books() == "1 = 1 + 0 + 0"
  expect tracer.take_visits().filter_map(visit => visit.wait()) == [1s, 1s]
}

test "a file that's deleted, moved out or overwritten is unaccounted for" {
  tracer = traced([
    appeared("incoming/a"),
    appeared("incoming/b"),
    appeared("incoming/c"),
    deleted("incoming/a"),
    moved_out("incoming/b"),
    renamed("incoming/.next", "incoming/c"),
  ])
  expect tracer.books() == "4 = 0 + 1 + 3"
}

test "a file enters when it drops its hidden name" {
  tracer = traced([appeared("incoming/.a"), renamed("incoming/.a", "incoming/a")])
  expect tracer.books() == "1 = 0 + 1 + 0"
  expect tracer.file("incoming/a").first_seen == exactly(1s)
}

test "a stage that a file skips gets no visit" {
  var tracer = traced([appeared("incoming/a"), renamed("incoming/a", "sent/a")])
  expect tracer.take_visits().map(visit => visit.stay.folder) == [entrance]
}

test "a file that's first seen along the way has no known age" {
  expect not traced([appeared("working/a")]).file("working/a").first_seen.is_exact
}

test "a file that comes back from an unwatched folder is known by its identity" {
  tracer = traced([appeared("incoming/a", 7), moved_out("incoming/a"), appeared("working/z", 7)])
  expect tracer.books() == "1 = 0 + 1 + 0"
  expect tracer.file("working/z").first_seen == exactly(0s)
}

test "a return that moves on too fast to be looked up is recognized once it is" {
  (back_in, retries) = each(("incoming/y", 1), ("working/y", 1), ("error/y", 0))
  var tracer = traced([
    appeared("working/a", 7),
    moved_out("working/a"),
    moved_in(back_in),
    renamed(back_in, "sent/z", 7),
  ])
  journey = tracer.file("sent/z")
  expect tracer.books() == "1 = 1 + 0 + 0" and journey.age(9s) == 9s
  expect journey.retries.count == retries
  expect tracer.take_visits().map(visit => visit.wait()) == [1s, 1s]
}

test "a return that a survey recognizes doesn't count its time away as a wait" {
  var tracer = traced([appeared("working/a", 7), moved_out("working/a"), moved_in("working/z")])
  tracer.reconcile(survey_of([("working/z", 7)]), no_later_than(5s))
  expect tracer.books() == "1 = 0 + 1 + 0" and tracer.file("working/z").stay.arrived.at == 2s
}

test "a stranger with an identity of its own hides no lost file" {
  tracer = traced([
    appeared("working/a", 7),
    moved_out("working/a"),
    moved_in("working/y"),
    renamed("working/y", "sent/z", 8),
  ])
  expect tracer.books() == "2 = 1 + 0 + 1"
}

test "a deleted file's inode number says nothing about the next file to get it" {
  tracer = traced([appeared("incoming/a", 7), deleted("incoming/a"), appeared("incoming/b", 7)])
  expect tracer.books() == "2 = 0 + 1 + 1"
}

test "a file that's deleted and written anew is known by its stem" {
  tracer = traced([
    appeared("working/a.wrk", 7),
    deleted("working/a.wrk"),
    appeared("incoming/a.hl7.retry1", 8),
  ])
  journey = tracer.file("incoming/a.hl7.retry1")
  expect tracer.books() == "1 = 0 + 1 + 0" and journey.retries.count == 1 and journey.age(9s) == 9s
}

test "a chain of copies is one file, whichever original is deleted first" {
  (first, second) = each(("incoming/a.hl7", "working/a.wrk"), ("working/a.wrk", "incoming/a.hl7"))
  tracer = traced([
    appeared("incoming/a.hl7", 7),
    appeared("working/a.wrk", 8),
    appeared("sent/a.sent", 9),
    deleted(first),
    deleted(second),
  ])
  journey = tracer.file("sent/a.sent")
  expect tracer.books() == "1 = 1 + 0 + 0"
  expect journey.first_seen == exactly(0s) and journey.retries.count == 0
}

test "a link and an unlink are a move" {
  tracer = traced([appeared("incoming/a", 7), appeared("working/z", 7), deleted("incoming/a")])
  expect tracer.books() == "1 = 0 + 1 + 0"
}

test "a failed file that's copied back keeps its age while the original stays" {
  tracer = traced([
    appeared("incoming/a", 7),
    renamed("incoming/a", "error/a.err"),
    appeared("incoming/a", 8),
  ])
  journey = tracer.file("incoming/a")
  expect tracer.books() == "2 = 0 + 2 + 0" and journey.retries.count == 1 and journey.age(9s) == 9s
}

test "a file keeps its age when each of its many failed attempts stays in the error folder" {
  var story: List<Event> = [appeared("incoming/a", 0)]
  for attempt in 1..=20 {
    story += [renamed("incoming/a", "error/a.err{attempt}"), appeared("incoming/a", attempt)]
  }

  journey = traced(story).file("incoming/a")
  expect journey.age(99s) == 99s and journey.retries.count == 20
}

// Whether the file gets to the error folder by a copy, and whether it's renamed there once it has
// been copied back.
data Attempt { fails_by_copy: Bool, is_marked: Bool }

type Rounds = Int where 1 <= it <= 20

test "no retry resets an age, however many copies a message leaves behind" (
  attempts: List<Attempt>,
  rounds: Rounds,
) {
  var tracer = traced([appeared("incoming/a.hl7", 0)]), retries = 0, path = "incoming/a.hl7"
  for attempt in List.filled(rounds, attempts).flat_map(round => round) {
    retries += 1
    (failed, again) = ("error/a.err{retries}", "incoming/a.try{retries}")
    var story: List<Event> = if attempt.fails_by_copy {
      [appeared(failed, retries * 2 - 1), deleted(path)]
    } else {
      [renamed(path, failed)]
    }

    story.push(appeared(again, retries * 2))
    if attempt.is_marked { story.push(renamed(failed, "{failed}.retried")) }
    for event in story { tracer.apply(event, exactly(retries * 1s)) }
    path = again
    expect tracer.file(path).first_seen == exactly(0s)
      and tracer.file(path).retries.count == retries
  }
}

test "a note beside a failed file doesn't take its place when it's copied back" {
  tracer = traced([
    appeared("error/a.hl7", 7),
    appeared("error/a.reason", 8),
    appeared("incoming/a.hl7", 9),
    deleted("error/a.hl7"),
  ])
  expect tracer.books() == "2 = 0 + 2 + 0" and tracer.file("incoming/a.hl7").age(9s) == 9s
}

test "a failed file that's copied back again, after its first copy is forgotten, keeps its age" {
  var tracer =
    traced([appeared("error/a", 7), appeared("incoming/a", 8), renamed("incoming/a", "sent/a")])
  tracer.forget_finished_before(5s)
  tracer.apply(appeared("incoming/a", 9), exactly(6s))
  expect tracer.file("incoming/a").age(9s) == 9s
}

test "messages that reuse a name aren't retries of one another" {
  tracer = traced([
    appeared("incoming/result", 7),
    renamed("incoming/result", "working/result"),
    appeared("incoming/result", 8),
    renamed("working/result", "sent/result"),
    renamed("incoming/result", "working/result"),
    renamed("working/result", "sent/result"),
    appeared("incoming/result", 7),
  ])
  expect tracer.books() == "3 = 2 + 1 + 0"
  expect tracer.ledger.journeys.all((_, journey) => journey.retries.count == 0)
}

test "a stem that two files share is settled by the whole name, or not at all" {
  (path, books) = each(("working/a.pdf", "2 = 0 + 2 + 0"), ("working/a.wrk", "3 = 0 + 2 + 1"))
  tracer = traced([
    appeared("incoming/a.hl7", 7),
    appeared("incoming/a.pdf", 8),
    appeared(path, 9),
    deleted("incoming/a.pdf"),
  ])
  expect tracer.books() == books
}

test "a sent file that's moved back is a retry" {
  tracer = traced([
    appeared("incoming/a"),
    renamed("incoming/a", "sent/a"),
    renamed("sent/a", "incoming/a"),
  ])
  journey = tracer.file("incoming/a")
  expect tracer.books() == "1 = 0 + 1 + 0" and journey.retries.count == 1 and journey.age(9s) == 9s
}

test "a file that was sent before the watch began, and is moved back, is a retry" {
  var tracer = traced([])
  tracer.take_stock(survey_of([("sent/old", 7)]), no_later_than(0s))
  tracer.apply(renamed("sent/old", "incoming/old", 7), exactly(1s))
  journey = tracer.file("incoming/old")
  expect tracer.books() == "1 = 0 + 1 + 0" and journey.retries.count == 1 and not journey.is_new
}

test "files that are there at the start have no timings, and finished ones don't count" {
  var tracer = traced([])
  tracer.take_stock(survey_of([("incoming/a", 7), ("sent/old", 8)]), no_later_than(0s))
  tracer.apply(renamed("incoming/a", "working/a"), exactly(1s))
  tracer.apply(renamed("sent/old", "sent/old.bak"), exactly(2s))
  tracer.reconcile(survey_of([("working/a", 7), ("sent/old.bak", 8)]), no_later_than(3s))
  expect tracer.books() == "1 = 0 + 1 + 0" and not tracer.file("working/a").is_new
  expect tracer.take_visits().map(visit => visit.wait()) == [none]
}

test "a survey books the moves, losses and arrivals that were missed, and times none" {
  var tracer = traced([
    appeared("incoming/a", 1),
    appeared("incoming/b", 2),
    appeared("incoming/c", 3),
    appeared("incoming/d", 4),
  ])
  found = survey_of([("incoming/b.lock", 2), ("incoming/e", 5), ("working/z", 1), ("sent/c.ok", 6)])
  tracer.reconcile(found, no_later_than(9s))
  expect tracer.books() == "5 = 1 + 3 + 1"
  expect tracer.file("working/z").age(9s) == 9s
    and tracer.file("incoming/b.lock").retries.count == 0
  expect tracer.take_visits().map(visit => visit.wait()) == [none, none, none]
}

test "a file that moves during a survey isn't lost or counted twice" {
  var tracer = traced([appeared("incoming/a", 7), renamed("incoming/a", "working/a")])
  var survey = each(survey_of([]), survey_of([("incoming/a", 7), ("working/a", 7)]))
  survey.changed = Set.of([lab.place("incoming/a"), lab.place("working/a")])
  tracer.reconcile(survey, no_later_than(2s))
  expect tracer.books() == "1 = 0 + 1 + 0"
}

test "a retry whose first half was missed is still a retry, with a new wait" {
  var tracer =
    traced([appeared("incoming/a", 7), :notices_lost, renamed("working/a", "incoming/a")])
  journey = tracer.file("incoming/a")
  expect tracer.books() == "1 = 0 + 1 + 0" and journey.retries.count == 1 and journey.age(9s) == 9s
  expect journey.stay.arrived.at == 2s
  expect tracer.take_visits().map(visit => visit.wait()) == [none, none]
}

test "a file isn't finished by the one that took its name unheard" {
  var tracer = traced([
    appeared("working/busy", 7),
    appeared("incoming/b", 8),
    :notices_lost,
    renamed("working/busy", "sent/b", 8),
  ])
  tracer.reconcile(survey_of([("sent/b", 8)]), no_later_than(4s))
  expect tracer.books() == "2 = 1 + 0 + 1" and tracer.file("sent/b").age(9s) == 8s
}

test "after an overflow, what happens under a file's old name doesn't cost it its age" {
  meanwhile = each(changed("working/busy", 8), deleted("working/busy"), appeared("working/busy"))
  var tracer = traced([appeared("working/busy", 7), :notices_lost, meanwhile])
  tracer.reconcile(survey_of([("error/z", 7)]), no_later_than(5s))
  expect tracer.file("error/z").age(9s) == 9s
}

test "a copy that takes over after an overflow is one file with its original" {
  made = each("working/a", "sent/a.part")
  tracer = traced([
    appeared("incoming/a", 7),
    :notices_lost,
    appeared(made),
    deleted("incoming/a"),
    renamed(made, "sent/z", 8),
  ])
  expect tracer.books() == "1 = 1 + 0 + 0" and tracer.file("sent/z").age(9s) == 9s
}

test "a copy that's moved into the done folder, and renamed at once, finishes once" {
  tracer = traced([
    appeared("working/a", 7),
    moved_out("working/a"),
    moved_in("sent/a.part"),
    renamed("sent/a.part", "sent/a", 8),
  ])
  expect tracer.books() == "1 = 1 + 0 + 0"
}

test "a file that was lost in an overflow is recognized by any later lookup" {
  tracer = traced([
    appeared("incoming/a", 7),
    :notices_lost,
    deleted("incoming/a"),
    appeared("working/y"),
    renamed("working/y", "error/z", 7),
  ])
  expect tracer.books() == "1 = 0 + 1 + 0" and tracer.file("error/z").age(9s) == 9s
}

test "a file keeps its age when the namesake that it was taken for is deleted" {
  tracer = traced([
    appeared("incoming/a", 7),
    moved_in("working/a"),
    moved_out("incoming/a"),
    deleted("working/a"),
    moved_in("error/z", 7),
  ])
  expect tracer.file("error/z").age(9s) == 9s
}

test "a lookup that finds the next file hides no loss" {
  (first, second) = each(
    (changed("working/busy", 7), moved_out("working/busy")),
    (Event.notices_lost, renamed("working/busy", "error/z", 7)),
  )
  var tracer = traced([appeared("incoming/a", 7), appeared("working/busy"), first, second])
  tracer.reconcile(survey_of([("error/z", 7)]), no_later_than(5s))
  expect tracer.books() == "2 = 0 + 1 + 1"
}

test "a late notice doesn't confirm where a file is" {
  var tracer = traced([appeared("working/busy", 7), appeared("incoming/b", 8), :notices_lost])
  for event in [changed("working/busy", 7), renamed("working/busy", "sent/b", 8)] {
    tracer.apply(event, no_later_than(3s))
  }

  expect tracer.ledger.totals().unaccounted == 1
}

test "a return that's never looked up leaves the file its identity" {
  tracer = traced([
    appeared("incoming/a", 7),
    moved_out("incoming/a"),
    moved_in("sent/a"),
    moved_out("sent/a"),
    moved_in("error/z", 7),
  ])
  expect tracer.books() == "1 = 0 + 1 + 0" and tracer.file("error/z").age(9s) == 9s
}

test "a file that a doubtful survey saw twice is one file after the next" {
  var tracer = traced([appeared("incoming/a", 7), :notices_lost])
  twice = survey_of([("incoming/a", 7), ("working/z", 7)])
  tracer.reconcile(Survey { ..twice, is_doubtful: true }, no_later_than(2s))
  path = each("incoming/a", "working/z", "error/y")
  tracer.reconcile(survey_of([(path, 7)]), no_later_than(3s))
  expect tracer.books() == "1 = 0 + 1 + 0" and tracer.file(path).age(9s) == 9s
}

test "a file that's first heard of by a rename has no known age" {
  tracer = traced([renamed("incoming/a.hl7", "incoming/a.lock")])
  expect tracer.file("incoming/a.lock").first_seen == no_later_than(0s)
}

test "an old finished file that's renamed during the first survey doesn't count" {
  var tracer = traced([]), survey = survey_of([])
  survey.changed = Set.of([lab.place("sent/old"), lab.place("sent/old.bak")])
  tracer.take_stock(survey, no_later_than(0s))
  tracer.apply(renamed("sent/old", "sent/old.bak"), exactly(1s))
  expect tracer.books() == "0 = 0 + 0 + 0"
}

test "a forgotten file is counted once, even if the done folder goes out of reach" {
  var tracer = traced([appeared("incoming/a", 7), renamed("incoming/a", "sent/a")])
  tracer.forget_finished_before(5s)
  tracer.reconcile(Survey { unreadable: [:done] }, no_later_than(6s))
  tracer.reconcile(survey_of([("sent/a", 7)]), no_later_than(7s))
  expect tracer.books() == "1 = 1 + 0 + 0" and tracer.ledger.journeys.is_empty()
}

// So few names and inodes make every kind of collision likely.
table Spot        | path: Str {
  incoming_a      | "incoming/a"
  incoming_b      | "incoming/b"
  working_a       | "working/a"
  working_sidecar | "working/a.lock"
  error_a         | "error/a"
  sent_a          | "sent/a"
  sent_b          | "sent/b"
}

type Inode = Int where 1 <= it <= 3

type Step =
  | create(Spot, Inode?)
  | move_in(Spot, Inode?)
  | rename(Spot, Spot, Inode?)
  | delete(Spot)
  | move_out(Spot)
  | find(List<(Spot, Inode)>)
  | forget
  | overflow

test "whatever happens, the files present are those in the folders" (steps: List<Step>) {
  var tracer = traced([]), disk = Set<Spot>()
  for second, step in steps {
    seen = exactly(second * 1s)
    match step {
      :create(spot, inode) => {
        disk.add(spot)
        tracer.apply(appeared(spot.path, inode.map(number => Int(number))), seen)
      }
      :move_in(spot, inode) => {
        disk.add(spot)
        tracer.apply(moved_in(spot.path, inode.map(number => Int(number))), seen)
      }
      :rename(from, to, inode) => if from != to and disk.swap_remove(from) {
        disk.add(to)
        tracer.apply(renamed(from.path, to.path, inode.map(number => Int(number))), seen)
      }
      :delete(spot) => if disk.swap_remove(spot) { tracer.apply(deleted(spot.path), seen) }
      :move_out(spot) => if disk.swap_remove(spot) { tracer.apply(moved_out(spot.path), seen) }
      :find(files) => {
        disk = Set.of(files.map(file => file.0))
        survey = survey_of(files.map(((spot, inode)) => (spot.path, Int(inode))))
        tracer.reconcile(survey, no_later_than(seen.at))
      }
      :forget => tracer.forget_finished_before(seen.at)
      :overflow => tracer.apply(:notices_lost, seen)
    }

    present = tracer.ledger.journeys.values().filter(journey => journey.fate() is :present)
    waiting = disk.keys().map(spot => lab.place(spot.path)).filter(at => at.folder is not :done)
    expect tracer.ledger.totals().present == waiting.size
    expect Set.of(present.map(journey => journey.place())) == Set.of(waiting)
  }
}

type Way = rename | out_of_sight | delete_and_write

data Hop { to: LabFolder, way: Way, is_heard_late: Bool, is_after_a_day: Bool }

test "each move back is counted as a retry, wherever the file started and however late it's heard" (
  start: LabFolder,
  hops: List<Hop>,
) {
  var tracer = traced([]), from = start, retries = 0
  tracer.take_stock(survey_of([("{start}/a", 7)]), no_later_than(0s))
  for second, hop in hops {
    // Only a rename connects every finished file with its next folder.
    way = if from is :sent { Way.rename } else { hop.way }
    if hop.to == from and way is :rename { continue }
    if hop.is_after_a_day {
      tracer.forget_finished_before(forever)
      if from is :sent { retries = 0 }
    }

    (source, target) = ("{from}/a", "{hop.to}/a")
    story: List<Event> = match way {
      :rename => [renamed(source, target, 7)]
      :out_of_sight => [moved_out(source), moved_in(target, 7)]
      :delete_and_write => [deleted(source), appeared(target, 7)]
    }

    at = second * 1s + 1m
    for event in story {
      tracer.apply(event, heard(at, if hop.is_heard_late { 0s } else { at }))
    }

    goes_back = hop.to is :incoming | :working and Int(hop.to) < Int(from)
    if goes_back or hop.to == from { retries += 1 }
    expect tracer.file(target).retries.count == retries and tracer.ledger.journeys.size == 1
    from = hop.to
  }
}

table Ending | text: Str {
  letter     | ".x"
  word       | ".ORU"
  format     | ".hl7"
  attempt    | ".try120"
}

// What goes on each side of a message's number, so that it isn't an ending.
table Numbering | before: Str | after: Str {
  alone         | "."         | ""
  after_word    | ".ORU_"     | ""
  before_word   | "."         | "ORU"
  within_word   | ".A"        | "B"
  before_dot    | ".A"        | "."
}

fn joined(endings: [Ending]) -> Text { endings.map(ending => ending.text).join("") }

type Departure = deleted | moved_out | unheard
type Delivery = written | moved_in | unhidden | unheard

// Books an arrival in folders that are otherwise empty.
fn Tracer.receive(edit self, arrival: Delivery, folder: LabFolder, name: Str, inode: Int) {
  path = "{folder}/{name}"
  match arrival {
    :written => @apply(appeared(path, inode), exactly(2s))
    :moved_in => @apply(moved_in(path, inode), exactly(2s))
    :unhidden => @apply(renamed("{folder}/.part", path, inode), exactly(2s))
    :unheard => @reconcile(survey_of([(path, inode)]), no_later_than(2s))
  }
}

test "a new file is a lost message's return just if its name differs only in its endings" (
  middle: List<Ending>,
  numbering: Numbering,
  endings: (List<Ending>, List<Ending>),
  is_same_message: Bool,
  departure: Departure,
  arrival: Delivery,
  folder: LabFolder,
) {
  (start, end) = ("LAB{joined(middle)}{numbering.before}", numbering.after)
  lost = "working/{start}1{end}{joined(endings.0)}"
  var tracer = traced([appeared(lost, 7)])
  match departure {
    :deleted => tracer.apply(deleted(lost), exactly(1s))
    :moved_out => tracer.apply(moved_out(lost), exactly(1s))
    :unheard => tracer.reconcile(survey_of([]), no_later_than(1s))
  }

  number = if is_same_message { 1 } else { 2 }
  tracer.receive(arrival, folder, "{start}{number}{end}{joined(endings.1)}", inode: 8)
  totals = tracer.ledger.totals()
  expect (totals.entered, totals.unaccounted) == if is_same_message { (1, 0) } else { (2, 1) }
}

test "a file is the source's unless it's seen being put straight into a later folder" {
  (arrival, folder) = (each(Delivery.all), each(LabFolder.all))
  var tracer = traced([])
  tracer.receive(arrival, folder, "a.hl7", inode: 7)
  expect tracer.file("{folder}/a.hl7").is_new == (folder is :incoming or arrival is :unheard)
}
