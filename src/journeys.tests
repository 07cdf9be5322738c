import ./sightings { exactly, no_later_than }

fn stay_in(folder: Folder, at: Duration) -> Stay {
  Stay { folder, arrived: exactly(at), turn: at.seconds() }
}

fn fresh() -> Journey { Journey("a.hl7", stay_in(:stage(0), 1s), is_new: true) }

test "a retry starts a new wait, and keeps the total age" {
  var journey = fresh()
  expect journey.move("a.wrk", stay_in(:stage(1), 3s))?.wait() == 2s
  expect journey.move("a.err", stay_in(:error, 4s))?.wait() == 1s
  expect journey.retries.count == 0
  expect journey.move("a.hl7", stay_in(:stage(0), 9s))?.wait() == 5s
  expect journey.retries.count == 1 and journey.age(10s) == 9s and journey.stay.arrived.at == 9s
}

test "a new name in the same folder is the same stay, until it's changed back" {
  var journey = fresh()
  expect journey.move("a.lock", stay_in(:stage(0), 2s)) is none
  expect journey.retries.count == 0 and journey.stay.arrived.at == 1s
  expect journey.move("a.hl7", stay_in(:stage(0), 3s))?.wait() == 2s
  expect journey.move("a.lock", stay_in(:stage(0), 4s)) is none
  expect journey.retries.count == 1
}

test "time spent out of sight belongs to no folder" {
  var journey = fresh()
  expect journey.leave(exactly(2s))?.wait() == 1s
  expect journey.fate() == :unaccounted
  expect journey.move("a.sent", stay_in(:done, 60s)) is none
  expect journey.fate() == :finished and journey.latest_visits.size == 1
}

test "coming back to the same folder is a retry only if the file was seen to leave" {
  var seen_leaving = fresh(), only_missed = fresh()
  _ = seen_leaving.leave(exactly(2s))
  _ = only_missed.leave(no_later_than(2s))
  _ = seen_leaving.move("a.hl7", stay_in(:stage(0), 3s))
  _ = only_missed.move("a.hl7", stay_in(:stage(0), 3s))
  expect seen_leaving.retries.count == 1 and only_missed.retries.count == 0
}

test "a file that's cleared out of the done folder is still finished" {
  var journey = fresh()
  _ = journey.move("a.sent", stay_in(:done, 2s))
  expect journey.leave(exactly(3s)) is none
  expect journey.fate() == :finished
}

test "inheriting twice from one original counts one retry" {
  var original = fresh()
  _ = original.move("a.err", stay_in(:error, 2s))
  var again = Journey("a.hl7", stay_in(:stage(0), 5s), is_new: true)
  for _ in 0..2 { again.inherit(original, is_retry: true, heard_at: 5s) }
  expect again.retries.count == 1 and again.age(6s) == 5s and again.latest_visits.size == 1
}
