import ./sightings { exactly }

fn place_in(folder: Folder) -> Place { Place { folder, name: "a" } }

test "each file is counted under its fate" {
  var ledger = Ledger()
  ids = List.filled_by(4, _ => ledger.enter(place_in(:stage(0)), exactly(1s), is_new: true))
  ledger.move(ids[0], place_in(:done), exactly(2s))
  ledger.move(ids[1], place_in(:error), exactly(3s))
  ledger.lose(ids[2], exactly(4s))
  expect ledger.totals() == Totals { entered: 4, finished: 1, present: 2, unaccounted: 1 }
  expect ledger.take_visits().filter_map(visit => visit.wait()) == [1s, 2s, 3s]

  ledger.forget(ids[0])
  ledger.move(ids[2], place_in(:stage(1)), exactly(5s))
  expect ledger.totals() == Totals { entered: 4, finished: 1, present: 3, unaccounted: 0 }
  expect ledger.take_visits().is_empty()
}

test "a retry by copying and deleting is one file, with its first age" {
  var ledger = Ledger()
  original = ledger.enter(place_in(:stage(0)), exactly(1s), is_new: true)
  ledger.move(original, place_in(:stage(1)), exactly(2s))
  id = ledger.enter(place_in(:stage(0)), exactly(8s), is_new: true)
  ledger.merge(original, Duplicate { id, made_in: :stage(0) }, exactly(9s))
  expect ledger.totals() == Totals { entered: 1, finished: 0, present: 1, unaccounted: 0 }
  expect ledger.journeys[id].age(10s) == 9s and ledger.journeys[id].retries.count == 1
}

test "a file that's rewritten where it lies goes on waiting" {
  var ledger = Ledger()
  original = ledger.enter(place_in(:stage(1)), exactly(1s), is_new: false)
  id = ledger.enter(place_in(:stage(1)), exactly(5s), is_new: false)
  ledger.merge(original, Duplicate { id, made_in: :stage(1) }, exactly(5s))
  expect ledger.take_visits().is_empty()
  expect ledger.journeys[id].stay.arrived.at == 1s and ledger.journeys[id].retries.count == 0
}
