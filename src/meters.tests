import ./journeys { Stay }
import ./retry_history { RetryHistory }
import ./sightings { Sighting, exactly, no_later_than }

fn visit(turn: Int, arrived: Sighting, left: Duration, retries: Int = 0) -> Visit {
  var history = RetryHistory()
  for _ in 0..retries { history.add(arrived.at) }
  Visit { stay: Stay { folder: :stage(0), arrived, turn }, left: exactly(left), retries: history }
}

test "untimed files are counted, and add nothing to the times" {
  expect Flow.of([9s, none, 1s, 2s, 5s]) == Flow { count: 5, untimed: 1, median: 2s, longest: 9s }
  expect Flow.of([none]) == Flow { count: 1, untimed: 1, median: none, longest: none }
  expect Flow.of([]) == Flow { count: 0, untimed: 0, median: none, longest: none }
}

test "old exits drop out of the flow, and are remembered as the last" {
  var meter = Meter()
  meter.record(visit(0, exactly(0s), 1s), is_looping: false)
  meter.record(visit(1, exactly(0s), 8s, retries: 5), is_looping: true)
  expect meter.usual_wait() == 1s
  meter.review([], cutoff: 5s)
  expect meter.flow().count == 1 and meter.usual_wait() is none
  expect meter.last_exit == 8s and meter.last_progress == 1s
}

test "a retried file overtakes nobody, and nor does one that wasn't seen arriving" {
  var meter = Meter()
  meter.record(visit(1, no_later_than(0s), 1s), is_looping: false)
  meter.record(visit(2, exactly(0s), 1s, retries: 1), is_looping: false)
  meter.review([0], cutoff: 0s)
  expect meter.overtaken_by(0) == 0
}

type Step = arrive | leave(position: u8) | review

test "overtakes match those of a plain line of files" (steps: List<Step>) {
  var meter = Meter(), line = List<Int>(), passed = List<Int>()
  for turn, step in steps + [:review] {
    match step {
      :arrive => {
        line.push(turn)
        passed.push(0)
      }
      :leave(position) => if not line.is_empty() {
        at = Int(position) % line.size
        meter.record(visit(line.remove(at), exactly(0s), 1s), is_looping: false)
        passed.remove(at)
        for ahead in 0..at { passed[ahead] += 1 }
      }
      :review => meter.review(line, cutoff: 1h)
    }
  }

  expect line.map(turn => meter.overtaken_by(turn)) == passed
}
