// Measures one folder by the files that leave it.
import bytes { Bytes }
import json { Json }
import time { Seconds }
import ./journeys { Visit }

// How many files went through, and how long they took. The times cover only the timed ones.
pub data Flow { count: Int, untimed: Int, median: Seconds?, longest: Seconds? }

pub Flow is Json { writes_null = true }

// Each of `waits` is one file's, or none if it couldn't be timed.
pub fn Flow.of(waits: [Duration?]) -> Flow {
  // A time is shown only if some file really took that long, and always if any was timed.
  claim if result.median is some(wait) { waits.has(wait) }
  claim if result.longest is some(wait) { waits.has(wait) }
  claim (result.median is none) == waits.all(wait => wait is none)

  timed = waits.filter_map(wait => wait).sorted()
  Flow {
    count: waits.size,
    untimed: waits.size - timed.size,
    // Of two in the middle it's the lower, so that one straggler doesn't speak for a stage.
    median: timed.get((timed.size - 1) / 2),
    longest: timed.last(),
  }
}

pub type Meter {
  // An exit in a gap counts as of the restart, both here and in `last_progress`.
  pub readonly last_exit: Duration? = none,
  // The last exit of a file that wasn't in a retry loop.
  pub readonly last_progress: Duration? = none,
  // If the last exit was in a gap, the latest that it can really have been.
  pub readonly gap_exit: Duration? = none,
  recent: Deque<Exit> = Deque(),
  // The turns of the files that have left since the last review, and may have overtaken others.
  departed: List<Int> = [],
  // For the turn of each waiting file, how many later arrivals have left before it.
  overtakes: Map<Int, Int> = Map(),
}

pub Meter is Bytes {
  gap_exit as "left_by"
  skip recent
}

data Exit { at: Duration, wait: Duration?, is_looping: Bool }

pub fn Meter.new() -> Meter { Meter {} }

pub fn Meter.record(edit self, visit: Visit, is_looping: Bool) {
  claim @last_exit == visit.left.at and @gap_exit is none
  claim @last_progress == if is_looping { old @last_progress } else { visit.left.at }
  claim @recent.last() == Exit { at: visit.left.at, wait: visit.wait(), is_looping }

  spec can_overtake =
    visit.retries.count == 0 and (visit.stay.arrived.is_exact or visit.stay.was_exact)
  claim @departed == if can_overtake { old @departed + [visit.stay.turn] } else { old @departed }

  @recent.push_back(Exit { at: visit.left.at, wait: visit.wait(), is_looping })
  @last_exit = visit.left.at
  @gap_exit = none
  if not is_looping { @last_progress = visit.left.at }

  // A retried file is older than its turn says, and one that wasn't seen arriving may be.
  if visit.retries.count == 0 and visit.stay.was_seen_arriving() { @departed.push(visit.stay.turn) }
}

// Starts the flow afresh. If a file went through in the gap, the stall clock starts again too.
pub fn Meter.resume(edit self, at: Duration, gap_exit: Duration?) {
  @recent = Deque()
  if gap_exit is not none {
    @gap_exit = gap_exit
    @last_exit = at
    @last_progress = at
  }
}

// The latest that a file can really have left.
pub fn Meter.last_real_exit(self) -> Duration? { @gap_exit else @last_exit }

// Drops the exits from before `cutoff`, and brings the overtakes up to date.
pub fn Meter.review(edit self, waiting_turns: [Int], cutoff: Duration) {
  // A waiting file is overtaken once by each later arrival that has left, and by no earlier one.
  claim @departed.is_empty()
  claim every turn in waiting_turns {
    @overtaken_by(turn)
      == (old self).overtaken_by(turn) + (old @departed).count(other => other > turn)
  }

  while @recent.first() is some(exit) and exit.at < cutoff { @recent.pop_front() }

  departed = replace(edit @departed, []).sorted()
  @overtakes =
    Map.of(waiting_turns, turn => (turn, @overtaken_by(turn) + count_after(turn, departed)))
}

fn count_after(turn: Int, turns: [Int]) -> Int {
  proved require turns.is_sorted()
  claim result == turns.count(other => other > turn)

  turns.size - turns.partition_point(other => other <= turn)
}

pub fn Meter.overtaken_by(self, turn: Int) -> Int { @overtakes.get(turn) else 0 }

pub fn Meter.flow(self) -> Flow {
  claim if result.median is some(wait) { @recent.any(exit => exit.wait == wait) }
  claim if result.longest is some(wait) { @recent.any(exit => exit.wait == wait) }

  Flow.of(@recent.map(exit => exit.wait))
}

// The median wait of the files that weren't in a retry loop.
pub fn Meter.usual_wait(self) -> Duration? {
  Flow.of(@recent.filter(exit => not exit.is_looping).map(exit => exit.wait)).median
}
