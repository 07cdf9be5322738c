// When something was seen, and what can be timed from that.

// `at` counts from the start of the watch. A sighting is exact if the watcher saw the thing as it
// happened. Otherwise it happened at some unknown time up to `at`.
pub data Sighting { at: Duration, is_exact: Bool }

pub fn exactly(at: Duration) -> Sighting { Sighting { at, is_exact: true } }

pub fn no_later_than(at: Duration) -> Sighting { Sighting { at, is_exact: false } }

pub fn time_between(start: Sighting, end: Sighting) -> Duration? {
  // A step that wasn't seen gets no timing.
  claim (result is not none) == (start.is_exact and end.is_exact)
  claim if result is some(time) { time == end.at - start.at }

  if start.is_exact and end.is_exact { end.at - start.at } else { none }
}

expect time_between(exactly(2s), exactly(5s)) == 3s
expect time_between(no_later_than(2s), exactly(5s)) is none
expect time_between(exactly(2s), no_later_than(5s)) is none
