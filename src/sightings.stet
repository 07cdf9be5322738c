// When something was seen, and what can be timed from that.
import bytes { Bytes }

// The kernel's notices carry no time. One that may have lain unread for longer than this, as when
// the watcher was suspended, isn't used to time anything.
pub const max_lag = 500ms

// `at` counts from when the books began. A sighting is exact if the watcher saw the thing as it
// happened. Otherwise it happened at some unknown time up to `at`.
pub type Sighting {
  pub readonly at: Duration,
  pub readonly is_exact: Bool,
  // Whether the kernel told of it, however late, with no notice missing.
  pub readonly is_certain: Bool,
}

pub Sighting is Bytes

// Something that's heard of at `at`. `earliest` is the soonest that it can have happened, if known.
pub fn heard(at: Duration, earliest: Duration?) -> Sighting {
  is_exact = earliest is some(time) and at - time <= max_lag
  Sighting { at, is_exact, is_certain: earliest is not none }
}

// Only tests may call this.
pub fn exactly(at: Duration) -> Sighting { heard(at, at) }

pub fn no_later_than(at: Duration) -> Sighting {
  claim result.at == at and not result.is_exact

  Sighting { at, is_exact: false, is_certain: false }
}

// The same sighting, when the time since then is only a lower bound.
pub fn Sighting.untimed(self) -> Sighting { Sighting { ..self, is_exact: false } }

// A restart at `at`, and the time since the last save. That's unknown if the clock has gone back.
pub data Restart { at: Duration, gap: Duration? }

pub fn Restart.saved_at(self) -> Duration { @at - (@gap else 0s) }

pub fn time_between(start: Sighting, end: Sighting) -> Duration? {
  // A step that wasn't seen gets no timing.
  claim (result is not none) == (start.is_exact and end.is_exact)
  claim if result is some(time) { time == end.at - start.at }

  if start.is_exact and end.is_exact { end.at - start.at } else { none }
}

expect time_between(exactly(2s), exactly(5s)) == 3s
expect time_between(no_later_than(2s), exactly(5s)) is none
expect time_between(exactly(2s), no_later_than(5s)) is none
