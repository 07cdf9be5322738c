// The books: every file that has been seen, and what became of it.
import bytes { Bytes }
import ./journeys { Journey, Stay, Visit }
import ./places { Folder, Place }
import ./sightings { Sighting }

pub type FileId = distinct Int

pub data Totals { entered: Int, finished: Int, present: Int, unaccounted: Int }

// A file that's taken for a copy of another, and the folder that it appeared in.
pub data Duplicate { id: FileId, made_in: Folder }

pub type Ledger {
  pub readonly journeys: Map<FileId, Journey> = Map(),
  pub readonly entered: Int = 0,
  // The finished files whose journeys have been dropped to save memory.
  forgotten: Int = 0,
  // When the newest of those came from the source.
  pub readonly last_forgotten_arrival: Duration? = none,
  next_turn: Int = 0,
  // The visits that have ended since `take_visits` was last called.
  visits: List<Visit> = [],
}
  // No file drops out of the books.
  claim @entered == @journeys.size + @forgotten
  claim every id, _ in @journeys { Int(id) < @next_turn }

  // No entry makes a file younger, or takes back a retry.
  claim every method { @continues(old self) }

pub Ledger is Bytes

pub fn Ledger.new() -> Ledger { Ledger {} }

// Where a file is, unless it has left or isn't on the books.
pub spec fn Ledger.whereabouts(self, id: FileId) -> Place? {
  if @journeys.get(id) is some(journey) and journey.left is none { journey.place() } else { none }
}

// Whether a file is now at `place`, and every other is where it was.
pub spec fn Ledger.has_moved_only(self, was: Ledger, id: FileId, place: Place?) -> Bool {
  @whereabouts(id) == place
    and every other: FileId { other == id or @whereabouts(other) == was.whereabouts(other) }
}

pub spec fn Ledger.has_moved_none(self, was: Ledger) -> Bool {
  every id: FileId { @whereabouts(id) == was.whereabouts(id) }
}

// Whether each file that was on the earlier books, and still is, is as old and has as many retries.
pub spec fn Ledger.continues(self, earlier: Ledger) -> Bool {
  @next_turn >= earlier.next_turn and every id, journey in @journeys {
    match earlier.journeys.get(id) {
      some(was) =>
        journey.first_seen.at <= was.first_seen.at and journey.retries.count >= was.retries.count
      none => Int(id) >= earlier.next_turn
    }
  }
}

pub fn Ledger.totals(self) -> Totals {
  // The files seen entering equal those finished, still present or unaccounted for.
  claim result.entered == result.finished + result.present + result.unaccounted
  claim result.entered == @entered
  claim result.present == @journeys.values().count(journey => journey.fate() is :present)
  claim result.unaccounted == @journeys.values().count(journey => journey.fate() is :unaccounted)

  var finished = @forgotten, present = 0, unaccounted = 0
  for at in 0..@journeys.size {
    invariant finished + present + unaccounted == @forgotten + at

    // Each count is of the journeys so far.
    invariant present == @journeys.values()[..at].count(journey => journey.fate() is :present)
    invariant unaccounted
      == @journeys.values()[..at].count(journey => journey.fate() is :unaccounted)

    match @journeys.value_at(at).fate() {
      :finished => finished += 1
      :present => present += 1
      :unaccounted => unaccounted += 1
    }
  }

  Totals { entered: @entered, finished, present, unaccounted }
}

pub fn Ledger.enter(edit self, place: Place, seen: Sighting, is_new: Bool) -> FileId {
  claim @has_moved_only(old self, result, place)
  claim @entered == old @entered + 1
  claim not (old @journeys).has(result) and @journeys.has(result)

  stay = @begin_stay(place.folder, seen)
  id = FileId(stay.turn)
  @journeys[id] = Journey(place.name, stay, is_new)
  @entered += 1
  id
}

pub fn Ledger.move(edit self, id: FileId, to: Place, seen: Sighting) {
  require @journeys.has(id)
  claim @has_moved_only(old self, id, to)
  claim @entered == old @entered
  claim @journeys[id].first_seen == (old @journeys)[id].first_seen

  stay = @begin_stay(to.folder, seen)
  if @journeys[id].move(to.name, stay) is some(visit) { @visits.push(visit) }
}

// Records that a file has gone, and nobody knows where.
pub fn Ledger.lose(edit self, id: FileId, seen: Sighting) {
  require @journeys.has(id)
  claim @has_moved_only(old self, id, none)
  claim @entered == old @entered

  // A file that disappears is never passed off as finished.
  claim if (old @journeys)[id].fate() is not :finished { @journeys[id].fate() is :unaccounted }

  if @journeys[id].leave(seen) is some(visit) { @visits.push(visit) }
}

// Gives a file the history of its message's earlier attempts. Each still counts as a file.
pub fn Ledger.follow(edit self, id: FileId, attempts: [Journey], is_retry: Bool, seen: Sighting) {
  require @journeys.has(id)
  claim @has_moved_none(old self)
  claim @entered == old @entered
  claim every attempt in attempts { @journeys[id].first_seen.at <= attempt.first_seen.at }

  @journeys[id].follow(attempts, is_retry, seen.at)
}

// Records that a file has gone and left a copy. The two were one file all along, which has been
// counted twice.
pub fn Ledger.merge(edit self, original: FileId, duplicate: Duplicate, seen: Sighting) {
  require original != duplicate.id and @journeys.has(original) and @journeys.has(duplicate.id)
  claim @has_moved_only(old self, original, none)
  claim @entered == old @entered - 1
  claim @journeys[duplicate.id].first_seen.at <= (old @journeys)[original].first_seen.at

  has_left_folder = @journeys[original].stay.folder != duplicate.made_in
  if has_left_folder { @lose(original, seen) }
  history = @journeys[original]
  @journeys[duplicate.id].inherit(history, history.is_retried_in(duplicate.made_in), seen.at)
  @journeys.swap_remove(original)
  @entered -= 1
}

pub fn Ledger.grow(edit self, id: FileId, at: Duration) {
  require @journeys.has(id)
  claim @entered == old @entered
  claim @has_moved_none(old self)

  @journeys[id].grow(at)
}

pub fn Ledger.set_copied_back(edit self, id: FileId, is_copied_back: Bool) {
  require @journeys.has(id)
  claim @entered == old @entered
  claim @has_moved_none(old self)

  @journeys[id].set_copied_back(is_copied_back)
}

pub fn Ledger.doubt_stays(edit self) {
  claim @entered == old @entered
  claim @has_moved_none(old self)
  claim every _, journey in @journeys {
    if journey.fate() is :present { not journey.stay.arrived.is_exact }
  }

  for _, edit journey in @journeys { journey.doubt_stay() }
}

pub fn Ledger.span_gap(edit self, is_measured: Bool) {
  claim @entered == old @entered
  claim @has_moved_none(old self)

  // Every file keeps its record. Its age is as exact as the gap allows, and its wait is untimed.
  claim every id, was in old @journeys {
    @journeys.get(id) is some(journey)
      and journey.fate() == was.fate()
      and journey.first_seen.at == was.first_seen.at
      and journey.first_seen.is_exact == (was.first_seen.is_exact and is_measured)
      and journey.retries == was.retries
      and journey.latest_visits == was.latest_visits
      and journey.stay.arrived.at == was.stay.arrived.at
      and (journey.fate() is not :present or not journey.stay.arrived.is_exact)
  }

  for _, edit journey in @journeys { journey.span_gap(is_measured) }
}

pub fn Ledger.date_back(edit self, id: FileId, changed_at: Duration, saved_at: Duration?) {
  require @journeys.has(id)
  claim @entered == old @entered
  claim @has_moved_none(old self)

  @journeys[id].date_back(changed_at, saved_at)
}

pub fn Ledger.restart_wait(edit self, id: FileId, at: Duration) {
  require @journeys.has(id)
  claim @entered == old @entered
  claim @has_moved_none(old self)

  @journeys[id].restart_wait(at)
}

// Drops a finished file's journey, and goes on counting it.
pub fn Ledger.forget(edit self, id: FileId) {
  require @journeys.get(id)?.fate() is some(:finished)
  claim @has_moved_only(old self, id, none)
  claim @entered == old @entered
  claim if (old @journeys)[id].is_new {
    @last_forgotten_arrival is some(at) and at >= (old @journeys)[id].found_at()
  }

  if @journeys.swap_remove(id) is some(journey) and journey.is_new {
    arrival = journey.found_at()
    @last_forgotten_arrival = max(@last_forgotten_arrival else arrival, arrival)
  }

  @forgotten += 1
}

pub fn Ledger.take_visits(edit self) -> List<Visit> {
  claim @entered == old @entered

  replace(edit @visits, [])
}

fn Ledger.begin_stay(edit self, folder: Folder, arrived: Sighting) -> Stay {
  @next_turn += 1
  Stay { folder, arrived, turn: @next_turn - 1 }
}
