// Books a file that appears at a place. It's a copy back of a failed file, the return of one that
// has left, or a new entry, which may be a copy of one that's still there.
part of tracer

// How a file came to its place.
type Arrival =
  | created                 // It was heard being made or linked there.
  | moved_in                // It was heard coming from somewhere that isn't watched.
  | unhidden(from: Folder)  // It was heard being renamed from a name that's ignored.
  | unheard                 // It came during the watch, but that was missed.
  | already_there           // It was there before the books began, or it finished long ago.

// A file that has appeared, and what the books have on it.
data Newcomer {
  place: read Place,
  identity: Identity?,
  seen: Sighting,
  arrival: Arrival,
  // The file that it continues.
  known: FileId? = none,
  // The failed file, if it's a copy back.
  failed: FileId? = none,
}

fn Tracer.appear(edit self, place: Place, identity: Identity?, seen: Sighting, arrival: Arrival) {
  claim @has_set_none_adrift(old self) and @has_changed_only(old self, place)
  claim @occupants.has(place) == not (old self).is_ignored(place)
  claim every id: FileId {
    if (old self).is_awaited(identity, id) and not @naming.ignores(place.name) {
      @occupants.get(place) == id
    }
  }

  claim if (old self).is_unknown(place, identity) {
    @has_only_entered(old self, place, is_new: counts_as_new(arrival, place))
  }

  if identity is some(clue) { @end_outdated_identities(clue) }
  if @is_ignored(place) or @is_already_at(place, identity) { return }
  prove every id: FileId {
    if (old self).is_known_by(identity, id) { @is_known_by(identity, id) }
  }

  prove if (old self).is_unknown(place, identity) { @is_unknown(place, identity) }
  known = @recognize(place, identity)
  failed = @find_failed(place, identity, known)
  prove if (old self).is_unknown(place, identity) {
    known is none and failed is none and @find_failed_namesake(place.name) is none
  }

  newcomer = Newcomer { place, identity, seen, arrival, known, failed }
  if failed is some(id) {
    @book_copy_back(newcomer, failed: id)
  } else if @find_returning(newcomer) is some(id) {
    @book_return(newcomer, id)
  } else {
    @occupy(place, @enter(newcomer), identity, seen)
  }
}

// Whether a new entry is one of the source's files. This is the only place that decides it.
fn Tracer.is_from_source(self, newcomer: Newcomer) -> Bool {
  is_in_first_stage = newcomer.place.folder == entrance
  has_come_as_new = match newcomer.arrival {
    :created | :moved_in => is_in_first_stage
    :unhidden(from) => is_in_first_stage and from == entrance
    :unheard => true  // It may have got any distance since.
    :already_there => false
  }

  // A copy back that went unheard may be found in any folder, so its stem is enough.
  has_come_as_new and newcomer.failed is none and @find_failed_namesake(newcomer.place.name) is none
}

// The file that a newcomer continues, if that has left.
fn Tracer.find_returning(self, newcomer: Newcomer) -> FileId? {
  id = try newcomer.known
  if @ledger.journeys[id].left is not none { id } else { none }
}

fn Tracer.book_return(edit self, newcomer: Newcomer, id: FileId) {
  proved require @ledger.whereabouts(id) is none
  claim @occupants.get(newcomer.place) == id
  claim @has_set_none_adrift(old self) and @has_changed_only(old self, newcomer.place)

  if newcomer.could_be_any_file() {
    @doubt_guess(id, newcomer.place.folder)
  } else {
    @end_identity(id)
  }

  @move(id, newcomer.place, newcomer.identity, newcomer.seen)
}

// Gives a newcomer an entry of its own, as a copy of any file that it continues. The caller has yet
// to put it in its place.
fn Tracer.enter(edit self, newcomer: Newcomer) -> FileId {
  proved require @is_matched(newcomer)
  claim @ledger.has_moved_only(old @ledger, result, newcomer.place)
    and identical(@occupants, old @occupants)
  claim not (old @ledger).journeys.has(result)

  folder = newcomer.place.folder
  id = @ledger.enter(newcomer.place, newcomer.seen, is_new: @is_from_source(newcomer))
  if newcomer.could_be_any_file() { @strangers[id] = folder }
  if newcomer.known is some(original) {
    if newcomer.identity is some(clue) { @identities.put(id, clue) }
    @link_duplicate(original, Duplicate { id, made_in: folder })
  }

  id
}

// Whether the file wasn't looked up, and may have had another name before.
fn Newcomer.could_be_any_file(self) -> Bool { @arrival is not :created and @identity is none }

fn Tracer.is_ignored(self, place: Place) -> Bool {
  @naming.ignores(place.name) and not @occupants.has(place)
}

fn Tracer.is_already_at(self, place: Place, identity: Identity?) -> Bool {
  identity is not none and @occupants.get(place) is some(id) and @identities.of(id) == identity
}

fn Tracer.recognize(self, place: Place, identity: Identity?) -> FileId? {
  claim if result is some(id) { @matches(id, place.name, identity) }
  claim every id: FileId {
    if @is_known_by(identity, id) { result == id }
  }

  if identity is some(clue) {
    entries = @identities.find(clue)
    if entries is [id] { return id }
    if @choose(entries, place) is some(id) { return id }
  }

  // Two files that the source has put side by side are two messages, whatever their stems.
  namesakes = @stems.find(@naming.stem(place.name)).filter(id => {
    journey = @ledger.journeys[id]
    not (place.folder == entrance and journey.stay.folder == entrance and journey.left is none)
  })

  if @choose(namesakes, place) is some(id) { return id }

  // The failed files that a message has left behind mustn't crowd out the attempt that's under way.
  if place.folder is not :stage(_) { return none }
  @choose(namesakes.filter(id => not @has_failed(id)), place)
}

// Picks the one candidate that a file at `place` could continue, and doesn't guess among several.
fn Tracer.choose(self, candidates: [FileId], place: Place) -> FileId? {
  claim if result is some(id) { candidates.has(id) }

  same_name = candidates.filter(id => {
    @ledger.journeys[id].name == place.name and not @has_given_way(id)
  })

  if same_name is [id] { return id }
  if candidates.filter(id => not @duplicate_of.has(id)) is [id] { id } else { none }
}
