// What's remembered of the done folder, so that its old files never count as new.
//
// A file there is traced for a while after it finishes. From then on, or if it was there before the
// books began, it's in `untraced` until it's cleared away. The folder itself may also go, and be
// back later, so `swapped_out` keeps the names that it held then. That goes by names, since most
// finished files are never looked up, and a remount can change the identities of the files and of
// their folder.
part of tracer

fn Tracer.put_untraced(edit self, name: Str, identity: Identity?) {
  @untraced[name] = identity.map(known => Box.of(known))
}

fn Tracer.is_untraced(self, place: Place) -> Bool {
  place.folder is :done and @untraced.has(place.name)
}

// Whether a survey can skip looking this file up. The done folder may hold years of them.
pub fn Tracer.is_known_finished(self, place: Place) -> Bool {
  @is_untraced(place) or (place.folder is :done and @occupants.has(place))
}

// If the folder is only out of reach, its old files mustn't count as new when it's back.
fn Tracer.drop_cleared_names(edit self, survey: Survey) {
  if survey.unreadable.has(:done) { return }
  @untraced.retain((name, _) => survey.may_hold(Place { folder: :done, name }, none))
}

pub fn Tracer.forget_finished_before(edit self, cutoff: Duration) {
  proved require @is_in_step()
  claim @is_in_step()

  expired = @ledger.journeys.filter_map((id, journey) => {
    if journey.fate() is :finished and journey.stay.arrived.at < cutoff { id } else { none }
  })

  for id in expired {
    if @ledger.journeys[id].left is none {
      place = @ledger.journeys[id].place()
      @occupants.swap_remove(place)
      @put_untraced(place.name, @identities.of(id))
    }

    if @original_of.get(id) is some(original) { @unlink_duplicate(original) }
    @unlink_duplicate(id)
    @drop_clues(id)
    @failures.forget(id, @ledger.journeys[id])
    @ledger.forget(id)
  }
}

// Call this before the events that come with a survey, if that may be of another done folder.
pub fn Tracer.remember_done_folder(edit self, survey: Survey) {
  proved require @is_in_step()
  claim @is_in_step()

  for name, _ in @untraced { _ = @swapped_out.get_or_insert(name, none) }
  for place, id in @occupants {
    if place.folder is :done { @swapped_out[place.name] = id }
  }

  // A change may be to an old file that's just back, or a last arrival in the folder that went.
  for place in survey.changed {
    if place.folder is not :done { continue }
    if @swapped_out.has(place.name) and not @occupants.has(place) {
      @put_untraced(place.name, none)
    }

    _ = @swapped_out.get_or_insert(place.name, none)
  }
}

// Whether a file that a survey has found is an old one, which has come back with its folder. In a
// folder that has stayed put, a file that takes an old name is new. Otherwise only its identity can
// show it to be a message that has just left its place, since an old file with that message's stem
// would hide a loss.
fn Tracer.came_with_folder(self, place: Place, identity: Identity?, survey: Survey) -> Bool {
  if not (survey.is_done_swapped and place.folder is :done and @swapped_out.has(place.name)) {
    return false
  }

  clue = identity else return true
  not @identities.find(clue).any(id => {
    journey = @ledger.journeys[id]
    journey.fate() is :unaccounted or survey.changed.has(journey.place())
  })
}

// An old file's entry, if it was traced and hasn't been forgotten.
fn Tracer.find_swapped_out(self, place: Place) -> FileId? {
  id = try @swapped_out[place.name]
  journey = try @ledger.journeys.get(id)
  if journey.left is not none and journey.place() == place { id } else { none }
}

// Books each untraced file that was sent back in a gap in the folder that it left, so that it's
// followed from there as a retry, and not as a new message.
fn Tracer.trace_resent(edit self, survey: Survey, seen: Sighting) {
  proved require @is_in_step()
  claim @is_in_step()

  waiting = Set.of(survey.files.filter_map((place, identity) => {
    if place.folder is :done or @naming.ignores(place.name) { none } else { identity }
  }))

  resent = @untraced.filter((_, identity) => identity is some(known) and waiting.has(known.value))
  for name, identity in resent {
    (place, clue) = (Place { folder: :done, name }, identity?.value else continue)
    if survey.may_hold(place, clue) or not @identities.find(clue).is_empty() { continue }
    id = @enter(Newcomer { place, identity: clue, seen, arrival: :already_there })
    @occupy(place, id, clue, seen)
  }
}

// Keeps what the done folder held at the save from counting as new. A name whose file isn't found
// as it was is remembered as if it had gone with its folder.
fn Tracer.recall_done_folder(edit self, survey: Survey) {
  var held = @untraced.map((name, identity) => (Place { folder: :done, name }, identity?.value))
  old_files = Set.of(held.filter_map(((_, identity)) => identity))
  for place, id in @occupants {
    if place.folder is :done { held.push((place, @identities.of(id))) }
  }

  // A folder's own inode can't show this, since a new folder may get the same one.
  has_stayed = held.any(((place, was)) => was is not none and survey.identity_at(place) == was)
  for (place, was) in held {
    if was is not none and survey.may_hold(place, was) { continue }
    @untraced.swap_remove(place.name)
    if not (has_stayed and is_another(was, survey.identity_at(place))) {
      @swapped_out[place.name] = @occupants.get(place)
    }
  }

  // These are the old files that have been renamed.
  for place, identity in survey.files {
    if place.folder is not :done or @is_known_finished(place) { continue }
    if identity is some(clue) and old_files.has(clue) { @put_untraced(place.name, clue) }
  }
}

// Whether a file that has taken another's name is more than a faithful copy of it.
fn is_another(before: Identity?, after: Identity?) -> Bool {
  (some(was), some(now)) = (before, after) else return false
  (was.size, was.modified) != (now.size, now.modified)
}
