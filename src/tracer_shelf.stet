// Remembers what the done folder held when it went away, so that its return adds nothing to the
// books. It goes by names, since most finished files are never looked up, and a remount can change
// the identities of the files and of their folder.
part of tracer

// Call this before the events that come with a survey, if that may be of another done folder.
pub fn Tracer.shelve_done_folder(edit self, survey: Survey) {
  proved require @is_in_step()
  claim @is_in_step()

  for name, _ in @archive { _ = @shelf.get_or_insert(name, none) }
  for place, id in @occupants {
    if place.folder is :done { @shelf[place.name] = id }
  }

  // A change may be to an old file that's just back, or a last arrival in the folder that went.
  for place in survey.changed {
    if place.folder is not :done { continue }
    if @shelf.has(place.name) and not @occupants.has(place) { @put_in_archive(place.name, none) }
    _ = @shelf.get_or_insert(place.name, none)
  }
}

// Whether a file that a survey has found is an old one. In a folder that has stayed put, a file
// that takes an old name is new. Otherwise only its identity can show it to be a message that has
// just left its place, since an old file with that message's stem would hide a loss.
fn Tracer.is_back(self, place: Place, identity: Identity?, survey: Survey) -> Bool {
  if not (survey.is_done_swapped and place.folder is :done and @shelf.has(place.name)) {
    return false
  }

  clue = identity else return true
  not @identities.find(clue).any(id => {
    journey = @ledger.journeys[id]
    journey.fate() is :unaccounted or survey.changed.has(journey.place())
  })
}

// An old file's entry, if it was traced and hasn't been forgotten.
fn Tracer.find_shelved(self, place: Place) -> FileId? {
  id = try @shelf[place.name]
  journey = try @ledger.journeys.get(id)
  if journey.left is not none and journey.place() == place { id } else { none }
}
