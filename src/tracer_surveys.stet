// Catches up with what no event has told: the files that were there at the start, and the changes
// that were missed since.
part of tracer

// Takes in the first survey. The files that had already finished are no part of the books.
pub fn Tracer.take_stock(edit self, survey: Survey, seen: Sighting) {
  for place in survey.changed {
    if place.folder is :done { @archive.add(place.name) }
  }

  for place, identity in survey.files {
    if survey.changed.has(place) { continue }
    if place.folder is :done {
      @archive.add(place.name)
    } else {
      @appear(place, identity, seen, is_new: false)
    }
  }
}

// Books each difference between a survey and where the files were thought to be.
pub fn Tracer.reconcile(edit self, survey: Survey, seen: Sighting) {
  var gone = @vacate_missing(survey)
  var newcomers = List<Place>()
  for place, identity in survey.files {
    if survey.changed.has(place) or @is_archived(place) { continue }
    if @occupants.get(place) is some(id) {
      if identity is some(clue) { @refresh(id, clue, seen) }
    } else if identity is some(clue)
        and @identities.find(clue).first_where(id => gone.has(id)) is some(id) {
      gone.swap_remove(id)
      @move(id, place, identity, seen)
    } else {
      newcomers.push(place)
    }
  }

  for id in gone { @vanish(id, seen) }
  for place in newcomers {
    @appear(place, survey.files[place], seen, is_new: place.folder == entrance)
  }

  if survey.is_doubtful { return @doubt_files() }
  @doubted.retain(id => {
    journey = @ledger.journeys[id]
    journey.left is not none or survey.changed.has(journey.place())
  })
}

// Whether a survey can skip looking this file up. The done folder may hold years of them.
pub fn Tracer.is_known_finished(self, place: Place) -> Bool {
  @is_archived(place) or (place.folder is :done and @occupants.has(place))
}

pub fn Tracer.forget_finished_before(edit self, cutoff: Duration) {
  expired = @ledger.journeys.filter_map((id, journey) => {
    if journey.fate() is :finished and journey.stay.arrived.at < cutoff { id } else { none }
  })

  for id in expired {
    if @ledger.journeys[id].left is none {
      place = @ledger.journeys[id].place()
      @occupants.swap_remove(place)
      @archive.add(place.name)
    }

    if @original_of.get(id) is some(original) { @unlink_duplicate(original) }
    @unlink_duplicate(id)
    @drop_clues(id)
    @ledger.forget(id)
  }
}

fn Tracer.is_archived(self, place: Place) -> Bool {
  place.folder is :done and @archive.has(place.name)
}

// Empties the places whose files the survey didn't find, and returns those files.
fn Tracer.vacate_missing(edit self, survey: Survey) -> Set<FileId> {
  // If the done folder is only out of reach, its old files mustn't count as new when it's back.
  if not survey.unreadable.has(:done) {
    @archive.retain(name => survey.may_hold(Place { folder: :done, name }, none))
  }

  missing = @occupants.filter((place, id) => not survey.may_hold(place, @identities.of(id)))
  for place, _ in missing { @occupants.swap_remove(place) }
  Set.of(missing.values())
}
