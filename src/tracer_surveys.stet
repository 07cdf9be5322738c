// Catches up with what no event has told: the files that were there at the start, and the changes
// that were missed since.
part of tracer

// Takes in the first survey. The files that had already finished are no part of the books.
pub fn Tracer.take_stock(edit self, survey: Survey, seen: Sighting) {
  proved require @is_in_step()
  claim @is_in_step()

  // Every file that's found waiting is present.
  claim every place: Place {
    if survey.shows(place) and place.folder is not :done and not @naming.ignores(place.name) {
      @occupants.has(place)
    }
  }

  for place in survey.changed {
    if place.folder is :done { @put_untraced(place.name, none) } else { @unlisted.add(place) }
  }

  var waiting = List<Place>()
  for place, identity in survey.files {
    invariant every other: Place {
      if survey.shows(other) and not _rest.has(other) {
        other.folder is :done or waiting.has(other)
      }
    }

    if survey.changed.has(place) { continue }
    if place.folder is :done { @put_untraced(place.name, identity) } else { waiting.push(place) }
  }

  @admit(waiting, survey, seen, :already_there, saved_at: none)
}

// Counts the time that a file had waited before a run began.
fn Tracer.date_back(edit self, place: Place, survey: Survey, saved_at: Duration?) {
  claim @ledger.has_moved_none(old @ledger) and identical(@occupants, old @occupants)

  changed_at = survey.change_times.get(place) else return
  if place.folder is not :done and @occupants.get(place) is some(id) {
    @ledger.date_back(id, changed_at, saved_at)
  }
}

// Books each difference between a survey and where the files were thought to be. At a restart, the
// books are from `saved_at`. Returns the places that it has admitted newcomers to.
pub fn Tracer.reconcile(
  edit self,
  survey: Survey,
  seen: Sighting,
  saved_at: Duration? = none,
) -> ignorable List<Place> {
  proved require @is_in_step()
  claim @is_in_step()

  // The files present are then those that were found, wherever nothing changed meanwhile.
  claim every place: Place {
    if place.folder is not :done and not @naming.ignores(place.name) {
      @occupants.has(place)
        == if survey.changed.has(place) {
          (old @occupants).has(place)
        } else {
          survey.files.has(place)
        }
    }
  }

  var gone = @vacate_missing(survey)
  newcomers = @follow_found(survey, edit gone, seen)
  @vanish_all(gone, survey, seen)
  @admit(newcomers, survey, seen, :unheard, saved_at)
  @review_doubts(survey)
  newcomers
}

fn Tracer.review_doubts(edit self, survey: Survey) {
  if survey.is_doubtful { return @doubt_files() }
  @doubted.retain(id => {
    journey = @ledger.journeys[id]
    journey.left is not none or survey.changed.has(journey.place())
  })
}

// Refreshes the files that have stayed, and takes those that have only moved out of `gone`. Returns
// the places of the rest.
fn Tracer.follow_found(
  edit self,
  survey: Survey,
  edit gone: Set<FileId>,
  seen: Sighting,
) -> List<Place> {
  proved require @has_adrift(gone)
  claim @has_adrift(gone)
  claim every place in result { survey.shows(place) }
  claim every place: Place {
    if survey.shows(place) {
      place.folder is :done or @occupants.has(place) or result.has(place)
    } else {
      @occupants.has(place) == (old @occupants).has(place)
    }
  }

  var newcomers = List<Place>()
  for place, identity in survey.files {
    invariant @has_adrift(gone)
    invariant every other in newcomers { survey.shows(other) }
    invariant every other: Place {
      survey.shows(other) or @occupants.has(other) == (old @occupants).has(other)
    }

    invariant every other: Place {
      if survey.shows(other) and not _rest.has(other) {
        other.folder is :done or @occupants.has(other) or newcomers.has(other)
      }
    }

    if survey.changed.has(place) or @is_untraced(place) { continue }
    if @occupants.get(place) is some(id) {
      if identity is some(clue) { @refresh(id, clue, seen) }
    } else if identity is some(clue)
        and @identities.find(clue).first_where(id => gone.has(id)) is some(id) {
      gone.swap_remove(id)
      @move(id, place, identity, seen)
    } else if not @came_with_folder(place, identity, survey) {
      newcomers.push(place)
    } else if @find_swapped_out(place) is some(id) {
      gone.swap_remove(id)
      @move(id, place, identity, seen)
    } else {
      @put_untraced(place.name, identity)
    }
  }

  newcomers
}

fn Tracer.vanish_all(edit self, gone: Set<FileId>, survey: Survey, seen: Sighting) {
  proved require @has_adrift(gone)
  claim @is_in_step() and identical(@occupants, old @occupants)

  for id in gone {
    // A finished file that went with its folder hasn't handed over to a link, and may be back.
    went_with_folder = survey.is_done_swapped and @ledger.journeys[id].fate() is :finished
    if went_with_folder { @ledger.lose(id, seen) } else { @vanish(id, seen) }
  }
}

// Each file is dated as it's booked, so that a copy can take its age. Only a restart has a
// `saved_at`.
fn Tracer.admit(
  edit self,
  newcomers: [Place],
  survey: Survey,
  seen: Sighting,
  arrival: Arrival,
  saved_at: Duration?,
) {
  proved require @is_in_step()
  claim @is_in_step() and @has_filled(old self, newcomers)

  places = @originals_first(newcomers, survey)
  for at, place in places {
    invariant @is_in_step() and @has_filled(old self, places[..at])

    @appear(place, survey.files[place], seen, arrival)
    @date_back(place, survey, saved_at)
  }
}

// Puts off each file until after its namesakes with earlier change times. The rest keep their
// order.
fn Tracer.originals_first(self, places: [Place], survey: Survey) -> List<Place> {
  claim every place: Place { result.has(place) == places.has(place) }

  var ordered = copy places
  if survey.change_times.is_empty() { return ordered }
  var turns = Map<Place, Int>(), last_turns = Map<Text, Int>()
  for turn, place in places { turns[place] = turn }
  ordered.sort_by_int(place => (survey.change_times.get(place) else forever).micros())
  for place in ordered {
    edit last = last_turns.get_or_insert(@naming.stem(place.name), 0)
    last = max(last, turns[place])
    turns[place] = last
  }

  ordered.sort_by_int(place => turns[place])
  ordered
}

// Empties the places whose files the survey didn't find, and returns those files.
fn Tracer.vacate_missing(edit self, survey: Survey) -> Set<FileId> {
  proved require @is_in_step()
  claim @has_adrift(result)
  claim every place: Place {
    @occupants.has(place)
      == ((old @occupants).get(place) is some(id) and survey.may_hold(place, @identities.of(id)))
  }

  @drop_cleared_names(survey)
  missing = @occupants.filter((place, id) => not survey.may_hold(place, @identities.of(id)))
  for place, _ in missing {
    invariant every other: Place {
      @occupants.get(other)
        == if missing.has(other) and not _rest.has(other) {
          none
        } else {
          (old @occupants).get(other)
        }
    }

    @occupants.swap_remove(place)
  }

  Set.of(missing.values())
}
