// Catches up with what happened in the gap between a save and a restart.
part of tracer

// Takes in a survey of the folders as they were at the restart.
pub fn Tracer.resume(edit self, survey: Survey, at: Duration, is_gap_measured: Bool) {
  proved require @is_in_step()
  claim @is_in_step()

  seen = no_later_than(at)
  @ledger.span_gap(is_gap_measured)
  @reidentify(survey)
  @admit_returns(survey, seen)
  @reconcile(survey, seen)
}

// A file can get another identity without leaving its folder, as when that's restored or mounted
// again. Putting that on record keeps its wait going.
fn Tracer.reidentify(edit self, survey: Survey) {
  var found = Set<FileId>(), unknown = Map<Place, Identity>()
  for place, identity in survey.files {
    if @occupants.get(place) is some(id) and survey.may_hold(place, @identities.of(id)) {
      found.add(id)
    } else if identity is some(clue) {
      entries = @identities.find(clue)
      found.extend(entries)
      if entries.is_empty() and place.folder is not :done { unknown[place] = clue }
    }
  }

  // Those that have kept their names come first, so that no namesake is taken for one.
  var renamed = List<Place>()
  for place, identity in unknown {
    if @occupants.get(place) is some(id) and found.add(id) {
      @identities.put(id, identity)
    } else if not @naming.ignores(place.name) {
      renamed.push(place)
    }
  }

  for place in renamed {
    id = @choose(@stems.find(@naming.stem(place.name)), place) else continue
    if @ledger.journeys[id].is_waiting_in(place.folder) and found.add(id) {
      @identities.put(id, unknown[place])
    }
  }
}

// Books the missing files that are back with their identities, before a stem can be taken for one.
fn Tracer.admit_returns(edit self, survey: Survey, seen: Sighting) {
  proved require @is_in_step()
  claim @is_in_step()

  for place, identity in survey.files {
    if identity is some(clue)
        and @identities.find(clue) is [id]
        and @ledger.journeys[id].fate() is :unaccounted
        and not @occupants.has(place)
        and not @is_archived(place) {
      @appear(place, identity, seen, is_new: false)
    }
  }
}
