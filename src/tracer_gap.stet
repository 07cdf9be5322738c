// Catches up with what happened in the gap between a save and a restart.
part of tracer

// Takes in a survey of the folders as they were at the restart, in which no lookup was skipped.
// Returns the folders that a file has left or got past, and the latest that it can have done so.
// The gap's visits go no further than that.
pub fn Tracer.resume(
  edit self,
  take survey: Survey,
  restart: Restart,
  stages: Size,
) -> Map<Folder, Duration> {
  proved require @is_in_step()
  claim @is_in_step()

  // The files present are then those that were found.
  claim every place: Place {
    if place.folder is not :done
        and not @naming.ignores(place.name)
        and not (old survey).changed.has(place) {
      @occupants.has(place) == (old survey).files.has(place)
    }
  }

  seen = no_later_than(restart.at)
  @ledger.span_gap(is_measured: restart.gap is not none)

  // This comes first, so that the rest can treat such a file as one that was saved as finished.
  @trace_resent(survey, seen)

  // The next two steps overwrite the saved places and identities that these signs are read from.
  signs = @read_signs(survey, restart, stages)
  @prepare_to_reconcile(edit survey, seen)
  newcomers = @reconcile(survey, seen, restart.saved_at())

  // These need each file in its new place, and linked to its copy.
  @date_saved_files(survey, newcomers, signs.comebacks, restart.saved_at())
  @unlink_older_copies(signs.rewritten, survey)
  visits = @take_visits()
  @find_exits(visits, signs.stages_passed, survey, restart, stages)
}

// What only the books as they were saved can tell about a gap.
data Signs { stages_passed: Map<FileId, Int>, comebacks: Set<Place>, rewritten: List<FileId> }

fn Tracer.read_signs(self, survey: Survey, restart: Restart, stages: Size) -> Signs {
  passed = @ledger.journeys.map((id, journey) => (id, journey.stages_passed(stages)))
  Signs {
    stages_passed: Map.of_pairs(passed),
    comebacks: @find_comebacks(survey, restart),
    rewritten: @find_rewritten(survey),
  }
}

// The places whose files may have come in during the gap, even if they were saved in that folder. A
// change of permissions updates a file's change time too, but not the folder's time. A new name or
// inode explains both, unless another folder shows that the file had somewhere to have been.
fn Tracer.find_comebacks(self, survey: Survey, restart: Restart) -> Set<Place> {
  written = survey.folder_times.filter((_, at) => at > restart.saved_at())
  comebacks = survey.change_times.filter((place, changed_at) => {
    place.folder is not :done
      and restart.saved_at() < changed_at < restart.at
      and written.has(place.folder)
      and (written.size > 1
        or (@occupants.get(place) is some(id) and survey.may_hold(place, @identities.of(id))))
  })

  Set.of(comebacks.keys())
}

// The unfinished files that had no copy at the save, and aren't found with the same identity.
fn Tracer.find_rewritten(self, survey: Survey) -> List<FileId> {
  found = Set.of(survey.change_times.filter_map((place, _) => survey.identity_at(place)))
  @occupants.filter_map((place, id) => {
    if place.folder is :done or @duplicate_of.has(id) { return none }
    if found.has(try @identities.of(id)) { none } else { id }
  })
}

// Settles what `reconcile` would get wrong after a gap, in which any identity may have changed and
// the done folder may have been swapped.
fn Tracer.prepare_to_reconcile(edit self, edit survey: Survey, seen: Sighting) {
  proved require @is_in_step()
  claim @is_in_step()
  claim identical(survey, Survey { ..old survey, is_done_swapped: true })

  // A file that only has a new identity mustn't look as if it had gone, or its copy is unlinked.
  @reidentify(survey)
  @unlink_finished_copies(survey)

  // A missing file may be back under an old name, which is free once its old file is known to be
  // gone.
  @recall_done_folder(survey)
  survey.is_done_swapped = true
  @admit_returns(survey, seen)
}

// A file can get another identity without leaving its folder, as when that's restored or mounted
// again. Putting that on record keeps its wait going.
fn Tracer.reidentify(edit self, survey: Survey) {
  var found = Set<FileId>(), unknown = Map<Place, Identity>()
  for place, identity in survey.files {
    if @occupants.get(place) is some(id) and survey.may_hold(place, @identities.of(id)) {
      found.add(id)
    } else if identity is some(clue) {
      entries = @identities.find(clue)
      found.extend(entries)
      if entries.is_empty() and place.folder is not :done { unknown[place] = clue }
    }
  }

  // Those that have kept their names come first, so that no namesake is taken for one.
  var renamed = List<Place>()
  for place, identity in unknown {
    if @occupants.get(place) is some(id) and found.add(id) {
      @identities.put(id, identity)
    } else if not @naming.ignores(place.name) {
      renamed.push(place)
    }
  }

  for place in renamed {
    id = @choose(@stems.find(@naming.stem(place.name)), place) else continue
    if @ledger.journeys[id].is_waiting_in(place.folder) and found.add(id) {
      @identities.put(id, unknown[place])
    }
  }
}

// A file that was done at the save is never taken for one that has vanished since.
fn Tracer.unlink_finished_copies(edit self, survey: Survey) {
  originals = @duplicate_of.filter((id, duplicate) => {
    @ledger.journeys[duplicate.id].fate() is :finished
      and not survey.may_hold(@ledger.journeys[id].place(), @identities.of(id))
  })

  for id, _ in originals { @unlink_duplicate(id) }
}

// Books the missing files that are back with their identities, before a stem can be taken for one.
fn Tracer.admit_returns(edit self, survey: Survey, seen: Sighting) {
  proved require @is_in_step()
  claim @is_in_step()

  for place, identity in survey.files {
    if identity is some(clue)
        and @identities.find(clue) is [id]
        and @ledger.journeys[id].fate() is :unaccounted
        and not @occupants.has(place)
        and not @is_untraced(place) {
      @appear(place, identity, seen, :unheard)
    }
  }
}

// Sets the waits by the change times. The newcomers were dated as they were booked.
fn Tracer.date_saved_files(
  edit self,
  survey: Survey,
  newcomers: [Place],
  comebacks: Set<Place>,
  saved_at: Duration,
) {
  claim @ledger.has_moved_none(old @ledger) and identical(@occupants, old @occupants)

  dated = Set.of(newcomers.filter(place => place.folder is not :done))
  for place, changed_at in survey.change_times {
    if dated.has(place) { continue }
    if comebacks.has(place) and @occupants.get(place) is some(id) {
      @ledger.restart_wait(id, changed_at)
    }

    @date_back(place, survey, saved_at)
  }
}

// What was found in a saved file's stead may be a copy of a copy. It can't live on in the earlier
// one.
fn Tracer.unlink_older_copies(edit self, rewritten: [FileId], survey: Survey) {
  claim identical(@ledger, old @ledger) and identical(@occupants, old @occupants)

  for id in rewritten {
    duplicate = @duplicate_of.get(id) else continue
    changed_at = survey.change_times.get(@ledger.journeys[id].place()) else continue
    copied_at = survey.change_times.get(@ledger.journeys[duplicate.id].place()) else continue
    if copied_at < changed_at { @unlink_duplicate(id) }
  }
}

// When each folder was last left or got past in the gap, at the latest. That was no later than the
// file's change time, or than the folder's last write. `before` has the stages passed at the save.
fn Tracer.find_exits(
  self,
  visits: [Visit],
  before: Map<FileId, Int>,
  survey: Survey,
  restart: Restart,
  stages: Size,
) -> Map<Folder, Duration> {
  var exits = Map.of(visits, visit => (visit.stay.folder, restart.saved_at()))
  turns = Set.of(visits.map(visit => visit.stay.turn))
  for id, journey in @ledger.journeys {
    left = journey.latest_visits.filter_map(visit => {
      if turns.has(visit.stay.turn) { visit.stay.folder } else { none }
    })

    for folder in left + @passed_since(before, id, stages) {
      changed_at = if journey.left is none {
        survey.change_times.get(journey.place())
      } else {
        none
      }

      written_at = survey.folder_times.get(folder) else restart.at
      edit exit = exits.get_or_insert(folder, restart.saved_at())
      exit = max(exit, min(min(changed_at else restart.at, written_at), restart.at))
    }
  }

  exits
}

// The stages that a file has got past. A new one started at the source, unless it's a copy.
fn Tracer.passed_since(self, before: Map<FileId, Int>, id: FileId, stages: Size) -> List<Folder> {
  journey = @ledger.journeys[id]
  if journey.stay.folder is :error { return [] }
  is_copy_back = journey.stay.folder is :stage(_) and journey.retries.count > 0
  failed = if is_copy_back { @find_failed_namesake(journey.name) } else { none }
  start = [id, @original_of.get(id), failed].filter_map(file => before.get(try file)).first() else 0
  var passed = List<Folder>()
  for index in start..journey.stages_passed(stages) { passed.push(:stage(index)) }
  passed
}
