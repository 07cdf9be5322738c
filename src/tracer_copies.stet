// People and interfaces retry a failed file by copying it back, and may never delete the original.
// So such a copy takes on the message's history at once, and doesn't wait for a merge.
part of tracer

// The failed file that one arriving in a stage is a copy back of. `known` is the file it continues.
fn Tracer.find_failed(self, place: Place, identity: Identity?, known: FileId?) -> FileId? {
  :stage(target) = place.folder else return none
  if known is some(id) {
    if @has_failed(id) { return id }

    // A move forward is no retry, and a file that's back with its identity is no copy.
    journey = @ledger.journeys[id]
    if journey.stay.folder is :stage(source) and source < target { return none }
    if identity is some(clue) and @identities.of(id) == clue {
      if journey.left is not none { return none }
      return @identities.find(clue).first_where(link => @has_failed(link))
    }
  }

  @stems.find(@naming.stem(place.name)).first_where(id => @has_failed(id))
}

fn Tracer.has_failed(self, id: FileId) -> Bool { @ledger.journeys[id].is_waiting_in(:error) }

// The entries among which a failed message's history is spread. The failed file may itself be a
// copy, whose original hasn't gone yet.
fn Tracer.find_attempts(self, failed: FileId, known: FileId?) -> List<FileId> {
  var attempts = Set.of([failed]), id = failed
  while not @ledger.journeys[id].is_copied_back
      and @original_of.get(id) is some(original)
      and attempts.add(original) {
    id = original
  }

  if known is some(previous) { attempts.add(previous) }
  attempts.keys()
}

// Marks a failed file as copied back, and returns the attempts that its copy follows.
fn Tracer.copy_back(edit self, failed: FileId, known: FileId?) -> List<Journey> {
  claim @ledger.has_moved_none(old @ledger) and identical(@occupants, old @occupants)

  attempts = @find_attempts(failed, known)
  for id in attempts {
    if @has_failed(id) { @ledger.set_copied_back(id, true) }
  }

  attempts.map(id => @ledger.journeys[id])
}
