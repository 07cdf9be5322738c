// People and interfaces retry a failed file by copying it back, and may never delete the original.
// So such a copy takes on the message's history at once, and doesn't wait for a merge.
part of tracer

// A copy back's failed stem, and the message's earlier attempts. It's no retry if it may be just
// one of those moving forward.
data CopyBack { stem: Text, attempts: List<Journey>, is_retry: Bool }

// Books a newcomer as any other, and as the next attempt at a failed message. The history is
// gathered first, since the booking can overwrite or merge the attempts that have it.
fn Tracer.book_copy_back(edit self, newcomer: Newcomer, failed: FileId) {
  proved require @is_matched(newcomer)
  claim @has_set_none_adrift(old self) and @has_changed_only(old self, newcomer.place)
  claim @occupants.has(newcomer.place)
  claim if newcomer.known is some(id) and (old @ledger).whereabouts(id) is none {
    @occupants.get(newcomer.place) == id
  }

  copy_back = @gather_attempts(newcomer, failed)
  if @find_returning(newcomer) is some(id) {
    @book_return(newcomer, id)
    return @follow_attempts(id, copy_back, newcomer.seen)
  }

  // A new entry has its history by the time that a file which it overwrites is merged into it.
  id = @enter(newcomer)
  @follow_attempts(id, copy_back, newcomer.seen)
  @occupy(newcomer.place, id, newcomer.identity, newcomer.seen)
}

fn Tracer.follow_attempts(edit self, id: FileId, copy_back: CopyBack, seen: Sighting) {
  claim @ledger.has_moved_none(old @ledger) and identical(@occupants, old @occupants)

  @ledger.follow(id, copy_back.attempts, copy_back.is_retry, seen)
  @failures.put_copy(id, copy_back.stem)
}

// Returns the history that a copy back takes on, and marks its failed files as copied.
fn Tracer.gather_attempts(edit self, newcomer: Newcomer, failed: FileId) -> CopyBack {
  claim @ledger.has_moved_none(old @ledger) and identical(@occupants, old @occupants)
  claim identical(self, Tracer { ..old self, ledger: @ledger })

  stem = @failures.stem_of(failed) else panic("every failed file has its stem on record")
  latest = @failures.latest_copy(stem)
  var attempts = List<Journey>()
  for id in @find_attempts(failed, newcomer.known, latest) {
    attempts.push(@ledger.journeys[id])
    if @has_failed(id) { @ledger.set_copied_back(id, true) }
  }

  if @failures.forgotten_copy(stem) is some(journey) { attempts.push(journey) }

  // Where the stem settles nothing, any of these may be what was copied.
  var sources = @stems.find(stem).filter(id => @ledger.journeys[id].left is none)
  if latest is some(id) { sources.push(id) }
  is_forward = newcomer.known is none and sources.any(id => @is_before(id, newcomer.place.folder))
  CopyBack { stem, attempts, is_retry: not is_forward }
}

// The failed file that an arrival is a copy back of. `known` is the file that it continues.
fn Tracer.find_failed(self, place: Place, identity: Identity?, known: FileId?) -> FileId? {
  if place.folder is not :stage(_) { return none }
  id = known else return @find_failed_namesake(place.name)
  if @has_failed(id) { return id }
  if @is_before(id, place.folder) { return none }

  // A file with another's identity is its return or its link.
  if identity is some(clue) and @identities.of(id) == clue {
    if @ledger.journeys[id].left is not none { return none }
    return @identities.find(clue).first_where(link => @has_failed(link))
  }

  @find_failed_namesake(place.name)
}

// Whether a file was last in a stage from which a move to this folder goes forward.
fn Tracer.is_before(self, id: FileId, folder: Folder) -> Bool {
  @ledger.journeys[id].stay.folder is :stage(from) and folder is :stage(to) and from < to
}

fn Tracer.has_failed(self, id: FileId) -> Bool { @ledger.journeys[id].is_waiting_in(:error) }

// The entries among which a failed message's history is spread. The failed file may itself be a
// copy, whose original hasn't gone yet.
fn Tracer.find_attempts(self, failed: FileId, known: FileId?, latest: FileId?) -> Set<FileId> {
  var attempts = Set.of([failed]), id = failed
  while not @ledger.journeys[id].is_copied_back
      and id != latest
      and @original_of.get(id) is some(original)
      and attempts.add(original) {
    id = original
  }

  // Older saved books have only the failed file's own copy to go by.
  for other in [known, latest else @duplicate_of.get(failed)?.id] {
    if other is some(previous) { attempts.add(previous) }
  }

  attempts
}

fn Tracer.find_failed_namesake(self, name: Str) -> FileId? { @failures.find(@naming.stem(name)) }
