// Works out which file each event is about, and keeps the ledger in step with the folders.
//
// A rename between watched folders is certain, unless notices were lost before it. Any other file
// that appears is recognized by its identity, or failing that by its stem. If the file that it
// matches has left, this is its return. If that file is still there, this may be a copy, and the
// two are merged when the original goes. A file that moves on before it can be looked up is
// recognized later, when it first is.
part tracer_arrivals, tracer_copies, tracer_done, tracer_gap, tracer_identities, tracer_rules
part tracer_surveys

import bytes { Bytes }
import ./clues { Clues }
import ./events { Event, Identity, Survey }
import ./failures { Failures }
import ./identities { Identities }
import ./journeys { Journey, Visit }
import ./ledger { Duplicate, FileId, Ledger }
import ./naming { Naming }
import ./places { Folder, Place, entrance }
import ./sightings { Restart, Sighting, no_later_than }

pub type Tracer {
  pub readonly ledger: Ledger,
  pub readonly naming: Naming,
  identities: Identities,
  // Finished files are left out, since their stems may be used again. So are those that have given
  // way to a copy, or a message's own earlier attempts would crowd it out.
  stems: Clues<Text>,
  failures: Failures = Failures(),
  occupants: Map<Place, FileId> = Map(),
  // These two are each other's inverse.
  duplicate_of: Map<FileId, Duplicate> = Map(),
  original_of: Map<FileId, FileId> = Map(),
  // The files that came from somewhere unknown and haven't been looked up yet, so that each may be
  // the return of another, and the folders that they turned up in.
  strangers: Map<FileId, Folder> = Map(),
  // The files that may have moved unheard, so that a notice about their place may be about another.
  doubted: Set<FileId> = Set(),
  // The files in the done folder that aren't traced, since they finished too long ago, and the
  // identities of those that were looked up. There may be millions that weren't, hence the Box.
  untraced: Map<Text, Box<Identity>?> = Map(),
  // The names that the done folder has held when it went away, and any file traced under each. They
  // stay after a return, which can't be told from a stand-in that has some of the same names.
  swapped_out: Map<Text, FileId?> = Map(),
  // The places that changed during the first survey, so that it couldn't book what they held.
  unlisted: Set<Place> = Set(),
}
  // A file that's still in its place is never lost, forgotten or merged away.
  claim every place, id in @occupants { @ledger.whereabouts(id) == place }

  // No event, survey or restart makes a file younger or takes back a retry.
  claim every method { @ledger.continues(old @ledger) }

pub Tracer is Bytes {
  is_saved = true
  untraced as "archive"
  swapped_out as "shelf"
  skip unlisted
}

pub fn Tracer.new(take naming: Naming) -> Tracer {
  claim result.is_in_step()

  Tracer { ledger: Ledger(), naming, identities: Identities(), stems: Clues() }
}

// Checks a tracer that has been read from a file.
pub fn Tracer.has_every_file_in_place(self) -> Bool {
  claim if result { @is_in_step() }

  @ledger.journeys.all(
    (id, journey) => journey.left is not none or @occupants.get(journey.place()) == id
  )
}

// Brings a tracer that has been read from a file up to date. Older books have no record of the
// failed files' stems.
pub fn Tracer.upgrade(edit self) {
  claim identical(@ledger, old @ledger) and identical(@occupants, old @occupants)

  for place, id in @occupants {
    if place.folder is :error and @failures.stem_of(id) is none {
      @failures.put(id, @naming.stem(place.name))
    }
  }
}

pub fn Tracer.apply(edit self, event: Event, seen: Sighting) {
  proved require @is_in_step()
  claim @is_in_step()

  // The files present change just as those on the disk do.
  claim every place: Place {
    if place.folder is not :done and not @naming.ignores(place.name) {
      @occupants.has(place) == is_full_after(event, place, (old @occupants).has(place))
    }
  }

  // A renamed file keeps its entry, and so its age. So does one that returns with its identity.
  claim every id: FileId {
    match event {
      :appeared(place, identity) | :moved_in(place, identity) => if (old self).is_awaited(
        identity, id,
      ) and not @naming.ignores(place.name) {
        @occupants.get(place) == id
      }
      :renamed(from, to, _) => if (old self).is_surely_at(from, id) { @occupants.get(to) == id }
      else => true
    }
  }

  // A file that matches none on record is nobody's return, and is the source's just if it's put in
  // the first stage.
  claim if event is :appeared(place, identity) | :moved_in(place, identity)
      and (old self).is_unknown(place, identity) {
    @has_only_entered(old self, place, is_new: place.folder == entrance)
  }

  // So is one that's heard being made, whatever its identity, unless its stem matches.
  claim if event is :made(place, _) and (old self).is_unknown(place, none) {
    @has_only_entered(old self, place, is_new: place.folder == entrance)
  }

  // No merge hides the loss of a file that has no copy.
  claim if event is :deleted(place) | :moved_out(place)
      and (old @occupants).get(place) is some(id)
      and (old self).stands_alone(id) {
    @has_lost(old self, id)
  }

  match event {
    :made(place, identity) => {
      @identities.remove_all(identity)
      @appear(place, identity, seen, :created)
    }
    :appeared(place, identity) => @appear(place, identity, seen, :created)
    :moved_in(place, identity) => @appear(place, identity, seen, :moved_in)
    :renamed(from, to, identity) => @rename(from, to, identity, seen)
    :changed(place, identity) => if @occupants.get(place) is some(id) {
      if not @is_mistaken(id, identity) { @refresh(id, identity, seen) }
    }
    :deleted(place) => if @vacate(place) is some(id) {
      @end_identity(id)
      @vanish(id, seen)
    }
    :moved_out(place) => if @vacate(place) is some(id) { @vanish(id, seen) }
    // A file that seems to have stayed put may have been round again, or given way to another.
    :notices_lost => {
      @ledger.doubt_stays()
      @doubt_files()
    }
  }
}

// Returns the visits that have ended since the last call.
pub fn Tracer.take_visits(edit self) -> List<Visit> { @ledger.take_visits() }

// A file that the source is still sending isn't yet work for the first stage.
fn Tracer.refresh(edit self, id: FileId, identity: Identity, seen: Sighting) {
  proved require @ledger.journeys.has(id)
  claim @ledger.has_moved_none(old @ledger) and identical(@occupants, old @occupants)

  has_grown = @identities.of(id) is some(before) and before.size < identity.size
  if has_grown and @ledger.journeys[id].is_waiting_in(entrance) { @ledger.grow(id, seen.at) }
  @identify(id, identity, seen)
}

// A file that's being traced is followed even to a name that would be ignored.
fn Tracer.rename(edit self, from: Place, to: Place, identity: Identity?, seen: Sighting) {
  proved require @is_in_step()
  claim @is_in_step()
  claim every id: FileId {
    if (old self).is_surely_at(from, id) { @occupants.get(to) == id }
  }

  claim from == to or not @occupants.has(from)
  claim @occupants.has(to) or to.folder is :done or @naming.ignores(to.name)
  claim every other: Place {
    other == from or other == to or @occupants.has(other) == (old @occupants).has(other)
  }

  if @occupants.get(from) is some(id) and identity is some(found) and @is_mistaken(id, found) {
    @overwrite(from, no_later_than(seen.at))
  }

  // If the file's arrival was missed, or it finished too long ago to be traced, it's booked where
  // it was. At `to`, a retry would look like a new message from the source.
  is_untraced = @is_untraced(from)
  if not @occupants.has(from) and not (is_untraced and to.folder is :done) {
    was_there = is_untraced or @unlisted.swap_remove(from)
    arrival: Arrival = if was_there { :already_there } else { :unheard }
    @appear(from, identity, no_later_than(seen.at), arrival)
  }

  if @vacate(from) is some(id) {
    @move(id, to, identity, seen)
  } else if from.folder is :done and to.folder is :done and not @naming.ignores(from.name) {
    @overwrite(to, seen)
    @put_untraced(to.name, identity)
  } else {
    @appear(to, identity, seen, :unhidden(from.folder))
  }
}

fn Tracer.move(edit self, id: FileId, to: Place, identity: Identity?, seen: Sighting) {
  proved require @is_unplaced(id)
  claim @occupants.get(to) == id and @has_changed_only(old self, to)
  claim @has_set_none_adrift(old self)
  claim every other: FileId {
    if other != id and (old self).is_unplaced(other) { @is_unplaced(other) }
  }

  // A file that goes its own way wasn't handing over to a copy.
  if @ledger.journeys[id].stay.folder != to.folder { @unlink_duplicate(id) }
  @ledger.move(id, to, seen)
  @occupy(to, id, identity, seen)
}

// A file that has a copy gives way to it, unless that lies beside it and may be just a note or a
// lock.
fn Tracer.has_given_way(self, id: FileId) -> Bool {
  @duplicate_of.get(id) is some(made) and made.made_in != @ledger.journeys[id].stay.folder
}

fn Tracer.update_stem(edit self, id: FileId) {
  journey = @ledger.journeys[id]
  if not @has_failed(id) { @failures.remove(id) }
  if journey.stay.folder is :done { return @stems.remove(id) }
  stem = @naming.stem(journey.name)
  if @has_failed(id) { @failures.put(id, stem) }
  if @has_given_way(id) { @stems.remove(id) } else { @stems.put(id, stem) }
}

// Puts a file at a place, where it overwrites any other.
fn Tracer.occupy(edit self, place: Place, id: FileId, identity: Identity?, seen: Sighting) {
  proved require @ledger.whereabouts(id) == place and @is_adrift(id)
  claim @occupants.get(place) == id and @has_changed_only(old self, place)
  claim @has_set_none_adrift(old self)
  claim every other: FileId {
    if other != id and (old self).is_unplaced(other) { @is_unplaced(other) }
  }

  // A file with a free name and an identity of its own changes nothing else on the books.
  claim if not (old @occupants).has(place)
      and every other: FileId { identity is none or (old @identities).of(other) != identity } {
    identical(@ledger, old @ledger)
  }

  if identity is some(clue) { @identify(id, clue, seen) }
  @update_stem(id)
  @overwrite(place, seen)
  @occupants[place] = id
}

fn Tracer.overwrite(edit self, place: Place, seen: Sighting) {
  claim every other: Place {
    @occupants.get(other) == if other == place { none } else { (old @occupants).get(other) }
  }

  claim every id: FileId {
    @ledger.whereabouts(id)
      == if (old @occupants).get(place) == id { none } else { (old @ledger).whereabouts(id) }
  }

  id = @vacate(place) else return
  if not @doubted.has(id) { @drop_clues(id) }
  @vanish(id, seen)
}

// Empties a place, and returns the file that was traced there.
fn Tracer.vacate(edit self, place: Place) -> FileId? {
  if place.folder is :done { @untraced.swap_remove(place.name) }
  @occupants.swap_remove(place)
}

// Books a file that has gone from its place. It lives on in its copy, if it has one.
fn Tracer.vanish(edit self, id: FileId, seen: Sighting) {
  proved require @is_unplaced(id)
  claim @ledger.has_moved_only(old @ledger, id, none) and identical(@occupants, old @occupants)
  claim if (old self).stands_alone(id) { @has_lost(old self, id) }

  if @twin_of(id) is some(twin) { @link_duplicate(id, twin) }
  heir = @unlink_duplicate(id)
  @failures.remove(id)
  duplicate = heir else return @ledger.lose(id, seen)
  @ledger.merge(id, duplicate, seen)
  @failures.hand_over(id, duplicate.id)
  @pass_on_identity(id, duplicate)
  @drop_clues(id)
  if @original_of.get(id) is some(original) {
    // What was taken for a copy was the original itself, seen in two places.
    if original == duplicate.id { @ledger.set_copied_back(original, false) }
    @link_duplicate(original, Duplicate { ..@duplicate_of[original], id: duplicate.id })
  }
}

fn Tracer.drop_clues(edit self, id: FileId) {
  @identities.remove(id)
  @stems.remove(id)
  @strangers.swap_remove(id)
  @doubted.swap_remove(id)
}

fn Tracer.link_duplicate(edit self, original: FileId, duplicate: Duplicate) {
  // A file gets a copy only by its identity or its stem, or when its copy hands over to another.
  proved require @duplicate_of.has(original)
    or (@ledger.journeys.get(duplicate.id) is some(journey)
      and @matches(original, journey.name, @identities.of(duplicate.id)))

  @unlink_duplicate(original)
  if original == duplicate.id { return }
  if @original_of.get(duplicate.id) is some(former) { @unlink_duplicate(former) }
  @duplicate_of[original] = duplicate
  @original_of[duplicate.id] = original
  @update_stem(original)
}

fn Tracer.unlink_duplicate(edit self, original: FileId) -> ignorable Duplicate? {
  duplicate = try @duplicate_of.swap_remove(original)
  @original_of.swap_remove(duplicate.id)
  @update_stem(original)
  duplicate
}
