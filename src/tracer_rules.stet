// The terms of the tracer's claims.
part of tracer

// Whether every file that the ledger has in a place is the one that's traced there. With the type's
// own claim, the files present and the places that hold one then match one for one.
pub spec fn Tracer.is_in_step(self) -> Bool {
  every id: FileId { not @is_adrift(id) }
}

// Partway through an event, a file can be out of its place, and not yet booked as moved or gone.
spec fn Tracer.is_adrift(self, id: FileId) -> Bool {
  @ledger.whereabouts(id) is some(place) and @occupants.get(place) != id
}

spec fn Tracer.is_unplaced(self, id: FileId) -> Bool {
  @ledger.whereabouts(id) is none or @is_adrift(id)
}

spec fn Tracer.has_adrift(self, ids: Set<FileId>) -> Bool {
  every id: FileId {
    if ids.has(id) { @is_unplaced(id) } else { not @is_adrift(id) }
  }
}

spec fn Tracer.has_set_none_adrift(self, was: Tracer) -> Bool {
  every id: FileId { was.is_adrift(id) or not @is_adrift(id) }
}

// Whether every other place is full or empty as it was.
spec fn Tracer.has_changed_only(self, was: Tracer, place: Place) -> Bool {
  every other: Place {
    other == place or @occupants.has(other) == was.occupants.has(other)
  }
}

spec fn Tracer.has_filled(self, was: Tracer, places: [Place]) -> Bool {
  every place: Place {
    @naming.ignores(place.name)
      or @occupants.has(place) == (was.occupants.has(place) or places.has(place))
  }
}

spec fn Tracer.is_surely_at(self, place: Place, id: FileId) -> Bool {
  @occupants.get(place) == id and not @doubted.has(id)
}

spec fn Tracer.matches(self, id: FileId, name: Text, identity: Identity?) -> Bool {
  (identity is not none and @identities.of(id) == identity) or @stems.of(id) == @naming.stem(name)
}

// Whether any file that a newcomer is taken to continue has its identity or its stem.
spec fn Tracer.is_matched(self, newcomer: Newcomer) -> Bool {
  if newcomer.known is some(id) { @matches(id, newcomer.place.name, newcomer.identity) }
}

// Whether a file takes a free name, and has an identity and a stem that no other has on record.
spec fn Tracer.is_unknown(self, place: Place, identity: Identity?) -> Bool {
  not @naming.ignores(place.name) and not @occupants.has(place) and every id: FileId {
    not @matches(id, place.name, identity) and @failures.stem_of(id) != @naming.stem(place.name)
  }
}

// Whether such a file is the source's.
spec fn counts_as_new(arrival: Arrival, place: Place) -> Bool {
  arrival is :unheard
    or (place.folder == entrance
      and (arrival is :created | :moved_in or arrival == :unhidden(entrance)))
}

// Whether the file at a place has a new entry, and every other is as it was.
spec fn Tracer.has_only_entered(self, was: Tracer, place: Place, is_new: Bool) -> Bool {
  @occupants.get(place) is some(id)
    and not was.ledger.journeys.has(id)
    and @ledger.journeys.get(id)?.is_new == is_new
    and every other: FileId {
      other == id or @ledger.journeys.get(other) == was.ledger.journeys.get(other)
    }
}

spec fn Tracer.is_known_by(self, identity: Identity?, id: FileId) -> Bool {
  identity is some(clue) and @identities.points_only_to(clue, id)
}

// Whether the one file with this identity has left.
spec fn Tracer.is_awaited(self, identity: Identity?, id: FileId) -> Bool {
  @is_known_by(identity, id) and @ledger.whereabouts(id) is none
}

// Whether a file is unfinished, has no copy, and shares its identity with no other.
spec fn Tracer.stands_alone(self, id: FileId) -> Bool {
  @ledger.journeys.get(id)?.fate() == :present
    and not @duplicate_of.has(id)
    and (@identities.of(id) is none or @is_known_by(@identities.of(id), id))
}

spec fn Tracer.has_lost(self, was: Tracer, id: FileId) -> Bool {
  @ledger.entered == was.ledger.entered and @ledger.journeys.get(id)?.fate() == :unaccounted
}

// What an event does to a place on the disk.
spec fn is_full_after(event: Event, place: Place, was_full: Bool) -> Bool {
  match event {
    :made(at, _) | :appeared(at, _) | :moved_in(at, _) => was_full or place == at
    :renamed(from, to, _) => place == to or (was_full and place != from)
    :deleted(at) | :moved_out(at) => was_full and place != at
    :changed(_, _) | :notices_lost => was_full
  }
}
