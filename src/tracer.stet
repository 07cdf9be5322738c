// Works out which file each event is about, and keeps the ledger in step with the folders.
import ./events { Event }
import ./journeys { Visit }
import ./ledger { FileId, Ledger }
import ./naming { Naming }
import ./places { Place, entrance }
import ./sightings { Sighting }

pub type Tracer {
  pub readonly ledger: Ledger,
  naming: Naming,
  occupants: Map<Place, FileId> = Map(),
}

pub fn Tracer.new(take naming: Naming) -> Tracer { Tracer { ledger: Ledger(), naming } }

pub fn Tracer.apply(edit self, event: Event, seen: Sighting) {
  match event {
    :appeared(place, _) => @appear(place, seen, is_new: place.folder == entrance)
    :renamed(from, to, _) => @rename(from, to, seen)
    :changed(_, _) => {}
    :deleted(place) | :moved_out(place) => if @occupants.swap_remove(place) is some(id) {
      @ledger.lose(id, seen)
    }
  }
}

// Returns the visits that have ended since the last call.
pub fn Tracer.take_visits(edit self) -> List<Visit> { @ledger.take_visits() }

// A file that's being traced is followed even to a name that would be ignored.
fn Tracer.rename(edit self, from: Place, to: Place, seen: Sighting) {
  if @occupants.swap_remove(from) is some(id) {
    @ledger.move(id, to, seen)
    @occupy(to, id, seen)
  } else {
    @appear(to, seen, is_new: from.folder == entrance and to.folder == entrance)
  }
}

fn Tracer.appear(edit self, place: Place, seen: Sighting, is_new: Bool) {
  if @is_ignored(place) { return }
  id = @ledger.enter(place, seen, is_new)
  @occupy(place, id, seen)
}

fn Tracer.is_ignored(self, place: Place) -> Bool {
  @naming.ignores(place.name) and not @occupants.has(place)
}

// Puts a file at a place, where it overwrites any other.
fn Tracer.occupy(edit self, place: Place, id: FileId, seen: Sighting) {
  if @occupants.put(place, id) is some(overwritten) { @ledger.lose(overwritten, seen) }
}
