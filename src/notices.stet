// Turns the kernel's notices into events. The kernel reports a rename as two notices that share a
// number, and as only one if the other folder isn't watched.
import ./events { Event, Identity, Survey }
import ./places { Place }
import ./sightings { Sighting, no_later_than }

// How long a notice waits for the one that explains it, which may come in a later read.
pub const pairing_time = 50ms

// How long it waits if files keep moving on before they can be looked up.
const max_chase = 500ms

// A closing is reported for any file that was open for writing, even if nothing was written.
pub type Touch = write | closing | metadata

pub type Action =
  | created(Place)
  | touched(Place, Touch)
  | deleted(Place)
  | moved_away(Place, number: Int)
  | moved_here(Place, number: Int)
  | overflowed

// The place that has gained or lost a file.
pub fn Action.changed_place(self) -> Place? {
  match self {
    :created(place) | :deleted(place) | :moved_away(place, _) | :moved_here(place, _) => place
    :touched(_, _) | :overflowed => none
  }
}

pub data Notice {
  action: Action,
  seen: Sighting,
  identity: Identity? = none,
  // The kernel reports a link and a new file alike, as a creation. Only a write tells them apart.
  is_made: Bool = false,
  // Whether the kernel's queue has been read since the lookup, which may have run ahead of it.
  is_read_past: Bool = false,
}

pub data Observation { event: Event, seen: Sighting }

// A notice that's waiting holds back those behind it, so that events stay in order.
pub type NoticeQueue {
  pub readonly pending: List<Notice>,
  // Whether a file wasn't where its last notice left it, so that another notice is on its way.
  is_chasing: Bool = false,
}

pub fn NoticeQueue.new() -> NoticeQueue { NoticeQueue { pending: [] } }

pub fn NoticeQueue.add(edit self, take notices: List<Notice>, look_up: fn(Place) -> Identity?) {
  for edit notice in @pending { notice.is_read_past = notice.identity is not none }
  @pending.append(notices)
  var has_missed = false
  identify(edit @pending, place => {
    found = look_up(place)
    if found is none { has_missed = true }
    found
  })

  @is_chasing = has_missed
  mark_made(edit @pending)
}

pub fn NoticeQueue.take_ready(edit self, now: Duration) -> List<Observation> {
  // An event keeps its own notice's time, and is as sure, however long it was held back. The one
  // exception is half a rename that an overflow follows.
  claim every observation in result { is_as_heard(observation, old @pending) }

  var second_halves = Map<Int, (Place, Identity?)>(), last_overflow = 0
  for at, notice in @pending {
    invariant last_overflow == 0
      or (0 <= last_overflow < at and @pending[last_overflow].action is :overflowed)
    invariant every later in last_overflow + 1..at { @pending[later].action is not :overflowed }

    if notice.action is :moved_here(to, number) { second_halves[number] = (to, notice.identity) }
    if notice.action is :overflowed { last_overflow = at }
  }

  var ready = List<Observation>(), used = 0
  for at, notice in @pending {
    patience: Duration? = match notice.action {
      :moved_away(_, number) if not second_halves.has(number) => pairing_time
      // This may be a link to another file, which has been renamed since.
      :created(_) if notice.identity is none => if @is_chasing { max_chase } else { pairing_time }
      // The next read has any write that its lookup saw.
      :created(_) if not notice.is_made and not notice.is_read_past => forever
      else => none
    }

    // Before an overflow, a notice that's missing has been dropped.
    if patience is some(time) and at >= last_overflow and now - notice.seen.at < time { break }
    used += 1

    event: Event = match notice.action {
      :created(place) if notice.is_made and notice.identity is some(found) => :made(place, found)
      :created(place) => :appeared(place, notice.identity)
      :touched(place, _) => :changed(place, notice.identity else continue)
      :deleted(place) => :deleted(place)
      :moved_away(from, number) => if second_halves.swap_remove(number) is some((to, identity)) {
        :renamed(from, to, identity)
      } else {
        :moved_out(from)
      }
      :moved_here(place, number) if second_halves.has(number) => :moved_in(place, notice.identity)
      :moved_here(_, _) => continue
      :overflowed => :notices_lost
    }

    // If its second half was dropped, the file may never have left its folder.
    is_doubtful = event is :moved_out(_) and at < last_overflow
    seen = if is_doubtful { no_later_than(notice.seen.at) } else { notice.seen }
    ready.push(Observation { event, seen })
  }

  // A second half goes with its first, even if a notice between the two is held back.
  @pending.remove_range(0, used)
  @pending.retain(notice => {
    not (notice.action is :moved_here(_, number) and not second_halves.has(number))
  })

  ready
}

// Makes a survey show the folders as they were before the notices that are pending.
pub fn NoticeQueue.rewind(self, edit survey: Survey) {
  var in_move = Map<Int, Identity>()
  for notice in reverse @pending {
    match notice.action {
      :created(place) => survey.files.swap_remove(place)
      :moved_here(place, number) => {
        survey.files.swap_remove(place)
        if notice.identity is some(identity) { in_move[number] = identity }
      }
      :moved_away(place, number) => survey.files[place] = in_move.get(number)
      :deleted(place) => survey.files[place] = none
      :touched(_, _) | :overflowed => {}
    }
  }

  survey.changed = Set()
}

spec fn is_as_heard(observation: Observation, notices: [Notice]) -> Bool {
  any at, notice in notices {
    is_cut_off = observation.event is :moved_out(_) and overflows_after(at, notices)
    tells_of(notice.action, observation.event)
      and observation.seen == if is_cut_off { no_later_than(notice.seen.at) } else { notice.seen }
  }
}

spec fn overflows_after(at: Int, notices: [Notice]) -> Bool {
  any later, notice in notices { later > at and notice.action is :overflowed }
}

// Whether a notice is the first about an event.
spec fn tells_of(action: Action, event: Event) -> Bool {
  match event {
    :made(place, _) | :appeared(place, _) => action == :created(place)
    :changed(place, _) => action is :touched(at, _) and at == place
    :deleted(place) => action == :deleted(place)
    :renamed(place, _, _) | :moved_out(place) => action is :moved_away(from, _) and from == place
    :moved_in(place, _) => action is :moved_here(to, _) and to == place
    :notices_lost => action is :overflowed
  }
}

// Adds identities to the notices that lack them. Only the last notice about a name can be about the
// file that has the name now, and not if later ones were dropped. Its identity is then carried back
// along the renames that brought it there, as far as its creation.
fn identify(edit batch: [Notice], look_up: fn(Place) -> Identity?) {
  var at_place = Map<Place, Identity?>(), in_move = Map<Int, Identity>()
  for at in reverse 0..batch.size {
    edit notice = batch[at]
    match notice.action {
      :touched(place, _) => if not at_place.has(place) {
        notice.identity = notice.identity else look_up(place)
        at_place[place] = notice.identity
      }
      :created(place) | :moved_here(place, _) => {
        if notice.identity is none {
          notice.identity = at_place.get_or_insert_by(place, () => look_up(place))
        }

        at_place[place] = none
        if notice.action is :moved_here(_, number) and notice.identity is some(identity) {
          in_move[number] = identity
        }
      }
      :moved_away(place, number) => at_place[place] = in_move.swap_remove(number)
      :deleted(place) => at_place[place] = none
      :overflowed => return
    }
  }
}

// What was done to a file after some notice, and how it was last found.
data Sequel { was_written: Bool = false, was_closed: Bool = false, identity: Identity? = none }

// Whether a file's identity came from writing it. An empty one is only closed. If the identity has
// changed since, the writing came later, as it may to a message that was linked back.
fn Sequel.explains(self, identity: Identity) -> Bool {
  (@was_written or (@was_closed and identity.size == 0)) and (@identity else identity) == identity
}

// Marks the creations of the files that were heard being written, under whatever name.
fn mark_made(edit batch: [Notice]) {
  var at_place = Map<Place, Sequel>(), in_move = Map<Int, Sequel>()
  for at in reverse 0..batch.size {
    edit notice = batch[at]
    match notice.action {
      :touched(place, touch) => {
        edit sequel = at_place.get_or_insert(place, Sequel { identity: notice.identity })
        if touch is :write { sequel.was_written = true }
        if touch is :closing { sequel.was_closed = true }
      }
      :created(place) => {
        sequel = at_place.swap_remove(place) else continue
        if notice.identity is some(found) and sequel.explains(found) { notice.is_made = true }
      }
      :moved_here(place, number) => {
        in_move[number] = at_place.swap_remove(place) else Sequel { identity: notice.identity }
      }
      :moved_away(place, number) => at_place[place] = in_move.swap_remove(number) else Sequel {}
      :deleted(place) => at_place.swap_remove(place)
      :overflowed => at_place.clear()
    }
  }
}
