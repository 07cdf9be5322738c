// Turns the kernel's notices into events. The kernel reports a rename as two notices that share a
// number, and as only one if the other folder isn't watched.
import ./events { Event, Identity }
import ./places { Place }
import ./sightings { Sighting }

// How long the first half of a rename waits for the second, which may come in a later read.
pub const pairing_time = 50ms

pub type Action =
  | created(Place)
  | written(Place)
  | deleted(Place)
  | moved_away(Place, number: Int)
  | moved_here(Place, number: Int)
  | overflowed

// The place that has gained or lost a file.
pub fn Action.changed_place(self) -> Place? {
  match self {
    :created(place) | :deleted(place) | :moved_away(place, _) | :moved_here(place, _) => place
    :written(_) | :overflowed => none
  }
}

pub data Notice { action: Action, seen: Sighting, identity: Identity? = none }

pub data Observation { event: Event, seen: Sighting }

// A half that's waiting holds back the notices behind it, so that events stay in order.
pub type NoticeQueue { pub readonly pending: List<Notice> }

pub fn NoticeQueue.new() -> NoticeQueue { NoticeQueue { pending: [] } }

pub fn NoticeQueue.add(edit self, take notices: List<Notice>) { @pending.append(notices) }

pub fn NoticeQueue.take_ready(edit self, now: Duration) -> List<Observation> {
  // An event is timed by a notice, however long it was held back.
  claim every observation in result {
    any notice in old @pending { notice.seen == observation.seen }
  }

  var second_halves = Map<Int, (Place, Identity?)>(), last_overflow = 0
  for at, notice in @pending {
    if notice.action is :moved_here(to, number) { second_halves[number] = (to, notice.identity) }
    if notice.action is :overflowed { last_overflow = at }
  }

  var ready = List<Observation>(), used = 0
  for at, notice in @pending {
    // Before an overflow, a half that's missing has been dropped.
    is_unpaired = notice.action is :moved_away(_, number) and not second_halves.has(number)
    if is_unpaired and at >= last_overflow and now - notice.seen.at < pairing_time { break }
    used += 1

    event: Event = match notice.action {
      :created(place) => :appeared(place, notice.identity)
      :written(place) => :changed(place, notice.identity else continue)
      :deleted(place) => :deleted(place)
      :moved_away(from, number) => if second_halves.swap_remove(number) is some((to, identity)) {
        :renamed(from, to, identity)
      } else {
        :moved_out(from)
      }
      :moved_here(place, number) if second_halves.has(number) => :moved_in(place, notice.identity)
      :moved_here(_, _) => continue
      :overflowed => :notices_lost
    }

    ready.push(Observation { event, seen: notice.seen })
  }

  @pending.remove_range(0, used)
  ready
}

// Adds identities to the notices that have just been read. Only the last notice about a name can be
// about the file that has the name now, and not if later ones were dropped. Its identity is then
// carried back along the renames that brought it there.
pub fn identify(edit batch: [Notice], look_up: fn(Place) -> Identity?) {
  var at_place = Map<Place, Identity?>(), in_move = Map<Int, Identity>()
  for at in reverse 0..batch.size {
    edit notice = batch[at]
    match notice.action {
      :created(place) | :written(place) => {
        if not at_place.has(place) {
          notice.identity = at_place.get_or_insert(place, look_up(place))
        }

        if notice.action is :created(_) { at_place[place] = none }
      }
      :moved_here(place, number) => {
        notice.identity = at_place.get_or_insert_by(place, () => look_up(place)).take()
        if notice.identity is some(identity) { in_move[number] = identity }
      }
      :moved_away(place, number) => at_place[place] = in_move.swap_remove(number)
      :deleted(place) => at_place[place] = none
      :overflowed => return
    }
  }
}
