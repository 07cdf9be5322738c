// Turns the kernel's notices into events. The kernel reports a rename as two notices that share a
// number, and as only one if the other folder isn't watched.
import ./events { Event, Identity }
import ./places { Place }
import ./sightings { Sighting }

// How long the first half of a rename waits for the second, which may come in a later read.
pub const pairing_time = 50ms

pub type Action = created | written | deleted | moved_away(Int) | moved_here(Int)

pub data Notice { place: Place, action: Action, seen: Sighting, identity: Identity? = none }

pub data Observation { event: Event, seen: Sighting }

// A half that's waiting holds back the notices behind it, so that events stay in order.
pub type NoticeQueue { pub readonly pending: List<Notice> }

pub fn NoticeQueue.new() -> NoticeQueue { NoticeQueue { pending: [] } }

pub fn NoticeQueue.add(edit self, take notices: List<Notice>) { @pending.append(notices) }

pub fn NoticeQueue.take_ready(edit self, now: Duration) -> List<Observation> {
  var second_halves = Map<Int, Int>()
  for at, notice in @pending {
    if notice.action is :moved_here(number) { second_halves[number] = at }
  }

  var ready = List<Observation>(), used = 0
  for notice in @pending {
    is_unpaired = notice.action is :moved_away(number) and not second_halves.has(number)
    if is_unpaired and now - notice.seen.at < pairing_time { break }
    used += 1

    event: Event = match notice.action {
      :created => :appeared(notice.place, notice.identity)
      :written => :changed(notice.place, notice.identity else continue)
      :deleted => :deleted(notice.place)
      :moved_away(number) => if second_halves.swap_remove(number) is some(at) {
        :renamed(notice.place, @pending[at].place, @pending[at].identity)
      } else {
        :moved_out(notice.place)
      }
      :moved_here(number) if second_halves.has(number) => :appeared(notice.place, notice.identity)
      :moved_here(_) => continue
    }

    ready.push(Observation { event, seen: notice.seen })
  }

  @pending.remove_range(0, used)
  ready
}
