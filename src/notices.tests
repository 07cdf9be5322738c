import ./lab { appeared, deleted, identity, moved_in, moved_out, place, renamed }
import ./sightings { exactly }

// Of the names that are looked up, only error/b is still there.
fn NoticeQueue.hear(edit self, actions: [Action], now: Duration) -> List<Event> {
  notices = actions.map(action => Notice { action, seen: exactly(now) })
  @add(notices, at => if at == place("error/b") { identity(7) } else { none })
  @take_ready(now).map(observation => observation.event)
}

fn created(path: Str) -> Action { :created(place(path)) }

fn moved_away(path: Str, number: Int) -> Action { :moved_away(place(path), number) }

fn moved_here(path: Str, number: Int) -> Action { :moved_here(place(path), number) }

test "the halves of a rename are paired across reads, with other notices between them" {
  var queue = NoticeQueue()
  expect queue.hear([moved_away("incoming/a", 7), created("error/b")], 0ms).is_empty()
  expect queue.hear([moved_here("working/z", 7)], 1ms)
    == [renamed("incoming/a", "working/z"), appeared("error/b", 7)]
  expect queue.pending.is_empty()
}

test "a rename happens once, though a notice between its halves is held back" {
  var queue = NoticeQueue()
  heard = [moved_away("incoming/a", 7), moved_away("sent/b", 8), moved_here("working/a", 7)]
  expect queue.hear(heard, 0ms) + queue.hear([], pairing_time)
    == [renamed("incoming/a", "working/a"), moved_out("sent/b")]
}

test "a half by itself is a move out of the watched folders, or into them" {
  var queue = NoticeQueue()
  expect queue.hear([moved_here("sent/b", 6), moved_away("incoming/a", 7)], 0ms)
    == [moved_in("sent/b")]
  expect queue.hear([], pairing_time) == [moved_out("incoming/a")]
}

test "an overflow keeps its place among the events, and no half holds it back" {
  var queue = NoticeQueue()
  expect queue.hear([moved_away("incoming/a", 7), :overflowed, created("error/b")], 0ms)
    == [moved_out("incoming/a"), :notices_lost]
  expect queue.hear([], 0ms) == [appeared("error/b", 7)]
}

test "a half that an overflow follows isn't surely a move out" {
  var queue = NoticeQueue()
  actions: List<Action> = [moved_away("incoming/a", 7), :overflowed]
  queue.add(actions.map(action => Notice { action, seen: exactly(0s) }), _ => none)
  expect not queue.take_ready(0s)[0].seen.is_certain
}

test "an arrival that an overflow follows keeps its exact time" {
  var queue = NoticeQueue()
  actions: List<Action> = [created("error/b"), :overflowed]
  queue.add(actions.map(action => Notice { action, seen: exactly(1s) }), _ => identity(7))
  expect queue.take_ready(1s)[0] == Observation { event: appeared("error/b"), seen: exactly(1s) }
}

test "a new file that has moved on waits a moment to be looked up where it went" {
  var queue = NoticeQueue()
  expect queue.hear([created("working/a"), created("working/c")], 0ms).is_empty()
  expect queue.hear([moved_away("working/a", 1), moved_here("error/b", 1)], 100ms).is_empty()
  expect queue.hear([], 100ms) == [appeared("working/a", 7)]
  expect queue.hear([], max_chase) == [appeared("working/c"), renamed("working/a", "error/b", 7)]
}

test "a new file that's deleted before it's looked up isn't chased" {
  var queue = NoticeQueue()
  expect queue.hear([created("working/a"), :deleted(place("working/a"))], 0ms).is_empty()
  expect queue.hear([], pairing_time) == [appeared("working/a"), deleted("working/a")]
}

test "a file is made if it's written before its lookup, even under its next name" {
  var queue = NoticeQueue()
  first = each("error/b", "working/a")
  expect queue.hear([created(first)], 0ms).is_empty()
  onward: List<Action> = if first == "error/b" {
    []
  } else {
    [moved_away(first, 1), moved_here("error/b", 1)]
  }

  expect queue.hear(onward + [:touched(place("error/b"), :write)], 0ms).first()
    == :made(place(first), identity(7))
}

test "a link isn't made by being touched, or by a write after its lookup" {
  var queue = NoticeQueue()
  expect queue.hear([created("error/b")], 0ms).is_empty()
  (touch, size) = each((Touch.metadata, 100), (Touch.closing, 100), (Touch.write, 101))
  notice = Notice { action: :touched(place("error/b"), touch), seen: exactly(0s) }
  queue.add([notice], _ => Identity { ..identity(7), size })
  expect queue.take_ready(0s)[0].event == appeared("error/b", 7)
}

// A rename's second half comes after the first notices of so many later changes.
type Change = rename(gap: Gap) | move_out | move_in | create
type Gap = Int where 0 <= it <= 3

test "each change is one event, however its notices are mixed with others and read" (
  changes: List<Change>,
  ends_read: List<Bool>,
) {
  var slots = List.filled(changes.size + 3, List<Action>()), expected = List<Event>()
  for number, change in changes {
    (from, to) = ("incoming/{number}", "working/{number}")
    (notice, event) = match change {
      :rename(_) => (moved_away(from, number), renamed(from, to))
      :move_out => (moved_away(from, number), moved_out(from))
      :move_in => (moved_here(to, number), moved_in(to))
      :create => (created(to), appeared(to))
    }

    slots[number].insert(0, notice)
    if change is :rename(gap) { slots[number + gap].push(moved_here(to, number)) }
    expected.push(event)
  }

  var queue = NoticeQueue(), read = List<Action>(), events = List<Event>()
  for at, notice in slots.flat_map(slot => slot) {
    read.push(notice)
    if ends_read.get(at) == true { events += queue.hear(replace(edit read, []), 0ms) }
  }

  expect events + queue.hear(read, 0ms) + queue.hear([], max_chase) == expected
}

// The inode that each notice gets, if every name that's looked up has inode 7.
fn inodes_of(actions: [Action]) -> List<Int?> {
  var batch = actions.map(action => Notice { action, seen: exactly(0s) })
  identify(edit batch, _ => identity(7))
  batch.map(notice => notice.identity?.inode)
}

test "a notice doesn't get the identity of a file that may have taken its name since" {
  expect inodes_of([created("incoming/a"), created("incoming/a")]) == [none, 7]
  expect inodes_of([created("incoming/a"), :overflowed, created("incoming/b")]) == [none, none, 7]
}

test "an identity is carried back along its own file's renames, and no other's" {
  onward = [moved_away("working/a", 2), moved_here("sent/z", 2)]
  expect inodes_of([each(moved_here("working/a", 1), created("working/a"))] + onward)
    == [7, none, 7]

  replacement = each(created("working/a"), moved_here("working/a", 3))
  expect inodes_of([moved_here("working/a", 1), replacement] + onward)[0] is none
}

test "a notice keeps its identity when a later read shows that the file has gone" {
  var batch = [
    Notice { action: created("working/a"), seen: exactly(0s), identity: identity(7) },
    Notice { action: :deleted(place("working/a")), seen: exactly(0s) },
  ]
  identify(edit batch, _ => none)
  expect batch[0].identity == identity(7)
}
