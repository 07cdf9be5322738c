import ./lab { appeared, moved_out, renamed }
import ./sightings { exactly }

fn NoticeQueue.hear(edit self, notices: [(Str, Action)], now: Duration) -> List<Event> {
  for (path, action) in notices {
    @add([Notice { place: lab.place(path), action, seen: exactly(now) }])
  }

  @take_ready(now).map(observation => observation.event)
}

test "the halves of a rename are paired across reads, with other notices between them" {
  var queue = NoticeQueue()
  expect queue.hear([("incoming/a", :moved_away(7)), ("error/b", :created)], 0ms).is_empty()
  expect queue.hear([("working/z", :moved_here(7))], 1ms)
    == [renamed("incoming/a", "working/z"), appeared("error/b")]
  expect queue.pending.is_empty()
}

test "a half by itself is a move out of the watched folders, or into them" {
  var queue = NoticeQueue()
  expect queue.hear([("sent/b", :moved_here(6)), ("incoming/a", :moved_away(7))], 0ms)
    == [appeared("sent/b")]
  expect queue.hear([], pairing_time) == [moved_out("incoming/a")]
}
