import ./lab
import ./lab_disk { write_message }

with lab_disk

fn watch_lab() -> Watcher {
  for name in ["incoming", "working", "sent"] { io.make_folders("./{name}") }
  Watcher.start(Layout { stages: ["incoming", "working"], error: none, done: "sent" })
}

test "a move between folders is one event, with the time and the file's identity" {
  var watcher = watch_lab()
  write_message("incoming/a")
  _ = watcher.poll(100ms)
  io.rename("incoming/a", "working/z")
  [observation] = watcher.poll(100ms) else panic("one thing happened")
  expect observation.seen.is_exact
  expect observation.event is :renamed(from, to, some(_))
    and (from, to) == (lab.place("incoming/a"), lab.place("working/z"))
}

test "a notice that lay unread has no exact time" {
  var watcher = watch_lab()
  write_message("incoming/a")
  _ = tasks.sleep(5s)
  late = watcher.poll(100ms)
  expect not late.is_empty() and late.all(observation => not observation.seen.is_exact)
}

test "a survey leaves out subfolders, and says which names changed meanwhile" {
  var watcher = watch_lab()
  write_message("incoming/a")
  _ = watcher.poll(100ms)
  io.make_folders("incoming/old")
  write_message("working/b")
  (_, survey) = watcher.rescan(_ => false)
  expect survey.files.keys() == [lab.place("incoming/a"), lab.place("working/b")]
  expect survey.changed.keys() == [lab.place("working/b")]
}

test "lost notices call for a survey" {
  var watcher = watch_lab()
  Watch.emit(-1, :events_lost, false, 0, [])
  _ = watcher.poll(100ms)
  expect watcher.needs_survey and watcher.overflows == 1
  _ = watcher.rescan(_ => false)
  expect not watcher.needs_survey
}

test "a survey is doubtful if notices are lost while it's taken" {
  var watcher = watch_lab()
  Watch.emit(-1, :events_lost, false, 0, [])
  expect watcher.rescan(_ => false).1.is_doubtful and watcher.needs_survey
  expect not watcher.rescan(_ => false).1.is_doubtful
}

type SlowWatch {}

SlowWatch is Watch {
  forward open, add, add_tree, remove, close

  fn read(self, handle: unix.Watcher) -> Watch.read {
    answer = Watch.read(handle)
    _ = tasks.sleep(5s)
    answer
  }
}

test "a holdup during a read leaves its notices, and those of the next, without an exact time" {
  var watcher = watch_lab()
  write_message("incoming/a")
  first = with Watch = SlowWatch {} { watcher.poll(forever) }
  write_message("incoming/b")
  late = each(first, watcher.poll(100ms))
  expect not late.is_empty() and late.all(observation => not observation.seen.is_exact)
}

test "a survey is doubtful if a flood leaves notices unread" {
  var watcher = watch_lab()
  change = unix.Change { id: watcher.watches.keys()[0], kind: :written, name: "a" }
  Watch.read.answer_next(:ok(List.filled(max_batch, change)))
  expect watcher.rescan(_ => false).1.is_doubtful
}

test "a file that such a survey may have found isn't then heard being made" {
  var watcher = watch_lab()
  change = unix.Change { id: watcher.watches.keys()[0], kind: :written, name: "a" }
  Watch.read.answer_next(:ok(List.filled(max_batch, change)))
  write_message("incoming/b")
  expect watcher.rescan(_ => false).1.files.has(lab.place("incoming/b"))
  expect (watcher.poll(0s) + watcher.poll(0s))[0].event is :appeared(_, some(_))

  write_message("incoming/c")
  expect watcher.poll(0s)[0].event is :made(_, _)
}
