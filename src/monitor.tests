import ./board_text { render }
import ./events { Event, Identity, Survey }
import ./lab { Lab, appeared, deleted, identity, place, renamed, settings, survey_of }
import ./sightings { no_later_than }

fn Board.statuses(self) -> Text { @stages.filter_map(row => row.status?.name).join(" ") }

test "a quiet source leaves every stage idle" {
  var lab = Lab()
  lab.receive("a")
  lab.pass("a", "incoming working sent")
  busy = lab.board_after(1m)
  expect not busy.source.is_quiet and busy.source.new_files == 1 and busy.done.flow.median == 2s

  quiet = lab.board_after(1h)
  expect quiet.source.is_quiet and quiet.statuses() == "idle idle"
  expect quiet.delays_begin_at is none and quiet.done.flow.count == 0
}

test "the source's latest file still counts once its journey is forgotten" {
  var lab = Lab(Thresholds { stall_after: 2m, slow_after: 30s, quiet_after: 72h, loop_retries: 3 })
  lab.now = 100h
  lab.receive("a")
  lab.pass("a", "incoming sent")
  lab.tracer.forget_finished_before(101h)
  expect lab.board_at(130h).source == Source { is_quiet: false, new_files: 0, since_last_file: 30h }
  expect render(lab.board_at(172h)).starts_with("QUIET SOURCE: no new file has come for 72h00m.")
}

type Message = a | b | c

// A message takes its next step, from the source toward the done folder, or the folders are listed.
type Happening = step(Message, is_heard: Bool) | survey

test "the source's files are all that came during the watch, whichever steps were heard" (
  happenings: List<Happening>,
  is_first_waiting: Bool,
  is_first_taken_at_start: Bool,
) {
  route = ["incoming", "working", "sent"]
  var lab = Lab(), paths = Map<Message, Text>(), steps = Map<Message, Int>()
  if is_first_waiting {
    var stock = survey_of([("incoming/a", 0)])
    if is_first_taken_at_start {
      stock.changed = Set.of([place("incoming/a"), place("working/a")])
    }

    lab.tracer.take_stock(stock, no_later_than(0s))
    if is_first_taken_at_start { lab.see(renamed("incoming/a", "working/a", 0)) }
    steps[:a] = if is_first_taken_at_start { 2 } else { 1 }
    paths[:a] = "{route[steps[:a] - 1]}/a"
  }

  lab.now = 1h
  for happening in happenings + [:survey] {
    match happening {
      :step(message, is_heard) => if route.get(steps.get(message) else 0) is some(folder) {
        (to, inode) = ("{folder}/{message}", Int(message))
        event = paths.get(message).map(from => renamed(from, to, inode)) else appeared(to, inode)
        if is_heard { lab.see(event) }
        steps.increment(message)
        paths[message] = to
      }
      :survey => {
        found =
          survey_of(Message.all.filter_map(message => ((try paths.get(message))[..], Int(message))))
        lab.tracer.reconcile(found, no_later_than(lab.now))
      }
    }
  }

  sent = paths.size - (if is_first_waiting { 1 } else { 0 })
  source = lab.board_after(1s).source
  expect source.new_files == sent and source.is_quiet == (sent == 0)
}

test "delays begin at the last stage that's stopped" {
  var lab = Lab()
  for name in ["a", "b"] { lab.receive(name) }
  lab.pass("a", "incoming working")
  shown = lab.board_after(3m)
  expect shown.statuses() == "stopped stopped" and shown.delays_begin_at == "working"
}

test "a stage that takes long over each file is slow" {
  var lab = Lab()
  for name in ["a", "b", "c", "d", "e"] {
    lab.receive(name)
    lab.pass(name, "incoming working")
    if name != "e" { lab.pass(name, "working sent", wait: 45s) }
  }

  shown = lab.board_after(1s)
  expect shown.statuses() == "idle slow" and shown.stages[1].flow.median == 45s
}

test "one bad file blocks the line, and doesn't hide that the source is quiet" {
  var lab = Lab()
  for name in ["bad", "good"] { lab.receive(name) }
  for _ in 0..20 { lab.pass("bad", "incoming working error incoming", wait: 5s) }
  shown = lab.board_after(1s)
  expect shown.statuses() == "blocked idle" and shown.source.is_quiet and shown.overtaken.count == 0
  expect shown.retry_loops.files.map(file => (file.retries, file.age.seconds)) == [(20, 301s)]

  lab.pass("bad", "incoming sent")
  expect lab.board_after(1s).retry_loops.count == 0
}

test "a file that later ones have passed is overtaken, and its stage isn't blamed" {
  var lab = Lab()
  for name in ["stuck", "b", "c"] { lab.receive(name) }
  for name in ["b", "c"] { lab.pass(name, "incoming working sent") }
  expect lab.board_after(1s).overtaken.count == 0

  shown = lab.board_after(1h)
  expect shown.overtaken.files.map(file => "{file.name} {file.overtaken_by}") == ["stuck 2"]
  expect shown.delays_begin_at is none
}

test "a failed file is still present, and stalls nothing" {
  var lab = Lab()
  lab.receive("a")
  lab.pass("a", "incoming working error")
  shown = lab.board_after(1h)
  expect shown.failed.count == 1 and shown.totals.present == 1
  expect shown.delays_begin_at is none and shown.error is some(row) and row.status is none
}

test "a file that's only seen finishing has no timings anywhere" {
  var lab = Lab()
  lab.see(appeared("sent/a"))
  shown = lab.board_after(1s)
  expect shown.done.flow == Flow { count: 1, untimed: 1, median: none, longest: none }
  expect shown.stages.all(row => row.flow.count == 0)
}

test "every lost file is counted, and the latest are listed" {
  var lab = Lab()
  for name in ["a", "b", "c"] {
    lab.receive(name)
    lab.now += 1s
    lab.see(deleted("incoming/{name}"))
  }

  lost = lab.board_after(48h).unaccounted
  expect lost.count == 3 and lost.files.map(file => file.name) == ["c", "b"]
}

test "a wait that spans lost notices isn't timed" {
  var lab = Lab()
  lab.receive("a")
  lab.see(:notices_lost)
  lab.pass("a", "incoming working sent")
  shown = lab.board_after(1s)
  expect shown.stages.map(row => row.flow.median) == [none, 1s] and shown.done.flow.median == 2s
}

test "a file that the source is still sending doesn't stall the first stage" {
  var lab = Lab()
  lab.see(appeared("incoming/scan", 7))
  for piece in 1..=30 {
    expect lab.board_after(10s).delays_begin_at is none
    lab.see(:changed(place("incoming/scan"), Identity { ..identity(7), size: piece * 1000 }))
  }

  expect lab.board_after(2m).statuses() == "stopped idle"
}

// A lab with short thresholds, where bad.hl7 has arrived at 0s.
fn lab_with_bad_file(loop_retries: Int = 3) -> Lab {
  var lab = Lab(Thresholds { stall_after: 2s, slow_after: 1s, quiet_after: 5m, loop_retries })
  lab.receive("bad.hl7")
  lab
}

// The same, once the file has come back from `folder` at 0.2s, 0.4s and 0.6s.
fn lab_with_loop_through(folder: Str) -> Lab {
  var lab = lab_with_bad_file()
  for _ in 0..3 {
    lab.pass("bad.hl7", "incoming {folder} incoming", wait: 100ms)
  }

  lab
}

fn Lab.move_bad_at(edit self, at: Duration, route: Str) { @pass("bad.hl7", route, wait: at - @now) }

fn Lab.board_at(edit self, at: Duration) -> Board { @board_after(at - @now) }

fn FileList.retries_and_ages(self) -> List<(Int, Duration)> {
  @files.map(file => (file.retries, file.age.seconds))
}

test "a deleted file's loop ends, and it keeps its age and its retries" {
  var lab = lab_with_loop_through("error")
  lab.now = 1s
  lab.see(deleted("incoming/bad.hl7"))
  expect lab.board_at(2s).retry_loops.count == 1

  shown = lab.board_at(4s)
  expect shown.retry_loops == FileList { count: 0, files: [] }
  expect shown.unaccounted.retries_and_ages() == [(3, 4s)]
  expect render(shown).starts_with("No stage is delayed.\n")
  expect render(shown).contains("1 entered = 0 finished + 0 present + 1 unaccounted for.")
}

test "a failed file's loop ends, and its next retry starts another" {
  var lab = lab_with_loop_through("error")
  lab.move_bad_at(1s, "incoming error")
  given_up = lab.board_at(4s)
  expect given_up.retry_loops.count == 0 and given_up.failed.retries_and_ages() == [(3, 4s)]

  lab.move_bad_at(5s, "error incoming")
  again = lab.board_at(5.5s)
  expect again.retry_loops.retries_and_ages() == [(4, 5.5s)] and again.statuses() == "retrying idle"
}

test "a worker that hangs on a retried file has stopped" {
  var lab = lab_with_loop_through("working")
  lab.move_bad_at(1s, "incoming working")
  lab.now = 1.5s
  for number in 0..5 { lab.receive("{number}.hl7") }
  expect lab.board_at(2.2s).statuses() == "flowing retrying"

  hung = lab.board_at(5s)
  expect hung.statuses() == "stopped stopped" and hung.delays_begin_at == "working"
  expect hung.retry_loops.count == 0

  lab.move_bad_at(6s, "working error")
  expect lab.board_at(6.5s).retry_loops.count == 0
}

test "a slow loop lasts for three times the gap between its last two retries" {
  var lab = lab_with_bad_file()
  for at in [3s, 6s, 9s] {
    lab.pass("bad.hl7", "incoming error", wait: 100ms)
    lab.move_bad_at(at, "error incoming")
  }

  lab.pass("bad.hl7", "incoming error", wait: 100ms)
  expect lab.board_at(each(17s, 18s - 1us)).retry_loops.count == 1
  expect lab.board_at(each(18s, 19s)).retry_loops.count == 0
}

test "a loop that goes on still blocks the files behind it" {
  var lab = lab_with_bad_file()
  lab.now = 100ms
  for number in 0..5 { lab.receive("{number}.hl7") }
  for round in 1..=12 {
    lab.move_bad_at(round * 500ms - 250ms, "incoming working")
    lab.move_bad_at(round * 500ms, "working incoming")
  }

  shown = lab.board_at(6s)
  expect shown.statuses() == "blocked idle" and shown.retry_loops.count == 1
}

test "after a single retry, a loop lasts for the stall time" {
  var lab = lab_with_bad_file(loop_retries: 1)
  lab.pass("bad.hl7", "incoming error incoming", wait: 500ms)
  expect lab.board_at(each(2.5s, 3s - 1us)).statuses() == "retrying idle"

  shown = lab.board_at(each(3s, 3.5s))
  expect shown.statuses() == "stopped idle" and shown.retry_loops.count == 0
}

test "a loop of deleting and rewriting is reported even while the file is missing" {
  var lab = lab_with_bad_file(), returns = 0
  for _ in 0..10 {
    for (from, to) in [("incoming", "working"), ("working", "incoming")] {
      lab.see(deleted("{from}/bad.hl7"))
      expect lab.board_after(200ms).retry_loops.count == if returns >= 3 { 1 } else { 0 }
      lab.see(appeared("{to}/bad.hl7"))
      if to == "incoming" { returns += 1 }
      expect lab.board_after(200ms).retry_loops.count == if returns >= 3 { 1 } else { 0 }
    }
  }
}

test "a file that leaves a stage is progress only if its loop was already over" {
  (left, statuses) = each((2.6s - 1us, "retrying blocked"), (2.6s, "retrying slow"))
  var lab = lab_with_loop_through("working")
  lab.see(appeared("working/other.hl7"))
  lab.move_bad_at(1s, "incoming working")
  lab.move_bad_at(left, "working incoming")
  expect lab.board_at(3s).statuses() == statuses
}

// What's done with a failed file that stays behind when it's copied back.
type Leftover = kept | renamed | renamed_back | relinked | deleted | moved_back | failed_again

type LastAttempt = waiting | failed | lost | sent | forgotten

// A retry with no leftover is a rename.
test "the loops are the attempts that are going round, whatever failed files stay behind" (
  retries: List<Leftover?>,
  last: LastAttempt,
) {
  thresholds = Thresholds { stall_after: 2s, slow_after: 1s, quiet_after: 5m, loop_retries: 1 }
  var lab = Lab { ..Lab(), monitor: Monitor(Settings { ..settings(thresholds), max_listed: 999 }) }
  lab.see(appeared("incoming/a", 0))
  var inode = 0, leftovers = List<(Leftover, Int)>(), loops = List<Text>()
  for leftover in retries {
    lab.see(renamed("incoming/a", "error/a.err{inode}"))
    if leftover is some(fate) {
      leftovers.push((fate, inode))
      inode += 1
      lab.see(appeared("incoming/a", inode))
    } else {
      lab.see(renamed("error/a.err{inode}", "incoming/a"))
    }
  }

  match last {
    :waiting => {}
    :failed => lab.see(renamed("incoming/a", "error/a"))
    :lost => lab.see(deleted("incoming/a"))
    :sent | :forgotten => lab.see(renamed("incoming/a", "sent/a"))
  }

  if last is :forgotten { lab.tracer.forget_finished_before(forever) }
  if last is not :sent | :forgotten and not retries.is_empty() { loops.push("a") }
  for (fate, number) in leftovers {
    (failed, name) = ("error/a.err{number}", "a.old{number}")
    (beside, back) = ("error/{name}", "working/{name}")
    story: List<Event> = match fate {
      :kept => []
      :renamed => [renamed(failed, beside)]
      :renamed_back => [renamed(failed, beside), renamed(beside, failed)]
      :relinked => [appeared(beside, number), deleted(failed)]
      :deleted => [deleted(failed)]
      :moved_back => [renamed(failed, back)]
      :failed_again => [renamed(failed, back), renamed(back, beside)]
    }

    for event in story { lab.see(event) }
    if fate is :moved_back | :failed_again { loops.push(name) }
  }

  expect lab.board_after(1s).retry_loops.files.map(file => file.name).sorted() == loops.sorted()
}

test "a looping file that a doubtful survey saw twice isn't taken to have been copied back" {
  var lab = lab_with_loop_through("error")
  for event in [renamed("incoming/bad.hl7", "error/bad.hl7", 7), :notices_lost] { lab.see(event) }
  twice = survey_of([("incoming/bad.hl7", 7), ("error/bad.hl7", 7)])
  lab.tracer.reconcile(Survey { ..twice, is_doubtful: true }, no_later_than(lab.now))
  lab.tracer.reconcile(survey_of([("error/bad.hl7", 7)]), no_later_than(lab.now))
  expect lab.board_at(1s).retry_loops.retries_and_ages() == [(4, 1s)]
}
