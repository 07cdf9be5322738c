import ./events { Identity }
import ./lab { Lab, appeared, deleted, identity, place }

fn Board.statuses(self) -> Text { @stages.filter_map(row => row.status?.name).join(" ") }

test "a quiet source leaves every stage idle" {
  var lab = Lab()
  lab.receive("a")
  lab.pass("a", "incoming working sent")
  busy = lab.board_after(1m)
  expect not busy.source.is_quiet and busy.source.new_files == 1 and busy.done.flow.median == 2s

  quiet = lab.board_after(1h)
  expect quiet.source.is_quiet and quiet.statuses() == "idle idle"
  expect quiet.delays_begin_at is none and quiet.done.flow.count == 0
}

test "delays begin at the last stage that's stopped" {
  var lab = Lab()
  for name in ["a", "b"] { lab.receive(name) }
  lab.pass("a", "incoming working")
  shown = lab.board_after(3m)
  expect shown.statuses() == "stopped stopped" and shown.delays_begin_at == "working"
}

test "a stage that takes long over each file is slow" {
  var lab = Lab()
  for name in ["a", "b", "c", "d", "e"] {
    lab.receive(name)
    lab.pass(name, "incoming working")
    if name != "e" { lab.pass(name, "working sent", wait: 45s) }
  }

  shown = lab.board_after(1s)
  expect shown.statuses() == "idle slow" and shown.stages[1].flow.median == 45s
}

test "one bad file blocks the line, and doesn't hide that the source is quiet" {
  var lab = Lab()
  for name in ["bad", "good"] { lab.receive(name) }
  for _ in 0..20 { lab.pass("bad", "incoming working error incoming", wait: 5s) }
  shown = lab.board_after(1s)
  expect shown.statuses() == "blocked idle" and shown.source.is_quiet and shown.overtaken.count == 0
  expect shown.retry_loops.files.map(file => (file.retries, file.age.seconds)) == [(20, 301s)]

  lab.pass("bad", "incoming sent")
  expect lab.board_after(1s).retry_loops.count == 0
}

test "a file that later ones have passed is overtaken, and its stage isn't blamed" {
  var lab = Lab()
  for name in ["stuck", "b", "c"] { lab.receive(name) }
  for name in ["b", "c"] { lab.pass(name, "incoming working sent") }
  expect lab.board_after(1s).overtaken.count == 0

  shown = lab.board_after(1h)
  expect shown.overtaken.files.map(file => "{file.name} {file.overtaken_by}") == ["stuck 2"]
  expect shown.delays_begin_at is none
}

test "a failed file is still present, and stalls nothing" {
  var lab = Lab()
  lab.receive("a")
  lab.pass("a", "incoming working error")
  shown = lab.board_after(1h)
  expect shown.failed.count == 1 and shown.totals.present == 1
  expect shown.delays_begin_at is none and shown.error is some(row) and row.status is none
}

test "a file that's only seen finishing has no timings anywhere" {
  var lab = Lab()
  lab.see(appeared("sent/a"))
  shown = lab.board_after(1s)
  expect shown.done.flow == Flow { count: 1, untimed: 1, median: none, longest: none }
  expect shown.stages.all(row => row.flow.count == 0)
}

test "every lost file is counted, and the latest are listed" {
  var lab = Lab()
  for name in ["a", "b", "c"] {
    lab.receive(name)
    lab.now += 1s
    lab.see(deleted("incoming/{name}"))
  }

  lost = lab.board_after(48h).unaccounted
  expect lost.count == 3 and lost.files.map(file => file.name) == ["c", "b"]
}

test "a wait that spans lost notices isn't timed" {
  var lab = Lab()
  lab.receive("a")
  lab.tracer.doubt_stays()
  lab.pass("a", "incoming working sent")
  shown = lab.board_after(1s)
  expect shown.stages.map(row => row.flow.median) == [none, 1s] and shown.done.flow.median == 2s
}

test "a file that the source is still sending doesn't stall the first stage" {
  var lab = Lab()
  lab.see(appeared("incoming/scan", 7))
  for piece in 1..=30 {
    expect lab.board_after(10s).delays_begin_at is none
    lab.see(:changed(place("incoming/scan"), Identity { ..identity(7), size: piece * 1000 }))
  }

  expect lab.board_after(2m).statuses() == "stopped idle"
}
