// Compares the books with what really became of each message. The real session watches a fake
// disk, on which an interface moves files between the watcher's calls, and notices are dropped.
import file_details
import io
import system
import unix
import ./board { Board }
import ./lab
import ./lab_disk { lab_paths, resume_lab, watch_lab, write_message }
import ./ledger { Totals }
import ./monitor { Settings }
import ./naming { Naming }
import ./state_file { StateFile }

with lab_disk

type Message = a | b | c
type Spot = incoming | working | error | sent | elsewhere

data Whereabouts { spot: Spot, name: Text }

// A step with nowhere to go deletes its message. It waits for so many of the watcher's calls.
data Step { message: Message, to: Whereabouts?, calls_before: Int, is_by_link: Bool = false }

data Interface {
  // In the order of `Message.all`.
  messages: List<Whereabouts?>,
  steps: List<Step>,
  // Whether the kernel drops each of its next notices.
  drops: List<Bool>,
}

fn Whereabouts.path(self) -> Path { "./{@spot.name}/{@name}" }

fn Interface.move(edit self, message: Message, to: Whereabouts?, is_by_link: Bool = false) {
  from = @messages[Int(message)] else return
  if to is not none and @messages.has(to) { return }
  match to {
    some(next) if is_by_link => {
      file_details.make_hard_link(from.path(), next.path())
      io.remove(from.path())
    }
    some(next) => io.rename(from.path(), next.path())
    none => io.remove(from.path())
  }

  @messages[Int(message)] = to
}

// What goes on behind the watcher's back.
port World {
  take_turn() within forever -> done
  drops_notice() -> Bool
}

Interface is World {
  fn take_turn(edit self) -> World.take_turn {
    while edit @steps.first() is some(step) {
      step.calls_before -= 1
      if step.calls_before >= 0 { break }
      due = @steps.remove(0)
      @move(due.message, due.to, due.is_by_link) catch e {
        panic("the interface couldn't move: {e}")
      }
    }

    :done
  }

  fn drops_notice(edit self) -> Bool { @drops.pop() == true }
}

type LossyWatch {}

LossyWatch is Watch {
  forward open, add, add_tree, remove, close

  fn read(self, watcher: unix.Watcher) -> Watch.read {
    var answer = Watch.read(watcher)
    if edit answer is :ok(changes) {
      for edit change in changes {
        if World.drops_notice() { change = unix.Change { id: -1, kind: :events_lost } }
      }
    }

    // What happens now comes between the notices and the lookups of their names.
    _ = as_cleanup(() => World.take_turn())
    answer
  }
}

type BusyDisk {}

BusyDisk is Fs {
  forward begin, read, write, list_with_stat, stat_path, prefetch
  forward mkdir, mkdir_above, rename, remove

  fn list(self, at: system.At) -> Fs.list {
    _ = World.take_turn()
    Fs.list(at)
  }
}

// The board when the steps are over, and the next, when every message that still exists has been
// moved to the error folder, where its age is listed.
data Outcome { messages: List<Whereabouts?>, settled: Board, gathered: Board }

// The messages arrive in order, this far apart, and are looked up before the steps begin.
const spacing = 200ms

// Each of `gaps` is a restart before the steps are watched, and how many are made while it's
// stopped.
fn play(steps: [Step], drops: [Bool], gaps: [Calls] = []) -> Outcome {
  settings = Settings { ..lab.settings(), max_listed: 99 }
  var watch = watch_lab(settings, rescan: 300ms)
  var interface = Interface { messages: [], steps, drops: drops.reversed() }
  for message in Message.all {
    arrival = Whereabouts { spot: :incoming, name: "{message}.hl7" }
    write_message(arrival.path())
    interface.messages.push(arrival)
    watch.run_for(spacing)
  }

  for unwatched in gaps {
    var state: StateFile? = StateFile.open("books", lab_paths())
    watch.session.save_to(edit state)
    for _ in 0..min(unwatched, interface.steps.size) {
      due = interface.steps.remove(0)
      interface.move(due.message, due.to)
    }

    saved = state?.load(Naming {}) else panic("they were saved")
    with World = edit interface, Fs = BusyDisk {} {
      watch = resume_lab(saved, settings, rescan: 300ms)
    }
  }

  var is_over = false
  while not is_over {
    is_over = interface.steps.is_empty()
    with World = edit interface, Watch = LossyWatch {}, Fs = BusyDisk {} { watch.run_for(400ms) }
  }

  (messages, settled) = (interface.messages, watch.board())
  for message in Message.all {
    interface.move(message, Whereabouts { spot: :error, name: "last_{message}" })
  }

  watch.run_for(100ms)
  Outcome { messages, settled, gathered: watch.board() }
}

fn Outcome.expect_true_ages(self) {
  for position, message in Message.all {
    if @messages[position] is none { continue }
    expect @gathered.failed.files.first_where(file => file.name == "last_{message}") is some(file)
      and (@gathered.watched_for - file.age.seconds).ms() / spacing.ms() == position
  }
}

fn Outcome.expect_true_totals(self) {
  finished = @messages.count(message => message?.spot == :sent)
  expect @settled.totals == Totals { entered: 3, finished, present: 3 - finished, unaccounted: 0 }
}

type Calls = Int where 0 <= it <= 3
type Name = hl7 | wrk | other_stem

data Move { message: Message, spot: Spot, name: Name, calls_before: Calls }

fn Move.step(self) -> Step {
  name = if @name is :other_stem { "job_{@message}" } else { "{@message}.{@name}" }
  Step { message: @message, to: Whereabouts { spot: @spot, name }, calls_before: @calls_before }
}

fn steps_in_sight(moves: [Move]) -> List<Step> {
  moves.filter(move => move.spot is not :elsewhere).map(move => move.step())
}

type Notices = Int where 0 <= it <= 16

fn one_overflow(heard: Notices, dropped: Notices) -> List<Bool> {
  List.filled(heard, false) + List.filled(dropped, true)
}

test "whichever notices are dropped, no age is reset and no loss is hidden" (
  moves: List<Move>,
  deletion: (Message, Size)?,
  drops: List<Bool>,
) {
  var steps = moves.map(move => move.step())
  if deletion is some((message, at)) {
    steps.insert(at % (steps.size + 1), Step { message, to: none, calls_before: 0 })
  }

  outcome = play(steps, drops)
  outcome.expect_true_ages()

  spots = outcome.messages.map(message => message?.spot else Spot.elsewhere)
  expect outcome.settled.totals.present == spots.count(spot => spot is not :sent | :elsewhere)

  was_sent =
    Message.all.map(message => moves.any(move => (move.message, move.spot) == (message, :sent)))
  lost =
    Message.all.count(message => spots[Int(message)] is :elsewhere and not was_sent[Int(message)])
  expect outcome.settled.totals.unaccounted >= lost
}

test "across an overflow, each message that stays in sight is booked once" (
  moves: List<Move>,
  heard: Notices,
  dropped: Notices,
) {
  play(steps_in_sight(moves), one_overflow(heard, dropped)).expect_true_totals()
}

// With both at once, the watcher has only the name to go by. README.md gives that limit.
test "a worker's one name for all its messages survives either a race or an overflow" (
  moves: List<Move>,
  heard: Notices,
  dropped: Notices,
) {
  var steps = steps_in_sight(moves)
  for edit step in steps {
    if edit step.to is some(to) and to.spot is :working { to.name = "busy" }
    if dropped > 0 { step.calls_before = 0 }
  }

  outcome = play(steps, one_overflow(heard, dropped))
  outcome.expect_true_totals()
  outcome.expect_true_ages()
}

// A link that's itself removed before it can be looked up has only its stem to go by. So each
// message is linked once, at any point on its way.
test "a move by a link is as good as a rename, however soon the file moves on" (
  moves: List<Move>,
  links: List<Bool>,
) {
  var steps = steps_in_sight(moves), linked = Set<Message>()
  for at, edit step in steps {
    step.is_by_link = links.get(at) == true and not linked.has(step.message)
    if step.is_by_link { linked.add(step.message) }
  }

  outcome = play(steps, drops: [])
  outcome.expect_true_totals()
  outcome.expect_true_ages()
}

test "a link is followed though it outruns many lookups in a row" {
  steps = List.filled_by(20, at => {
    to = Whereabouts { spot: :working, name: "job{at}" }
    Step { message: :a, to, calls_before: 1, is_by_link: at == 0 }
  })

  play(steps, drops: []).expect_true_totals()
}

test "across any restarts, each message in sight is booked once, and each keeps its age" (
  moves: List<Move>,
  gaps: Gaps,
) {
  if each(false, true) {
    play(moves.map(move => move.step()), drops: [], gaps).expect_true_ages()
  } else {
    outcome = play(steps_in_sight(moves), drops: [], gaps)
    outcome.expect_true_totals()
    outcome.expect_true_ages()
  }
}

type Gaps = List<Calls> where 1 <= it.size <= 4

test "a file that finishes in a gap, and is taken away during the restart, is still known" {
  moves =
    [Spot.sent, Spot.elsewhere].map(spot => Move { message: :b, spot, name: :hl7, calls_before: 0 })
  play(moves.map(move => move.step()), drops: [], gaps: [1]).expect_true_ages()
}
