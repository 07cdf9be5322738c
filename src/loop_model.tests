// Compares the board with a plain model of the rules for retry loops and delays. The model keeps
// every retry and every exit, and shares no rule with the program.
import ./diagnosis { Status, Thresholds }
import ./lab { Lab, appeared, deleted, renamed, survey_of }
import ./sightings { no_later_than }

const slow_after = 1s
const stall_after = 2s

type Name = a | b | c
type Spot = incoming | working | error | sent

// How a file gets to its next folder. An unheard move is found by a survey.
type Way = rename | copy_and_delete | delete_and_write | unheard

type Action = move(Spot, Way) | there_and_back(Spot, Way) | delete

// Whole half seconds often land exactly on the end of a loop.
type HalfSeconds = Int where 0 <= it <= 6

data Step { pause: HalfSeconds, name: Name, action: Action }

// So few steps all fit in the lab's window.
type Steps = List<Step> where it.size <= 40
type LoopRetries = Int where 1 <= it <= 3

data File {
  spot: Spot = :incoming,
  is_missing: Bool = false,
  arrived: Duration = 0s,
  was_seen_arriving: Bool = true,
  turn: Int,
  overtaken_by: Int = 0,
  retries: List<Duration> = [],
}

data Exit { spot: Spot, at: Duration, wait: Duration?, was_looping: Bool }

// The model, and the lab that's told of the same steps. The files are in the order of `Name.all`.
data Model { lab: Lab, loop_retries: Int, files: List<File> = [], exits: List<Exit> = [] }

fn Model.new(loop_retries: Int) -> Model {
  thresholds = Thresholds { stall_after, slow_after, quiet_after: 5m, loop_retries }
  var model = Model { lab: Lab(thresholds), loop_retries }
  for turn, name in Name.all {
    model.lab.see(appeared("incoming/{name}", Int(name)))
    model.files.push(File { turn })
  }

  model
}

fn Model.is_looping(self, file: File) -> Bool {
  count = file.retries.size
  if count < @loop_retries { return false }
  silence = @lab.now - file.retries[count - 1]
  gap = if count == 1 { 0s } else { file.retries[count - 1] - file.retries[count - 2] }
  silence < stall_after or silence < gap * 3
}

fn Model.status(self, stage: Spot) -> Status {
  held = @files.filter(file => file.spot == stage and not file.is_missing)
  if held.is_empty() { return :idle }

  due = held.filter(file => not @is_looping(file) and file.overtaken_by < held.size)
  exits = @exits.filter(exit => exit.spot == stage)
  if due.map(file => @lab.now - file.arrived).max() is some(longest) {
    recent = exits.filter(exit => @lab.now - exit.at < stall_after)
    if longest >= stall_after and recent.is_empty() { return :stopped }
    if longest >= stall_after and recent.all(exit => exit.was_looping) { return :blocked }

    waits = exits.filter(exit => not exit.was_looping).filter_map(exit => exit.wait)
    are_most_slow = waits.count(wait => wait >= slow_after) * 2 > waits.size
    if longest >= slow_after or are_most_slow { return :slow }
  }

  if held.any(file => @is_looping(file)) { return :retrying }
  is_still = held.any(file => @lab.now - file.arrived >= stall_after)
    and exits.all(exit => @lab.now - exit.at >= stall_after)
  if is_still { :unclear } else { :flowing }
}

fn Model.leave(edit self, file: File, is_seen: Bool = true) {
  if file.is_missing { return }
  wait = if is_seen and file.was_seen_arriving { some(@lab.now - file.arrived) } else { none }
  @exits.push(Exit { spot: file.spot, at: @lab.now, wait, was_looping: @is_looping(file) })
  if not file.retries.is_empty() or not file.was_seen_arriving { return }
  for edit other in @files {
    if other.spot == file.spot and other.turn < file.turn { other.overtaken_by += 1 }
  }
}

fn Model.arrive(edit self, name: Name, spot: Spot, is_seen: Bool = true) {
  turn = (@files.map(file => file.turn).max() else 0) + 1
  retries = @files[Int(name)].retries
  @files[Int(name)] = File { spot, arrived: @lab.now, was_seen_arriving: is_seen, turn, retries }
}

fn Model.delete(edit self, name: Name) {
  file = @files[Int(name)]
  if file.is_missing or file.spot is :sent { return }
  @lab.see(deleted("{file.spot}/{name}"))
  @leave(file)
  @files[Int(name)].is_missing = true
}

fn Model.move(edit self, name: Name, to: Spot, way: Way) {
  if way is :delete_and_write {
    @delete(name)
    @lab.now += 500ms
  }

  file = @files[Int(name)]
  if file.spot == to and not file.is_missing { return }
  var heard_at = @lab.now
  if file.is_missing {
    @lab.see(appeared("{to}/{name}", Int(name)))
    @arrive(name, to)
  } else if way is :unheard {
    @leave(file, is_seen: false)
    @arrive(name, to, is_seen: false)
    @survey()
  } else if way is :rename or file.spot is :sent {
    @lab.see(renamed("{file.spot}/{name}", "{to}/{name}"))
    @leave(file)
    @arrive(name, to)
  } else {
    @lab.see(appeared("{to}/{name}", Int(name)))
    @arrive(name, to)
    @lab.now += 500ms
    @lab.see(deleted("{file.spot}/{name}"))
    @leave(file)

    // Only a copy out of the error folder is known for a retry before its original goes.
    if file.spot is not :error { heard_at = @lab.now }
  }

  is_retry = to == file.spot or (to is :incoming | :working and Int(to) < Int(file.spot))
  if is_retry { @files[Int(name)].retries.push(heard_at) }
}

fn Model.survey(edit self) {
  names = Name.all.filter(name => not @files[Int(name)].is_missing)
  paths: List<Text> = Name.all.map(name => "{@files[Int(name)].spot}/{name}")
  found = survey_of(names.map(name => (paths[Int(name)][..], Int(name))))
  @lab.tracer.reconcile(found, no_later_than(@lab.now))
}

fn Model.check_board_after(edit self, wait: Duration) {
  shown = @lab.board_after(wait)
  looping = @files.count(file => @is_looping(file) and file.spot is not :sent)
  expect shown.retry_loops.count == looping
  expect shown.stages.filter_map(row => row.status) == [@status(:incoming), @status(:working)]

  lists = [shown.retry_loops, shown.overtaken, shown.failed, shown.unaccounted]
  for name in Name.all {
    file = @files[Int(name)]
    expect @is_looping(file) or shown.retry_loops.files.all(listed => listed.name != name.name)
    for listed in lists.flat_map(list => list.files) {
      if listed.name != name.name { continue }
      expect listed.retries == file.retries.size and listed.age.seconds == @lab.now
    }
  }
}

test "loops and delays match the model's" (loop_retries: LoopRetries, steps: Steps) {
  var model = Model(loop_retries)
  for step in steps {
    // A step with no pause shares a board with the one before.
    for _ in 0..step.pause { model.check_board_after(500ms) }
    match step.action {
      :move(to, way) => model.move(step.name, to, way)
      :there_and_back(to, way) => {
        from = model.files[Int(step.name)].spot
        for spot in [to, from] { model.move(step.name, spot, way) }
      }
      :delete => model.delete(step.name)
    }
  }

  for _ in 0..20 { model.check_board_after(500ms) }
}
