// One watch from start to end: feeds what the watcher sees to the tracer, and that to the monitor.
import cores
import tasks
import ./board { Board }
import ./books { Address, Books, Cover }
import ./monitor { BlindSpots, Monitor, Settings }
import ./naming { Naming }
import ./notices { Observation, pairing_time }
import ./places { Layout }
import ./sightings { no_later_than }
import ./state_file { StateFile }
import ./tracer { Tracer }
import ./watcher { WatchFailed, Watcher }

// How long a finished file is remembered, for the board's flows and in case it's sent back.
pub const finished_memory = 24h

// Even an idle watcher looks this often, so that it can tell when it has been held up.
const tick = 100ms

// How often each folder's path is checked for a folder that has gone, or a new one.
const renewal = 1s

pub type Session {
  // Why the latest save failed, if it did.
  pub readonly save_error: Text? = none,
  watcher: Watcher,
  tracer: Tracer,
  monitor: Monitor,
  rescan: Duration,
  surveyed_at: Duration = 0s,
  renewed_at: Duration = 0s,
}
  claim @tracer.is_in_step()

pub fn Session.start(
  take paths: Layout<Path>,
  take naming: Naming,
  take settings: Settings,
  rescan: Duration,
  will_save: Bool = false,
) -> Session {
  var watcher = Watcher.start(paths), tracer = Tracer(naming)
  (observations, survey) = watcher.survey_first_start(will_save)

  // A file that no notice mentions has been in its place since the watch began, or before.
  tracer.take_stock(survey, no_later_than(0s))
  var session = Session { watcher, tracer, monitor: Monitor(settings), rescan }
  session.apply(observations)
  session
}

pub fn Session.resume(
  take paths: Layout<Path>,
  take saved: Books,
  take settings: Settings,
  rescan: Duration,
) -> Session {
  var (cover, tracer) = saved.into_parts()
  (restart, stages) = (cover.restart(Clock.now()), paths.stages.size)
  var watcher = Watcher.start(paths, restart.at, cover.overflows)
  exits = tracer.resume(watcher.survey_restart(restart.saved_at()), restart, stages)
  monitor = Monitor.resume(settings, cover.meters, restart, exits)
  Session { watcher, tracer, monitor, rescan, surveyed_at: restart.at, renewed_at: restart.at }
}

// The time since the books began.
pub fn Session.now(self) -> Duration { @watcher.now() }

pub fn Session.started_at(self) -> Duration { @watcher.started_at }

pub fn Session.is_resumed(self) -> Bool { @monitor.restart is not none }

// Saves the books if they have a file, even in a canceled task. `save_error` then says how it went.
pub fn Session.save_to(edit self, edit state: StateFile?) {
  edit file = state else return
  tasks.uncanceled(forever, () => {
    @save_error = failure_of(() => file.renew())
    if @save_error is not none { return }
    @save_error = @save(file.addresses, saved => failure_of(() => file.write(saved)))
  })
}

fn failure_of<E: Shown>(attempt: fn() fails E) -> Text? {
  attempt() catch e { return "{e}" }
  none
}

// Passes the books to `write`. However long that takes, notices are heard as they come, and are
// booked afterward with their own times.
fn Session.save<R: Owned>(
  edit self,
  take folders: Layout<Address>,
  write: concurrent fn([u8]) -> R,
) -> R {
  @monitor.record(@tracer.take_visits())
  cover = Cover {
    folders,
    at: @now(),
    clock: Clock.now(),
    overflows: @watcher.overflows,
    meters: @monitor.meters,
  }

  edit watcher = @watcher
  tracer = @tracer
  var heard = List<Observation>()
  (failure, outcome) = tasks.race(
    () => listen(edit watcher, edit heard),
    () => {
      tasks.uncanceled(forever, () => {
        write(cores.compute(() => books.encode(cover, tracer)) else panic("it can't be canceled"))
      })
    },
  )

  @apply(heard)
  if failure is some(error) { fail error }
  outcome
}

// Polls until the task is canceled.
fn listen(edit watcher: Watcher, edit heard: List<Observation>) -> WatchFailed? {
  while not tasks.is_canceled() {
    heard.append(tasks.uncanceled(forever, () => watcher.poll(0s)) catch e { return e })
  }

  none
}

// Takes in what happens in the next moment, and returns by about `deadline` at the latest.
pub fn Session.advance(edit self, deadline: Duration) {
  @apply(@watcher.poll(min(tick, deadline - @now())))
  if @now() - @renewed_at >= renewal {
    @watcher.renew_watches()
    @renewed_at = @now()
  }

  if @watcher.needs_survey or @now() - @surveyed_at >= @rescan { @survey() }
}

// Brings everything up to date for the last board.
pub fn Session.catch_up(edit self) {
  @survey()
  @apply(@watcher.poll(pairing_time))
}

pub fn Session.board(edit self) -> Board {
  // After a holdup, files that have long since left would seem to be waiting still.
  deadline = @now() + tick
  while @watcher.is_behind() and @now() < deadline { @advance(@now()) }

  @monitor.record(@tracer.take_visits())
  blind_spots = BlindSpots { folders: @watcher.problems, overflows: @watcher.overflows }
  Board { ..@monitor.board(@tracer.ledger, blind_spots, @now()), save_error: @save_error }
}

fn Session.survey(edit self) {
  (observations, survey) = @watcher.rescan(place => @tracer.is_known_finished(place))
  if survey.is_done_swapped { @tracer.remember_done_folder(survey) }
  @apply(observations)
  @surveyed_at = @now()
  @tracer.reconcile(survey, no_later_than(@surveyed_at))
  @tracer.forget_finished_before(@surveyed_at - finished_memory)
}

fn Session.apply(edit self, observations: [Observation]) {
  for observation in observations { @tracer.apply(observation.event, observation.seen) }
}
