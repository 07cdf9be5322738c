// Measures every folder, and draws up the board from those measurements and the ledger.
part monitor_rules

import system
import ./board { Board, Done, Elapsed, FileList, FileReport, Row, Source, Step, Unwatched }
import ./diagnosis { StageFacts, Status, Thresholds, Waiter, diagnose }
import ./journeys { Journey, Visit }
import ./ledger { Ledger }
import ./meters { Flow, Meter }
import ./places { Folder, Layout, entrance }
import ./sightings { Restart, Sighting, time_between }

pub data Settings {
  labels: Layout<Text>,
  thresholds: Thresholds,
  window: Duration,
  max_listed: Size,
}

// What the watcher knows that it can't see, or has missed.
pub data BlindSpots { folders: Map<Folder, system.FsError> = Map(), overflows: Int = 0 }

pub type Monitor {
  settings: Settings,
  pub readonly meters: Map<Folder, Meter>,
  pub readonly restart: Restart? = none,
}

pub fn Monitor.new(take settings: Settings) -> Monitor {
  meters = Map.of(settings.labels.folders(), folder => (folder, Meter()))
  Monitor { settings, meters }
}

// Carries on after a gap, in which files left or got past the folders in `exits` by those times.
pub fn Monitor.resume(
  take settings: Settings,
  take meters: Map<Folder, Meter>,
  restart: Restart,
  exits: Map<Folder, Duration>,
) -> Monitor {
  for folder, edit meter in meters { meter.resume(restart.at, gap_exit: exits.get(folder)) }
  Monitor { settings, meters, restart }
}

pub fn Monitor.record(edit self, visits: [Visit]) {
  for visit in visits {
    is_looping = @settings.thresholds.is_loop(visit.retries, visit.left.at)
    @meters[visit.stay.folder].record(visit, is_looping)
  }
}

pub fn Monitor.board(edit self, ledger: Ledger, blind_spots: BlindSpots, now: Duration) -> Board {
  // The files seen entering equal those finished, still present or unaccounted for.
  claim result.totals.entered
    == result.totals.finished + result.totals.present + result.totals.unaccounted
  claim result.totals == ledger.totals()

  // Every unfinished file in a loop is counted as one, and none whose loop is over or is its
  // copy's.
  claim result.retry_loops.count == ledger.journeys.count((_, journey) => {
    journey.fate() is not :finished
      and not journey.is_copied_back
      and @settings.thresholds.is_loop(journey.retries, now)
  })

  // Every stage has a row, and a status just while it's watched.
  claim result.stages.size == @settings.labels.stages.size
  claim every index, row in result.stages {
    row.folder == @settings.labels.stages[index]
      and if blind_spots.folders.has(:stage(index)) {
        row.status is none
      } else {
        row.status is some(status) and @is_fair(status, ledger, :stage(index), now)
      }
  }

  // Delays begin at the last stage that's delayed, and nowhere if none is.
  claim (result.delays_begin_at is none) == result.stages.all(row => not row.is_delayed())
  claim every index, row in result.stages {
    if row.is_delayed() and result.stages[index + 1..].all(later => not later.is_delayed()) {
      result.delays_begin_at == row.folder
    }
  }

  // A file is overtaken if it has waited the slow time in a stage that a later arrival has left.
  claim result.overtaken.count
    == ledger.journeys.count((_, journey) => @is_left_behind(journey, now))

  // The done folder's times are those of files that were seen all the way.
  claim if result.done.flow.median is some(time) { was_seen_taking(time, ledger) }
  claim if result.done.flow.longest is some(time) { was_seen_taking(time, ledger) }

  // The source is quiet just if it's in sight, and has sent nothing for the quiet time.
  claim result.source.is_quiet
    == (not blind_spots.folders.has(entrance)
      and is_silent_for(@settings.thresholds.quiet_after, ledger, now))

  for folder, edit meter in @meters {
    turns = map_waiting(ledger, folder, journey => journey.stay.turn)
    meter.review(turns, cutoff: now - @settings.window)
  }

  labels = @settings.labels
  stages = List.filled_by(labels.stages.size, index => {
    row = @row(ledger, :stage(index), now)
    if blind_spots.folders.has(:stage(index)) { Row { ..row, status: none } } else { row }
  })

  Board {
    watched_for: now,
    gap: @restart.map(restart => restart.gap else 0s),
    window: min(now - (@restart?.at else 0s), @settings.window),
    totals: ledger.totals(),
    unwatched: blind_spots.folders.map((folder, reason) => {
      Unwatched { folder: labels.of(folder), reason: "{reason}" }
    }),
    overflows: blind_spots.overflows,
    source: @source(ledger, now, is_watched: not blind_spots.folders.has(entrance)),
    delays_begin_at: stages.last_where(row => row.is_delayed())?.folder,
    stages,
    error: labels.error.map(_ => @row(ledger, :error, now)),
    done: Done { folder: labels.done, flow: @finished_flow(ledger, now) },
    retry_loops: @retry_loops(ledger, now),
    overtaken: @overtaken(ledger, now),
    failed: @list(ledger, now, journey => {
      if journey.is_waiting_in(:error) { journey.stay.turn } else { none }
    }),
    unaccounted: @list(ledger, now, journey => {
      if journey.fate() is :unaccounted { journey.left?.at.micros() } else { none }
    }),
  }
}

// What happened in a gap is booked at the very moment of the restart.
fn Monitor.is_in_window(self, at: Duration, now: Duration) -> Bool {
  now - at <= @settings.window and not (@restart is some(restart) and at <= restart.at)
}

fn map_waiting<T>(ledger: Ledger, folder: Folder, f: fn(Journey) -> T) -> List<T> {
  ledger.journeys.filter_map((_, journey) => {
    if journey.is_waiting_in(folder) { some(f(journey)) } else { none }
  })
}

fn Monitor.row(self, ledger: Ledger, folder: Folder, now: Duration) -> Row {
  // A row that shows no files is never called stalled.
  claim if result.files == 0 { result.status is none or result.status == :idle }

  claim if folder is :stage(_) {
    result.status is some(status) and @is_fair(status, ledger, folder, now)
  }

  meter = @meters[folder]
  facts = StageFacts {
    waiters: map_waiting(ledger, folder, journey => @waiter(journey, now)),
    watched_for: now,
    since_exit: meter.last_exit.map(at => now - at),
    since_progress: meter.last_progress.map(at => now - at),
    since_real_exit: meter.last_real_exit().map(at => now - at),
    usual_wait: meter.usual_wait(),
  }

  prove every _, journey in ledger.journeys {
    if journey.is_waiting_in(folder) { facts.waiters.has(@waiter(journey, now)) }
  }

  prove every waiter in facts.waiters { has_waited(waiter.wait, ledger, folder, now) }

  status = diagnose(facts, @settings.thresholds)
  prove if folder is :stage(_) { facts.waiters.is_empty() == is_empty(ledger, folder) }

  stays = map_waiting(ledger, folder, journey => journey.stay)
  first = stays.min_by(stay => (stay.arrived.at, stay.turn))
  Row {
    folder: @settings.labels.of(folder),
    status: if folder is :stage(_) { status } else { none },
    files: facts.waiters.size,
    longest_wait: first.map(stay => elapsed(stay.arrived, now)),
    since_last_exit: facts.since_exit,
    flow: meter.flow(),
  }
}

fn Monitor.waiter(self, journey: Journey, now: Duration) -> Waiter {
  Waiter {
    wait: journey.ready_for(now),
    wait_if_stayed: journey.ready_if_stayed(now),
    is_looping: @settings.thresholds.is_loop(journey.retries, now),
    overtaken_by: @meters[journey.stay.folder].overtaken_by(journey.stay.turn),
  }
}

fn Monitor.source(self, ledger: Ledger, now: Duration, is_watched: Bool) -> Source {
  claim result.is_quiet
    == (is_watched and is_silent_for(@settings.thresholds.quiet_after, ledger, now))

  var arrivals = ledger.journeys.filter_map((_, journey) => {
    if journey.is_new { now - journey.found_at() } else { none }
  })

  if ledger.last_forgotten_arrival is some(at) { arrivals.push(now - at) }
  since_last_file = arrivals.min()
  Source {
    is_quiet: is_watched and (since_last_file else now) >= @settings.thresholds.quiet_after,
    new_files: arrivals.count(age => @is_in_window(now - age, now)),
    since_last_file,
  }
}

fn Monitor.finished_flow(self, ledger: Ledger, now: Duration) -> Flow {
  claim if result.median is some(time) { was_seen_taking(time, ledger) }
  claim if result.longest is some(time) { was_seen_taking(time, ledger) }

  var times = List<Duration?>()
  for _, journey in ledger.journeys {
    invariant every taken in times {
      if taken is some(time) { was_seen_taking(time, ledger) }
    }

    if journey.fate() is :finished and @is_in_window(journey.stay.arrived.at, now) {
      times.push(time_between(journey.first_seen, journey.stay.arrived))
    }
  }

  Flow.of(times)
}

fn Monitor.retry_loops(self, ledger: Ledger, now: Duration) -> FileList {
  claim result.count == ledger.journeys.count((_, journey) => {
    journey.fate() is not :finished
      and not journey.is_copied_back
      and @settings.thresholds.is_loop(journey.retries, now)
  })

  @list(ledger, now, journey => {
    is_looping = not journey.is_copied_back and @settings.thresholds.is_loop(journey.retries, now)
    if is_looping and journey.fate() is not :finished { journey.retries.count } else { none }
  })
}

fn Monitor.overtaken(self, ledger: Ledger, now: Duration) -> FileList {
  claim result.count == ledger.journeys.count((_, journey) => @is_left_behind(journey, now))

  @list(ledger, now, journey => @overtaken_rank(journey, now))
}

fn Monitor.overtaken_rank(self, journey: Journey, now: Duration) -> Int? {
  claim (result is not none) == @is_left_behind(journey, now)

  if journey.fate() is not :present or journey.stay.folder is :error { return none }
  waiter = @waiter(journey, now)
  if @settings.thresholds.is_overtaken(waiter) { waiter.overtaken_by } else { none }
}

// Counts the files that have a rank, and reports the highest.
fn Monitor.list(self, ledger: Ledger, now: Duration, rank: fn(Journey) -> Int?) -> FileList {
  var ranked = ledger.journeys.filter_map((id, journey) => (try rank(journey), id))
  ranked.sort_by_int(entry => -entry.0)
  listed = ranked.first_items(@settings.max_listed)
  FileList { count: ranked.size, files: listed.map(((_, id)) => @report(ledger.journeys[id], now)) }
}

fn Monitor.report(self, journey: Journey, now: Duration) -> FileReport {
  // The age and the retries on the board are the totals, and not the latest attempt's or loop's.
  claim result.age.seconds == now - journey.first_seen.at
  claim result.retries == journey.retries.count

  FileReport {
    name: journey.name,
    folder: @settings.labels.of(journey.stay.folder),
    age: elapsed(journey.first_seen, now),
    is_missing: journey.left is not none,
    wait: elapsed(journey.left else journey.stay.arrived, now),
    retries: journey.retries.count,
    overtaken_by: @waiter(journey, now).overtaken_by,
    latest_steps: journey.latest_visits.map(visit => {
      Step { folder: @settings.labels.of(visit.stay.folder), wait: visit.wait() }
    }),
  }
}

fn elapsed(since: Sighting, now: Duration) -> Elapsed {
  Elapsed { seconds: now - since.at, is_exact: since.is_exact }
}
