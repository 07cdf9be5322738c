// The terms of the board's claims. They go by the ledger, and share nothing with `diagnose` but the
// rule for a loop, which has claims of its own.
part of monitor

spec fn Monitor.is_fair(
  self,
  status: Status,
  ledger: Ledger,
  stage: Folder,
  now: Duration,
) -> Bool {
  (status is :idle) == is_empty(ledger, stage)
    and (status is not :stopped | :blocked
      or has_waited(@settings.thresholds.stall_after, ledger, stage, now))
    and (status is not :stopped | :blocked or now >= @settings.thresholds.stall_after)
    and (status is not :stopped or not @is_moving(stage, now))
    and (status is not :blocked or not @is_progressing(stage, now))
    and (status is not :flowing or not @is_still(ledger, stage, now))
    and (status is not :unclear or @is_still(ledger, stage, now))
    and @hides_no_delay(status, ledger, stage, now)
}

spec fn is_empty(ledger: Ledger, stage: Folder) -> Bool {
  every _, journey in ledger.journeys { journey.stay.folder != stage or journey.left is not none }
}

spec fn has_waited(time: Duration, ledger: Ledger, stage: Folder, now: Duration) -> Bool {
  any _, journey in ledger.journeys {
    journey.is_waiting_in(stage) and journey.ready_for(now) >= time
  }
}

spec fn Monitor.is_moving(self, stage: Folder, now: Duration) -> Bool {
  @meters.get(stage)?.last_exit is some(at) and now - at < @settings.thresholds.stall_after
}

spec fn Monitor.is_still(self, ledger: Ledger, stage: Folder, now: Duration) -> Bool {
  last_exit = @meters.get(stage)?.gap_exit else @meters.get(stage)?.last_exit
  not (last_exit is some(at) and now - at < @settings.thresholds.stall_after)
    and any _, journey in ledger.journeys {
      journey.is_waiting_in(stage)
        and journey.ready_if_stayed(now) >= @settings.thresholds.stall_after
    }
}

spec fn Monitor.is_progressing(self, stage: Folder, now: Duration) -> Bool {
  @meters.get(stage)?.last_progress is some(at) and now - at < @settings.thresholds.stall_after
}

// Only a loop that's going on, or being overtaken, excuses a file's wait. Its past retries don't.
spec fn Monitor.hides_no_delay(
  self,
  status: Status,
  ledger: Ledger,
  stage: Folder,
  now: Duration,
) -> Bool {
  thresholds = @settings.thresholds
  every _, journey in ledger.journeys {
    if journey.is_waiting_in(stage)
        and not thresholds.is_loop(journey.retries, now)
        and @overtakes(journey) == 0 {
      (journey.ready_for(now) < thresholds.slow_after or status is :slow | :blocked | :stopped)
        and (journey.ready_for(now) < thresholds.stall_after
          or now < thresholds.stall_after
          or @is_moving(stage, now)
          or status is :stopped)
    }
  }
}

spec fn Monitor.is_left_behind(self, journey: Journey, now: Duration) -> Bool {
  journey.left is none
    and journey.stay.folder is :stage(_)
    and journey.ready_for(now) >= @settings.thresholds.slow_after
    and @overtakes(journey) > 0
}

spec fn Monitor.overtakes(self, journey: Journey) -> Int {
  @meters.get(journey.stay.folder)?.overtaken_by(journey.stay.turn) else 0
}

// If no file has come at all, the silence counts from the start of the watch.
spec fn is_silent_for(time: Duration, ledger: Ledger, now: Duration) -> Bool {
  has_sent = ledger.last_forgotten_arrival is not none
    or any _, journey in ledger.journeys { journey.is_new }
  (has_sent or now >= time)
    and not (ledger.last_forgotten_arrival is some(at) and now - at < time)
    and every _, journey in ledger.journeys {
      not journey.is_new or now - journey.found_at() >= time
    }
}

// Whether some file was seen to come from the source, and seen to finish just that long after.
spec fn was_seen_taking(time: Duration, ledger: Ledger) -> Bool {
  any _, journey in ledger.journeys {
    (start, end) = (journey.first_seen, journey.stay.arrived)
    journey.stay.folder is :done and start.is_exact and end.is_exact and end.at - start.at == time
  }
}
