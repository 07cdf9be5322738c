const usual = Thresholds { stall_after: 2m, slow_after: 30s, quiet_after: 5m, loop_retries: 3 }

// No gap has put these waits or exits in doubt.
fn waiter(wait: Duration, is_looping: Bool = false, overtaken_by: Int = 0) -> Waiter {
  Waiter { wait, wait_if_stayed: wait, is_looping, overtaken_by }
}

fn status_of(
  waiters: [Waiter],
  since_exit: Duration? = none,
  since_progress: Duration? = none,
  usual_wait: Duration? = none,
  watched_for: Duration = 24h,
  thresholds: Thresholds = usual,
) -> Status {
  stage = StageFacts {
    waiters,
    watched_for,
    since_exit,
    since_progress,
    since_real_exit: since_exit,
    usual_wait,
  }

  diagnose(stage, thresholds)
}

test "a quiet night doesn't count against the morning's first file" {
  expect status_of([], 8h, 8h) == :idle
  expect status_of([waiter(1s)], 8h, 8h) == :flowing
}

test "a file that nobody takes makes its stage slow, and then stopped" {
  expect status_of([waiter(29s)]) == :flowing
  expect status_of([waiter(each(30s, 119s))]) == :slow
  expect status_of([waiter(2m)]) == :stopped
}

test "a stage that's working through a backlog is slow" {
  expect status_of([waiter(1h)], 20s, 20s) == :slow
  expect status_of([waiter(1s)], 1s, 1s, usual_wait: 45s) == :slow
}

test "a retry loop delays a stage only if others wait behind it" {
  bad = waiter(5m, is_looping: true)
  expect status_of([bad], 6m) == :retrying
  expect status_of([bad, waiter(3m)], since_exit: 1s, since_progress: 3m) == :blocked
}

test "one file that's been passed over doesn't stop a stage" {
  expect status_of([waiter(1h, overtaken_by: 1)], 50m, 50m) == :unclear
}

test "a stage is unclear from when both the wait and the stillness reach the stall time" {
  expect status_of([waiter(2m, overtaken_by: 1)], 2m, 2m) == :unclear
  expect status_of([waiter(119s, overtaken_by: 1)], 2m, 2m) == :flowing
  expect status_of([waiter(2m, overtaken_by: 1)], 119s, 2m) == :flowing
}

test "a stage that dies partway through an unordered batch is stopped" {
  expect status_of(List.filled(30, waiter(3m, overtaken_by: 4)), 3m, 3m) == :stopped
}

test "no stage is stopped or blocked until the books go back the stall time" {
  (since_exit, stalled) = each<(Duration?, Status)>((none, :stopped), (1s, :blocked))
  expect status_of([waiter(1h)], since_exit, watched_for: 2m - 1us) == :slow
  expect status_of([waiter(1h)], since_exit, watched_for: 2m) == stalled
}

test "until then, one that isn't slow yet is unclear, and not flowing" {
  thresholds = Thresholds { ..usual, slow_after: 1h }
  expect status_of([waiter(5m)], watched_for: 1s, thresholds: thresholds) == :unclear
}
