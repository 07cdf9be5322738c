// Tells a stopped stage from a slow one, from one that's only retrying a bad file, and from one
// that has nothing to do.
//
// Each status that takes time goes by two clocks, one in Waiter and one in StageFacts:
//
//   stopped   wait             since_exit
//   blocked   wait             since_progress
//   slow      wait             usual_wait
//   unclear   wait_if_stayed   since_real_exit
//
// A gap leaves some times in doubt. The clocks for stopped and blocked then give the stage the
// benefit of the doubt, so that it isn't blamed wrongly. Those for unclear don't, so that it isn't
// called flowing wrongly.
import ./retry_history { RetryHistory }

// A slow loop is over after this many times the gap between its last two retries.
const gaps_to_end_loop = 3

pub type Period = Duration where it > 0s

pub data Thresholds {
  stall_after: Period,
  slow_after: Period,
  quiet_after: Period,
  loop_retries: Int,
}

// A file in a stage. Its wait is how long it's known to have been there, ready to be taken.
pub data Waiter {
  wait: Duration,
  // This is the same, or longer if the file may have been out and back in a gap.
  wait_if_stayed: Duration,
  is_looping: Bool = false,
  overtaken_by: Int = 0,
}

pub data StageFacts {
  waiters: List<Waiter>,
  // The time since the books began. Nobody knows what left the stage before that.
  watched_for: Duration,
  // The time since any file left, and since one left that wasn't in a retry loop. For an exit in a
  // gap, these count from the restart.
  since_exit: Duration?,
  since_progress: Duration?,
  // The least time that has really passed since any file left.
  since_real_exit: Duration?,
  usual_wait: Duration?,
}

pub table Status | is_delayed: Bool {
  idle           | false
  flowing        | false
  unclear        | false  // It has died, or is skipping its files, or it's too soon to tell.
  retrying       | false  // It holds a file in a retry loop, which isn't holding others up.
  slow           | true
  blocked        | true  // Only files in a retry loop leave it, while others wait.
  stopped        | true
}

// Whether a file is in a retry loop at time `at`. The folders can't tell whether another attempt
// will come, so a loop is taken to be over once its next retry is long overdue.
pub fn Thresholds.is_loop(self, retries: RetryHistory, at: Duration) -> Bool {
  // The board's claims rest on this function, so here is what they mean by "over".
  spec silence = at - retries.last
  spec is_overdue = retries.count <= 1 or silence >= (retries.last - retries.previous) * 3
  claim if silence >= @stall_after > 0s and is_overdue { not result }
  claim if silence < @stall_after or not is_overdue { result == (retries.count >= @loop_retries) }

  gap = if retries.count > 1 { retries.last - retries.previous } else { 0s }
  retries.count >= @loop_retries and at - retries.last < max(@stall_after, gap * gaps_to_end_loop)
}

// Parallel workers overtake one another all the time, so it matters only after a long wait.
pub fn Thresholds.is_overtaken(self, waiter: Waiter) -> Bool {
  waiter.overtaken_by > 0 and waiter.wait >= @slow_after
}

// Whether a file's wait is the stage's fault. It isn't if the file is in a retry loop, or if as
// many files as the stage holds have gone past it.
fn Waiter.is_due(self, waiting: Int) -> Bool { not @is_looping and @overtaken_by < waiting }

pub fn diagnose(stage: StageFacts, thresholds: Thresholds) -> Status {
  proved require stage.waiters.all(waiter => waiter.wait_if_stayed >= waiter.wait)

  // A stage with nothing to do is never called stalled.
  claim (result is :idle) == stage.waiters.is_empty()

  // Nor is one whose work has only just come, however long it was idle before.
  claim if result is :stopped | :blocked {
    stage.waiters.any(waiter => waiter.wait >= thresholds.stall_after)
  }

  // Nor one that files may have left within the stall time, before the books began.
  claim if stage.watched_for < thresholds.stall_after { result is not :stopped | :blocked }

  // A stage that files still leave is never called stopped.
  claim if stage.since_exit is some(time) and time < thresholds.stall_after {
    result is not :stopped
  }

  // Nor blocked, if one of them wasn't in a retry loop.
  claim if stage.since_progress is some(time) and time < thresholds.stall_after {
    result is not :blocked
  }

  // One that may have stood still for the stall time is never called flowing, whatever its files
  // are.
  spec is_still = stage.waiters.any(waiter => {
    waiter.wait >= thresholds.stall_after or waiter.wait_if_stayed >= thresholds.stall_after
  }) and not (stage.since_real_exit is some(time) and time < thresholds.stall_after)

  claim if result is :flowing | :unclear { (result is :unclear) == is_still }

  // A stage isn't blamed if all that it holds are files in a retry loop.
  claim if stage.waiters.all(waiter => waiter.is_looping) { not result.is_delayed }

  // Once the books go back far enough, a stall is never missed while an ordinary file waits in it.
  claim if stage.watched_for >= thresholds.stall_after
      and stage.waiters.any(waiter => {
        waiter.wait >= thresholds.stall_after and not waiter.is_looping and waiter.overtaken_by == 0
      })
      and not (stage.since_progress is some(time) and time < thresholds.stall_after) {
    result is :stopped | :blocked
  }

  // Short of a stall, it's slow just if a file that it's to blame for has waited the slow time, or
  // can expect to.
  claim if result is not :stopped | :blocked {
    (result is :slow) == stage.waiters.any(waiter => {
      not waiter.is_looping
        and waiter.overtaken_by < stage.waiters.size
        and waiter.wait
          >= if stage.usual_wait is some(wait) and wait >= thresholds.slow_after {
            0s
          } else {
            thresholds.slow_after
          }
    })
  }

  claim if result is :flowing | :unclear | :retrying {
    (result is :retrying) == stage.waiters.any(waiter => waiter.is_looping)
  }

  if stage.waiters.is_empty() { return :idle }
  if stage.watched_for >= thresholds.stall_after
      and has_been_due_for(thresholds.stall_after, stage) {
    if not is_under(stage.since_exit, thresholds.stall_after) { return :stopped }
    if not is_under(stage.since_progress, thresholds.stall_after) { return :blocked }
  }

  // Where files have been taking long, any file that's due can expect to.
  is_usually_slow = stage.usual_wait is some(wait) and wait >= thresholds.slow_after
  patience = if is_usually_slow { 0s } else { thresholds.slow_after }
  if has_been_due_for(patience, stage) { return :slow }

  if stage.waiters.any(waiter => waiter.is_looping) { return :retrying }
  if may_have_stood_for(thresholds.stall_after, stage) { :unclear } else { :flowing }
}

fn may_have_stood_for(time: Duration, stage: StageFacts) -> Bool {
  stage.waiters.any(waiter => waiter.wait_if_stayed >= time)
    and not is_under(stage.since_real_exit, time)
}

fn has_been_due_for(time: Duration, stage: StageFacts) -> Bool {
  stage.waiters.any(waiter => waiter.wait >= time and waiter.is_due(stage.waiters.size))
}

fn is_under(elapsed: Duration?, limit: Duration) -> Bool { elapsed is some(time) and time < limit }
