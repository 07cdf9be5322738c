// One file's way through the folders, under whatever names it has had.
import bytes { Bytes }
import ./places { Folder, Place, goes_back }
import ./retry_history { RetryHistory }
import ./sightings { Sighting, no_later_than, time_between }

// A file can be retried forever, so only its latest visits are kept.
const visits_kept = 3

pub type Fate = present | finished | unaccounted

// A file's time in one folder. Turns number all arrivals in order, even those seen at one instant.
pub data Stay {
  folder: Folder,
  arrived: Sighting,
  turn: Int,
  // Whether the arrival was exact until a restart, which leaves the wait untimed.
  was_exact: Bool = false,
}

pub fn Stay.was_seen_arriving(self) -> Bool { @arrived.is_exact or @was_exact }

// A stay that has ended. `retries` are those from before the file left.
pub data Visit { stay: Stay, left: Sighting, retries: RetryHistory }

pub fn Visit.wait(self) -> Duration? {
  claim (result is not none) == (@stay.arrived.is_exact and @left.is_exact)

  time_between(@stay.arrived, @left)
}

pub type Journey {
  pub readonly name: Text,
  pub readonly stay: Stay,
  // Exact only if the file was seen coming from the source.
  pub readonly first_seen: Sighting,
  // Whether it came from the source during the watch. One that was there at the start didn't, and
  // nor did a copy back of a failed file, or one that was seen being put straight into a later
  // folder. See `Tracer.is_from_source`.
  pub readonly is_new: Bool,
  // Set from when the file leaves its folder until it turns up again.
  pub readonly left: Sighting? = none,
  pub readonly retries: RetryHistory = RetryHistory(),
  // Set from when a failed file is copied back to a stage until it's moved to one itself. Any retry
  // loop is then the copy's.
  pub readonly is_copied_back: Bool = false,
  pub readonly latest_visits: List<Visit> = [],
  // When the source was last seen adding to the file. Older books had 0s for "never", and their
  // saved layout reads a missing field as that, so the default can't change. A new journey has
  // none, since 0s would cut off a wait from before the books began.
  grew_at: Duration? = 0s,
  previous_name: Text? = none,
  // When the watcher first knew of the file, if its age counts from a change time before that.
  found_later: Duration? = none,
  // When the wait began if the file stayed put through each gap in which it may have been out and
  // back.
  stayed_since: Duration? = none,
}
  // Nothing that happens to a file makes it younger, or takes back a retry.
  claim every method {
    @first_seen.at <= old @first_seen.at and @retries.count >= old @retries.count
  }

  // No file in a stage has handed its loop on, so a stage's status can go by retries alone.
  claim if @stay.folder is :stage(_) { not @is_copied_back }

pub Journey is Bytes

pub fn Journey.new(take name: Text, stay: Stay, is_new: Bool) -> Journey {
  claim result.first_seen.at == stay.arrived.at
  claim result.first_seen.is_exact == (is_new and stay.arrived.is_exact)

  first_seen = if is_new { stay.arrived } else { no_later_than(stay.arrived.at) }
  Journey { name, stay, first_seen, is_new, grew_at: none }
}

// A finished file stays finished when it's cleared out of the done folder.
pub fn Journey.fate(self) -> Fate {
  claim (result is :finished) == (@stay.folder is :done)
  claim (result is :present) == (@stay.folder is not :done and @left is none)

  if @stay.folder is :done { :finished } else if @left is none { :present } else { :unaccounted }
}

pub fn Journey.is_waiting_in(self, folder: Folder) -> Bool {
  @stay.folder == folder and @fate() is :present
}

// Where the file is, or was last seen.
pub fn Journey.place(self) -> Place { Place { folder: @stay.folder, name: @name } }

// How many of the stages lie behind the file. One that has failed has yet to get past its last.
pub fn Journey.stages_passed(self, stages: Size) -> Int {
  match @stay.folder {
    :stage(index) => if @left is none { index } else { index + 1 }
    :error => {
      last = @latest_visits.last_where(visit => visit.stay.folder is :stage(_))
      if last?.stay.folder is some(:stage(index)) { index } else { 0 }
    }
    :done => stages
  }
}

// When the watcher first knew of the file.
pub fn Journey.found_at(self) -> Duration { @found_later else @first_seen.at }

pub fn Journey.age(self, now: Duration) -> Duration { now - @first_seen.at }

// How long the file has been there for its stage to take.
pub fn Journey.ready_for(self, now: Duration) -> Duration {
  // A stage is never blamed for time that the file spent anywhere else.
  claim result <= now - @stay.arrived.at
  claim if not (@grew_at is some(at) and at > @stay.arrived.at) { result == now - @stay.arrived.at }

  now - max(@stay.arrived.at, @grew_at else @stay.arrived.at)
}

// What that would be if no restart had shortened the wait.
pub fn Journey.ready_if_stayed(self, now: Duration) -> Duration {
  claim result >= @ready_for(now)

  since = @arrival_if_stayed()
  now - max(since, @grew_at else since)
}

fn Journey.arrival_if_stayed(self) -> Duration {
  min(@stayed_since else @stay.arrived.at, @stay.arrived.at)
}

pub fn Journey.grow(edit self, at: Duration) { @grew_at = at }

pub fn Journey.set_copied_back(edit self, is_copied_back: Bool) {
  require not is_copied_back or @stay.folder is :error

  @is_copied_back = is_copied_back
}

// Records that the file is no longer in its folder. Returns the visit that this ends, if it was
// waiting there.
pub fn Journey.leave(edit self, seen: Sighting) -> Visit? {
  claim @first_seen == old @first_seen and @stay == old @stay and @left is not none
  claim (result is not none) == ((old self).fate() is :present)
  claim if result is some(visit) { visit.stay == @stay and visit.left == seen }

  if @left is not none { return none }
  @left = seen
  if @stay.folder is :done { return none }

  visit = Visit { stay: @stay, left: seen, retries: @retries }
  if @latest_visits.size >= visits_kept { @latest_visits.remove(0) }
  @latest_visits.push(visit)
  visit
}

// Records that the file is now called `name`, in the folder of `next`. Returns the visit that this
// ends, if any.
pub fn Journey.move(edit self, take name: Text, next: Stay) -> Visit? {
  // A retry never resets a file's total age.
  claim @first_seen == old @first_seen
  claim if goes_back(old @stay.folder, next.folder) { @retries.count == old @retries.count + 1 }
  claim @stay.folder == next.folder and @left is none
  claim @is_copied_back == (old @is_copied_back and next.folder is not :stage(_))

  // Only the folder that the file was seen in gets a visit, and none that it may have skipped.
  claim if result is some(visit) { visit.stay == old @stay and visit.left == next.arrived }

  if @is_only_renamed(name, next.folder) {
    @previous_name = replace(edit @name, name)
    @left = none
    return none
  }

  visit = @leave(next.arrived)
  if @is_retried_in(next.folder) { @retries.add(next.arrived.at) }
  if next.folder is :stage(_) { @is_copied_back = false }
  @name = name
  @previous_name = none
  @stay = next
  @stayed_since = none
  @left = none
  visit
}

// Whether the file's turning up in a folder is a retry.
pub fn Journey.is_retried_in(self, folder: Folder) -> Bool {
  // A file that was only missed for a while may never have left.
  has_come_back = folder == @stay.folder and @left is some(left) and left.is_certain
  (has_come_back and folder is not :done) or goes_back(@stay.folder, folder)
}

// A new name in the same folder is part of the same stay. Going back to the name before, as in
// a.hl7, a.lock, a.hl7, is an attempt that failed.
fn Journey.is_only_renamed(self, name: Str, folder: Folder) -> Bool {
  folder == @stay.folder and (folder is :done or (@left is none and @previous_name != name))
}

// Keeps the wait that's under way from being timed.
pub fn Journey.doubt_stay(edit self) {
  if @fate() is not :present { return }
  @stay.arrived = no_later_than(@stay.arrived.at)
  @stay.was_exact = false
}

// Carries the file over a time when nobody watched. If that can't be measured, nor can its age.
pub fn Journey.span_gap(edit self, is_measured: Bool) {
  if @fate() is :present and @stay.arrived.is_exact {
    @stay.arrived = @stay.arrived.untimed()
    @stay.was_exact = true
  }

  if not is_measured {
    @first_seen = @first_seen.untimed()
    @left = @left?.untimed()
  }
}

// Counts the wait and the age from the file's change time, where that makes them longer and their
// starts weren't seen. At a restart, the books are from `saved_at`.
pub fn Journey.date_back(edit self, changed_at: Duration, saved_at: Duration?) {
  // A file that nothing else is known about counts from its change time, unless it was found
  // sooner.
  spec was_seen_arriving = old @stay.arrived.is_exact or old @stay.was_exact
  claim if not was_seen_arriving and not old @first_seen.is_exact and @latest_visits.is_empty() {
    @stay.arrived.at == min(old @stay.arrived.at, changed_at)
      and @first_seen.at == min(old @first_seen.at, changed_at)
  }

  // Its wait gains no time from before that change, or from when the books had it in another
  // folder.
  claim min(old @stay.arrived.at, changed_at) <= @stay.arrived.at <= old @stay.arrived.at
  claim every visit in @latest_visits {
    if visit.stay.folder != @stay.folder {
      @stay.arrived.at >= min(old @stay.arrived.at, min(visit.left.at, saved_at else visit.left.at))
    }
  }

  // A start that was seen stays as it is, and one from the disk is never timed.
  claim @stay == old @stay or not (was_seen_arriving or @stay.arrived.is_exact)
  claim @first_seen == old @first_seen or not (old @first_seen.is_exact or @first_seen.is_exact)

  // The source's figures go by these.
  claim @found_at() == (old self).found_at() and @is_new == old @is_new

  @grew_at = @grew_at.map(at => min(at, changed_at))
  if @stay.was_seen_arriving() { return }

  // The books outrank a change time that's too early, as when a whole folder has been renamed.
  var since = changed_at
  if @first_seen.is_exact { since = max(since, @first_seen.at) }
  for visit in @latest_visits {
    if visit.stay.folder != @stay.folder {
      since = max(since, min(visit.left.at, saved_at else visit.left.at))
    }
  }

  if since < @stay.arrived.at { @stay.arrived = no_later_than(since) }
  if since < @first_seen.at {
    @found_later = @found_at()
    @first_seen = no_later_than(since)
  }
}

// Drops the part of the wait from before `at`, when the file may have come back from elsewhere.
pub fn Journey.restart_wait(edit self, at: Duration) {
  // No restart takes away the time that it would have waited, had it stayed.
  claim every now: Duration { @ready_if_stayed(now) == (old self).ready_if_stayed(now) }

  if at > @stay.arrived.at { @stayed_since = @arrival_if_stayed() }
  @stay.arrived = no_later_than(max(@stay.arrived.at, at))
  @stay.was_exact = false
}

// Takes on the history of the file that this one is a copy of.
pub fn Journey.inherit(edit self, original: Journey, is_retry: Bool, heard_at: Duration) {
  claim @first_seen.at <= original.first_seen.at
  claim @retries.count >= original.retries.count + (if is_retry { 1 } else { 0 })
  claim @fate() == (old self).fate()
  claim @found_at() == min((old self).found_at(), original.found_at())

  // It takes on no wait from another folder.
  claim @stay == old @stay or original.stay.folder == old @stay.folder

  // A failed file that has only changed its name, as by a link, hasn't been tried again.
  is_untried = @stay.folder is :error and @retries.count == 0 and not is_retry
  if original.is_copied_back and is_untried { @is_copied_back = true }

  if original.found_at() <= @found_at() { @is_new = original.is_new }
  @take_age(original)
  @take_steps(original, is_retry, heard_at)

  // A file that was rewritten where it lay has been waiting since its original came. But of two
  // that were found side by side, the one that's taken for the copy may have come first.
  is_rewritten = not is_retry and original.left is none and @stay.folder == original.stay.folder
  if is_rewritten and original.stay.arrived.at <= @stay.arrived.at { @stay = original.stay }
  if is_rewritten and original.stayed_since is some(since) {
    @stayed_since = min(since, @arrival_if_stayed())
  }
}

// Takes on the history of the message's earlier attempts, which stay files of their own.
pub fn Journey.follow(edit self, attempts: [Journey], is_retry: Bool, heard_at: Duration) {
  // A retry never resets the message's age or its count, whichever attempt has them.
  claim every attempt in attempts {
    @first_seen.at <= attempt.first_seen.at
      and @retries.count >= attempt.retries.count + (if is_retry { 1 } else { 0 })
  }

  // It takes on no wait, and the source has sent the message only once.
  claim @stay == old @stay and @left == old @left and @is_new == old @is_new

  last = attempts.max_by(attempt => (attempt.retries.count, attempt.age(heard_at))) else return
  @take_steps(last, is_retry, heard_at)
  for attempt in attempts { @take_age(attempt) }
}

fn Journey.take_age(edit self, original: Journey) {
  found_at = min(@found_at(), original.found_at())
  if original.first_seen.at <= @first_seen.at { @first_seen = original.first_seen }
  @found_later = if found_at == @first_seen.at { none } else { found_at }
}

fn Journey.take_steps(edit self, original: Journey, is_retry: Bool, heard_at: Duration) {
  @retries.inherit(original.retries, is_retry, heard_at)
  own_visits = @latest_visits.filter(visit => visit.stay.turn > original.stay.turn)
  visits = original.latest_visits + own_visits
  @latest_visits = visits.last_items(visits_kept)
}
