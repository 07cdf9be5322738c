// Watches the folders through inotify. This is the only module that looks into them, and it only
// lists them and looks names up.
//
// It uses the `Watch` port and not `watch_tree`, because the order of events and the pairing of
// renames hold only if all the folders share one queue.
import file_details
import io
import system { FileTime }
import tasks
import unix
import ./events { Identity, Survey }
import ./notices { Action, Notice, NoticeQueue, Observation, pairing_time }
import ./places { Folder, Layout, Place }
import ./sightings { heard, max_lag }

// A read has room for hundreds of notices, so one that returns fewer than this emptied the queue.
const short_read = 100

// Reading pauses after this many notices, so that a flood can't keep the board from being drawn.
const max_batch = 50_000

// A read that times out is taken to mean an empty queue, so even the shortest has time to finish.
const glance = 10ms

pub data NamedTwice { path: Text }

pub NamedTwice is Shown {
  fn text(self) -> LogLine { "{@path}: this folder is named twice" }
}

pub data WatchFailed { reason: system.FsError }

pub WatchFailed is Shown {
  fn text(self) -> LogLine { "can't use inotify: {@reason}" }
}

// What the folders are being listed for.
type Occasion = first_start(will_save: Bool) | restart(saved_at: Duration) | rescan

// How much a listing finds out about a file. Each includes those before it.
type Detail = name | identity | change_time

// The done folder may hold years of files, so a first start looks them up only for a restart's
// sake. Nothing but its identity can show that an old file was moved during a gap.
table detail_for(occasion: Occasion, folder: Folder) -> Detail {
  :first_start(false) | :done => :name
  :first_start(true)  | :done => :identity
  :first_start(_)     | _     => :change_time
  :restart(_)         | _     => :change_time
  :rescan             | _     => :identity
}

pub type Watcher {
  // The folders that can't be watched at present, and why.
  pub readonly problems: Map<Folder, system.FsError> = Map(),
  // How often the kernel's queue has overflowed and dropped notices.
  pub readonly overflows: Int,
  // Whether changes may have been missed since the last survey began.
  pub readonly needs_survey: Bool = false,
  handle: unix.Watcher,
  paths: Layout<Path>,
  // When this run began, by the machine's steady clock, by the system's and in the books' time.
  started: MonotonicTime,
  started_on: Moment,
  pub readonly started_at: Duration,
  queue: NoticeQueue,
  watches: Map<Int, Folder> = Map(),
  // When the kernel's queue was last known to be empty.
  caught_up_at: Duration,
  // When the folders were last listed. Until the watcher has caught up with that, the books may be
  // ahead of the notices.
  listed_at: Duration = 0s,
  // Whether the queue has overflowed since it was empty. Until it's emptied, it can drop more
  // without saying so.
  has_gaps: Bool = false,
  // Whether the done folder may have gone, come back or been replaced since the last survey began.
  is_done_swapped: Bool = false,
}

// A resumed run passes the time and the count of overflows that it carries on from.
pub fn Watcher.start(take paths: Layout<Path>, at: Duration = 0s, overflows: Int = 0) -> Watcher {
  handle = match Watch.open() {
    :ok(opened) => opened
    :failed(reason) => fail WatchFailed { reason }
  }

  var watcher = Watcher {
    overflows,
    handle,
    paths,
    started: Clock.monotonic(),
    started_on: Clock.now(),
    started_at: at,
    queue: NoticeQueue(),
    caught_up_at: at,
  }

  for folder in watcher.paths.folders() {
    path = copy watcher.paths.of(folder)
    if io.stat(path) is some(stat) and stat.kind is not :folder { fail io.error(path, :not_folder) }
    watcher.watch(folder) catch io.Error { reason: :exists, .. } {
      fail NamedTwice { path: path.display() }
    }
  }

  watcher
}

pub fn Watcher.now(self) -> Duration { @started_at + (Clock.monotonic() - @started) }

fn Watcher.in_books_time(self, time: FileTime) -> Duration {
  @started_at + (time.moment() - @started_on)
}

// Whether something that happened a while ago may not have been returned yet.
pub fn Watcher.is_behind(self) -> Bool {
  is_holding_back = @queue.pending.first() is some(notice) and not notice.seen.is_exact
  is_holding_back or @now() - @caught_up_at > max_lag
}

// Waits up to `wait` for something to happen, and returns all that has.
pub fn Watcher.poll(edit self, wait: Duration) -> List<Observation> {
  @read_notices(max(wait, glance))
  @queue.take_ready(@now())
}

// The survey holds once the observations that come with it have been applied.
pub fn Watcher.survey_first_start(edit self, will_save: Bool) -> (List<Observation>, Survey) {
  survey = @look(:first_start(will_save), _ => false)
  (@queue.take_ready(@now()), survey)
}

// Finds every file where it was at the restart, if this comes before any poll. What has happened
// since is left for the first.
pub fn Watcher.survey_restart(edit self, saved_at: Duration) -> Survey {
  var survey = @look(:restart(saved_at), _ => false)
  @queue.rewind(edit survey)
  survey
}

// This survey too holds once its observations have been applied.
pub fn Watcher.rescan(
  edit self,
  is_known_finished: fn(Place) -> Bool,
) -> (List<Observation>, Survey) {
  survey = @look(:rescan, is_known_finished)
  (@queue.take_ready(@now()), survey)
}

// Lists every folder. A file that's known to be finished isn't looked up again.
fn Watcher.look(edit self, occasion: Occasion, is_known_finished: fn(Place) -> Bool) -> Survey {
  @renew_watches()
  has_missed_changes = replace(edit @needs_survey, false)
  var survey = Survey { is_done_swapped: replace(edit @is_done_swapped, false) }
  for folder in @paths.folders() {
    if not @watches.values().has(folder) { continue }
    @problems.swap_remove(folder)
    @list(folder, occasion, is_known_finished, edit survey) catch e { @problems[folder] = e.reason }
  }

  survey.unreadable = @problems.keys()
  listed_at = @now()
  @read_notices(glance)

  // A rename into a folder that wasn't yet watched has only its first half. If that were still held
  // back, the file would be booked as new where it was found, and then as lost from where it was.
  if has_missed_changes and not @queue.pending.is_empty() {
    settled_at = @now() + pairing_time
    while @now() < settled_at and not tasks.is_canceled() { @read_notices(glance) }
  }

  @listed_at = listed_at
  survey.is_doubtful = @needs_survey or @caught_up_at < listed_at
  for notice in @queue.pending {
    if notice.action.changed_place() is some(place) { survey.changed.add(place) }
  }

  // The folder that was listed may not be the one that was watched when the survey began.
  @renew_watches()
  if @problems.has(:done) { @is_done_swapped = true }
  if @is_done_swapped { survey.is_done_swapped = true }

  survey
}

// A watch stays with its folder, while the path may come to lead elsewhere, as after a mount or
// when the folder is replaced by a new one. The kernel doesn't always say so.
pub fn Watcher.renew_watches(edit self) {
  before = @watches
  for folder in @paths.folders() {
    @watch(folder) catch io.Error(e) {
      @unwatch(folder)
      @problems[folder] = e.reason
    }
  }

  if @watches != before { @needs_survey = true }
}

// Adding a folder that's already watched only returns the id that it has.
fn Watcher.watch(edit self, folder: Folder) {
  id = match Watch.add(@handle, @paths.of(folder)) {
    :ok(added) => added
    :failed(reason) => fail io.error(@paths.of(folder), reason)
  }

  if @watches.get(id) == folder { return }
  if @watches.has(id) { fail io.error(@paths.of(folder), :exists) }
  @unwatch(folder)
  @watches[id] = folder
  if folder is :done { @is_done_swapped = true }
}

fn Watcher.unwatch(edit self, folder: Folder) {
  id = @watches.keys().first_where(each => @watches[each] == folder) else return
  @watches.swap_remove(id)

  // This fails if the folder was deleted, since that has already ended its watch.
  _ = Watch.remove(@handle, id)
}

fn Watcher.list(
  self,
  folder: Folder,
  occasion: Occasion,
  is_known_finished: fn(Place) -> Bool,
  edit survey: Survey,
) {
  detail = detail_for(occasion, folder)
  for name in io.list_names(@paths.of(folder)) {
    place = Place { folder, name }
    if detail is :name or is_known_finished(place) {
      survey.files[place] = none
    } else if detail is :identity {
      if look_up(@paths, place) is some(identity) { survey.files[place] = identity }
    } else {
      (identity, changed_at) = @look_up_dated(place) else continue
      survey.files[place] = identity
      was_done_at_save =
        folder is :done and occasion is :restart(saved_at) and changed_at <= saved_at
      if not was_done_at_save { survey.change_times[place] = changed_at }
    }
  }

  if detail is :change_time and io.stat(@paths.of(folder)) is some(stat) {
    survey.folder_times[folder] = @in_books_time(stat.modified)
  }
}

// Gets a file's change time from the same lookup as its identity.
fn Watcher.look_up_dated(self, place: Place) -> (Identity, Duration)? {
  file = try file_details.metadata("{@paths.of(place.folder)}/{place.name}", follow: false)
  if file.kind is :folder { return none }
  identity = Identity {
    device: file.device,
    inode: file.inode,
    size: file.size,
    modified: file.modified,
  }

  (identity, @in_books_time(file.changed))
}

fn Watcher.read_notices(edit self, wait: Duration) {
  var batch = List<Notice>(), limit = wait
  while batch.size < max_batch {
    began = @now()
    changes = match tasks.limit_waits(limit, () => Watch.read(@handle)) {
      :ok(changes) => changes
      :timed_out => []
      :canceled if tasks.is_canceled() => break
      :canceled => continue  // The time ran out before the read began.
      :failed(reason) => fail WatchFailed { reason }
      :malformed => fail WatchFailed { reason: :other }
    }

    batch.append(@take_in(changes, began, @now()))
    if changes.size < short_read { break }
    limit = glance
  }

  // A notice holds without an identity, and the next survey reports the folder's problem.
  @queue.add(batch, place => look_up(@paths, place) catch _ { none })
}

// Takes in the changes from one read, which lasted from `began` until `now`.
fn Watcher.take_in(
  edit self,
  changes: [unix.Change],
  began: Duration,
  now: Duration,
) -> List<Notice> {
  spec is_timely = now - old @caught_up_at <= 500ms and not old @needs_survey and not old @has_gaps

  // A notice is exact only if the queue was empty within half a second, and none was lost before
  // it.
  claim every notice in result {
    notice.seen.at == now and (is_timely or not notice.seen.is_exact)
  }

  claim every at, notice in result {
    if notice.action is :overflowed {
      every later in at..result.size { not result[later].seen.is_exact }
    }
  }

  // And then it always is.
  claim if is_timely and changes.all(change => change.kind is not :events_lost | :watch_ended) {
    every notice in result { notice.seen.is_exact }
  }

  // Only a short read shows that the queue has been empty, and only as of its start.
  claim @caught_up_at == if changes.size < short_read { began } else { old @caught_up_at }

  spec has_overflowed = changes.any(change => change.kind is :events_lost)
  claim @has_gaps == (changes.size >= short_read and (old @has_gaps or has_overflowed))
  claim if has_overflowed {
    @needs_survey and result.any(notice => notice.action is :overflowed)
  }

  var batch = List<Notice>()
  for change in changes {
    if change.kind is :events_lost {
      @overflows += 1
      @has_gaps = true
    }

    if change.kind is :events_lost | :watch_ended { @needs_survey = true }
    if change.kind is :watch_ended and @watches.get(change.id) == :done { @is_done_swapped = true }
    seen = heard(now, earliest: if @needs_survey or @has_gaps { none } else { @caught_up_at })
    if @interpret(change) is some(action) { batch.push(Notice { action, seen }) }
  }

  if changes.size < short_read {
    @caught_up_at = began
    @has_gaps = false
  }

  batch
}

fn Watcher.interpret(self, change: unix.Change) -> Action? {
  if change.kind is :events_lost { return :overflowed }
  if change.is_folder or change.name.is_empty() { return none }
  place = Place { folder: try @watches.get(change.id), name: system.decode_file_name(change.name) }
  match change.kind {
    :created => :created(place)
    // A file that a survey may have booked already mustn't be taken for a second one.
    :written if @caught_up_at >= @listed_at => :touched(place, :write)
    :closed_after_write if @caught_up_at >= @listed_at => :touched(place, :closing)
    :written | :closed_after_write | :metadata_changed => :touched(place, :metadata)
    :removed => :deleted(place)
    :moved_away => :moved_away(place, change.move_id)
    :moved_here => :moved_here(place, change.move_id)
    :events_lost | :watch_ended | :unreadable => none
  }
}

// Returns none if there's no such file, or if it's a folder.
fn look_up(paths: Layout<Path>, place: Place) -> Identity? {
  stat = try io.stat_no_follow("{paths.of(place.folder)}/{place.name}")
  if stat.kind is :folder { return none }
  Identity { device: stat.device, inode: stat.inode, size: stat.size, modified: stat.modified }
}
