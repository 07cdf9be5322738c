// Watches the folders through inotify. This is the only module that touches the disk, and it only
// lists folders and looks names up.
//
// It uses the `Watch` port and not `watch_tree`, because the order of events and the pairing of
// renames hold only if all the folders share one queue.
import io
import system
import tasks
import unix
import ./events { Identity, Survey }
import ./notices { Action, Notice, NoticeQueue, Observation }
import ./places { Folder, Layout, Place }
import ./sightings { Sighting }

// The kernel's notices carry no time. One that may have lain unread for longer than this, as when
// the watcher was suspended, isn't used to time anything.
const max_lag = 500ms

// A read has room for hundreds of notices, so one that returns fewer than this emptied the queue.
const short_read = 100

// Reading pauses after this many notices, so that a flood can't keep the board from being drawn.
const max_batch = 50_000

// A read that times out is taken to mean an empty queue, so even the shortest has time to finish.
const glance = 10ms

pub type Watcher {
  handle: unix.Watcher,
  paths: Layout<Path>,
  started: MonotonicTime,
  queue: NoticeQueue,
  watches: Map<Int, Folder> = Map(),
  // When the kernel's queue was last known to be empty.
  caught_up_at: Duration = 0s,
}

pub fn Watcher.start(take paths: Layout<Path>) -> Watcher {
  handle = match Watch.open() {
    :ok(opened) => opened
    :failed(reason) => fail io.error(paths.done, reason)
  }

  var watcher = Watcher { handle, paths, started: Clock.monotonic(), queue: NoticeQueue() }
  for folder in watcher.paths.folders() { watcher.watch(folder) }
  watcher
}

pub fn Watcher.now(self) -> Duration { Clock.monotonic() - @started }

// Waits up to `wait` for something to happen, and returns all that has.
pub fn Watcher.poll(edit self, wait: Duration) -> List<Observation> {
  @read_notices(max(wait, glance))
  @queue.take_ready(@now())
}

// Lists every folder, and looks up the files that `skips` doesn't rule out. The survey holds once
// the observations that come with it have been applied.
pub fn Watcher.survey(edit self, skips: fn(Place) -> Bool) -> (List<Observation>, Survey) {
  var survey = Survey {}
  for folder in @paths.folders() {
    for name in io.list_names(@paths.of(folder)) {
      place = Place { folder, name }
      if skips(place) {
        survey.files[place] = none
      } else if @identify(place) is some(identity) {
        survey.files[place] = identity
      }
    }
  }

  @read_notices(glance)
  for notice in @queue.pending {
    if notice.action is not :written { survey.changed.add(notice.place) }
  }

  (@queue.take_ready(@now()), survey)
}

fn Watcher.watch(edit self, folder: Folder) {
  match Watch.add(@handle, @paths.of(folder)) {
    :ok(id) => @watches[id] = folder
    :failed(reason) => fail io.error(@paths.of(folder), reason)
  }
}

fn Watcher.read_notices(edit self, wait: Duration) {
  var batch = List<Notice>(), limit = wait
  while batch.size < max_batch {
    began = @now()
    changes = match tasks.limit_waits(limit, () => Watch.read(@handle)) {
      :ok(changes) => changes
      :timed_out => []
      :canceled if tasks.is_canceled() => break
      :canceled => continue  // The time ran out before the read began.
      :failed(reason) => fail reason
      :malformed => fail system.FsError.other
    }

    now = @now()
    seen = Sighting { at: now, is_exact: now - @caught_up_at <= max_lag }
    for change in changes {
      if @interpret(change, seen) is some(notice) { batch.push(notice) }
    }

    if changes.size < short_read {
      @caught_up_at = began
      break
    }

    limit = glance
  }

  @identify_latest(edit batch)
  @queue.add(batch)
}

fn Watcher.interpret(self, change: unix.Change, seen: Sighting) -> Notice? {
  action: Action = match change.kind {
    :created => :created
    :written | :closed_after_write | :metadata_changed => :written
    :removed => :deleted
    :moved_away => :moved_away(change.move_id)
    :moved_here => :moved_here(change.move_id)
    :events_lost | :watch_ended | :unreadable => return none
  }

  if change.is_folder or change.name.is_empty() { return none }
  place = Place { folder: try @watches.get(change.id), name: system.decode_file_name(change.name) }
  Notice { place, action, seen }
}

// Only the last notice about a name can be about the file that has the name now.
fn Watcher.identify_latest(self, edit batch: [Notice]) {
  var later = Set<Place>()
  for at in reverse 0..batch.size {
    edit notice = batch[at]
    if later.add(notice.place) and notice.action is not :deleted | :moved_away(_) {
      notice.identity = @identify(notice.place)
    }
  }
}

// Returns none if there's no such file, or if it's a folder.
fn Watcher.identify(self, place: Place) -> Identity? {
  stat = try io.stat_no_follow("{@paths.of(place.folder)}/{place.name}")
  if stat.kind is :folder { return none }
  Identity { device: stat.device, inode: stat.inode, size: stat.size, modified: stat.modified }
}
