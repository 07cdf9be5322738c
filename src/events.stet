// What the watcher can see happen to a file.
import system { FileTime }
import ./places { Folder, Place }

// A disk hands a freed inode number to the next new file at once. So an identity includes the size
// and the time of the last write, which a rename or a link leaves alone.
pub data Identity { device: Int, inode: Int, size: Int, modified: FileTime }

pub fn Identity.has_inode_of(self, other: Identity) -> Bool {
  @device == other.device and @inode == other.inode
}

// An identity is none if the file had moved on before it could be looked up.
pub type Event =
  | made(place: Place, identity: Identity)       // and written, so it's no earlier file
  | appeared(place: Place, identity: Identity?)  // by a link, or still to be written
  | moved_in(place: Place, identity: Identity?)  // from somewhere that isn't watched
  | renamed(from: Place, to: Place, identity: Identity?)
  | changed(place: Place, identity: Identity)
  | deleted(Place)
  | moved_out(Place)  // to somewhere that isn't watched
  | notices_lost      // so anything may have happened

// What a look through the folders found.
pub data Survey {
  // A file's identity is none if it wasn't looked up.
  files: Map<Place, Identity?> = Map(),
  // The places that changed during the look. Their events are right, and `files` may not be.
  changed: Set<Place> = Set(),
  unreadable: List<Folder> = [],
  // Whether notices were dropped or left unread, so that `changed` may be short.
  is_doubtful: Bool = false,
  // Whether the done folder may have gone, come back or been replaced since the last look began.
  is_done_swapped: Bool = false,
  // The files' change times, and when each folder last gained or lost a name. They're in the books'
  // time, and only a run's first look has them. The done folder's are only read at a restart, and a
  // file there has one only if it has changed since the save.
  change_times: Map<Place, Duration> = Map(),
  folder_times: Map<Folder, Duration> = Map(),
}

pub spec fn Survey.shows(self, place: Place) -> Bool {
  @files.has(place) and not @changed.has(place)
}

pub fn Survey.identity_at(self, place: Place) -> Identity? { try @files.get(place) }

// Whether the file that was at a place could still be there.
pub fn Survey.may_hold(self, place: Place, expected: Identity?) -> Bool {
  if @changed.has(place) { return true }
  found = @files.get(place) else return false
  if found is some(now) and expected is some(was) { now.has_inode_of(was) } else { true }
}
