// The file that --state names. This is the only module that opens or writes a file.
//
// Each save replaces the file, so the lock that keeps other watchers out is on one beside it.
import file_details
import io
import system
import ./books { Address, Books }
import ./naming { Naming }
import ./places { Layout }

pub data InWatchedFolder { path: Text }

pub InWatchedFolder is Shown {
  fn text(self) -> LogLine { "{@path}: the books can't be kept in a watched folder" }
}

pub data Unusable { path: Text, reason: Text }

pub Unusable is Shown {
  fn text(self) -> LogLine { "{@path}: {system.unquoted_line(@reason)}" }
}

pub type StateFile {
  pub readonly addresses: Layout<Address>,
  folders: Layout<Path>,
  name: system.Setting,
  // Where the name led when it was last checked, and the lock on that.
  path: Path,
  lock: io.Lock,
}

pub fn StateFile.open(take name: system.Setting, take folders: Layout<Path>) -> StateFile {
  path = locate(name, folders)
  addresses = folders.map(folder => address_of(folder))
  StateFile { addresses, lock: take_lock(path, folders), folders, name, path }
}

// Returns none if no books have been saved yet.
pub fn StateFile.load(self, naming: Naming) -> Books? {
  // A save could replace a read-only file, so that's refused here.
  file = io.open_to_write(@path, create: false) catch io.Error { reason: :missing, .. } {
    return none
  }

  // Some other file could be of any size.
  start = file.read_exact(0, books.heading.size) else []
  saved = if start == books.heading.bytes { file.read_all() } else { start }
  books.decode(saved, @addresses, naming) catch refusal {
    fail Unusable { path: @path.display(), reason: refusal.message }
  }
}

// Call this before each save, since the file's folder may have been removed or replaced.
pub fn StateFile.renew(edit self) {
  path = locate(@name, @folders)
  current = file_details.metadata(lock_path(path), follow: true)
  is_held = current is some(found) and found.is_same_file(file_details.metadata_of(@lock.file))
  if not is_held { @lock = take_lock(path, @folders) }
  @path = path
}

pub fn StateFile.write(self, saved: [u8]) { io.save_private(@path, saved) }

fn locate(name: system.Setting, folders: Layout<Path>) -> Path {
  // A link that leads out of a watched folder is still in it.
  if is_watched("{name.parent_folder()}", folders) { fail InWatchedFolder { path: copy Str(name) } }
  path = resolve_outside("{name}", folders)
  if io.stat(path) is some(stat) and stat.kind is not :file {
    fail io.error(path, if stat.kind is :folder { :is_folder } else { :not_file })
  }

  path
}

// Follows a link, even to a file that doesn't exist yet.
fn resolve_outside(path: Path, folders: Layout<Path>) -> Path {
  target = file_details.resolve_link(path)
  if is_watched(target, folders) { fail InWatchedFolder { path: path.display() } }
  target
}

fn is_watched(path: Path, folders: Layout<Path>) -> Bool {
  for folder in folders.folders() {
    // An outage that puts a folder out of reach mustn't stop the saves.
    _ = io.stat(folders.of(folder)) catch _ { continue }
    if io.is_within(path, folders.of(folder)) { return true }
  }

  false
}

fn lock_path(path: Path) -> Path { "{path}.lock" }

fn take_lock(path: Path, folders: Layout<Path>) -> io.Lock {
  io.lock(
    resolve_outside(lock_path(path), folders),
    wait: 0s,
  ) catch io.Error { reason: :busy, .. } {
    fail Unusable { path: path.display(), reason: "it's in use by another watcher" }
  }
}

fn address_of(folder: Path) -> Address {
  given = folder.display()
  full = if given.starts_with("/") { given } else { "{io.real_path(".")}/{given}" }
  names = full.split('/').filter(name => name != "" and name != ".")
  Address { written: "/{names.join("/")}", resolved: io.real_path(folder) }
}
