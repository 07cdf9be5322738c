// What the watcher can see happen to a file.
import system { FileTime }
import ./places { Place }

// A disk hands a freed inode number to the next new file at once. So an identity includes the size
// and the time of the last write, which a rename or a link leaves alone.
pub data Identity { device: Int, inode: Int, size: Int, modified: FileTime }

// An identity is none if the file had moved on before it could be looked up.
pub type Event =
  | appeared(place: Place, identity: Identity?)
  | renamed(from: Place, to: Place, identity: Identity?)
  | changed(place: Place, identity: Identity)
  | deleted(Place)
  | moved_out(Place)  // to somewhere that isn't watched
