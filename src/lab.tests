// A short way to write what happens in a lab's folders.
import system { FileTime }
import ./events { Event, Identity, Survey }
import ./places { Folder, Place }

table folder_named(name: Str) -> Folder {
  "incoming" => :stage(0)
  "working"  => :stage(1)
  "error"    => :error
  "sent"     => :done
  else       => panic("the lab has no such folder")
}

// Reads a path such as "incoming/a.hl7".
pub fn place(path: Str) -> Place {
  (folder, some(name)) = path.cut('/') else panic("a path has a folder and a name")
  Place { folder: folder_named(folder), name }
}

pub fn identity(inode: Int) -> Identity {
  Identity { device: 1, inode, size: 100, modified: FileTime.from_seconds(0) }
}

pub fn appeared(path: Str, inode: Int? = none) -> Event {
  :appeared(place(path), inode.map(number => identity(number)))
}

pub fn renamed(from: Str, to: Str) -> Event { :renamed(place(from), place(to), none) }

pub fn deleted(path: Str) -> Event { :deleted(place(path)) }

pub fn moved_out(path: Str) -> Event { :moved_out(place(path)) }

// A survey that found these paths, with these inode numbers.
pub fn survey_of(files: [(Str, Int)]) -> Survey {
  var survey = Survey {}
  for (path, inode) in files { survey.files[place(path)] = identity(inode) }
  survey
}
