// Finds files by something that's known about them, such as their stem. A file has at most one
// clue of a kind, and several files may share it.
import ./ledger { FileId }

// A clue that more files share than this says nothing about any of them.
const max_sharing = 16

pub type Clues<K: Key + Copy> { of_file: Map<FileId, K>, files: Map<K, Set<FileId>> }
  claim every id, clue in @of_file { @files.get(clue) is some(ids) and ids.has(id) }
  claim every clue, ids in @files {
    every id in ids { @of_file.get(id) == clue }
  }

pub Clues<K: Key + Copy + Owned> is StandIn {
  fn stand_in(self) -> Map<FileId, K> { copy @of_file }

  fn from_stand_in(take of_file: Map<FileId, K>) -> Clues<K>? {
    var clues = Clues<K>()
    for id, clue in of_file { clues.put(id, clue) }
    clues
  }
}

pub fn Clues.new<K: Key + Copy>() -> Clues<K> { Clues { of_file: Map(), files: Map() } }

pub fn Clues.of(self, id: FileId) -> K? { @of_file.get(id) }

pub spec fn Clues.points_only_to(self, clue: K, id: FileId) -> Bool {
  every other: FileId { (@of_file.get(other) == clue) == (other == id) }
}

pub fn Clues.find(self, clue: K) -> List<FileId> {
  claim every id in result { @of(id) == clue }
  claim every id: FileId {
    if @points_only_to(clue, id) { result == [id] }
  }

  if @files.get(clue) is some(ids) and ids.size <= max_sharing { ids.keys() } else { [] }
}

// One of the files that have a clue, however many do.
pub fn Clues.any_with(self, clue: K) -> FileId? {
  claim if result is some(id) { @of(id) == clue }
  claim if result is none {
    every id: FileId { @of(id) != clue }
  }

  for id in try @files.get(clue) { return id }
  none
}

pub fn Clues.put(edit self, id: FileId, take clue: K) {
  if @of_file.get(id) == clue { return }
  @remove(id)
  @files.get_or_insert(clue, Set()).add(id)
  @of_file[id] = clue
}

pub fn Clues.remove(edit self, id: FileId) {
  clue = @of_file.swap_remove(id) else return
  @files[clue].swap_remove(id)
  if @files[clue].is_empty() { @files.swap_remove(clue) }
}

test "a file is found only by its latest clue" {
  var clues = Clues<Text>()
  for number in 0..3 { clues.put(FileId(number), "a") }
  clues.put(FileId(0), "b")
  clues.remove(FileId(1))
  expect clues.find("a") == [FileId(2)] and clues.find("b") == [FileId(0)]
}
