// Finds files by their identities, and by their inodes alone.
import ./clues { Clues }
import ./events { Identity }
import ./ledger { FileId }

pub type Identities {
  clues: Clues<Identity>,
  // For each device and inode, the file that was last seen with it.
  holders: Map<(Int, Int), FileId> = Map(),
}

pub Identities is StandIn {
  fn stand_in(self) -> Map<FileId, Identity> { @clues.stand_in() }

  fn from_stand_in(take of_file: Map<FileId, Identity>) -> Identities? {
    var identities = Identities()
    for id, identity in of_file { identities.put(id, identity) }
    identities
  }
}

pub fn Identities.new() -> Identities { Identities { clues: Clues() } }

pub fn Identities.of(self, id: FileId) -> Identity? { @clues.of(id) }

pub spec fn Identities.points_only_to(self, identity: Identity, id: FileId) -> Bool {
  @clues.points_only_to(identity, id)
}

pub fn Identities.find(self, identity: Identity) -> List<FileId> { @clues.find(identity) }

// The files that last had this identity's inode, if that was with another size or time.
pub fn Identities.find_outdated(self, identity: Identity) -> List<FileId> {
  claim every id in result { @of(id) != identity }

  holder = @holders.get(inode_of(identity)) else return []
  if @of(holder) is some(earlier) and earlier != identity { @find(earlier) } else { [] }
}

pub fn Identities.put(edit self, id: FileId, identity: Identity) {
  if @of(id) == identity { return }
  @remove(id)
  @clues.put(id, identity)
  @holders[inode_of(identity)] = id
}

pub fn Identities.remove(edit self, id: FileId) {
  identity = @of(id) else return
  @clues.remove(id)
  if @holders.get(inode_of(identity)) != id { return }
  match @find(identity).first() {
    some(link) => @holders[inode_of(identity)] = link
    none => @holders.swap_remove(inode_of(identity))
  }
}

pub fn Identities.remove_all(edit self, identity: Identity) {
  claim every id: FileId { @of(id) != identity }

  while @clues.any_with(identity) is some(id) { @remove(id) }
}

fn inode_of(identity: Identity) -> (Int, Int) { (identity.device, identity.inode) }
