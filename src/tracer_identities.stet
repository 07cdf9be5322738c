// Puts the books right by the files' identities, where the notices alone would mislead.
part of tracer

fn Tracer.doubt_files(edit self) {
  for _, id in @occupants { @doubted.add(id) }
}

// Takes in a lookup, which may show that the file is on the books already.
fn Tracer.identify(edit self, id: FileId, identity: Identity, seen: Sighting) {
  proved require @ledger.journeys.has(id)
  claim @ledger.has_moved_none(old @ledger) and identical(@occupants, old @occupants)

  turned_up_in = @strangers.swap_remove(id)
  others = if @identities.of(id) == identity { [] } else { @identities.find(identity) }
  @identities.put(id, identity)
  if others is [original] {
    has_left = @ledger.journeys[original].left is not none
    if turned_up_in is not none or (has_left and @doubted.has(original)) {
      made_in = turned_up_in else @ledger.journeys[id].stay.folder
      @link_duplicate(original, Duplicate { id, made_in })
      if has_left { @vanish(original, seen) }
    }
  }

  // Until the kernel's queue has been emptied, it can drop more notices without saying so.
  if seen.is_exact { @doubted.swap_remove(id) }
}

// Whether a lookup shows that the file in a doubted file's place is another.
fn Tracer.is_mistaken(self, id: FileId, found: Identity) -> Bool {
  if not @doubted.has(id) { return false }
  if @identities.of(id) is some(known) { return not known.has_inode_of(found) }
  not @strangers.has(id) and not @identities.find(found).is_empty()
}

// Another entry for the very same file, as when a survey has seen it in two places.
fn Tracer.twin_of(self, id: FileId) -> Duplicate? {
  entries = @identities.find(try @identities.of(id))
  twin = try entries.first_where(other => other != id and (@doubted.has(id) or @doubted.has(other)))
  if @duplicate_of.get(id) is some(linked) and linked.id == twin { return linked }
  Duplicate { id: twin, made_in: @ledger.journeys[twin].stay.folder }
}

// Until a file's heir is looked up, it holds the file's identity for it, unless it's surely a copy.
fn Tracer.pass_on_identity(edit self, id: FileId, heir: Duplicate) {
  identity = @identities.of(id) else return
  is_guess = @strangers.has(heir.id) or @doubted.has(id)
  if not is_guess or @identities.of(heir.id) is not none { return }
  @identities.put(heir.id, identity)
  @strangers.swap_remove(heir.id)
  @doubt_guess(heir.id, heir.made_in)
}

// Lets a later lookup overrule a guess by stem. Not in the done folder, though, where no stem would
// connect the two again if the file turned out to be a copy.
fn Tracer.doubt_guess(edit self, id: FileId, folder: Folder) {
  if folder is not :done { @doubted.add(id) }
}

// A freed inode is used again. But it may not be a doubted file's that was freed.
fn Tracer.end_identity(edit self, id: FileId) {
  if not @doubted.has(id) { @identities.remove(id) }
}

// A file that's out of sight has been freed or rewritten if its inode turns up with another size or
// time. Whatever has that inode may yet be given the old ones, as by `cp -p`.
fn Tracer.end_outdated_identities(edit self, found: Identity) {
  claim identical(self, Tracer { ..old self, identities: @identities })
  claim every id: FileId {
    (@identities.of(id) == found) == ((old @identities).of(id) == found)
  }

  for id in @identities.find_outdated(found) {
    if @ledger.journeys[id].left is not none or @doubted.has(id) { @identities.remove(id) }
  }
}
