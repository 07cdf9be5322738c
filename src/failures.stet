// The messages that have a file in the error folder, by their stems, and each one's latest retry by
// copying. Nothing else connects that copy to the next once it has finished or changed its stem.
import bytes { Bytes }
import ./clues { Clues }
import ./journeys { Journey }
import ./ledger { FileId }

pub type Failures {
  files: Clues<Text> = Clues(),
  // A stem has at most one latest copy, which is either on the books or forgotten.
  latest_copies: Clues<Text> = Clues(),
  forgotten_copies: Map<Text, Journey> = Map(),
}

pub Failures is Bytes

pub fn Failures.new() -> Failures { Failures {} }

pub fn Failures.stem_of(self, failed: FileId) -> Text? { @files.of(failed) }

// One of the failed files that have a stem.
pub fn Failures.find(self, stem: Text) -> FileId? {
  claim if result is some(id) { @stem_of(id) == stem }

  @files.any_with(stem)
}

pub fn Failures.put(edit self, failed: FileId, take stem: Text) {
  if @stem_of(failed) == stem { return }
  @remove(failed)
  @files.put(failed, stem)
}

pub fn Failures.remove(edit self, failed: FileId) {
  stem = @stem_of(failed) else return
  @files.remove(failed)
  if @find(stem) is none { @drop_copy(stem) }
}

pub fn Failures.latest_copy(self, stem: Text) -> FileId? { @latest_copies.any_with(stem) }

pub fn Failures.forgotten_copy(self, stem: Text) -> Journey? { @forgotten_copies.get(stem) }

pub fn Failures.put_copy(edit self, id: FileId, take stem: Text) {
  @drop_copy(stem)
  @latest_copies.put(id, stem)
}

// Call this when a file is merged into another.
pub fn Failures.hand_over(edit self, id: FileId, heir: FileId) {
  if @latest_copies.of(id) is some(stem) { @put_copy(heir, stem) }
}

// Call this when a finished file is dropped from the books.
pub fn Failures.forget(edit self, id: FileId, journey: Journey) {
  stem = @latest_copies.of(id) else return
  @latest_copies.remove(id)
  @forgotten_copies[stem] = journey
}

fn Failures.drop_copy(edit self, stem: Text) {
  if @latest_copy(stem) is some(id) { @latest_copies.remove(id) }
  @forgotten_copies.swap_remove(stem)
}
