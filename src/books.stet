// All that a watch has to remember across a restart, and how it's written down.
import bytes { Bytes }
import crc
import ./meters { Meter }
import ./naming { Naming }
import ./places { Folder, Layout }
import ./sightings { Restart }
import ./tracer { Tracer }

// Saved books are these words, a cover, a tracer, and a checksum of all three.
pub const heading = "stuck books\n"
const checksum_size = 4

// A folder's full path. A link may be another spelling of it, or be turned to its replacement.
pub data Address { written: Text, resolved: Text }

pub data Cover {
  folders: Layout<Address>,
  // The time of the save, since the books began and by the system's clock.
  at: Duration,
  clock: Moment,
  overflows: Int,
  meters: Map<Folder, Meter>,
}

Cover is Bytes { is_saved = true }

pub type Books { pub readonly cover: Cover, pub readonly tracer: Tracer }
  claim @tracer.is_in_step()

pub fn Books.into_parts(take self) -> (Cover, Tracer) { (@cover, @tracer) }

pub table Refusal | message: Str {
  not_books       | "it isn't a file of saved books"
  damaged         | "it's cut short or damaged"
  other_folders   | "it was saved for other folders, or another order of stages"
  other_patterns  | "it was saved for other --stem or --ignore patterns"
}

pub fn encode(cover: Cover, tracer: Tracer) -> List<u8> {
  var saved = copy heading.bytes
  bytes.encode_to(cover, edit saved)
  bytes.encode_to(tracer, edit saved)
  saved.put_le32(crc.crc32c(0, saved))
  saved
}

// Reads the books, if they were saved for these folders and patterns.
pub fn decode(saved: [u8], folders: Layout<Address>, naming: Naming) -> Books {
  if not saved.starts_with(heading) { fail Refusal.not_books }
  end = saved.size - checksum_size
  if saved.le32(end) != crc.crc32c(0, saved[..end]) { fail Refusal.damaged }

  var at = heading.size
  cover = bytes.try_decode_at<Cover>(saved[..end], edit at) else fail Refusal.damaged
  if not are_same_folders(cover.folders, folders) { fail Refusal.other_folders }

  var tracer = bytes.try_decode<Tracer>(saved[at..end]) else fail Refusal.damaged
  if not tracer.has_every_file_in_place() { fail Refusal.damaged }
  if not tracer.naming.is_same_as(naming) { fail Refusal.other_patterns }
  tracer.upgrade()
  Books { cover, tracer }
}

fn are_same_folders(saved: Layout<Address>, given: Layout<Address>) -> Bool {
  saved.folders() == given.folders() and saved.folders().all(folder => {
    (was, now) = (saved.of(folder), given.of(folder))
    was.written == now.written or was.resolved == now.resolved
  })
}

pub fn Cover.restart(self, clock: Moment) -> Restart {
  // The books' time never goes back, whatever the clock does, so no file gets younger.
  claim result.at >= @at
  claim result.gap == if clock < @clock { none } else { clock - @clock }
  claim result.at == @at + (result.gap else 0s)

  if clock < @clock { return Restart { at: @at, gap: none } }
  Restart { at: @at + (clock - @clock), gap: clock - @clock }
}
