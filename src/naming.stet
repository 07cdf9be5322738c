// What the watcher makes of a file's name.
import bytes { Bytes }
import glob

// A pattern such as `wrk_%.*`, in which `%` stands for the stem, and `*` and `?` are wildcards.
pub type StemPattern { before: Text, after: Text }

pub StemPattern is Shown, FromText {
  misfit = "must have exactly one %, which stands for the stem"

  fn text(self) -> Text { "{@before}%{@after}" }

  fn read(text: Str) -> StemPattern? {
    (before, some(after)) = text.cut('%') else return none
    if after.has('%') { none } else { StemPattern { before, after } }
  }
}

pub StemPattern is Bytes

// Returns the earliest and shortest stem with which the whole name fits the pattern.
fn StemPattern.find(self, name: Str) -> Text? {
  cuts = List.filled_by(name.size + 1, at => at).filter(at => name.slice(0, at) is not none)
  start = try cuts.first_where(at => glob.matches_wildcard(@before, name[..at]))
  end = try cuts.first_where(at => at > start and glob.matches_wildcard(@after, name[at..]))
  name[start..end]
}

pub data Naming { stem_patterns: List<StemPattern> = [], ignored: List<Text> = [] }

// The first stem pattern that fits a name is the one that counts, so their order matters.
pub fn Naming.is_same_as(self, other: Naming) -> Bool {
  @stem_patterns == other.stem_patterns and Set.of(@ignored) == Set.of(other.ignored)
}

// The part of a name that stays the same from folder to folder.
pub fn Naming.stem(self, name: Str) -> Text {
  for pattern in @stem_patterns {
    if pattern.find(name) is some(stem) { return stem }
  }

  var stem: Str = name
  while without_ending(stem) is some(shorter) { stem = shorter }
  stem
}

const letters = ascii_set_where(c => c is 'a'..='z' | 'A'..='Z')
const digits = ascii_set_where(c => c is '0'..='9')

// An ending is a dot, one or more letters and any number of digits, as in .wrk and .try120.
// Anything else may tell two messages apart. Returns none if there's no ending, or nothing before
// it.
fn without_ending(name: Str) -> Str? {
  (rest, some(ending)) = name.cut_last('.') else return none
  letters_end = ending.skip(0, letters)
  is_ending = letters_end > 0 and ending.skip(letters_end, digits) == ending.size
  if is_ending and not rest.is_empty() { rest } else { none }
}

pub fn Naming.ignores(self, name: Str) -> Bool {
  name.starts_with(".") or @ignored.any(pattern => glob.matches_wildcard(pattern, name))
}
