import ./lab { Lab, appeared, moved_in, moved_out, survey_of }
import ./naming { StemPattern }
import ./sightings { no_later_than }

fn folders(stages: [Str] = ["incoming", "working"], error: Str? = "error") -> Layout<Address> {
  names = Layout<Str> { stages, error, done: "sent" }
  names.map(name => Address { written: "/lab/{name}", resolved: "/disk/{name}" })
}

fn cover() -> Cover {
  Cover { folders: folders(), at: 5s, clock: Moment.epoch(), overflows: 1, meters: Map() }
}

// It has something in each of its records.
fn busy_tracer() -> Tracer {
  var lab = Lab()
  lab.tracer.take_stock(survey_of([("sent/old", 1), ("error/a", 2)]), no_later_than(0s))
  lab.tracer.shelve_done_folder(survey_of([]))
  lab.see(appeared("incoming/a", 3))
  lab.see(moved_in("working/b"))
  lab.see(:notices_lost)
  lab.see(moved_out("incoming/a"))
  lab.tracer
}

test "the books read back as they were saved" {
  books = decode(encode(cover(), busy_tracer()), folders(), Naming {})
  expect books.cover == cover() and books.tracer == busy_tracer()
}

test "books that are cut short, changed or added to at any byte are refused" {
  saved = encode(cover(), busy_tracer())
  for at in 0..saved.size {
    var changed = copy saved, longer = copy saved
    changed[at] ^= 1
    longer.insert(at, 0)
    expected = if at < heading.size { Refusal.not_books } else { Refusal.damaged }
    for spoiled in [copy saved[..at], changed, longer] {
      expect refusal(spoiled, folders(), Naming {}) == expected
    }
  }
}

fn refusal(saved: [u8], given: Layout<Address>, naming: Naming) -> Refusal? {
  _ = decode(saved, given, naming) catch e { return e }
  none
}

test "books are for their own folders, in their own order" {
  saved = encode(cover(), busy_tracer())
  other = each(
    folders(["working", "incoming"]),
    folders(["incoming"]),
    folders(["incoming", "working", "error"], error: none),
    folders(error: none),
    folders(error: "failed"),
  )
  expect refusal(saved, other, Naming {}) == :other_folders

  var same = folders()
  if each(false, true) { same.done.written = "/link" } else { same.done.resolved = "/new" }
  expect refusal(saved, same, Naming {}) is none
}

fn patterns(stems: [Str], ignored: [Text]) -> Naming {
  Naming { stem_patterns: stems.filter_map(stem => StemPattern.read(stem)), ignored }
}

test "books are for their own patterns, and only the stems' order matters" {
  saved = encode(cover(), Tracer(patterns(["a%", "%b"], ["x", "y"])))
  expect refusal(saved, folders(), patterns(["a%", "%b"], ["y", "x"])) is none
  other = each(patterns(["%b", "a%"], ["x", "y"]), patterns(["a%", "%b"], ["x"]), Naming {})
  expect refusal(saved, folders(), other) == :other_patterns
}
