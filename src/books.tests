import codec
import ./lab { Lab, appeared, moved_in, moved_out, place, survey_of }
import ./naming { StemPattern }
import ./sightings { no_later_than }

fn folders(stages: [Str] = ["incoming", "working"], error: Str? = "error") -> Layout<Address> {
  names = Layout<Str> { stages, error, done: "sent" }
  names.map(name => Address { written: "/lab/{name}", resolved: "/disk/{name}" })
}

fn cover() -> Cover {
  Cover { folders: folders(), at: 5s, clock: Moment.epoch(), overflows: 1, meters: Map() }
}

// It has something in each of its records.
fn busy_tracer() -> Tracer {
  var lab = Lab()
  var stock = survey_of([("sent/old", 1), ("error/a", 2)])
  stock.change_times[place("error/a")] = -1h
  lab.tracer.take_stock(stock, no_later_than(0s))
  lab.tracer.remember_done_folder(survey_of([]))
  lab.see(appeared("incoming/a", 3))
  lab.see(moved_in("working/b"))
  lab.see(:notices_lost)
  lab.see(moved_out("incoming/a"))
  lab.tracer
}

test "the books read back as they were saved" {
  books = decode(encode(cover(), busy_tracer()), folders(), Naming {})
  expect books.cover == cover() and books.tracer == busy_tracer()
}

// In these, incoming/a came at 1s and grew until 2s, and working/b was there at the start.
const books_before_change_times: List<Text> = [
  "c3R1Y2sgYm9va3MKhfkarUITjqL3p/kAGkBLTAGDWwWCpsCmogL/CbBwTS9sYWIvaW5jb21pbmdOL2Rpc2svaW5jb21p",
  "bmdML2xhYi93b3JraW5nTS9kaXNrL3dvcmtpbmeC/wmwcEkvbGFiL3NlbnRKL2Rpc2svc2VudIL/CbBwSi9sYWIvZXJy",
  "b3JLL2Rpc2svZXJyb3Jgi7xz5HR9ksOYO5uCyJzXedii6/DyIvZgZABBYQFBYoIo1jbhYGBkgt8ws2xBYcF3EgAAgt8w",
  "s2xBYsF3EgEBYGBgYGCG7gAvNgldS2c/nDbLYOACAmQAil8BDwnfMAxGHUhKZ4W1Pscb2Dr+AQBBYYNzEfi7ReQAAADg",
  "YIM+KK1CVecBGkBCDwEagIQehDFDs2z+1yD9AMF3EgAAgz4orUJV5wEaQEIPAeABil8BDwnfMAxGHUhKZ4W1Pscb2Dr+",
  "AABBYoNzEfi7ReQAAADgYIM+KK1CVecAAAAAhDFDs2z+1yD9AcF3EgEAgz4orUJV5wAAAOAAZACEBQeDpnfe/PoBAWIA",
  "ABjIAYQFB4Omd978+gIBYgAAGGRGd/8U",
]

test "books from before change times were counted still open" {
  saved = codec.from_base64(books_before_change_times.join("")) else panic("it's base64")
  journeys = decode(saved, folders(), Naming {}).tracer.ledger.journeys.values()
  expect journeys.map(journey => (journey.found_at(), journey.age(5s), journey.ready_for(5s)))
    == [(1s, 4s, 3s), (0s, 5s, 5s)]
}

// In these, error/a was there at 0s, and its first copy back has been sent.
const books_before_copy_counts: List<Text> = [
  "c3R1Y2sgYm9va3MKhfkarUITjqL3p/kAGkBLTAGDWwWCpsCmogL/CbBwTS9sYWIvaW5jb21pbmdOL2Rpc2svaW5jb21p",
  "bmdML2xhYi93b3JraW5nTS9kaXNrL3dvcmtpbmeC/wmwcEkvbGFiL3NlbnRKL2Rpc2svc2VudIL/CbBwSi9sYWIvZXJy",
  "b3JLL2Rpc2svZXJyb3Jgi7xz5HR9ksOYO5uCyJzXedii6/DyIvZgYIIo1jbhYGBkgt8ws2xBYcDApgCC3zCzbEFhwIKm",
  "AWBiAILYXSnZAcF3EgBgYgEAYIbuAC82CV1LZz+cNsuhAwxGG9g6/oNzEfi7ReQAAAGEMUOzbP7XIP0BwXcSAACDPiit",
  "QlXnAQABgz4orUJV5wEAAeACA2QAi18BDwlUDt8wDEYdSEpnhbU+xxvYOv4AAeBBYYNzEfi7ReQAAADgYIM+KK1CVecA",
  "AADghDFDs2z+1yD9AMDApgCDPiitQlXnAQAB4AGLXwEPCVQO3zAMRh1ISmeFtT7HG9g6/gAA4EFhg3MR+LtF5AAAAeCh",
  "AwxGG9g6/oNzEfi7ReQAAAGEMUOzbP7XIP0BwXcSAACDPiitQlXnAQABgz4orUJV5wEAAYM+KK1CVecAAADghDFDs2z+",
  "1yD9AsCCpgCDPiitQlXnAQAB4ABkAIQFB4Omd978+gEBYgAAGGQBhAUHg6Z33vz6AgFiAAAYZI6GDO4=",
]

test "a failed file in books from before copies were counted gets its second retry" {
  saved = codec.from_base64(books_before_copy_counts.join("")) else panic("it's base64")
  var (_, tracer) = decode(saved, folders(), Naming {}).into_parts()
  found = survey_of([("error/a", 1), ("sent/a", 2), ("incoming/a", 3)])
  _ = tracer.resume(found, Restart { at: 9s, gap: 4s }, stages: 2)
  expect tracer.ledger.journeys.values() is [_, _, again]
    and (again.retries.count, again.age(9s), again.is_new) == (2, 9s, false)
}

test "books that are cut short, changed or added to at any byte are refused" {
  saved = encode(cover(), busy_tracer())
  for at in 0..saved.size {
    var changed = copy saved, longer = copy saved
    changed[at] ^= 1
    longer.insert(at, 0)
    expected = if at < heading.size { Refusal.not_books } else { Refusal.damaged }
    for spoiled in [copy saved[..at], changed, longer] {
      expect refusal(spoiled, folders(), Naming {}) == expected
    }
  }
}

fn refusal(saved: [u8], given: Layout<Address>, naming: Naming) -> Refusal? {
  _ = decode(saved, given, naming) catch e { return e }
  none
}

test "books are for their own folders, in their own order" {
  saved = encode(cover(), busy_tracer())
  other = each(
    folders(["working", "incoming"]),
    folders(["incoming"]),
    folders(["incoming", "working", "error"], error: none),
    folders(error: none),
    folders(error: "failed"),
  )
  expect refusal(saved, other, Naming {}) == :other_folders

  var same = folders()
  if each(false, true) { same.done.written = "/link" } else { same.done.resolved = "/new" }
  expect refusal(saved, same, Naming {}) is none
}

fn patterns(stems: [Str], ignored: [Text]) -> Naming {
  Naming { stem_patterns: stems.filter_map(stem => StemPattern.read(stem)), ignored }
}

test "books are for their own patterns, and only the stems' order matters" {
  saved = encode(cover(), Tracer(patterns(["a%", "%b"], ["x", "y"])))
  expect refusal(saved, folders(), patterns(["a%", "%b"], ["y", "x"])) is none
  other = each(patterns(["%b", "a%"], ["x", "y"]), patterns(["a%", "%b"], ["x"]), Naming {})
  expect refusal(saved, folders(), other) == :other_patterns
}
