// The done folder's old files never count as new, whether it's swapped during a watch or in a gap.
import file_details
import io
import system
import tasks
import server/scenarios { wait }
import ./events { Survey }
import ./lab { Lab, lab_that_saw, renamed, survey_of, tally }
import ./lab_command { keeping_books, move, pass, restart, start_watching, stop, with_lab, write }
import ./lab_disk { DiskLab, overflow, watch_quiet_lab, write_message }
import ./ledger { Totals }
import ./session { finished_memory, renew_watches }
import ./sightings { no_later_than }

fn stand_in_for_done() {
  io.rename("sent", "away")
  io.make_folders("sent")
}

fn put_done_back() {
  io.remove("sent")
  io.rename("away", "sent")
}

test "old files aren't new traffic after an empty folder has stood in for theirs" with lab_disk {
  var watch = watch_quiet_lab(old_files: 50)
  stand_in_for_done()
  watch.run_for(1s)
  added = each(0, 1)
  if added == 1 { write_message("away/new") }
  put_done_back()
  watch.run_for(1s)
  shown = watch.board()
  expect shown.totals == Totals { entered: added, finished: added, present: 0, unaccounted: 0 }
  expect shown.done.flow.count == added and shown.source.is_quiet == (added == 0)
}

// What happens while the done folder is away. Its path leads nowhere until a folder stands in.
type Interlude = stand_in | send(has_old_name: Bool) | clear_stand_in | add_name | day

// Files that are restored have other identities, as they may after a remount.
data Outage { interludes: Interludes, is_restored: Bool }

type Interludes = List<Interlude> where it.size <= 6
type Outages = List<Outage> where it.size <= 3

fn DiskLab.send(edit self, name: Str) {
  @write("incoming/next")
  @move("incoming/next", "sent/{name}")
}

test "the done folder's return adds only its new names, whatever happened while it was away" (
  outages: Outages,
) with lab_disk {
  var watch = watch_quiet_lab(old_files: 2)
  sent_at = watch.now()
  watch.send("traced")
  file_details.make_hard_link("sent/traced", "sent/linked")

  // An old file with its stem mustn't pass for this message.
  watch.write("working/old1.wrk")
  io.remove("working/old1.wrk")
  watch.run_for(100ms)

  for round, outage in outages {
    var finished = watch.board().totals.finished, added = 0
    away: Path = "elsewhere/sent{round}"
    io.rename("sent", away)
    for at, interlude in outage.interludes {
      if interlude is :stand_in | :send(_) | :clear_stand_in { io.make_folders("sent") }
      watch.run_for(400ms)
      match interlude {
        :stand_in => {}
        :send(has_old_name) => {
          watch.send(if has_old_name { "old0" } else { "new{round}_{at}" })
          finished += 1
        }
        :clear_stand_in => for name in io.list_names("sent") { io.remove("sent/{name}") }
        :add_name => {
          write_message("{away}/new{round}_{at}")
          added += 1
        }
        :day => _ = tasks.sleep(finished_memory)
      }
    }

    watch.run_for(400ms)
    before = watch.board()
    io.remove_tree("sent")
    if outage.is_restored {
      io.make_folders("restored")
      for name in io.list_names(away) { write_message("restored/{name}") }
    }

    io.rename(if outage.is_restored { "restored" } else { away }, "sent")
    watch.run_for(1s)
    after = watch.board()
    finished += added
    expect after.totals == Totals { entered: finished + 1, finished, present: 0, unaccounted: 1 }
    expect after.done.flow.count == before.done.flow.count + added
    expect after.source.new_files == before.source.new_files + added
  }

  // A file that's still remembered has its age when it's sent back.
  age = watch.now() - sent_at
  watch.move("sent/traced", "error/traced")
  expect age > finished_memory or watch.board().failed.files[0].age.seconds >= age
}

// Swaps the done folder for an empty one just before a listing. A brief swap ends just after it.
type SwappingDisk { lists_before: Int, is_brief: Bool }

SwappingDisk is Fs {
  forward begin, read, write, list_with_stat, stat_path, prefetch
  forward mkdir, mkdir_above, rename, remove

  fn list(edit self, at: system.At) -> Fs.list {
    is_due = @lists_before == 0
    @lists_before -= 1
    if is_due {
      stand_in_for_done() catch e { panic("couldn't swap the folders: {e}") }
    }

    names = Fs.list(at)
    if is_due and @is_brief {
      put_done_back() catch e { panic("couldn't swap them back: {e}") }
    }

    names
  }
}

test "old files aren't new though their folder is swapped in the middle of a survey" with lab_disk {
  var watch = watch_quiet_lab(old_files: 2)
  var disk = SwappingDisk { lists_before: each(0..4), is_brief: each(false, true) }
  with Fs = edit disk { watch.run_for(1s) }
  if not disk.is_brief { put_done_back() }
  watch.run_for(1s)
  expect watch.board().totals.entered == 0
}

test "an old file that's renamed as its folder comes back isn't new" with lab_disk {
  var watch = watch_quiet_lab(old_files: 1)
  stand_in_for_done()
  watch.run_for(1s)
  put_done_back()
  renew_watches(edit watch.session)
  io.rename("sent/old0", "sent/old0.bak")
  watch.session.catch_up()
  expect watch.board().totals.entered == 0
}

test "a message that takes an old name as the done folder comes back is known by its identity"
    with lab_disk {
  var watch = watch_quiet_lab(old_files: 1)
  watch.write("working/a")
  stand_in_for_done()
  watch.run_for(1s)
  io.rename("working/a", "away/old0")
  watch.run_for(each(0s, 1s))
  put_done_back()
  watch.run_for(1s)
  expect watch.board().totals == Totals { entered: 1, finished: 1, present: 0, unaccounted: 0 }
}

test "once the done folder is replaced for good, a file that takes an old name unheard is new"
    with lab_disk {
  var watch = watch_quiet_lab(old_files: 1)
  stand_in_for_done()
  watch.run_for(1s)
  overflow(() => write_message("sent/old0"))
  watch.run_for(1s)
  expect watch.board().totals.finished == 1
}

// A file with this inode has another size than the rest.
const unlike = 99

fn survey_with_unlike(files: [(Str, Int)]) -> Survey {
  var survey = survey_of(files)
  for _, edit found in survey.files {
    if edit found is some(identity) and identity.inode == unlike { identity.size += 1 }
  }

  survey
}

// Its done folder had a.hl7 and b.hl7 at the start, as inodes 7 and 8, and working/a.hl7 is
// inode 1.
fn lab_with_old_files() -> Lab {
  var lab = lab_that_saw(["working/a.hl7"])
  lab.tracer.take_stock(survey_of([("sent/a.hl7", 7), ("sent/b.hl7", 8)]), no_later_than(0s))
  lab
}

test "an old file isn't new, and isn't a message that vanished, even if it's renamed or restored" {
  var lab = lab_with_old_files()
  files = each(
    [("sent/a.hl7", 7), ("sent/b.hl7", 8)],
    [("sent/a.bak", 7), ("sent/z", 8)],
    [("sent/a.hl7", 8), ("sent/b.hl7", 7)],
    [("sent/a.hl7", 17), ("sent/b.hl7", 8)],
    [("sent/a.hl7", unlike), ("sent/b.hl7", 18)],
  )
  for _ in 0..2 {
    expect tally(lab.restart(survey_with_unlike(files)).totals) == "1 = 0 + 0 + 1"
  }
}

test "a message that takes an old file's name in the gap is finished" {
  var lab = lab_with_old_files()
  files = each([("sent/a.hl7", 1), ("sent/b.hl7", 18)], [("sent/a.hl7", unlike), ("sent/b.hl7", 8)])
  expect tally(lab.restart(survey_with_unlike(files)).totals) == "1 = 1 + 0 + 0"
}

test "a new file that takes an old one's name enters, if the folder has stayed put" {
  var lab = lab_with_old_files()
  board = lab.restart(survey_with_unlike([
    ("working/a.hl7", 1),
    ("sent/a.hl7", 7),
    ("sent/b.hl7", unlike),
  ]))
  expect tally(board.totals) == "2 = 1 + 1 + 0"
}

test "old files aren't new after a restart that found a stand-in for their folder" {
  var lab = lab_with_old_files()
  lab.see(renamed("working/a.hl7", "sent/c"))
  _ = lab.restart(survey_of([]))
  shift = each(0, 10)
  files = [("sent/a.hl7", 7 + shift), ("sent/b.hl7", 8 + shift), ("sent/c", 1 + shift)]
  expect tally(lab.restart(survey_with_unlike(files)).totals) == "1 = 1 + 0 + 0"
}

test "an old file that's sent back in the gap is a retry, and not the message that it displaced" {
  var lab = lab_with_old_files()
  board = lab.restart(survey_of([("working/a.hl7", 7), ("sent/b.hl7", 8)]))
  expect tally(board.totals) == "2 = 0 + 1 + 1" and board.source.since_last_file == 1m
  lab.pass("a.hl7", "working error")
  expect lab.board_after(0s).failed.files[0].retries == 1
}

test "an old file doesn't hide a loss in a gap, and the lost file is known in the next"
    with scenarios {
  with_lab(() => {
    write("lab/sent/a.hl7")
    process = start_watching(keeping_books)
    written_at = Clock.now()
    write("lab/incoming/a.hl7")
    pass("a.hl7", "incoming working")
    _ = stop(process)
    move("working/a.hl7", "unwatched.hl7")
    expect restart().contains("1 entered = 0 finished + 0 present + 1 unaccounted for.")

    move("unwatched.hl7", "error/z.err")
    wait(written_at + 1m - Clock.now())
    board = restart()
    expect board.contains("1 entered = 0 finished + 1 present + 0 unaccounted for.")
    expect board.contains("z.err: age 1m00s")
  })
}
