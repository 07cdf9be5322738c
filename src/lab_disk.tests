// A lab on a fake disk, which a real session watches.
import io
import unix { Watch }
import ./board { Board }
import ./books { Books }
import ./diagnosis { Thresholds }
import ./lab
import ./monitor { Settings }
import ./naming { Naming }
import ./places { Layout }
import ./session { Session, save_and_read_back }

// A kernel's queue that drops every notice from between `overflow`'s two marks.
type OverflowingWatch {}

OverflowingWatch is Watch {
  forward open, add, add_tree, remove, close

  fn read(self, watcher: unix.Watcher) -> Watch.read {
    answer = Watch.read(watcher)
    :ok(changes) = answer else return answer
    var kept = List<unix.Change>(), is_full = false
    for change in changes {
      if change.is_folder and change.name == "full" {
        is_full = change.kind is :created
        if is_full { kept.push(unix.Change { id: -1, kind: :events_lost }) }
      } else if not is_full {
        kept.push(change)
      }
    }

    :ok(kept)
  }
}

pub fn overflow(unheard: fn() fails io.Error) {
  io.make_folders("sent/full")
  unheard()
  io.remove("sent/full")
}

pub fn lab_paths() -> Layout<Path> {
  Layout { stages: ["incoming", "working"], error: "error", done: "sent" }
}

pub const brisk = Thresholds { stall_after: 2s, slow_after: 1s, quiet_after: 3s, loop_retries: 3 }

pub fn write_message(path: Path) { io.create_new(path, replacing: none).add("MSH") }

pub data DiskLab { session: Session }

pub fn watch_lab(settings: Settings = lab.settings(), rescan: Duration = 30s) -> DiskLab {
  for name in ["incoming", "working", "error", "sent", "elsewhere"] { io.make_folders("./{name}") }
  DiskLab { session: Session.start(lab_paths(), Naming {}, settings, rescan) }
}

// A lab with so many files already done, whose source has gone quiet.
pub fn watch_quiet_lab(old_files: Int) -> DiskLab {
  io.make_folders("sent")
  for number in 0..old_files { write_message("sent/old{number}") }
  var watch = watch_lab(lab.settings(brisk), rescan: 300ms)
  watch.run_for(3.2s)
  watch
}

pub fn resume_lab(
  take saved: Books,
  settings: Settings = lab.settings(),
  rescan: Duration = 30s,
) -> DiskLab {
  DiskLab { session: Session.resume(lab_paths(), saved, settings, rescan) }
}

pub fn DiskLab.now(self) -> Duration { @session.now() }

pub fn DiskLab.board(edit self) -> Board { @session.board() }

pub fn DiskLab.saved(edit self) -> Books { save_and_read_back(edit @session) }

pub fn DiskLab.run_for(edit self, time: Duration) {
  end = @now() + time
  with Watch = OverflowingWatch {} {
    while @now() < end { @session.advance(end) }
  }
}

pub fn DiskLab.write(edit self, path: Path) {
  write_message(path)
  @run_for(100ms)
}

pub fn DiskLab.move(edit self, from: Path, to: Path) {
  io.rename(from, to)
  @run_for(100ms)
}

pub fn DiskLab.delete(edit self, path: Path) {
  io.remove(path)
  @run_for(100ms)
}
