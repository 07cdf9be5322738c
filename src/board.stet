// What the watcher has to say at one moment.
import json { Json }
import time { Seconds }
import ./diagnosis { Status }
import ./ledger { Totals }
import ./meters { Flow }

pub data Board {
  // The time since the books began, including gaps.
  watched_for: Seconds,
  // The time from the last save to the restart, if this run was resumed.
  gap: Seconds?,
  // The time that the flows cover. It's shorter than was asked for until that much has been seen.
  window: Seconds,
  totals: Totals,
  // Why the latest save failed, if it did.
  save_error: Text? = none,
  unwatched: List<Unwatched>,
  // How often the kernel has dropped notices, so that steps were missed.
  overflows: Int,
  source: Source,
  stages: List<Row>,
  error: Row?,
  done: Done,
  // The last stage that's delayed, since it may be what's holding up those before it.
  delays_begin_at: Text?,
  retry_loops: FileList,
  overtaken: FileList,
  failed: FileList,
  unaccounted: FileList,
}

// A time up to now. If its start wasn't seen, it's only a lower bound.
pub data Elapsed { seconds: Seconds, is_exact: Bool }

pub data Unwatched { folder: Text, reason: Text }

pub data Source { is_quiet: Bool, new_files: Int, since_last_file: Seconds? }

pub data Row {
  folder: Text,
  status: Status?,  // Only a stage has one, and only while it's watched.
  files: Int,
  longest_wait: Elapsed?,
  since_last_exit: Seconds?,
  flow: Flow,
}

pub fn Row.is_delayed(self) -> Bool {
  claim result == (@status is some(:slow | :blocked | :stopped))

  @status?.is_delayed else false
}

// The times in this flow are for the whole way from the source.
pub data Done { folder: Text, flow: Flow }

// How many files there are of some kind, and the few that matter most.
pub data FileList { count: Int, files: List<FileReport> }

pub data FileReport {
  name: Text,
  folder: Text,
  age: Elapsed,
  // If the file is missing from its folder, `wait` is the time since it left.
  is_missing: Bool,
  wait: Elapsed,
  retries: Int,
  overtaken_by: Int,
  latest_steps: List<Step>,
}

pub data Step { folder: Text, wait: Seconds? }

// What isn't known is written as null, so that every board has the same fields.
pub Board is Json { writes_null = true }
pub Source is Json { writes_null = true }
pub Row is Json { writes_null = true }
pub Step is Json { writes_null = true }
