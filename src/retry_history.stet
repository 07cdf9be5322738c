// How often a file has been retried, and how lately.
import bytes { Bytes }

pub type RetryHistory {
  pub readonly count: Int = 0,
  // When the watcher heard of the last two retries. Each is the start of the watch until then.
  pub readonly last: Duration = 0s,
  pub readonly previous: Duration = 0s,
}

pub RetryHistory is Bytes

pub fn RetryHistory.new() -> RetryHistory { RetryHistory {} }

pub fn RetryHistory.add(edit self, heard_at: Duration) {
  @count += 1
  @keep_if_recent(heard_at)
}

// Takes on the retries of the file that this one is a copy of. If the copying was itself a retry,
// it's heard of only when it adds to the count. So clearing away an original that has already
// passed its retries on doesn't bring a loop back.
pub fn RetryHistory.inherit(edit self, original: RetryHistory, is_retry: Bool, heard_at: Duration) {
  is_uncounted = is_retry and @count <= original.count
  @count = max(@count, original.count)
  @keep_if_recent(original.previous)
  @keep_if_recent(original.last)
  if is_uncounted { @add(heard_at) }
}

fn RetryHistory.keep_if_recent(edit self, heard_at: Duration) {
  @previous = max(@previous, min(@last, heard_at))
  @last = max(@last, heard_at)
}
