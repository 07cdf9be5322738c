# Notes

## Rules that always hold
1. The files seen entering equal those finished, still present or unaccounted for.
2. No retry, end of a loop or restart makes a file younger, or takes back any of its retries.
3. A stage with nothing to do is never called stalled.
4. A step that wasn't seen gets no timing.
5. No message is ever opened, and nothing in the folders is changed.
6. No file is dropped from the totals, even by a restart. One that disappears without a trace is never
   passed off as finished, and a new file with another identity and another stem is never its return.
7. A file whose loop is over is never reported as a retry loop, and its past retries never hide a
   stopped stage.
8. A stage is never called flowing when a file has waited the stall time there and none has left in
   that time, even across a restart.
9. The done folder's return never makes an old file count as new.
10. Time that a file spent in an earlier folder is never counted as its wait in this one. The known
    exceptions are in README.md's limits, under "Time in another folder can count as a wait".

## Other rules
These add to SPEC.md and README.md. With `--state`, "the watch" runs from when the books began.

### What's on the books
- The error folder isn't a stage, and has no status. Each failed attempt that stays there is a file of
  its own. The failed list goes by when they were booked, and not by change times.
- Files that are in a stage or the error folder when the books begin count as entered. Those already
  done don't.
- A file is the source's if it's put in the first stage during the watch, or if its arrival went
  unheard, wherever it's found. One that's seen being put straight into a later folder isn't, and nor is
  a copy back, or any new file with a failed file's stem. The source's figures and the quiet clock go by
  when a file was found.
- Subfolders aren't watched. Hidden and ignored names don't enter, but a file that's renamed to one is
  still followed.
- A file that's deleted, overwritten or moved out of sight is unaccounted for. It's remembered for the
  whole watch, in case it turns up. A finished file is remembered for 24 hours, and the time of the
  source's latest file for the whole watch.
- Two files that swap names in one call count as one overwriting the other.

### Which file is which
- An ending is a dot, one or more ASCII letters and any number of digits. Endings are taken off the
  right of a name for as long as something would be left.
- If several files share a stem, only the same whole name connects them, and nothing does if over 16
  share it. A file that has been copied to another folder isn't one of them. If that leaves a new file
  in a stage unconnected, the failed files are set aside, and it continues the one that's left. Two files
  side by side in the first stage are never connected by their stem, and nor is a new file with a
  finished one.
- A file counts as made if it's heard being created and then written, even under an ignored name. For
  an empty one, being closed after an open for writing is enough. Only its stem can then connect it to
  an earlier file, while one that's moved or linked back is known by its identity.
- A missing file's identity ends when another file arrives with its inode and another size or time.
- A copy and its original count as two files until the original goes. They then become one, with the
  original's age, the last two retries of either and the larger of their counts, and "entered" drops by
  one. A file that comes back under another stem, and moves on before it can be looked up, counts as two
  in the same way until it is.
- A write to an existing name isn't a copy's arrival, and nor is a rename from a temporary name that
  isn't ignored.
- Of two connected files that are first found at a start or a restart, the one with the later change
  time is the copy. It's treated as a copy made during the watch would be, but with no timing. With equal
  times, as hard links have, it's the one in the later folder on the board, or else with the later name.

### Retries
- A retry is a move back to an earlier stage, or to any stage from the error or done folder. So is
  being heard to leave a folder and coming back, or going back to the previous name within one. A round
  of three or more names in one folder isn't.
- While a failed file stays, a new file with its stem in a stage is a copy back. It takes the message's
  age at once, even if the failed file is itself a copy whose original hasn't gone yet. It has one more
  retry than the copy before, wherever that went, and even if that's still beside it. But it's no retry
  if an earlier copy is, or was last seen, in a stage before that one.
- A failed file whose copy first appears in a stage is no longer a retry loop, whatever becomes of the
  copy, until it's moved to a stage itself. A new name doesn't undo that, and nor does going missing. It
  stays failed, with its age and its retries.
- A retry counts from when the watcher hears of it. For one by copying, that's at once for a copy back,
  and otherwise when the original goes.
- A loop is over at exactly its time, whether the file is in a stage, failed or missing. After only one
  retry, the stall time alone applies. The file's whole wait in its stage then counts toward slow,
  blocked and stopped. Its next retry puts it back in a loop at once, and no other move does.
- A file that leaves a folder counts as looping if its loop isn't over at that moment.

### Waits and timings
- The first stage's clock starts when the source stops adding to the file, for every status. The known
  exceptions are in README.md's limits, under "An upload can mislead about the first stage".
- Times are when the watcher heard of a step. If that may be over half a second late, the step is
  untimed, and so is every wait that's under way when the kernel drops notices.
- A file that's first heard of by a rename is booked in the folder that it left, with an untimed wait.
- A change time that's later than the start counts as the start, and a file that's found later in a run
  waits from then. A change time never lengthens a wait or an age whose start was seen.
- Until "In all" has reached the stall time, a stage that would be stopped or blocked is slow, or if the
  slow time is longer than its wait, unclear or retrying.
- A file overtakes nobody if it was retried, wasn't seen arriving, or left in a gap. One that was seen
  arriving before a gap can still overtake after it.
- After a holdup, the watcher reads the notices that it has missed before it draws a board.

### Overflows, and folders that go away
- After an overflow, each file is found again by its identity or its stem, or else is a new one.
  Finished files aren't looked up again, so a message that takes a used name in the done folder unheard
  is unaccounted for.
- Every folder has to exist at the start. One that goes away later is reported and gets no status, and
  its unfinished files are unaccounted for until it's back. They count as having left, so a stopped
  stage needs the stall time again.
- The names that the done folder held when it went away are remembered for the whole watch. They change
  no total or rate whenever a folder that takes its place is found to have them, even a copy or a new
  one. The exception is a file with a missing message's identity, which a hard link to it has too.

### Restarts
- A resumed run prints its first board at once. Each board gives the gap, as `gap` in JSON, which is
  otherwise null. The count of overflows carries on, and the window starts afresh.
- The gap counts toward ages, waits, the end of loops, the stall and quiet times, and "In all", but not
  `--for`. If the system's clock is earlier than the save, the gap is 0s and the carried ages show `≥`.
- A file that has changed folders in the gap waits from its change time, but not from before the save.
  If it has gone back, it has one more retry.
- A file that's found in the folder where it was saved keeps its wait, even if only its stem connects it,
  unless it may have been out and back. It then waits from its change time, with no more retries. That's
  so if both it and its folder changed between the save and the restart, unless it has a new name or
  inode and no other watched folder changed.
- The wait that such a file would have had, if it had stayed, lasts until it leaves the folder, even
  across further restarts. That only ever makes a flowing stage unclear.
- A stage's clocks for stopped and blocked start again if any file left it or got past it in the gap. A
  move to the error folder gets past no stage, and one out of it counts from the stage where it failed.
- In telling flowing from unclear, an exit in the gap counts from the file's change time, or from the
  stage's last write if that's earlier. If the file is lost, only the latter counts.
- If a save falls between a copy and its original's deletion, the two become one at the restart. But if
  the copy was already in the done folder, the original is unaccounted for.
- If a saved file is found with another identity, a namesake that came earlier in the gap isn't its copy.
- An old file that's renamed within the done folder in the gap is known by its identity.
- A file under a name that the done folder held at the save is old, unless it has a missing message's
  identity, or it has another inode and another size or time while some old file is still unchanged
  there. The folder may have been replaced in the gap, so names that are missing at the restart are
  remembered as for one that went away.

### The state file
- A folder is the same if its full path is, either as written or with links resolved. The order of the
  `--stem` patterns matters, and that of the `--ignore` patterns doesn't.
- A later save fails if FILE has come to be in a watched folder, or another watcher has taken it. If the
  final save fails, the program exits with 1 after the last board.
- A board that's due during a save waits for it, and the steps that happen meanwhile are still timed.
