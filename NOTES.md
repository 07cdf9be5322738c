# Notes

## Open questions
- **Is a new file beside a copy back, in the same stage, another retry?** It may be the next copy back, or
  that copy being rewritten under a new name. Today it's a retry, since only a move forward is excepted.

## Rules that always hold
1. The files seen entering equal those finished, still present or unaccounted for.
2. A retry never resets a file's total age.
3. A stage with nothing to do is never called stalled.
4. A step that wasn't seen gets no timing.
5. No message is ever opened, and nothing in the folders is changed.
6. A file that disappears without a trace is never passed off as finished, or dropped from the books.
7. A file whose loop is over is never reported as a retry loop, and its past retries never hide a
   stopped stage.
8. The end of a loop never resets a file's age or its count of retries.
9. A new file with another identity and another stem is never taken for a lost message's return.
10. A stage is never called flowing when a file has waited the stall time there and none has left in
    that time.
11. The done folder's return never makes an old file count as new.
12. A restart never drops a saved file from the totals, makes it younger or takes back a retry.
13. Time that a file spent in an earlier folder is never counted as its wait in this one.
14. A restart never makes a stage flowing while a saved file has waited the stall time there and none has
    left in that time.

## Other rules
- A file in the error folder may be retried, so it's still present. That folder isn't a stage, and has
  no status. Each failed attempt that stays there is a file of its own.
- Files that are in a stage or the error folder when the books begin count as entered. Those already
  done don't.
- At every start, a file in a stage or the error folder counts its wait and its age from its change
  time, or from the start if that's earlier. The source's figures go by when it was found.
- No stage is stopped or blocked until "In all" has reached the stall time. Until then, one that would
  be is slow, or if the slow time is longer than its wait, unclear or retrying.
- Change times don't order the files found at a start, either for overtaking or in the failed list,
  except that a copy comes after its original.
- A file counts as the source's if it's put in the first stage during the watch, or if its arrival went
  unheard, wherever it's found. One that's seen being put straight into a later folder doesn't.
- A retry is a move back to an earlier stage, or to any stage from the error or done folder. So is
  being heard to leave a folder and coming back, or going back to the previous name within one. A round
  of three or more names in one folder isn't.
- A copy and its original count as two files until the original goes. They then become one, with the
  original's age, and "entered" drops by one. A copy out of the error folder takes that age at once,
  along with the retries, even if the failed file is itself a copy whose original hasn't gone yet.
- While a failed file stays, a new file with its stem in a stage is a retry, even beside an earlier copy.
  It isn't if an earlier copy is, or was last seen, in a stage before that one. No new file with that
  stem is the source's, wherever it's found.
- A write to an existing name isn't a copy's arrival, and nor is a rename from a temporary name that
  isn't ignored. The original is then unaccounted for when it goes.
- A failed file counts as copied back if its copy first appears in a stage. A new name in the error
  folder doesn't make it a retry loop again, and nor does going missing.
- A retry by copying is heard of when it's counted: at once for a copy out of the error folder, and
  otherwise when the original goes. When two files become one, it has the last two retries of either,
  and the larger of their counts.
- A file that comes back under another stem, and moves on before it can be looked up, counts as a
  second file until it is. The two then become one in the same way.
- A file counts as made if it's heard being created and then written, even under an ignored name. For
  an empty one, being closed after an open for writing is enough. Only its stem can then connect it to
  an earlier file.
- A missing file's identity ends when another file arrives with its inode and another size or time.
- A file that's first heard of by a rename is booked in the folder that it left, with an untimed wait.
- A file that leaves a folder at the very moment that its loop ends leaves as an ordinary file.
- The letters and digits of a name's ending are those of ASCII.
- If several files share a stem, only the same whole name connects them, and nothing does if over 16
  share it. A file that has been copied to another folder isn't one of them. If that leaves a new file
  in a stage unconnected, the failed files are set aside, and it continues the one that's left. Two files
  side by side in the first stage are never connected by their stem, and nor is a new file with a
  finished one.
- Two files that swap names in one call count as one overwriting the other.
- A file that's deleted, overwritten or moved out of sight is unaccounted for. It's remembered for the
  whole watch, in case it turns up. A finished file is remembered for 24 hours, and the time of the
  source's latest file for the whole watch.
- Subfolders aren't watched. Hidden and ignored names don't enter, but a file that's renamed to one is
  still followed.
- The first stage's clock starts when the source stops adding to the file, for every status.
- A retried file overtakes nobody, and nor does one that wasn't seen arriving.
- Times are when the watcher heard of a step. If that may be over half a second late, the step is
  untimed, and so is every wait that's under way when the kernel drops notices.
- After an overflow, a file that can't be identified is a new one, unless its stem connects it to
  another. Finished files aren't looked up again, so a message that takes a used name in the done
  folder unheard is unaccounted for.
- After a holdup, the watcher reads the notices that it has missed before it draws a board.
- Every folder has to exist at the start. One that goes away later is reported and gets no status, and
  its unfinished files are unaccounted for until it's back. They count as having left, so a stopped
  stage needs the stall time again.
- The names that the done folder held when it went away are remembered for the whole watch. They count
  as old whenever a folder that takes its place is found to have them, even a copy or a new one. The
  exception is a file with a missing message's identity, which a hard link to that message has too.

With `--state`, "the watch" above runs from when the books began, and:
- A resumed run prints its first board at once. The count of overflows carries on.
- A change time never shortens a saved age, and never lengthens a wait or an age whose start was seen.
- A file that's found in the folder where it was saved keeps its wait, even if only its stem connects it,
  unless it may have been out and back. That adds no retry. A change time that's later than the restart
  is no sign of it.
- The wait that it would have had, if it had stayed, lasts until it leaves the folder. That only ever
  makes a flowing stage unclear.
- If a saved file is found with another identity, a namesake that came earlier in the gap isn't its copy.
- A file that has changed folders in the gap waits from its change time, but not from before the save.
- If a save falls between a copy and its original's deletion, the two become one at the restart, and
  "entered" drops by one. But if the copy was already in the done folder, the original is unaccounted for.
- A step in the gap overtakes nobody. A file that was seen arriving before it can still overtake after it.
- A stall clock that starts again does so for "blocked" too, whichever file moved. A move to the error
  folder gets past no stage, and one out of it counts from the stage where the file failed.
- In telling flowing from unclear, an exit in the gap counts from the file's change time, or from the
  stage's last write if that's earlier. If the file is lost, only the latter counts.
- An old file that's renamed within the done folder in the gap is known by its identity.
- A file under a name that the done folder held at the save is old, unless it has a missing message's
  identity, or it has another inode and another size or time while some old file is still unchanged
  there. The folder may have been replaced in the gap, so names that are missing at the restart are
  remembered as for one that went away.
- A folder is the same if its full path is, either as written or with links resolved. The order of the
  `--stem` patterns matters, and that of the `--ignore` patterns doesn't.
- A later save fails if FILE has come to be in a watched folder, or another watcher has taken it.
- A board that's due during a save waits for it.
