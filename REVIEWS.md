# Reviews

## 2027-01-08, at 7e0f5bf
I ran the built program on real folders. Every case below starts with empty folders, and uses
`incoming working --done sent --error error --slow-after 1s --stall-after 2s --quiet-after 3s --every 200ms`.
"With state" adds `--state keep/books`. The rules' numbers are those in NOTES.md.

**What I tried**
- The ticket's cases 1 to 6, and a retry loop across a restart. I didn't try case 7 or a network share.
- 840 stops and kills under a busy interface that moves by rename, copy, link or rewrite, and a stop and
  a start at each pair of steps on four routes. Moves by rename or rewrite always added up. The others
  went wrong only as in bugs 2 and 5, or in the fourth decision below.
- Names that aren't UTF-8, have control characters or are 255 bytes long, links, a pipe, extreme times
  and options, and the board written into a stage. A state file that's cut short, in use or reached by a
  link. Nothing was wrong.
- 100,000 files waiting and a million sent: a start took 3s and a resume 4s. Kills during saves lost nothing.
- Blocked output, an overflow, renamed folders, and each limit that README.md names for a wait.

### Bugs, worst first
**1. If the output blocks and then closes, the next run blames the wrong stage or none.** That's what
happens on quitting a pager, or when a frozen terminal hangs up. With state, use `--every 10ms` to fill
the pipe soon, and add `| sleep 7`. Restart as soon as it ends.
- *Input:* Write incoming/a.hl7 and start. At 3s, move it to working.
  *Right:* working is delayed, with WAITING `≥4s`, since the file moved unheard and counts from its change
  time. A start without state says so.
  *Got:* working is flowing, with WAITING `≥0.0s`, after "a gap of 0.0s". A terminal that's paused by
  Ctrl-S and then closed gives the same.
- *Input:* Write working/a.hl7 and start. Move it to error at 3s, and back at 6.8s.
  *Right:* working is flowing, with WAITING under 1s (rule 13, and the ticket's first "must hold").
  *Got:* working is stopped, with WAITING `≥7.0s`.

**2. If a failed file was copied back before the start, a lost message is hidden, or a sent one is
reported lost.** Write error/a.err, wait 3s, copy it to incoming/a.hl7, and start. If the copy is made
after the start instead, both answers are right.
- *Input:* Delete incoming/a.hl7.
  *Right:* 2 entered = 1 present + 1 unaccounted for (rule 6). a.err is 3s older, so it's no copy of a.hl7.
  *Got:* 1 entered = 1 present + 0 unaccounted for, and nothing about the loss. It's the same if both files
  came in a gap, or if the older one is working/a.wrk.
- *Input:* Instead, delete error/a.err, and move incoming/a.hl7 to sent.
  *Right:* 1 entered = 1 finished, since a copy and its original become one when the original goes.
  *Got:* 2 entered = 1 finished + 1 unaccounted for, which is a.err.

**3. After an overflow, time in another folder counts as a wait.**
- *Input:* Write working/a.hl7, start, and suspend the watcher. Create and delete incoming/.t 9,000 times.
  Move a.hl7 to error, wait 3s, move it back, and let the watcher go on.
- *Right:* working is flowing, with WAITING under 1s (rule 13). README.md gives no such limit for an overflow.
- *Got:* working is stopped, with WAITING `≥3.7s`. The board does say that notices were dropped.

**4. If a folder is renamed into a stage during a gap, time in the earlier stage counts as a wait.**
- *Input:* With state, write incoming/a.hl7, start and stop. Wait 3s, run
  `rmdir working; mv incoming working; mkdir incoming`, and restart.
- *Right:* working is flowing, with WAITING under 1s (rule 13). README.md excuses such a rename only
  "before the books begin", and these books have the file in incoming.
- *Got:* "STOPPED: working holds 1 file", with WAITING `≥3.2s`.

**5. If a save falls in the middle of a move by hard link, a sent message can be reported lost.**
- *Input:* With state, start, write incoming/a.hl7, link it to working/a.wrk, and stop. Delete
  incoming/a.hl7, move working/a.wrk to sent/a.hl7, and restart.
- *Right:* 1 entered = 1 finished. NOTES.md says that the two become one at the restart, unless the copy
  was already done at the save. Moves by copying get that.
- *Got:* 2 entered = 1 finished + 1 unaccounted for, which is a.wrk.

### For the owner to decide
README.md or NOTES.md allows each of these. I saw each one, and it could mislead a support engineer.
1. **A restart can clear a stopped stage.** With state, let incoming stop on a.hl7. Stop the watcher,
   `chmod` the file, write incoming/b.hl7, and restart. It says "No stage is delayed", with WAITING
   `≥0.1s`. A backup's hard link does the same, as does a write to the file while a lock comes and goes.
   This is NOTES.md's open question, and it goes against rule 10.
2. **Rule 13 has two admitted exceptions:** a folder renamed into a stage before the books begin, and a
   trip through the done folder in a gap that changes the inode. After the second, working was stopped, with
   `≥3.6s`, for a file that had just come back.
3. **Files found at a start never overtake each other.** With a.hl7 3s older than b.hl7, b.hl7 leaves
   and a.hl7 isn't listed as overtaken. The stage is then called stopped for skipping one file. Should
   change times order them?
4. **A copy into the done folder can leave its original unaccounted for,** though the message was sent.
   That happens if it's written over an old name or under a temporary name that isn't ignored, or if a
   first start falls before the original's deletion. You've already accepted it for a save.
5. **A stage's folder that's away for a moment clears its stall.** A stopped stage was flowing, with
   WAITING `≥0.3s`, once its folder was back with the same file.
6. **A stage that dies after taking one file out of order is only "unclear",** and isn't named as a delay.
7. **A lost message is shown as finished if the next shares its default stem,** as with LAB.A1.hl7 and
   LAB.A2.hl7. Nothing on the board warns that a `--stem` pattern is needed.
