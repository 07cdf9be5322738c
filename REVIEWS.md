# Reviews

## 2027-01-08, at 7e0f5bf
I ran the built program on real folders. Every case below starts with empty folders, and uses
`incoming working --done sent --error error --slow-after 1s --stall-after 2s --quiet-after 3s --every 200ms`.
"With state" adds `--state keep/books`. The rules' numbers are those in NOTES.md.

**What I tried**
- The ticket's cases 1 to 6, and a retry loop across a restart. I didn't try case 7 or a network share.
- 840 stops and kills under a busy interface that moves by rename, copy, link or rewrite, and a stop and
  a start at each pair of steps on four routes. Moves by rename or rewrite always added up. The others
  went wrong only as in bugs 2 and 5, or in the fourth decision below.
- Names that aren't UTF-8, have control characters or are 255 bytes long, links, a pipe, extreme times
  and options, and the board written into a stage. A state file that's cut short, in use or reached by a
  link. Nothing was wrong.
- 100,000 files waiting and a million sent: a start took 3s and a resume 4s. Kills during saves lost nothing.
- Blocked output, an overflow, renamed folders, and each limit that README.md names for a wait.

### Bugs, worst first
**1. If the output blocks and then closes, the next run blames the wrong stage or none.** That's what
happens on quitting a pager, or when a frozen terminal hangs up. With state, use `--every 10ms` to fill
the pipe soon, and add `| sleep 7`. Restart as soon as it ends.
- *Input:* Write incoming/a.hl7 and start. At 3s, move it to working.
  *Right:* working is delayed, with WAITING `≥4s`, since the file moved unheard and counts from its change
  time. A start without state says so.
  *Got:* working is flowing, with WAITING `≥0.0s`, after "a gap of 0.0s". A terminal that's paused by
  Ctrl-S and then closed gives the same.
- *Input:* Write working/a.hl7 and start. Move it to error at 3s, and back at 6.8s.
  *Right:* working is flowing, with WAITING under 1s (rule 13, and the ticket's first "must hold").
  *Got:* working is stopped, with WAITING `≥7.0s`.

**2. If a failed file was copied back before the start, a lost message is hidden, or a sent one is
reported lost.** Write error/a.err, wait 3s, copy it to incoming/a.hl7, and start. If the copy is made
after the start instead, both answers are right.
- *Input:* Delete incoming/a.hl7.
  *Right:* 2 entered = 1 present + 1 unaccounted for (rule 6). a.err is 3s older, so it's no copy of a.hl7.
  *Got:* 1 entered = 1 present + 0 unaccounted for, and nothing about the loss. It's the same if both files
  came in a gap, or if the older one is working/a.wrk.
- *Input:* Instead, delete error/a.err, and move incoming/a.hl7 to sent.
  *Right:* 1 entered = 1 finished, since a copy and its original become one when the original goes.
  *Got:* 2 entered = 1 finished + 1 unaccounted for, which is a.err.

**3. After an overflow, time in another folder counts as a wait.**
- *Input:* Write working/a.hl7, start, and suspend the watcher. Create and delete incoming/.t 9,000 times.
  Move a.hl7 to error, wait 3s, move it back, and let the watcher go on.
- *Right:* working is flowing, with WAITING under 1s (rule 13). README.md gives no such limit for an overflow.
- *Got:* working is stopped, with WAITING `≥3.7s`. The board does say that notices were dropped.

**4. If a folder is renamed into a stage during a gap, time in the earlier stage counts as a wait.**
- *Input:* With state, write incoming/a.hl7, start and stop. Wait 3s, run
  `rmdir working; mv incoming working; mkdir incoming`, and restart.
- *Right:* working is flowing, with WAITING under 1s (rule 13). README.md excuses such a rename only
  "before the books begin", and these books have the file in incoming.
- *Got:* "STOPPED: working holds 1 file", with WAITING `≥3.2s`.

**5. If a save falls in the middle of a move by hard link, a sent message can be reported lost.**
- *Input:* With state, start, write incoming/a.hl7, link it to working/a.wrk, and stop. Delete
  incoming/a.hl7, move working/a.wrk to sent/a.hl7, and restart.
- *Right:* 1 entered = 1 finished. NOTES.md says that the two become one at the restart, unless the copy
  was already done at the save. Moves by copying get that.
- *Got:* 2 entered = 1 finished + 1 unaccounted for, which is a.wrk.

### For the owner to decide
README.md or NOTES.md allows each of these. I saw each one, and it could mislead a support engineer.
1. **A restart can clear a stopped stage.** With state, let incoming stop on a.hl7. Stop the watcher,
   `chmod` the file, write incoming/b.hl7, and restart. It says "No stage is delayed", with WAITING
   `≥0.1s`. A backup's hard link does the same, as does a write to the file while a lock comes and goes.
   This is NOTES.md's open question, and it goes against rule 10.
2. **Rule 13 has two admitted exceptions:** a folder renamed into a stage before the books begin, and a
   trip through the done folder in a gap that changes the inode. After the second, working was stopped, with
   `≥3.6s`, for a file that had just come back.
3. **Files found at a start never overtake each other.** With a.hl7 3s older than b.hl7, b.hl7 leaves
   and a.hl7 isn't listed as overtaken. The stage is then called stopped for skipping one file. Should
   change times order them?
4. **A copy into the done folder can leave its original unaccounted for,** though the message was sent.
   That happens if it's written over an old name or under a temporary name that isn't ignored, or if a
   first start falls before the original's deletion. You've already accepted it for a save.
5. **A stage's folder that's away for a moment clears its stall.** A stopped stage was flowing, with
   WAITING `≥0.3s`, once its folder was back with the same file.
6. **A stage that dies after taking one file out of order is only "unclear",** and isn't named as a delay.
7. **A lost message is shown as finished if the next shares its default stem,** as with LAB.A1.hl7 and
   LAB.A2.hl7. Nothing on the board warns that a `--stem` pattern is needed.

## 2027-01-08, at f75a192
The review above looked mostly at starts and restarts, so this one looks at a watch that's under way. The
folders and options are the same, on ext4. Each case starts the watcher first, and its steps are about 0.2s
apart. The code hasn't changed, so the five bugs above still stand.

**What I tried**
- 288 runs of 400 random steps, compared with the true totals, retries and source's count. They moved files
  by rename, copy, link, rewrite, temporary name or an unwatched folder, with and without suspensions and
  a listing every 50ms. All matched. None left a copy behind, or gave two messages one identity.
- 200 runs of random writes, links and overwrites on seven names, with swapped folders, floods and kills.
  None crashed, and the files present matched the disk.
- 600,000 messages at 4,000 a second with `--window 24h`: all were counted and timed. A start with 100,000
  files took 1s if they shared a stem, and 10s with 220-byte names and three `--stem` patterns.
- Slow uploads, reused inodes, interfaces that leave copies behind, housekeeping, and the limits below.
  I didn't try a network share, a folder that can't be read, or the ticket's case 7.

### Bugs, worst first
**1. A lost message is shown as finished if the next has its size and time, and gets its freed inode.**
That can happen to a batch of equal-sized messages whose times are kept to the second. Before the start,
write src/m1.hl7 to src/m5.hl7 with different contents of one length, and run `touch -d 09:00 src/*`. The
folders src and out aren't watched. Check with `ls -i` that the inode was reused, as it was in most tries.
- *Input:* `cp -p src/m1.hl7 incoming`, move it to out, and delete it there. Then
  `cp -p src/m2.hl7 incoming`, and move that to sent.
  *Right:* 2 entered = 1 finished + 1 unaccounted for (rule 6). The two have different stems and contents.
  *Got:* 1 entered = 1 finished + 0 unaccounted for. With state, it's the same if m1.hl7 is simply deleted
  in a gap, and m2.hl7 is sent in that gap.
- *Input:* For each of the five, `cp -p` it to incoming, move it to sent, move it to out, and delete it.
  *Right:* 5 entered = 5 finished, and the source isn't quiet.
  *Got:* 1 entered = 1 finished, and "QUIET SOURCE: no new file has come for 3.1s".

**2. A retry loop is never reported if each failed attempt is copied to error, and then copied back.**
- *Input:* Write incoming/a.hl7. For N from 1 to 6, move it to working/a.wrk, copy that to error/a.errN
  and then to incoming/a.hl7, and delete a.wrk.
- *Right:* RETRY LOOP, with 6 retries and the message's whole age of 3.7s (rule 2). The loop is reported,
  with that age, if the copies to error are left out.
- *Got:* no retry loop, and incoming is flowing. The failed files listed have "1 retry" each, and the last
  has age `≥0.8s`. If the copy is always error/a.err, the loop is reported, but its age is `≥3.2s`.

**3. A slow source is blamed on the first stage.**
- *Input:* Append to incoming/a.hl7 every 0.1s for 1.5s, and move it to sent as soon as it's complete. Write
  incoming/b.hl7, and look 0.3s later.
- *Right:* incoming is flowing, since it kept no file waiting. NOTES.md says that its clock "starts when
  the source stops adding to the file, for every status".
- *Got:* "Delays begin at incoming. SLOW: incoming holds 1 file, and the first has waited 0.3s. The median
  wait is 1.5s." It's also slow while b.hl7 is still being sent.

**4. A stopped first stage isn't named if a small file went through while a large one was being sent.**
- *Input:* Append to incoming/big.hl7 every 0.1s for about 1s. Early in that time, write incoming/b.hl7 and
  move it to sent. Then do nothing for 4s.
- *Right:* incoming is stopped, by the same line of NOTES.md. It has passed on nothing since big.hl7 was
  ready, and it skipped no file that it could have taken. It's stopped if b.hl7 goes before big.hl7 begins.
- *Got:* incoming is unclear, no delay is named, and big.hl7 is "overtaken by 1".

**5. A failed file that's copied back a second time is a new message from the source.**
- *Input:* Write incoming/a.hl7, move it to error/a.err, and wait 3s. Copy it to incoming/a.hl7, and move that
  to working/a.wrk, or else to sent. Copy a.err to incoming/a.hl7 again, and move that to error/a.err2.
- *Right:* a.err2 has age 4.0s and a retry, and the source is quiet (rule 2, and "A copy out of the error
  folder takes that age at once"). NOTES.md's line on shared stems leaves out a file that has been copied,
  but here no other file carries its age on.
- *Got:* a.err2 has age 0.4s and no retries, and the source's "latest came 0.4s ago". Six such copies, each
  moved to sent, show no retry loop.

### For the owner to decide
README.md or NOTES.md allows each of these, or doesn't clearly rule it out. I saw each one.
1. **Failed deliveries count as finished.** With a.wrk waiting in working, create and delete sent/a.hl7 five
   times, as an interface does that cleans up after a failed copy. That's "5 finished". Delete a.wrk too,
   and nothing is unaccounted for, though the message was never sent.
2. **A sent message can be reported lost in three more ways:**
   - The interface works on a copy or a hard link in working, moves the original to sent, and deletes the
     copy. Every message would then add one unaccounted for.
   - It copies a.wrk to error/a.err, moves a.wrk back to incoming, and later sends it by copying and deleting.
   - A failed file was copied back and sent, and is cleared out of error over 24 hours later. After 23 hours
     the totals are right. I set the save's time back in the state file to see this.
3. **A dead first stage is flowing for as long as its one file is appended to.** It showed WAITING 6.0s and
   QUIET SOURCE. The other way round, a file whose size is set before it's written made the stage stopped
   while the source was still sending it.
4. **A stage that hangs on a looping file isn't blamed, and the one before it is.** After two retries 3s
   apart, working was still "retrying" 7s later. With a file waiting behind it, "Delays begin at incoming".
   By that rule, a retry by hand on the next day would hide a hang for three days.
5. **One bad file is called a stopped stage** if its original stays in incoming while copies are tried.
   The board has both STOPPED and RETRY LOOP. If it's renamed in place, as a.try1, a.try2 and so on, the
   board has only STOPPED.
6. **Different failed messages with one default stem make a false retry loop,** even if every move is a
   rename. ORU.M0.hl7 to ORU.M5.hl7 each failed once, and the board had "5 retries" and QUIET SOURCE.
   README.md warns only that a lost file can be taken for the next.
7. **Housekeeping changes the totals.** `gzip sent/*` counted each file as entered and finished again, old
   ones included. `sed -i` on a failed file reported it lost, and listed it again with age `≥0.3s`.
8. **A file that's renamed to an ignored name when it's done stops its stage,** as with a.hl7.done and
   `--ignore '*.done'`. The stage has nothing to do (rule 3).
9. **The only headline is "No stage is delayed" when every message fails or is lost.** Five failed, five
   were deleted and none was sent, and that showed only further down the board.
