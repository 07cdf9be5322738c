# Notes

## Open questions
- **Is a file in the error folder finished?** Taken as no. It may be retried, so it's still present.
  The error folder isn't a stage, and is never called stopped or slow.
- **What is a name's stem?** Taken as the name up to the first dot that a letter follows, unless a
  `--stem` pattern fits. A stem is assumed to name one message. If an interface reuses stems, a new
  file can be mistaken for the return of one that went missing or failed.
- **Should ages outlast the watcher?** Taken as no, since a passive watcher writes nothing. A file
  that's there at the start has an age of "at least" the time watched.

## Rules that always hold
1. The files seen entering equal those finished, still present or unaccounted for.
2. A retry never resets a file's total age.
3. A stage with nothing to do is never called stalled.
4. A step that wasn't seen gets no timing.
5. No message is ever opened, and nothing in the folders is changed.
6. A file that disappears is never passed off as finished, and never dropped from the books.
