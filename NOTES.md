# Notes

## Rules that must always hold
1. A part commits early only if it depends on nothing left uncommitted.
2. When my split is refused, the extra edits that I'm told to add are enough, and all are needed.
3. Every open edit has exactly one owner, even after a kill during handover.
4. Splitting or joining transactions never leaves an unfinished edit unlocked, and nobody else gets
   past its locks.
5. Nobody but its owner changes, commits, gives away or aborts my open work.
6. What I was told is done survives a kill or a power cut, and a step that's cut short happens whole
   or not at all.
7. A step that's refused changes nothing.
8. What I commit reaches the documents, and nothing else does.
9. A later build opens my store with the same owners, edits, reads, locks and documents.
10. No edit commits ahead of an open edit that I had read, if that read still stood when I made it.
11. While my edit is open, nobody else changes a document whose read stood when I made it.
12. Every edit that I commit is on record exactly once, even after a kill, and no open or aborted
    edit is.
13. What's on record never changes or goes, and a document's last entry agrees with `get`.
14. The record names just the edits whose results I read, and just the owners that my edit had.
15. Once I'm told that an edit is dropped, it's never committed, even after a kill.
16. A drop takes only the edits that I chose, and every edit that's left keeps its locks.
17. A command that refuses to open my store, or to make one, changes no file that's in the folder.
18. Trouble with `record` never keeps me from my open work, or loses a later commit's entry.

## Other rules
- A step that meets a lock is refused at once, and names the holder. Nothing waits, so nothing deadlocks.
- Locks never expire, and reading a document that doesn't exist locks its name.
- A standing read holds its lock, lasts through restarts and partial commits, goes with a handover
  or a join, and stays with the original in a split.
- A split that would take away an edit to a document with a standing read is refused until the read
  ends. That's the reason given even if the edit is only one of the extras that the split needs.
- A drop is refused if an edit that would be left, or a standing read, saw a chosen edit's result.
  The refusal names the edits that would have to go too. A standing read is the reason given first,
  even if it only saw one of those.
- In a store from before reads stood, each edit keeps just the reads that it had, and reads that
  were used up stay used up. Its unused reads stand.
- Once this build has made a step in a store, a build from before the record refuses to open it.
- A build from before `drop` refuses to open a store that has a drop in its log or on its sheet.
- Once this build has made a checkpoint in a store, every earlier build refuses to open it.
- A transaction stays open when `commit-part`, `hand-over`, `split` or `drop` takes its last edit.
- An abort doesn't undo the parts that were committed early.
- A transaction's history leaves the sheet when it closes, and its name is then free. Edits' numbers
  aren't reused.
- Names are one word that doesn't begin with `@`. Times are in UTC.
- A text is shown as a JSON string, with nothing lost. Only `get` prints it raw, with a newline added.
- If `--as`, `--to`, `--into` or `--at` is given twice, the last one counts.
- An edit's number is `@` and digits, below 2^63. Anything else after `--at` is a mistyped command.
- Names are put in order by their bytes, so `Z` comes before `a`, and `fan/10` before `fan/2`.
- A script with a mistyped line doesn't start. One that's stopped later keeps the steps that it made.
- `try` only gets a script past a refusal. A failed disk or a lost reply still stops it.
- Runs take turns at a store, and a script keeps its turn until it ends.
- A step may be saved just before a kill, and never reported. The sheet shows whether it was.
- A store that's damaged isn't opened, and nor is one whose log has fewer steps than its file
  step_count says. Removing that file accepts the loss.
- A step succeeds, with a warning, even if `record` can't be written. The log keeps the entries.
- A log whose files are both empty or missing counts as no log.
- A store that has filed nothing yet leaves a `record` that it didn't write alone. It warns whenever it
  tries to file, and the log keeps the entries until that file is moved away.
- Lost steps go unnoticed if they weren't counted: the count may miss the newest ones after a crash,
  and an earlier build's store has none until its next step. So copy the whole folder.
