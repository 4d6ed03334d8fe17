# Notes

## Rules that must always hold
1. A part commits early only if it depends on nothing left uncommitted. So my edit never commits ahead
   of an open edit that I had read, if that read still stood when I made mine.
2. When my split is refused, the extra edits that I'm told to add are enough, and all are needed.
3. Every open edit has exactly one owner, even after a kill during handover. Nobody else changes,
   commits, gives away or aborts my open work.
4. While my edit is open, it locks its document and each one whose read stood when I made it. No split,
   join or drop of other edits unlocks it, and nobody else gets past those locks.
5. What I was told is done survives a kill or a power cut, so an edit that I was told is dropped is
   never committed. A step that's cut short happens whole or not at all.
6. A step that's refused changes nothing, and a refusal to open or make a store changes no file in
   its folder.
7. What I commit reaches the documents, and nothing else does.
8. A drop takes only the edits that I chose.
9. Every edit that I commit is on record exactly once, even after a kill, and no other edit is. What's
   on record never changes or goes, and a document's last entry agrees with `get`.
10. The record names just the edits whose results I read, and just the owners that my edit had.
11. Trouble with `record` never keeps me from my open work, or loses a later commit's entry.

## Other rules

### Transactions
- A step that meets a lock is refused at once, and names the holder. Nothing waits, so nothing deadlocks.
- Locks never expire, and reading a document that doesn't exist locks its name.
- A split can't take away an edit to a document with a standing read.
- When a split or a drop is refused, a standing read is the reason given first, even if it only holds
  back one of the extra edits.
- A transaction stays open when `commit-part`, `hand-over`, `split` or `drop` takes its last edit.
- An abort doesn't undo the parts that were committed early.
- A transaction's history leaves the sheet when it closes, and its name is then free. Edits' numbers
  aren't reused.

### Commands and scripts
- Names are one word that doesn't begin with `@`. Times are in UTC.
- Names are put in order by their bytes, so `Z` comes before `a`, and `fan/10` before `fan/2`.
- A text is shown as a JSON string, with nothing lost. Only `get` prints it raw, with a newline added.
- If `--as`, `--to`, `--into` or `--at` is given twice, the last one counts.
- An edit's number is `@` and digits, below 2^63. Anything else after `--at` is a mistyped command.
- A script with a mistyped line doesn't start. One that's stopped later keeps the steps that it made.
- `try` only gets a script past a refusal. A failed disk or a lost reply still stops it.

### Files
- A step may be saved just before a kill, and never reported. The sheet shows whether it was.
- A step succeeds, with a warning, even if `record` can't be written. The log keeps the entries.
- A store that has filed nothing yet leaves a `record` that it didn't write alone. It warns whenever it
  tries to file, and the log keeps the entries until that file is moved away.
- A log whose files are both empty or missing counts as no log.
- A store isn't opened if its log is damaged, or has fewer steps than `step_count` says. Lost steps go
  unnoticed if they weren't counted: the count may miss the newest ones after a crash, and a store from
  before the count has none until its next step. So copy the whole folder.
- In a store from before reads stood, each edit keeps just the reads that it had, and reads that
  were used up stay used up. Its unused reads stand.
- An earlier build refuses a store once this one has saved something that it can't read. For a build
  from before the record that's any step, for one from before `drop` it's a drop in the log or on the
  sheet, and for any whose splits and joins still copied the history it's a checkpoint.
