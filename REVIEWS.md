# Reviews

## 2027-01-08, after `drop` (eb5a55e)

I found two bugs, and no fault in the rules on drops, splits, owners, locks or the record.

### Bugs
**1. A file called `record` that was in the folder before `init` is destroyed, with no warning.**

    mkdir plant; echo 'shift notes, only copy' > plant/record
    handover plant init
    for i in $(seq 40); do printf 'begin t\nset t log %02000d\ncommit t\n' $i; done |
      handover plant --as ann run

- Right: the notes survive, or `init` refuses the folder, as it does if `steps.0` is someone else's
  file. Nothing says that the folder has to be empty, and `record` is a likely name for paperwork.
- Seen: `the store is ready`, and the notes are still there. Then the script exits with 0 and no
  warning, and the notes are in none of the folder's files. They go well after `init`, once about
  64 KB of steps have been made. A file called `step_count` is written over too.

**2. Splitting jobs off one long-lived transaction slows every command, up to a minute.** The
transaction never has more than one edit, and the paperwork is under README.md's year of 50,000 edits.

    handover data init
    awk 'BEGIN { print "begin desk"; for (i = 0; i < 43000; i++) { d = "d" i % 5000
      printf "set desk %s %0100d\nsplit desk %s --into job\ncommit job\n", d, i, d } }' |
      handover data --as ann run
    handover data get d1

- Right: seconds for the script, and well under one for `get`. With `commit-part` in place of `split`
  and `commit`, they take 4 s and 0.02 s. README.md says that a split takes time in proportion to the
  transaction's size, and only gives a cost in memory for its history.
- Seen: 100 s for the script, and then 16.5 s for each `get`, on a store of 10 MB. With the same jobs
  in runs of 5,000, `get` took 0.6 s after the first run and 58 s after the ninth, and the tenth run
  took 96 s. It takes thousands of splits to matter: 10,000 gave 4 s with 5,000 documents of 2,000 bytes.

### For the owner to decide
I tried each of these. README.md or NOTES.md names most of them, but they could hurt a user.
1. **A drop can leave a permit unprotected, and its reply doesn't say so.** Set `isolation`, read it,
   type over it, drop the slip and set `permit`. The permit then commits early, and remains after the
   isolation is aborted, with `nothing is stale`. The ticket asks for this, and README.md says to read
   again. Should the reply say that too?
2. **Following a drop's refusal does the same to other reads.** If you've read your slip back, you're
   told to release, which also ends your read of the isolation. Neither reply mentions it. The refusal
   itself is an exception to the ticket, and is the open question in NOTES.md. It does keep the record true.
3. **Accepting a lost log also erases an intact record.** With `steps.*` gone, I ran `init` and removed
   `step_count`, as the messages say. Forty commits later, the old entries in `record` were gone without
   warning, though they were the only copy of those texts. Should that file be kept?
4. **A dropped edit can return from an incomplete copy.** With the log cut before the drop, and a
   `step_count` from before it, the store opened silently and the edit committed. With the newer count
   it was refused. A kill can't cause this.
5. **Nothing checks a name.** `--to bbo` locks out both ann and bob, anyone can act as `bbo`, and
   `permit` with a zero-width space gets its own lock.
6. **Only `read` protects an edit.** A permit commits ahead of an isolation that you wrote and didn't
   read back.
7. **A script whose output isn't being read holds up everyone,** even for `list`, as under a pager.
8. **Two slips in a script go unnoticed.** `read p a; commit p` locks the names `a;`, `commit` and `p`,
   and commits nothing. A script that begins with a comment, and whose lines end in a bare carriage
   return, does nothing. Both exit with 0.
9. **The log is private to one account (mode 0600), but `record` isn't (0644).** So it seems that a
   second account couldn't use the store, yet could read its filed texts. I only saw the modes.

### What else I tried
- 309,000 random commands in 600 stores, with restarts and checkpoints, against a model of my own that
  notes what each read saw. It checked replies, extras, locks, `history`, `get --at` and `stale`. About
  8,400 were accepted drops, but only 121 were accepted splits. All agreed.
- A kill, an I/O error or a full disk at each file call of a handover, a drop and a split that each make
  a checkpoint: 1,017 runs. Each step was whole or absent, as its reply said.
- Each file cut short or with a bit flipped, in 2,500 ways. Each run failed with 3 or gave the right answer.
- A store moved, copied over or relinked during a script, reached through a link, inside another store,
  and piped into itself. Closed and full outputs, and eight operators dropping edits at once.
- Texts that look like options or edits, control characters, invalid UTF-8, CRLF and the largest edit
  number. A text of 300 MB, a store of 1.2 GB of texts, 20,000 drops and 10,000 joins.

## 2027-01-08, a second look at the same code (dab85d1)

I looked where the first review didn't, and found one more way to lose data and one more slowdown.

### Bugs
**1. Restoring a log that was cut short, as the message says to, erases the restored file.** The cut
here stands for a copy or a move that stopped halfway.

    handover data init
    { echo begin pump; seq -f 'set pump permit/%g issued' 20; echo commit pump; } |
      handover data --as ann run
    mv data/steps.0 whole; head -c 1000 whole > data/steps.0
    handover data list    # its log has only 15 of its 22 steps. Restore it, or ...
    mv whole data/steps.0
    handover data list

- Right: the 20 committed permits. The one damaged file is whole again, and the only command since
  was a `list` that couldn't open the store. Without that first `list`, all 20 do come back.
- Seen: the same message, and exit code 3. The intact `steps.0` is now 64 bytes, with no word of that,
  and `permit/20` is in none of the folder's files. If it was the only copy, the commit is lost for
  good. Removing `step_count`, the message's other advice, then gives no documents, and `pump` open
  again with 14 edits. Restoring every file of the folder works, but nothing says that it's needed.

**2. Joining jobs into one long-lived transaction slows every command to 14 s.** This is like the first
review's bug 2, but it has no split, so try both after a fix. No transaction has more than one edit.

    handover data init
    awk 'BEGIN { print "begin desk"; for (i = 0; i < 45000; i++) { d = "d" i % 5000
      printf "begin job\nset job %s %0100d\njoin desk job\ncommit-part desk %s\n", d, i, d } }' |
      handover data --as ann run
    handover data get d1

- Right: under half a second for `get`, which the ticket on the record asks of a year's 50,000 edits.
  With the edits made in `desk` itself it takes 0.06 s, after 23 s of scripts.
- Seen: 76 s for the script, and then 14 s for each `get`, on a store of 14 MB.
- Far fewer are needed along with splits. I handed one transaction on through a year's 1,095 shifts
  of 46 edits, and each shift split off just two jobs and joined them back. `get`, `list`, `sheet`,
  `stale` and `history` then took 14 to 17 s each, against 0.05 to 0.14 s without those two jobs.

### For the owner to decide
I tried each of these. They follow from README.md or NOTES.md, but could hurt a user.
1. **A permit that's finished after a split never shows as stale.** Ann reads `isolation`, drafts
   `permit` and splits it off to Bob. He sets its final text and commits. The isolation then changes, and
   the store says `nothing is stale`. Her read stayed behind, and the split's reply doesn't say so.
2. **Trouble with `record` locks everyone out of the open work.** If it's missing, even `sheet` and `get`
   fail, and no way to accept the loss is offered. A changed byte goes unnoticed while commits go on.
   Copying an older backup of that file over it then loses the newer entries, and stops `sheet` too.
3. **Never releasing is costly even in a transaction of one edit.** A year of `read`, `set` and
   `commit-part` in one transaction, reading 2,500 documents in all, made a store of 588 MB. `get` took
   2.8 s, and `stale` took 17 s and 10 GB. README.md gives that cost only for large transactions.

### What else I tried
- 266,000 random commands in 300 stores, against a new model that favours splits and joins. About 26,500
  of each were accepted, and 19,000 handovers. The extras, locks, owners, `history` and `stale` all agreed.
- 120 random stores that were written by four earlier builds, with 297 upgrades between them and this
  one. Each upgrade kept the sheet, the documents and the record. The three builds from before the record
  then refused every store, and did it no harm.
- A kill, an I/O error or a full disk while recovering from a torn step: 480 runs, and nothing was lost.
- Each file removed, cut or damaged, then looked at, and then put back. Only bug 1 came of that.
- 16 operators making 10,834 commits, all on record, with no run over 0.5 s. Of 1,586 copies of the
  folder taken meanwhile, six were refused as incomplete. Also eight `init`s at once.
- A text with nearly every Unicode character and lines like the log's own, odd folder names, options
  in odd places, and 50,000 edits to one document.
