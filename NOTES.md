# Notes

## Open questions
- **What does an edit depend on?** Taken to be every earlier open edit that wrote what it read,
  wrote what it writes, or read what it writes. Without the last, the work that's handed over could
  rest on a reading that the committed part has already replaced.
- **What did an edit read?** Taken to be what its transaction has read since the edit before it. An
  operator who bases two edits on one document has to read it before each.
- **May two open transactions depend on each other?** Taken as no, so that either can commit or
  abort by itself. A split that leaves both halves open needs them to be independent both ways.
- **Does the next owner have to accept a handover?** Taken as no: it's one step, made by the owner.
- **Who is an operator?** Any name. Nobody signs in, so whoever may write the store's folder can act
  under any name.

## Rules that must always hold
1. A part commits early only if it depends on nothing left uncommitted.
2. When my split is refused, the extra edits that I'm told to add are enough, and all are needed.
3. Every open edit has exactly one owner, even after a kill during handover.
4. Splitting or joining transactions never leaves an unfinished edit unlocked, and nobody else gets
   past its locks.
5. Nobody but its owner changes, commits, gives away or aborts my open work.
6. What I was told is done survives a kill or a power cut, and a step that's cut short happens whole
   or not at all.
7. A step that's refused changes nothing.
