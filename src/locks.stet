// The locks that a piece of work holds. Many may lock a document to read it, but one that locks it
// to write keeps all others out. A document can be locked whether or not it exists.
import ./edits { Document, Edit, Edits, clash }

pub data Locks { reads: Set<Document> = Set(), writes: Set<Document> = Set() }

pub spec fn covers(locks: Locks, change: Edit) -> Bool {
  locks.writes.has(change.document) and every document in change.reads { locks.reads.has(document) }
}

pub spec fn is_within(some_locks: Locks, all_locks: Locks) -> Bool {
  (every document in some_locks.reads { all_locks.reads.has(document) })
    and every document in some_locks.writes { all_locks.writes.has(document) }
}

// Adds the locks that an edit needs.
pub fn Locks.add(edit self, change: Edit) {
  claim every document: Document {
    @writes.has(document) == ((old @writes).has(document) or document == change.document)
  }

  claim every document: Document {
    @reads.has(document) == ((old @reads).has(document) or change.reads.has(document))
  }

  @writes.add(change.document)
  @reads.add_all(change.reads)
}

// Returns the locks that these edits need, and no others.
pub fn Locks.of(edits: Edits) -> Locks {
  claim every _, change in edits { covers(result, change) }
  claim every document in result.writes {
    any _, change in edits { change.document == document }
  }

  claim every document in result.reads {
    any _, change in edits { change.reads.has(document) }
  }

  var locks = Locks {}
  for _, change in edits { locks.add(change) }
  locks
}

pub fn Locks.blocks_read(self, document: Str) -> Bool { @writes.has(document) }

pub fn Locks.blocks_write(self, document: Str) -> Bool {
  @writes.has(document) or @reads.has(document)
}

pub fn Locks.blocks_edit(self, change: Edit) -> Bool {
  @blocks_write(change.document) or @writes.has_any(change.reads)
}

// Whether two different transactions may hold these locks at the same time.
pub fn Locks.is_compatible(self, other: Locks) -> Bool {
  // The store's own rule on locks calls this, so here is what it means.
  claim result
    == ((every document in @writes {
      not other.writes.has(document) and not other.reads.has(document)
    }) and every document in other.writes { not @reads.has(document) })

  (@writes.all(document => not other.blocks_write(document)))
    and @reads.all(document => not other.blocks_read(document))
}

// Locks do their job: edits under compatible locks never depend on each other.
pub proof fn compatible_locks_keep_edits_apart(
  mine: Locks,
  theirs: Locks,
  my_edit: Edit,
  their_edit: Edit,
) {
  require covers(mine, my_edit), covers(theirs, their_edit), mine.is_compatible(theirs)
  claim not clash(my_edit, their_edit)
}

// Giving up locks never causes a conflict.
pub proof fn fewer_stay_compatible(fewer: Locks, mine: Locks, theirs: Locks) {
  claim if is_within(fewer, mine) and mine.is_compatible(theirs) {
    fewer.is_compatible(theirs) and theirs.is_compatible(fewer)
  }
}
