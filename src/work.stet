// The unfinished edits of one transaction, kept together with their locks.
import bytes { Bytes }
import ./edits { Document, Edit, Edits, Number, Operator, clash, is_self_contained }
import ./locks { Locks, covers, is_within }

pub type Work {
  pub readonly edits: Edits,
  // Each new edit records these.
  pub readonly standing_reads: Set<Document>,
  pub readonly locks: Locks,
}
  // No unfinished edit is ever unlocked, and nor is what was read for the next one.
  claim every _, change in @edits { covers(@locks, change) }
  claim every document in @standing_reads { @locks.reads.has(document) }

pub Work is Bytes { standing_reads as "unused_reads" }

pub fn Work.new() -> Work {
  Work { edits: Map(), standing_reads: Set(), locks: Locks {} }
}

pub spec fn Work.relies_on(self, document: Document) -> Bool {
  @standing_reads.has(document)
    or any _, change in @edits { change.document == document or change.reads.has(document) }
}

pub spec fn Work.has_no_spare_lock(self) -> Bool {
  (every document in @locks.writes {
    any _, change in @edits { change.document == document }
  })
    and every document in @locks.reads {
      @standing_reads.has(document) or any _, change in @edits { change.reads.has(document) }
    }
}

pub spec fn Work.may_commit(self, part: Set<Number>) -> Bool {
  (every number in part { @edits.has(number) }) and is_self_contained(@edits, part)
}

pub spec fn Work.may_split_off(self, part: Set<Number>) -> Bool {
  (every number in part { @edits.has(number) }) and @is_separable(part)
}

// Neither side depends on the other, and the part has no edit to what was read for the next one.
pub spec fn Work.is_separable(self, part: Set<Number>) -> Bool {
  every number, moved in @edits {
    if part.has(number) {
      not @standing_reads.has(moved.document)
        and every other, left in @edits { part.has(other) or not clash(moved, left) }
    }
  }
}

// The locks of two pieces of work conflict just where the work itself does.
proof fn locks_conflict_as_work_does(part: Work, rest: Work) {
  require part.has_no_spare_lock(), rest.has_no_spare_lock(), part.standing_reads.is_empty()
  claim part.locks.is_compatible(rest.locks) == every _, moved in part.edits {
    not rest.standing_reads.has(moved.document)
      and every _, left in rest.edits { not clash(moved, left) }
  }
}

// Holds just the locks that these edits and reads need.
fn Work.of(take edits: Edits, take standing_reads: Set<Document>) -> Work {
  var locks = Locks.of(edits)
  locks.reads.add_all(standing_reads)
  Work { edits, standing_reads, locks }
}

pub fn Work.note_reads(edit self, documents: [Document]) {
  @locks.reads.extend(documents)
  @standing_reads.extend(documents)
}

// Ends the standing reads, and gives up the locks that only they needed.
pub fn Work.release_reads(edit self) {
  claim identical(@edits, old @edits) and is_within(@locks, old @locks)
  claim @standing_reads.is_empty() and @has_no_spare_lock()

  self = Work.of(@edits, Set())
}

pub fn Work.add(edit self, number: Number, author: Operator, document: Document, text: Text?) {
  // The edit records every standing read, and ends only that of its own document.
  claim @edits.get(number) == Edit { author, document, text, reads: old @standing_reads }
  claim every other: Document {
    @standing_reads.has(other) == ((old @standing_reads).has(other) and other != document)
  }

  @locks.writes.add(document)
  @edits[number] = Edit { author, document, text, reads: @standing_reads }
  @standing_reads.swap_remove(document)
}

// Ends the standing reads, just after an edit has recorded them. So their locks are still needed.
pub fn Work.use_up_reads(edit self) { @standing_reads = Set() }

// Returns the newest edit to a document.
pub fn Work.latest(self, document: Str) -> read Edit? {
  claim (result is none) == every _, change in @edits { change.document != document }
  claim every number, change in @edits {
    change.document != document
      or result == change
      or any later, other in @edits { later > number and other.document == document }
  }

  if not @locks.writes.has(document) { return none }
  numbers =
    @edits.filter_map((number, change) => if change.document == document { number } else { none })
  @edits.get(try numbers.max())
}

// Returns the edits in `part`, and then the rest, which keeps the standing reads.
pub fn Work.divided(self, part: Set<Number>) -> (Work, Work) {
  // Each edit goes to one side, unchanged.
  claim every number: Number {
    if part.has(number) {
      identical(result.0.edits.get(number), @edits.get(number)) and not result.1.edits.has(number)
    } else {
      identical(result.1.edits.get(number), @edits.get(number)) and not result.0.edits.has(number)
    }
  }

  claim is_within(result.0.locks, @locks) and is_within(result.1.locks, @locks)
  claim result.0.has_no_spare_lock() and result.1.has_no_spare_lock()
  claim result.0.locks.is_compatible(result.1.locks) == @is_separable(part)
  claim result.0.standing_reads.is_empty() and identical(result.1.standing_reads, @standing_reads)

  chosen = Work.of(@edits.filter((number, _) => part.has(number)), Set())
  rest = Work.of(@edits.filter((number, _) => not part.has(number)), @standing_reads)
  proof locks_conflict_as_work_does(chosen, rest)
  (chosen, rest)
}

pub fn Work.absorb(edit self, other: Work) {
  claim every number: Number {
    identical(@edits.get(number), other.edits.get(number) else (old @edits).get(number))
  }

  claim every document: Document {
    @standing_reads.has(document)
      == ((old @standing_reads).has(document) or other.standing_reads.has(document))
  }

  claim every document in @locks.reads {
    (old @locks).reads.has(document) or other.locks.reads.has(document)
  }

  claim every document in @locks.writes {
    (old @locks).writes.has(document) or other.locks.writes.has(document)
  }

  @locks.reads.add_all(other.locks.reads)
  @locks.writes.add_all(other.locks.writes)
  @standing_reads.add_all(other.standing_reads)
  for number, change in other.edits { @edits[number] = change }
}
