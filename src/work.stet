// The unfinished edits of one transaction, kept together with their locks.
import bytes { Bytes }
import ./edits { Document, Edit, Edits, Number, Operator, clash, in_order, is_passed_on }
import ./locks { Locks, covers, is_within }
import ./parts { may_split_off }

pub type Work {
  pub readonly edits: Edits,
  // Each new edit records these.
  pub readonly standing_reads: Set<Document>,
  pub readonly locks: Locks,
}
  // No unfinished edit is ever unlocked, and nor is a document with a standing read.
  claim every _, change in @edits { covers(@locks, change) }
  claim every document in @standing_reads { @locks.reads.has(document) }

pub Work is Bytes { standing_reads as "unused_reads" }

pub fn Work.new() -> Work {
  Work { edits: Map(), standing_reads: Set(), locks: Locks {} }
}

pub spec fn Work.relies_on(self, document: Document) -> Bool {
  @standing_reads.has(document)
    or any _, change in @edits { change.document == document or change.reads.has(document) }
}

pub spec fn Work.has_no_spare_lock(self) -> Bool {
  (every document in @locks.writes {
    any _, change in @edits { change.document == document }
  })
    and every document in @locks.reads {
      @standing_reads.has(document) or any _, change in @edits { change.reads.has(document) }
    }
}

// Each of its reads that saw an edit in the earlier work still leads to that edit.
pub spec fn Work.keeps_what_it_saw_in(self, earlier: Work) -> Bool {
  every source, _ in earlier.edits {
    (@was_seen_by_standing_read(source) or not earlier.was_seen_by_standing_read(source))
      and every reader, _ in @edits {
        @was_seen_by(source, reader) or not earlier.was_seen_by(source, reader)
      }
  }
}

// An edit ends the read of its document, so one that still stands saw the newest.
pub spec fn Work.was_seen_by_standing_read(self, source: Number) -> Bool {
  @edits.get(source) is some(seen)
    and @standing_reads.has(seen.document)
    and every later, other in @edits { later <= source or other.document != seen.document }
}

pub spec fn Work.was_seen_by(self, source: Number, reader: Number) -> Bool {
  source < reader
    and @edits.get(source) is some(seen)
    and @edits.get(reader) is some(change)
    and change.reads.has(seen.document)
    and every between, other in @edits {
      if source < between < reader { other.document != seen.document }
    }
}

// The locks of two pieces of work conflict just where the work itself does.
proof fn locks_conflict_as_work_does(part: Work, rest: Work) {
  require part.has_no_spare_lock(), rest.has_no_spare_lock(), part.standing_reads.is_empty()
  claim part.locks.is_compatible(rest.locks) == every _, moved in part.edits {
    not rest.standing_reads.has(moved.document)
      and every _, left in rest.edits { not clash(moved, left) }
  }
}

// Holds just the locks that these edits need.
pub fn Work.of(take edits: Edits) -> Work {
  locks = Locks.of(edits)
  Work { edits, standing_reads: Set(), locks }
}

pub fn Work.into_edits(take self) -> Edits { @edits }

fn Work.drop_spare_locks(edit self) {
  claim @has_no_spare_lock() and is_within(@locks, old @locks)

  spare = read_by_none(@edits, @locks.reads.difference(@standing_reads))
  @locks.reads.remove_all(spare)
  @locks.writes = Set.of(@edits.map((_, change) => change.document))
}

// Returns those of the documents that no edit has read.
fn read_by_none(edits: Edits, take documents: Set<Document>) -> Set<Document> {
  claim every document: Document {
    result.has(document)
      == ((old documents).has(document)
        and every _, change in edits { not change.reads.has(document) })
  }

  // While reads stand, an edit has most of those of the edits before it. So starting from the
  // newest leaves few to look for.
  numbers = in_order(edits)
  for at, number in reverse numbers {
    invariant every document: Document {
      documents.has(document)
        == ((old documents).has(document)
          and every i in at..numbers.size { not edits[numbers[i]].reads.has(document) })
    }

    subtract(edit documents, edits[number].reads)
  }

  documents
}

// This is `remove_all`, except that it only goes through the smaller set.
fn subtract(edit documents: Set<Document>, others: Set<Document>) {
  claim every document: Document {
    documents.has(document) == ((old documents).has(document) and not others.has(document))
  }

  if documents.size < others.size {
    documents.remove_all(others)
  } else {
    for document in others { documents.swap_remove(document) }
  }
}

pub fn Work.note_reads(edit self, documents: [Document]) {
  @locks.reads.extend(documents)
  @standing_reads.extend(documents)
}

// Ends the standing reads, and gives up the locks that only they needed.
pub fn Work.release_reads(edit self) {
  claim identical(@edits, old @edits) and is_within(@locks, old @locks)
  claim @standing_reads.is_empty() and @has_no_spare_lock()

  @standing_reads = Set()
  @drop_spare_locks()
}

pub fn Work.add(edit self, number: Number, author: Operator, document: Document, text: Text?) {
  // The edit records every standing read, and ends only that of its own document.
  claim @edits.get(number)
    == Edit { author, document, text, reads: old @standing_reads, former_owners: [] }
  claim every other: Document {
    @standing_reads.has(other) == ((old @standing_reads).has(other) and other != document)
  }

  @locks.writes.add(document)
  @edits[number] = Edit { author, document, text, reads: @standing_reads, former_owners: [] }
  @standing_reads.swap_remove(document)
}

// This is only for replaying logs from before reads stood, in which each edit ended all the reads.
// That edit has just recorded them, so their locks are still needed.
pub fn Work.end_reads_for_old_write(edit self) { @standing_reads = Set() }

// Notes on each edit that it has changed hands, unless it's given to its own owner.
pub fn Work.pass_on(edit self, giver: Operator, receiver: Operator) {
  claim every number, change in old @edits {
    is_passed_on(change, giver, receiver, @edits.get(number))
  }

  claim every number: Number { @edits.has(number) == (old @edits).has(number) }

  if giver == receiver { return }
  for _, edit change in @edits { change.former_owners.push(giver) }
}

// Returns the newest edit to a document.
pub fn Work.latest(self, document: Str) -> read Edit? {
  claim (result is none) == every _, change in @edits { change.document != document }
  claim every number, change in @edits {
    change.document != document
      or result == change
      or any later, other in @edits { later > number and other.document == document }
  }

  if not @locks.writes.has(document) { return none }
  numbers =
    @edits.filter_map((number, change) => if change.document == document { number } else { none })
  @edits.get(try numbers.max())
}

// Takes out the edits in `part`, and returns them. The standing reads stay.
pub fn Work.remove(edit self, part: Set<Number>) -> Work {
  // Each edit goes to one side, unchanged.
  claim every number: Number {
    if part.has(number) {
      identical(result.edits.get(number), (old @edits).get(number)) and not @edits.has(number)
    } else {
      identical(@edits.get(number), (old @edits).get(number)) and not result.edits.has(number)
    }
  }

  claim is_within(result.locks, old @locks) and is_within(@locks, old @locks)
  claim result.has_no_spare_lock() and @has_no_spare_lock()
  claim result.locks.is_compatible(@locks) == may_split_off(old self, part)
  claim result.standing_reads.is_empty() and identical(@standing_reads, old @standing_reads)

  chosen = Work.of(@edits.filter((number, _) => part.has(number)))
  @edits.retain((number, _) => not part.has(number))
  @drop_spare_locks()
  proof locks_conflict_as_work_does(chosen, self)
  chosen
}

pub fn Work.absorb(edit self, other: Work) {
  claim every number: Number {
    identical(@edits.get(number), other.edits.get(number) else (old @edits).get(number))
  }

  claim every document: Document {
    @standing_reads.has(document)
      == ((old @standing_reads).has(document) or other.standing_reads.has(document))
  }

  claim every document in @locks.reads {
    (old @locks).reads.has(document) or other.locks.reads.has(document)
  }

  claim every document in @locks.writes {
    (old @locks).writes.has(document) or other.locks.writes.has(document)
  }

  @locks.reads.add_all(other.locks.reads)
  @locks.writes.add_all(other.locks.writes)
  @standing_reads.add_all(other.standing_reads)
  for number, change in other.edits { @edits[number] = change }
}
