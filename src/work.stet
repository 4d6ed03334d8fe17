// The unfinished edits of one transaction, kept together with their locks.
import bytes { Bytes }
import ./edits { Document, Edit, Edits, Number, Operator }
import ./locks { Locks, covers, is_within }

pub type Work {
  pub readonly edits: Edits,
  // What was read since the last edit. The next one takes these.
  pub readonly unused_reads: Set<Document>,
  pub readonly locks: Locks,
}
  // No unfinished edit is ever unlocked, and nor is what was read for the next one.
  claim every _, change in @edits { covers(@locks, change) }
  claim every document in @unused_reads { @locks.reads.has(document) }

pub Work is Bytes

pub fn Work.new() -> Work { Work { edits: Map(), unused_reads: Set(), locks: Locks {} } }

pub spec fn Work.relies_on(self, document: Document) -> Bool {
  @unused_reads.has(document)
    or any _, change in @edits { change.document == document or change.reads.has(document) }
}

// Holds just the locks that these edits and reads need.
fn Work.of(take edits: Edits, take unused_reads: Set<Document>) -> Work {
  var locks = Locks.of(edits)
  locks.reads.add_all(unused_reads)
  Work { edits, unused_reads, locks }
}

pub fn Work.note_reads(edit self, documents: [Document]) {
  @locks.reads.extend(documents)
  @unused_reads.extend(documents)
}

// Forgets the reads that no edit has used, and gives up the locks that only they needed.
pub fn Work.release_reads(edit self) {
  claim identical(@edits, old @edits) and is_within(@locks, old @locks)
  claim @unused_reads.is_empty()

  self = Work.of(@edits, Set())
}

pub fn Work.add(edit self, number: Number, author: Operator, document: Document, text: Text?) {
  // The edit records all that was read for it.
  claim @edits.get(number) == Edit { author, document, text, reads: old @unused_reads }
  claim @unused_reads.is_empty()

  change = Edit { author, document, text, reads: replace(edit @unused_reads, Set()) }
  @locks.writes.add(document)
  @edits[number] = change
}

// Returns the newest edit to a document.
pub fn Work.latest(self, document: Str) -> read Edit? {
  claim (result is none) == every _, change in @edits { change.document != document }
  claim every number, change in @edits {
    change.document != document
      or result == change
      or any later, other in @edits { later > number and other.document == document }
  }

  if not @locks.writes.has(document) { return none }
  numbers =
    @edits.filter_map((number, change) => if change.document == document { number } else { none })
  @edits.get(try numbers.max())
}

// Returns the edits in `part`, and then the rest, which keeps the unused reads.
pub fn Work.divided(self, part: Set<Number>) -> (Work, Work) {
  // Each edit goes to one side, unchanged.
  claim every number: Number {
    if part.has(number) {
      identical(result.0.edits.get(number), @edits.get(number)) and not result.1.edits.has(number)
    } else {
      identical(result.1.edits.get(number), @edits.get(number)) and not result.0.edits.has(number)
    }
  }

  claim is_within(result.0.locks, @locks) and is_within(result.1.locks, @locks)
  claim result.0.unused_reads.is_empty() and identical(result.1.unused_reads, @unused_reads)

  (
    Work.of(@edits.filter((number, _) => part.has(number)), Set()),
    Work.of(@edits.filter((number, _) => not part.has(number)), @unused_reads),
  )
}

pub fn Work.absorb(edit self, other: Work) {
  claim every number: Number {
    identical(@edits.get(number), other.edits.get(number) else (old @edits).get(number))
  }

  claim every document: Document {
    @unused_reads.has(document)
      == ((old @unused_reads).has(document) or other.unused_reads.has(document))
  }

  claim every document in @locks.reads {
    (old @locks).reads.has(document) or other.locks.reads.has(document)
  }

  claim every document in @locks.writes {
    (old @locks).writes.has(document) or other.locks.writes.has(document)
  }

  @locks.reads.add_all(other.locks.reads)
  @locks.writes.add_all(other.locks.writes)
  @unused_reads.add_all(other.unused_reads)
  for number, change in other.edits { @edits[number] = change }
}
