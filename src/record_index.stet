// The whole record in memory, arranged by document.
import ./edits { Document, Number }
import ./record_entries { Committed, Entry }

pub type RecordIndex {
  pub readonly inherited: Map<Document, Text>,
  // An edit can't commit ahead of an earlier one to its document, so each list's numbers rise.
  edits: Map<Document, List<Committed>>,
}

pub fn RecordIndex.of(take entries: List<Entry>) -> RecordIndex {
  var index = RecordIndex { inherited: Map(), edits: Map() }
  for entry in take entries { index.add(entry) }
  index
}

pub fn RecordIndex.add(edit self, take entry: Entry) {
  match take entry {
    :inherited(document, text) => @inherited[document] = text
    :committed(committed) => {
      edit edits = @edits.get_or_insert(committed.change.document, [])
      edits.push(committed)
    }
  }
}

// Returns a document's committed edits, oldest first.
pub fn RecordIndex.edits_to(self, document: Str) -> [Committed] {
  from self

  if @edits.get(document) is some(edits) { edits } else { [] }
}

// Returns the edit whose result a committed edit saw, in a document that it read.
//
// That's the newest one before it. While a read stands, its lock keeps others from editing the
// document, and the transaction's own edit ends it. The one that was seen can't commit later than
// its reader, or be dropped without it, so the answer never changes.
pub fn RecordIndex.seen_by(self, reader: Number, document: Str) -> Number? {
  edits = @edits_to(document)
  edits[..edits.partition_point(each => each.number < reader)].last()?.number
}

// It's none for a deletion, and for any number that isn't a committed edit to the document.
pub fn RecordIndex.text_at(self, document: Str, number: Number) -> Text? {
  committed = try @edits_to(document).first_where(each => each.number == number)
  committed.change.text
}

// A document's newest edit, `reader`, read `source`, whose newest edit has replaced what it saw.
pub data Stale { document: Document, reader: Number, source: Document, changed_by: Number }

// Returns them in order of document, and then of source.
pub fn RecordIndex.stale(self) -> List<Stale> {
  var found = List<Stale>()
  for document in @edits.keys().sorted() {
    newest = @edits_to(document).last() else continue
    if newest.change.text is none { continue }

    // An edit may have read its own document, but that has none newer.
    for source in newest.change.reads.keys().sorted() {
      if @edits_to(source).last() is some(latest) and latest.number > newest.number {
        found.push(Stale { document, reader: newest.number, source, changed_by: latest.number })
      }
    }
  }

  found
}
