// Puts each committed edit on record. The record is the entries that are filed in the archive, and
// then those that aren't yet. It's in the order of the commits, and of the edits within each.
import bytes { Bytes }
import ./archive { Extent }
import ./edits { Document, Edits, in_order }
import ./entries { Committed, Entry }
import ./steps { Step }

pub type Ledger { pub readonly filed: Extent, pub readonly unfiled: List<Entry> }

pub Ledger is Bytes

// Starts the record of a store that already has these documents.
pub fn Ledger.new(documents: Map<Document, Text>) -> Ledger {
  Ledger {
    filed: Extent {},
    unfiled: documents.map((document, text) => Entry.inherited(document, text)),
  }
}

// Notes the edits that a step has committed.
pub fn Ledger.record(edit self, step: Step, take committed: Edits) {
  for number in in_order(committed) {
    change = committed.swap_remove(number) else panic("each number comes once")
    @unfiled.push(:committed(Committed {
      number,
      change,
      committer: step.operator,
      transaction: step.transaction,
      at: step.at,
    }))
  }
}

// Moves the unfiled entries to the archive.
pub fn Ledger.file(edit self, folder: Path) {
  @filed = archive.add(folder, @filed, @unfiled)
  @unfiled.clear()
}

pub fn Ledger.read_entries(self, folder: Path) -> List<Entry> {
  archive.read(folder, @filed) + @unfiled
}
