// Puts each committed edit on record. The record is the entries that are filed in the archive, and
// then those that aren't yet. It's in the order of the commits, and of the edits within each.
import bytes { Bytes }
import ./archive { Extent }
import ./edits { Document, Edit, Edits, Number, in_order }
import ./entries { Committed, Entry }
import ./steps { Step }

pub type Ledger { pub readonly filed: Extent, pub readonly unfiled: List<Entry> }

pub Ledger is Bytes

// Starts the record of a store that already has these documents.
pub fn Ledger.new(documents: Map<Document, Text>) -> Ledger {
  Ledger {
    filed: Extent {},
    unfiled: documents.map((document, text) => Entry.inherited(document, text)),
  }
}

pub spec fn is_entry_for(entry: Entry, step: Step, number: Number, change: Edit?) -> Bool {
  entry is :committed(noted)
    and noted.number == number
    and identical(change, noted.change)
    and noted.committer == step.operator
    and noted.transaction == step.transaction
    and noted.at == step.at
}

pub spec fn has_rising_numbers(entries: [Entry]) -> Bool {
  every j in 0..entries.size {
    every i in 0..j {
      entries[i] is :committed(earlier)
        and entries[j] is :committed(later)
        and earlier.number < later.number
    }
  }
}

// Notes the edits that a step has committed.
pub fn Ledger.record(edit self, step: Step, take committed: Edits) {
  spec kept = (old @unfiled).size
  claim @filed == old @filed
    and kept <= @unfiled.size
    and identical(@unfiled[..kept], (old @unfiled)[..])

  claim every number, change in old committed {
    any entry in @unfiled[kept..] { is_entry_for(entry, step, number, change) }
  }

  claim every entry in @unfiled[kept..] {
    entry is :committed(noted) and (old committed).has(noted.number)
  }

  claim has_rising_numbers(@unfiled[kept..])

  numbers = in_order(committed)
  for at, number in numbers {
    invariant @unfiled.size == kept + at and identical(@unfiled[..kept], (old @unfiled)[..])
    invariant every i in 0..at {
      is_entry_for(@unfiled[kept + i], step, numbers[i], (old committed).get(numbers[i]))
    }

    invariant every left, change in committed { identical((old committed).get(left), change) }

    change = committed.swap_remove(number) else panic("each number comes once")
    @unfiled.push(:committed(Committed {
      number,
      change,
      committer: step.operator,
      transaction: step.transaction,
      at: step.at,
    }))
  }
}

// Moves the unfiled entries to the archive.
pub fn Ledger.file(edit self, edit writer: archive.Writer) {
  // They leave the state only once they're on disk.
  claim if fails { identical(self, old self) }
  claim if succeeds { archive.Writer.add(_, old @filed, old @unfiled) returned _ }

  @filed = writer.add(@filed, @unfiled)
  @unfiled.clear()
}

pub fn Ledger.read_entries(self, folder: Path) -> List<Entry> {
  archive.read(folder, @filed) + @unfiled
}
