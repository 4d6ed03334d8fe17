// The permanent record has an entry for each committed edit, in the order of the commits, and of
// the edits within each. The older entries are filed, and the newer are still part of the state.
//
// - record_entries says what an entry holds.
// - record_file keeps those that are filed.
// - record_index arranges them all by document, for looking things up.
// - record_cache keeps that index from one command of a script to the next.
// - record_reports words the replies of `history` and `stale`.
import bytes { Bytes }
import ./edits { Document, Edit, Edits, Number, in_order }
import ./record_entries { Committed, Entry }
import ./record_file { Extent }
import ./steps { Step }

pub type PermanentRecord { pub readonly filed: Extent, pub readonly unfiled: List<Entry> }

pub PermanentRecord is Bytes

// Starts the record of a store that already has these documents.
pub fn PermanentRecord.new(documents: Map<Document, Text>) -> PermanentRecord {
  PermanentRecord {
    filed: Extent {},
    unfiled: documents.map((document, text) => Entry.inherited(document, text)),
  }
}

pub spec fn is_entry_for(entry: Entry, step: Step, number: Number, change: Edit?) -> Bool {
  entry is :committed(noted)
    and noted.number == number
    and identical(change, noted.change)
    and noted.committer == step.operator
    and noted.transaction == step.transaction
    and noted.at == step.at
}

pub spec fn has_rising_numbers(entries: [Entry]) -> Bool {
  every j in 0..entries.size {
    every i in 0..j {
      entries[i] is :committed(earlier)
        and entries[j] is :committed(later)
        and earlier.number < later.number
    }
  }
}

// Adds an entry for each edit that a step has committed.
pub fn PermanentRecord.add(edit self, step: Step, take committed: Edits) {
  spec kept = (old @unfiled).size
  claim @filed == old @filed
    and kept <= @unfiled.size
    and identical(@unfiled[..kept], (old @unfiled)[..])

  claim every number, change in old committed {
    any entry in @unfiled[kept..] { is_entry_for(entry, step, number, change) }
  }

  claim every entry in @unfiled[kept..] {
    entry is :committed(noted) and (old committed).has(noted.number)
  }

  claim has_rising_numbers(@unfiled[kept..])

  numbers = in_order(committed)
  for at, number in numbers {
    invariant @unfiled.size == kept + at and identical(@unfiled[..kept], (old @unfiled)[..])
    invariant every i in 0..at {
      is_entry_for(@unfiled[kept + i], step, numbers[i], (old committed).get(numbers[i]))
    }

    invariant every left, change in committed { identical((old committed).get(left), change) }

    change = committed.swap_remove(number) else panic("each number comes once")
    @unfiled.push(:committed(Committed {
      number,
      change,
      committer: step.operator,
      transaction: step.transaction,
      at: step.at,
    }))
  }
}

// Moves the unfiled entries to the record's file.
pub fn PermanentRecord.file(edit self, folder: Path, edit writer: record_file.Writer) {
  // They leave the state only once they're on disk.
  claim if fails { identical(self, old self) }
  claim if succeeds {
    record_file.Writer.add(_, _, old @filed, old @unfiled) returned _
  }

  @filed = writer.add(folder, @filed, @unfiled)
  @unfiled.clear()
}

pub fn PermanentRecord.read_entries(self, folder: Path) -> List<Entry> {
  record_file.read(folder, @filed) + @unfiled
}
