// Keeps the record's index for the rest of a run, once a command has asked for it. So a run only
// reads the record's file once, however often its script looks.
import ./record { PermanentRecord }
import ./record_entries { Entry }
import ./record_index { RecordIndex }

pub type RecordCache { index: RecordIndex? }

pub fn RecordCache.new() -> RecordCache { RecordCache { index: none } }

pub fn RecordCache.consult<R: Owned>(
  edit self,
  record: PermanentRecord,
  folder: Path,
  look: fn(RecordIndex) -> R,
) -> R {
  if @index is none { @index = RecordIndex.of(record.read_entries(folder)) }
  look(@index else panic("it has just been loaded"))
}

// This has to be given every entry that's added to the record.
pub fn RecordCache.catch_up(edit self, added: [Entry]) {
  if edit @index is some(index) {
    for entry in added { index.add(entry) }
  }
}
