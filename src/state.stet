// All that outlives a restart: the store, the timelines of its open transactions, and its record.
import bytes { Bytes }
import ./edits { Document }
import ./record { PermanentRecord, has_rising_numbers, is_entry_for }
import ./record_file
import ./steps { Step, commits }
import ./store { Store }
import ./timelines { ChosenEdit, Timelines }

pub type State {
  pub readonly store: Store,
  pub readonly timelines: Timelines,
  pub readonly record: PermanentRecord,
}

pub State is Bytes {
  is_saved = true
  version = 2
  timelines as "history", record as "ledger"

  fn upgrade(take old: StateV1) -> State {
    record = PermanentRecord(old.store.documents)
    State { store: old.store, timelines: old.history, record }
  }
}

// A checkpoint from before there was a record.
data StateV1 { store: Store, history: Timelines }

pub StateV1 is Bytes

pub fn State.new() -> State {
  State { store: Store(), timelines: Timelines(), record: PermanentRecord(Map()) }
}

// Counts every step since the store was made. The file step_count is checked against it, to tell if
// the log has lost its end. It's kept with the timelines because checkpoints have it there.
pub fn State.steps_made(self) -> Int { @timelines.steps_made }

pub fn State.apply(edit self, step: Step) {
  claim if fails { identical(self, old self) }

  // The store makes this very step, once, and a refusal isn't hidden.
  claim succeeds == Store.apply(_, step) returned _
  claim Store.apply.calls.size == 1

  // What's on record stays, and the step adds to its end.
  spec kept = (old @record).unfiled.size
  claim @record.filed == (old @record).filed and kept <= @record.unfiled.size
  claim identical(@record.unfiled[..kept], (old @record).unfiled[..])

  // Each edit that it commits has an entry, and no other edit does.
  claim if succeeds and (old @store).open.get(step.transaction) is some(before) {
    every number, change in before.work.edits {
      not commits(step.action, number)
        or any entry in @record.unfiled[kept..] { is_entry_for(entry, step, number, change) }
    }
  }

  claim every entry in @record.unfiled[kept..] {
    entry is :committed(noted)
      and commits(step.action, noted.number)
      and (old @store).open[step.transaction].work.edits.has(noted.number)
  }

  // They're oldest first, and none is there twice.
  claim has_rising_numbers(@record.unfiled[kept..])

  // A document changes only with a new entry, and then has the text of the newest.
  claim every document: Document {
    @store.documents.get(document) == (old @store).documents.get(document)
      or any entry in @record.unfiled[kept..] {
        entry is :committed(noted) and noted.change.document == document
      }
  }

  claim every entry in @record.unfiled[kept..] {
    entry is :committed(noted)
      and (@store.documents.get(noted.change.document) == noted.change.text
        or any other in @record.unfiled[kept..] {
          other is :committed(later)
            and later.number > noted.number
            and later.change.document == noted.change.document
        })
  }

  chosen = chosen_edits(@store, step)
  committed = @store.apply(step)
  @timelines.note(step, chosen)
  @record.add(step, committed)
}

pub fn State.prune_timelines(edit self) { @timelines.prune() }

pub fn State.file_entries(edit self, folder: Path, edit writer: record_file.Writer) {
  @record.file(folder, edit writer)
}

// Returns those of the edits that the step picks out which are in its transaction.
fn chosen_edits(store: Store, step: Step) -> List<ChosenEdit> {
  :commit_part(part) | :hand_over(_, part) | :split(part, _, _) | :drop(part) =
    step.action else return []
  transaction = store.open.get(step.transaction) else return []
  part.keys().sorted().filter_map(number => {
    transaction.work.edits.get(number)
      .map(change => ChosenEdit { number, document: change.document })
  })
}
