// All that outlives a restart: the store, the history of its open transactions, and its record.
import bytes { Bytes }
import ./history { ChosenEdit, History }
import ./ledger { Ledger }
import ./steps { Step }
import ./store { Store }

pub type State {
  pub readonly store: Store,
  pub readonly history: History,
  pub readonly ledger: Ledger,
}

pub State is Bytes {
  is_saved = true
  version = 2

  fn upgrade(take old: StateV1) -> State {
    ledger = Ledger(old.store.documents)
    State { store: old.store, history: old.history, ledger }
  }
}

// A checkpoint from before there was a record.
data StateV1 { store: Store, history: History }

pub StateV1 is Bytes

pub fn State.new() -> State {
  State { store: Store(), history: History(), ledger: Ledger(Map()) }
}

pub fn State.apply(edit self, step: Step) {
  claim if fails { identical(self, old self) }

  // The store makes this very step, once, and a refusal isn't hidden.
  claim succeeds == Store.apply(_, step) returned _
  claim Store.apply.calls.size == 1

  chosen = chosen_edits(@store, step)
  committed = @store.apply(step)
  @history.record(step, chosen)
  @ledger.record(step, committed)
}

pub fn State.file_entries(edit self, folder: Path) { @ledger.file(folder) }

// Returns those of the edits that the step picks out which are in its transaction.
fn chosen_edits(store: Store, step: Step) -> List<ChosenEdit> {
  :commit_part(part) | :hand_over(_, part) | :split(part, _, _) = step.action else return []
  transaction = store.open.get(step.transaction) else return []
  part.keys().sorted().filter_map(number => {
    transaction.work.edits.get(number)
      .map(change => ChosenEdit { number, document: change.document })
  })
}
