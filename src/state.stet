// All that outlives a restart: the store, and the history of its open transactions.
import bytes { Bytes }
import ./history { ChosenEdit, History }
import ./steps { Step }
import ./store { Store }

pub type State { pub readonly store: Store, pub readonly history: History }

pub State is Bytes

pub fn State.new() -> State { State { store: Store(), history: History() } }

pub fn State.apply(edit self, step: Step) {
  claim if fails { identical(self, old self) }

  // The store makes this very step, once, and a refusal isn't hidden.
  claim succeeds == Store.apply(_, step) returned _
  claim Store.apply.calls.size == 1

  chosen = chosen_edits(@store, step)
  @store.apply(step)
  @history.record(step, chosen)
}

// Returns those of the edits that the step picks out which are in its transaction.
fn chosen_edits(store: Store, step: Step) -> List<ChosenEdit> {
  :commit_part(part) | :hand_over(_, part) | :split(part, _, _) = step.action else return []
  transaction = store.open.get(step.transaction) else return []
  part.keys().sorted().filter_map(number => {
    transaction.work.edits.get(number)
      .map(change => ChosenEdit { number, document: change.document })
  })
}
