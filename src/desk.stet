// Carries out one command on an open store, and words the reply.
import ./commands { Choice, Command }
import ./dependencies
import ./edits { Document, Edits, Number, Operator }
import ./parts
import ./record_reports
import ./sheet
import ./steps { Action, Refusal, Step }
import ./storage { Storage }
import ./store { Store }
import ./wording
import ./work { Work }

pub type Problem =
  | no_operator
  | no_document(document: Document)
  | no_history(document: Document)
  | no_text(document: Document, number: Number)
  | not_edited(transaction: Text, document: Document)

pub fn Problem.message(self) -> Text {
  match self {
    :no_operator => "this command needs an operator, as in --as ann"
    :no_document(document) => "no document called {document} has been committed"
    :no_history(document) => "{document} has no edit on record"
    :no_text(document, number) => "{document} has no committed text @{number}"
    :not_edited(name, document) => "{name} has no edit to {document}"
  }
}

// Returns the lines of the reply. Any change is on disk by then.
pub fn execute(edit storage: Storage, operator: Operator?, command: Command) -> List<Text> {
  // A command is at most one step, so a kill can't leave it half done. One that's made in an
  // operator's name only gets its reply once that step is saved.
  claim Storage.apply.calls.size <= 1
  claim if succeeds and command.needs_operator() { Storage.apply returned _ }

  // The store trusts the name on a step, so that has to be the name of whoever gave the command.
  claim before Storage.apply(_, step) { operator == step.operator }

  // No command but `release` makes a step that ends all of an open transaction's standing reads.
  claim before Storage.apply(_, step) {
    step.action is not :old_write(_, _)
      and (step.action is :release_reads) == (command is :release(_))
  }

  // Looking changes nothing.
  claim if command is :init
      | :check(_, _, _)
      | :get(_, _)
      | :list
      | :history(_, _)
      | :stale
      | :sheet {
    Storage.apply never called
  }

  match command {
    :init => ["the store is ready"]
    :begin(name) => {
      act(edit storage, operator, name, :begin)
      ["{name}: begun"]
    }
    :read(name, documents) => {
      act(edit storage, operator, name, :read(documents.map(document => "{document}")))
      documents.map(document => match storage.state.store.text_seen_by(name, document) {
        some(text) => "{name}: {document} is {wording.quoted(text)}"
        none => "{name}: {document} doesn't exist"
      })
    }
    :release(name) => {
      act(edit storage, operator, name, :release_reads)
      ["{name}: released its standing reads"]
    }
    :set(name, document, text) => [write(edit storage, operator, name, document, text)]
    :delete(name, document) => [write(edit storage, operator, name, document, none)]
    :commit(name) => ["{name}: committed {close(edit storage, operator, name, :commit)} and closed"]
    :check(name, choices, options) => {
      purpose: dependencies.Purpose = if options.split { :split } else { :commit }
      part = choose(storage.state.store, name, choices, purpose, with_extras: false)
      parts.check(name, work_of(storage.state.store, name), part, purpose)
      verdict = if options.split { "can be split off" } else { "can commit early" }
      ["{name}: {wording.numbers(part.keys())} {verdict}"]
    }
    :commit_part(name, choices, options) => {
      part = choose(storage.state.store, name, choices, :commit, options.with_extras)
      act(edit storage, operator, name, :commit_part(part))
      ["{name}: committed {wording.numbers(part.keys())}", holding(storage.state.store, name)]
    }
    :hand_over(name, options) => {
      part = choose(storage.state.store, name, options.commit, :commit, options.with_extras)
      act(edit storage, operator, name, :hand_over(options.to, part))
      ["{name}: committed {wording.numbers(part.keys())}", holding(storage.state.store, name)]
    }
    :split(name, choices, options) => {
      owner = options.to else operator else fail Problem.no_operator
      part = choose(storage.state.store, name, choices, :split, options.with_extras)
      act(edit storage, operator, name, :split(part, options.into, owner))
      [holding(storage.state.store, options.into), holding(storage.state.store, name)]
    }
    :join(name, other) => {
      act(edit storage, operator, name, :join(other))
      [holding(storage.state.store, name)]
    }
    :drop(name, choices) => {
      part = choose(storage.state.store, name, choices, :drop, with_extras: false)
      act(edit storage, operator, name, :drop(part))
      ["{name}: dropped {wording.numbers(part.keys())}", holding(storage.state.store, name)]
    }
    :abort(name) => ["{name}: dropped {close(edit storage, operator, name, :abort)} and closed"]
    :get(document, options) if options.at is some(at) => [
      storage.consult(index => index.text_at(document, at.number))
        else fail Problem.no_text(document, at.number),
    ]
    :get(document, _) => [
      storage.state.store.documents.get(document) else fail Problem.no_document(document),
    ]
    :list => storage.state.store.documents
      .map((document, text) => "{document} {wording.quoted(text)}")
      .sorted()
    :history(document, options) => {
      lines = storage.consult(index => record_reports.history(index, document, options.times))
      if lines.is_empty() { fail Problem.no_history(document) }
      lines
    }
    :stale => storage.consult(record_reports.stale)
    :sheet => sheet.lines(storage.state)
    :run => panic("main runs a script a line at a time")
  }
}

fn act(edit storage: Storage, acting: Operator?, transaction: Str, take action: Action) {
  operator = acting else fail Problem.no_operator
  storage.apply(Step { operator, transaction, action, at: Clock.now() })
}

fn work_of(store: Store, name: Str) -> read Work {
  transaction = store.open.get(name) else fail Refusal.not_open(name)
  transaction.work
}

fn write(
  edit storage: Storage,
  operator: Operator?,
  name: Str,
  document: Str,
  text: Text?,
) -> Text {
  act(edit storage, operator, name, :change(document, text))
  store = storage.state.store
  "{name}: @{store.last_number} {wording.change(work_of(store, name).edits[store.last_number])}"
}

// Ends a transaction, and lists the edits that it had.
fn close(edit storage: Storage, operator: Operator?, name: Str, take action: Action) -> Text {
  numbers = work_of(storage.state.store, name).edits.keys()
  act(edit storage, operator, name, action)
  wording.numbers(numbers)
}

// Whether the operator asked for this edit, by its number or by its document.
spec fn is_chosen(choices: [Choice], edits: Edits, number: Number) -> Bool {
  any choice in choices {
    match choice {
      :number(chosen) => chosen == number
      :document(document) => edits.get(number) is some(change) and change.document == document
    }
  }
}

fn choose(
  store: Store,
  name: Str,
  choices: [Choice],
  purpose: dependencies.Purpose,
  with_extras: Bool,
) -> Set<Number> {
  // The part has every edit that was asked for, and no other unless extras were asked for too.
  claim if succeeds {
    every number: Number {
      if is_chosen(choices, store.open[name].work.edits, number) {
        result.has(number)
      } else {
        with_extras or not result.has(number)
      }
    }
  }

  edits = work_of(store, name).edits
  by_document = edits.keys().group_by(number => edits[number].document)
  prove every number, change in edits {
    by_document.get(change.document) is some(group) and group.has(number)
  }

  prove every document, group in by_document {
    every number in group {
      edits.get(number) is some(change) and change.document == document
    }
  }

  var part = Set<Number>()
  for at, choice in choices {
    invariant every number: Number { part.has(number) == is_chosen(choices[..at], edits, number) }

    match choice {
      :number(number) => part.add(number)
      :document(document) =>
        part.extend(by_document.get(document) else fail Problem.not_edited(name, document))
    }
  }

  if with_extras {
    part.extend(dependencies.extras(edits, part, purpose).map(extra => extra.number))
  }

  part
}

fn holding(store: Store, name: Str) -> Text {
  transaction = store.open[name]
  "{name}: {transaction.owner} holds {wording.numbers(transaction.work.edits.keys())}"
}
