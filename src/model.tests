// Compares the store with a slow model, which has no locks: it searches one list of open edits.
import bytes
import random
import ./dependencies { Extra }
import ./edits { Edit }
import ./record_entries { Committed, Entry }
import ./record_index { RecordIndex, Stale }
import ./state { State }
import ./steps { Action, Step }
import ./store { Store }

// What a read returned, and which edit had left it so.
data Sighting { document: Text, text: Text?, number: Int? }

data OpenEdit {
  number: Int,
  holder: Text,
  document: Text,
  text: Text?,
  saw: List<Sighting>,
  held_by: List<Text> = [],
}

data StandingRead { holder: Text, sighting: Sighting }

data Model {
  documents: Map<Text, Text> = Map(),
  owners: Map<Text, Text> = Map(),
  edits: List<OpenEdit> = [],
  committed: List<(OpenEdit, Step)> = [],
  standing: List<StandingRead> = [],
  edits_made: Int = 0,
  steps: List<Step> = [],                  // All that were accepted.
  timelines: Map<Text, Set<Int>> = Map(),  // These are positions in `steps`.
}

fn OpenEdit.touches(self, document: Str) -> Bool {
  @document == document or @saw.any(sighting => sighting.document == document)
}

fn OpenEdit.depends_on(self, other: OpenEdit) -> Bool {
  other.number < @number and (@touches(other.document) or other.touches(@document))
}

fn Model.text_seen_by(self, name: Str, document: Str) -> Text? {
  own = @edits.last_where(change => change.holder == name and change.document == document)
  if own is some(change) { change.text } else { @documents.get(document) }
}

fn Model.last_committed(self, document: Str) -> OpenEdit? {
  (made, _) = try @committed.last_where(((each, _)) => each.document == document)
  made
}

fn Model.edit_seen_by(self, name: Str, document: Str) -> Int? {
  own = @edits.last_where(change => change.holder == name and change.document == document)
  own?.number else @last_committed(document)?.number
}

fn Model.numbers_of(self, name: Str) -> Set<Int> {
  Set.of(@edits.filter(change => change.holder == name).map(change => change.number))
}

fn Model.commit(edit self, step: Step, part: Set<Int>) -> Bool {
  chosen = @edits.filter(change => part.has(change.number))
  left = @edits.filter(change => not part.has(change.number))
  if not @numbers_of(step.transaction).has_all(part) { return false }
  if chosen.any(change => left.any(other => change.depends_on(other))) { return false }

  for change in chosen {
    // Whatever the rule about dependencies says, nothing may be committed on the strength of a text
    // that isn't the committed one. So the outcome is that of making the edits one at a time.
    for sighting in change.saw { expect @documents.get(sighting.document) == sighting.text }
    @documents.swap_remove(change.document)
    if change.text is some(text) { @documents[change.document] = text }
    @committed.push((change, step))
  }

  @edits = left
  true
}

fn Model.close(edit self, name: Str) {
  @owners.swap_remove(name)
  @edits.retain(change => change.holder != name)
  @standing.retain(standing => standing.holder != name)
}

fn Model.split(edit self, name: Str, part: Set<Int>, into: Str, owner: Str) -> Bool {
  if @owners.has(into) or not @numbers_of(name).has_all(part) { return false }
  left = @edits.filter(change => not part.has(change.number))
  for change in @edits.filter(change => part.has(change.number)) {
    if left.any(other => change.depends_on(other) or other.depends_on(change)) { return false }
    if @standing.any(standing => standing.sighting.document == change.document) { return false }
  }

  for edit change in @edits {
    if part.has(change.number) { change.holder = into }
  }

  @owners[into] = owner
  true
}

fn Model.drop_part(edit self, name: Str, part: Set<Int>) -> Bool {
  if not @numbers_of(name).has_all(part) { return false }
  left = @edits.filter(change => not part.has(change.number))
  seen = left.flat_map(change => change.saw) + @standing.map(standing => standing.sighting)
  if seen.any(sighting => sighting.number is some(number) and part.has(number)) { return false }
  @edits = left
  true
}

// Returns false if the step is refused.
fn Model.apply(edit self, step: Step) -> Bool {
  name = step.transaction
  if step.action is not :begin and @owners.get(name) != step.operator { return false }
  match step.action {
    :begin => {
      if @owners.has(name) { return false }
      @owners[name] = step.operator
    }
    :read(documents) => {
      if @edits.any(change => change.holder != name and documents.has(change.document)) {
        return false
      }

      for document in documents {
        @standing.push(StandingRead {
          holder: name,
          sighting: Sighting {
            document,
            text: @text_seen_by(name, document),
            number: @edit_seen_by(name, document),
          },
        })
      }
    }
    :release_reads => @standing.retain(standing => standing.holder != name)
    :change(document, text) | :old_write(document, text) => {
      if @edits.any(change => change.holder != name and change.touches(document)) { return false }
      if @standing.any(
        standing => standing.holder != name and standing.sighting.document == document
      ) {
        return false
      }

      saw = @standing.filter(standing => standing.holder == name).map(standing => standing.sighting)
      @standing.retain(
        standing => standing.holder != name or standing.sighting.document != document
      )
      if step.action is :old_write(_, _) { @standing.retain(standing => standing.holder != name) }
      @edits_made += 1
      @edits.push(OpenEdit { number: @edits_made, holder: name, document, text, saw })
    }
    :commit => {
      expect @commit(step, @numbers_of(name))
      @close(name)
    }
    :commit_part(part) => return @commit(step, part)
    :hand_over(to, committing) => {
      if not @commit(step, committing) { return false }
      @owners[name] = to
    }
    :split(part, into, owner) => return @split(name, part, into, owner)
    :join(other) => {
      if other == name or @owners.get(other) != step.operator { return false }
      for edit change in @edits {
        if change.holder == other { change.holder = name }
      }

      for edit standing in @standing {
        if standing.holder == other { standing.holder = name }
      }

      @close(other)
    }
    :drop(part) => return @drop_part(name, part)
    :abort => @close(name)
  }

  true
}

// A timeline has the steps that shaped the transaction, or any that its work came from.
fn Model.remember(edit self, step: Step) {
  name = step.transaction
  if step.action is :begin { @timelines[name] = Set() }
  if step.action is not :read(_) | :release_reads | :change(_, _) | :old_write(_, _) {
    @timelines[name].add(@steps.size)
  }

  if step.action is :split(_, into, _) { @timelines[into] = copy @timelines[name] }
  if step.action is :join(other) { @timelines[name] = @timelines[name].union(@timelines[other]) }
  @steps.push(step)
}

// This looks at who holds each edit now, and not at what the step was.
fn Model.note_owners(edit self) {
  for edit change in @edits {
    owner = @owners[change.holder]
    if change.held_by.last() != owner { change.held_by.push(owner) }
  }
}

fn Model.accepts(self, step: Step) -> Bool {
  var trial = copy self
  trial.apply(step)
}

fn with_part(step: Step, part: Set<Int>) -> Step {
  action: Action = match step.action {
    :commit_part(_) => :commit_part(part)
    :hand_over(to, _) => :hand_over(to, part)
    :split(_, into, owner) => :split(part, into, owner)
    :drop(_) => :drop(part)
    else => panic("only a step with a part can need extras")
  }

  Step { ..step, action }
}

// The refused step is accepted with the extras, but not if one is left out, and each reason is
// true.
fn Model.check_suggestion(self, step: Step, extras: [Extra]) {
  :commit_part(part) | :hand_over(_, part) | :split(part, _, _) | :drop(part) =
    step.action else panic("only a step with a part can need extras")
  whole = part.union(Set.of(extras.map(extra => extra.number)))
  expect not extras.is_empty() and whole.size == part.size + extras.size
  expect @accepts(with_part(step, whole))
  for extra in extras {
    expect not @accepts(with_part(step, whole.filter(number => number != extra.number)))

    link = extra.link
    expect link.earlier < link.later and [link.earlier, link.later].has(extra.number)
    expect whole.has(link.earlier) and whole.has(link.later)
    (earlier, later) = (@numbered(link.earlier), @numbered(link.later))
    expect match link.cause {
      :read_its_text => earlier.document == link.document and later.saw.has(Sighting {
        document: link.document,
        text: earlier.text,
        number: earlier.number,
      })
      :overwrote_it => earlier.document == link.document and later.document == link.document
      :replaced_what_it_read =>
        earlier.documents_read().has(link.document) and later.document == link.document
    }
  }
}

fn Model.numbered(self, number: Int) -> OpenEdit {
  @edits.first_where(change => change.number == number) else panic("that edit isn't open")
}

fn OpenEdit.documents_read(self) -> Set<Text> { Set.of(@saw.map(sighting => sighting.document)) }

fn Model.entries(self) -> List<Entry> {
  @committed.map(((made, step)) => Entry.committed(Committed {
    number: made.number,
    change: Edit {
      author: made.held_by[0],
      document: made.document,
      text: made.text,
      reads: made.documents_read(),
      former_owners: made.held_by[..made.held_by.size - 1].map(owner => some(copy owner)),
    },
    committer: made.held_by[made.held_by.size - 1],
    transaction: made.holder,
    at: step.at,
  }))
}

// The record works out what was seen from the edits' numbers, where the model noted it at each
// read.
fn Model.check_record(self, index: RecordIndex) {
  for (made, _) in @committed {
    expect index.text_at(made.document, made.number) == made.text
    for sighting in made.saw {
      expect index.seen_by(made.number, sighting.document) == sighting.number
    }
  }

  var stale = List<Stale>()
  for document in papers.sorted() {
    edits = index.edits_to(document)
    expect edits.map(each => each.number)
      == @committed
        .filter_map(((made, _)) => if made.document == document { made.number } else { none })
        .sorted()
    expect edits.last()?.change.text == @documents.get(document)

    if not @documents.has(document) { continue }
    newest = @last_committed(document) else panic("a document comes from an edit")
    for source in papers.sorted() {
      latest = @last_committed(source) else continue
      if source != document
          and newest.saw.any(seen => seen.document == source and seen.number != latest.number) {
        stale.push(Stale { document, reader: newest.number, source, changed_by: latest.number })
      }
    }
  }

  expect index.stale() == stale
}

fn Model.check_owners(self, name: Str, store: Store) {
  for number, change in store.open[name].work.edits {
    former = change.former_owners.map(owner => copy (owner else panic("each owner is known")))
    expect former + [store.open[name].owner] == @numbered(number).held_by
  }
}

// Each edit has just the reads that stood when it was made, and the right ones still stand.
fn Model.check_reads(self, name: Str, store: Store) {
  work = store.open[name].work
  for number, change in work.edits { expect change.reads == @numbered(number).documents_read() }
  own = @standing.filter(standing => standing.holder == name)
  expect work.standing_reads == Set.of(own.map(standing => standing.sighting.document))
}

// A transaction has just the locks that its work needs, so the sheet shows no others.
fn Model.check_locks(self, name: Str, store: Store) {
  own = @edits.filter(change => change.holder == name)
  seen = own.flat_map(change => change.saw)
    + @standing.filter(standing => standing.holder == name).map(standing => standing.sighting)
  locks = store.open[name].work.locks
  expect locks.writes == Set.of(own.map(change => change.document))
  expect locks.reads == Set.of(seen.map(sighting => sighting.document))
}

const operators: List<Text> = ["ann", "bob"]
const names: List<Text> = ["pump", "fan", "seal"]
const papers: List<Text> = ["permit", "isolation", "order", "log", "rules", "tags"]

fn one_of(edit rng: random.Rng, choices: [Text]) -> Text { choices[rng.below(choices.size)] }

// Most steps come from the owner and name the transaction's own edits, so that work builds up.
// Their times are in no order, since the clock may be set back.
fn random_step(edit rng: random.Rng, model: Model) -> Step {
  transaction = one_of(edit rng, names)
  anyone = one_of(edit rng, operators)
  operator = if rng.below(10) > 0 { model.owners.get(transaction) else anyone } else { anyone }
  var part = model.numbers_of(transaction).filter(_ => rng.below(2) == 0)
  if rng.below(10) == 0 { part.add(rng.below(model.edits_made + 2)) }

  action: Action = match rng.below(28) {
    0..=1 => :begin
    2..=6 => :read(List.filled_by(1 + rng.below(2), _ => one_of(edit rng, papers)))
    7 => :release_reads
    8..=13 => :change(one_of(edit rng, papers), "text {model.edits_made}")
    14 => :change(one_of(edit rng, papers), none)
    15..=16 => :commit_part(part)
    17..=18 => :hand_over(one_of(edit rng, operators), part)
    19..=20 => :split(part, one_of(edit rng, names), one_of(edit rng, operators))
    21 => :join(one_of(edit rng, names))
    22 => :commit
    23..=24 => :old_write(one_of(edit rng, papers), "text {model.edits_made}")
    25..=26 => :drop(part)
    else => :abort
  }

  Step { operator, transaction, action, at: Moment.epoch() + 1m * rng.below(1000) }
}

test "the store agrees with the model" (seed: u64) {
  var rng = random.new(seed), state = State(), model = Model {}
  for _ in 0..150 {
    step = random_step(edit rng, model)
    was_accepted = {
      state.apply(step)
      true
    } catch refusal {
      if refusal is :needs_extras(extras) { model.check_suggestion(step, extras) }
      false
    }

    expect was_accepted == model.apply(step)
    if was_accepted { model.remember(step) }
    model.note_owners()
    if rng.below(20) == 0 {
      state.prune_timelines()
      state = bytes.try_decode<State>(bytes.encode(state)) else panic("a checkpoint can't be read")
    }

    expect state.record.unfiled == model.entries()
    if was_accepted { model.check_record(RecordIndex.of(state.record.unfiled)) }

    store = state.store
    expect store.documents == model.documents and store.open.size == model.owners.size
    for name, transaction in store.open {
      expect transaction.owner == model.owners[name]
      expect Set.of(transaction.work.edits.keys()) == model.numbers_of(name)
      model.check_owners(name, store)
      model.check_reads(name, store)
      model.check_locks(name, store)
      expect state.timelines.events_of(name).map(event => event.step)
        == model.timelines[name].keys().sorted().map(at => model.steps[at])
      for paper in papers {
        expect store.text_seen_by(name, paper) == model.text_seen_by(name, paper)
      }
    }
  }
}
