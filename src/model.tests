// Compares the store with a slow model, which has no locks: it searches one list of open edits.
import bytes
import random
import ./steps { Action, Step }
import ./store { Store }

// What a read returned.
data Sighting { document: Text, text: Text? }
data OpenEdit { number: Int, holder: Text, document: Text, text: Text?, saw: List<Sighting> }
data UnusedRead { holder: Text, sighting: Sighting }

data Model {
  documents: Map<Text, Text> = Map(),
  owners: Map<Text, Text> = Map(),
  edits: List<OpenEdit> = [],
  unused: List<UnusedRead> = [],
  edits_made: Int = 0,
}

fn OpenEdit.touches(self, document: Str) -> Bool {
  @document == document or @saw.any(sighting => sighting.document == document)
}

fn OpenEdit.depends_on(self, other: OpenEdit) -> Bool {
  other.number < @number and (@touches(other.document) or other.touches(@document))
}

fn Model.text_seen_by(self, name: Str, document: Str) -> Text? {
  own = @edits.last_where(change => change.holder == name and change.document == document)
  if own is some(change) { change.text } else { @documents.get(document) }
}

fn Model.numbers_of(self, name: Str) -> Set<Int> {
  Set.of(@edits.filter(change => change.holder == name).map(change => change.number))
}

fn Model.commit(edit self, name: Str, part: Set<Int>) -> Bool {
  chosen = @edits.filter(change => part.has(change.number))
  left = @edits.filter(change => not part.has(change.number))
  if not @numbers_of(name).has_all(part) { return false }
  if chosen.any(change => left.any(other => change.depends_on(other))) { return false }

  for change in chosen {
    // Whatever the rule about dependencies says, nothing may be committed on the strength of a text
    // that isn't the committed one. So the outcome is that of making the edits one at a time.
    for sighting in change.saw { expect @documents.get(sighting.document) == sighting.text }
    @documents.swap_remove(change.document)
    if change.text is some(text) { @documents[change.document] = text }
  }

  @edits = left
  true
}

fn Model.close(edit self, name: Str) {
  @owners.swap_remove(name)
  @edits.retain(change => change.holder != name)
  @unused.retain(unused => unused.holder != name)
}

fn Model.split(edit self, name: Str, part: Set<Int>, into: Str, owner: Str) -> Bool {
  if @owners.has(into) or not @numbers_of(name).has_all(part) { return false }
  left = @edits.filter(change => not part.has(change.number))
  for change in @edits.filter(change => part.has(change.number)) {
    if left.any(other => change.depends_on(other) or other.depends_on(change)) { return false }
    if @unused.any(unused => unused.sighting.document == change.document) { return false }
  }

  for edit change in @edits {
    if part.has(change.number) { change.holder = into }
  }

  @owners[into] = owner
  true
}

// Returns false if the step is refused.
fn Model.apply(edit self, step: Step) -> Bool {
  name = step.transaction
  if step.action is not :begin and @owners.get(name) != step.operator { return false }
  match step.action {
    :begin => {
      if @owners.has(name) { return false }
      @owners[name] = step.operator
    }
    :read(documents) => {
      if @edits.any(change => change.holder != name and documents.has(change.document)) {
        return false
      }

      for document in documents {
        @unused.push(UnusedRead {
          holder: name,
          sighting: Sighting { document, text: @text_seen_by(name, document) },
        })
      }
    }
    :release_reads => @unused.retain(unused => unused.holder != name)
    :write(document, text) => {
      if @edits.any(change => change.holder != name and change.touches(document)) { return false }
      if @unused.any(unused => unused.holder != name and unused.sighting.document == document) {
        return false
      }

      saw = @unused.filter(unused => unused.holder == name).map(unused => unused.sighting)
      @unused.retain(unused => unused.holder != name)
      @edits_made += 1
      @edits.push(OpenEdit { number: @edits_made, holder: name, document, text, saw })
    }
    :commit => {
      expect @commit(name, @numbers_of(name))
      @close(name)
    }
    :commit_part(part) => return @commit(name, part)
    :hand_over(to, committing) => {
      if not @commit(name, committing) { return false }
      @owners[name] = to
    }
    :split(part, into, owner) => return @split(name, part, into, owner)
    :join(other) => {
      if other == name or @owners.get(other) != step.operator { return false }
      for edit change in @edits {
        if change.holder == other { change.holder = name }
      }

      for edit unused in @unused {
        if unused.holder == other { unused.holder = name }
      }

      @close(other)
    }
    :abort => @close(name)
  }

  true
}

const operators: List<Text> = ["ann", "bob"]
const names: List<Text> = ["pump", "fan", "seal"]
const papers: List<Text> = ["permit", "isolation", "order", "log", "rules", "tags"]

fn one_of(edit rng: random.Rng, choices: [Text]) -> Text { choices[rng.below(choices.size)] }

// Most steps come from the owner and name the transaction's own edits, so that work builds up.
fn random_step(edit rng: random.Rng, model: Model) -> Step {
  transaction = one_of(edit rng, names)
  anyone = one_of(edit rng, operators)
  operator = if rng.below(10) > 0 { model.owners.get(transaction) else anyone } else { anyone }
  var part = model.numbers_of(transaction).filter(_ => rng.below(2) == 0)
  if rng.below(10) == 0 { part.add(rng.below(model.edits_made + 2)) }

  action: Action = match rng.below(24) {
    0..=1 => :begin
    2..=6 => :read(List.filled_by(1 + rng.below(2), _ => one_of(edit rng, papers)))
    7 => :release_reads
    8..=13 => :write(one_of(edit rng, papers), "text {model.edits_made}")
    14 => :write(one_of(edit rng, papers), none)
    15..=16 => :commit_part(part)
    17..=18 => :hand_over(one_of(edit rng, operators), part)
    19..=20 => :split(part, one_of(edit rng, names), one_of(edit rng, operators))
    21 => :join(one_of(edit rng, names))
    22 => :commit
    else => :abort
  }

  Step { operator, transaction, action, at: Moment.epoch() }
}

test "the store agrees with the model" (seed: u64) {
  var rng = random.new(seed), store = Store(), model = Model {}
  for _ in 0..150 {
    step = random_step(edit rng, model)
    was_accepted = {
      store.apply(step)
      true
    } catch refusal {
      if refusal is :needs_extras(extras) { expect not extras.is_empty() }
      false
    }

    expect was_accepted == model.apply(step)
    if rng.below(20) == 0 {
      store = bytes.try_decode<Store>(bytes.encode(store)) else panic("a checkpoint can't be read")
    }

    expect store.documents == model.documents and store.open.size == model.owners.size
    for name, transaction in store.open {
      expect transaction.owner == model.owners[name]
      expect Set.of(transaction.work.edits.keys()) == model.numbers_of(name)
      for paper in papers {
        expect store.text_seen_by(name, paper) == model.text_seen_by(name, paper)
      }
    }
  }
}
