// The committed documents and the open transactions. `apply` is the only way to change them.
import ./edits { Document, Edits, Number, Operator, in_order }
import ./steps { Name, Refusal, Step }
import ./work { Work }

pub data Transaction { owner: Operator, work: Work }

pub type Store {
  pub readonly documents: Map<Document, Text>,
  pub readonly open: Map<Name, Transaction>,
  pub readonly last_number: Number,
}
  // An open edit is in just one transaction, and so has exactly one owner.
  claim every name, one in @open {
    every other_name, other in @open {
      name == other_name or every number, _ in one.work.edits { not other.work.edits.has(number) }
    }
  }
  claim every _, one in @open {
    every number, _ in one.work.edits { number <= @last_number }
  }

  // No transaction gets past another's locks.
  claim every name, one in @open {
    every other_name, other in @open {
      name == other_name or one.work.locks.is_compatible(other.work.locks)
    }
  }

pub fn Store.new() -> Store { Store { documents: Map(), open: Map(), last_number: 0 } }

// Returns a document as a transaction sees it, which includes that transaction's own edits.
pub fn Store.text_seen_by(self, name: Str, document: Str) -> Text? {
  if @open[name].work.latest(document) is some(change) {
    change.text
  } else {
    @documents.get(document)
  }
}

pub fn Store.apply(edit self, step: Step) {
  // A step that's refused changes nothing.
  claim if fails { identical(self, old self) }

  // Nobody but its owner changes or ends a transaction.
  claim every name, before in old @open {
    before.owner == step.operator or identical(@open.get(name), before)
  }

  name = step.transaction
  if step.action is not :begin { @check_owner(name, step.operator) }
  match step.action {
    :begin => @begin(name, step.operator)
    :read(documents) => @read(name, documents)
    :release_reads => @open[name].work.release_reads()
    :write(document, text) => @write(name, document, text)
    :commit => @commit(name)
    :abort => @open.swap_remove(name)
  }
}

fn Store.check_owner(self, name: Str, operator: Str) {
  transaction = @open.get(name) else fail Refusal.not_open(name)
  if transaction.owner != operator { fail Refusal.not_owner(name, transaction.owner) }
}

fn Store.begin(edit self, name: Str, owner: Str) {
  if @open.has(name) { fail Refusal.already_open(name) }
  @open[name] = Transaction { owner, work: Work() }
}

fn Store.read(edit self, name: Str, documents: [Document]) {
  for other_name, other in @open {
    if other_name != name
        and documents.first_where(document => other.work.locks.blocks_read(document))
          is some(blocked) {
      fail Refusal.locked(blocked, other_name, other.owner)
    }
  }

  @open[name].work.note_reads(documents)
}

fn Store.write(edit self, name: Str, document: Document, text: Text?) {
  for other_name, other in @open {
    if other_name != name and other.work.locks.blocks_write(document) {
      fail Refusal.locked(document, other_name, other.owner)
    }
  }

  @last_number += 1
  edit transaction = @open[name]
  transaction.work.add(@last_number, transaction.owner, document, text)
}

fn Store.commit(edit self, name: Str) {
  publish(edit @documents, @open[name].work.edits)
  @open.swap_remove(name)
}

fn publish(edit documents: Map<Document, Text>, edits: Edits) {
  for number in in_order(edits) {
    change = edits[number]
    if change.text is some(text) {
      documents[change.document] = text
    } else {
      documents.swap_remove(change.document)
    }
  }
}
