// The committed documents and the open transactions. `apply` is the only way to change them.
import bytes { Bytes }
import ./edits { Document, Edit, Edits, Number, Operator, clash, in_order, is_passed_on }
import ./locks { Locks, fewer_stay_compatible, is_within }
import ./parts { may_go }
import ./steps { Name, Refusal, Step, commits, discards, holder_after }
import ./work { Work }

pub data Transaction { owner: Operator, work: Work }

pub type Store {
  pub readonly documents: Map<Document, Text>,
  pub readonly open: Map<Name, Transaction>,
  pub readonly last_number: Number,
}
  // An open edit is in just one transaction, and so has exactly one owner.
  // allow(slow-guard): it takes one pass over the open work for each transaction, and those are few
  claim every name, one in @open {
    every other_name, other in @open {
      name == other_name or every number, _ in one.work.edits { not other.work.edits.has(number) }
    }
  }
  claim every _, one in @open {
    every number, _ in one.work.edits { number <= @last_number }
  }

  // No transaction gets past another's locks.
  // allow(slow-guard): as above
  claim every name, one in @open {
    every other_name, other in @open {
      name == other_name or one.work.locks.is_compatible(other.work.locks)
    }
  }

pub Store is Bytes

// No edit depends on one in another open transaction, so each can commit or abort by itself.
pub proof fn transactions_are_independent(store: Store) {
  claim every name, one in store.open {
    every other_name, other in store.open {
      every _, mine in one.work.edits {
        every _, theirs in other.work.edits { name == other_name or not clash(mine, theirs) }
      }
    }
  }
}

// No transaction has an edit to a document that another has read or written.
pub proof fn no_edit_disturbs_another(store: Store) {
  claim every name, one in store.open {
    every other_name, other in store.open {
      every _, theirs in other.work.edits {
        name == other_name or not one.work.relies_on(theirs.document)
      }
    }
  }
}

// Any share of a transaction's locks conflicts with no other transaction.
proof fn may_hold_fewer(store: Store, name: Str, fewer: Locks) {
  require store.open.get(name) is some(holder) and is_within(fewer, holder.work.locks)
  claim every other_name, other in store.open {
    other_name == name
      or (fewer.is_compatible(other.work.locks) and other.work.locks.is_compatible(fewer))
  }
}

pub fn Store.new() -> Store { Store { documents: Map(), open: Map(), last_number: 0 } }

// Returns a document as a transaction sees it, which includes that transaction's own edits.
pub fn Store.text_seen_by(self, name: Str, document: Str) -> Text? {
  // It sees its own newest edit, or else the committed text, and never another's open work.
  spec edits = @open[name].work.edits
  claim result == @documents.get(document) or any _, change in edits { change.document == document }
  claim every number, change in edits {
    change.document != document
      or result == change.text
      or any later, other in edits { later > number and other.document == document }
  }

  if @open[name].work.latest(document) is some(change) {
    change.text
  } else {
    @documents.get(document)
  }
}

spec fn Store.has_standing_read(self, name: Name, document: Document) -> Bool {
  @open.get(name) is some(transaction) and transaction.work.standing_reads.has(document)
}

spec fn Store.has_standing_read_after(self, step: Step, name: Name, document: Document) -> Bool {
  had = @has_standing_read(name, document)
  if name != step.transaction { return had and step.action != :join(name) }
  match step.action {
    :read(documents) => had or documents.has(document)
    :join(other) => had or @has_standing_read(other, document)
    :commit_part(_) | :hand_over(_, _) | :split(_, _, _) | :drop(_) => had
    :change(written, _) => had and document != written
    :begin | :release_reads | :old_write(_, _) | :commit | :abort => false
  }
}

spec fn Store.holds(self, name: Name, number: Number) -> Bool {
  @open.get(name) is some(transaction) and transaction.work.edits.has(number)
}

// Whether the number has been given to an edit that's no longer open.
spec fn Store.is_spent(self, number: Number) -> Bool {
  number <= @last_number and every _, one in @open { not one.work.edits.has(number) }
}

spec fn Store.may_hold_after(self, step: Step, name: Name, number: Number) -> Bool {
  had = @holds(name, number)
  match step.action {
    :split(part, into, _) if name == into => part.has(number) and @holds(step.transaction, number)
    _ if name != step.transaction => had
    :change(_, _) | :old_write(_, _) => had or number == @last_number + 1
    :join(other) => had or @holds(other, number)
    :drop(part) => had and not part.has(number)
    :abort => false
    else => had and not commits(step.action, number)
  }
}

// It's none if no such transaction is open.
pub spec fn Store.owner_of(self, name: Name) -> Operator? {
  if @open.get(name) is some(transaction) { transaction.owner } else { none }
}

pub spec fn Store.owner_after(self, step: Step, name: Name) -> Operator? {
  match step.action {
    :begin if name == step.transaction => step.operator
    :hand_over(to, _) if name == step.transaction => to
    :split(_, into, owner) if name == into => owner
    :join(other) if name == other => none
    :commit | :abort if name == step.transaction => none
    else => @owner_of(name)
  }
}

spec fn Store.may_read(self, name: Name, documents: [Document]) -> Bool {
  every other_name, other in @open {
    other_name == name or every document in documents { not other.work.locks.writes.has(document) }
  }
}

spec fn Store.may_write(self, name: Name, document: Document) -> Bool {
  every other_name, other in @open {
    other_name == name
      or not (other.work.locks.writes.has(document) or other.work.locks.reads.has(document))
  }
}

spec fn Store.allows(self, step: Step) -> Bool {
  name = step.transaction
  transaction = @open.get(name) else return step.action is :begin
  transaction.owner == step.operator and match step.action {
    :begin => false
    :read(documents) => @may_read(name, documents)
    :change(document, _) | :old_write(document, _) => @may_write(name, document)
    :commit_part(part) | :hand_over(_, part) => may_go(transaction.work, part, :commit)
    :split(part, into, _) => not @open.has(into) and may_go(transaction.work, part, :split)
    :join(other) => other != name and @owner_of(other) == step.operator
    :drop(part) => may_go(transaction.work, part, :drop)
    :release_reads | :commit | :abort => true
  }
}

// Returns the edits that the step commits.
pub fn Store.apply(edit self, step: Step) -> Edits {
  // Every step that the rules allow is accepted, and no other.
  claim succeeds == (old self).allows(step)

  // A transaction opens, closes or changes hands only as the step says.
  claim if succeeds {
    every name: Name { @owner_of(name) == (old self).owner_after(step, name) }
  }

  // A step that's refused changes nothing.
  claim if fails { identical(self, old self) }

  // Nobody but its owner changes or ends a transaction.
  claim every name, before in old @open {
    before.owner == step.operator or identical(@open.get(name), before)
  }

  // What's committed depends on nothing that's left in its transaction. For the other transactions,
  // see `transactions_are_independent`.
  claim if succeeds
      and (old @open).get(step.transaction) is some(before)
      and @open.get(step.transaction) is some(after) {
    every number, committed in before.work.edits {
      every earlier, left in after.work.edits {
        if commits(step.action, number) and earlier <= number { not clash(committed, left) }
      }
    }
  }

  // An edit stays open until its own transaction commits it, drops it or aborts. It's unchanged,
  // except that it gains a former owner just when it changes hands.
  claim if succeeds {
    every name, before in old @open {
      every number, change in before.work.edits {
        (name == step.transaction
            and (commits(step.action, number) or discards(step.action, number)))
          or (@open.get(holder_after(step, name, number)) is some(after)
            and is_passed_on(change, before.owner, after.owner, after.work.edits.get(number)))
      }
    }
  }

  // It returns just the edits that the step commits, as they were. So none is open or discarded.
  claim if succeeds {
    every number: Number {
      if commits(step.action, number) {
        identical(result.get(number), (old @open)[step.transaction].work.edits.get(number))
      } else {
        not result.has(number)
      }
    }
  }

  // Open work never shows in the documents: only a step that commits can change them.
  claim step.action is :commit | :commit_part(_) | :hand_over(_, _)
    or identical(@documents, old @documents)

  // A committed edit reaches its document, unless a newer edit to it is committed in the same step.
  claim if succeeds and (old @open).get(step.transaction) is some(before) {
    every number, change in before.work.edits {
      if commits(step.action, number) {
        @documents.get(change.document) == change.text or any later, other in before.work.edits {
          later > number and commits(step.action, later) and other.document == change.document
        }
      }
    }
  }

  // No other document changes.
  claim every document: Document {
    @documents.get(document) == (old @documents).get(document)
      or any number, change in (old @open)[step.transaction].work.edits {
        commits(step.action, number) and change.document == document
      }
  }

  // No step of another transaction changes a document that my open work has read or written.
  claim every name, before in old @open {
    every document: Document {
      if name != step.transaction and before.work.relies_on(document) {
        @documents.get(document) == (old @documents).get(document)
      }
    }
  }

  // An edit that's committed, dropped or aborted is no longer open, and only a write makes one.
  claim if succeeds {
    every name, after in @open {
      every number, _ in after.work.edits { (old self).may_hold_after(step, name, number) }
    }
  }

  // A dropped edit's number is spent, and no later step opens or commits an edit with such a
  // number.
  claim if succeeds and step.action is :drop(part) {
    every number in part { @is_spent(number) }
  }

  claim if succeeds {
    every number: Number {
      if (old self).is_spent(number) { @is_spent(number) and not result.has(number) }
    }
  }

  // A drop frees every lock that the remaining work doesn't need.
  claim if succeeds and step.action is :drop(_) { @open[step.transaction].work.has_no_spare_lock() }

  // A drop never takes an edit from under a read, whether that stands or is an open edit's.
  claim if succeeds and step.action is :drop(_) {
    @open[step.transaction].work.keeps_what_it_saw_in((old @open)[step.transaction].work)
  }

  // A handover gives the new owner every edit that it doesn't commit.
  claim if succeeds and step.action is :hand_over(to, committing) {
    @open.get(step.transaction) is some(after)
      and after.owner == to
      and every number, change in (old @open)[step.transaction].work.edits {
        committing.has(number)
          or is_passed_on(change, step.operator, to, after.work.edits.get(number))
      }
  }

  // A read stands until its transaction edits that document, releases or ends. So it lasts through
  // other edits, a partial commit, a handover, a split, a join and a drop. No other read stands.
  claim if succeeds {
    every name: Name {
      every document: Document {
        @has_standing_read(name, document)
          == (old self).has_standing_read_after(step, name, document)
      }
    }
  }

  // A new edit is the newest, has the text that was given, and records all of the standing reads.
  claim if succeeds and step.action is :change(document, text) | :old_write(document, text) {
    @last_number == old @last_number + 1
      and @open[step.transaction].work.edits.get(@last_number) == Edit {
        author: step.operator,
        document,
        text,
        reads: (old @open)[step.transaction].work.standing_reads,
        former_owners: [],
      }
  }

  proof no_edit_disturbs_another(self)
  name = step.transaction
  if step.action is not :begin { @check_owner(name, step.operator) }
  match step.action {
    :begin => @begin(name, step.operator)
    :read(documents) => @read(name, documents)
    :release_reads => @open[name].work.release_reads()
    :change(document, text) => @write(name, document, text)
    :old_write(document, text) => {
      @write(name, document, text)
      @open[name].work.use_up_reads()
    }
    :commit => return @commit(name)
    :commit_part(part) => return @commit_part(name, part)
    :hand_over(to, committing) => {
      committed = @commit_part(name, committing)
      @give(name, to)
      return committed
    }
    :split(part, into, owner) => @split(name, part, into, owner)
    :join(other) => {
      @check_owner(other, step.operator)
      @join(name, other)
    }
    :drop(part) => @drop_part(name, part)
    :abort => @open.swap_remove(name)
  }

  Edits()
}

fn Store.check_owner(self, name: Str, operator: Str) {
  transaction = @open.get(name) else fail Refusal.not_open(name)
  if transaction.owner != operator { fail Refusal.not_owner(name, transaction.owner) }
}

fn Store.begin(edit self, name: Str, owner: Str) {
  if @open.has(name) { fail Refusal.already_open(name) }
  @open[name] = Transaction { owner, work: Work() }
}

fn Store.read(edit self, name: Str, documents: [Document]) {
  spec before = (old @open)[name]
  claim succeeds == (old self).may_read(name, documents)
  claim if fails { identical(self, old self) }
  claim every other: Name {
    other == name or identical(@open.get(other), (old @open).get(other))
  }

  claim if succeeds {
    @open.get(name) is some(after)
      and after.owner == before.owner
      and identical(after.work.edits, before.work.edits)
      and every document: Document {
        after.work.standing_reads.has(document)
          == (before.work.standing_reads.has(document) or documents.has(document))
      }
  }

  for other_name, other in @open {
    if other_name != name
        and documents.first_where(document => other.work.locks.blocks_read(document))
          is some(blocked) {
      fail Refusal.locked(blocked, other_name, other.owner)
    }
  }

  @open[name].work.note_reads(documents)
}

fn Store.write(edit self, name: Str, document: Document, text: Text?) {
  spec before = (old @open)[name]
  claim succeeds == (old self).may_write(name, document)
  claim if fails { identical(self, old self) }
  claim every other: Name {
    other == name or identical(@open.get(other), (old @open).get(other))
  }

  claim if succeeds {
    @last_number == old @last_number + 1
      and @open.get(name) is some(after)
      and after.owner == before.owner
      and (every other: Document {
        after.work.standing_reads.has(other)
          == (before.work.standing_reads.has(other) and other != document)
      })
      and after.work.edits.get(@last_number) == Edit {
        author: before.owner,
        document,
        text,
        reads: before.work.standing_reads,
        former_owners: [],
      }
      and every number: Number {
        number == @last_number
          or identical(after.work.edits.get(number), before.work.edits.get(number))
      }
  }

  for other_name, other in @open {
    if other_name != name and other.work.locks.blocks_write(document) {
      fail Refusal.locked(document, other_name, other.owner)
    }
  }

  @last_number += 1
  edit transaction = @open[name]
  transaction.work.add(@last_number, transaction.owner, document, text)
}

fn Store.commit(edit self, name: Str) -> Edits {
  closed = @open.swap_remove(name) else panic("its owner was checked")
  publish(edit @documents, closed.work.edits)
  closed.work.into_edits()
}

fn Store.commit_part(edit self, name: Str, part: Set<Number>) -> Edits {
  spec before = (old @open)[name].work.edits
  claim succeeds == may_go((old @open)[name].work, part, :commit)
  claim if fails { identical(self, old self) }
  claim @owner_of(name) == (old self).owner_of(name)
  claim if succeeds {
    every number: Number {
      if part.has(number) {
        identical(result.get(number), before.get(number))
      } else {
        not result.has(number)
      }
    }
  }

  claim if succeeds {
    @open.get(name) is some(after) and every number: Number {
      if part.has(number) {
        not after.work.edits.has(number)
      } else {
        identical(after.work.edits.get(number), before.get(number))
      }
    }
  }

  claim every other: Name {
    other == name or identical(@open.get(other), (old @open).get(other))
  }

  claim identical(@open[name].work.standing_reads, (old @open)[name].work.standing_reads)

  claim if succeeds {
    every number, change in before {
      if part.has(number) {
        @documents.get(change.document) == change.text or any later, other in before {
          later > number and part.has(later) and other.document == change.document
        }
      }
    }
  }

  // Nothing of the rest is committed with the part.
  claim every document: Document {
    @documents.get(document) == (old @documents).get(document)
      or any number, change in before { part.has(number) and change.document == document }
  }

  parts.check(name, @open[name].work, part, :commit)
  finished = @open[name].work.remove(part)
  proof may_hold_fewer(old self, name, @open[name].work.locks)
  publish(edit @documents, finished.edits)
  finished.into_edits()
}

fn Store.give(edit self, name: Str, receiver: Operator) {
  spec before = (old @open)[name]
  claim every other: Name {
    other == name or identical(@open.get(other), (old @open).get(other))
  }

  claim @owner_of(name) == receiver
  claim identical(@open[name].work.standing_reads, before.work.standing_reads)
  claim every number: Number {
    @open[name].work.edits.has(number) == before.work.edits.has(number)
  }

  claim every number, change in before.work.edits {
    is_passed_on(change, before.owner, receiver, @open[name].work.edits.get(number))
  }

  edit transaction = @open[name]
  transaction.work.pass_on(transaction.owner, receiver)
  transaction.owner = receiver
}

fn Store.split(edit self, name: Str, part: Set<Number>, into: Str, owner: Str) {
  spec before = (old @open)[name].work.edits
  claim succeeds == (not (old @open).has(into) and may_go((old @open)[name].work, part, :split))
  claim if fails { identical(self, old self) }
  claim if succeeds {
    @open.get(into) is some(moved) and @open.get(name) is some(rest) and every number: Number {
      if part.has(number) {
        before.get(number) is some(change)
          and is_passed_on(change, rest.owner, owner, moved.work.edits.get(number))
          and not rest.work.edits.has(number)
      } else {
        identical(rest.work.edits.get(number), before.get(number))
          and not moved.work.edits.has(number)
      }
    }
  }

  claim every other: Name {
    other == name
      or (succeeds and other == into)
      or identical(@open.get(other), (old @open).get(other))
  }

  claim if succeeds {
    @owner_of(into) == owner
      and @owner_of(name) == (old self).owner_of(name)
      and @open[into].work.standing_reads.is_empty()
      and identical(@open[name].work.standing_reads, (old @open)[name].work.standing_reads)
  }

  if @open.has(into) { fail Refusal.already_open(into) }
  parts.check(name, @open[name].work, part, :split)
  var moved = @open[name].work.remove(part)
  moved.pass_on(@open[name].owner, owner)
  spec rest = @open[name].work
  proof may_hold_fewer(old self, name, moved.locks)
  proof may_hold_fewer(old self, name, rest.locks)
  proof fewer_stay_compatible(moved.locks, moved.locks, rest.locks)
  @open[into] = Transaction { owner, work: moved }
}

fn Store.join(edit self, name: Str, other_name: Str) {
  claim succeeds == (name != other_name)
  claim if fails { identical(self, old self) }
  claim if succeeds {
    not @open.has(other_name)
      and @open.get(name) is some(joined)
      and joined.owner == (old @open)[name].owner
      and every document: Document {
        joined.work.standing_reads.has(document)
          == ((old @open)[name].work.standing_reads.has(document)
            or (old @open)[other_name].work.standing_reads.has(document))
      }
  }

  claim if succeeds {
    every number, _ in @open[name].work.edits {
      (old @open)[name].work.edits.has(number) or (old @open)[other_name].work.edits.has(number)
    }
  }

  claim every third: Name {
    third == name or third == other_name or identical(@open.get(third), (old @open).get(third))
  }

  if name == other_name { fail Refusal.joins_itself }
  other = @open[other_name]
  @open[name].work.absorb(other.work)
  @open.swap_remove(other_name)
}

fn Store.drop_part(edit self, name: Str, part: Set<Number>) {
  spec before = (old @open)[name]
  claim succeeds == may_go(before.work, part, :drop)
  claim if fails { identical(self, old self) }
  claim every other: Name {
    other == name or identical(@open.get(other), (old @open).get(other))
  }

  claim if succeeds {
    @open.get(name) is some(after)
      and after.owner == before.owner
      and identical(after.work.standing_reads, before.work.standing_reads)
      and after.work.has_no_spare_lock()
      and after.work.keeps_what_it_saw_in(before.work)
      and every number: Number {
        if part.has(number) {
          not after.work.edits.has(number)
        } else {
          identical(after.work.edits.get(number), before.work.edits.get(number))
        }
      }
  }

  parts.check(name, @open[name].work, part, :drop)
  _ = @open[name].work.remove(part)
  proof may_hold_fewer(old self, name, @open[name].work.locks)
}

fn publish(edit documents: Map<Document, Text>, edits: Edits) {
  // Each document gets the text of its newest edit, and the others are left alone.
  claim every number, change in edits {
    documents.get(change.document) == change.text
      or any later, other in edits { later > number and other.document == change.document }
  }

  claim every document: Document {
    documents.get(document) == (old documents).get(document)
      or any _, change in edits { change.document == document }
  }

  numbers = in_order(edits)
  for at, number in numbers {
    invariant every i in 0..at {
      documents.get(edits[numbers[i]].document) == edits[numbers[i]].text
        or any later, other in edits {
          later > numbers[i] and other.document == edits[numbers[i]].document
        }
    }

    change = edits[number]
    if change.text is some(text) {
      documents[change.document] = text
    } else {
      documents.swap_remove(change.document)
    }
  }
}
