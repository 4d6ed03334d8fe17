// The committed documents and the open transactions. `apply` is the only way to change them.
part store_actions, store_rules

import bytes { Bytes }
import ./edits { Document, Edit, Edits, Number, Operator, clash, in_order, is_passed_on }
import ./locks { Locks, fewer_stay_compatible, is_within }
import ./parts { may_go }
import ./steps { Name, Refusal, Step, commits, discards, holder_after }
import ./work { Work }

pub data Transaction { owner: Operator, work: Work }

pub type Store {
  pub readonly documents: Map<Document, Text>,
  pub readonly open: Map<Name, Transaction>,
  pub readonly last_number: Number,
}
  // An open edit is in just one transaction, and so has exactly one owner.
  // allow(slow-guard): it takes one pass over the open work for each transaction, and those are few
  claim every name, one in @open {
    every other_name, other in @open {
      name == other_name or every number, _ in one.work.edits { not other.work.edits.has(number) }
    }
  }
  claim every _, one in @open {
    every number, _ in one.work.edits { number <= @last_number }
  }

  // No transaction gets past another's locks.
  // allow(slow-guard): as above
  claim every name, one in @open {
    every other_name, other in @open {
      name == other_name or one.work.locks.is_compatible(other.work.locks)
    }
  }

pub Store is Bytes

// No edit depends on one in another open transaction, so each can commit or abort by itself.
pub proof fn transactions_are_independent(store: Store) {
  claim every name, one in store.open {
    every other_name, other in store.open {
      every _, mine in one.work.edits {
        every _, theirs in other.work.edits { name == other_name or not clash(mine, theirs) }
      }
    }
  }
}

// No transaction has an edit to a document that another has read or written.
pub proof fn no_edit_disturbs_another(store: Store) {
  claim every name, one in store.open {
    every other_name, other in store.open {
      every _, theirs in other.work.edits {
        name == other_name or not one.work.relies_on(theirs.document)
      }
    }
  }
}

pub fn Store.new() -> Store { Store { documents: Map(), open: Map(), last_number: 0 } }

// Returns a document as a transaction sees it, which includes that transaction's own edits.
pub fn Store.text_seen_by(self, name: Str, document: Str) -> Text? {
  // It sees its own newest edit, or else the committed text, and never another's open work.
  spec edits = @open[name].work.edits
  claim result == @documents.get(document) or any _, change in edits { change.document == document }
  claim every number, change in edits {
    change.document != document
      or result == change.text
      or any later, other in edits { later > number and other.document == document }
  }

  if @open[name].work.latest(document) is some(change) {
    change.text
  } else {
    @documents.get(document)
  }
}

// Returns the edits that the step commits.
//
// The claims have the same headings as in README.md, under "What's proved", and in the same order.
pub fn Store.apply(edit self, step: Step) -> Edits {
  // Early commits

  // What's committed depends on nothing that's left in its transaction. For the other transactions,
  // see `transactions_are_independent`.
  claim if succeeds
      and (old @open).get(step.transaction) is some(before)
      and @open.get(step.transaction) is some(after) {
    every number, committed in before.work.edits {
      every earlier, left in after.work.edits {
        if commits(step.action, number) and earlier <= number { not clash(committed, left) }
      }
    }
  }

  // Owners

  // A transaction opens, closes or changes hands only as the step says.
  claim if succeeds {
    every name: Name { @owner_of(name) == (old self).owner_after(step, name) }
  }

  // Nobody but its owner changes or ends a transaction.
  claim every name, before in old @open {
    before.owner == step.operator or identical(@open.get(name), before)
  }

  // An edit stays open until its own transaction commits it, drops it or aborts. It's unchanged,
  // except that it gains a former owner just when it changes hands. So a handover gives the new
  // owner every edit that it doesn't commit.
  claim if succeeds {
    every name, before in old @open {
      every number, change in before.work.edits {
        (name == step.transaction
            and (commits(step.action, number) or discards(step.action, number)))
          or (@open.get(holder_after(step, name, number)) is some(after)
            and is_passed_on(change, before.owner, after.owner, after.work.edits.get(number)))
      }
    }
  }

  // An edit that's committed, dropped or aborted is no longer open, and only a write makes one.
  claim if succeeds {
    every name, after in @open {
      every number, _ in after.work.edits { (old self).may_hold_after(step, name, number) }
    }
  }

  // Locks

  // No step of another transaction changes a document that my open work has read or written. The
  // locks themselves are claimed under the types `Work` and `Store`.
  claim every name, before in old @open {
    every document: Document {
      if name != step.transaction and before.work.relies_on(document) {
        @documents.get(document) == (old @documents).get(document)
      }
    }
  }

  // Reads

  // A read stands until its transaction edits that document, releases or ends. So it lasts through
  // other edits, a partial commit, a handover, a split, a join and a drop. No other read stands.
  claim if succeeds {
    every name: Name {
      every document: Document {
        @has_standing_read(name, document)
          == (old self).has_standing_read_after(step, name, document)
      }
    }
  }

  // A new edit is the newest, has the text that was given, and records all of the standing reads.
  claim if succeeds and step.action is :change(document, text) | :old_write(document, text) {
    @last_number == old @last_number + 1
      and @open[step.transaction].work.edits.get(@last_number) == Edit {
        author: step.operator,
        document,
        text,
        reads: (old @open)[step.transaction].work.standing_reads,
        former_owners: [],
      }
  }

  // Commits

  // A committed edit reaches its document, unless a newer edit to it is committed in the same step.
  claim if succeeds and (old @open).get(step.transaction) is some(before) {
    every number, change in before.work.edits {
      if commits(step.action, number) {
        @documents.get(change.document) == change.text or any later, other in before.work.edits {
          later > number and commits(step.action, later) and other.document == change.document
        }
      }
    }
  }

  // No other document changes.
  claim every document: Document {
    @documents.get(document) == (old @documents).get(document)
      or any number, change in (old @open)[step.transaction].work.edits {
        commits(step.action, number) and change.document == document
      }
  }

  // Open work never shows in the documents: only a step that commits can change them.
  claim step.action is :commit | :commit_part(_) | :hand_over(_, _)
    or identical(@documents, old @documents)

  // It returns just the edits that the step commits, as they were. So none is open or discarded.
  claim if succeeds {
    every number: Number {
      if commits(step.action, number) {
        identical(result.get(number), (old @open)[step.transaction].work.edits.get(number))
      } else {
        not result.has(number)
      }
    }
  }

  // Drops

  // A dropped edit's number is spent.
  claim if succeeds and step.action is :drop(part) {
    every number in part { @is_spent(number) }
  }

  // No step opens or commits an edit whose number is spent.
  claim if succeeds {
    every number: Number {
      if (old self).is_spent(number) { @is_spent(number) and not result.has(number) }
    }
  }

  // A drop frees every lock that the remaining work doesn't need.
  claim if succeeds and step.action is :drop(_) { @open[step.transaction].work.has_no_spare_lock() }

  // A drop never takes an edit from under a read, whether that stands or is an open edit's.
  claim if succeeds and step.action is :drop(_) {
    @open[step.transaction].work.keeps_what_it_saw_in((old @open)[step.transaction].work)
  }

  // Refusals

  // Every step that the rules allow is accepted, and no other.
  claim succeeds == (old self).allows(step)

  // A step that's refused changes nothing.
  claim if fails { identical(self, old self) }

  proof no_edit_disturbs_another(self)
  name = step.transaction
  if step.action is not :begin { @check_owner(name, step.operator) }
  match step.action {
    :begin => @begin(name, step.operator)
    :read(documents) => @read(name, documents)
    :release_reads => @open[name].work.release_reads()
    :change(document, text) => @write(name, document, text)
    :old_write(document, text) => {
      @write(name, document, text)
      @open[name].work.end_reads_for_old_write()
    }
    :commit => return @commit(name)
    :commit_part(part) => return @commit_part(name, part)
    :hand_over(to, committing) => {
      committed = @commit_part(name, committing)
      @give(name, to)
      return committed
    }
    :split(part, into, owner) => @split(name, part, into, owner)
    :join(other) => {
      @check_owner(other, step.operator)
      @join(name, other)
    }
    :drop(part) => @drop_part(name, part)
    :abort => @open.swap_remove(name)
  }

  Edits()
}
