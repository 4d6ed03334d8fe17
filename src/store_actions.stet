// How `Store.apply` makes each kind of step. The claims here are the pieces of its proof.
part of store

fn Store.check_owner(self, name: Str, operator: Str) {
  transaction = @open.get(name) else fail Refusal.not_open(name)
  if transaction.owner != operator { fail Refusal.not_owner(name, transaction.owner) }
}

fn Store.begin(edit self, name: Str, owner: Str) {
  if @open.has(name) { fail Refusal.already_open(name) }
  @open[name] = Transaction { owner, work: Work() }
}

fn Store.read(edit self, name: Str, documents: [Document]) {
  spec before = (old @open)[name]
  claim succeeds == (old self).may_read(name, documents)
  claim if fails { identical(self, old self) }
  claim every other: Name {
    other == name or identical(@open.get(other), (old @open).get(other))
  }

  claim if succeeds {
    @open.get(name) is some(after)
      and after.owner == before.owner
      and identical(after.work.edits, before.work.edits)
      and every document: Document {
        after.work.standing_reads.has(document)
          == (before.work.standing_reads.has(document) or documents.has(document))
      }
  }

  for other_name, other in @open {
    if other_name != name
        and documents.first_where(document => other.work.locks.blocks_read(document))
          is some(blocked) {
      fail Refusal.locked(blocked, other_name, other.owner)
    }
  }

  @open[name].work.note_reads(documents)
}

fn Store.write(edit self, name: Str, document: Document, text: Text?) {
  spec before = (old @open)[name]
  claim succeeds == (old self).may_write(name, document)
  claim if fails { identical(self, old self) }
  claim every other: Name {
    other == name or identical(@open.get(other), (old @open).get(other))
  }

  claim if succeeds {
    @last_number == old @last_number + 1
      and @open.get(name) is some(after)
      and after.owner == before.owner
      and (every other: Document {
        after.work.standing_reads.has(other)
          == (before.work.standing_reads.has(other) and other != document)
      })
      and after.work.edits.get(@last_number) == Edit {
        author: before.owner,
        document,
        text,
        reads: before.work.standing_reads,
        former_owners: [],
      }
      and every number: Number {
        number == @last_number
          or identical(after.work.edits.get(number), before.work.edits.get(number))
      }
  }

  for other_name, other in @open {
    if other_name != name and other.work.locks.blocks_write(document) {
      fail Refusal.locked(document, other_name, other.owner)
    }
  }

  @last_number += 1
  edit transaction = @open[name]
  transaction.work.add(@last_number, transaction.owner, document, text)
}

fn Store.commit(edit self, name: Str) -> Edits {
  closed = @open.swap_remove(name) else panic("its owner was checked")
  publish(edit @documents, closed.work.edits)
  closed.work.into_edits()
}

fn Store.commit_part(edit self, name: Str, part: Set<Number>) -> Edits {
  spec before = (old @open)[name].work.edits
  claim succeeds == may_go((old @open)[name].work, part, :commit)
  claim if fails { identical(self, old self) }
  claim @owner_of(name) == (old self).owner_of(name)
  claim if succeeds {
    every number: Number {
      if part.has(number) {
        identical(result.get(number), before.get(number))
      } else {
        not result.has(number)
      }
    }
  }

  claim if succeeds {
    @open.get(name) is some(after) and every number: Number {
      if part.has(number) {
        not after.work.edits.has(number)
      } else {
        identical(after.work.edits.get(number), before.get(number))
      }
    }
  }

  claim every other: Name {
    other == name or identical(@open.get(other), (old @open).get(other))
  }

  claim identical(@open[name].work.standing_reads, (old @open)[name].work.standing_reads)

  claim if succeeds {
    every number, change in before {
      if part.has(number) {
        @documents.get(change.document) == change.text or any later, other in before {
          later > number and part.has(later) and other.document == change.document
        }
      }
    }
  }

  // Nothing of the rest is committed with the part.
  claim every document: Document {
    @documents.get(document) == (old @documents).get(document)
      or any number, change in before { part.has(number) and change.document == document }
  }

  parts.check(name, @open[name].work, part, :commit)
  finished = @open[name].work.remove(part)
  proof may_hold_fewer(old self, name, @open[name].work.locks)
  publish(edit @documents, finished.edits)
  finished.into_edits()
}

fn Store.give(edit self, name: Str, receiver: Operator) {
  spec before = (old @open)[name]
  claim every other: Name {
    other == name or identical(@open.get(other), (old @open).get(other))
  }

  claim @owner_of(name) == receiver
  claim identical(@open[name].work.standing_reads, before.work.standing_reads)
  claim every number: Number {
    @open[name].work.edits.has(number) == before.work.edits.has(number)
  }

  claim every number, change in before.work.edits {
    is_passed_on(change, before.owner, receiver, @open[name].work.edits.get(number))
  }

  edit transaction = @open[name]
  transaction.work.pass_on(transaction.owner, receiver)
  transaction.owner = receiver
}

fn Store.split(edit self, name: Str, part: Set<Number>, into: Str, owner: Str) {
  spec before = (old @open)[name].work.edits
  claim succeeds == (not (old @open).has(into) and may_go((old @open)[name].work, part, :split))
  claim if fails { identical(self, old self) }
  claim if succeeds {
    @open.get(into) is some(moved) and @open.get(name) is some(rest) and every number: Number {
      if part.has(number) {
        before.get(number) is some(change)
          and is_passed_on(change, rest.owner, owner, moved.work.edits.get(number))
          and not rest.work.edits.has(number)
      } else {
        identical(rest.work.edits.get(number), before.get(number))
          and not moved.work.edits.has(number)
      }
    }
  }

  claim every other: Name {
    other == name
      or (succeeds and other == into)
      or identical(@open.get(other), (old @open).get(other))
  }

  claim if succeeds {
    @owner_of(into) == owner
      and @owner_of(name) == (old self).owner_of(name)
      and @open[into].work.standing_reads.is_empty()
      and identical(@open[name].work.standing_reads, (old @open)[name].work.standing_reads)
  }

  if @open.has(into) { fail Refusal.already_open(into) }
  parts.check(name, @open[name].work, part, :split)
  var moved = @open[name].work.remove(part)
  moved.pass_on(@open[name].owner, owner)
  spec rest = @open[name].work
  proof may_hold_fewer(old self, name, moved.locks)
  proof may_hold_fewer(old self, name, rest.locks)
  proof fewer_stay_compatible(moved.locks, moved.locks, rest.locks)
  @open[into] = Transaction { owner, work: moved }
}

fn Store.join(edit self, name: Str, other_name: Str) {
  claim succeeds == (name != other_name)
  claim if fails { identical(self, old self) }
  claim if succeeds {
    not @open.has(other_name)
      and @open.get(name) is some(joined)
      and joined.owner == (old @open)[name].owner
      and every document: Document {
        joined.work.standing_reads.has(document)
          == ((old @open)[name].work.standing_reads.has(document)
            or (old @open)[other_name].work.standing_reads.has(document))
      }
  }

  claim if succeeds {
    every number, _ in @open[name].work.edits {
      (old @open)[name].work.edits.has(number) or (old @open)[other_name].work.edits.has(number)
    }
  }

  claim every third: Name {
    third == name or third == other_name or identical(@open.get(third), (old @open).get(third))
  }

  if name == other_name { fail Refusal.joins_itself }
  other = @open[other_name]
  @open[name].work.absorb(other.work)
  @open.swap_remove(other_name)
}

fn Store.drop_part(edit self, name: Str, part: Set<Number>) {
  spec before = (old @open)[name]
  claim succeeds == may_go(before.work, part, :drop)
  claim if fails { identical(self, old self) }
  claim every other: Name {
    other == name or identical(@open.get(other), (old @open).get(other))
  }

  claim if succeeds {
    @open.get(name) is some(after)
      and after.owner == before.owner
      and identical(after.work.standing_reads, before.work.standing_reads)
      and after.work.has_no_spare_lock()
      and after.work.keeps_what_it_saw_in(before.work)
      and every number: Number {
        if part.has(number) {
          not after.work.edits.has(number)
        } else {
          identical(after.work.edits.get(number), before.work.edits.get(number))
        }
      }
  }

  parts.check(name, @open[name].work, part, :drop)
  _ = @open[name].work.remove(part)
  proof may_hold_fewer(old self, name, @open[name].work.locks)
}

fn publish(edit documents: Map<Document, Text>, edits: Edits) {
  // Each document gets the text of its newest edit, and the others are left alone.
  claim every number, change in edits {
    documents.get(change.document) == change.text
      or any later, other in edits { later > number and other.document == change.document }
  }

  claim every document: Document {
    documents.get(document) == (old documents).get(document)
      or any _, change in edits { change.document == document }
  }

  numbers = in_order(edits)
  for at, number in numbers {
    invariant every i in 0..at {
      documents.get(edits[numbers[i]].document) == edits[numbers[i]].text
        or any later, other in edits {
          later > numbers[i] and other.document == edits[numbers[i]].document
        }
    }

    change = edits[number]
    if change.text is some(text) {
      documents[change.document] = text
    } else {
      documents.swap_remove(change.document)
    }
  }
}

// Any share of a transaction's locks conflicts with no other transaction.
proof fn may_hold_fewer(store: Store, name: Str, fewer: Locks) {
  require store.open.get(name) is some(holder) and is_within(fewer, holder.work.locks)
  claim every other_name, other in store.open {
    other_name == name
      or (fewer.is_compatible(other.work.locks) and other.work.locks.is_compatible(fewer))
  }
}
