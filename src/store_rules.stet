// The terms that `Store.apply` is claimed in: which steps are allowed, and what each should leave.
// They never run. Don't merge them with the code that they check, or one slip would change both.
part of store

spec fn Store.has_standing_read(self, name: Name, document: Document) -> Bool {
  @open.get(name) is some(transaction) and transaction.work.standing_reads.has(document)
}

spec fn Store.has_standing_read_after(self, step: Step, name: Name, document: Document) -> Bool {
  had = @has_standing_read(name, document)
  if name != step.transaction { return had and step.action != :join(name) }
  match step.action {
    :read(documents) => had or documents.has(document)
    :join(other) => had or @has_standing_read(other, document)
    :commit_part(_) | :hand_over(_, _) | :split(_, _, _) | :drop(_) => had
    :change(written, _) => had and document != written
    :begin | :release_reads | :old_write(_, _) | :commit | :abort => false
  }
}

spec fn Store.holds(self, name: Name, number: Number) -> Bool {
  @open.get(name) is some(transaction) and transaction.work.edits.has(number)
}

// Whether the number has been given to an edit that's no longer open.
spec fn Store.is_spent(self, number: Number) -> Bool {
  number <= @last_number and every _, one in @open { not one.work.edits.has(number) }
}

spec fn Store.may_hold_after(self, step: Step, name: Name, number: Number) -> Bool {
  had = @holds(name, number)
  match step.action {
    :split(part, into, _) if name == into => part.has(number) and @holds(step.transaction, number)
    _ if name != step.transaction => had
    :change(_, _) | :old_write(_, _) => had or number == @last_number + 1
    :join(other) => had or @holds(other, number)
    :drop(part) => had and not part.has(number)
    :abort => false
    else => had and not commits(step.action, number)
  }
}

// It's none if no such transaction is open.
pub spec fn Store.owner_of(self, name: Name) -> Operator? {
  if @open.get(name) is some(transaction) { transaction.owner } else { none }
}

pub spec fn Store.owner_after(self, step: Step, name: Name) -> Operator? {
  match step.action {
    :begin if name == step.transaction => step.operator
    :hand_over(to, _) if name == step.transaction => to
    :split(_, into, owner) if name == into => owner
    :join(other) if name == other => none
    :commit | :abort if name == step.transaction => none
    else => @owner_of(name)
  }
}

spec fn Store.may_read(self, name: Name, documents: [Document]) -> Bool {
  every other_name, other in @open {
    other_name == name or every document in documents { not other.work.locks.writes.has(document) }
  }
}

spec fn Store.may_write(self, name: Name, document: Document) -> Bool {
  every other_name, other in @open {
    other_name == name
      or not (other.work.locks.writes.has(document) or other.work.locks.reads.has(document))
  }
}

spec fn Store.allows(self, step: Step) -> Bool {
  name = step.transaction
  transaction = @open.get(name) else return step.action is :begin
  transaction.owner == step.operator and match step.action {
    :begin => false
    :read(documents) => @may_read(name, documents)
    :change(document, _) | :old_write(document, _) => @may_write(name, document)
    :commit_part(part) | :hand_over(_, part) => may_go(transaction.work, part, :commit)
    :split(part, into, _) => not @open.has(into) and may_go(transaction.work, part, :split)
    :join(other) => other != name and @owner_of(other) == step.operator
    :drop(part) => may_go(transaction.work, part, :drop)
    :release_reads | :commit | :abort => true
  }
}
