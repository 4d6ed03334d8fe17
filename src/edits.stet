// An edit to one document, and what it means for one edit to depend on another.

pub type Document = Text  // A document's name.
pub type Operator = Text

// Edits are numbered across the whole store, in the order they were made.
pub type Number = Int
pub type Edits = Map<Number, Edit>

pub data Edit {
  author: Operator,
  document: Document,
  text: Text?,  // none deletes the document
  reads: Set<Document>,
  // Those who held it before its present owner, in order. Earlier builds didn't save them, so an
  // edit from one of their checkpoints begins with a none, which stands for any that it had.
  former_owners: List<Operator?> = [none],
}

// Whether `after` is the same edit, except that `giver` is a former owner if it has changed hands.
pub spec fn is_passed_on(change: Edit, giver: Operator, receiver: Operator, after: Edit?) -> Bool {
  if giver == receiver { return identical(after, change) }
  after is some(now)
    and identical(now, Edit { ..change, former_owners: now.former_owners })
    and now.former_owners == change.former_owners + [some(giver)]
}

// Whether the order of the two edits matters, because one writes what the other reads or writes.
// If so, the later one depends on the earlier.
pub spec fn clash(one: Edit, other: Edit) -> Bool {
  one.document == other.document or one.reads.has(other.document) or other.reads.has(one.document)
}

// Returns the edits' numbers, oldest first.
pub fn in_order(edits: Edits) -> List<Number> {
  claim every number: Number { result.has(number) == edits.has(number) }
  claim every j in 0..result.size {
    every i in 0..j { result[i] <= result[j] }
  }

  edits.keys().sorted()
}
