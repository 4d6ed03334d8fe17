// What an operator can ask of the store, and the reasons that it can refuse.
import bytes { Bytes }
import ./dependencies { Extra }
import ./edits { Document, Number, Operator }

pub type Name = Text  // An open transaction's name.

// One change to the store, which is made whole or not at all.
pub data Step { operator: Operator, transaction: Name, action: Action, at: Moment }

pub type Action =
  | begin
  | read(documents: List<Document>)
  | release_reads
  | change(document: Document, text: Text?)
  | commit
  | commit_part(part: Set<Number>)
  | hand_over(to: Operator, committing: Set<Number>)
  | split(part: Set<Number>, into: Name, owner: Operator)
  | join(other: Name)
  | drop(part: Set<Number>)
  | abort
  // A change that also ends every standing read. Only builds from before reads stood made these.
  | old_write(document: Document, text: Text?)

pub Action is Bytes { old_write as "write" }

pub type Refusal =
  | not_open(transaction: Name)
  | already_open(transaction: Name)
  | not_owner(transaction: Name, owner: Operator)
  | locked(document: Document, transaction: Name, owner: Operator)
  | no_such_edit(transaction: Name, number: Number)
  | needs_extras(extras: List<Extra>)
  | standing_read(transaction: Name, document: Document)
  | joins_itself

// Whether the action commits this edit of its transaction.
pub spec fn commits(action: Action, number: Number) -> Bool {
  match action {
    :commit => true
    :commit_part(part) | :hand_over(_, part) => part.has(number)
    else => false
  }
}

// Whether the action throws away this edit of its transaction.
pub spec fn discards(action: Action, number: Number) -> Bool {
  match action {
    :abort => true
    :drop(part) => part.has(number)
    else => false
  }
}

// The transaction that a step leaves an edit in, if it was in `holder`.
pub spec fn holder_after(step: Step, holder: Name, number: Number) -> Name {
  match step.action {
    :split(part, into, _) if holder == step.transaction and part.has(number) => into
    :join(other) if holder == other => step.transaction
    else => holder
  }
}
