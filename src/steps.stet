// What an operator can ask of the store, and the reasons that it can refuse.
import ./edits { Document, Operator }

pub type Name = Text  // An open transaction's name.

// One change to the store, which is made whole or not at all.
pub data Step { operator: Operator, transaction: Name, action: Action, at: Moment }

pub type Action =
  | begin
  | read(documents: List<Document>)
  | release_reads
  | write(document: Document, text: Text?)
  | commit
  | abort

pub type Refusal =
  | not_open(transaction: Name)
  | already_open(transaction: Name)
  | not_owner(transaction: Name, owner: Operator)
  | locked(document: Document, transaction: Name, owner: Operator)
