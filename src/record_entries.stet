// What the permanent record of the committed paperwork is made of.
import bytes { Bytes }
import ./edits { Document, Edit, Number, Operator }
import ./steps { Name }

// The committer was the edit's last owner.
pub data Committed {
  number: Number,
  change: Edit,
  committer: Operator,
  transaction: Name,
  at: Moment,
}

pub type Entry =
  | committed(Committed)
  // A text that an earlier build committed, by an edit that its files no longer tell.
  | inherited(document: Document, text: Text)

pub Entry is Bytes { is_saved = true }
