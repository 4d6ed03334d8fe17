// The commands that operators type. The comments beside them are the help.
import cli
import system
import ./edits { Document, Number }

pub type Command =
  | init  // make an empty store
  | begin(transaction: Word)  // open a transaction
  | read(transaction: Word, documents: Words)  // read and lock documents for later edits
  | release(transaction: Word)  // end the reads, so later edits don't record them
  | set(transaction: Word, document: Word, text: Contents)  // an edit that writes a document
  | delete(transaction: Word, document: Word)  // an edit that deletes one
  | commit(transaction: Word)  // commit every edit, and close the transaction
  | check(transaction: Word, edits: Choices, Check)  // ask whether some edits could commit early
  | commit_part(transaction: Word, edits: Choices, CommitPart)  // commit some edits early
  | hand_over(transaction: Word, HandOver)  // commit some edits, and give away the rest
  | split(transaction: Word, edits: Choices, Split)  // move some edits to a new transaction
  | join(transaction: Word, other: Word)  // move all of the other's work into the transaction
  | drop(transaction: Word, edits: Choices)  // throw away some edits, and keep the rest open
  | abort(transaction: Word)  // drop every open edit, and close the transaction
  | get(document: Word, Get)  // print a committed document
  | list  // print all the committed documents
  | history(document: Word, History)  // print a document's committed edits
  | stale  // list the documents that rest on one that has since changed
  | sheet  // print the handover sheet
  | run  // run a script from standard input, with lines like `ann: begin pump`

pub fn Command.needs_operator(self) -> Bool {
  self is not :init | :check(_, _, _) | :get(_, _) | :list | :history(_, _) | :stale | :sheet | :run
}

// The options of each command that has any, under that command's name.

pub data Check {
  split: Bool,  // ask whether they could be split off instead
}

pub data CommitPart {
  with_extras: Bool,  // add the edits that must go with these
}

pub data HandOver {
  to: Word,              // the new owner
  commit: List<Choice>,  // an edit to commit, as @3, or a document for all the edits to it
  with_extras: Bool,     // add the edits that must go with these
}

pub data Split {
  into: Word,         // the new transaction's name
  to: Word?,          // its owner, if that's someone else
  with_extras: Bool,  // add the edits that must go with these
}

pub data Get {
  at: EditNumber?,  // print the text that this committed edit gave it, as in --at @3
}

pub data History {
  times: Bool,  // add the time of each commit
}

pub Command is cli.Cli
pub Get is cli.Cli { at as "--at EDIT" }
pub HandOver is cli.Cli { to as "--to OPERATOR", commit as "--commit EDIT" }
pub Split is cli.Cli { into as "--into NAME", to as "--to OPERATOR" }

pub data EditNumber { number: Number }

pub EditNumber is Shown {
  fn text(self) -> Text { "@{@number}" }
}

pub EditNumber is FromText {
  misfit = "has to be an edit, such as @3"

  fn read(text: Str) -> EditNumber? { EditNumber { number: try parse_number(text) } }
}

fn parse_number(text: Str) -> Number? {
  digits = try text.strip_prefix("@")
  Int.of(try digits.parse_digits(10))
}

// "@3" chooses one edit, and a document's name all of the transaction's edits to it.
pub type Choice = number(Number) | document(Document)
pub type Choices = List<Choice> where it.size > 0

pub Choice is Shown {
  fn text(self) -> Text {
    match self {
      :number(number) => "@{number}"
      :document(document) => document
    }
  }
}

pub Choice is FromText {
  misfit = "has to be an edit, such as @3, or a document"

  fn read(text: Str) -> Choice? {
    if is_word(text) { return :document(text) }
    :number(try parse_number(text))
  }
}

// The name of an operator, a transaction or a document.
pub type Word = Text where is_word(it), "has to be one word that doesn't begin with @"
pub type Words = List<Word> where it.size > 0
pub type Contents = Text where was_utf8(it), "has to be UTF-8"

fn is_word(text: Str) -> Bool {
  not text.is_empty()
    and not text.starts_with("@")
    and was_utf8(text)
    and text.chars.all(c => not c.is_space() and not c.is_unsafe_to_print())
}

// An argument's invalid bytes arrive as escapes, which would be saved in their place.
fn was_utf8(text: Str) -> Bool { system.raw_name_bytes(text) == text.bytes }

expect is_word("permit/7") and is_word("O'Brien") and is_word("Zoë")
expect not is_word("") and not is_word("@7") and not is_word("a b") and not is_word("a\nb")
expect not is_word("a\u{1b}b") and not is_word("a\u{202e}b")
