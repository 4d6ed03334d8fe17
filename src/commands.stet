// The commands that operators type. The comments beside them are the help.
import cli
import system

pub type Command =
  | init  // make an empty store
  | begin(transaction: Word)  // open a transaction
  | read(transaction: Word, documents: Words)  // read and lock documents for the next edit
  | release(transaction: Word)  // give up the reads that no edit has used
  | set(transaction: Word, document: Word, text: Contents)  // an edit that writes a document
  | delete(transaction: Word, document: Word)  // an edit that deletes one
  | commit(transaction: Word)  // commit every edit, and close the transaction
  | abort(transaction: Word)  // drop every open edit, and close the transaction
  | get(document: Word)  // print a committed document
  | list  // print all the committed documents
  | sheet  // print the handover sheet

pub Command is cli.Cli

// The name of an operator, a transaction or a document.
pub type Word = Text where is_word(it), "has to be one word that doesn't begin with @"
pub type Words = List<Word> where it.size > 0
pub type Contents = Text where was_utf8(it), "has to be UTF-8"

fn is_word(text: Str) -> Bool {
  not text.is_empty()
    and not text.starts_with("@")
    and was_utf8(text)
    and text.chars.all(c => not c.is_space() and not c.is_unsafe_to_print())
}

// An argument's invalid bytes arrive as escapes, which would be saved in their place.
fn was_utf8(text: Str) -> Bool { system.raw_name_bytes(text) == text.bytes }

expect is_word("permit/7") and is_word("O'Brien") and is_word("Zoë")
expect not is_word("") and not is_word("@7") and not is_word("a b") and not is_word("a\nb")
