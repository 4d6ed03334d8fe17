// The phrases that replies and the handover sheet share.
import json
import time
import ./dependencies { Link }
import ./edits { Edit, Number }
import ./steps { Refusal }

pub fn numbers(edits: [Number]) -> Text {
  if edits.is_empty() { "no edits" } else { edits.sorted().map(number => "@{number}").join(" ") }
}

// Returns a document's exact text as a JSON string. It escapes more than JSON has to, so that the
// text can't pass for a line of the sheet or drive the terminal.
pub fn quoted(text: Str) -> Text {
  var shown = ""
  for c in json.quote(text).chars {
    if c.is_unsafe_to_print() {
      for unit in "{c}".to_utf16() { shown.add("\\u{unit.hex(4)}") }
    } else {
      shown.push_char(c)
    }
  }

  shown
}

pub fn change(made: Edit) -> Text {
  if made.text is some(text) {
    "set {made.document} {quoted(text)}"
  } else {
    "delete {made.document}"
  }
}

pub fn heading(number: Number, made: Edit) -> Text { "@{number} by {made.author}: {change(made)}" }

pub fn timestamp(at: Moment) -> Text {
  clock = time.time_of_day(at)
  "{time.date(at)} {clock.hour.zero_pad(2)}:{clock.minute.zero_pad(2)} UTC"
}

pub fn dependency(link: Link) -> Text {
  match link.cause {
    :read_its_text => "@{link.later} read {link.document} as @{link.earlier} left it"
    :overwrote_it => "@{link.later} changed {link.document} after @{link.earlier} changed it"
    :replaced_what_it_read => "@{link.later} changed {link.document} after @{link.earlier} read it"
  }
}

pub fn refusal(reason: Refusal) -> Text {
  match reason {
    :not_open(name) => "no transaction called {name} is open"
    :already_open(name) => "a transaction called {name} is already open"
    :not_owner(name, owner) => "{name} belongs to {owner}"
    :locked(document, name, owner) => "{document} is locked by {name}, which belongs to {owner}"
    :no_such_edit(name, number) => "{name} has no edit @{number}"
    :needs_extras(extras) => {
      reasons = extras.map(extra => "\n  {dependency(extra.link)}").join("")
      "{numbers(extras.map(extra => extra.number))} must go with this part{reasons}"
    }
    :standing_read(name, document) =>
      "{name} has read {document} for its next edit, so release the read first"
    :joins_itself => "a transaction can't be joined to itself"
  }
}
