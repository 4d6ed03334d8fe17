// Words what's on record, for the commands `history` and `stale`.
import ./record_entries { Committed }
import ./record_index { RecordIndex }
import ./wording

// It's empty if the document has nothing on record.
pub fn history(index: RecordIndex, document: Str, with_times: Bool) -> List<Text> {
  var lines = List<Text>()
  if index.inherited.get(document) is some(text) {
    lines.push("before the record: {wording.quoted(text)}")
  }

  for committed in index.edits_to(document) {
    lines.append(entry_lines(index, committed, with_times))
  }

  lines
}

fn entry_lines(index: RecordIndex, committed: Committed, with_time: Bool) -> List<Text> {
  change = committed.change
  var lines: List<Text> = [wording.heading(committed.number, change)]
  for document in change.reads.keys().sorted() {
    lines.push(match index.seen_by(committed.number, document) {
      some(seen) => "  read {document} as @{seen} left it"
      none => "  read {document}, with no edit on record"
    })
  }

  former = change.former_owners.map(owner => "{owner else "..."}, ").join("")
  lines.push("  held by {former}{committed.committer}")

  time = if with_time { " at {wording.timestamp(committed.at)}" } else { "" }
  lines.push("  committed by {committed.committer} from {committed.transaction}{time}")
  lines
}

pub fn stale(index: RecordIndex) -> List<Text> {
  found = index.stale()
  if found.is_empty() { return ["nothing is stale"] }
  found.map(
    each => "{each.document}: @{each.reader} read {each.source}, since changed by @{each.changed_by}"
  )
}
