// The handover sheet: every open transaction, with its owner, edits, locks and timeline.
import unicode
import ./dependencies
import ./edits { Document, in_order }
import ./state { State }
import ./timelines { Event }
import ./wording
import ./work { Work }

pub fn lines(state: State) -> List<Text> {
  open = state.store.open
  var sheet: List<Text> = ["HANDOVER SHEET", ""]
  if open.is_empty() { return sheet + ["No work is open."] }

  names = open.keys().sorted_by(name => (open[name].owner, name))
  var summary: List<List<Text>> = [["Owner", "Transaction", "Open edits"]]
  for name in names {
    summary.push([open[name].owner, name, "{open[name].work.edits.size}"])
  }

  for row in unicode.format_table(summary, []).lines() { sheet.push(row) }

  for name in names {
    sheet.append(["", "{name}, owned by {open[name].owner}"])
    sheet.append(section("Edits", edit_lines(open[name].work)))
    sheet.append(section("Locks", lock_lines(open[name].work)))
    sheet.append(section("History", state.timelines.events_of(name).map(event_line)))
  }

  sheet
}

fn section(title: Str, body: [Text]) -> List<Text> {
  if body.is_empty() { [] } else { ["  {title}"] + body.map(line => "    {line}") }
}

fn listed(documents: Set<Document>) -> Text { documents.keys().sorted().join(", ") }

fn edit_lines(work: Work) -> List<Text> {
  links_from = dependencies.links(work.edits).group_by(link => link.later)
  var body = List<Text>()
  for number in in_order(work.edits) {
    change = work.edits[number]
    body.push(wording.heading(number, change))
    if not change.reads.is_empty() { body.push("  read {listed(change.reads)}") }
    if links_from.get(number) is some(links) {
      body.push("  depends on {wording.numbers(Set.of(links.map(link => link.earlier)).keys())}")
    }
  }

  if not work.standing_reads.is_empty() {
    body.push("read for the next edit: {listed(work.standing_reads)}")
  }

  body
}

fn lock_lines(work: Work) -> List<Text> {
  only_read = work.locks.reads.difference(work.locks.writes)
  work.locks.writes.keys().sorted().map(document => "write  {document}")
    + only_read.keys().sorted().map(document => "read   {document}")
}

fn event_line(event: Event) -> Text {
  step = event.step
  name = step.transaction
  chosen = event.chosen.map(each => "@{each.number} ({each.document})").join(", ")
  deed = match step.action {
    :begin => "began {name}"
    :commit_part(_) => "committed {chosen} from {name}"
    :hand_over(to, _) if chosen.is_empty() => "handed {name} to {to}"
    :hand_over(to, _) => "committed {chosen} and handed {name} to {to}"
    :split(_, into, owner) => "split {chosen} from {name} into {into} for {owner}"
    :join(other) => "joined {other} into {name}"
    :drop(_) => "dropped {chosen} from {name}"
    :read(_) | :release_reads | :change(_, _) | :old_write(_, _) | :commit | :abort =>
      panic("a timeline leaves these out")
  }

  "{wording.timestamp(step.at)}  {step.operator} {deed}"
}
