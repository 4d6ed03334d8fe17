// Each open transaction's timeline: who began, split, joined, handed over or partly committed it,
// or dropped edits from it. The sheet prints it under "History". It's forgotten when the
// transaction closes, and has no part in the record or the `history` command.
//
// Every command replays the steps since the last checkpoint, so none may cost more as a timeline
// grows. Each event is therefore kept once, with links back, and only the sheet has to list them.
import bytes { Bytes }
import ./edits { Document, Number }
import ./steps { Name, Step }

pub data ChosenEdit { number: Number, document: Document }

// `serial` is the step's place among all of the store's, from 1. It orders events, since the clock
// may be set back. `chosen` describes the edits that the step picked out, which may no longer be
// open.
pub data Event { serial: Int, step: Step, chosen: List<ChosenEdit> }

// The links are the serials of the last event before this one, in its own transaction and in any
// that it joined to that.
data LinkedEvent { event: Event, previous: Int?, joined: Int? }

pub type Timelines {
  events: Map<Int, LinkedEvent>,  // by serial
  newest: Map<Name, Int>,         // the serial of each open transaction's last event
  // This counts every step, even one that leaves no event. See `State.steps_made`.
  pub readonly steps_made: Int,
}

pub Timelines is Bytes {
  version = 2
  steps_made as "last_serial"

  fn upgrade(take old: TimelinesV1) -> Timelines {
    var by_serial = Map<Int, Event>()
    for _, events in old.events {
      for event in events { _ = by_serial.get_or_insert_by(event.serial, () => event) }
    }

    var timelines = Timelines { events: Map(), newest: Map(), steps_made: old.last_serial }
    for serial in by_serial.keys().sorted() { timelines.link(by_serial[serial]) }
    timelines.newest.retain((name, _) => old.events.has(name))
    timelines
  }
}

// In an earlier build's checkpoint, each open transaction has its own copy of its events.
data TimelinesV1 { events: Map<Name, List<Event>>, last_serial: Int }

pub TimelinesV1 is Bytes

pub fn Timelines.new() -> Timelines { Timelines { events: Map(), newest: Map(), steps_made: 0 } }

// Returns an open transaction's events, oldest first.
pub fn Timelines.events_of(self, name: Str) -> List<read Event> {
  @leading_to([@newest[name]]).keys().sorted().map(serial => @events[serial].event)
}

// Notes a step that the store has accepted.
pub fn Timelines.note(edit self, step: Step, take chosen: List<ChosenEdit>) {
  @steps_made += 1
  match step.action {
    :read(_) | :release_reads | :change(_, _) | :old_write(_, _) => {}  // The edits show these.
    :begin | :commit_part(_) | :hand_over(_, _) | :split(_, _, _) | :join(_) | :drop(_) =>
      @link(Event { serial: @steps_made, step, chosen })
    :commit | :abort => @newest.swap_remove(step.transaction)
  }
}

fn Timelines.link(edit self, take event: Event) {
  (serial, name, action) = (event.serial, event.step.transaction, event.step.action)
  previous = if action is :begin { none } else { @newest.get(name) }
  joined = if action is :join(other) { @newest.swap_remove(other) } else { none }
  @newest[name] = serial
  if action is :split(_, into, _) { @newest[into] = serial }
  @events[serial] = LinkedEvent { event, previous, joined }
}

// Forgets the events that are in no open transaction's timeline.
pub fn Timelines.prune(edit self) {
  needed = @leading_to(@newest.values())
  @events.retain((serial, _) => needed.has(serial))
}

// Returns these serials, and all that they link back to.
fn Timelines.leading_to(self, take pending: List<Int>) -> Set<Int> {
  var found = Set<Int>()
  while pending.pop() is some(serial) {
    if found.has(serial) { continue }
    found.add(serial)
    linked = @events[serial]
    if linked.previous is some(earlier) { pending.push(earlier) }
    if linked.joined is some(earlier) { pending.push(earlier) }
  }

  found
}
