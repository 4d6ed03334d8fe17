// How each open transaction came to be: who began, split, joined, handed over or partly committed
// it, or dropped edits from it.
//
// Every command replays the steps since the last checkpoint, so none may cost more as a history
// grows. Each event is therefore kept once, with links back, and only the sheet has to list them.
import bytes { Bytes }
import ./edits { Document, Number }
import ./steps { Name, Step }

pub data ChosenEdit { number: Number, document: Document }

// `serial` orders events, since the clock may be set back. `chosen` describes the edits that the
// step picked out, which may no longer be open.
pub data Event { serial: Int, step: Step, chosen: List<ChosenEdit> }

// The links are the serials of the last event before this one, in its own transaction and in any
// that it joined to that.
data LinkedEvent { event: Event, previous: Int?, joined: Int? }

pub type History {
  events: Map<Int, LinkedEvent>,  // by serial
  newest: Map<Name, Int>,         // the serial of each open transaction's last event
  last_serial: Int,
}

pub History is Bytes {
  version = 2

  fn upgrade(take old: HistoryV1) -> History {
    var by_serial = Map<Int, Event>()
    for _, events in old.events {
      for event in events { _ = by_serial.get_or_insert_by(event.serial, () => event) }
    }

    var history = History { events: Map(), newest: Map(), last_serial: old.last_serial }
    for serial in by_serial.keys().sorted() { history.link(by_serial[serial]) }
    history.newest.retain((name, _) => old.events.has(name))
    history
  }
}

// In an earlier build's checkpoint, each open transaction has its own copy of its events.
data HistoryV1 { events: Map<Name, List<Event>>, last_serial: Int }

pub HistoryV1 is Bytes

pub fn History.new() -> History { History { events: Map(), newest: Map(), last_serial: 0 } }

// Returns an open transaction's events, oldest first.
pub fn History.events_of(self, name: Str) -> List<read Event> {
  @leading_to([@newest[name]]).keys().sorted().map(serial => @events[serial].event)
}

// Counts every step since the store was made, including those that leave no event.
pub fn History.steps_made(self) -> Int { @last_serial }

// Notes a step that the store has accepted.
pub fn History.record(edit self, step: Step, take chosen: List<ChosenEdit>) {
  @last_serial += 1
  match step.action {
    :read(_) | :release_reads | :change(_, _) | :old_write(_, _) => {}  // The edits show these.
    :begin | :commit_part(_) | :hand_over(_, _) | :split(_, _, _) | :join(_) | :drop(_) =>
      @link(Event { serial: @last_serial, step, chosen })
    :commit | :abort => @newest.swap_remove(step.transaction)
  }
}

fn History.link(edit self, take event: Event) {
  (serial, name, action) = (event.serial, event.step.transaction, event.step.action)
  previous = if action is :begin { none } else { @newest.get(name) }
  joined = if action is :join(other) { @newest.swap_remove(other) } else { none }
  @newest[name] = serial
  if action is :split(_, into, _) { @newest[into] = serial }
  @events[serial] = LinkedEvent { event, previous, joined }
}

// Forgets the events that are in no open transaction's history.
pub fn History.prune(edit self) {
  needed = @leading_to(@newest.values())
  @events.retain((serial, _) => needed.has(serial))
}

// Returns these serials, and all that they link back to.
fn History.leading_to(self, take pending: List<Int>) -> Set<Int> {
  var found = Set<Int>()
  while pending.pop() is some(serial) {
    if found.has(serial) { continue }
    found.add(serial)
    linked = @events[serial]
    if linked.previous is some(earlier) { pending.push(earlier) }
    if linked.joined is some(earlier) { pending.push(earlier) }
  }

  found
}
