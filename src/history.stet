// How each open transaction came to be: who began, split, joined, handed over or partly committed
// it, or dropped edits from it.
import bytes { Bytes }
import cost
import ./edits { Document, Number }
import ./steps { Name, Step }

pub data ChosenEdit { number: Number, document: Document }

// `serial` orders events, since the clock may be set back. `chosen` describes the edits that the
// step picked out, which may no longer be open.
pub data Event { serial: Int, step: Step, chosen: List<ChosenEdit> }

pub type History { events: Map<Name, List<Event>>, last_serial: Int }

pub History is Bytes

pub fn History.new() -> History { History { events: Map(), last_serial: 0 } }

// Returns an open transaction's events, oldest first.
pub fn History.events_of(self, name: Str) -> [Event] { @events[name] }

// Counts every step since the store was made, including those that leave no event.
pub fn History.steps_made(self) -> Int { @last_serial }

spec fn size_of_names(step: Step) -> Int {
  step.transaction.size
    + if step.action is :split(_, other, _) | :join(other) { other.size } else { 0 }
}

// Notes a step that the store has accepted.
pub fn History.record(edit self, take step: Step, take chosen: List<ChosenEdit>) {
  // Its work doesn't depend on how long any history is.
  claim cost.steps() <= 100 + 10 * size_of_names(old step)

  @last_serial += 1
  name = step.transaction
  event = Event { serial: @last_serial, step, chosen }
  match step.action {
    :read(_) | :release_reads | :change(_, _) | :old_write(_, _) => {}  // The edits show these.
    :begin => @events[name] = [event]
    :commit_part(_) | :hand_over(_, _) | :drop(_) => @events[name].push(event)
    :split(_, into, _) => {
      @events[name].push(event)
      @events[into] = copy @events[name]
    }
    :join(other) => {
      theirs = @events.swap_remove(other) else panic("every open transaction has a history")
      edit merged = @events[name]
      merged.append(theirs + [event])
      merged.sort_by(each => each.serial)
      merged.dedup_by(each => each.serial)  // The two share the events from before a split.
    }
    :commit | :abort => @events.swap_remove(name)
  }
}
