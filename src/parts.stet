// Decides whether part of a transaction may go: be committed early, split off or dropped.
//
// Each purpose has a pair of functions. `may_…` is the rule, stated plainly for the claims, and
// `can_…` is the quick test that's proved to match it. Don't merge them, or one slip would change
// both.
import ./dependencies { Purpose }
import ./edits { Document, Number, clash, in_order }
import ./locks { Locks, covers }
import ./steps { Refusal }
import ./work { Work }

pub spec fn may_go(work: Work, part: Set<Number>, purpose: Purpose) -> Bool {
  (every number in part { work.edits.has(number) }) and match purpose {
    :commit => may_commit(work, part)
    :split => may_split_off(work, part)
    :drop => may_drop(work, part)
  }
}

// Refuses if the part can't go. `name` is that of the work's transaction.
pub fn check(name: Str, work: Work, part: Set<Number>, purpose: Purpose) {
  claim succeeds == may_go(work, part, purpose)

  for number in part {
    if not work.edits.has(number) { fail Refusal.no_such_edit(name, number) }
  }

  can_go = match purpose {
    :commit => can_commit(work, part)
    :split => can_split_off(work, part)
    :drop => can_drop(work, part)
  }

  if not can_go { fail refusal(name, work, part, purpose) }
}

// Says why a part can't go. A standing read comes first, since the extras wouldn't be enough while
// it's there.
fn refusal(name: Str, work: Work, part: Set<Number>, purpose: Purpose) -> Refusal {
  extras = dependencies.extras(work.edits, part, purpose)
  held = held_by_standing_reads(work, purpose)
  for number in part.keys() + extras.map(extra => extra.number) {
    if held.has(number) { return :standing_read(name, work.edits[number].document) }
  }

  :needs_extras(extras)
}

// A standing read's lock keeps every edit to its document from being split off. It only saw the
// newest, so the older ones can be dropped.
fn held_by_standing_reads(work: Work, purpose: Purpose) -> Set<Number> {
  match purpose {
    :commit => Set()
    :split => Set.of(under_standing_reads(work))
    :drop => {
      newest = Map.of(under_standing_reads(work), number => (work.edits[number].document, number))
      Set.of(newest.values())
    }
  }
}

// Returns the edits to documents that have a standing read, oldest first.
fn under_standing_reads(work: Work) -> List<Number> {
  in_order(work.edits).filter(number => work.standing_reads.has(work.edits[number].document))
}

// No edit in the part depends on an edit outside it.
spec fn may_commit(work: Work, part: Set<Number>) -> Bool {
  every later, inside in work.edits {
    every earlier, outside in work.edits {
      if part.has(later) and not part.has(earlier) and earlier < later {
        not clash(inside, outside)
      }
    }
  }
}

pub fn can_commit(work: Work, part: Set<Number>) -> Bool {
  claim result == may_commit(work, part)

  edits = work.edits
  numbers = in_order(edits)
  var going_ahead = Locks {}
  for at, number in reverse numbers {
    invariant every j in at..numbers.size {
      not part.has(numbers[j]) or covers(going_ahead, edits[numbers[j]])
    }

    invariant every document in going_ahead.writes {
      any j in at..numbers.size {
        part.has(numbers[j]) and edits[numbers[j]].document == document
      }
    }

    invariant every document in going_ahead.reads {
      any j in at..numbers.size {
        part.has(numbers[j]) and edits[numbers[j]].reads.has(document)
      }
    }

    invariant every j in at..numbers.size {
      every i in at..j {
        if part.has(numbers[j]) and not part.has(numbers[i]) {
          not clash(edits[numbers[j]], edits[numbers[i]])
        }
      }
    }

    change = edits[number]
    if part.has(number) {
      going_ahead.add(change)
    } else if going_ahead.blocks_edit(change) {
      prove any j in at + 1..numbers.size {
        part.has(numbers[j]) and clash(edits[numbers[j]], change)
      }

      prove not may_commit(work, part)
      return false
    }
  }

  true
}

// Neither side depends on the other, and the part has no edit to a document with a standing read.
pub spec fn may_split_off(work: Work, part: Set<Number>) -> Bool {
  every number, moved in work.edits {
    if part.has(number) {
      not work.standing_reads.has(moved.document)
        and every other, left in work.edits { part.has(other) or not clash(moved, left) }
    }
  }
}

fn can_split_off(work: Work, part: Set<Number>) -> Bool {
  claim result == may_split_off(work, part)

  moving = Locks.of(work.edits.filter((number, _) => part.has(number)))
  not moving.writes.has_any(work.standing_reads)
    and work.edits.all((number, left) => part.has(number) or not moving.blocks_edit(left))
}

// No standing read, and no edit outside the part, saw the result of an edit in it.
spec fn may_drop(work: Work, part: Set<Number>) -> Bool {
  every source in part {
    not work.was_seen_by_standing_read(source)
      and every reader, _ in work.edits { part.has(reader) or not work.was_seen_by(source, reader) }
  }
}

fn can_drop(work: Work, part: Set<Number>) -> Bool {
  claim result == may_drop(work, part)

  numbers = in_order(work.edits)
  prove every number, _ in work.edits {
    any j in 0..numbers.size { numbers[j] == number }
  }

  prove every j in 0..numbers.size { work.edits.has(numbers[j]) }
  var withdrawn = Set<Document>()  // Those whose newest edit so far is in the part.
  for at, number in numbers {
    invariant every document in withdrawn {
      any i in 0..at {
        part.has(numbers[i]) and work.edits[numbers[i]].document == document and every j in 0..at {
          numbers[j] <= numbers[i] or work.edits[numbers[j]].document != document
        }
      }
    }

    invariant every i in 0..at {
      not part.has(numbers[i]) or withdrawn.has(work.edits[numbers[i]].document) or any j in 0..at {
        numbers[j] > numbers[i]
          and work.edits[numbers[j]].document == work.edits[numbers[i]].document
      }
    }

    invariant every j in 0..at {
      part.has(numbers[j]) or every source in part { not work.was_seen_by(source, numbers[j]) }
    }

    change = work.edits[number]
    if part.has(number) {
      withdrawn.add(change.document)
    } else if withdrawn.has_any(change.reads) {
      prove every earlier, _ in work.edits {
        earlier >= number or any j in 0..at { numbers[j] == earlier }
      }

      prove any document in withdrawn { change.reads.has(document) }
      prove any source in part { work.was_seen_by(source, number) }
      return false
    } else {
      withdrawn.swap_remove(change.document)
    }
  }

  prove every document in withdrawn {
    not work.standing_reads.has(document)
      or any source in part { work.was_seen_by_standing_read(source) }
  }

  not withdrawn.has_any(work.standing_reads)
}
