// Decides whether part of a transaction may commit ahead of the rest.
import ./edits { Edits, Number, clash, in_order, is_self_contained }
import ./locks { Locks, covers }

pub fn is_allowed(edits: Edits, part: Set<Number>) -> Bool {
  claim result == is_self_contained(edits, part)

  numbers = in_order(edits)
  var going_ahead = Locks {}
  for at, number in reverse numbers {
    invariant every j in at..numbers.size {
      not part.has(numbers[j]) or covers(going_ahead, edits[numbers[j]])
    }

    invariant every document in going_ahead.writes {
      any j in at..numbers.size {
        part.has(numbers[j]) and edits[numbers[j]].document == document
      }
    }

    invariant every document in going_ahead.reads {
      any j in at..numbers.size {
        part.has(numbers[j]) and edits[numbers[j]].reads.has(document)
      }
    }

    invariant every j in at..numbers.size {
      every i in at..j {
        if part.has(numbers[j]) and not part.has(numbers[i]) {
          not clash(edits[numbers[j]], edits[numbers[i]])
        }
      }
    }

    change = edits[number]
    if part.has(number) {
      going_ahead.add(change)
    } else if going_ahead.blocks_edit(change) {
      return false
    }
  }

  true
}
