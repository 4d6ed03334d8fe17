// Decides whether part of a transaction may commit ahead of the rest.
import ./edits { Edits, Number, clash, in_order, is_self_contained }
import ./locks { Locks, covers }

pub fn is_allowed(edits: Edits, part: Set<Number>) -> Bool {
  claim result == is_self_contained(edits, part)

  numbers = in_order(edits)
  var left_behind = Locks {}
  for at, number in numbers {
    invariant every i in 0..at {
      part.has(numbers[i]) or covers(left_behind, edits[numbers[i]])
    }

    invariant every document in left_behind.writes {
      any i in 0..at {
        not part.has(numbers[i]) and edits[numbers[i]].document == document
      }
    }

    invariant every document in left_behind.reads {
      any i in 0..at {
        not part.has(numbers[i]) and edits[numbers[i]].reads.has(document)
      }
    }

    invariant every j in 0..at {
      every i in 0..j {
        if part.has(numbers[j]) and not part.has(numbers[i]) {
          not clash(edits[numbers[j]], edits[numbers[i]])
        }
      }
    }

    change = edits[number]
    if not part.has(number) {
      left_behind.add(change)
    } else if left_behind.blocks_write(change.document)
        or change.reads.any(document => left_behind.blocks_read(document)) {
      return false
    }
  }

  true
}
