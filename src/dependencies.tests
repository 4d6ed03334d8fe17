import ./parts { can_commit }
import ./samples { edits_of }
import ./work { Work }

test "each kind of dependency is found, with its document" {
  expect links(edits_of(["isolation", "permit isolation", "isolation"])) == [
    Link { later: 2, earlier: 1, document: "isolation", cause: :read_its_text },
    Link { later: 3, earlier: 1, document: "isolation", cause: :overwrote_it },
    Link { later: 3, earlier: 2, document: "isolation", cause: :replaced_what_it_read },
  ]
}

test "a commit pulls in earlier edits, and a split later ones too" {
  edits = edits_of(["isolation", "permit isolation", "log", "order permit"])
  expect extras(edits, Set.of([4]), :commit).map(extra => extra.number) == [1, 2]
  expect extras(edits, Set.of([1]), :commit).is_empty()
  expect extras(edits, Set.of([1]), :split).map(extra => extra.number) == [2, 4]
  expect extras(edits, Set.of([3]), :split).is_empty()
}

test "a drop pulls in the edits that read it, and those that read them" {
  edits = edits_of(["isolation", "permit isolation", "order permit", "isolation", "log isolation"])
  expect extras(edits, Set.of([1]), :drop).map(extra => extra.number) == [2, 3]
  expect extras(edits, Set.of([3]), :drop).is_empty()
}

type Paper = permit | isolation | order | log | rules
data Sketch { writes: Paper, reads: Paper?, also_reads: Paper?, is_chosen: Bool }
type Sketches = List<Sketch> where it.size <= 7  // Every subset of them is tried.

fn Sketch.text(self) -> Text {
  "{@writes.name} {@reads?.name else ""} {@also_reads?.name else ""}"
}

fn is_valid(edits: Edits, part: Set<Number>, purpose: Purpose) -> Bool {
  work = Work.of(edits)
  rest = Set.of(edits.keys()).difference(part)
  match purpose {
    :commit => can_commit(work, part)
    :split => can_commit(work, part) and can_commit(work, rest)
    :drop => rest.all(reader => not part.has_any(seen_by(edits, reader)))
  }
}

fn seen_by(edits: Edits, reader: Number) -> Set<Number> {
  Set.of(edits[reader].reads.filter_map(document => {
    edits.keys().filter(number => number < reader and edits[number].document == document).max()
  }))
}

fn subsets(numbers: [Number]) -> List<Set<Number>> {
  var found: List<Set<Number>> = [Set()]
  for number in numbers {
    found.append(found.map(subset => subset.union(Set.of([number]))))
  }

  found
}

test "the extras are enough, and no valid part does without one" (
  sketches: Sketches,
  purpose: Purpose,
) {
  texts = sketches.map(sketch => sketch.text())
  edits = edits_of(texts.map(text => text[..]))
  part = Set.of(edits.keys().filter(number => sketches[number - 1].is_chosen))
  suggested = extras(edits, part, purpose).map(extra => extra.number)
  whole = part.union(Set.of(suggested))

  expect whole.size == part.size + suggested.size
  expect is_valid(edits, whole, purpose)
  for other in subsets(edits.keys()) {
    if other.has_all(part) and is_valid(edits, other, purpose) { expect other.has_all(whole) }
  }
}
