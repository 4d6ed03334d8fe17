import ./samples { edits_of }

fn can_coexist(mine: Str, theirs: Str) -> Bool {
  Locks.of(edits_of([mine])).is_compatible(Locks.of(edits_of([theirs])))
}

test "an edit locks what it wrote and what it read" {
  locks = Locks.of(edits_of(["permit isolation", "log"]))
  expect locks.writes.keys() == ["permit", "log"]
  expect locks.reads.keys() == ["isolation"]
}

test "readers share a document, and a writer shares it with nobody" {
  expect can_coexist("permit isolation", "log isolation")
  expect not can_coexist("permit", "permit")
  expect not can_coexist("permit isolation", "isolation")
  expect not can_coexist("isolation", "permit isolation")
}
