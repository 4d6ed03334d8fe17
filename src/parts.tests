import ./samples { edits_of }

fn allows(sketches: [Str], part: [Number]) -> Bool {
  can_commit(Work.of(edits_of(sketches)), Set.of(part))
}

test "an edit can't commit before the one whose text it read" {
  expect not allows(["isolation", "permit isolation"], [2])
  expect allows(["isolation", "permit isolation"], [1])
}

test "an edit can't commit before the one that it overwrote" {
  expect not allows(["permit", "permit"], [2])
  expect allows(["permit", "permit"], [1])
}

test "an edit can't commit before one that read the text that it replaces" {
  expect not allows(["permit isolation", "isolation"], [2])
  expect allows(["permit isolation", "isolation"], [1])
}

test "edits that only read the same document commit in either order" {
  expect allows(["permit rules", "log rules"], [each(1, 2)])
}
