// Edit 1 writes the isolation, 2 writes the permit from it, and a read of the rules stands.
fn permit_work() -> Work {
  var work = Work()
  work.add(1, "ann", "isolation", "breaker open")
  work.note_reads(["isolation"])
  work.add(2, "ann", "permit", "draft")
  work.release_reads()
  work.note_reads(["rules"])
  work
}

test "a read belongs to each later edit, up to one of that document" {
  var work = permit_work()
  work.add(3, "ann", "permit", none)
  expect work.latest("permit") == work.edits[3]
  expect work.latest("rules") is none

  work.add(4, "ann", "rules", "edition 5")
  work.add(5, "ann", "log", "quiet")
  expect work.edits.map((_, change) => change.reads.keys())
    == [[], ["isolation"], ["rules"], ["rules"], []]
}

test "each side of a division keeps the locks that it needs, and no others" {
  var rest = permit_work()
  part = rest.remove(Set.of([1]))
  expect part.locks.writes.keys() == ["isolation"] and part.locks.reads.is_empty()
  expect rest.locks.writes.keys() == ["permit"]
  expect rest.locks.reads.keys() == ["isolation", "rules"]
}

test "absorbing undoes a division" {
  var rest = permit_work()
  var whole = rest.remove(Set.of([each(1, 2)]))
  whole.absorb(rest)
  expect whole == permit_work()
}

test "releasing reads keeps the locks that edits need" {
  var work = permit_work()
  work.note_reads(["isolation"])
  work.release_reads()
  expect work.standing_reads.is_empty() and work.locks.reads.keys() == ["isolation"]
}
