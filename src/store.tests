import ./dependencies
import ./steps { Action }

fn Store.act(edit self, operator: Str, transaction: Str, action: Action) {
  _ = @apply(Step { operator, transaction, action, at: Moment.epoch() })
}

// Ann's "pump" has an isolation (1), a permit that read it (2) and an order (3). Bob's "fan" is
// empty.
fn day_shift() -> Store {
  var store = Store()
  store.act("ann", "pump", :begin)
  store.act("ann", "pump", :change("isolation", "breaker open"))
  store.act("ann", "pump", :read(["isolation", "rules"]))
  store.act("ann", "pump", :change("permit", "draft"))
  store.act("ann", "pump", :release_reads)
  store.act("ann", "pump", :change("order", "new seal"))
  store.act("bob", "fan", :begin)
  store
}

test "edits are private until they commit" {
  var store = day_shift()
  expect store.documents.is_empty() and store.text_seen_by("pump", "permit") == "draft"
  store.act("ann", "pump", :change("order", none))
  store.act("ann", "pump", :commit)
  expect store.documents == Map.of_pairs([("isolation", "breaker open"), ("permit", "draft")])
  expect store.act("ann", "pump", :commit) fails :not_open("pump")
}

test "locks keep others out until an abort drops the edits" {
  var store = day_shift()
  expect store.act("bob", "fan", :read(["log", "permit"])) fails :locked("permit", "pump", "ann")
  expect store.act("bob", "fan", :change("rules", "none")) fails :locked("rules", "pump", "ann")
  store.act("bob", "fan", :read(["rules"]))
  store.act("ann", "pump", :abort)
  store.act("bob", "fan", :change("rules", "none"))
  expect store.documents.is_empty()
}

test "a transaction is its owner's alone" {
  var store = day_shift()
  expect store.act("bob", "pump", :abort) fails :not_owner("pump", "ann")
  expect store.act("bob", "pump", :begin) fails :already_open("pump")
}

test "a handover commits the finished part, and passes on the rest with its locks" {
  var store = day_shift()
  store.act("ann", "pump", :hand_over("cy", Set.of([1, 3])))
  expect store.documents.keys() == ["isolation", "order"]
  expect store.open["pump"].work.edits.keys() == [2]
  expect store.act("ann", "pump", :commit) fails :not_owner("pump", "cy")

  // The permit read the isolation, so that can be read now, but still can't be changed.
  store.act("bob", "fan", :read(["isolation"]))
  expect store.act("bob", "fan", :change("isolation", none)) fails :locked(
    "isolation",
    "pump",
    "cy",
  )
  expect store.act("bob", "fan", :read(["permit"])) fails :locked("permit", "pump", "cy")
  store.act("bob", "fan", :change("order", "two seals"))
}

test "a part that depends on the rest isn't committed" {
  var store = day_shift()
  action: Action = each(:commit_part(Set.of([2])), :hand_over("cy", Set.of([2])))
  expect store.act("ann", "pump", action) fails :needs_extras([
    dependencies.Extra { number: 1, .. },
  ])
  expect store == day_shift()
}

test "a part can't name another transaction's edit" {
  var store = day_shift()
  expect store.act("bob", "fan", :commit_part(Set.of([3]))) fails :no_such_edit("fan", 3)
}

test "a split gives an independent part to another owner, still locked" {
  var store = day_shift()
  store.act("ann", "pump", :split(Set.of([3]), "seal", "cy"))
  store.act("ann", "pump", :abort)
  expect store.act("bob", "fan", :read(["order"])) fails :locked("order", "seal", "cy")
  store.act("cy", "seal", :commit)
  expect store.documents.keys() == ["order"]
}

test "a split can't part edits of which either depends on the other" {
  var store = day_shift()
  expect store.act("ann", "pump", :split(Set.of([each(1, 2)]), "half", "cy")) fails :needs_extras([
    _,
  ])
  expect store.act("ann", "pump", :split(Set.of([3]), "fan", "cy")) fails :already_open("fan")
}

test "a split can't take away an edit to a document with a standing read" {
  var store = day_shift()
  split: Action = :split(Set.of([3]), "seal", "cy")
  store.act("ann", "pump", :read(["order"]))
  expect store.act("ann", "pump", split) fails :standing_read("pump", "order")
  store.act("ann", "pump", :release_reads)
  store.act("ann", "pump", split)
}

test "only the owner of both transactions joins them, and their locks go along" {
  var store = day_shift()
  expect store.act("bob", "fan", :join("pump")) fails :not_owner("pump", "ann")
  expect store.act("bob", "fan", :join("fan")) fails :joins_itself
  store.act("ann", "pump", :hand_over("bob", Set()))
  store.act("bob", "fan", :join("pump"))
  store.act("ann", "pump", :begin)
  expect store.act("ann", "pump", :change("rules", none)) fails :locked("rules", "fan", "bob")
}

test "a drop frees just the locks that only its edits needed" {
  var store = day_shift()
  store.act("ann", "pump", :read(["rota"]))
  store.act("ann", "pump", :drop(Set.of([2])))
  expect store.open["pump"].work.edits.keys() == [1, 3] and store.documents.is_empty()
  for document in ["permit", "rules"] { store.act("bob", "fan", :change(document, none)) }
  for document in ["isolation", "order", "rota"] {
    expect store.act("bob", "fan", :change(document, none)) fails :locked(_, "pump", "ann")
  }
}

test "after a drop, a transaction sees its newest edit that's left, or else the committed text" {
  var store = day_shift()
  store.act("ann", "pump", :commit_part(Set.of([3])))
  for number in 4..=6 { store.act("ann", "pump", :change("order", "{number} seals")) }
  for (number, seen) in [(5, "6 seals"), (6, "4 seals"), (4, "new seal")] {
    store.act("ann", "pump", :drop(Set.of([number])))
    expect store.text_seen_by("pump", "order") == seen
  }
}

test "a drop takes nothing unless all of its edits are there, and are its owner's" {
  var store = day_shift()
  expect store.act("ann", "pump", :drop(Set.of([3, 4]))) fails :no_such_edit("pump", 4)
  expect store.act("bob", "fan", :drop(Set.of([3]))) fails :no_such_edit("fan", 3)
  expect store.act("bob", "pump", :drop(Set.of([3]))) fails :not_owner("pump", "ann")
  expect store == day_shift()
}

test "an edit that another has read is only dropped along with it" {
  var store = day_shift()
  expect store.act("ann", "pump", :drop(Set.of([1]))) fails :needs_extras([
    dependencies.Extra { number: 2, .. },
  ])
  expect store == day_shift()
  store.act("ann", "pump", :drop(Set.of([1, 2])))
}

test "a standing read keeps the edit that it saw from being dropped, and no older one" {
  var store = day_shift()
  store.act("ann", "pump", :change("order", each(none, "two seals")))
  store.act("ann", "pump", :read(["order"]))
  store.act("ann", "pump", :drop(Set.of([3])))
  expect store.act("ann", "pump", :drop(Set.of([4]))) fails :standing_read("pump", "order")
  store.act("ann", "pump", :release_reads)
  store.act("ann", "pump", :drop(Set.of([4])))
}

test "a standing read is the reason given just if it saw an edit that would have to go" {
  var store = day_shift()
  store.act("ann", "pump", :read(["permit"]))
  expect store.act("ann", "pump", :drop(Set.of([1]))) fails :standing_read("pump", "permit")
  store.act("ann", "pump", :release_reads)
  store.act("ann", "pump", :change("permit", "signed"))
  store.act("ann", "pump", :read(["permit"]))
  expect store.act("ann", "pump", :drop(Set.of([1]))) fails :needs_extras([_])
}
