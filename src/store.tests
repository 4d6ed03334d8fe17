import ./steps { Action }

fn Store.act(edit self, operator: Str, transaction: Str, action: Action) {
  @apply(Step { operator, transaction, action, at: Moment.epoch() })
}

// Ann's "pump" has an isolation (1), a permit that read it (2) and an order (3). Bob's "fan" is
// empty.
fn day_shift() -> Store {
  var store = Store()
  store.act("ann", "pump", :begin)
  store.act("ann", "pump", :write("isolation", "breaker open"))
  store.act("ann", "pump", :read(["isolation", "rules"]))
  store.act("ann", "pump", :write("permit", "draft"))
  store.act("ann", "pump", :write("order", "new seal"))
  store.act("bob", "fan", :begin)
  store
}

test "edits are private until they commit" {
  var store = day_shift()
  expect store.documents.is_empty() and store.text_seen_by("pump", "permit") == "draft"
  store.act("ann", "pump", :write("order", none))
  store.act("ann", "pump", :commit)
  expect store.documents == Map.of_pairs([("isolation", "breaker open"), ("permit", "draft")])
  expect store.act("ann", "pump", :commit) fails :not_open("pump")
}

test "locks keep others out until an abort drops the edits" {
  var store = day_shift()
  expect store.act("bob", "fan", :read(["log", "permit"])) fails :locked("permit", "pump", "ann")
  expect store.act("bob", "fan", :write("rules", "none")) fails :locked("rules", "pump", "ann")
  store.act("bob", "fan", :read(["rules"]))
  store.act("ann", "pump", :abort)
  store.act("bob", "fan", :write("rules", "none"))
  expect store.documents.is_empty()
}

test "a transaction is its owner's alone" {
  var store = day_shift()
  expect store.act("bob", "pump", :abort) fails :not_owner("pump", "ann")
  expect store.act("bob", "pump", :begin) fails :already_open("pump")
}
