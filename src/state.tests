import ./steps { Action }

fn State.act(edit self, transaction: Str, action: Action) {
  @apply(Step { operator: "ann", transaction, action, at: Moment.epoch() })
}

fn State.serials(self, name: Str) -> List<Int> {
  @timelines.events_of(name).map(event => event.serial)
}

test "both halves of a split keep the timeline, and a join lists it once" {
  var state = State()
  state.act("pump", :begin)
  state.act("pump", :change("order", "new seal"))
  state.act("pump", :split(Set.of([1]), "seal", "ann"))
  state.act("seal", :commit_part(Set.of([1])))
  expect state.serials("pump") == [1, 3] and state.serials("seal") == [1, 3, 4]

  state.act("pump", :join("seal"))
  expect state.serials("pump") == [1, 3, 4, 5]
  expect state.timelines.events_of("pump")[2].chosen
    == [ChosenEdit { number: 1, document: "order" }]
}

test "a name that's used again starts a new timeline" {
  var state = State()
  state.act("pump", :begin)
  state.act("pump", each(:commit, :abort))
  state.act("pump", :begin)
  expect state.serials("pump") == [3]
}
