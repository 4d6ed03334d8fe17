import ./steps { Action, Step }

fn State.act(edit self, hour: Int, operator: Str, action: Action) {
  @apply(Step { operator, transaction: "pump", action, at: Moment.epoch() + 1h * hour })
}

expect lines(State()) == ["HANDOVER SHEET", "", "No work is open."]

test "the sheet lists owners, edits, locks and timelines" {
  var state = State()
  state.act(6, "ann", :begin)
  state.act(7, "ann", :change("isolation", "breaker open"))
  state.act(8, "ann", :read(["isolation"]))
  state.act(8, "ann", :change("permit", "draft\nunsigned"))
  state.act(8, "ann", :release_reads)
  state.act(14, "ann", :hand_over("cy", Set.of([1])))
  state.act(15, "cy", :change("permit", none))
  state.act(15, "cy", :change("order", "new seal"))
  state.act(16, "cy", :split(Set.of([4]), "seal", "bob"))
  state.act(17, "cy", :read(["rules"]))
  expect lines(state).join("\n") == """
    HANDOVER SHEET

    Owner  Transaction  Open edits
    bob    seal         1
    cy     pump         2

    seal, owned by bob
      Edits
        @4 by cy: set order "new seal"
      Locks
        write  order
      History
        1970-01-01 06:00 UTC  ann began pump
        1970-01-01 14:00 UTC  ann committed @1 (isolation) and handed pump to cy
        1970-01-01 16:00 UTC  cy split @4 (order) from pump into seal for bob

    pump, owned by cy
      Edits
        @2 by ann: set permit "draft\\nunsigned"
          read isolation
        @3 by cy: delete permit
          depends on @2
        read for the next edit: rules
      Locks
        write  permit
        read   isolation
        read   rules
      History
        1970-01-01 06:00 UTC  ann began pump
        1970-01-01 14:00 UTC  ann committed @1 (isolation) and handed pump to cy
        1970-01-01 16:00 UTC  cy split @4 (order) from pump into seal for bob
    """
}

test "a join lists both timelines in the order of their steps, even if the clock was set back" {
  var state = State()
  steps: List<(Duration, Text, Text, Action)> = [
    (9h + 5m, "ann", "pump", :begin),
    (9h + 10m, "bob", "fan", :begin),
    (9h + 15m, "ann", "pump", :change("order", "new seal")),
    (9h + 20m, "ann", "pump", :change("log", "quiet")),
    (9h + 25m, "ann", "pump", :commit_part(Set.of([2, 1]))),
    (8h + 30m, "bob", "fan", :hand_over("ann", Set())),
    (47h + 59m, "ann", "fan", :join("pump")),
  ]
  for (elapsed, operator, transaction, action) in steps {
    state.apply(Step { operator, transaction, action, at: Moment.epoch() + elapsed })
  }

  expect lines(state).join("\n") == """
    HANDOVER SHEET

    Owner  Transaction  Open edits
    ann    fan          0

    fan, owned by ann
      History
        1970-01-01 09:05 UTC  ann began pump
        1970-01-01 09:10 UTC  bob began fan
        1970-01-01 09:25 UTC  ann committed @1 (order), @2 (log) from pump
        1970-01-01 08:30 UTC  bob handed fan to ann
        1970-01-02 23:59 UTC  ann joined pump into fan
    """
}

test "an edit lists each one that it depends on directly, once" {
  var state = State()
  state.act(6, "ann", :begin)
  state.act(6, "ann", :change("order", "new seal"))
  state.act(6, "ann", :read(["permit"]))
  state.act(6, "ann", :change("isolation", "breaker open"))
  state.act(6, "ann", :read(["isolation", "order"]))
  state.act(6, "ann", :change("permit", "draft"))
  expect lines(state).filter(line => line.contains("depends")) == ["      depends on @1 @2"]
}

test "a dropped edit is only in the timeline" {
  var state = State()
  state.act(6, "ann", :begin)
  for document in ["isolation", "order", "log"] { state.act(7, "ann", :change(document, "x")) }
  state.act(8, "ann", :drop(Set.of([3, 1])))
  expect lines(state).join("\n").ends_with("""
    pump, owned by ann
      Edits
        @2 by ann: set order "x"
      Locks
        write  order
      History
        1970-01-01 06:00 UTC  ann began pump
        1970-01-01 08:00 UTC  ann dropped @1 (isolation), @3 (log) from pump
    """)
}
