// Dropping a mistaken edit. These run the real main, and each command is a restart.
import server/scenarios { CommandResult, move_clock, power_loss, run_command }
import ./plant { make_checkpoint, reply_to_script, with_empty_store }

test "slips are dropped through a day's work, and none goes on record" with scenarios {
  with_empty_store(() => {
    // A log entry is typed over the isolation.
    var replies = reply_to_script("""
      ann: begin pump
      ann: set pump isolation "breaker open"
      ann: read pump isolation
      ann: set pump permit "work may start"
      ann: release pump
      ann: set pump order "seal on order"
      ann: set pump isolation "meant for the log"
      """)
    expect replies == """
      pump: begun
      pump: @1 set isolation "breaker open"
      pump: isolation is "breaker open"
      pump: @2 set permit "work may start"
      pump: released its standing reads
      pump: @3 set order "seal on order"
      pump: @4 set isolation "meant for the log"
      """
    expect run_command("plant --as ann drop pump @4")
      == CommandResult { stdout: "pump: dropped @4\npump: ann holds @1 @2 @3\n" }

    // The slip leaves no trace. Edits are chosen as for commit-part, whoever made them.
    replies = reply_to_script("""
      ann: read pump isolation
      ann: release pump
      ann: hand-over pump --to bob --commit isolation --commit permit
      history isolation
      stale
      try ann: drop pump @3
      try bob: drop fan @3
      try bob: drop pump @2
      try bob: drop pump @3 @4
      try bob: drop pump permit
      bob: set pump order "seal not needed"
      bob: drop pump @5 order
      """)
    expect replies == """
      pump: isolation is "breaker open"
      pump: released its standing reads
      pump: committed @1 @2
      pump: bob holds @3
      @1 by ann: set isolation "breaker open"
        held by ann
        committed by ann from pump
      nothing is stale
      refused: pump belongs to bob
      refused: no transaction called fan is open
      refused: pump has no edit @2
      refused: pump has no edit @4
      refused: pump has no edit to permit
      pump: @5 set order "seal not needed"
      pump: dropped @3 @5
      pump: bob holds no edits
      """

    // Just the locks that only the dropped edit needed are freed.
    replies = reply_to_script("""
      bob: read pump isolation drawing
      bob: delete pump permit
      bob: release pump
      bob: read pump isolation
      bob: set pump tag "hung"
      bob: release pump
      bob: read pump rota
      bob: drop pump permit
      cy: begin fan
      cy: set fan drawing "issue B"
      cy: read fan permit
      try cy: set fan isolation "breaker closed"
      try cy: set fan rota "nights"
      """)
    expect replies == """
      pump: isolation is "breaker open"
      pump: drawing doesn't exist
      pump: @6 delete permit
      pump: released its standing reads
      pump: isolation is "breaker open"
      pump: @7 set tag "hung"
      pump: released its standing reads
      pump: rota doesn't exist
      pump: dropped @6
      pump: bob holds @7
      fan: begun
      fan: @8 set drawing "issue B"
      fan: permit is "work may start"
      refused: isolation is locked by pump, which belongs to bob
      refused: rota is locked by pump, which belongs to bob
      """

    // An older edit can go, and the read that a dropped edit ended stays ended.
    replies = reply_to_script("""
      cy: set fan permit "wrong form"
      cy: set fan log "belt fited"
      cy: set fan log "belt fitted"
      cy: drop fan @10 @9
      try bob: read pump log
      cy: set fan guard "refitted"
      """)
    expect replies == """
      fan: @9 set permit "wrong form"
      fan: @10 set log "belt fited"
      fan: @11 set log "belt fitted"
      fan: dropped @9 @10
      fan: cy holds @8 @11
      refused: log is locked by fan, which belongs to cy
      fan: @12 set guard "refitted"
      """

    // Only what's left is committed.
    replies = reply_to_script("""
      cy: commit fan
      bob: commit pump
      history log
      history guard
      try history order
      try get permit --at @9
      list
      """)
    expect replies == """
      fan: committed @8 @11 @12 and closed
      pump: committed @7 and closed
      @11 by cy: set log "belt fitted"
        held by cy
        committed by cy from fan
      @12 by cy: set guard "refitted"
        held by cy
        committed by cy from fan
      refused: order has no edit on record
      refused: permit has no committed text @9
      drawing "issue B"
      guard "refitted"
      isolation "breaker open"
      log "belt fitted"
      permit "work may start"
      tag "hung"
      """
  })
}

test "a drop needs an operator and an edit, and never takes extras" with scenarios {
  command = each("--as bob drop pump", "drop pump @1", "--as bob drop pump @1 --with-extras")
  with_empty_store(() => {
    _ = reply_to_script("bob: begin pump\nbob: set pump log quiet")
    result = run_command("plant {command}")
    expect result.exit_code == 2 and result.stdout == ""
  })
}

test "a permit never commits on a dropped isolation, and its record names the one that was read"
    with scenarios {
  with_empty_store(() => {
    replies = reply_to_script("""
      ann: begin pump
      ann: set pump isolation "breaker 1"
      ann: set pump isolation "breaker 2"
      ann: read pump isolation
      try ann: drop pump @2
      ann: set pump permit "under breaker 2"
      ann: release pump
      try ann: drop pump @2
      ann: drop pump @2 @3
      ann: read pump isolation
      ann: set pump permit "under breaker 1"
      ann: commit pump
      history permit
      """)
    expect replies == """
      pump: begun
      pump: @1 set isolation "breaker 1"
      pump: @2 set isolation "breaker 2"
      pump: isolation is "breaker 2"
      refused: pump has read isolation for its next edit, so release the read first
      pump: @3 set permit "under breaker 2"
      pump: released its standing reads
      refused: @3 must go with this part
        @3 read isolation as @2 left it
      pump: dropped @2 @3
      pump: ann holds @1
      pump: isolation is "breaker 1"
      pump: @4 set permit "under breaker 1"
      pump: committed @1 @4 and closed
      @4 by ann: set permit "under breaker 1"
        read isolation as @1 left it
        held by ann
        committed by ann from pump
      """
  })
}

test "a drop, its time and its used number outlive a checkpoint and a power cut" with scenarios {
  with_empty_store(() => {
    _ = reply_to_script("ann: begin pump\nann: set pump log quiet")
    move_clock(8h)
    _ = reply_to_script("ann: drop pump log")
    move_clock(24h)
    if each(false, true) { make_checkpoint() }
    power_loss()
    expect reply_to_script("sheet")
      .ends_with("2027-03-01 17:00 UTC  ann dropped @1 (log) from pump")
    expect reply_to_script("ann: set pump tag hung\nann: commit pump")
      == "pump: @2 set tag \"hung\"\npump: committed @2 and closed"
  })
}
