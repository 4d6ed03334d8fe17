// One reading stands behind several edits. These run the real main, and each command is a restart.
import server/scenarios { CommandResult, run_command }
import ./plant { refused, reply_to, reply_to_script, with_empty_store }

test "a second permit can't commit ahead of the isolation that was read for both" with scenarios {
  with_empty_store(() => {
    _ = reply_to("--as ann begin pump")
    _ = reply_to("--as ann set pump isolation 'breaker open'")
    _ = reply_to("--as ann read pump isolation")
    _ = reply_to("--as ann set pump permit/7 'fit seal'")
    _ = reply_to("--as ann set pump permit/8 'fit bearing'")
    expect run_command("plant --as ann hand-over pump --to bob --commit permit/8")
      == refused("@1 must go with this part\n  @3 read isolation as @1 left it")
  })
}

test "an isolation can't be changed under the second permit that it was read for" with scenarios {
  with_empty_store(() => {
    _ = reply_to("--as ann begin pump")
    _ = reply_to("--as ann set pump isolation 'breaker open'")
    _ = reply_to("--as ann commit-part pump isolation")
    _ = reply_to("--as ann read pump isolation")
    _ = reply_to("--as ann set pump permit/7 seal")
    _ = reply_to("--as ann set pump permit/8 bearing")
    _ = reply_to("--as ann hand-over pump --to bob --commit permit/7")
    _ = reply_to("--as cy begin restore")
    expect run_command("plant --as cy set restore isolation 'breaker closed'")
      == refused("isolation is locked by pump, which belongs to bob")
  })
}

test "reads stand through a day's work, until they're released or rewritten" with scenarios {
  with_empty_store(() => {
    // Two permits rest on an isolation that's still open.
    var replies = reply_to_script("""
      ann: begin pump
      ann: set pump isolation "breaker open"
      ann: read pump isolation
      ann: set pump permit/7 "fit seal"
      ann: set pump permit/8 "fit bearing"
      """)
    expect replies == """
      pump: begun
      pump: @1 set isolation "breaker open"
      pump: isolation is "breaker open"
      pump: @2 set permit/7 "fit seal"
      pump: @3 set permit/8 "fit bearing"
      """
    refusal = run_command("plant --as ann hand-over pump --to bob --commit permit/8")
    expect refusal.exit_code == 1 and refusal.stdout == "" and refusal.stderr.contains("@1")

    // The read stops a split, goes with a handover and ends at a release.
    replies = reply_to_script("""
      try ann: split pump @1 --into other --with-extras
      ann: hand-over pump --to bob
      bob: set pump permit/9 "fit guard"
      bob: release pump
      bob: set pump stores "one gasket"
      bob: commit-part pump stores
      try bob: commit-part pump permit/9
      bob: abort pump
      list
      """)
    expect replies == """
      refused: pump has read isolation for its next edit, so release the read first
      pump: committed no edits
      pump: bob holds @1 @2 @3
      pump: @4 set permit/9 "fit guard"
      pump: released its standing reads
      pump: @5 set stores "one gasket"
      pump: committed @5
      pump: bob holds @1 @2 @3 @4
      refused: @1 must go with this part
        @4 read isolation as @1 left it
      pump: dropped @1 @2 @3 @4 and closed
      stores "one gasket"
      """

    // An edit keeps its read's lock after a release.
    replies = reply_to_script("""
      ann: begin pump
      ann: set pump isolation "breaker open"
      ann: commit-part pump isolation
      ann: read pump isolation
      ann: set pump permit/7 "fit seal"
      ann: set pump permit/8 "fit bearing"
      ann: release pump
      ann: hand-over pump --to bob --commit permit/7
      cy: begin restore
      try cy: set restore isolation "breaker closed"
      bob: commit pump
      cy: set restore isolation "breaker closed"
      cy: abort restore
      """)
    expect replies == """
      pump: begun
      pump: @6 set isolation "breaker open"
      pump: committed @6
      pump: ann holds no edits
      pump: isolation is "breaker open"
      pump: @7 set permit/7 "fit seal"
      pump: @8 set permit/8 "fit bearing"
      pump: released its standing reads
      pump: committed @7
      pump: bob holds @8
      restore: begun
      refused: isolation is locked by pump, which belongs to bob
      pump: committed @8 and closed
      restore: @9 set isolation "breaker closed"
      restore: dropped @9 and closed
      """

    // An edit ends the read of its own document alone.
    replies = reply_to_script("""
      ann: begin forms
      ann: read forms permit/7 isolation
      ann: set forms permit/7 "signed off"
      ann: read forms permit/8
      ann: delete forms permit/8
      ann: set forms isolation "lifted"
      ann: set forms log "rounds done"
      check forms @11
      check forms @13 --split
      try check forms @12
      ann: commit forms
      """)
    expect replies == """
      forms: begun
      forms: permit/7 is "fit seal"
      forms: isolation is "breaker open"
      forms: @10 set permit/7 "signed off"
      forms: permit/8 is "fit bearing"
      forms: @11 delete permit/8
      forms: @12 set isolation "lifted"
      forms: @13 set log "rounds done"
      forms: @11 can commit early
      forms: @13 can be split off
      refused: @10 @11 must go with this part
        @12 changed isolation after @10 read it
        @12 changed isolation after @11 read it
      forms: committed @10 @11 @12 @13 and closed
      """

    // A read goes with a join, stays behind in a split and outlasts a partial commit.
    replies = reply_to_script("""
      ann: begin fan
      ann: begin duct
      ann: read duct isolation
      ann: set duct tag "removed"
      ann: join fan duct
      ann: split fan @14 --into tags --to cy
      cy: set tags note "tag returned"
      cy: commit-part tags @14
      ann: set fan order "test run"
      ann: commit-part fan @16
      try cy: set tags isolation "applied"
      ann: release fan
      cy: set tags isolation "applied"
      check tags @17
      """)
    expect replies == """
      fan: begun
      duct: begun
      duct: isolation is "lifted"
      duct: @14 set tag "removed"
      fan: ann holds @14
      tags: cy holds @14
      fan: ann holds no edits
      tags: @15 set note "tag returned"
      tags: committed @14
      tags: cy holds @15
      fan: @16 set order "test run"
      fan: committed @16
      fan: ann holds no edits
      refused: isolation is locked by fan, which belongs to ann
      fan: released its standing reads
      tags: @17 set isolation "applied"
      tags: @17 can commit early
      """
  })
}
