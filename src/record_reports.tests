// Looking at the record. These run the real main, and each command is a restart.
import server/scenarios { CommandResult, move_clock, read_file_bytes, run_command, write_file }
import ./plant { checkpoint_script, make_checkpoint, refused, reply_to_script, with_empty_store }

test "a history has the time of the commit, and not of the edit or its replay" with scenarios {
  with_empty_store(() => {
    _ = reply_to_script("ann: begin pump\nann: set pump permit draft")
    expect run_command("plant history permit") == refused("permit has no edit on record")
    move_clock(8h)
    _ = reply_to_script("ann: commit pump")
    move_clock(24h)
    if each(false, true) { make_checkpoint() }
    expect reply_to_script("history permit --times") == """
      @1 by ann: set permit "draft"
        held by ann
        committed by ann from pump at 2027-03-01 17:00 UTC
      """
  })
}

test "a script sees each of its own commits once, through a checkpoint" with scenarios {
  with_empty_store(() => {
    replies = reply_to_script("""
      ann: begin pump
      ann: set pump log quiet
      ann: commit-part pump log
      {each("", "history log")}
      ann: read pump log
      ann: delete pump log
      {each("ann: commit pump\n{checkpoint_script}", "{checkpoint_script}\nann: commit pump")}
      history log
      """)
    expect replies.ends_with("""
      closed
      @1 by ann: set log "quiet"
        held by ann
        committed by ann from pump
      @2 by ann: delete log
        read log as @1 left it
        held by ann
        committed by ann from pump
      """)
  })
}

test "a damaged record stops a script, even if the line has `try`" with scenarios {
  with_empty_store(() => {
    _ = reply_to_script("ann: begin pump\nann: set pump permit draft\nann: commit pump")
    make_checkpoint()
    contents = read_file_bytes("plant/record") else panic("the entries were filed")
    write_file("plant/record", contents.replace("ann", "bob"))
    expect run_command("plant run", input: "try history permit") == CommandResult {
      exit_code: 3,
      stderr: "handover: line 1: can't read the record: the file record is missing or damaged\n",
    }

    write_file("plant/record", contents[..contents.size - 1])
    expect run_command("plant run", input: "get permit\ntry history permit") == CommandResult {
      exit_code: 3,
      stdout: "draft\n",
      stderr: "handover: warning: the file record is missing or damaged. The log keeps new entries until the whole file is put back\n"
        + "handover: line 2: can't read the record: the file record is missing or damaged\n",
    }
  })
}

test "an earlier text is printed exactly as it was given" with scenarios {
  text = each("", " padded ", "two\r\nlines\n", "\"Zoe\u{308}\" \\ #7")
  with_empty_store(() => {
    _ = reply_to_script("ann: begin pump")
    expect run_command("plant --as ann set pump order '{text}'").exit_code == 0
    _ = reply_to_script("ann: delete pump order\nann: commit pump")
    if each(false, true) { make_checkpoint() }
    expect run_command("plant get order --at @1") == CommandResult { stdout: "{text}\n" }
  })
}

test "only a committed edit that set the document has a text" with scenarios {
  with_empty_store(() => {
    _ = reply_to_script("""
      ann: begin pump
      ann: set pump order aborted
      ann: abort pump
      ann: begin pump
      ann: delete pump order
      ann: set pump permit "another document"
      ann: set pump order signed
      ann: commit-part pump order permit
      ann: set pump order "still open"
      """)
    expect reply_to_script("get order --at @3 --at @4") == "signed"
    for number in [0, 1, 2, 3, 5, 6, Int.max_value()] {
      expect run_command("plant get order --at @{number}")
        == refused("order has no committed text @{number}")
    }

    for mistyped in ["", "4", "@", "@-1", "order", "@9223372036854775808"] {
      expect run_command("plant get order --at {mistyped}").exit_code == 2
    }
  })
}

test "the record follows a day's paperwork" with scenarios {
  with_empty_store(() => {
    // A handover commits two edits, and a later commit overwrites one of its own.
    var replies = reply_to_script("""
      ann: begin pump
      ann: set pump isolation "breaker open"
      ann: read pump isolation drawing
      ann: set pump permit "work may start"
      ann: release pump
      ann: set pump order "seal out"
      try history permit
      try get permit --at @2
      ann: hand-over pump --to bob --commit permit --with-extras
      bob: read pump order
      bob: set pump order "seal fitted"
      bob: commit pump
      history permit
      history order
      get order --at @3
      stale
      """)
    expect replies == """
      pump: begun
      pump: @1 set isolation "breaker open"
      pump: isolation is "breaker open"
      pump: drawing doesn't exist
      pump: @2 set permit "work may start"
      pump: released its standing reads
      pump: @3 set order "seal out"
      refused: permit has no edit on record
      refused: permit has no committed text @2
      pump: committed @1 @2
      pump: bob holds @3
      pump: order is "seal out"
      pump: @4 set order "seal fitted"
      pump: committed @3 @4 and closed
      @2 by ann: set permit "work may start"
        read drawing, with no edit on record
        read isolation as @1 left it
        held by ann
        committed by ann from pump
      @3 by ann: set order "seal out"
        held by ann, bob
        committed by bob from pump
      @4 by bob: set order "seal fitted"
        read order as @3 left it
        held by bob
        committed by bob from pump
      seal out
      nothing is stale
      """

    // Edits change hands by handovers and splits, and are joined.
    replies = reply_to_script("""
      ann: begin fan
      ann: set fan fan/1 "guard off"
      ann: set fan fan/2 "belt ordered"
      ann: split fan fan/2 --into spares --to cy
      ann: hand-over fan --to ann
      ann: hand-over fan --to bob
      cy: set spares fan/3 "belt in stock"
      cy: hand-over spares --to bob
      bob: join fan spares
      bob: hand-over fan --to ann
      ann: split fan fan/1 --into guard
      """)
    expect replies == """
      fan: begun
      fan: @5 set fan/1 "guard off"
      fan: @6 set fan/2 "belt ordered"
      spares: cy holds @6
      fan: ann holds @5
      fan: committed no edits
      fan: ann holds @5
      fan: committed no edits
      fan: bob holds @5
      spares: @7 set fan/3 "belt in stock"
      spares: committed no edits
      spares: bob holds @6 @7
      fan: bob holds @5 @6 @7
      fan: committed no edits
      fan: ann holds @5 @6 @7
      guard: ann holds @5
      fan: ann holds @6 @7
      """

    replies = reply_to_script("""
      ann: commit fan
      ann: commit guard
      history fan/1
      history fan/2
      history fan/3
      """)
    expect replies == """
      fan: committed @6 @7 and closed
      guard: committed @5 and closed
      @5 by ann: set fan/1 "guard off"
        held by ann, bob, ann
        committed by ann from guard
      @6 by ann: set fan/2 "belt ordered"
        held by ann, cy, bob, ann
        committed by ann from fan
      @7 by cy: set fan/3 "belt in stock"
        held by cy, bob, ann
        committed by ann from fan
      """

    // A permit goes stale, though not by an open or an aborted edit.
    replies = reply_to_script("""
      cy: begin restore
      cy: set restore isolation "wrong breaker"
      cy: abort restore
      cy: begin restore
      cy: read restore isolation
      cy: set restore isolation "breaker closed"
      cy: set restore drawing "revision A"
      stale
      cy: commit-part restore @9
      stale
      cy: set restore isolation "breaker open"
      cy: commit restore
      stale
      history isolation
      """)
    expect replies == """
      restore: begun
      restore: @8 set isolation "wrong breaker"
      restore: dropped @8 and closed
      restore: begun
      restore: isolation is "breaker open"
      restore: @9 set isolation "breaker closed"
      restore: @10 set drawing "revision A"
      nothing is stale
      restore: committed @9
      restore: cy holds @10
      permit: @2 read isolation, since changed by @9
      restore: @11 set isolation "breaker open"
      restore: committed @10 @11 and closed
      permit: @2 read drawing, since changed by @10
      permit: @2 read isolation, since changed by @11
      @1 by ann: set isolation "breaker open"
        held by ann
        committed by ann from pump
      @9 by cy: set isolation "breaker closed"
        read isolation as @1 left it
        held by cy
        committed by cy from restore
      @11 by cy: set isolation "breaker open"
        held by cy
        committed by cy from restore
      """

    // It's deleted, and then written again.
    replies = reply_to_script("""
      bob: begin cancel
      bob: delete cancel permit
      bob: commit-part cancel permit
      stale
      bob: read cancel permit isolation
      bob: set cancel permit "work may resume"
      bob: commit cancel
      stale
      history permit
      try get permit --at @12
      try get permit --at @1
      """)
    expect replies == """
      cancel: begun
      cancel: @12 delete permit
      cancel: committed @12
      cancel: bob holds no edits
      nothing is stale
      cancel: permit doesn't exist
      cancel: isolation is "breaker open"
      cancel: @13 set permit "work may resume"
      cancel: committed @13 and closed
      nothing is stale
      @2 by ann: set permit "work may start"
        read drawing, with no edit on record
        read isolation as @1 left it
        held by ann
        committed by ann from pump
      @12 by bob: delete permit
        held by bob
        committed by bob from cancel
      @13 by bob: set permit "work may resume"
        read isolation as @11 left it
        read permit as @12 left it
        held by bob
        committed by bob from cancel
      refused: permit has no committed text @12
      refused: permit has no committed text @1
      """

    expect run_command("plant get isolation --at @9")
      == CommandResult { stdout: "breaker closed\n" }
    expect run_command("plant get isolation --at @8")
      == refused("isolation has no committed text @8")
  })
}
