// These tests run the real main on a simulated machine. Each command is a restart.
import server/scenarios {
  CommandResult, move_clock, power_loss, read_file_bytes, run_command, set_disk_fault,
  start_command, write_file,
}
import ./plant { refused, reply_to, reply_to_script, with_empty_store }

// Ann's "pump" has an isolation (@1), a permit that read it (@2) and an order (@3).
fn with_day_shift(scene: fn()) {
  with_empty_store(() => {
    expect reply_to("--as ann begin pump") == "pump: begun"
    expect reply_to("--as ann set pump isolation open") == `pump: @1 set isolation "open"`
    expect reply_to("--as ann read pump isolation rules")
      == "pump: isolation is \"open\"\npump: rules doesn't exist"
    expect reply_to("--as ann set pump permit draft") == `pump: @2 set permit "draft"`
    _ = reply_to("--as ann release pump")
    expect reply_to("--as ann set pump order 'new seal'") == `pump: @3 set order "new seal"`
    scene()
  })
}

test "open work outlives a power cut, and then commits" with scenarios {
  with_day_shift(() => {
    power_loss()
    expect run_command("plant get order") == refused("no document called order has been committed")
    expect reply_to("--as ann delete pump permit") == "pump: @4 delete permit"
    expect reply_to("--as ann commit pump") == "pump: committed @1 @2 @3 @4 and closed"
    expect reply_to("get order") == "new seal"
    expect reply_to("list") == "isolation \"open\"\norder \"new seal\""
    expect reply_to("sheet").ends_with("No work is open.")
  })
}

test "locks last until they're released or aborted" with scenarios {
  with_day_shift(() => {
    _ = reply_to("--as bob begin fan")
    _ = reply_to("--as ann read pump log")
    expect run_command("plant --as bob set fan log quiet")
      == refused("log is locked by pump, which belongs to ann")
    expect reply_to("--as ann release pump") == "pump: released its standing reads"
    _ = reply_to("--as bob set fan log quiet")
    expect run_command("plant --as bob abort pump") == refused("pump belongs to ann")
    expect reply_to("--as ann abort pump") == "pump: dropped @1 @2 @3 and closed"
    expect reply_to("--as bob read fan permit") == "fan: permit doesn't exist"
  })
}

test "every document that a command reads is locked, and later edits record it" with scenarios {
  with_day_shift(() => {
    _ = reply_to("--as bob begin fan")
    _ = reply_to("--as ann read pump log order tags")
    _ = reply_to("--as ann set pump report done")
    _ = reply_to("--as ann release pump")
    for document in ["log", "tags"] {
      expect run_command("plant --as bob set fan {document} x")
        == refused("{document} is locked by pump, which belongs to ann")
    }

    expect run_command("plant check pump report")
      == refused("@3 must go with this part\n  @4 read order as @3 left it")
  })
}

test "a text is committed exactly as it was given" with scenarios {
  text = each("", " padded ", "two\r\nlines\n", "--help", "\"Zoe\u{308}\" \\ #7")
  with_day_shift(() => {
    _ = reply_to("--as ann set pump order -- '{text}'")
    _ = reply_to("--as ann commit pump")
    expect run_command("plant get order") == CommandResult { stdout: "{text}\n" }
  })
}

test "a text that was pasted from a word processor is shown as it's stored" with scenarios {
  with_day_shift(() => {
    _ = reply_to("--as ann set pump log 'valve 3\u{2028}shut'")
    expect reply_to("--as ann read pump log") == `pump: log is "valve 3\u2028shut"`
  })
}

test "no command lets another operator change my work" with scenarios {
  command = each(
    "read pump log",
    "release pump",
    "set pump log quiet",
    "delete pump order",
    "commit pump",
    "commit-part pump order",
    "hand-over pump --to ann --commit order",
    "split pump order --into seal --to ann",
    "join pump fan",
    "join fan pump",
    "drop pump order",
    "abort pump",
  )
  with_day_shift(() => {
    _ = reply_to("--as bob begin fan")
    before = reply_to("sheet")
    expect run_command("plant --as bob {command}") == refused("pump belongs to ann")
    expect run_command("plant --as ann run", input: "try bob: {command}")
      == CommandResult { stdout: "refused: pump belongs to ann\n" }
    expect reply_to("sheet") == before
  })
}

test "names are compared exactly" with scenarios {
  with_day_shift(() => {
    expect run_command("plant --as Ann abort pump") == refused("pump belongs to ann")
    expect run_command("plant run", input: "try Ann: abort pump").stdout
      == "refused: pump belongs to ann\n"
    expect run_command("plant --as ann abort Pump") == refused("no transaction called Pump is open")
    expect reply_to("--as ann read pump Permit") == "pump: Permit doesn't exist"
  })
}

test "the history has the time of each step, and not of its replay" with scenarios {
  with_day_shift(() => {
    move_clock(8h)
    _ = reply_to("--as ann hand-over pump --to bob")
    move_clock(24h)
    expect reply_to("sheet").ends_with(
      "2027-03-01 09:00 UTC  ann began pump\n    2027-03-01 17:00 UTC  ann handed pump to bob"
    )
  })
}

test "a wrong command exits with 2, and a missing store with 3" with scenarios {
  with_day_shift(() => {
    expect run_command("plant begin fan").exit_code == 2
    expect run_command("plant --as ann begin 'a fan'").exit_code == 2
    expect run_command("plant --as ann read pump").exit_code == 2
    expect run_command("plnat run", input: "ann: begin fan").exit_code == 3
    expect run_command("plnat sheet") == CommandResult {
      exit_code: 3,
      stderr: "handover: can't open the store: there's no store in that folder, and `init` makes one\n",
    }
  })
}

test "a log that has lost its end doesn't give work back to its last owner" with scenarios {
  with_day_shift(() => {
    _ = reply_to("--as ann hand-over pump --to bob --commit order")
    for path in ["plant/steps.0", "plant/steps.1"] {
      contents = read_file_bytes(path) else panic("a log has two files")
      if contents.find_bytes("bob") is some(at) { write_file(path, contents[..at]) }
    }

    for command in ["--as ann abort pump", "init", "sheet"] {
      result = run_command("plant {command}")
      expect result.exit_code == 3 and result.stdout == ""
    }
  })
}

test "a handover is refused with a suggestion, which can be taken" with scenarios {
  with_day_shift(() => {
    hand_over = "--as ann hand-over pump --to bob --commit permit"
    expect run_command("plant {hand_over}")
      == refused("@1 must go with this part\n  @2 read isolation as @1 left it")
    expect reply_to("{hand_over} --with-extras") == "pump: committed @1 @2\npump: bob holds @3"
    expect reply_to("--as bob commit-part pump @3")
      == "pump: committed @3\npump: bob holds no edits"
    expect reply_to("list").lines().size == 3
  })
}

test "work is split off and joined again" with scenarios {
  with_day_shift(() => {
    expect run_command("plant --as ann split pump @1 --into safety")
      == refused("@2 must go with this part\n  @2 read isolation as @1 left it")
    expect reply_to("--as ann split pump @1 --into safety --with-extras")
      == "safety: ann holds @1 @2\npump: ann holds @3"
    expect reply_to("--as ann join pump safety") == "pump: ann holds @1 @2 @3"
    expect reply_to("--as ann split pump order --into seal --to cy")
      == "seal: cy holds @3\npump: ann holds @1 @2"
  })
}

test "a document's name chooses every edit to it" with scenarios {
  with_day_shift(() => {
    _ = reply_to("--as ann set pump permit signed")
    expect reply_to("check pump isolation permit") == "pump: @1 @2 @4 can commit early"
    expect reply_to("--as ann hand-over pump --to bob --commit isolation --commit permit")
      == "pump: committed @1 @2 @4\npump: bob holds @3"
    expect reply_to("get permit") == "signed"
  })
}

test "a number chooses one edit, and the extras of a commit are only earlier ones" with scenarios {
  command = each("commit-part pump @2", "hand-over pump --to ann --commit @2")
  with_day_shift(() => {
    _ = reply_to("--as ann set pump permit signed")
    expect reply_to("--as ann {command} --with-extras")
      == "pump: committed @1 @2\npump: ann holds @3 @4"
    expect reply_to("get permit") == "draft"
  })
}

test "no command takes the extras unless it's told to" with scenarios {
  command = each(
    "check pump permit",
    "commit-part pump permit",
    "hand-over pump --to bob --commit permit",
    "split pump permit --into safety",
  )
  with_day_shift(() => {
    expect run_command("plant --as ann {command}")
      == refused("@1 must go with this part\n  @2 read isolation as @1 left it")
  })
}

test "a choice has to name an edit of the transaction" with scenarios {
  with_day_shift(() => {
    expect run_command("plant --as ann commit-part pump @1 @9 --with-extras")
      == refused("pump has no edit @9")
    expect run_command("plant --as ann commit-part pump rules")
      == refused("pump has no edit to rules")
    for choice in ["", "@", "@x", "@-1", "@9223372036854775808"] {
      expect run_command("plant --as ann commit-part pump {choice}").exit_code == 2
    }

    expect reply_to("list") == ""
  })
}

test "a check gives the verdict and changes nothing" with scenarios {
  with_day_shift(() => {
    before = reply_to("sheet")
    expect reply_to("check pump isolation") == "pump: @1 can commit early"
    expect reply_to("check pump order --split") == "pump: @3 can be split off"
    expect run_command("plant check pump isolation --split")
      == refused("@2 must go with this part\n  @2 read isolation as @1 left it")
    expect run_command("plant check fan @1") == refused("no transaction called fan is open")
    expect reply_to("sheet") == before
  })
}

test "a script stops at a refusal, unless the line has `try`" with scenarios {
  with_day_shift(() => {
    lines = "try bob: abort pump\ncommit-part pump order\nbob: commit pump\nabort pump"
    expect run_command("plant --as ann run", input: lines) == CommandResult {
      exit_code: 1,
      stdout: "refused: pump belongs to ann\npump: committed @3\npump: ann holds @1 @2\n",
      stderr: "handover: line 3: refused: pump belongs to ann\n",
    }

    expect reply_to("check pump @1 @2") == "pump: @1 @2 can commit early"
  })
}

test "a script with a mistake doesn't start" with scenarios {
  with_day_shift(() => {
    expect run_command("plant run", input: "ann: commit pump\nann: dance")
      == CommandResult { exit_code: 2, stderr: "handover: line 2: unknown command dance\n" }
    expect run_command("plant run", input: concat(["ann: commit pump\nget ", [0xff]]))
      == CommandResult { exit_code: 2, stderr: "handover: the script isn't UTF-8\n" }
    expect reply_to("list") == ""
  })
}

test "a comment after a command doesn't lock its words" with scenarios {
  with_day_shift(() => {
    before = reply_to("sheet")
    result = run_command("plant run", input: "ann: read pump order # but not the log")
    expect reply_to("sheet") == before
    expect result == CommandResult {
      exit_code: 2,
      stderr: "handover: line 1: a comment needs its own line, and a word that begins with # needs quotes\n",
    }
  })
}

test "two scripts with byte-order marks can be run as one" with scenarios {
  with_day_shift(() => {
    joined = "\u{feff}ann: commit pump\r\n" + "\u{feff}bob: begin fan\r\n"
    expect run_command("plant run", input: joined).exit_code == 0
    expect reply_to("--as bob set fan tag hung") == `fan: @4 set tag "hung"`
  })
}

// Opening the store takes three syncs, so the fourth is the first step's.
table BadDisk | fault: scenarios.DiskFault | verdict: Str {
  full        | :full                      | "the step wasn't saved"
  cant_sync   | :error_after(3)            | "see the sheet for whether the step was saved"
}

test "a script stops at a failed disk, even if the line has `try`" with scenarios {
  disk = each(BadDisk.all)
  with_day_shift(() => {
    before = reply_to("sheet")
    set_disk_fault(disk.fault)
    result = run_command("plant run", input: "try ann: hand-over pump --to bob\nsheet")
    expect result.exit_code == 3 and result.stdout == ""
    expect result.stderr.starts_with("handover: line 1: {disk.verdict}: ")

    set_disk_fault(:ok)
    expect reply_to("sheet") == before
  })
}

test "a script stops when a reply is lost, even if the line has `try`" with scenarios {
  with_day_shift(() => {
    process = start_command("plant --as ann run")
    process.close_output()
    process.type_text("try commit-part pump order\nabort pump\n")
    process.close_input()
    expect process.wait_for_exit(5s) == 3
    expect process.stderr().starts_with("handover: line 1: the command ran, but its reply was lost")
    expect reply_to("list") == `order "new seal"`
    expect reply_to("check pump @1 @2") == "pump: @1 @2 can commit early"
  })
}

test "work goes on after each refusal, from a mistyped script to an abort" with scenarios {
  with_empty_store(() => {
    expect run_command("plant run", input: "ann: begin pump\nann: dance")
      == CommandResult { exit_code: 2, stderr: "handover: line 2: unknown command dance\n" }

    // A script that's stopped keeps the steps that it made.
    stopped = """
      ann: begin pump
      ann: set pump log first
      ann: set pump log second
      ann: set pump order seal
      ann: commit-part pump @2
      ann: abort pump
      """
    expect run_command("plant run", input: stopped) == CommandResult {
      exit_code: 1,
      stdout: """
        pump: begun
        pump: @1 set log "first"
        pump: @2 set log "second"
        pump: @3 set order "seal"\n
        """,
      stderr: "handover: line 5: refused: @1 must go with this part\n  @2 changed log after @1 changed it\n",
    }

    // A new transaction needs a free name, and a join needs two that have the same owner.
    var replies = reply_to_script("""
      try bob: begin pump
      bob: begin fan
      try ann: split pump order --into fan
      try ann: split pump @1 --into notes
      ann: split pump @1 --into notes --with-extras --to cy --to bob
      try ann: join pump notes
      try bob: join fan fan
      bob: join fan notes
      try ann: read pump log
      """)
    expect replies == """
      refused: a transaction called pump is already open
      fan: begun
      refused: a transaction called fan is already open
      refused: @2 must go with this part
        @2 changed log after @1 changed it
      notes: bob holds @1 @2
      pump: ann holds @3
      refused: notes belongs to bob
      refused: a transaction can't be joined to itself
      fan: bob holds @1 @2
      refused: log is locked by fan, which belongs to bob
      """

    // A drop is refused for a standing read, and then for the edit that recorded it.
    replies = reply_to_script("""
      ann: read pump order
      try ann: drop pump @3
      ann: set pump permit draft
      ann: release pump
      try ann: drop pump order
      ann: drop pump order permit
      """)
    expect replies == """
      pump: order is "seal"
      refused: pump has read order for its next edit, so release the read first
      pump: @4 set permit "draft"
      pump: released its standing reads
      refused: @4 must go with this part
        @4 read order as @3 left it
      pump: dropped @3 @4
      pump: ann holds no edits
      """

    // An abort leaves what was committed early, which is listed in the order of the names' bytes.
    replies = reply_to_script("""
      ann: set pump fan/2 -- "-5 bar"
      ann: set pump fan/10 'tag "A"'
      ann: set pump Zone ""
      ann: set pump spare gasket
      ann: commit-part pump fan/2 fan/10 Zone
      ann: abort pump
      list
      get fan/10
      """)
    expect replies == """
      pump: @5 set fan/2 "-5 bar"
      pump: @6 set fan/10 "tag \\"A\\""
      pump: @7 set Zone ""
      pump: @8 set spare "gasket"
      pump: committed @5 @6 @7
      pump: ann holds @8
      pump: dropped @8 and closed
      Zone ""
      fan/10 "tag \\"A\\""
      fan/2 "-5 bar"
      tag "A"
      """
  })
}
