// Looking at the record. These run the real main, and each command is a restart.
import server/scenarios { CommandResult, move_clock, read_file_bytes, run_command, write_file }
import ./main

fn with_empty_store(scene: fn()) {
  scenarios.run(main.main, autostart: false, () => {
    expect run_command("plant init") == CommandResult { stdout: "the store is ready\n" }
    scene()
  })
}

// Runs a script that has to get to its end.
fn replies_to(script: Str) -> Text {
  result = run_command("plant run", input: script)
  expect result.exit_code == 0 and result.stderr == ""
  result.stdout.trim_suffix("\n")
}

fn refused(reason: Str) -> CommandResult {
  CommandResult { exit_code: 1, stderr: "handover: refused: {reason}\n" }
}

// This takes the log past the size at which it makes a checkpoint, and so files the entries.
const filler = "di: begin filler\ndi: set filler padding {"x".repeat(66_000)}\ndi: abort filler"

test "a history has the time of the commit, and not of the edit or its replay" with scenarios {
  with_empty_store(() => {
    _ = replies_to("ann: begin pump\nann: set pump permit draft")
    expect run_command("plant history permit") == refused("permit has no edit on record")
    move_clock(8h)
    _ = replies_to("ann: commit pump")
    move_clock(24h)
    _ = replies_to(each("", filler))
    expect replies_to("history permit --times") == """
      @1 by ann: set permit "draft"
        held by ann
        committed by ann from pump at 2027-03-01 17:00 UTC
      """
  })
}

test "a script sees each of its own commits once, through a checkpoint" with scenarios {
  with_empty_store(() => {
    replies = replies_to("""
      ann: begin pump
      ann: set pump log quiet
      ann: commit-part pump log
      {each("", "history log")}
      ann: read pump log
      ann: delete pump log
      {each("ann: commit pump\n{filler}", "{filler}\nann: commit pump")}
      history log
      """)
    expect replies.ends_with("""
      closed
      @1 by ann: set log "quiet"
        held by ann
        committed by ann from pump
      @2 by ann: delete log
        read log as @1 left it
        held by ann
        committed by ann from pump
      """)
  })
}

test "a damaged record stops a script, even if the line has `try`" with scenarios {
  with_empty_store(() => {
    _ = replies_to("ann: begin pump\nann: set pump permit draft\nann: commit pump\n{filler}")
    contents = read_file_bytes("plant/record") else panic("the entries were filed")
    write_file("plant/record", contents.replace("ann", "bob"))
    expect run_command("plant run", input: "try history permit") == CommandResult {
      exit_code: 3,
      stderr: "handover: line 1: can't read the record: the file record is missing or damaged\n",
    }

    write_file("plant/record", contents[..contents.size - 1])
    expect run_command("plant sheet") == CommandResult {
      exit_code: 3,
      stderr: "handover: can't open the store: the file record is missing or damaged\n",
    }
  })
}

test "an earlier text is printed exactly as it was given" with scenarios {
  text = each("", " padded ", "two\r\nlines\n", "\"Zoe\u{308}\" \\ #7")
  with_empty_store(() => {
    _ = replies_to("ann: begin pump")
    expect run_command("plant --as ann set pump order '{text}'").exit_code == 0
    _ = replies_to("ann: delete pump order\nann: commit pump\n{each("", filler)}")
    expect run_command("plant get order --at @1") == CommandResult { stdout: "{text}\n" }
  })
}

test "only a committed edit that set the document has a text" with scenarios {
  with_empty_store(() => {
    _ = replies_to("""
      ann: begin pump
      ann: set pump order aborted
      ann: abort pump
      ann: begin pump
      ann: delete pump order
      ann: set pump permit "another document"
      ann: set pump order signed
      ann: commit-part pump order permit
      ann: set pump order "still open"
      """)
    expect replies_to("get order --at @3 --at @4") == "signed"
    for number in [0, 1, 2, 3, 5, 6, Int.max_value()] {
      expect run_command("plant get order --at @{number}")
        == refused("order has no committed text @{number}")
    }

    for mistyped in ["", "4", "@", "@-1", "order", "@9223372036854775808"] {
      expect run_command("plant get order --at {mistyped}").exit_code == 2
    }
  })
}
