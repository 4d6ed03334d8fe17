// Opens stores that an earlier build wrote. Saved steps are replayed by today's rules, so a change
// of rule could refuse open work, or change what its edits read, locked or committed.
//
// Never make these files again with a later build, since that's the change that they're here to
// catch. For a new kind of step, add another folder. Only new wording may change an .out file.
//
// The build of commit b257312 made old_stores/first/, by running day.txt and then evening.txt.
// steps/ has only those steps. In checkpoint/, a filler transaction was begun and aborted between
// the two until the log made a checkpoint. The .out files are what that build then printed.
//
// The build of commit 2ae0267 made old_stores/second/, by running morning.txt on first/steps/. So
// its log has edits from before reads stood, and from after.
import server/scenarios { CommandResult, run_command, write_file }
import ./main

const only_steps = embed "old_stores/first/steps/"
const with_checkpoint = embed "old_stores/first/checkpoint/"
const old_sheet: Str = embed "old_stores/first/sheet.out"
const old_list: Str = embed "old_stores/first/list.out"
const night_shift: Str = embed "old_stores/first/night.txt"
const night_replies: Str = embed "old_stores/first/night.out"
const mixed_steps = embed "old_stores/second/steps/"
const mixed_sheet: Str = embed "old_stores/second/sheet.out"

fn with_old_store(files: [(Str, [u8])], scene: fn()) {
  scenarios.run(main.main, autostart: false, () => {
    for (name, contents) in files { write_file("plant/{name}", contents) }
    scene()
  })
}

test "an earlier build's store has the same work, and that work can be finished" with scenarios {
  with_old_store(if each(false, true) { with_checkpoint } else { only_steps }, () => {
    expect run_command("plant sheet") == CommandResult { stdout: old_sheet }
    expect run_command("plant list") == CommandResult { stdout: old_list }
    expect run_command("plant run", input: night_shift) == CommandResult { stdout: night_replies }
  })
}

test "an earlier build's unused reads stand, and those that it used up stay so" with scenarios {
  new_edits = "bob: set fan a 1\nbob: set fan b 2\nann: set seal c 3"
  with_old_store(if each(false, true) { with_checkpoint } else { only_steps }, () => {
    expect run_command("plant run", input: new_edits).exit_code == 0
    sheet = old_sheet
      .replace("seal         2", "seal         3")
      .replace("fan          4", "fan          6")
      .replace("      read drawing\n", "      read drawing\n    @23 by ann: set c \"3\"\n")
      .replace(
        "    read for the next edit: checklist",
        """
              @21 by bob: set a "1"
                read checklist
              @22 by bob: set b "2"
                read checklist
              read for the next edit: checklist
          """,
      )
      .replace("    write  log\n", "    write  c\n    write  log\n")
      .replace("    write  isolation\n", "    write  a\n    write  b\n    write  isolation\n")
    expect run_command("plant sheet") == CommandResult { stdout: sheet }

    // This takes the log past the size at which it makes a checkpoint.
    filler = "begin filler\nset filler padding {"x".repeat(66_000)}\nabort filler"
    expect run_command("plant --as di run", input: filler).exit_code == 0
    expect run_command("plant sheet") == CommandResult { stdout: sheet }
  })
}

test "a log with edits from both rules on reads has the same work" with scenarios {
  with_old_store(mixed_steps, () => {
    expect run_command("plant sheet") == CommandResult { stdout: mixed_sheet }
  })
}
