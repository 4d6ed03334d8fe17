// Opens stores that an earlier build wrote. Saved steps are replayed by today's rules, so a change
// of rule could refuse open work, or change what its edits read, locked or committed.
//
// Never make these files again with a later build, since that's the change that they're here to
// catch. For a new kind of step, add another folder. Only new wording may change an .out file.
//
// Each folder in old_stores/ is named for what it guards. Its .out files are what the build that
// made it then printed.
import server/scenarios { CommandResult, run_command, write_file }
import ./main
import ./plant { make_checkpoint }

// Each edit here ended all the reads, and there was no record or count of steps. This catches a
// build that gives those edits more reads, or gets their place on the record wrong.
//
// The build of commit b257312 ran day.txt and then evening.txt. In with_checkpoint/, a filler
// transaction was begun and aborted between the two until the log made a checkpoint.
const only_steps = embed "old_stores/before_standing_reads/only_steps/"
const with_checkpoint = embed "old_stores/before_standing_reads/with_checkpoint/"
const old_sheet: Str = embed "old_stores/before_standing_reads/sheet.out"
const old_list: Str = embed "old_stores/before_standing_reads/list.out"
const night_shift: Str = embed "old_stores/before_standing_reads/night.txt"
const night_replies: Str = embed "old_stores/before_standing_reads/night.out"

// This log has edits from before reads stood, and from after. It catches a build that replays both
// by one rule.
//
// The build of commit 2ae0267 ran morning.txt on only_steps/.
const mixed_steps = embed "old_stores/mixed_read_rules/store/"
const mixed_sheet: Str = embed "old_stores/mixed_read_rules/sheet.out"

// This catches a change in how the record's file is read.
//
// The build of commit 09a6056 ran before.txt and then after.txt on with_checkpoint/. Between them,
// a filler transaction released until the record was filed.
const with_record = embed "old_stores/filed_record/store/"
const record_looks: Str = embed "old_stores/filed_record/look.txt"
const record_replies: Str = embed "old_stores/filed_record/look.out"

// This has a drop on each side of its checkpoint, to catch a dropped edit that comes back.
//
// The build of commit 8c23f3d made it in the same way, but on an empty store.
const with_drops = embed "old_stores/dropped_edits/store/"
const drops_sheet: Str = embed "old_stores/dropped_edits/sheet.out"

// In this checkpoint, each transaction has its own copy of the events that it shares with others.
// It catches an upgrade that loses, repeats or reorders them.
//
// The build of commit fddbde5 made it in that way too.
const with_copied_timelines = embed "old_stores/copied_timelines/store/"
const tangled_sheet: Str = embed "old_stores/copied_timelines/sheet.out"

fn with_old_store(files: [(Str, [u8])], scene: fn()) {
  scenarios.run(main.main, autostart: false, () => {
    for (name, contents) in files { write_file("plant/{name}", contents) }
    scene()
  })
}

test "an earlier build's store has the same work, and that work can be finished" with scenarios {
  with_old_store(if each(false, true) { with_checkpoint } else { only_steps }, () => {
    expect run_command("plant sheet") == CommandResult { stdout: old_sheet }
    expect run_command("plant list") == CommandResult { stdout: old_list }
    expect run_command("plant run", input: night_shift) == CommandResult { stdout: night_replies }
  })
}

test "an earlier build's unused reads stand, and those that it used up stay so" with scenarios {
  new_edits = "bob: set fan a 1\nbob: set fan b 2\nann: set seal c 3"
  with_old_store(if each(false, true) { with_checkpoint } else { only_steps }, () => {
    expect run_command("plant run", input: new_edits).exit_code == 0
    sheet = old_sheet
      .replace("seal         2", "seal         3")
      .replace("fan          4", "fan          6")
      .replace("      read drawing\n", "      read drawing\n    @23 by ann: set c \"3\"\n")
      .replace(
        "    read for the next edit: checklist",
        """
              @21 by bob: set a "1"
                read checklist
              @22 by bob: set b "2"
                read checklist
              read for the next edit: checklist
          """,
      )
      .replace("    write  log\n", "    write  c\n    write  log\n")
      .replace("    write  isolation\n", "    write  a\n    write  b\n    write  isolation\n")
    expect run_command("plant sheet") == CommandResult { stdout: sheet }

    make_checkpoint()
    expect run_command("plant sheet") == CommandResult { stdout: sheet }
  })
}

test "a log with edits from both rules on reads has the same work" with scenarios {
  with_old_store(mixed_steps, () => {
    expect run_command("plant sheet") == CommandResult { stdout: mixed_sheet }
  })
}

// The replies are the same whether the entries come from a replay or from the record's file.
fn expect_on_record(looks: Str, replies: Str) {
  expect run_command("plant run", input: looks) == CommandResult { stdout: "{replies}\n" }
  make_checkpoint()
  expect run_command("plant run", input: looks) == CommandResult { stdout: "{replies}\n" }
}

test "an earlier build's steps give the whole record" with scenarios {
  with_old_store(only_steps, () => {
    expect run_command("plant run", input: night_shift).exit_code == 0
    expect_on_record(
      "history permit\nhistory notice\nget order --at @7\nstale",
      """
        @6 by ann: set permit "draft"
          read isolation as @5 left it
          read missing, with no edit on record
          read rules as @1 left it
          held by ann, bob, cy
          committed by cy from spares
        @2 by ann: set notice "to be withdrawn"
          held by ann
          committed by ann from pump
        @10 by bob: delete notice
          held by bob
          committed by bob from fan
        new seal
        permit: @6 read isolation, since changed by @16
        """,
    )
  })
}

test "an earlier build's checkpoint gives its texts, and no edits for them" with scenarios {
  with_old_store(with_checkpoint, () => {
    expect_on_record(
      "history order\nhistory tag\ntry history notice\ntry get order --at @7",
      """
        before the record: "new seal"
        before the record: ""
        refused: notice has no edit on record
        refused: order has no committed text @7
        """,
    )
  })
}

test "edits that were open at an earlier build's checkpoint have unknown owners" with scenarios {
  with_old_store(with_checkpoint, () => {
    withdraw = "di: delete idle rules\ndi: commit idle"
    expect run_command("plant run", input: night_shift + withdraw).exit_code == 0
    expect_on_record(
      "history permit\nhistory rules\nstale",
      """
        @6 by ann: set permit "draft"
          read isolation as @5 left it
          read missing, with no edit on record
          read rules, with no edit on record
          held by ..., ann, bob, cy
          committed by cy from spares
        before the record: "edition 4"
        @22 by di: delete rules
          held by di
          committed by di from idle
        order: @8 read rules, since changed by @22
        permit: @6 read isolation, since changed by @16
        permit: @6 read rules, since changed by @22
        """,
    )
  })
}

test "owners that aren't known stay so through a new checkpoint" with scenarios {
  with_old_store(with_checkpoint, () => {
    make_checkpoint()
    expect run_command("plant --as ann commit seal").exit_code == 0
    expect_on_record(
      "history order",
      """
        before the record: "new seal"
        @8 by bob: set order "two seals"
          read order, with no edit on record
          read rules, with no edit on record
          held by ..., bob, ann
          committed by ann from seal
        """,
    )
  })
}

test "a record that an earlier build filed is unchanged" with scenarios {
  with_old_store(with_record, () => {
    if each(false, true) { make_checkpoint() }
    expect run_command("plant run", input: record_looks) == CommandResult { stdout: record_replies }
  })
}

test "edits that an earlier build dropped stay dropped" with scenarios {
  with_old_store(with_drops, () => {
    expect run_command("plant sheet") == CommandResult { stdout: drops_sheet }
  })
}

test "timelines that an earlier build split and joined keep their lines, in order" with scenarios {
  with_old_store(with_copied_timelines, () => {
    if each(false, true) { make_checkpoint() }
    expect run_command("plant sheet") == CommandResult { stdout: tangled_sheet }
  })
}
