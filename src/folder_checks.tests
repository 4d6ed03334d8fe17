// A store's folder in which files are lost, put back or someone else's. These run the real main.
import server/scenarios {
  CommandResult, read_file, read_file_bytes, remove_file, run_command, write_file,
}
import ./main
import ./plant { checkpoint_script, make_checkpoint, ready, reply_to_script, with_empty_store }

test "a log that was cut short can be put back, as the refusal says" with scenarios {
  permits: List<Text> = List.filled_by(20, at => "permit/{at + 1}").sorted()
  with_empty_store(() => {
    edits = permits.map(each => "ann: set pump {each} issued\n").join("")
    _ = reply_to_script("ann: begin pump\n{edits}ann: commit pump")
    whole = read_file_bytes("plant/steps.0") else panic("a log starts in this file")
    write_file("plant/steps.0", whole[..1000])
    refusal = run_command("plant list")
    expect refusal.exit_code == 3 and refusal.stderr.contains("of its 22 steps. Restore it")

    write_file("plant/steps.0", whole)
    expect run_command("plant list")
      == CommandResult { stdout: permits.map(each => "{each} \"issued\"\n").join("") }
  })
}

test "the refusal of a damaged log names its files, and says what to do" with scenarios {
  with_empty_store(() => {
    remove_file("plant/steps.0")
    expect run_command("plant list") == CommandResult {
      exit_code: 3,
      stderr: "handover: can't open the store: the journal is damaged, in steps.0 or steps.1. Keep both files unchanged, and restore a backup\n",
    }
  })
}

const commit_one =
  "ann: begin job\nann: set job log quiet\nann: commit-part job log\nann: abort job"

fn commit_and_file() {
  _ = reply_to_script(commit_one)
  make_checkpoint()
}

fn name_is_taken(name: Str) -> CommandResult {
  CommandResult {
    exit_code: 3,
    stderr: "handover: can't open the store: that folder has no log, but has a file called {name}, which a new store would write over. Move it elsewhere or choose another folder. If it's a lost store's, restore steps.0 and steps.1 instead\n",
  }
}

test "a store isn't made where it would write over my file" with scenarios {
  (name, notes) =
    each(("record", "shift notes, only copy\n"), ("step_count", "stairs to the turbine hall: 42\n"))
  scenarios.run(main.main, autostart: false, () => {
    write_file("plant/{name}", notes)
    expect run_command("plant init") == name_is_taken(name)
    expect run_command("plant --as ann begin pump") == CommandResult {
      exit_code: 3,
      stderr: "handover: can't open the store: there's no store in that folder, and `init` makes one\n",
    }

    expect read_file("plant/{name}") == notes
  })
}

test "starting again doesn't erase a lost store's record" with scenarios {
  with_empty_store(() => {
    _ = reply_to_script("ann: begin pump\nann: set pump permit issued\nann: commit pump")
    commit_and_file()
    record = read_file_bytes("plant/record") else panic("the entries were filed")
    for path in ["plant/steps.0", "plant/steps.1"] {
      if each(false, true) { write_file(path, "") } else { remove_file(path) }
    }

    remove_file("plant/step_count")
    expect run_command("plant init") == name_is_taken("record")
    expect read_file_bytes("plant/record") == record
  })
}

test "other files don't stop `init`, and nor does a sound store" with scenarios {
  script = """
    ann: begin desk
    ann: set desk permit draft
    ann: set desk order seal
    ann: split desk permit --into job --to bob
    bob: hand-over job --to ann
    ann: join desk job
    ann: split desk order --into job
    ann: commit job
    ann: hand-over desk --to cy
    cy: commit-part desk permit
    """
  replies = """
    desk: begun
    desk: @1 set permit "draft"
    desk: @2 set order "seal"
    job: bob holds @1
    desk: ann holds @2
    job: committed no edits
    job: ann holds @1
    desk: ann holds @1 @2
    job: ann holds @2
    desk: ann holds @1
    job: committed @2 and closed
    desk: committed no edits
    desk: cy holds @1
    desk: committed @1
    desk: cy holds no edits
    """
  scenarios.run(main.main, autostart: false, () => {
    write_file("plant/notes.txt", "shift notes\n")
    write_file("plant/records", "old permits\n")
    expect run_command("plant init") == ready
    expect run_command("plant run", input: script) == CommandResult { stdout: "{replies}\n" }
    expect run_command("plant init") == ready
    expect run_command("plant history permit") == CommandResult {
      stdout: "@1 by ann: set permit \"draft\"\n  held by ann, bob, ann, cy\n  committed by cy from desk\n",
    }
  })
}

fn with_warning(stdout: Str) -> CommandResult {
  CommandResult {
    stdout,
    stderr: "handover: warning: the file record is missing or damaged. The log keeps new entries until the whole file is put back\n",
  }
}

test "work goes on without the record, which is whole once it's put back" with scenarios {
  with_empty_store(() => {
    commit_and_file()
    older = read_file_bytes("plant/record") else panic("the entries were filed")
    _ = reply_to_script("ann: begin pump\nann: set pump permit draft\nann: commit-part pump permit")
    commit_and_file()
    _ = reply_to_script("ann: set pump permit signed")
    whole = read_file_bytes("plant/record") else panic("the entries were filed")
    sheet = run_command("plant sheet").stdout

    left: List<u8>? = each(none, some(copy older))
    if left is some(contents) {
      write_file("plant/record", contents)
    } else {
      remove_file("plant/record")
    }

    expect run_command("plant sheet") == with_warning(sheet)
    expect run_command("plant init") == with_warning(ready.stdout)
    expect run_command("plant --as ann hand-over pump --to bob --commit permit")
      == with_warning("pump: committed @4\npump: bob holds no edits\n")
    expect run_command("plant run", input: "{commit_one}\n{checkpoint_script}").exit_code == 0
    expect run_command("plant get permit") == with_warning("signed\n")
    for look in ["history permit", "stale", "get permit --at @4"] {
      result = run_command("plant {look}")
      expect result.exit_code == 3 and result.stdout == ""
    }

    expect read_file_bytes("plant/record") == left

    write_file("plant/record", whole)
    if each(false, true) { commit_and_file() }
    held = "  held by ann\n  committed by ann from pump\n"
    expect run_command("plant history permit") == CommandResult {
      stdout: "@2 by ann: set permit \"draft\"\n{held}@4 by ann: set permit \"signed\"\n{held}",
    }
  })
}
