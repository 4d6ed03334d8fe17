// One reading stands behind several edits. These run the real main, and each command is a restart.
import server/scenarios { CommandResult, run_command }
import ./main

fn with_empty_store(scene: fn()) {
  scenarios.run(main.main, autostart: false, () => {
    expect run_command("plant init") == CommandResult { stdout: "the store is ready\n" }
    scene()
  })
}

fn ann_runs(commands: [Str]) {
  for command in commands {
    expect run_command("plant --as ann {command}").exit_code == 0
  }
}

test "a second permit can't commit ahead of the isolation that was read for both" with scenarios {
  with_empty_store(() => {
    ann_runs(["begin pump", "set pump isolation 'breaker open'", "read pump isolation"])
    ann_runs(["set pump permit/7 'fit seal'", "set pump permit/8 'fit bearing'"])
    expect run_command("plant --as ann hand-over pump --to bob --commit permit/8")
      == CommandResult {
        exit_code: 1,
        stderr: "handover: refused: @1 must go with this part\n  @3 read isolation as @1 left it\n",
      }
  })
}

test "an isolation can't be changed under the second permit that it was read for" with scenarios {
  with_empty_store(() => {
    ann_runs(["begin pump", "set pump isolation 'breaker open'", "commit-part pump isolation"])
    ann_runs(["read pump isolation", "set pump permit/7 seal", "set pump permit/8 bearing"])
    ann_runs(["hand-over pump --to bob --commit permit/7"])
    expect run_command("plant --as cy begin restore").exit_code == 0
    expect run_command("plant --as cy set restore isolation 'breaker closed'") == CommandResult {
      exit_code: 1,
      stderr: "handover: refused: isolation is locked by pump, which belongs to bob\n",
    }
  })
}
