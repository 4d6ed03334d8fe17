// Helpers for the tests that run the real main, on a simulated machine. The store's folder is
// "plant", and each command or script is a restart.
import server/scenarios { CommandResult, run_command }
import ./main

pub fn with_empty_store(scene: fn()) {
  scenarios.run(main.main, autostart: false, () => {
    expect run_command("plant init") == ready
    scene()
  })
}

pub const ready = CommandResult { stdout: "the store is ready\n" }

pub fn refused(reason: Str) -> CommandResult {
  CommandResult { exit_code: 1, stderr: "handover: refused: {reason}\n" }
}

// Runs a command that has to succeed with no warning. Returns its reply, less the last newline.
pub fn reply_to(command: Str, input: Str = "") -> Text {
  result = run_command("plant {command}", input: input)
  expect result.exit_code == 0 and result.stderr == ""
  result.stdout.trim_suffix("\n")
}

// The same for a script, whose lines have no restart between them.
pub fn reply_to_script(script: Str) -> Text { reply_to("run", script) }
