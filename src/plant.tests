// Helpers for the tests that run the real main, on a simulated machine. The store's folder is
// "plant", and each command or script is a restart.
import server/scenarios { CommandResult, read_file_bytes, run_command }
import ./main
import ./step_log { checkpoint_bytes }

pub fn with_empty_store(scene: fn()) {
  scenarios.run(main.main, autostart: false, () => {
    expect run_command("plant init") == ready
    scene()
  })
}

pub const ready = CommandResult { stdout: "the store is ready\n" }

pub fn refused(reason: Str) -> CommandResult {
  CommandResult { exit_code: 1, stderr: "handover: refused: {reason}\n" }
}

// Runs a command that has to succeed with no warning. Returns its reply, less the last newline.
pub fn reply_to(command: Str, input: Str = "") -> Text {
  result = run_command("plant {command}", input: input)
  expect result.exit_code == 0 and result.stderr == ""
  result.stdout.trim_suffix("\n")
}

// The same for a script, whose lines have no restart between them.
pub fn reply_to_script(script: Str) -> Text { reply_to("run", script) }

// A script that brings on a checkpoint, and so files the record's entries. It leaves no open work,
// and takes no edit's number.
//
// The log has to outgrow its last checkpoint too. So this reads one name many times, which makes a
// long step and a short checkpoint, and can be run again for another.
pub const checkpoint_script = """
  di: begin filler
  di: read filler {"{"x".repeat(1000)} ".repeat(checkpoint_bytes.ceil_div(1000))}
  di: abort filler
  """

// A step that has this name in it brings on a checkpoint by itself.
pub const checkpoint_name = "b".repeat(checkpoint_bytes)

// Fails the test if no checkpoint comes of the script.
pub fn make_checkpoint(script: Str = checkpoint_script) {
  _ = reply_to("list")  // Just opening a store can move its log, so that has to be over first.
  before = log_file_in_use()
  _ = reply_to_script(script)
  expect log_file_in_use() != before
}

// A checkpoint moves the log to its other file, and clears the one that it left.
fn log_file_in_use() -> Text? {
  ["plant/steps.0", "plant/steps.1"].max_by(
    path => read_file_bytes(path)?.size else panic("a log has two files")
  )
}

test "both ways of bringing on a checkpoint work, even just after another" with scenarios {
  with_empty_store(() => {
    _ = reply_to("--as ann begin pump")
    for _ in 0..each(0, 2) { make_checkpoint() }
    make_checkpoint("ann: hand-over pump --to {checkpoint_name}")
  })
}
