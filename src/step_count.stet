// Notes how many steps a store has saved, in a file beside its log. By itself, a log that has lost
// its end looks just like one whose last step was cut short by a kill.
//
// The count is written after the step is on disk, and isn't synced. So a crash may leave it behind
// the log, torn or missing, but never ahead. Stores from earlier builds have none.
import error
import io

pub const file_name = "step_count"

// The second half tells a count from what a torn write left.
fn encode(count: u64) -> List<u8> { concat([count.le_bytes(), (~count).le_bytes()]) }

fn decode(contents: [u8]) -> Int? {
  count = try contents.le64(0)
  if contents.starts_with(encode(count)) { Int.of(count) } else { none }
}

// The steps have to be on disk already. They're safe without the note, so a failure is only logged.
pub fn note(folder: Path, steps_saved: Int) {
  path: Path = "{folder}/{file_name}"
  io.open_to_write(path, durable: false).write_at(0, encode(u64(steps_saved))) catch e {
    Log.line("handover: the step was saved, but it couldn't be counted: {e}")
  }
}

// Fails if more steps were saved than the log has.
pub fn check(folder: Path, steps_in_log: Int) {
  contents = io.read("{folder}/{file_name}") catch io.Error { reason: :missing, .. } { return }
  if decode(contents) is some(steps_saved) and steps_in_log < steps_saved {
    fail error.failed(
      "its log has only {steps_in_log} of its {steps_saved} steps. Restore it, or remove {file_name} to accept the loss",
      :damaged,
      :store,
    )
  }
}
