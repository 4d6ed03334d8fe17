// The write-ahead log of the steps that were accepted: what it holds, and how it's replayed.
//
// Each step is a single item. So a handover's commit, its new owner and its locks reach the disk
// together or not at all, and recovery has nothing to undo.
import bytes { Bytes }
import error
import io
import server/wal
import ./stand_in { StandIn }
import ./state { State }
import ./steps { Step }

pub const log_name = "steps"
const log_files: List<Text> = ["{log_name}.0", "{log_name}.1"]

// Every command starts by replaying the log, so it's kept shorter than a server's would be.
pub const checkpoint_bytes = 64 * 1024

// From time to time the log starts again with a checkpoint, which replaces the steps before it.
// Steps are replayed by today's rules, so those have to go on accepting whatever they once did.
//
// Only builds from before the record saved `old_step`. They can't read `accepted_step`, which stops
// them from replacing it with a checkpoint that leaves out its entries.
pub type LogItem = accepted_step(Step) | checkpoint(State) | old_step(Step)

pub LogItem is Bytes {
  is_saved = true
  accepted_step as "recorded_step", old_step as "step"
}

// Empty files don't count, since opening them would start a new store.
pub fn exists(folder: Path) -> Bool {
  log_files.any(name => io.stat("{folder}/{name}") is some(found) and found.size > 0)
}

// Returns the state that the log holds, and leaves its files as they are.
pub fn read(folder: Path) -> State {
  // Opening a log takes a missing file for an empty one, but `wal.read` has to find both.
  missing = log_files.filter(name => not io.exists("{folder}/{name}"))
  _stand_ins = missing.map(name => StandIn("{folder}/{name}"))
  var state = State(), was_replayed = true
  wal.read(folder, log_name, item => {
    was_replayed = replay(edit state, item)
    was_replayed
  }) catch e {
    if e.cause is not :damaged or not was_replayed { fail e }

    // For this, the library's message names no file and gives no advice.
    fail error.failed(
      "the journal is damaged, in steps.0 or steps.1. Keep both files unchanged, and restore a backup",
      :damaged,
      :store,
    )
  }

  state
}

// Returning false keeps the store from opening.
fn replay(edit state: State, encoded: [u8]) -> Bool {
  // No item is skipped: one that can't be read, or that the rules refuse, stops the replay.
  claim result == match bytes.try_decode<LogItem>(encoded) {
    some(:accepted_step(_) | :old_step(_)) => State.apply returned _
    some(:checkpoint(_)) => true
    none => false
  }

  // A step is made once, just as it was saved, and a checkpoint replaces all that came before it.
  claim State.apply.calls.size <= 1
  claim before State.apply(_, step) {
    bytes.try_decode<LogItem>(encoded) is some(:accepted_step(saved) | :old_step(saved))
      and saved == step
  }

  claim if bytes.try_decode<LogItem>(encoded) is some(:checkpoint(saved)) { state == saved }

  item = bytes.try_decode<LogItem>(encoded) else return false
  match take item {
    :accepted_step(step) | :old_step(step) => state.apply(step) catch _ { return false }
    :checkpoint(saved) => state = saved
  }

  true
}

// Makes the log if there's none. This can rewrite its files, and ignores its items, so `read`
// first.
pub fn open_to_write(folder: Path) -> wal.BlockingLog {
  var log = wal.open_blocking(folder, log_name, _ => true)
  log.set_checkpoint_size(checkpoint_bytes)
  log
}
