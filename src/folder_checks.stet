// What a folder has to pass before a store is opened or made in it. No check changes a file.
import error
import io
import ./record_file
import ./state { State }
import ./step_count
import ./step_log

// A mistyped folder mustn't pass for a store with no open work.
pub fn check_has_store(folder: Path) {
  if not step_log.exists(folder) {
    fail error.other("there's no store in that folder, and `init` makes one")
  }
}

// This is for a folder that has no log.
pub fn check_names_are_free(folder: Path) {
  for name in [record_file.file_name, step_count.file_name] {
    if io.exists("{folder}/{name}") {
      fail error.other(
        "that folder has no log, but has a file called {name}, which a new store would write over. Move it elsewhere or choose another folder. If it's a lost store's, restore steps.0 and steps.1 instead"
      )
    }
  }
}

// Compares the store's other files with the state that its log gave. Work can go on without the
// record's file, so trouble with that is only a warning.
pub fn check_files_agree(folder: Path, state: State) {
  step_count.check(folder, state.steps_made())
  record_file.check(folder, state.record.filed) catch e {
    Log.line("handover: warning: {e}. The log keeps new entries until the whole file is put back")
  }
}
