// Keeps the state in a folder: opens a store, and saves each step that it accepts.
import bytes
import error
import io
import server/wal
import ./record_file
import ./record_index { RecordIndex }
import ./stand_in { StandIn }
import ./state { State }
import ./step_count
import ./step_log { LogItem }
import ./steps { Step }

// An open store. Other runs wait until it's dropped. `lock` is last so that it outlasts the log,
// which would turn another run away.
pub unique type Storage {
  pub readonly state: State,
  loaded: RecordIndex?,  // The record, once a command has asked for it.
  folder: Path,
  record_writer: record_file.Writer,
  log: wal.BlockingLog,
  lock: io.Lock,
}

// Opens the store in `folder`, and makes an empty one if there's none.
pub fn create(folder: Path) -> Storage {
  io.make_folders(folder)
  recover(folder)
}

// Fails if there's no store, so that a mistyped folder can't pass for one with no open work.
pub fn open(folder: Path) -> Storage {
  if not step_log.exists(folder) {
    fail error.other("there's no store in that folder, and `init` makes one")
  }

  recover(folder)
}

fn recover(folder: Path) -> Storage {
  // A refusal changes no file: only opening the log can, and nothing is refused after that.
  claim never uses files except [
    files.read,
    io.lock,
    StandIn.new,
    stand_in.remove_if_empty,
    wal.open_blocking,
  ]
  claim if fails { wal.open_blocking never returned _ }
  claim before wal.open_blocking(_, _, _) { inspect returned _ }

  lock = io.lock("{folder}/")
  state = inspect(folder)

  // The lock has kept others out, so the log is still as it was found.
  log = step_log.open_to_write(folder)
  Storage { state, loaded: none, folder, record_writer: record_file.Writer(folder), log, lock }
}

// Reads the store, and fails if it mustn't be opened. This has to come first, since opening a log
// that has lost its end rewrites it, and the whole file would then be erased as the older one.
fn inspect(folder: Path) -> State {
  if not step_log.exists(folder) {
    check_names_are_free(folder)
    return State()
  }

  state = step_log.read(folder)
  step_count.check(folder, state.steps_made())
  record_file.check(folder, state.record.filed) catch e {
    Log.line("handover: warning: {e}. The log keeps new entries until the whole file is put back")
  }

  state
}

fn check_names_are_free(folder: Path) {
  for name in [record_file.file_name, step_count.file_name] {
    if io.exists("{folder}/{name}") {
      fail error.other(
        "that folder has no log, but has a file called {name}, which a new store would write over. Move it elsewhere or choose another folder. If it's a lost store's, restore steps.0 and steps.1 instead"
      )
    }
  }
}

// Looks at the whole record. A run only reads its file once, however often its script looks.
pub fn Storage.consult<R: Owned>(edit self, look: fn(RecordIndex) -> R) -> R {
  if @loaded is none {
    @loaded = RecordIndex.of(@state.record.read_entries(@folder))
  }

  look(@loaded else panic("it has just been loaded"))
}

// Returns once the step is on disk. After any failure but a Refusal the state is ahead of the disk,
// so the run has to end.
pub fn Storage.apply(edit self, step: Step) {
  claim if succeeds { wal.BlockingLog.append returned _ }
  claim wal.BlockingLog.append.calls.size <= 1
  claim before wal.BlockingLog.append(_, _) { State.apply(_, step) returned _ }
  claim before wal.BlockingLog.append(_, item) { item == bytes.encode(LogItem.accepted_step(step)) }

  // A step that's saved once is made once. It would be replayed twice if a checkpoint came first.
  claim State.apply.calls.size == 1
  claim before wal.BlockingLog.checkpoint_if_due(_, _) { wal.BlockingLog.append returned _ }

  // The record's file is never ahead of the log.
  claim before record_file.Writer.add(_, _, _) { wal.BlockingLog.append returned _ }

  // A count that got ahead of the log would keep a sound store from opening.
  claim before step_count.note(_, _) { wal.BlockingLog.append returned _ }

  earlier_entries = @state.record.unfiled.size
  @state.apply(step)
  if edit @loaded is some(index) {
    for entry in @state.record.unfiled[earlier_entries..] { index.add(entry) }
  }

  @log.append(bytes.encode(LogItem.accepted_step(step)))
  step_count.note(@folder, @state.steps_made())
  @log.checkpoint_if_due(put => {
    // Entries that can't be filed stay in the state, so the checkpoint keeps them.
    @state.file_entries(edit @record_writer) catch e {
      Log.line("handover: the step was saved, but the record will have to be filed later: {e}")
    }

    @state.prune_timelines()
    put(bytes.encode(LogItem.checkpoint(@state)))
  })
}
