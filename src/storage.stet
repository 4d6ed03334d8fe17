// Keeps the state in a folder: opens a store, and saves each step that it accepts.
import bytes
import io
import server/wal
import ./folder_checks { check_files_agree, check_has_store, check_names_are_free }
import ./record_cache { RecordCache }
import ./record_file
import ./record_index { RecordIndex }
import ./stand_in { StandIn }
import ./state { State }
import ./step_count
import ./step_log { LogItem }
import ./steps { Step }

// An open store. Other runs wait until it's dropped. `lock` is last so that it outlasts the log,
// which would turn another run away.
pub unique type Storage {
  pub readonly state: State,
  folder: Path,
  record_cache: RecordCache,
  record_writer: record_file.Writer,
  log: wal.BlockingLog,
  lock: io.Lock,
}

// Opens the store in `folder`, and makes an empty one if there's none.
pub fn create(folder: Path) -> Storage {
  io.make_folders(folder)
  open_or_make(folder)
}

// Fails if there's no store.
pub fn open(folder: Path) -> Storage {
  check_has_store(folder)
  open_or_make(folder)
}

fn open_or_make(folder: Path) -> Storage {
  // A refusal changes no file: only opening the log can, and nothing is refused after that.
  claim never uses files except [
    files.read,
    io.lock,
    StandIn.new,
    stand_in.remove_if_empty,
    wal.open_blocking,
  ]
  claim if fails { wal.open_blocking never returned _ }

  // The checks have to come first, since opening a log that has lost its end rewrites it. If the
  // whole file were then put back, it would be erased as the older one.
  claim before wal.open_blocking(_, _, _) {
    recover returned _ or (step_log.exists returned false and check_names_are_free returned _)
  }

  lock = io.lock("{folder}/")
  state = if step_log.exists(folder) { recover(folder) } else { start_empty(folder) }

  // The lock has kept others out, so the log is still as it was found.
  log = step_log.open_to_write(folder)
  Storage {
    state,
    folder,
    record_cache: RecordCache(),
    record_writer: record_file.Writer(),
    log,
    lock,
  }
}

fn recover(folder: Path) -> State {
  claim if succeeds { step_log.read returned _ and step_count.check returned _ }

  state = step_log.read(folder)
  check_files_agree(folder, state)
  state
}

fn start_empty(folder: Path) -> State {
  check_names_are_free(folder)
  State()
}

// Looks at the whole record.
pub fn Storage.consult<R: Owned>(edit self, look: fn(RecordIndex) -> R) -> R {
  @record_cache.consult(@state.record, @folder, look)
}

// Returns once the step is on disk. After any failure but a Refusal the state is ahead of the disk,
// so the run has to end.
pub fn Storage.apply(edit self, step: Step) {
  claim if succeeds { wal.BlockingLog.append returned _ }
  claim wal.BlockingLog.append.calls.size <= 1
  claim before wal.BlockingLog.append(_, _) { State.apply(_, step) returned _ }
  claim before wal.BlockingLog.append(_, item) { item == bytes.encode(LogItem.accepted_step(step)) }

  // A step that's saved once is made once. It would be replayed twice if a checkpoint came first.
  claim State.apply.calls.size == 1
  claim before wal.BlockingLog.checkpoint_if_due(_, _) { wal.BlockingLog.append returned _ }

  // The record's file is never ahead of the log.
  claim before record_file.Writer.add(_, _, _, _) { wal.BlockingLog.append returned _ }

  // A count that got ahead of the log would keep a sound store from opening.
  claim before step_count.note(_, _) { wal.BlockingLog.append returned _ }

  @apply_in_memory(step)
  @save(step)
  @checkpoint_if_due()
}

fn Storage.apply_in_memory(edit self, step: Step) {
  earlier_entries = @state.record.unfiled.size
  @state.apply(step)
  @record_cache.catch_up(@state.record.unfiled[earlier_entries..])
}

fn Storage.save(edit self, step: Step) {
  @log.append(bytes.encode(LogItem.accepted_step(step)))
  step_count.note(@folder, @state.steps_made())
}

// Every command loads the checkpoint, so it leaves out what it can: the record's entries are filed
// first, and the timelines of closed transactions are forgotten.
fn Storage.checkpoint_if_due(edit self) {
  @log.checkpoint_if_due(put => {
    // Entries that can't be filed stay in the state, so the checkpoint keeps them.
    @state.file_entries(@folder, edit @record_writer) catch e {
      Log.line("handover: the step was saved, but the record will have to be filed later: {e}")
    }

    @state.prune_timelines()
    put(bytes.encode(LogItem.checkpoint(@state)))
  })
}
