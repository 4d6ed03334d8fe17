// Keeps the state in a folder: opens a store, and saves each step that it accepts.
import bytes
import io
import server/wal
import ./folder_checks { check_files_agree, check_has_store, check_names_are_free }
import ./record_file
import ./record_index { RecordIndex }
import ./stand_in { StandIn }
import ./state { State }
import ./step_count
import ./step_log { LogItem }
import ./steps { Step }

// An open store. Other runs wait until it's dropped. `lock` is last so that it outlasts the log,
// which would turn another run away.
pub unique type Storage {
  pub readonly state: State,
  loaded: RecordIndex?,  // The record, once a command has asked for it.
  folder: Path,
  record_writer: record_file.Writer,
  log: wal.BlockingLog,
  lock: io.Lock,
}

// Opens the store in `folder`, and makes an empty one if there's none.
pub fn create(folder: Path) -> Storage {
  io.make_folders(folder)
  open_or_make(folder)
}

// Fails if there's no store.
pub fn open(folder: Path) -> Storage {
  check_has_store(folder)
  open_or_make(folder)
}

fn open_or_make(folder: Path) -> Storage {
  // A refusal changes no file: only opening the log can, and nothing is refused after that.
  claim never uses files except [
    files.read,
    io.lock,
    StandIn.new,
    stand_in.remove_if_empty,
    wal.open_blocking,
  ]
  claim if fails { wal.open_blocking never returned _ }

  // The checks have to come first, since opening a log that has lost its end rewrites it. If the
  // whole file were then put back, it would be erased as the older one.
  claim before wal.open_blocking(_, _, _) {
    recover returned _ or (step_log.exists returned false and check_names_are_free returned _)
  }

  lock = io.lock("{folder}/")
  state = if step_log.exists(folder) { recover(folder) } else { start_empty(folder) }

  // The lock has kept others out, so the log is still as it was found.
  log = step_log.open_to_write(folder)
  Storage { state, loaded: none, folder, record_writer: record_file.Writer(folder), log, lock }
}

fn recover(folder: Path) -> State {
  state = step_log.read(folder)
  check_files_agree(folder, state)
  state
}

fn start_empty(folder: Path) -> State {
  check_names_are_free(folder)
  State()
}

// Looks at the whole record. A run only reads its file once, however often its script looks.
pub fn Storage.consult<R: Owned>(edit self, look: fn(RecordIndex) -> R) -> R {
  if @loaded is none {
    @loaded = RecordIndex.of(@state.record.read_entries(@folder))
  }

  look(@loaded else panic("it has just been loaded"))
}

// Returns once the step is on disk. After any failure but a Refusal the state is ahead of the disk,
// so the run has to end.
pub fn Storage.apply(edit self, step: Step) {
  claim if succeeds { wal.BlockingLog.append returned _ }
  claim wal.BlockingLog.append.calls.size <= 1
  claim before wal.BlockingLog.append(_, _) { State.apply(_, step) returned _ }
  claim before wal.BlockingLog.append(_, item) { item == bytes.encode(LogItem.accepted_step(step)) }

  // A step that's saved once is made once. It would be replayed twice if a checkpoint came first.
  claim State.apply.calls.size == 1
  claim before wal.BlockingLog.checkpoint_if_due(_, _) { wal.BlockingLog.append returned _ }

  // The record's file is never ahead of the log.
  claim before record_file.Writer.add(_, _, _) { wal.BlockingLog.append returned _ }

  // A count that got ahead of the log would keep a sound store from opening.
  claim before step_count.note(_, _) { wal.BlockingLog.append returned _ }

  earlier_entries = @state.record.unfiled.size
  @state.apply(step)
  if edit @loaded is some(index) {
    for entry in @state.record.unfiled[earlier_entries..] { index.add(entry) }
  }

  @log.append(bytes.encode(LogItem.accepted_step(step)))
  step_count.note(@folder, @state.steps_made())
  @log.checkpoint_if_due(put => {
    // Entries that can't be filed stay in the state, so the checkpoint keeps them.
    @state.file_entries(edit @record_writer) catch e {
      Log.line("handover: the step was saved, but the record will have to be filed later: {e}")
    }

    @state.prune_timelines()
    put(bytes.encode(LogItem.checkpoint(@state)))
  })
}
