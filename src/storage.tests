import error
import sim
import system { FakeDisk }
import ./step_log { checkpoint_bytes, log_name }
import ./steps { Action, Refusal }

with Fs, Disk, FileInfo, FileControl = FakeDisk.new()

fn Storage.act(edit self, action: Action) {
  @apply(Step { operator: "ann", transaction: "pump", action, at: Clock.now() })
}

// Returns the state as it was when the store was dropped.
fn work_a_shift(take storage: Storage) -> State {
  storage.act(:begin)
  storage.act(:change("isolation", "breaker open"))
  storage.act(:read(["isolation"]))
  storage.act(:change("permit", "draft"))
  storage.act(:read(["rules"]))
  permit = storage.state.store.last_number
  expect storage.act(:commit_part(Set.of([permit]))) fails Refusal.needs_extras(_)
  storage.act(:hand_over("bob", Set.of([permit - 1])))
  storage.state
}

test "open work outlives a power cut" {
  before = work_a_shift(create("plant"))
  Disk.restart(each(0..4))
  expect open("plant").state == before
}

test "making a store again keeps what's in it" {
  before = work_a_shift(create("plant"))
  expect create("plant").state == before
}

test "a folder with no store isn't opened" {
  io.make_folders("plant")
  expect open("plant") fails error.Error { .. }
  expect io.list_names("plant").is_empty()
}

test "a damaged log is refused, and isn't read as a shorter one" {
  _ = work_a_shift(create("plant"))
  for _ in 0..each(0..3) { _ = open("plant") }
  for name in io.list_names("plant") {
    var contents = io.read("plant/{name}")
    at = contents.find_bytes("breaker open") else continue
    contents[at] = 'B'
    io.save("plant/{name}", contents)
  }

  expect open("plant") fails error.Error { cause: :damaged, .. }
}

test "a store that has lost either of its files is never taken for a new one" {
  var storage = create("plant")
  storage.log.set_checkpoint_size(each(1, checkpoint_bytes))
  before = work_a_shift(storage)
  lost = each("{log_name}.0", "{log_name}.1")
  was_in_use = io.read("plant/{lost}").contains("draft")
  io.remove("plant/{lost}")

  if was_in_use {
    expect open("plant") fails error.Error { cause: :damaged, .. }
  } else {
    expect open("plant").state == before
  }
}

type Damage = cut_short | zeroed_to_the_end | byte_changed | removed

fn damage(path: Path, kind: Damage, place: Int) {
  var contents = io.read(path)
  used = (contents.find_last_where(byte => byte != 0) else return) + 1
  at = place % used
  match kind {
    :cut_short => contents.truncate(at)
    :zeroed_to_the_end => for i in at..used { contents[i] = 0 }
    :byte_changed => contents[at] ^= 1
    :removed => return io.remove(path)
  }

  io.save(path, contents)
}

test "after damage to any one file, a store has all its work or isn't opened" (place: u16) {
  var storage = create("plant")
  storage.log.set_checkpoint_size(each(1, checkpoint_bytes))
  before = work_a_shift(storage)
  names = io.list_names("plant")
  damage("plant/{names[each(0..names.size)]}", each(Damage.all), place)

  reopened = (if each(false, true) {
    create("plant")
  } else {
    open("plant")
  }) catch error.Error { cause: :damaged, .. } {
    return
  }

  expect reopened.state == before
}

test "a refusal changes no file, so putting back the damaged ones mends the store" (place: u16) {
  set_time_limit(120s)
  var storage = create("plant")
  storage.log.set_checkpoint_size(each(1, checkpoint_bytes))
  before = work_a_shift(storage)
  sound = copy Fs.files
  names = io.list_names("plant")
  first = each(0..names.size)
  damaged = Set.of([names[first], names[each(first..names.size)]])
  for name in damaged { damage("plant/{name}", each(Damage.all), place) }

  found = copy Fs.files
  _ = (if place % 2 == 0 { create("plant") } else { open("plant") }) catch _ {
    expect Fs.files == found
    for name in damaged { io.save("plant/{name}", sound["plant/{name}"]) }
    expect open("plant").state == before
    return
  }
}

test "a store that has lost steps opens once its count is removed" {
  before = work_a_shift(create("plant"))
  step_count.note("plant", before.steps_made() + 1)
  expect open("plant") fails error.Error { cause: :damaged, .. }
  io.remove("plant/step_count")
  expect open("plant").state == before
}

test "a torn count doesn't keep a sound store from opening" (place: u16) {
  before = work_a_shift(create("plant"))
  damage("plant/step_count", each(Damage.all), place)
  expect open("plant").state == before
}

test "a step that's saved succeeds, even if it can't be counted" {
  storage = create("plant")
  Disk.denied.push("plant/step_count")
  before = work_a_shift(storage)
  Disk.denied.clear()
  expect not io.exists("plant/step_count") and open("plant").state == before
}

// These have good checksums, so only the replay can object to them.
fn step_item(operator: Str, action: Action) -> List<u8> {
  bytes.encode(LogItem.accepted_step(Step {
    operator,
    transaction: "pump",
    action,
    at: Clock.now(),
  }))
}

test "a saved step that's refused or can't be read isn't skipped, and isn't removed" {
  bad = each(step_item("cy", :commit), step_item("ann", :commit_part(Set.of([9]))), [0xff])
  var items: List<List<u8>> = [step_item("ann", :begin), bad]
  if each(false, true) { items.push(step_item("ann", :change("order", "new seal"))) }

  var storage = create("plant")
  for item in items { storage.log.append(item) }
  _ = take storage

  expect open("plant") fails error.Error { cause: :damaged, .. }
  expect create("plant") fails error.Error { cause: :damaged, .. }
  var kept = List<List<u8>>()
  wal.read("plant", log_name, item => {
    kept.push(item)
    true
  })

  expect kept == items
}

// The log sets room aside by writing zeros, which don't count. Nor does the record, which has to
// keep every text.
fn bytes_in(folder: Path) -> Int {
  io.list_names(folder)
    .filter(name => name != "record")
    .map(name => io.read("{folder}/{name}").count(byte => byte != 0))
    .sum()
}

test "checkpoints keep the log short, and keep the open work" {
  var storage = create("plant")
  storage.log.set_checkpoint_size(1)
  for _ in 0..100 {
    storage.act(:begin)
    storage.act(:change("log", "x".repeat(1000)))
    storage.act(:commit)
  }

  before = work_a_shift(storage)
  expect bytes_in("plant") < 20_000
  Disk.restart(0)
  expect open("plant").state == before
}

test "checkpoints leave out the timelines of closed transactions" {
  var storage = create("plant")
  storage.log.set_checkpoint_size(1)
  for _ in 0..300 {
    storage.act(:begin)
    storage.act(:abort)
  }

  expect bytes_in("plant") < 1000
}

test "a store that's opened for each step makes checkpoints too" {
  var first = create("plant")
  first.act(:begin)
  _ = take first
  for _ in 0..30 {
    var storage = open("plant")
    storage.act(:change("log", "x".repeat(10_000)))
    storage.act(:commit_part(Set.of([storage.state.store.last_number])))
  }

  expect bytes_in("plant") < 100_000
}

// Remembers, through crashes, the edits that were reported as saved.
port Witness {
  saved(number: Int)
}

shared type Notebook { numbers: List<Int> = [] }

Notebook is Witness {
  fn saved(edit self, number: Int) { @numbers.push(number) }
}

fn write_with_checkpoints() {
  var storage = open("plant")
  storage.log.set_checkpoint_size(1)
  for _ in 0..3 {
    storage.act(:change("log", "x".repeat(3000)))
    Witness.saved(storage.state.store.last_number)
  }
}

test "a crash during a checkpoint loses no edit that was saved" with Witness = Notebook {} {
  var storage = create("plant")
  storage.act(:begin)
  _ = take storage

  simulate(() => sim.with_crashes(() => {
    write_with_checkpoints() catch _ {}  // The disk may fail, and then the run ends.
  }))

  Disk.restart(Sim.below(9))
  reopened = open("plant")
  expect Witness.numbers.all(number => reopened.state.store.open["pump"].work.edits.has(number))
  expect Set.of(Witness.numbers).size == Witness.numbers.size
}

fn Storage.numbers_on_record(self) -> List<Int> {
  @state.record.read_entries(@folder).map(entry => match entry {
    :committed(committed) => committed.number
    :inherited(_, _) => panic("this store has always had a record")
  })
}

fn Storage.commit_one(edit self) {
  @act(:change("log", "x".repeat(3000)))
  @act(:commit_part(Set.of(@state.store.open["pump"].work.edits.keys())))
}

fn commit_with_checkpoints() {
  var storage = open("plant")
  storage.log.set_checkpoint_size(1)
  for _ in 0..4 {
    storage.commit_one()
    Witness.saved(storage.state.store.last_number)
  }
}

test "whatever fails, each committed edit is on record once, and no open one is"
    with Witness = Notebook {} {
  var storage = create("plant")
  storage.act(:begin)
  _ = take storage

  simulate(() => sim.with_crashes(() => {
    commit_with_checkpoints() catch _ {}  // The disk may fail, and then the run ends.
  }))

  Disk.restart(Sim.below(9))
  reopened = open("plant")
  store = reopened.state.store
  made = List.filled_by(store.last_number, at => at + 1)
  committed = made.filter(number => not store.open["pump"].work.edits.has(number))
  expect reopened.numbers_on_record() == committed
  expect Witness.numbers.all(number => committed.has(number))

  // Nothing that the failures left in the file stops the rest from being filed.
  var record = copy reopened.state.record, writer = record_file.Writer()
  expect record.file("plant", edit writer) succeeds
}

test "entries that can't be filed stay on record, and are filed later" {
  var storage = create("plant")
  storage.act(:begin)
  _ = take storage

  for round, is_denied in [true, false] {
    Disk.denied = if is_denied { ["plant/record"] } else { [] }
    with Witness = Notebook {} { commit_with_checkpoints() }
    reopened = open("plant")
    expect (reopened.state.record.filed.size == 0) == is_denied
    expect reopened.numbers_on_record() == List.filled_by(4 * (round + 1), at => at + 1)
  }
}

// This makes every file that a store has in ordinary use.
fn work_until_filed(take storage: Storage) {
  storage.log.set_checkpoint_size(1)
  storage.act(:begin)
  for _ in 0..4 { storage.commit_one() }
  expect storage.numbers_on_record() == [1, 2, 3, 4]
}

test "a new store changes no file that was in its folder, whatever its name" (text: Text) {
  work_until_filed(create("sample"))
  taken = io.list_names("sample")
  names = taken + ["notes.txt", "records"]
  name = names[each(0..names.size)]
  notes = "notes: {text}"
  Fs.write_file("plant/{name}", notes)

  if taken.has(name) {
    expect create("plant") fails error.Error { .. }
    expect io.list_names("plant") == [name]
  } else {
    work_until_filed(create("plant"))
  }

  expect io.read_text("plant/{name}") == notes
}

// An earlier build's `init` accepted such a folder.
test "a store that has filed nothing changes no `record` that it didn't write" (text: Text) {
  storage = create("plant")
  notes = "notes: {text}".repeat(each(1, 1000))
  Fs.write_file("plant/record", notes)
  work_until_filed(storage)
  expect io.read("plant/record") == notes.bytes
}

type Trouble = damaged(Damage, place: u16) | replaced | denied

fn cause(trouble: Trouble) {
  match trouble {
    :damaged(kind, place) => damage("plant/record", kind, place)
    :replaced => io.save("plant/record", "notes".repeat(10_000))
    :denied => Disk.denied.push("plant/record")
  }
}

// These commits are enough to bring on a checkpoint.
fn Storage.commit_some(edit self) {
  @log.set_checkpoint_size(1)
  for _ in 0..@state.record.unfiled.size + 3 { @commit_one() }
}

test "no trouble with the record stops the work, changes the file or loses an entry" (
  trouble: Trouble,
) {
  var storage = create("plant")
  storage.act(:begin)
  storage.commit_some()
  whole = io.read("plant/record")

  // It comes between two commands, or during a script.
  cause(trouble)
  troubled = copy Fs.files.get("plant/record")
  if each(false, true) {
    _ = take storage
    storage = open("plant")
  }

  storage.commit_some()
  expect Fs.files.get("plant/record") == troubled
  expect storage.numbers_on_record() fails _

  Disk.denied.clear()
  io.save("plant/record", whole)
  storage.commit_some()
  expect storage.state.record.filed.size > whole.size
  expect storage.numbers_on_record()
    == List.filled_by(storage.state.store.last_number, at => at + 1)
}
