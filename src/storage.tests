import system { FakeDisk }
import ./steps { Action, Refusal }

with Fs, Disk, FileInfo, FileControl = FakeDisk.new()

fn Storage.act(edit self, action: Action) {
  @apply(Step { operator: "ann", transaction: "pump", action, at: Clock.now() })
}

// Returns the state as it was when the store was dropped.
fn work_a_shift(take storage: Storage) -> State {
  storage.act(:begin)
  storage.act(:write("isolation", "breaker open"))
  storage.act(:read(["isolation"]))
  storage.act(:write("permit", "draft"))
  storage.act(:read(["rules"]))
  expect storage.act(:commit_part(Set.of([2]))) fails Refusal.needs_extras(_)
  storage.act(:hand_over("bob", Set.of([1])))
  storage.state
}

test "open work outlives a power cut" {
  before = work_a_shift(create("plant"))
  Disk.restart(each(0..4))
  expect open("plant").state == before
}

test "making a store again keeps what's in it" {
  before = work_a_shift(create("plant"))
  expect create("plant").state == before
}

test "a folder with no store isn't opened" {
  io.make_folders("plant")
  expect open("plant") fails error.Error { .. }
  expect io.list_names("plant").is_empty()
}
