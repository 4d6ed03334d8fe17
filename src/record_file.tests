import system { FakeDisk }

with Fs, Disk, FileInfo, FileControl = FakeDisk.new()

// Each call stands for a new run.
fn add(folder: Path, filed: Extent, entries: [Entry]) -> Extent {
  var writer = Writer()
  writer.add(folder, filed, entries)
}

fn texts(documents: [Str]) -> List<Entry> {
  documents.map(document => Entry.inherited(document, "signed"))
}

test "entries outlive a power cut, in order" (first: List<Entry>, second: List<Entry>) {
  filed = add(".", add(".", Extent {}, first), second)
  Disk.restart(0)
  expect read(".", filed) == first + second
}

test "entries whose extent wasn't saved are ignored, and then replaced" {
  filed = add(".", Extent {}, texts(["permit"]))
  _ = add(".", filed, texts(["isolation", "order"]))
  expect read(".", filed) == texts(["permit"])
  expect read(".", add(".", filed, texts(["log"]))) == texts(["permit", "log"])
}

test "a first filing that was cut short is made again, with any newer entries" {
  lost = add(".", Extent {}, texts(["permit"]))
  var torn = io.read("record")
  at = each(0..=lost.size)
  if each(false, true) {
    torn.truncate(at)
  } else {
    for i in 0..at { torn[i] = 0 }
  }

  io.save("record", torn)
  expect read(".", add(".", Extent {}, texts(["permit", "log"]))) == texts(["permit", "log"])
}

test "entries that are added again after a failed sync outlive a power cut" {
  filed = add(".", Extent {}, texts(["permit"]))
  long = [Entry.inherited("order", "x".repeat(10_000))]
  simulate(() => {
    _ = add(".", filed, long) catch _ { filed }
  })

  extended = add(".", filed, long)
  Disk.restart(0)
  expect read(".", extended) == texts(["permit"]) + long
}

test "a change to any byte is noticed" {
  filed = add(".", add(".", Extent {}, texts(["permit"])), texts(["order"]))
  var contents = io.read("record")
  contents[each(0..contents.size)] ^= 1
  io.save("record", contents)
  expect read(".", filed) fails :damaged
}

test "a file that's missing or has lost its end isn't read as a shorter one" {
  filed = add(".", Extent {}, texts(["permit", "order"]))
  io.save("record", io.read("record")[..each(0..filed.size)])
  if each(false, true) { io.remove("record") }
  expect check(".", filed) fails :damaged
  expect read(".", filed) fails :damaged
}
