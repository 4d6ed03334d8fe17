// Keeps the record's entries in a file that only grows, so that checkpoints needn't carry them and
// most commands needn't read them.
//
// The caller saves how much of the file counts. Anything after that is from a run that was cut
// short, and is cut off before more is added. Nothing is added to a file that's damaged, since
// putting the whole one back would lose it.
import bytes
import crc
import error
import io
import ./record_entries { Entry }

pub const file_name = "record"

// The part of the file that counts, from its start.
pub data Extent { size: Size = 0, checksum: u32 = 0 }

fn Extent.followed_by(self, more: [u8]) -> Extent {
  Extent { size: @size + more.size, checksum: crc.crc32c(@checksum, more) }
}

pub type Unreadable = damaged | failed(io.Error)

pub Unreadable is Shown {
  fn text(self) -> LogLine {
    match self {
      :damaged => "the file {file_name} is missing or damaged"
      :failed(cause) => "{cause}"
    }
  }
}

// `left_as` is how the file stood when this run last added to it.
pub type Writer { left_as: io.Stat? }

pub fn Writer.new() -> Writer { Writer { left_as: none } }

// Adds the entries after `filed`, and returns the new extent once they're on disk.
pub fn Writer.add(edit self, folder: Path, filed: Extent, entries: [Entry]) -> Extent {
  claim if succeeds and not entries.is_empty() { io.File.sync returned _ }
  claim before io.File.sync(_) { io.File.write_at returned _ }

  // What's filed is never written over.
  claim before io.File.write_at(_, at, _) { at == filed.size }

  if entries.is_empty() { return filed }

  var encoded = List<u8>()
  for entry in entries { bytes.encode_to(entry, edit encoded) }

  file = io.open_to_write("{folder}/{file_name}", create: filed.size == 0)
  @check_may_add(file, filed, encoded)

  // If a sync has failed, what it covered could be lost even after it's written again.
  file.resize(filed.size)
  file.write_at(filed.size, encoded)
  file.sync()
  @left_as = file.stat()
  filed.followed_by(encoded)
}

// Fails if adding to the file could lose entries, or destroy what someone else wrote.
fn Writer.check_may_add(self, file: io.File, filed: Extent, encoded: [u8]) {
  if not @finds_intact(file, filed) { fail Unreadable.damaged }

  // Until something is filed, there's no checksum to show that the file is this store's.
  is_ours = filed.size > 0 or is_torn_copy(file, encoded)
  if not is_ours {
    fail error.other("the file {file_name} holds something else, so move it out of the folder")
  }
}

// Whether the file still begins with all that was filed.
fn Writer.finds_intact(self, file: io.File, filed: Extent) -> Bool {
  // This saves a long script from reading the whole file each time that it adds to it.
  if @left_as == file.stat() { return true }

  var found = Extent {}
  file.read_with(max_bytes: filed.size, chunk => { found = found.followed_by(chunk) })
  found == filed
}

// Whether the file has nothing but what a write of these bytes could have left, if it was cut
// short. After a power cut, a file can have its new size though some of its blocks never reached
// the disk. Those read as zeros, so a zero may stand for any byte.
fn is_torn_copy(file: io.File, encoded: [u8]) -> Bool {
  found = file.read_all(encoded.size) catch io.Error { reason: :too_large, .. } { return false }
  for at, byte in found {
    if byte != 0 and byte != encoded[at] { return false }
  }

  true
}

// Fails if the file is missing or has lost its end. It's quick, and notices no other damage.
pub fn check(folder: Path, filed: Extent) {
  if filed.size == 0 { return }
  stat = io.stat("{folder}/{file_name}") catch e { fail Unreadable.failed(e) }
  if not (stat is some(found) and found.size >= filed.size) { fail Unreadable.damaged }
}

// Returns the entries in the order that they were added.
pub fn read(folder: Path, filed: Extent) -> List<Entry> {
  if filed.size == 0 { return [] }
  check(folder, filed)
  contents = io.open("{folder}/{file_name}").read_exact(0, filed.size) catch e {
    fail Unreadable.failed(e)
  }

  encoded = contents else fail Unreadable.damaged
  if crc.crc32c(0, encoded) != filed.checksum { fail Unreadable.damaged }

  var entries = List<Entry>(), at = 0
  while at < encoded.size {
    entries.push(bytes.try_decode_at<Entry>(encoded, edit at) else fail Unreadable.damaged)
  }

  entries
}
