import system { FakeDisk }

with Fs, Disk, FileInfo, FileControl = FakeDisk.new()

test "a stand-in never replaces or removes the real file" {
  stand_in = StandIn("log")
  io.save("log", "put back")
  _ = take stand_in
  expect StandIn("log") fails io.Error { reason: :exists, .. }
  expect io.read_text("log") == "put back"
}
