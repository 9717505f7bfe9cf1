import system { FakeDisk }
import unix

with Fs, Disk, FileInfo, FileControl = FakeDisk.new(), Process = unix.FakeProcess.new()

test "a file that has changed since it was listed stops the copy" {
  io.make_folders("in")
  io.save("in/A", "before")
  source = Source.open("in")
  io.save("in/A", "and after")
  expect save(source, ["", "A"], "out") fails io.Error { reason: :changed, .. }
  expect not io.exists("out")
}
