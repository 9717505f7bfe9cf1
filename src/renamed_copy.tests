import system { FakeDisk }
import unix

with Fs, Disk, FileInfo, FileControl = FakeDisk.new(), Process = unix.FakeProcess.new()

test "a file that has changed since it was listed stops the copy" {
  io.make_folders("in")
  io.save("in/A", "before")
  source = Source.open("in")
  io.save("in/A", "and after")
  expect save(source, ["", "A"], "out") fails io.Error { reason: :changed, .. }
  expect not io.exists("out")
}

test "what takes the copy's name during the search isn't overwritten" {
  io.make_folders("in")
  io.save("in/A", "recovered")
  source = Source.open("in")
  check_destination("in", "out")
  mine = each("out", "out/A", "out/B")
  Fs.write_file(mine, "mine")
  expect save(source, ["", "A"], "out") fails error.Error { code: "exists", .. }
  expect Fs.files.keys().sorted() == ["in/A", mine]
  expect Fs.files[mine] == "mine".bytes
}
