// A scene's commands always run as root, so the other users are tried here.
import system { Disks, FakeDisk, FakeLog }
import unix { FakeProcess }

with Fs, Disk, Disks, FileInfo, FileControl = FakeDisk.new(),
  Process = FakeProcess.new(),
  Log = FakeLog.new()

fn become(user: Int) {
  Fs.user = user
  Process.own_user = user
}

test "anyone may make a new inbox, and it's then theirs alone" {
  (owner, other) = each((1234, 0), (0, 1234), (1234, 1235))
  become(owner)
  for _ in 0..2 { create("box") }
  _ = Folders.open("box")

  become(other)
  expect create("box") fails WrongUser { inbox: "box", owner }
  expect Folders.open("box") fails WrongUser { inbox: "box", owner }
  _ = Folders.open_as_any_user("box")
}
