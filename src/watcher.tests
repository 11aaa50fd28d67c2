// These tests choose the events that `watch` gets. A file that's put in `Fs.files` causes none.
import file_details
import io
import system { Disks, FakeDisk, FakeLog }
import unix { FakeProcess, FakeWatch, Process }

with Fs, Disk, Disks, FileInfo, FileControl = FakeDisk.new(),
  Process = FakeProcess.new(),
  Watch = FakeWatch.new(),
  Log = FakeLog.new()

// Starts the scene once the first pass is over.
fn while_watching(scene: concurrent fn() fails io.Error) {
  folders.create("box")
  tasks.cancel_when(
    () => watch("box", 10m),
    () => {
      wait(1s)
      scene() catch e { panic("the scene failed: {e}") }
    },
  )
}

fn wait(time: Duration) { expect tasks.sleep(time) is :woke }

fn arrive_unreported() { Fs.files["box/spool/a.1.1"] = [] }

fn is_released() -> Bool { Fs.files.has("box/collection/a.000001.000000000001") }

test "lost events start a pass at once, since one may have been an arrival" {
  while_watching(() => {
    arrive_unreported()
    wait(1s)
    expect not is_released()
    Watch.emit(-1, :events_lost, false, 0, [])
    wait(500ms)
    expect is_released()
  })
}

test "a finished file starts a pass at once, and one that's being written doesn't" {
  (kind, name, is_finished) = each<(unix.ChangeKind, Str, Bool)>(
    (:moved_here, "a.1.1", true),
    (:closed_after_write, "a.1.1", true),
    (:removed, ".new", true),
    (:created, "a.1.1", false),
    (:written, "a.1.1", false),
    (:closed_after_write, ".new", false),
    (:removed, "b.1.1", false),
  )

  while_watching(() => {
    arrive_unreported()
    Watch.after(0s, kind, "box/spool/{name}")
    wait(500ms)
    expect is_released() == is_finished
  })
}

test "an arrival with no event is found within ten seconds" {
  while_watching(() => {
    arrive_unreported()
    wait(10s)
    expect is_released()
  })
}

// The writer uses a name outside the spool, so that its close isn't reported.
test "a file that was open is tried again within a second, with no event" {
  while_watching(() => {
    {
      writer = io.open_to_write("draft")
      file_details.make_hard_link("draft", "box/spool/a.1.1")
      Watch.after(0s, :closed_after_write, "box/spool/a.1.1")
      wait(500ms)
      writer.add("late")
      expect not is_released()
    }

    wait(1s)
    expect io.read_text("box/collection/a.000001.000000000001") == "late"
  })
}

test "a tree in the spool doesn't stop the watch, though it has more folders than can be watched" {
  Fs.max_watches = 5
  tree = each("archive", ".upload")
  is_there_at_start = each(false, true)
  for n in 0..10 { io.make_folders("box/{tree}/{n}") }
  folders.create("box")
  if is_there_at_start { io.rename("box/{tree}", "box/spool/{tree}") }
  while_watching(() => {
    if not is_there_at_start { io.rename("box/{tree}", "box/spool/{tree}") }
    wait(1s)
    io.save("box/spool/a.1.1", "")
    wait(500ms)
    expect is_released()
  })
}

// A file that can't be read is logged once in each pass.
test "however fast events come, the lock is left free between passes" {
  while_watching(() => {
    arrive_unreported()
    Fs.denied = ["box/spool/a.1.1"]
    for _ in 0..100 {
      Watch.after(0s, :moved_here, "box/spool/b.1.1")
      wait(10ms)
    }

    expect 5 <= Log.lines.size <= 10  // Each pass takes a while, and is followed by 100 ms of rest.
  })
}
