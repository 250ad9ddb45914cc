import system { FakeDisk }
import tasks
import ./remote { FarEnd, Link, Remote }
import ./view

with Fs, Disk, FileInfo, FileControl = FakeDisk.new()

// A frame is sent, and keys are read after it, only while no slice is under way.
test "the drawing waits for a slow terminal, and carries on after each frame" {
  var app = App.new()
  delay = each(600ms, 2s, 10s)
  far = Remote { size: (40, 10), time_per_frame: delay }
  with FarEnd = far.connect(end: 1h), ScreenIo = Link {} {
    _ = tasks.within(delay * 3 + delay / 2, () => view.explore(edit app, "dive-bookmarks.json"))
  }

  expect 2 <= app.drawing.slices <= 3
}
