// Types into the built program and reads its screen, for the scripts.
import extra/tui
import ./launch { Process, program }
import ./spots { Spot }

// `screen` is a terminal emulator, which plays the program's output.
pub type Run { process: Process, screen: tui.Pane }

pub fn Run.start(columns: u16 = 160, rows: u16 = 50) -> Run {
  process = Process.start("{program()}", (columns, rows))
  var run = Run { process, screen: tui.Pane.new(columns, rows, 0) }
  run.press("", "sharp  ×1 ")
  run
}

// Starts it and goes to this spot, which the status line has to show as being drawn.
pub fn Run.start_at(spot: Spot, magnification: Str, size: (u16, u16) = (80, 24)) -> Run {
  spot.save_as_only_bookmark()
  var run = Run.start(size.0, size.1)
  run.press("o", "Bookmarks")
  run.press("\r", "○  {magnification}  ")
  run
}

pub fn Run.text(self) -> Text { @screen.frame(0).text() }

pub fn Run.status_line(self) -> Text {
  lines = @text().lines().map(line => "{line}")
  lines[lines.size - 2]
}

pub fn Run.is_black_at(self, column: Int, row: Int) -> Bool {
  styles =
    @screen.frame(0).runs()[row].flat_map(run => List.filled(run.text.char_count(), run.style))
  styles[column].color == :rgb(0, 0, 0) and styles[column].background == :rgb(0, 0, 0)
}

// Types the keys, and waits until the screen shows `text`.
pub fn Run.press(edit self, keys: Str, text: Str, patience: Duration = 30s) {
  deadline = Clock.monotonic() + patience
  @process.send(keys)
  while not @text().contains(text) {
    output = @process.read(patience) catch _ { none }
    if output is some(bytes) and Clock.monotonic() < deadline {
      _ = @screen.push(bytes)
    } else {
      panic("it didn't show {text} in {patience}, but {@text()}")
    }
  }
}

pub fn Run.watch(edit self, time: Duration) {
  @process.read_until(Clock.monotonic() + time, bytes => { _ = @screen.push(bytes) })
}

pub fn Run.quit(take self) { @process.quit() }
