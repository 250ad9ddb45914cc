// Types into the built program and reads its screen, for the scripts.
import exec
import io
import tasks
import extra/tui
import ./launch { program, start_on_terminal }

// `screen` is a terminal emulator, which plays the program's output.
pub type Run { child: exec.Child, screen: tui.Pane }

pub fn Run.start(columns: u16 = 160, rows: u16 = 50) -> Run {
  child = start_on_terminal("{program()}", (columns, rows))
  var run = Run { child, screen: tui.Pane.new(columns, rows, 0) }
  run.press("", "sharp  ×1 ")
  run
}

pub fn Run.text(self) -> Text { @screen.frame(0).text() }

pub fn Run.status_line(self) -> Text {
  lines = @text().lines().map(line => "{line}")
  lines[lines.size - 2]
}

pub fn Run.is_black_at(self, column: Int, row: Int) -> Bool {
  styles =
    @screen.frame(0).runs()[row].flat_map(run => List.filled(run.text.char_count(), run.style))
  styles[column].color == :rgb(0, 0, 0) and styles[column].background == :rgb(0, 0, 0)
}

// Types the keys, and waits until the screen shows `text`.
pub fn Run.press(edit self, keys: Str, text: Str, patience: Duration = 30s) {
  deadline = Clock.monotonic() + patience
  terminal = Exec.stream(@child, :input) else panic("it has no terminal")
  terminal.add(keys.bytes)
  while not @text().contains(text) {
    output = tasks.limit_waits(patience, () => terminal.next()) catch _ { none }
    if output is some(bytes) and Clock.monotonic() < deadline {
      _ = @screen.push(bytes)
    } else {
      panic("it didn't show {text} in {patience}, but {@text()}")
    }
  }
}

pub fn Run.quit(take self) {
  terminal = Exec.stream(@child, :input) else panic("it has no terminal")
  terminal.add("q".bytes)

  // Read to the end, since it can't end while the terminal's buffer is full.
  while tasks.limit_waits(10s, () => terminal.next()) is not none {}
  if not exec.wait_for_end(@child) is :exited(0) { panic("it didn't end cleanly") }
}

// A key takes some 30 ms to show on an idle machine.
pub const usual_delay = 300ms

pub const bookmark_file: Path = "dive-bookmarks.json"

// Reads the screen for a while, since the program stops drawing if nobody does.
pub fn Run.watch(edit self, time: Duration) {
  deadline = Clock.monotonic() + time
  terminal = Exec.stream(@child, :input) else panic("it has no terminal")
  while Clock.monotonic() < deadline {
    output = tasks.limit_waits(deadline - Clock.monotonic(), () => terminal.next()) catch _ { none }
    if output is some(bytes) { _ = @screen.push(bytes) }
  }
}

// A number of quarters as a bookmark has it, with words enough for this depth.
fn coordinate(quarters: Int, depth: Size) -> Text {
  fraction = "{quarters.floor_mod(4) << 50}{",0".repeat(depth / 52 + 2)}"
  "\{\"whole\":{quarters.floor_div(4)},\"fraction\":[{fraction}]}"
}

// The coordinates are in quarters.
pub fn save_only_bookmark(across: Int, up: Int, depth: Size) {
  (re, im) = (coordinate(across, depth), coordinate(up, depth))
  place = "\{\"re\":{re},\"im\":{im},\"depth\":{depth}}"
  io.save(bookmark_file, `{"bookmarks":[{"saved":"2027-01-01T00:00:00Z","place":` + place + `}]}`)
}
