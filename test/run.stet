// Types into the built program, PROGRAM, on a terminal of its own, and checks what it draws.
import exec
import io
import settings
import tasks
import extra/tui

// `screen` is a terminal emulator, which plays the program's output.
type Run { child: exec.Child, screen: tui.Pane }

fn Run.start(columns: u16 = 160, rows: u16 = 50) -> Run {
  program = settings.program("PROGRAM") else panic("PROGRAM isn't set")
  options = exec.Start {
    input: :terminal,
    output: :terminal,
    rows,
    columns,
    input_permit: exec.any_input(),
  }

  :started(child) = exec.start(program, options) else panic("it didn't start")
  var run = Run { child, screen: tui.Pane.new(columns, rows, 0) }
  run.press("", "sharp  ×1 ")
  run
}

// Types the keys, and waits until the screen shows `text`.
fn Run.press(edit self, keys: Str, text: Str, patience: Duration = 30s) {
  deadline = Clock.monotonic() + patience
  terminal = Exec.stream(@child, :input) else panic("it has no terminal")
  terminal.add(keys.bytes)
  while not @screen.frame(0).text().contains(text) {
    output = tasks.limit_waits(patience, () => terminal.next()) catch _ { none }
    if output is some(bytes) and Clock.monotonic() < deadline {
      _ = @screen.push(bytes)
    } else {
      panic("it didn't show {text} in {patience}, but {@screen.frame(0).text()}")
    }
  }
}

fn Run.quit(take self) {
  terminal = Exec.stream(@child, :input) else panic("it has no terminal")
  terminal.add("q".bytes)

  // Read to the end, since it can't end while the terminal's buffer is full.
  while tasks.limit_waits(10s, () => terminal.next()) is not none {}
  if not exec.wait_for_end(@child) is :exited(0) { panic("it didn't end cleanly") }
}

const bookmark_file: Path = "dive-bookmarks.json"

fn saved_places() -> List<Text> {
  io.read_text(bookmark_file).split_text(`"place":`).map(rest => rest.cut_text(`"depth"`).0)
}

// The autopilot picks the first few levels, and the last pan sets digits far beyond a float's.
fn bookmark_survives_a_restart() {
  var first = Run.start()
  first.press("a", "pilot  ×4 ")
  first.press("{"+".repeat(400)}lkb", "Bookmarked")
  first.quit()

  var second = Run.start()
  second.press("o", "Bookmarks")
  second.press("\rb", "Bookmarked")
  second.quit()

  places = saved_places()
  if places.size != 3 or places[1] != places[2] { panic("the place changed: {places}") }
}

// Drawing the cusp at 0.25 would take minutes at depth 30, and hours at depth 100,000.
fn key_interrupts_the_cusp(depth: Size, magnification: Str) {
  zeros = ",0".repeat(depth / 52 + 2)
  place = `{"re":{"whole":0,"fraction":[1125899906842624`
    + zeros
    + `]},`
    + `"im":{"whole":0,"fraction":[0`
    + zeros
    + `]},"depth":`
    + "{depth}"
    + `}`
  io.save(bookmark_file, `{"bookmarks":[{"saved":"2027-01-01T00:00:00Z","place":` + place + `}]}`)

  var run = Run.start()
  run.press("o", "Bookmarks")
  run.press("\r", "○  {magnification}")
  _ = tasks.sleep(1s)

  // This takes some 30 ms on an idle machine.
  run.press("0", "  ×1 ", patience: 2s)
  run.quit()
}

// Straight down from the first view, all is black but a thin stripe.
fn autopilot_leaves_the_stripe() {
  var run = Run.start(80, 24)
  run.press("{"+".repeat(20)}a", "pilot  ×1.0e6 ")
  for magnification in ["524,288", "131,072", "16,384", "1,024", "32", "1", "2"] {
    run.press("", "pilot  ×{magnification} ", patience: 1m)
  }

  run.quit()
}

fn main() {
  bookmark_survives_a_restart()
  key_interrupts_the_cusp(30, "×1.0e9")
  key_interrupts_the_cusp(100_000, "×9.9e30102")
  autopilot_leaves_the_stripe()
}
