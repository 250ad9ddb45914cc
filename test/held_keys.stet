// Holds keys down in the built program, on the largest terminal that it has to keep up on.
import exec
import io
import tasks
import ./launch { program, start_on_terminal }

const size: (u16, u16) = (960, 270)
const bookmark_file: Path = "dive-bookmarks.json"

// An idle machine takes about a fifth of this.
const longest_delay = 1s

// Types each of these after a gap, and then `b` and `q`. Returns the file of bookmarks.
fn type_and_quit(presses: [Text], gap: Duration) -> Text {
  io.remove(bookmark_file)
  child = start_on_terminal("{program()}", size)
  terminal = Exec.stream(child, :input) else panic("it has no terminal")
  while not (terminal.next() else panic("it ended by itself")).contains("▀") {}

  // What it draws is thrown away, since an emulator would be slower than the program.
  var due = Clock.monotonic()
  for press in presses {
    due += gap
    while Clock.monotonic() < due {
      _ = tasks.limit_waits(due - Clock.monotonic(), () => terminal.next()) catch _ { none }
    }

    terminal.add(press.bytes)
  }

  terminal.add("bq".bytes)
  start = Clock.monotonic()
  while tasks.limit_waits(1m, () => terminal.next()) is not none {}
  if not exec.wait_for_end(child) is :exited(0) { panic("it didn't end cleanly") }

  delay = Clock.monotonic() - start
  if delay > longest_delay { panic("q took {delay} after {presses[0].first_bytes(12)}") }
  io.read_text(bookmark_file)
}

// The keys come 30 times a second, and have to end at exactly -0.75 + 0i, this many levels down.
fn hold(keys: Str, depth: Size) {
  saved = type_and_quit(keys.char_list().map(key => "{key}"), gap: 1s / 30)
  zeros = ",0".repeat((depth + 64).ceil_div(52) - 1)
  place = `"place":{"re":{"whole":-1,"fraction":[1125899906842624`
    + zeros
    + `]},"im":{"whole":0,"fraction":[0`
    + zeros
    + `]},"depth":`
    + "{depth}}"
  if saved.count(`"place"`) != 1 or not saved.contains(place) { panic("it saved {saved}") }
}

fn main() {
  hold("+".repeat(150), depth: 150)
  hold("lllllhhhhh".repeat(15), depth: 0)
}
