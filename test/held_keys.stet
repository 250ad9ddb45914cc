// Holds keys down in the built program, on the largest terminal that it has to keep up on.
import io
import ./launch { Process, program }
import ./spots { Spot, bookmark_file }

const size: (u16, u16) = (960, 270)

// An idle machine takes about a fifth of this.
const longest_delay = 1s

// Types each of these after a gap, and then `closing`, `b` and `q`. Returns the file of bookmarks.
fn type_and_quit(presses: [Text], gap: Duration, closing: Str = "") -> Text {
  io.remove(bookmark_file)
  process = Process.start("{program()}", size)
  while not (process.read() else panic("it ended by itself")).contains("▀") {}

  // What it draws is thrown away, since an emulator would be slower than the program.
  var due = Clock.monotonic()
  for press in presses {
    due += gap
    process.read_until(due, _ => {})
    process.send(press)
  }

  start = Clock.monotonic()
  process.quit(first: "{closing}b")
  delay = Clock.monotonic() - start
  if delay > longest_delay { panic("q took {delay} after {presses[0].first_bytes(12)}") }
  io.read_text(bookmark_file)
}

// The keys come 30 times a second, and have to end at exactly -0.75 + 0i, this many levels down.
fn hold(keys: Str, depth: Size) {
  saved = type_and_quit(keys.char_list().map(key => "{key}"), gap: 1s / 30)
  place = Spot { re: -3, depth }.json_field(words: (depth + 64).ceil_div(52))
  if saved.count(`"place"`) != 1 or not saved.contains(place) { panic("it saved {saved}") }
}

// Every key and gesture, by itself or in a dialog, as what comes first, what's repeated, and what
// then leaves `b` free to act. `b` itself is left out, since it goes at the speed of the disk.
const repeats: List<(Text, Text, Text)> = [
  ("", "+=", ""),
  ("", "+-", ""),
  ("", "_", ""),
  ("", "hjlk", ""),
  ("", "\x1b[A\x1b[B\x1b[C\x1b[D", ""),
  ("", "0\x1b[H", ""),
  ("", "p", ""),
  ("", "a ", ""),
  ("", "m", ""),
  ("", "tm", ""),
  ("", "cc??", ""),
  ("", "o", ""),
  ("", "x\t\r", ""),
  ("", "\x1b", "xx"),
  ("", "\x1b[<64;400;100M", ""),
  ("", "\x1b[<0;481;135M\x1b[<32;482;135M\x1b[<0;482;135m", ""),
  ("", "\x1b[<64;400;270M", ""),
  ("?", "\x1b[B", "?"),
  ("bo", "\x1b[B\x1b[A", "\r"),
]

const notch = "\x1b[<65;481;136M"

// The keys that follow come a moment later, since any that came with the wheel would hide a lag.
fn scroll_in_dialogs() {
  for opening in ["bo", "?", "c"] {
    _ = type_and_quit([opening, notch.repeat(100), ""], gap: 100ms, closing: "q")
  }

  _ = type_and_quit(["bo"] + List.filled(300, notch), gap: 1s / 60, closing: "q")
}

fn main() {
  hold("+".repeat(150), depth: 150)
  hold("lllllhhhhh".repeat(15), depth: 0)
  scroll_in_dialogs()

  // A key that's held for long enough outruns any work that each press does on the whole screen.
  // Sending many at once shows that without the wait.
  for (first, repeated, last) in repeats {
    _ = type_and_quit(["{first}{repeated.repeat(100)}{last}"], gap: 0s)
  }
}
