// Esc and the key after it both count, however they arrive.
import io
import system { FakeDisk }
import ./remote { Input, Remote, Visit, saved_places, visit }

with Fs, Disk, FileInfo, FileControl = FakeDisk.new()

// 1 Mbit/s.
const slow_link = 125_000

test "Esc and the next key both count on a slow link" {
  set_time_limit(120s)
  (start, key, gap) = (each("a", "t", "m"), each("b", "q"), each(0s, 200ms, 500ms))
  typed: List<(Duration, Text)> = [(3s, start), (5s, "\x1b"), (5s + gap, key)]
  Visit { app, has_quit, .. } = visit(Remote { bytes_per_second: slow_link, typed }, end: 10s)
  expect app.activity is :idle and not app.is_on_tour() and app.place.depth > 0
  expect has_quit == (key == "q")
  expect saved_places() == if key == "b" { [app.place] } else { [] }
}

test "Esc closes the list, and a q that comes with it quits" {
  expect visit(Remote { typed: [(1s, "+b0o"), (2s, "\x1bq")] }, end: 3s).has_quit
}

test "Esc stops the autopilot, and an arrow that comes with it moves one step" {
  var stopped = visit(Remote { typed: [(1s, "a"), (1500ms, "\x1b")] }, end: 2s).app
  stopped.pan(1, 0)
  app = visit(Remote { typed: [(1s, "a"), (1500ms, "\x1b\x1b[C")] }, end: 5s).app
  expect app.activity is :idle and app.place == stopped.place
}

// Every byte that's a key by itself, apart from Ctrl-C, and the longer inputs.
fn each_input() -> Text {
  inputs = List.filled_by(128, code => "{Char(u8(code))}").filter(key => key != "\x03")
  longer = Input.all.map(input => "{input.bytes}").filter(bytes => bytes.size > 1)
  (inputs + longer)[each(0..inputs.size + longer.size)]
}

test "whatever waits with an Esc, both do what they do when they come apart" {
  set_time_limit(120s)

  // The autopilot is on its first glide, or the list is open, until the Esc.
  (before, input) = (each("0a", "0o"), each_input())
  outcomes = [200ms, 0s].map(gap => {
    io.remove("dive-bookmarks.json")
    typed: List<(Duration, Text)> = [(0s, "+b{before}"), (300ms - gap, "\x1b"), (300ms, input)]
    Visit { app, has_quit, .. } = visit(Remote { typed, size: (10, 10) }, end: 400ms)
    (has_quit, app.is_on_autopilot(), app.is_on_tour(), app.place, saved_places())
  })

  expect outcomes[0] == outcomes[1]
}

type Cuts = List<u8> where it.size <= 4

test "an arrow, Home or the mouse isn't taken for Esc if a slow frame splits it" (cuts: Cuts) {
  input = "+\x1b[A\x1bOC\x1b[<64;4;5M\x1b\x1b[H\x1b[<0;9;8M\x1b[<0;9;8m\x1b[D"
  edges = [0] + cuts.map(cut => cut % input.size).sorted() + [input.size]

  // Each piece is typed while the terminal takes the frame that the last one led to.
  pieces = List.filled_by(edges.size - 1, n => (20s + 10ms * n, "{input[edges[n]..edges[n + 1]]}"))
  whole = visit(Remote { typed: [(1s, input)], size: (16, 20) }, end: 2s)
  split = visit(Remote { typed: pieces, size: (16, 20), bytes_per_second: 5000 }, end: 30s)
  expect split.app.place == whole.app.place
}
