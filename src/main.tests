// How the program starts and ends.
import colors { ColorSupport }
import extra/tui
import ./palette { Palette }
import ./place { Place }
import ./remote { Remote, Visit, visit }

with main

test "q quits, and the terminal is put back" {
  // If the q were lost, the program would rightly keep running.
  run_as_written()
  Stdin.after(1s, "+")
  Stdin.after(2s, "q")
  expect main() == 0 and Terminal.mode is :normal
  expect Stdout.out.contains("×2")
}

test "bookmarks go in the file that's named, or else in the usual one" {
  run_as_written()
  is_named = each(true, false)
  if is_named { Env.arguments = ["mine.json"] }
  Stdin.after(1s, "bq")
  expect main() == 0
  expect Fs.files.keys() == [if is_named { "mine.json" } else { "dive-bookmarks.json" }]
}

test "Ctrl-C isn't a success" {
  run_as_written()
  if each(false, true) { Stdin.after(500ms, "?") }
  Stdin.after(1s, "\x03")
  expect main() == 130
}

test "the terminal is put back after SIGTERM" {
  run_as_written()  // If the signal were lost, the program would rightly keep running.
  Signals.after(1s, :term)
  _ = main()
  expect Terminal.mode is :normal and Signals.exit_signal == :term
}

test "it says so if there's no terminal" {
  Terminal.attached = false
  expect main() == 1 and Log.lines.any(line => line.contains("can't use the terminal"))
}

test "without colors it says so, and leaves the screen alone" {
  run_as_written()  // If it did start and the q were lost, it would rightly keep running.
  (name, value) = each(("NO_COLOR", "1"), ("TERM", "dumb"))
  Env.vars[name] = value
  Stdin.after(1s, "bq")
  expect main() == 1 and Stdout.out.is_empty() and Fs.files.is_empty()
  expect Log.lines is [line]
    and line.starts_with("dive: needs a terminal with colors")
    and line.contains("NO_COLOR")
    and line.contains("TERM")
}

test "without colors, having no terminal is still what's reported" {
  Env.vars["NO_COLOR"] = "1"
  if each(true, false) { Terminal.attached = false } else { Terminal.has_piped_output = true }
  expect main() == 1 and Log.lines is [line] and line.contains("can't use the terminal")
}

// Counts the colors of its half blocks.
fn colors_shown() -> Size {
  var backgrounds = List<tui.Color>()
  for row in last_screen().runs() {
    for run in row {
      if run.text.contains("▀") { backgrounds.push_unique(run.style.background) }
    }
  }

  backgrounds.size
}

fn each_setting(name: Str, values: [Str]) -> Text {
  Env.vars.retain((other, _) => other != name)
  value = values.get(each(0..=values.size)) else return ""  // The last choice leaves it unset.
  Env.vars[name] = value
  value
}

test "in any environment, it shows a picture in color or says that it can't" {
  run_as_written()  // If the q were lost, the program would rightly keep running.
  no_color = each_setting("NO_COLOR", ["", "0", "1"])
  term = each_setting("TERM", ["", "dumb", "linux", "xterm", "xterm-256color"])
  _ = each_setting("COLORTERM", ["truecolor"])
  Stdin.after(1s, "q")
  code = main()
  if code == 0 {
    expect colors_shown() >= 4
  } else {
    expect code == 1
      and Stdout.out.is_empty()
      and Log.lines is [line]
      and line.starts_with("dive: needs a terminal with colors")
  }

  if no_color == "" and term != "" and term != "dumb" { expect code == 0 }
}

// Runs main on a small terminal with these reads, a tenth of a second apart, and then quits.
// Returns each frame that was drawn.
fn frames_after(reads: [Text]) -> List<tui.Frame> {
  (Terminal.columns, Terminal.rows) = (16, 20)
  Stdout.out.clear()
  for n, input in reads { Stdin.after(100ms * (n + 1), input) }
  Stdin.after(100ms * reads.size + 1s, "\x03")
  expect main() == 130

  var screen = tui.Pane.new(16, 20, 0)
  output = Stdout.out.cut_bytes("\x1b[?1049l").0.utf8_lossy()
  output.split_text(end_of_frame).map(text => {
    _ = screen.push(text + end_of_frame)
    screen.frame(0)
  })
}

const end_of_frame = "\x1b[?2026l"

fn has_picture(frame: tui.Frame) -> Bool { frame.text().starts_with("▀") }

table Input   | bytes: Str {
  zoom_in     | "+"
  zoom_out    | "-"
  right       | "l"
  up          | "\x1b[A"
  home        | "0"
  colors      | "p"
  save        | "b"
  open        | "o"
  enter       | "\r"
  escape      | "\x1b"
  help        | "?"
  unbound     | "é"
  redraw      | "\x0c"
  paste       | "\x1b[200~++\x1b[201~"
  wheel       | "\x1b[<64;4;5M"
  click       | "\x1b[<0;9;8M\x1b[<0;9;8m"
  off_picture | "\x1b[<0;9;20M\x1b[<0;9;20m"
}

type Inputs = List<Input> where it.size <= 8

fn saved_places() -> List<Place> {
  bookmarks.load("dive-bookmarks.json").map(bookmark => bookmark.place)
}

test "presses that come all at once end just as slow ones do" (inputs: Inputs) {
  run_as_written()
  reads = inputs.map(input => "{input.bytes}") + ["b"]
  slow = frames_after(reads)
  slow_places = saved_places()
  io.remove("dive-bookmarks.json")

  fast = frames_after([reads.join("")])
  expect fast.last()?.runs() == slow.last()?.runs() and saved_places() == slow_places
  expect slow.all(has_picture)
}

test "the picture stays on the screen however the input is split into reads" {
  run_as_written()
  reads: List<Text> = each(
    ["+lllp\x1b[A\x1b[<64;4;5M\x1b[<64;4;5M", "?xx\x1b[<64;4;5M", "?"],
    ["\x1b", "\x1b", "l", "\x1b\x1b\x1b\x1b", "l"],
    ["l\x1b[", "Al\x1b[<64;", "4;5M"],
    ["\x1b[200~++", "++", "\x1b[201~l"],
    ["?\x1b[<64;4;5M?"],
    ["\x1b[<64;4;5M\x1b[<64;", "4;5M\x1b[200~+\x1b[20", "1~"],
  )
  expect frames_after(reads).all(has_picture)
}

test "the picture comes straight back after a miscount" {
  // The frame for + comes between the wheel's first byte and the rest, which are counted as keys.
  typed: List<(Duration, Text)> = [(20s, "+\x1b"), (20_010ms, "[<64;4;5M")]
  frames = visit(Remote { typed, size: (16, 20), bytes_per_second: 5000 }, end: 30s).frames
  expect frames.count(((_, frame)) => not has_picture(frame)) == 1
  expect frames.last() is some((_, last)) and has_picture(last)
}

// 1 Mbit/s.
const slow_link = 125_000

test "Esc and the next key both count on a slow link" {
  set_time_limit(120s)
  (start, key, gap) = (each("a", "t", "m"), each("b", "q"), each(0s, 200ms, 500ms))
  typed: List<(Duration, Text)> = [(3s, start), (5s, "\x1b"), (5s + gap, key)]
  Visit { app, has_quit, .. } = visit(Remote { bytes_per_second: slow_link, typed }, end: 10s)
  expect app.activity is :idle and not app.is_on_tour() and app.place.depth > 0
  expect has_quit == (key == "q")
  expect saved_places() == if key == "b" { [app.place] } else { [] }
}

test "Esc closes the list, and a q that comes with it quits" {
  expect visit(Remote { typed: [(1s, "+b0o"), (2s, "\x1bq")] }, end: 3s).has_quit
}

test "Esc stops the autopilot, and an arrow that comes with it moves one step" {
  var stopped = visit(Remote { typed: [(1s, "a"), (1500ms, "\x1b")] }, end: 2s).app
  stopped.pan(1, 0)
  app = visit(Remote { typed: [(1s, "a"), (1500ms, "\x1b\x1b[C")] }, end: 5s).app
  expect app.activity is :idle and app.place == stopped.place
}

// Every byte that's a key by itself, apart from Ctrl-C, and the longer inputs.
fn each_input() -> Text {
  inputs = List.filled_by(128, code => "{Char(u8(code))}").filter(key => key != "\x03")
  longer = Input.all.map(input => "{input.bytes}").filter(bytes => bytes.size > 1)
  (inputs + longer)[each(0..inputs.size + longer.size)]
}

test "whatever waits with an Esc, both do what they do when they come apart" {
  set_time_limit(120s)

  // The autopilot is on its first glide, or the list is open, until the Esc.
  (before, input) = (each("0a", "0o"), each_input())
  outcomes = [200ms, 0s].map(gap => {
    io.remove("dive-bookmarks.json")
    typed: List<(Duration, Text)> = [(0s, "+b{before}"), (300ms - gap, "\x1b"), (300ms, input)]
    Visit { app, has_quit, .. } = visit(Remote { typed, size: (10, 10) }, end: 400ms)
    (has_quit, app.is_on_autopilot(), app.is_on_tour(), app.place, saved_places())
  })

  expect outcomes[0] == outcomes[1]
}

type Cuts = List<u8> where it.size <= 4

test "an arrow, Home or the mouse isn't taken for Esc if a slow frame splits it" (cuts: Cuts) {
  input = "+\x1b[A\x1bOC\x1b[<64;4;5M\x1b\x1b[H\x1b[<0;9;8M\x1b[<0;9;8m\x1b[D"
  edges = [0] + cuts.map(cut => cut % input.size).sorted() + [input.size]

  // Each piece is typed while the terminal takes the frame that the last one led to.
  pieces = List.filled_by(edges.size - 1, n => (20s + 10ms * n, "{input[edges[n]..edges[n + 1]]}"))
  whole = visit(Remote { typed: [(1s, input)], size: (16, 20) }, end: 2s)
  split = visit(Remote { typed: pieces, size: (16, 20), bytes_per_second: 5000 }, end: 30s)
  expect split.app.place == whole.app.place
}

// Whether each pixel is black, row by row, in any of the ways that a terminal can be told so.
fn black_pixels(frame: tui.Frame) -> List<Bool> {
  var pixels = List<Bool>()
  for row in frame.runs() {
    cells = row.flat_map(run => List.filled(run.text.count("▀"), run.style))
    for style in cells { pixels.push(is_black(style.color)) }
    for style in cells { pixels.push(is_black(style.background)) }
  }

  pixels
}

fn is_black(color: tui.Color) -> Bool {
  color is :black | :numbered(0) | :numbered(16) | :rgb(0, 0, 0)
}

test "in 16 colors, silver leaves only the set black" {
  run_as_written()
  Stdin.after(1s, "pppp")
  Stdin.after(2s, "q")
  expect main() == 0

  black = black_pixels(last_screen())
  expect black.size == 3520 and black.count(it => it) < 500
  expect not black[0] and not black[79] and not black[43 * 80] and not black[3519]
  expect black[22 * 80 + 50]
}

test "in 256 colors, p goes round five palettes that leave as much black" {
  typed: List<(Duration, Text)> = [(2s, "p"), (4s, "p"), (6s, "p"), (8s, "p"), (10s, "p")]
  seen = visit(Remote { typed, support: :ansi256 }, end: 12s)
  for n, name in ["ember", "forest", "orchid", "silver", "ocean"] {
    screen = seen.screen_at(2s * n + 3s)
    black = black_pixels(screen)
    expect screen.text().contains("Colors: {name}")
    expect black.size == 3520 and black.count(it => it) == 423
  }

  expect seen.screen_at(11s).runs()[..22] == seen.screen_at(1s).runs()[..22]
}

const supports: [ColorSupport; 3] = [:ansi16, :ansi256, :true_color]

type Clicks = List<(u8, u8)> where it.size <= 4

test "in any colors, what's wholly outside the set isn't black, and what's wholly inside is" (
  clicks: Clicks,
  palette: Palette,
) {
  keys = clicks.map(((x, y)) => "\x1b[<0;{1 + x % 24};{1 + y % 8}M").join("")
  typed: List<(Duration, Text)> = [(0s, keys + "p".repeat(Int(palette)) + "x")]
  seen = visit(Remote { typed, size: (24, 10), support: each(supports) }, end: 2s)
  (_, screen) = seen.frames.last() else panic("nothing was drawn")
  for n, is_shown_black in black_pixels(screen) {
    samples = seen.app.drawing.picture.pixel_samples(n % 24, n / 24)
    if samples.all(sample => sample is :escaped(_)) { expect not is_shown_black }
    if samples.all(sample => sample is :inside) { expect is_shown_black }
  }
}

test "nor is the outside black in a glide, a zoom or a change of colors" {
  // This is far from the set, so the autopilot backs out, and the colors change on the way.
  start = "kkkkk{"+".repeat(30)}{"p".repeat(each(0..5))}"
  typed: List<(Duration, Text)> = [(0s, start), (1s, "+"), (2s, "a"), (2100ms, "p")]
  seen = visit(Remote { typed, size: (16, 8), support: each(supports) }, end: 4s)
  expect seen.app.place.depth == 25
  for (time, frame) in seen.frames {
    if time > 500ms { expect not black_pixels(frame).has(true) }
  }
}
