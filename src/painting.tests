// The colors that the terminal ends up showing.
import ./main { last_screen, run_main }
import ./palette { Palette }
import ./remote { Remote, visit }
import ./rig { Rig }

with main

test "p changes the colors" {
  var rig = Rig.new((40, 10))
  before = rig.wait(10).runs()[0]
  expect rig.press("p").contains("Colors: ember") and rig.frame().runs()[0] != before
}

test "it knows which colors are rounded to black in 16" {
  levels: List<u8> = List.filled_by(66, n => u8(n)) + [100, 255]
  for red in levels {
    for green in levels {
      for blue in levels {
        run = tui.Run { text: "x", style: Style { color: :rgb(red, green, blue) } }
        expect is_black_in_16(red, green, blue) == tui.format_runs([run], :ansi16).contains(";30m")
      }
    }
  }
}

// Whether each pixel is black, row by row, in any of the ways that a terminal can be told so.
fn black_pixels(frame: tui.Frame) -> List<Bool> {
  var pixels = List<Bool>()
  for row in frame.runs() {
    cells = row.flat_map(run => List.filled(run.text.count("▀"), run.style))
    for style in cells { pixels.push(is_black(style.color)) }
    for style in cells { pixels.push(is_black(style.background)) }
  }

  pixels
}

fn is_black(color: tui.Color) -> Bool {
  color is :black | :numbered(0) | :numbered(16) | :rgb(0, 0, 0)
}

test "in 16 colors, silver leaves only the set black" {
  run_as_written()
  Stdin.after(1s, "pppp")
  Stdin.after(2s, "q")
  expect run_main() == 0

  black = black_pixels(last_screen())
  expect black.size == 3520 and black.count(it => it) < 500
  expect not black[0] and not black[79] and not black[43 * 80] and not black[3519]
  expect black[22 * 80 + 50]
}

test "in 256 colors, p goes round five palettes that leave as much black" {
  typed: List<(Duration, Text)> = [(2s, "p"), (4s, "p"), (6s, "p"), (8s, "p"), (10s, "p")]
  seen = visit(Remote { typed, support: :ansi256 }, end: 12s)
  for n, name in ["ember", "forest", "orchid", "silver", "ocean"] {
    screen = seen.screen_at(2s * n + 3s)
    black = black_pixels(screen)
    expect screen.text().contains("Colors: {name}")
    expect black.size == 3520 and black.count(it => it) == 423
  }

  expect seen.screen_at(11s).runs()[..22] == seen.screen_at(1s).runs()[..22]
}

const supports: [ColorSupport; 3] = [:ansi16, :ansi256, :true_color]

type Clicks = List<(u8, u8)> where it.size <= 4

test "in any colors, what's wholly outside the set isn't black, and what's wholly inside is" (
  clicks: Clicks,
  palette: Palette,
) {
  keys = clicks.map(((x, y)) => "\x1b[<0;{1 + x % 24};{1 + y % 8}M").join("")
  typed: List<(Duration, Text)> = [(0s, keys + "p".repeat(Int(palette)) + "x")]
  seen = visit(Remote { typed, size: (24, 10), support: each(supports) }, end: 2s)
  (_, screen) = seen.frames.last() else panic("nothing was drawn")
  for n, is_shown_black in black_pixels(screen) {
    samples = seen.app.drawing.picture.pixel_samples(n % 24, n / 24)
    if samples.all(sample => sample is :escaped(_)) { expect not is_shown_black }
    if samples.all(sample => sample is :inside) { expect is_shown_black }
  }
}

test "nor is the outside black in a glide, a zoom or a change of colors" {
  // This is far from the set, so the autopilot backs out, and the colors change on the way.
  start = "kkkkk{"+".repeat(30)}{"p".repeat(each(0..5))}"
  typed: List<(Duration, Text)> = [(0s, start), (1s, "+"), (2s, "a"), (2100ms, "p")]
  seen = visit(Remote { typed, size: (16, 8), support: each(supports) }, end: 4s)
  expect seen.app.place.depth == 25
  for (time, frame) in seen.frames {
    if time > 500ms { expect not black_pixels(frame).has(true) }
  }
}
