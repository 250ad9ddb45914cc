// Input that comes faster than it can be painted.
import io
import ./app { App }
import ./bookmarks { Bookmark }
import ./event_loop
import ./main { run_main }
import ./panels { Panel }
import ./place { Place }
import ./remote { FarEnd, Input, Link, Remote, saved_places, visit }

with main

const end_of_frame = "\x1b[?2026l"

// Runs main on a small terminal with these reads, a tenth of a second apart, and then quits.
// Returns each frame that was drawn.
fn frames_after(reads: [Text]) -> List<tui.Frame> {
  (Terminal.columns, Terminal.rows) = (16, 20)
  Stdout.out.clear()
  for n, input in reads { Stdin.after(100ms * (n + 1), input) }
  Stdin.after(100ms * reads.size + 1s, "\x03")
  expect run_main() == 130

  var screen = tui.Pane.new(16, 20, 0)
  output = Stdout.out.cut_bytes("\x1b[?1049l").0.utf8_lossy()
  output.split_text(end_of_frame).map(text => {
    _ = screen.push(text + end_of_frame)
    screen.frame(0)
  })
}

fn has_picture(frame: tui.Frame) -> Bool { frame.text().starts_with("▀") }

type Inputs = List<Input> where it.size <= 8

test "presses that come all at once end just as slow ones do" (inputs: Inputs) {
  run_as_written()
  reads = inputs.map(input => "{input.bytes}") + ["b"]
  slow = frames_after(reads)
  slow_places = saved_places()
  io.remove("dive-bookmarks.json")

  fast = frames_after([reads.join("")])
  expect fast.last()?.runs() == slow.last()?.runs() and saved_places() == slow_places
  expect slow.all(has_picture)
}

test "the picture stays on the screen however the input is split into reads" {
  run_as_written()
  reads: List<Text> = each(
    ["+lllp\x1b[A\x1b[<64;4;5M\x1b[<64;4;5M", "?xx\x1b[<64;4;5M", "?"],
    ["\x1b", "\x1b", "l", "\x1b\x1b\x1b\x1b", "l"],
    ["l\x1b[", "Al\x1b[<64;", "4;5M"],
    ["\x1b[200~++", "++", "\x1b[201~l"],
    ["?\x1b[<64;4;5M?"],
    ["\x1b[<64;4;5M\x1b[<64;", "4;5M\x1b[200~+\x1b[20", "1~"],
  )
  expect frames_after(reads).all(has_picture)
}

test "the picture comes straight back after a miscount" {
  // The frame for + comes between the wheel's first byte and the rest, which are counted as keys.
  typed: List<(Duration, Text)> = [(20s, "+\x1b"), (20_010ms, "[<64;4;5M")]
  frames = visit(Remote { typed, size: (16, 20), bytes_per_second: 5000 }, end: 30s).frames
  expect frames.count(((_, frame)) => not has_picture(frame)) == 1
  expect frames.last() is some((_, last)) and has_picture(last)
}

// Each kind of event that a terminal sends, whether or not the program has a use for it.
// At 80 by 24, every dialog covers the middle, and none the corner.
table Event    | bytes: Str {
  letter       | "x"
  arrow        | "\x1b[B"
  closing      | "q"
  wheel_middle | "\x1b[<65;41;12M"
  wheel_corner | "\x1b[<64;1;1M"
  click_middle | "\x1b[<0;41;12M\x1b[<32;42;12M\x1b[<0;42;12m"
  click_corner | "\x1b[<0;1;1M\x1b[<0;1;1m"
  paste        | "\x1b[200~++\x1b[201~"
  focus        | "\x1b[I"
  unknown      | "\x1b[99q"
}

type Events = List<Event> where 1 <= it.size <= 5

const shelf = List.filled_by(400, depth => {
  Bookmark { saved: Moment.epoch(), place: Place.home().at_depth(depth) }
})

// Runs this panel over a stand-in for the picture. Returns how often that was painted, and the
// frames that were drawn.
fn paint_under(take panel: Panel, typed: List<(Duration, Text)>) -> (Int, List<Text>) {
  var app = App.new(), paints = 0
  with FarEnd = Remote { typed }.connect(end: 1m), ScreenIo = Link {} {
    _ = event_loop.run((edit provider) => with ui.View = edit provider {
      if begin_pass() is :shown {
        paints += 1
        ui.label("picture")
      }

      panels.show(edit panel, edit app)
    })

    (paints, FarEnd.frames().map(((_, frame)) => frame.text()))
  }
}

test "no input costs a painting for each event, and no frame lacks the picture" (events: Events) {
  panel: Panel = each(:closed, :help, :coordinates("Center", "0\n0i"), :bookmarks(shelf, 0))
  burst = events.map(event => "{event.bytes}").join("").repeat(20)
  (paints, frames) = paint_under(panel, [(1s, burst)])

  // A few are for the first frame, and for Ctrl-C.
  expect paints <= 6 and frames.all(frame => frame.starts_with("picture"))
}

test "fast notches scroll a long list as far as slow ones" {
  // 350 are more than one read takes.
  (notch, count) = (Event.wheel_middle.bytes, each(1, 30, 100, 350))
  slow = List.filled_by(count, n => (100ms * (n + 1), "{notch}"))
  (_, stepped) = paint_under(:bookmarks(shelf, 0), slow)
  (_, hurried) = paint_under(:bookmarks(shelf, 0), [(1s, notch.repeat(count))])
  expect hurried.last() == stepped.last()
  if count > 12 { expect stepped.last() != stepped.first() }
}
