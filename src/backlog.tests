import ./app { App }
import ./bookmarks { Bookmark }
import ./event_loop
import ./panels { Panel }
import ./place { Place }
import ./remote { FarEnd, Link, Remote }

// Each kind of event that a terminal sends, whether or not the program has a use for it.
// At 80 by 24, every dialog covers the middle, and none the corner.
table Event    | bytes: Str {
  letter       | "x"
  arrow        | "\x1b[B"
  closing      | "q"
  wheel_middle | "\x1b[<65;41;12M"
  wheel_corner | "\x1b[<64;1;1M"
  click_middle | "\x1b[<0;41;12M\x1b[<32;42;12M\x1b[<0;42;12m"
  click_corner | "\x1b[<0;1;1M\x1b[<0;1;1m"
  paste        | "\x1b[200~++\x1b[201~"
  focus        | "\x1b[I"
  unknown      | "\x1b[99q"
}

type Events = List<Event> where 1 <= it.size <= 5

const shelf = List.filled_by(400, depth => {
  Bookmark { saved: Moment.epoch(), place: Place.home().at_depth(depth) }
})

// Runs this panel over a stand-in for the picture. Returns how often that was painted, and the
// frames that were drawn.
fn paint_under(take panel: Panel, typed: List<(Duration, Text)>) -> (Int, List<Text>) {
  var app = App.new(), paints = 0
  with FarEnd = Remote { typed }.connect(end: 1m), ScreenIo = Link {} {
    _ = event_loop.run((edit provider) => with ui.View = edit provider {
      if begin_pass() is :shown {
        paints += 1
        ui.label("picture")
      }

      panels.show(edit panel, edit app)
    })

    (paints, FarEnd.frames().map(((_, frame)) => frame.text()))
  }
}

test "no input costs a painting for each event, and no frame lacks the picture" (events: Events) {
  panel: Panel = each(:closed, :help, :coordinates("Center", "0\n0i"), :bookmarks(shelf, 0))
  burst = events.map(event => "{event.bytes}").join("").repeat(20)
  (paints, frames) = paint_under(panel, [(1s, burst)])

  // A few are for the first frame, and for Ctrl-C.
  expect paints <= 6 and frames.all(frame => frame.starts_with("picture"))
}

test "fast notches scroll a long list as far as slow ones" {
  // 350 are more than one read takes.
  (notch, count) = (Event.wheel_middle.bytes, each(1, 30, 100, 350))
  slow = List.filled_by(count, n => (100ms * (n + 1), "{notch}"))
  (_, stepped) = paint_under(:bookmarks(shelf, 0), slow)
  (_, hurried) = paint_under(:bookmarks(shelf, 0), [(1s, notch.repeat(count))])
  expect hurried.last() == stepped.last()
  if count > 12 { expect stepped.last() != stepped.first() }
}
