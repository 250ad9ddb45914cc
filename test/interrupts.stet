// Times keys while the built program is busy. run.stet calls these.
import ./spots { Spot }
import ./viewer { Run }

// A key takes some 30 ms to show on an idle machine.
const usual_delay = 300ms
const longest_delay = 2s

// Each key comes with the text that shows that it has acted.
const first_presses: List<(Text, Text)> = [
  ("p", "Colors: ember"),
  ("p", "Colors: forest"),
  ("p", "Colors: orchid"),
  ("p", "Colors: silver"),
]

// Times those keys and then `last`. Before each, the status line has to show that it's busy.
fn expect_prompt_keys(edit run: Run, last: (Text, Text), is_busy: fn(Str) -> Bool) {
  view = run.status_line()
  var delays = List<Duration>()
  for (key, text) in first_presses + [last] {
    run.watch(200ms)
    if not is_busy(run.status_line()) { panic("there's nothing to interrupt at {view}") }

    start = Clock.monotonic()
    run.press(key, text, patience: longest_delay)
    delays.push(Clock.monotonic() - start)
  }

  // The middle delay is judged, since a busy machine may hold up any one key.
  middle = delays.sorted()[delays.size / 2]
  if middle > usual_delay { panic("keys took {middle} at {view}") }
}

// A view that takes minutes or hours to draw.
data SlowView { spot: Spot, magnification: Text, size: (u16, u16) = (160, 50) }

const slow_views: List<SlowView> = [
  // The cusp, in floats, in differences from the center's orbit, in differences too small for a
  // float, and where the center's orbit is the slow part.
  SlowView { spot: Spot { re: 1, depth: 30 }, magnification: "×1.0e9" },
  SlowView { spot: Spot { re: 1, depth: 60 }, magnification: "×1.1e18" },
  SlowView { spot: Spot { re: 1, depth: 1100 }, magnification: "×1.3e331" },
  SlowView { spot: Spot { re: 1, depth: 100_000 }, magnification: "×9.9e30102" },
  // Two necks, one of them on a large terminal, and a filament.
  SlowView { spot: Spot { re: -3, depth: 18 }, magnification: "×262,144", size: (320, 90) },
  SlowView { spot: Spot { re: -5, depth: 40 }, magnification: "×1.0e12" },
  SlowView { spot: Spot { re: 0, im: 4, depth: 100_000 }, magnification: "×9.9e30102" },
]

pub fn keys_interrupt_the_drawing() {
  for view in slow_views {
    var run = Run.start_at(view.spot, view.magnification, view.size)
    expect_prompt_keys(edit run, ("0", "  ×1 "), line => not line.contains("sharp"))
    run.quit()
  }
}

// The slow part is the scouts in the first, the center's orbit in the second, and homing in at i.
const slow_searches: List<(Spot, Text)> = [
  (Spot { re: 1, depth: 25 }, "×3.3e7"),
  (Spot { re: 1, depth: 100_000 }, "×9.9e30102"),
  (Spot { re: 0, im: 4, depth: 7500 }, "×5.3e2257"),
]

fn is_searching(status_line: Str) -> Bool { status_line.starts_with("search") }

pub fn keys_interrupt_a_search() {
  for (spot, magnification) in slow_searches {
    var run = Run.start_at(spot, magnification)
    run.press("m", "search  ")
    run.watch(1s)
    expect_prompt_keys(edit run, ("p", "Colors: ocean"), is_searching)
    if not is_searching(run.status_line()) { panic("there was no search to interrupt") }
    run.quit()
  }
}
