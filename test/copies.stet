// Searches and flies in the built program, at depths that are too slow for the other tests.
// run.stet calls these, since a third script beside it would hold up the keys that it times.
import ./viewer { Run, save_only_bookmark, usual_delay }

// The coordinates are in quarters.
pub fn start_at(re: Int, im: Int, depth: Size, magnification: Str) -> Run {
  save_only_bookmark(re, im, depth)
  var run = Run.start(80, 24)
  run.press("o", "Bookmarks")
  run.press("\r", "  {magnification}  ")
  run
}

pub fn a_deep_copy_is_drawn() {
  var run = start_at(0, 4, 1202, "×6.8e361")
  run.press("m", "flight  ")
  run.press("m", "sharp  ×2.3e723  period 963  ", patience: 2m)
  if not run.is_black_at(40, 11) or run.is_black_at(20, 11) or run.is_black_at(60, 11) {
    panic("there's no black copy in the middle")
  }

  run.quit()
}

// The slow part is the scouts at the first depth, and the center's orbit at the others. At i, it's
// homing in.
pub fn keys_interrupt_a_search() {
  for (re, im, depth, magnification) in [
    (1, 0, 25, "×3.3e7"),
    (1, 0, 100_000, "×9.9e30102"),
    (0, 4, 7500, "×5.3e2257"),
  ] {
    var run = start_at(re, im, depth, magnification), delays = List<Duration>()
    run.press("m", "search  ")
    run.watch(1s)
    for name in ["ember", "forest", "orchid", "silver", "ocean"] {
      run.watch(200ms)
      start = Clock.monotonic()
      run.press("p", "Colors: {name}", patience: 2s)
      delays.push(Clock.monotonic() - start)
    }

    if not run.status_line().starts_with("search") { panic("there was no search to interrupt") }
    run.quit()
    delays.sort()
    if delays[2] > usual_delay { panic("keys took {delays[2]} at {magnification}") }
  }
}

pub fn going_home_ends_a_search() -> Run {
  var run = start_at(1, 0, 20_000, "×3.9e6020")
  run.press("m", "search  ")
  run.press("0", "  ×1  ", patience: 1s)
  run
}
