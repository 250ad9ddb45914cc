// Searches and flies in the built program, at depths that are too slow for the other tests.
// run.stet calls these, since a third script beside it would hold up the keys that it times.
import ./spots { Spot }
import ./viewer { Run }

pub fn a_deep_copy_is_drawn() {
  var run = Run.start_at(Spot { re: 0, im: 4, depth: 1202 }, "×6.8e361")
  run.press("m", "flight  ")
  run.press("m", "sharp  ×2.3e723  period 963  ", patience: 2m)
  if not run.is_black_at(40, 11) or run.is_black_at(20, 11) or run.is_black_at(60, 11) {
    panic("there's no black copy in the middle")
  }

  run.quit()
}

pub fn going_home_ends_a_search() -> Run {
  var run = Run.start_at(Spot { re: 1, depth: 20_000 }, "×3.9e6020")
  run.press("m", "search  ")
  run.press("0", "  ×1  ", patience: 1s)
  run
}
