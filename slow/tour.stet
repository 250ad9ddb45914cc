// Leaves the built program alone for minutes. Run it in an empty folder, with PROGRAM set.
import /test/copies { going_home_ends_a_search }
import /test/spots { Spot }
import /test/viewer { Run }

fn a_hopeless_search_ends() {
  var run = Run.start_at(Spot { re: 1, depth: 20_000 }, "×3.9e6020")
  run.press("m", "No small copy found here.", patience: 20s)
  run.quit()
}

fn an_ended_search_stays_ended() {
  var run = going_home_ends_a_search()
  run.press("", "sharp  ×1  ")
  before = run.status_line()
  run.watch(30s)
  if run.status_line() != before { panic("it moved to {run.status_line()}") }
  run.quit()
}

fn a_tour_rests_at_three_copies() {
  var run = Run.start(80, 24), rests = List<Text>()
  run.press("t", "tour  ")
  deadline = Clock.monotonic() + 5m
  while Clock.monotonic() < deadline {
    run.watch(500ms)
    line = run.status_line()
    if not line.starts_with("tour  ") { panic("it says {line}") }

    (start, some(rest)) = line.cut_text("period ") else continue
    period = rest.cut(' ').0.to_int() else panic("it says {line}")
    if period > 2000 { panic("it went to period {period}") }
    rests.push_unique("{start}period {period}")
  }

  if rests.size < 3 { panic("it only rested at {rests}") }

  run.press("t", "sharp  ", patience: 2m)
  before = run.status_line()
  run.watch(10s)
  if run.status_line() != before { panic("it moved to {run.status_line()}") }
  run.quit()
  Console.print(rests.join("\n"))
}

fn main() {
  a_hopeless_search_ends()
  an_ended_search_stays_ended()
  a_tour_rests_at_three_copies()
}
