// When notices come and go on the screen, and that a failed save is always seen.
import ./main { run_main }
import ./remote { Remote, Visit, visit }
import ./rig { Rig }

with main

const no_folder: Path = "no/x.json"

type Span { text: Text, from: Duration, to: Duration }

// What the screen's last line said, and when. The last of these has no end.
fn Visit.notices(self) -> List<Span> {
  var spans = List<Span>()
  for (time, frame) in @frames {
    text = "{frame.text().lines().last() else ""}"
    if edit spans.last() is some(last) {
      if last.text == text { continue }
      last.to = time
    }

    spans.push(Span { text, from: time, to: 1h })
  }

  spans
}

fn Span.has_three_seconds_from(self, start: Duration) -> Bool { 3s <= @to - start < 3100ms }

test "a move off the edge is refused, with a notice that goes away" {
  var rig = Rig.new((40, 10))
  expect rig.press(each("-", "h".repeat(20))).contains("nothing more out there")
  _ = rig.wait(1)
  expect rig.wait(1, gap: 2999ms).text().contains("nothing more out there")
  expect rig.wait(1, gap: 1ms).text().contains("arrows move")
}

test "a notice with the same words gets three seconds of its own" {
  (file, start): (Path, Text) =
    each(("dive-bookmarks.json", "Bookmarked ×1 in dive-bookmarks.json"), (no_folder, "Not saved"))
  seen = visit(Remote { typed: [(1s, "b"), (3800ms, "lb")] }, end: 8s, file)
  expect seen.notices() is [_, notice, _]
    and notice.text.starts_with(start)
    and notice.has_three_seconds_from(3800ms)
}

test "a save during a flight has its three seconds, and is of the view on the way" {
  set_time_limit(120s)
  seen = visit(Remote { typed: [(1s, "m"), (3300ms, "b"), (8s, "o")] }, end: 9s)
  expect seen.screen_at(3299ms).text().contains("\nflight  ×8 ")
  expect seen.notices() is [_, _, saved, _]
    and saved.text == "Bookmarked ×8 in dive-bookmarks.json"
    and saved.has_three_seconds_from(saved.from)
  expect seen.screen_at(7s).text().contains("\nsharp  ×32  period 3  ")

  listing = seen.screen_at(9s).text()
  expect listing.lines().filter(line => line.contains("│") and line.contains("×")) is [only]
    and only.contains(" ×8 ")
    and only.contains(" -1.7548 +0.0000i")
    and not only.contains("period")
}

test "a flight sets off under Not saved, and then shows its own notice" {
  set_time_limit(120s)
  seen = visit(Remote { typed: [(1s, "mb")] }, end: 7s, no_folder)
  [_, warning, flight, hints] = seen.notices() else panic("it said {seen.notices().size} things")
  expect warning.text.starts_with("Not saved") and warning.has_three_seconds_from(warning.from)
  expect flight.text.starts_with("Flying to a copy of period 3 at ×32.")
  expect hints.from < 6s and seen.app.place.depth == 5 and seen.app.period == 3
}

test "a search that finds nothing says so after Not saved" {
  seen = visit(Remote { typed: [(1s, "++++mb")] }, end: 8s, no_folder)
  [_, warning, report, _] = seen.notices() else panic("it said {seen.notices().size} things")
  expect warning.text.starts_with("Not saved") and warning.has_three_seconds_from(warning.from)
  expect report.text == "No small copy found here." and report.has_three_seconds_from(report.from)
}

test "what waited behind Not saved shows afterward, if it still applies" {
  (before, later, next): (Text, Text, Text) = each(
    ("bp", "", "Colors: ember"),
    ("bp", "b", "arrows move"),
    ("++++mb", "b", "No small copy found here."),
    ("++++mb", "l", "arrows move"),
    ("++++mb", "0", "arrows move"),
  )
  seen = visit(Remote { typed: [(1s, before), (2s, later + "x")] }, end: 9s, no_folder)
  expect seen.notices() is [_, warning, after, ..]
    and warning.text.starts_with("Not saved")
    and after.text.starts_with(next)
}

test "a key that's pressed once Not saved shows has its notice at once" {
  seen = visit(Remote { typed: [(1s, "b"), (2s, "p")] }, end: 6s, no_folder)
  expect seen.notices() is [_, _, answer, _]
    and answer.text == "Colors: ember"
    and answer.from < 2100ms
    and answer.has_three_seconds_from(answer.from)
}

test "a refused move replaces Not saved at once, and then the hints are back" {
  seen = visit(Remote { typed: [(1s, "b"), (2s, "-")] }, end: 6s, no_folder)
  [_, warning, answer, hints] = seen.notices() else panic("it said {seen.notices().size} things")
  expect warning.text.starts_with("Not saved") and answer.text == "There's nothing more out there."
  expect answer.from < 2100ms and answer.has_three_seconds_from(answer.from)
  expect hints.text.starts_with("arrows move")
}

// Only the first three have a notice of their own.
table Press | keys: Str {
  colors    | "p"
  open      | "o"
  zoom_out  | "-"
  save      | "b"
  search    | "m"
  tour      | "t"
  pilot     | "a"
  into_set  | "0++++"
  help      | "?"
}

table Gap  | time: Duration {
  together | 0s
  brief    | 200ms
  long     | 2800ms
}

type Presses = List<(Gap, Press)> where it.size <= 6

// On the slowest link, a frame takes longer than a notice lasts.
test "each failed save is seen for three seconds, or until a key that's pressed once it shows" (
  presses: Presses,
) {
  set_time_limit(120s)
  var typed = List<(Duration, Text)>(), saves = List<Duration>(), other_notices = List<Duration>()
  var time = 1s, is_in_help = false
  for (gap, press) in [(Gap.together, Press.save)] + presses {
    time += gap.time
    typed.push((time, "{press.keys}"))
    if press is :help { is_in_help = not is_in_help }
    if press is :save and not is_in_help { saves.push(time) }
    if press is :colors | :open | :zoom_out { other_notices.push(time) }
  }

  bytes_per_second = each(1_000_000, 10_000, 1000)
  far = Remote { typed: typed + [(time + 1s, "\x1b\x1b")], size: (24, 7), bytes_per_second }
  spans = visit(far, end: time + 40s, no_folder).notices()
  expect spans.last() is some(last) and last.text.starts_with("arrows move")
  for saved in saves {
    expect spans.any(span => {
      from = max(span.from, saved)
      span.text.starts_with("Not saved")
        and (span.to - from >= 3s or other_notices.any(pressed => from < pressed <= span.to))
    })
  }
}

test "if the program ends before Not saved has had its time, it's printed" {
  run_as_written()
  Env.arguments = ["no/x.json"]
  (gap, key) = (each(0s, 2s, 4s), each("q", "\x03"))
  Stdin.after(1s, "b")
  Stdin.after(1s + gap, key)
  expect run_main() == if key == "q" { 0 } else { 130 }
  if gap < 3s {
    expect Log.lines is [line] and line.starts_with("dive: Not saved: no such file or folder")
  } else {
    expect Log.lines.is_empty()
  }
}

test "Not saved is printed after SIGTERM too" {
  run_as_written()
  Env.arguments = ["no/x.json"]
  Stdin.after(1s, "b")
  Signals.after(2s, :term)
  _ = run_main()
  expect Terminal.mode is :normal and Signals.exit_signal == :term
  expect Log.lines == ["dive: Not saved: no such file or folder (no/x.json)"]
}
