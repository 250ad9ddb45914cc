// The autopilot, searches, flights and tours, as the keys start and end them and the screen shows
// them. app.tests has where the autopilot and a tour go.
import system { FakeDisk }
import ./app { Activity }
import ./glide { frame_count, frame_time }
import ./helpers { expect_true_copy, is_near, place_near }
import ./rig { Rig }

with Fs, Disk, FileInfo, FileControl = FakeDisk.new()

test "a starts the autopilot, and a, Esc or steering stops it" {
  var rig = Rig.new((40, 10))
  expect rig.press("a").contains("pilot  ×1 ")
  _ = rig.wait(40, gap: 100ms)
  expect rig.app.place.depth >= 2
  expect not rig.press(each("a", "\x1b", "l", "-")).contains("pilot  ×")

  place = rig.app.place
  _ = rig.wait(40, gap: 100ms)
  expect rig.app.place == place
}

test "the autopilot glides, with a new frame about 30 times a second" {
  var rig = Rig.new((40, 10))
  _ = rig.wait(20)
  _ = rig.press("a")
  var last = rig.wait(1, gap: 33ms).runs()
  for _ in 0..27 {
    next = rig.wait(1, gap: 33ms).runs()
    expect next != last and rig.app.place.depth == 1
    last = next
  }

  _ = rig.wait(1, gap: 33ms)
  expect rig.app.place.depth == 2
}

const glide_time = frame_time * frame_count

test "m glides down five levels to the copy of period 3, and then goes on to a smaller one" {
  set_time_limit(120s)
  var rig = Rig.new()
  expect rig.press("m").contains("\nsearch  ×1 ")
  _ = rig.wait_for("flight  ×2 ")
  expect rig.notice_after("").starts_with("Flying to a copy of period 3 at ×32.")
  for level in 2..=5 {
    expect rig.wait_for("flight  ×{1 << level}  floats") == glide_time
  }

  expect rig.wait_for("sharp  ×32  period 3  ") == glide_time
  expect is_near(rig.app.place, "-1.75487766624669276", "0.0")
  expect rig.notice_after("").starts_with("arrows move") and rig.session.next_timeout() is none

  _ = rig.press("m")
  _ = rig.wait_for("flight")
  expect not rig.status_line().contains("period")
  _ = rig.wait_for("sharp", gap: 1s)
  expect rig.app.period is some(period) and period > 3 and rig.app.place.depth >= 7
}

test "m passes over a large bud" {
  var rig = Rig.at(place_near("-0.125", "0.86", 3))
  _ = rig.press("m")
  _ = rig.wait_for("sharp  ×256  period 5  ", gap: 1s)
  expect is_near(rig.app.place, "-0.04421235770407062", "0.98658097628089277")
}

test "a flight and a skipped one end at exactly the same place" {
  set_time_limit(120s)
  start = place_near("0.0", "1.0", 42)
  var flown = Rig.at(start), skipped = Rig.at(start)
  _ = flown.press("m")
  _ = flown.wait_for("sharp  ×9.6e24  period 35  ", gap: 1s)
  expect flown.status_line().ends_with("  -0.00000000… +0.99999999…i")
  expect_true_copy(flown.app.place, 35)

  skipped.skip_to_copy()
  expect skipped.app.place == flown.app.place and skipped.app.place.depth == 83
  expect skipped.status_line().starts_with("○○○○○  ×9.6e24  period 35  ")
}

test "m changes nothing during a search" {
  var once = Rig.at(place_near("0.25", "0.0", 300), (20, 4)), twice = copy once
  _ = (once.press("m"), twice.press("m"))
  _ = (once.wait(2, gap: 5s), twice.wait(2, gap: 5s))
  expect twice.press("m").contains("search")
  expect twice.wait_for("○", gap: 1s) == once.wait_for("○", gap: 1s)
}

test "m says so if it finds nothing, within 20 seconds, and stays put" {
  start = each(
    place_near("0.0", "0.0", 10),
    place_near("2.0", "2.0", 10),
    place_near("0.25", "0.0", 2000),
  )
  var rig = Rig.at(start, (80, 4))
  _ = rig.press("m")
  var seconds = 0
  while rig.status_line().starts_with("search") {
    _ = rig.wait(1, gap: 1s)
    seconds += 1
  }

  expect seconds < 20 and rig.app.place == start
  expect rig.notice_after("") == "No small copy found here."
  expect rig.notice_after("m").starts_with("arrows move")
}

test "a search goes by the picture that a resize leaves" {
  // The copy of period 3 is only in the wider picture.
  var rig = Rig.at(place_near("-0.9", "0.0", 1))
  _ = rig.press("m")
  is_resized = each(false, true)
  if is_resized { rig.session.resize((40, 24)) }
  _ = rig.wait_for("flight")
  expect rig.app.activity is :flying(target) and (target.period == 3) != is_resized
}

test "p doesn't end a flight, and Esc does" {
  set_time_limit(120s)
  var rig = Rig.at(place_near("0.0", "1.0", 42))
  _ = rig.press("m")
  before = rig.wait(10, gap: 500ms).runs()[0]
  expect rig.press("p").contains("Colors: ember")
  depth = rig.app.place.depth
  expect rig.wait(2, gap: 500ms).runs()[0] != before and rig.app.place.depth == depth + 1

  _ = rig.press("\x1b")
  place = rig.app.place
  expect not rig.wait(10, gap: 3s).text().contains("period")
  expect rig.app.place == place and 42 < place.depth < 83
}

table Going   | key: Str | word: Str {
  pilot       | "a"      | "pilot"
  search      | "m"      | "search"
  flight      | "m"      | "flight"
  tour_dive   | "t"      | "tour"
  tour_search | "t"      | "tour"
  tour_flight | "t"      | "tour"
  tour_rest   | "t"      | "tour"
}

fn Going.is_reached(self, activity: Activity) -> Bool {
  match self {
    :pilot | :tour_dive => activity is :autopilot(_)
    :search | :tour_search => activity is :searching(_, _)
    :flight | :tour_flight => activity is :flying(_)
    :tour_rest => activity is :resting(_)
  }
}

// There's a bookmark of the whole set.
fn Rig.in_the_middle_of(going: Going) -> Rig {
  var rig = Rig.new((20, 6))
  _ = rig.press("b")
  rig.app.jump_to(place_near("0.0", "1.0", 6))
  _ = rig.press(going.key)
  while not going.is_reached(rig.app.activity) {
    expect rig.status_line().starts_with("tour") == (going.word == "tour")
    _ = rig.wait(1, gap: 1s)
  }

  expect rig.status_line().starts_with(going.word)
  rig
}

test "Esc, steering, 0 and a bookmark end whatever is going, and then nothing moves" {
  set_time_limit(120s)
  var rig = Rig.in_the_middle_of(each(Going.all))
  _ = rig.press(each("\x1b", "h", "\x1b[A", "+", "-", "0", "o\r", "\x1b[<0;9;2M", "\x1b[<65;9;2M"))
  place = rig.app.place
  _ = rig.wait(30, gap: 1s)
  expect rig.app.place == place and rig.app.activity is :idle and not rig.app.is_on_tour()
}

test "the other keys and a resize don't end it" {
  set_time_limit(120s)
  going = each(Going.all)
  var rig = Rig.in_the_middle_of(going)
  _ = rig.press("bcco\x1b")
  _ = rig.press("p??")
  rig.session.resize((24, 7))
  expect rig.status_line().starts_with(going.word) and going.is_reached(rig.app.activity)

  depth = rig.app.place.depth
  _ = rig.wait(20, gap: 1s)
  expect rig.app.place.depth > depth
}

// What the status line begins with after a key, where "" is for nothing going.
table word_after(going: Going, key: Str) -> Str {
  :pilot                       | "a" => ""
  _                            | "a" => "pilot"
  :flight                      | "m" => ""
  :tour_flight                 | "m" => "tour"
  _                            | "m" => "search"
  :pilot or :search or :flight | _   => "tour"
  _                            | _   => ""
}

test "a, m and t take over from each other" {
  set_time_limit(120s)
  (going, key) = (each(Going.all), each("a", "m", "t"))
  var rig = Rig.in_the_middle_of(going)
  place = rig.app.place
  _ = rig.press(key)
  expect rig.status_line().starts_with(word_after(going, key))
  expect (rig.app.activity is :idle) == word_after(going, key).is_empty()
  if key == "m" and going is :flight | :tour_flight {
    expect_true_copy(rig.app.place, rig.app.period else panic("it didn't skip"))
  } else {
    expect rig.app.place == place
  }
}
