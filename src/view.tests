import file_details
import io
import json
import system { FakeDisk }
import time
import extra/tui { Frame }
import ./app { Activity }
import ./bookmarks { Bookmark }
import ./glide { frame_count, frame_time }
import ./helpers { deeper_copy, expect_true_copy, is_near, place_near }
import ./place { Place }
import ./rig { Rig, file }

with Fs, Disk, FileInfo, FileControl = FakeDisk.new()

// Counts the changes of color along the rows.
fn detail(frame: Frame) -> Int { frame.runs().sum(row => row.size) }

test "the picture appears coarsely in half blocks, sharpens and then rests" {
  var rig = Rig.new()
  coarse = rig.wait(1)
  sharp = rig.wait(20)
  expect coarse.text().lines()[0] == "▀".repeat(80) and not coarse.text().contains("sharp")
  expect sharp.text().contains("sharp  ×1  floats  512 iterations  -0.7500 +0.0000i")
  expect 50 < detail(coarse) < detail(sharp) / 4
  expect rig.session.next_timeout() is none
}

test "a move off the edge is refused, with a notice that goes away" {
  var rig = Rig.new((40, 10))
  expect rig.press(each("-", "h".repeat(20))).contains("nothing more out there")
  _ = rig.wait(1)
  expect rig.wait(1, gap: 2999ms).text().contains("nothing more out there")
  expect rig.wait(1, gap: 1ms).text().contains("arrows move")
}

test "a key interrupts a picture that would take hours" {
  var rig = Rig.at(place_near("0.25", "0.0", each(30, 200)), (40, 10))
  expect not rig.wait(3).text().contains("sharp")
  _ = rig.press("0")
  expect rig.wait(10).text().contains("sharp  ×1 ")
}

test "a resize keeps the place and fills the new size" {
  var rig = Rig.new()
  _ = rig.press("++l")
  place = rig.app.place
  rig.session.resize((31, 9))
  expect rig.wait(2).text().lines()[6] == "▀".repeat(31) and rig.app.place == place
}

test "p changes the colors" {
  var rig = Rig.new((40, 10))
  before = rig.wait(10).runs()[0]
  expect rig.press("p").contains("Colors: ember") and rig.frame().runs()[0] != before
}

test "a later run goes back to exactly the bookmarked place, on another terminal" {
  var first = Rig.at(deeper_copy(1123))
  expect first.press("lkb").contains("Bookmarked ×1.1e338 in")
  deep = first.app.place
  _ = first.press("0+b")

  var second = Rig.new((101, 37))
  listing = second.press("o")
  expect listing.contains("×2 ") and listing.contains("×1.1e338") and listing.contains("…i")
  expect not second.press("\x1b[B\r").contains("Bookmarks") and second.app.place == deep
}

test "closing the list of bookmarks stays put" {
  var rig = Rig.new()
  expect rig.press("o").contains("no bookmarks yet")
  expect rig.press("b+o").contains("Bookmarks")
  expect not rig.press(each("\x1b", "q")).contains("Bookmarks")
  expect rig.app.place.depth == 1 and not rig.session.has_quit()
}

test "the oldest bookmark can be seen on a short terminal" {
  var rig = Rig.new((80, 12))
  _ = rig.press("{"b+".repeat(12)}o\x1b[F")
  expect ui.highlighted_text(rig.frame()).contains("×1 ")
}

// The dialog's border takes two rows, so three is the least that can show a bookmark.
test "each bookmark is highlighted on the screen in turn, however short the terminal is" {
  places = List.filled_by(each(1, 5, 14), depth => Place.home().at_depth(depth))
  var rig = Rig.new((40, each(3..=17)))
  rig.panel = :bookmarks(places.map(place => Bookmark { saved: Moment.epoch(), place }), 0)
  for place in places {
    expect ui.highlighted_text(rig.frame()).contains(" {status.magnification(place)} ")
    _ = rig.press("\x1b[B")
  }

  _ = rig.press("\r")
  expect places.last() == rig.app.place
}

test "trouble with the file is shown, and the dive goes on" {
  var rig = Rig.new()
  Fs.free_bytes = 0
  expect rig.press("b").contains("Not saved")
  _ = rig.wait(1)
  Fs.files["dive-bookmarks.json"] = copy "shopping list".bytes
  expect rig.press("o").contains("Can't read") and rig.press("+").contains("×2 ")
}

test "a file of no bytes has no bookmarks, and can be saved to" {
  var rig = Rig.new()
  io.save(file, "")
  expect rig.press("o").contains("There are no bookmarks yet.") and io.read_text(file) == ""
  expect rig.press("+bo").contains("Bookmarks")
  expect rig.panel is :bookmarks([only], _) and only.place == Place.home().at_depth(1)
  expect ui.highlighted_text(rig.frame()).contains(" ×2 ")
}

fn today() -> Text { "{time.date(Clock.now())}" }

// Writes a file as an older version might have. Each place comes with a day of January 2027.
fn save_old_file(entries: [(Int, Place)]) {
  held = entries.map(((day, place)) => {
    saved = time.parse("2027-01-{day.zero_pad(2)}T00:00:00Z") else panic("there's no such day")
    Bookmark { saved, place }
  })

  io.save(file, json.encode(bookmarks.Shelf { bookmarks: held }))
}

test "saving a view three times lists it once" {
  var rig = Rig.new()
  expect rig.notice_after("b") == "Bookmarked ×1 in dive-bookmarks.json"
  for _ in 0..2 {
    expect rig.notice_after("b") == "Bookmarked ×1 again in dive-bookmarks.json"
  }

  expect rig.listing() == ["{today()} ×1 -0.7500 +0.0000i"] and bookmarks.load(file).size == 1
}

test "a view that's saved again goes to the top, and the others keep their order" {
  var rig = Rig.new()
  for keys in ["b", "+b", "lb", "0b"] {
    expect rig.notice_after(keys).contains("again") == (keys == "0b")
  }

  expect rig.listing() == [
    "{today()} ×1 -0.7500 +0.0000i",
    "{today()} ×2 -0.5795 +0.0000i",
    "{today()} ×2 -0.7500 +0.0000i",
  ]
}

test "an old file's doubles stay until that view is saved again" {
  at_i = place_near("0.0", "1.0", 10)
  save_old_file([(1, Place.home()), (2, at_i), (3, Place.home()), (4, at_i)])
  before = io.read_text(file)
  var rig = Rig.new()
  expect rig.listing().size == 4 and io.read_text(file) == before

  _ = rig.press("b")
  expect rig.listing() == [
    "{today()} ×1 -0.7500 +0.0000i",
    "2027-01-04 ×1,024 +0.0000000 +1.0000000i",
    "2027-01-02 ×1,024 +0.0000000 +1.0000000i",
  ]
}

test "how I got back to a view makes no difference" {
  var rig = Rig.new()
  down_and_up = "+".repeat(45) + "-".repeat(45)
  (before, between) = each(("", down_and_up), (down_and_up, "0"), ("", "lkhj"), ("l", "0+ll-"))
  _ = rig.press("{before}b{between}")
  expect rig.notice_after("b").contains("again") and rig.listing().size == 1
}

test "saving a copy again keeps its period" {
  var rig = Rig.new()
  _ = rig.press("m")
  _ = rig.wait_for("sharp  ×32  period 3  ", gap: 1s)
  _ = rig.press("b+-")
  expect not rig.status_line().contains("period")
  expect rig.notice_after("b") == "Bookmarked ×32 again in dive-bookmarks.json"
  expect rig.listing() is [only] and only.contains("period 3")

  _ = rig.press("o\r")
  expect rig.status_line().contains("period 3")
}

test "a deep bookmark that's saved again still opens at exactly that place" {
  deep = place_near("0.0", "1.0", 1202)
  save_old_file([(1, deep)])
  var rig = Rig.new()
  _ = rig.press("o\rb0")
  expect rig.listing() is [only] and only.starts_with("{today()} ×6.8e361 ")

  _ = rig.press("o\r")
  expect rig.app.place == deep
}

test "two runs on one file replace each other's bookmarks" {
  var first = Rig.new(), second = Rig.new()
  _ = first.press("b")
  expect second.notice_after("+b-b").contains("again")

  lines: List<Text> = ["{today()} ×1 -0.7500 +0.0000i", "{today()} ×2 -0.7500 +0.0000i"]
  expect first.listing() == lines and second.listing() == lines
}

test "places that only look the same in the list are both kept" {
  // The second is a step to the side 60 levels down, seen from there or from the top.
  var rig = Rig.new()
  (down, up) = ("+".repeat(60), "-".repeat(60))
  (before, between) = each((down, "h"), ("", "{down}h{up}"))
  _ = rig.press("{before}b")
  first = rig.app.place
  expect not rig.notice_after("{between}b").contains("again")
  second = rig.app.place
  expect rig.listing() is [upper, lower] and upper == lower

  _ = rig.press("0o\r")
  expect rig.app.place == second
  _ = rig.press("o\x1b[B\r")
  expect rig.app.place == first
}

test "a file with only a newline is left alone" {
  var rig = Rig.new()
  io.save(file, "\n")
  expect rig.notice_after("b").starts_with("Not saved") and io.read_text(file) == "\n"
}

test "80 columns show the whole reason why a file isn't bookmarks" {
  var rig = Rig.new()
  io.save(file, "shopping list")
  expect rig.notice_after(each("b", "o")).contains("syntax error at byte 0")
  expect io.read_text(file) == "shopping list"
}

test "80 columns show that the file is a pipe, and 200 name it just once" {
  file_details.make_pipe(file, 0x180)
  var narrow = Rig.new(), wide = Rig.new((200, 24))
  key = each("b", "o")
  expect narrow.notice_after(key).contains("it's a pipe")
  expect wide.notice_after(key).count("dive-bookmarks.json") == 1
}

table Trouble | reason: Str {
  pipe        | "it's a pipe, a socket or a device that can't be used here"
  folder      | "it's a folder"
  denied      | "access is denied"
  full_disk   | "the disk is full"
  not_json    | "must be JSON, but has a syntax error at byte 0"
  cut_short   | "must be JSON, but ends too soon"
  other_json  | "must be an object"
  no_place    | `"bookmarks[0].place": is needed`
}

fn Trouble.cause(self) {
  match self {
    :pipe => file_details.make_pipe(file, 0x180)
    :folder => io.make_folders(file)
    :denied => Fs.denied = [file.display()]
    :full_disk => Fs.free_bytes = 0
    :not_json => io.save(file, "shopping list")
    :cut_short => io.save(file, `{"bookmarks":[`)
    :other_json => io.save(file, "[]")
    :no_place => io.save(file, `{"bookmarks":[{"saved":"2027-01-01T00:00:00Z"}]}`)
  }
}

test "any trouble with the file gives its whole reason, and then the name just once" {
  (trouble, key) = (each(Trouble.all), each("b", "o"))
  if trouble is :full_disk and key == "o" { return }  // A full disk can still be read.

  trouble.cause()
  var narrow = Rig.new((80, 3)), wide = Rig.new((200, 3))
  expect narrow.notice_after(key).contains(trouble.reason)

  notice = wide.notice_after(key)
  expect notice.starts_with("Not saved") == (key == "b")
  expect notice.count(file.display()) == 1
  expect notice.cut_text(file.display()).0.contains(trouble.reason)
}

test "a starts the autopilot, and a, Esc or steering stops it" {
  var rig = Rig.new((40, 10))
  expect rig.press("a").contains("pilot  ×1 ")
  _ = rig.wait(40, gap: 100ms)
  expect rig.app.place.depth >= 2
  expect not rig.press(each("a", "\x1b", "l", "-")).contains("pilot  ×")

  place = rig.app.place
  _ = rig.wait(40, gap: 100ms)
  expect rig.app.place == place
}

test "the autopilot glides, with a new frame about 30 times a second" {
  var rig = Rig.new((40, 10))
  _ = rig.wait(20)
  _ = rig.press("a")
  var last = rig.wait(1, gap: 33ms).runs()
  for _ in 0..27 {
    next = rig.wait(1, gap: 33ms).runs()
    expect next != last and rig.app.place.depth == 1
    last = next
  }

  _ = rig.wait(1, gap: 33ms)
  expect rig.app.place.depth == 2
}

const glide_time = frame_time * frame_count

test "m glides down five levels to the copy of period 3, and then goes on to a smaller one" {
  set_time_limit(120s)
  var rig = Rig.new()
  expect rig.press("m").contains("\nsearch  ×1 ")
  _ = rig.wait_for("flight  ×2 ")
  expect rig.notice_after("").starts_with("Flying to a copy of period 3 at ×32.")
  for level in 2..=5 {
    expect rig.wait_for("flight  ×{1 << level}  floats") == glide_time
  }

  expect rig.wait_for("sharp  ×32  period 3  ") == glide_time
  expect is_near(rig.app.place, "-1.75487766624669276", "0.0")
  expect rig.notice_after("").starts_with("arrows move") and rig.session.next_timeout() is none

  _ = rig.press("m")
  _ = rig.wait_for("flight")
  expect not rig.status_line().contains("period")
  _ = rig.wait_for("sharp", gap: 1s)
  expect rig.app.period is some(period) and period > 3 and rig.app.place.depth >= 7
}

test "m passes over a large bud" {
  var rig = Rig.at(place_near("-0.125", "0.86", 3))
  _ = rig.press("m")
  _ = rig.wait_for("sharp  ×256  period 5  ", gap: 1s)
  expect is_near(rig.app.place, "-0.04421235770407062", "0.98658097628089277")
}

test "a flight and a skipped one end at exactly the same place" {
  set_time_limit(120s)
  start = place_near("0.0", "1.0", 42)
  var flown = Rig.at(start), skipped = Rig.at(start)
  _ = flown.press("m")
  _ = flown.wait_for("sharp  ×9.6e24  period 35  ", gap: 1s)
  expect flown.status_line().ends_with("  -0.00000000… +0.99999999…i")
  expect_true_copy(flown.app.place, 35)

  skipped.skip_to_copy()
  expect skipped.app.place == flown.app.place and skipped.app.place.depth == 83
  expect skipped.status_line().starts_with("○○○○○  ×9.6e24  period 35  ")
}

test "a bookmark keeps the period of a copy, and only there" {
  var first = Rig.at(place_near("0.0", "1.0", 42))
  _ = first.press("b")
  first.skip_to_copy()
  _ = first.press("b")

  var second = Rig.new()
  listing = second.press("o")
  expect listing.contains("×9.6e24       period 35  -0.000000… +0.999999…i")
  expect listing.contains("×4.3e12       +0.00000000000000… +1.00000000000000…i")
  _ = second.press("\r")
  expect second.app.place == first.app.place and second.status_line().contains(" period 35 ")

  _ = second.press("lb")
  expect not second.status_line().contains("period")
  expect bookmarks.load(file).map(bookmark => bookmark.period) == [none, 35, none]
}

test "the list has room for the longest period" {
  var rig = Rig.new()
  place = Place.home().at_depth(400_000)
  rig.panel = :bookmarks([Bookmark { saved: Moment.epoch(), place, period: 100_000 }], 0)
  expect rig.frame().text().contains("period 100000  -0.750000… +0.000000…i")
}

test "m changes nothing during a search" {
  var once = Rig.at(place_near("0.25", "0.0", 300), (20, 4)), twice = copy once
  _ = (once.press("m"), twice.press("m"))
  _ = (once.wait(2, gap: 5s), twice.wait(2, gap: 5s))
  expect twice.press("m").contains("search")
  expect twice.wait_for("○", gap: 1s) == once.wait_for("○", gap: 1s)
}

test "m says so if it finds nothing, within 20 seconds, and stays put" {
  start = each(
    place_near("0.0", "0.0", 10),
    place_near("2.0", "2.0", 10),
    place_near("0.25", "0.0", 2000),
  )
  var rig = Rig.at(start, (80, 4))
  _ = rig.press("m")
  var seconds = 0
  while rig.status_line().starts_with("search") {
    _ = rig.wait(1, gap: 1s)
    seconds += 1
  }

  expect seconds < 20 and rig.app.place == start
  expect rig.notice_after("") == "No small copy found here."
  expect rig.notice_after("m").starts_with("arrows move")
}

test "p doesn't end a flight, and Esc does" {
  set_time_limit(120s)
  var rig = Rig.at(place_near("0.0", "1.0", 42))
  _ = rig.press("m")
  before = rig.wait(10, gap: 500ms).runs()[0]
  expect rig.press("p").contains("Colors: ember")
  depth = rig.app.place.depth
  expect rig.wait(2, gap: 500ms).runs()[0] != before and rig.app.place.depth == depth + 1

  _ = rig.press("\x1b")
  place = rig.app.place
  expect not rig.wait(10, gap: 3s).text().contains("period")
  expect rig.app.place == place and 42 < place.depth < 83
}

test "a search goes by the picture that a resize leaves" {
  // The copy of period 3 is only in the wider picture.
  var rig = Rig.at(place_near("-0.9", "0.0", 1))
  _ = rig.press("m")
  is_resized = each(false, true)
  if is_resized { rig.session.resize((40, 24)) }
  _ = rig.wait_for("flight")
  expect rig.app.activity is :flying(target) and (target.period == 3) != is_resized
}

table Going   | key: Str | word: Str {
  pilot       | "a"      | "pilot"
  search      | "m"      | "search"
  flight      | "m"      | "flight"
  tour_dive   | "t"      | "tour"
  tour_search | "t"      | "tour"
  tour_flight | "t"      | "tour"
  tour_rest   | "t"      | "tour"
}

fn Going.is_reached(self, activity: Activity) -> Bool {
  match self {
    :pilot | :tour_dive => activity is :autopilot(_)
    :search | :tour_search => activity is :searching(_, _)
    :flight | :tour_flight => activity is :flying(_)
    :tour_rest => activity is :resting(_)
  }
}

// There's a bookmark of the whole set.
fn Rig.in_the_middle_of(going: Going) -> Rig {
  var rig = Rig.new((20, 6))
  _ = rig.press("b")
  rig.app.jump_to(place_near("0.0", "1.0", 6))
  _ = rig.press(going.key)
  while not going.is_reached(rig.app.activity) {
    expect rig.status_line().starts_with("tour") == (going.word == "tour")
    _ = rig.wait(1, gap: 1s)
  }

  expect rig.status_line().starts_with(going.word)
  rig
}

test "Esc, steering, 0 and a bookmark end whatever is going, and then nothing moves" {
  set_time_limit(120s)
  var rig = Rig.in_the_middle_of(each(Going.all))
  _ = rig.press(each("\x1b", "h", "\x1b[A", "+", "-", "0", "o\r", "\x1b[<0;9;2M", "\x1b[<65;9;2M"))
  place = rig.app.place
  _ = rig.wait(30, gap: 1s)
  expect rig.app.place == place and rig.app.activity is :idle and not rig.app.is_on_tour()
}

test "the other keys and a resize don't end it" {
  set_time_limit(120s)
  going = each(Going.all)
  var rig = Rig.in_the_middle_of(going)
  _ = rig.press("bcco\x1b")
  _ = rig.press("p??")
  rig.session.resize((24, 7))
  expect rig.status_line().starts_with(going.word) and going.is_reached(rig.app.activity)

  depth = rig.app.place.depth
  _ = rig.wait(20, gap: 1s)
  expect rig.app.place.depth > depth
}

// What the status line begins with after a key, where "" is for nothing going.
table word_after(going: Going, key: Str) -> Str {
  :pilot                       | "a" => ""
  _                            | "a" => "pilot"
  :flight                      | "m" => ""
  :tour_flight                 | "m" => "tour"
  _                            | "m" => "search"
  :pilot or :search or :flight | _   => "tour"
  _                            | _   => ""
}

test "a, m and t take over from each other" {
  set_time_limit(120s)
  (going, key) = (each(Going.all), each("a", "m", "t"))
  var rig = Rig.in_the_middle_of(going)
  place = rig.app.place
  _ = rig.press(key)
  expect rig.status_line().starts_with(word_after(going, key))
  expect (rig.app.activity is :idle) == word_after(going, key).is_empty()
  if key == "m" and going is :flight | :tour_flight {
    expect_true_copy(rig.app.place, rig.app.period else panic("it didn't skip"))
  } else {
    expect rig.app.place == place
  }
}

test "the hints have every key in 80 columns" {
  var rig = Rig.new()
  hints = rig.notice_after("")
  expect hints.contains("m copy  t tour") and hints.ends_with("q quit")
}

test "? lists the keys" {
  var rig = Rig.new()
  help = rig.press("?")
  expect help.contains("fly to a small copy of the set") and help.contains("tour of copies")
  expect help.contains("start or stop the autopilot")
  expect not rig.press(each("?", "\x1b")).contains("Keys")
}

test "c shows as many digits as the depth calls for" {
  var rig = Rig.at(place_near("-0.123456789012345678901234567890123456789", "0.75", 100))
  screen = rig.press("c")
  expect screen.contains("-0.1234567890123456789012345678901234 ")
  expect screen.contains("+0.7500000000000000000000000000000000i")
}

test "the coordinates hold still while the autopilot dives on behind them" {
  set_time_limit(120s)
  var rig = Rig.sharp()
  _ = rig.press("ac")
  screen = rig.wait(40, gap: 100ms).text()
  depth = rig.app.place.depth
  expect depth >= 2 and screen.contains("Center at ×1 ")
  expect screen.contains("-0.7500 ") and screen.contains("+0.0000i ")

  expect not rig.press("c").contains("Center at")
  _ = rig.wait(20, gap: 100ms)
  expect rig.app.is_on_autopilot() and rig.app.place.depth > depth
}

type Small = Int where 0 <= it <= 12

test "no keys on a terminal of any size break it" (columns: Small, rows: Small, choices: List<u8>) {
  var rig = Rig.new((columns, rows))
  for choice in choices.first_items(40) {
    events = rig.session.active_events()
    rig.session.send_event(events[choice % events.size])
    _ = rig.wait(1, gap: 100ms)
  }
}
