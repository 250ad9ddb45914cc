// The dialogs: the list of keys, the coordinates and the list of bookmarks.
import system { FakeDisk }
import ./helpers { place_near }
import ./remote { Remote, visit }
import ./rig { Rig }

with Fs, Disk, FileInfo, FileControl = FakeDisk.new()

test "? lists the keys" {
  var rig = Rig.new()
  help = rig.press("?")
  expect help.contains("fly to a small copy of the set") and help.contains("tour of copies")
  expect help.contains("start or stop the autopilot")
  expect not rig.press(each("?", "\x1b")).contains("Keys")
}

test "the list of keys ignores the other keys, and q only closes it" {
  seen = visit(Remote { typed: [(2s, "?"), (3s, "+lpbm"), (4s, "q"), (6s, "?")] }, end: 7s)
  expect seen.screen_at(1s).text().contains("\narrows move")
  expect seen.screen_at(5s).runs() == seen.screen_at(1s).runs() and Fs.files.is_empty()
  expect seen.screen_at(7s).text().contains("Keys") and not seen.has_quit
}

test "c shows as many digits as the depth calls for" {
  var rig = Rig.at(place_near("-0.123456789012345678901234567890123456789", "0.75", 100))
  screen = rig.press("c")
  expect screen.contains("-0.1234567890123456789012345678901234 ")
  expect screen.contains("+0.7500000000000000000000000000000000i")
}

test "the coordinates hold still while the autopilot dives on behind them" {
  set_time_limit(120s)
  var rig = Rig.sharp()
  _ = rig.press("ac")
  screen = rig.wait(40, gap: 100ms).text()
  depth = rig.app.place.depth
  expect depth >= 2 and screen.contains("Center at ×1 ")
  expect screen.contains("-0.7500 ") and screen.contains("+0.0000i ")

  expect not rig.press("c").contains("Center at")
  _ = rig.wait(20, gap: 100ms)
  expect rig.app.is_on_autopilot() and rig.app.place.depth > depth
}

test "closing the list of bookmarks stays put" {
  var rig = Rig.new()
  expect rig.press("o").contains("no bookmarks yet")
  expect rig.press("b+o").contains("Bookmarks")
  expect not rig.press(each("\x1b", "q")).contains("Bookmarks")
  expect rig.app.place.depth == 1 and not rig.session.has_quit()
}

test "the oldest bookmark can be seen on a short terminal" {
  var rig = Rig.new((80, 12))
  _ = rig.press("{"b+".repeat(12)}o\x1b[F")
  expect ui.highlighted_text(rig.frame()).contains("×1 ")
}

// The dialog's border takes two rows, so three is the least that can show a bookmark.
test "each bookmark is highlighted on the screen in turn, however short the terminal is" {
  places = List.filled_by(each(1, 5, 14), depth => Place.home().at_depth(depth))
  var rig = Rig.new((40, each(3..=17)))
  rig.panel = :bookmarks(places.map(place => Bookmark { saved: Moment.epoch(), place }), 0)
  for place in places {
    expect ui.highlighted_text(rig.frame()).contains(" {status.magnification(place)} ")
    _ = rig.press("\x1b[B")
  }

  _ = rig.press("\r")
  expect places.last() == rig.app.place
}

test "the list has room for the longest period" {
  var rig = Rig.new()
  place = Place.home().at_depth(400_000)
  rig.panel = :bookmarks([Bookmark { saved: Moment.epoch(), place, period: 100_000 }], 0)
  expect rig.frame().text().contains("period 100000  -0.750000… +0.000000…i")
}
