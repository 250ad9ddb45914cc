import system { FakeDisk }
import extra/tui { Frame }
import ./helpers { place_near }
import ./rig { Rig }

with Fs, Disk, FileInfo, FileControl = FakeDisk.new()

// Counts the changes of color along the rows.
fn detail(frame: Frame) -> Int { frame.runs().sum(row => row.size) }

test "the picture appears coarsely in half blocks, sharpens and then rests" {
  var rig = Rig.new()
  coarse = rig.wait(1)
  sharp = rig.wait(20)
  expect coarse.text().lines()[0] == "▀".repeat(80) and not coarse.text().contains("sharp")
  expect sharp.text().contains("sharp  ×1  floats  512 iterations  -0.7500 +0.0000i")
  expect 50 < detail(coarse) < detail(sharp) / 4
  expect rig.session.next_timeout() is none
}

test "the first dive in README.md ends as it says" {
  set_time_limit(120s)
  var rig = Rig.sharp()
  _ = rig.press("hh+m")
  expect rig.wait_for("sharp") <= 5s
  _ = rig.press("b0o\r")
  _ = rig.wait_for("sharp")
  expect rig.status_line() == "sharp  ×32  period 3  floats  256 iterations  -1.75487 +0.00000i"
}

test "a key interrupts a picture that would take hours" {
  var rig = Rig.at(place_near("0.25", "0.0", each(30, 200)), (40, 10))
  expect not rig.wait(3).text().contains("sharp")
  _ = rig.press("0")
  expect rig.wait(10).text().contains("sharp  ×1 ")
}

test "a resize keeps the place and fills the new size" {
  var rig = Rig.new()
  _ = rig.press("++l")
  place = rig.app.place
  rig.session.resize((31, 9))
  expect rig.wait(2).text().lines()[6] == "▀".repeat(31) and rig.app.place == place
}

test "the hints have every key in 80 columns" {
  var rig = Rig.new()
  hints = rig.notice_after("")
  expect hints.contains("m copy  t tour") and hints.ends_with("q quit")
}

type Small = Int where 0 <= it <= 12

test "no keys on a terminal of any size break it" (columns: Small, rows: Small, choices: List<u8>) {
  var rig = Rig.new((columns, rows))
  for choice in choices.first_items(40) {
    events = rig.session.active_events()
    rig.session.send_event(events[choice % events.size])
    _ = rig.wait(1, gap: 100ms)
  }
}
