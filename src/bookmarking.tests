// Saving and opening bookmarks from the screen, and trouble with their file.
import file_details
import system { FakeDisk }
import time
import extra/term_ui as ui
import ./helpers { deeper_copy, place_near }
import ./place { Place }
import ./rig { Rig, file }

with Fs, Disk, FileInfo, FileControl = FakeDisk.new()

fn today() -> Text { "{time.date(Clock.now())}" }

// Writes a file as an older version might have. Each place comes with a day of January 2027.
fn save_old_file(entries: [(Int, Place)]) {
  held = entries.map(((day, place)) => {
    saved = time.parse("2027-01-{day.zero_pad(2)}T00:00:00Z") else panic("there's no such day")
    Bookmark { saved, place }
  })

  io.save(file, json.encode(bookmarks.Shelf { bookmarks: held }))
}

test "a later run goes back to exactly the bookmarked place, on another terminal" {
  var first = Rig.at(deeper_copy(1123))
  expect first.press("lkb").contains("Bookmarked ×1.1e338 in")
  deep = first.app.place
  _ = first.press("0+b")

  var second = Rig.new((101, 37))
  listing = second.press("o")
  expect listing.contains("×2 ") and listing.contains("×1.1e338") and listing.contains("…i")
  expect not second.press("\x1b[B\r").contains("Bookmarks") and second.app.place == deep
}

test "a bookmark keeps the period of a copy, and only there" {
  var first = Rig.at(place_near("0.0", "1.0", 42))
  _ = first.press("b")
  first.skip_to_copy()
  _ = first.press("b")

  var second = Rig.new()
  listing = second.press("o")
  expect listing.contains("×9.6e24       period 35  -0.000000… +0.999999…i")
  expect listing.contains("×4.3e12       +0.00000000000000… +1.00000000000000…i")
  _ = second.press("\r")
  expect second.app.place == first.app.place and second.status_line().contains(" period 35 ")

  _ = second.press("lb")
  expect not second.status_line().contains("period")
  expect bookmarks.load(file).map(bookmark => bookmark.period) == [none, 35, none]
}

test "a file of no bytes has no bookmarks, and can be saved to" {
  var rig = Rig.new()
  io.save(file, "")
  expect rig.press("o").contains("There are no bookmarks yet.") and io.read_text(file) == ""
  expect rig.press("+bo").contains("Bookmarks")
  expect rig.panel is :bookmarks([only], _) and only.place == Place.home().at_depth(1)
  expect ui.highlighted_text(rig.frame()).contains(" ×2 ")
}

test "saving a view three times lists it once" {
  var rig = Rig.new()
  expect rig.notice_after("b") == "Bookmarked ×1 in dive-bookmarks.json"
  for _ in 0..2 {
    expect rig.notice_after("b") == "Bookmarked ×1 again in dive-bookmarks.json"
  }

  expect rig.listing() == ["{today()} ×1 -0.7500 +0.0000i"] and bookmarks.load(file).size == 1
}

test "a view that's saved again goes to the top, and the others keep their order" {
  var rig = Rig.new()
  for keys in ["b", "+b", "lb", "0b"] {
    expect rig.notice_after(keys).contains("again") == (keys == "0b")
  }

  expect rig.listing() == [
    "{today()} ×1 -0.7500 +0.0000i",
    "{today()} ×2 -0.5795 +0.0000i",
    "{today()} ×2 -0.7500 +0.0000i",
  ]
}

test "an old file's doubles stay until that view is saved again" {
  at_i = place_near("0.0", "1.0", 10)
  save_old_file([(1, Place.home()), (2, at_i), (3, Place.home()), (4, at_i)])
  before = io.read_text(file)
  var rig = Rig.new()
  expect rig.listing().size == 4 and io.read_text(file) == before

  _ = rig.press("b")
  expect rig.listing() == [
    "{today()} ×1 -0.7500 +0.0000i",
    "2027-01-04 ×1,024 +0.0000000 +1.0000000i",
    "2027-01-02 ×1,024 +0.0000000 +1.0000000i",
  ]
}

test "how I got back to a view makes no difference" {
  var rig = Rig.new()
  down_and_up = "+".repeat(45) + "-".repeat(45)
  (before, between) = each(("", down_and_up), (down_and_up, "0"), ("", "lkhj"), ("l", "0+ll-"))
  _ = rig.press("{before}b{between}")
  expect rig.notice_after("b").contains("again") and rig.listing().size == 1
}

test "saving a copy again keeps its period" {
  var rig = Rig.new()
  _ = rig.press("m")
  _ = rig.wait_for("sharp  ×32  period 3  ", gap: 1s)
  _ = rig.press("b+-")
  expect not rig.status_line().contains("period")
  expect rig.notice_after("b") == "Bookmarked ×32 again in dive-bookmarks.json"
  expect rig.listing() is [only] and only.contains("period 3")

  _ = rig.press("o\r")
  expect rig.status_line().contains("period 3")
}

test "a deep bookmark that's saved again still opens at exactly that place" {
  deep = place_near("0.0", "1.0", 1202)
  save_old_file([(1, deep)])
  var rig = Rig.new()
  _ = rig.press("o\rb0")
  expect rig.listing() is [only] and only.starts_with("{today()} ×6.8e361 ")

  _ = rig.press("o\r")
  expect rig.app.place == deep
}

test "two runs on one file replace each other's bookmarks" {
  var first = Rig.new(), second = Rig.new()
  _ = first.press("b")
  expect second.notice_after("+b-b").contains("again")

  lines: List<Text> = ["{today()} ×1 -0.7500 +0.0000i", "{today()} ×2 -0.7500 +0.0000i"]
  expect first.listing() == lines and second.listing() == lines
}

test "places that only look the same in the list are both kept" {
  // The second is a step to the side 60 levels down, seen from there or from the top.
  var rig = Rig.new()
  (down, up) = ("+".repeat(60), "-".repeat(60))
  (before, between) = each((down, "h"), ("", "{down}h{up}"))
  _ = rig.press("{before}b")
  first = rig.app.place
  expect not rig.notice_after("{between}b").contains("again")
  second = rig.app.place
  expect rig.listing() is [upper, lower] and upper == lower

  _ = rig.press("0o\r")
  expect rig.app.place == second
  _ = rig.press("o\x1b[B\r")
  expect rig.app.place == first
}

test "trouble with the file is shown, and the dive goes on" {
  var rig = Rig.new()
  Fs.free_bytes = 0
  expect rig.press("b").contains("Not saved")
  _ = rig.wait(1)
  Fs.files["dive-bookmarks.json"] = copy "shopping list".bytes
  expect rig.press("o").contains("Can't read") and rig.press("+").contains("×2 ")
}

test "a file with only a newline is left alone" {
  var rig = Rig.new()
  io.save(file, "\n")
  expect rig.notice_after("b").starts_with("Not saved") and io.read_text(file) == "\n"
}

test "80 columns show the whole reason why a file isn't bookmarks" {
  var rig = Rig.new()
  io.save(file, "shopping list")
  expect rig.notice_after(each("b", "o")).contains("syntax error at byte 0")
  expect io.read_text(file) == "shopping list"
}

test "80 columns show that the file is a pipe, and 200 name it just once" {
  file_details.make_pipe(file, 0x180)
  var narrow = Rig.new(), wide = Rig.new((200, 24))
  key = each("b", "o")
  expect narrow.notice_after(key).contains("it's a pipe")
  expect wide.notice_after(key).count("dive-bookmarks.json") == 1
}

table Trouble | reason: Str {
  pipe        | "it's a pipe, a socket or a device that can't be used here"
  folder      | "it's a folder"
  denied      | "access is denied"
  full_disk   | "the disk is full"
  not_json    | "must be JSON, but has a syntax error at byte 0"
  cut_short   | "must be JSON, but ends too soon"
  other_json  | "must be an object"
  no_place    | `"bookmarks[0].place": is needed`
}

fn Trouble.cause(self) {
  match self {
    :pipe => file_details.make_pipe(file, 0x180)
    :folder => io.make_folders(file)
    :denied => Fs.denied = [file.display()]
    :full_disk => Fs.free_bytes = 0
    :not_json => io.save(file, "shopping list")
    :cut_short => io.save(file, `{"bookmarks":[`)
    :other_json => io.save(file, "[]")
    :no_place => io.save(file, `{"bookmarks":[{"saved":"2027-01-01T00:00:00Z"}]}`)
  }
}

test "any trouble with the file gives its whole reason, and then the name just once" {
  (trouble, key) = (each(Trouble.all), each("b", "o"))
  if trouble is :full_disk and key == "o" { return }  // A full disk can still be read.

  trouble.cause()
  var narrow = Rig.new((80, 3)), wide = Rig.new((200, 3))
  expect narrow.notice_after(key).contains(trouble.reason)

  notice = wide.notice_after(key)
  expect notice.starts_with("Not saved") == (key == "b")
  expect notice.count(file.display()) == 1
  expect notice.cut_text(file.display()).0.contains(trouble.reason)
}
