import sim
import system { FakeDisk }
import tasks
import ./helpers { deeper_copy }

with Fs, Disk, FileInfo, FileControl = FakeDisk.new()

const file: Path = "marks.json"

fn at(place: Place) -> Bookmark { Bookmark { saved: Moment.epoch(), place } }

test "there are none before the first is saved" { expect load(file) == [] }

test "a file of no bytes has none, and stays empty until one is saved" {
  io.save(file, "")
  expect load(file) == [] and io.read_text(file) == ""
  _ = add(file, at(Place.home()))
  expect load(file) == [at(Place.home())]
}

test "a device isn't taken for an empty file" {
  expect load("/dev/null") fails io.Error { .. }
  expect add("/dev/null", at(Place.home())) fails io.Error { .. }
}

test "bookmarks come back exactly, in order, at any depth" {
  places: List<Place> = [deeper_copy(1123), Place.home(), deeper_copy(1123).at_depth(100_000)]
  for place in places { _ = add(file, at(place)) }
  expect load(file).map(bookmark => bookmark.place) == places
}

const first_version = `{"bookmarks":[{"saved":"1970-01-01T00:00:00.000Z","place":`
  + `{"re":{"whole":-1,"fraction":[1125899906842624,0]},"im":{"whole":0,"fraction":[0,0]},`
  + `"depth":0}}]}`

test "the file's format doesn't change" {
  _ = add(file, at(Place.home()))
  expect io.read_text(file) == first_version
}

test "a period is kept beside a bookmark from before there were any" {
  io.save(file, first_version)
  with_period = Bookmark { ..at(deeper_copy(1123)), period: 451 }
  _ = add(file, with_period)
  expect load(file) == [at(Place.home()), with_period]
}

test "a file that can't be read as bookmarks is reported and left alone" {
  damaged: Text = each(
    "shopping list",
    "\n",
    " ",
    "\x00",
    "\u{feff}",
    "\{}",
    first_version.first_bytes(90),
    first_version.replace(`"depth":0`, `"depth":41`),
    first_version.replace(`"depth":0`, `"depth":-1`),
    first_version.replace(`"whole":-1`, `"whole":9223372036854775807`),
    first_version.replace("[0,0]", "[0,0,0]"),
    first_version.replace("[0,0]", "[0,4503599627370496]"),
    first_version.replace(`"place"`, `"period":0,"place"`),
    first_version.replace(`"place"`, `"period":100001,"place"`),
    first_version.replace(`"depth"`, `"name":"from a later version","depth"`),
  )
  io.save(file, damaged)
  expect load(file) fails json.Error { .. }
  expect add(file, at(Place.home())) fails json.Error { .. }
  expect io.read_text(file) == damaged
}

test "several savers at once all keep their bookmarks" {
  if each(false, true) { io.save(file, "") }
  _ = tasks.map([1, 2, 3], depth => add(file, at(Place.home().at_depth(depth))))
  expect load(file).map(bookmark => bookmark.place.depth).sorted() == [1, 2, 3]
}

test "a crash or a failing disk during a save loses nothing that was saved" {
  earlier = [at(deeper_copy(1123)), at(Place.home())]
  for bookmark in earlier { _ = add(file, bookmark) }

  latest = at(Place.home().at_depth(7))
  is_saved = simulate(() => sim.with_crashes(() => {
    _ = add(file, latest) catch _ { return false }
    true
  }))

  Disk.restart(Sim.below(9))
  kept = load(file)
  expect kept.first_items(2) == earlier[..] and kept[2..].all(bookmark => bookmark == latest)
  if is_saved { expect kept.size > 2 }
}
