import sim
import system { FakeDisk }
import tasks
import ./helpers { deeper_copy }
import ./place { Offset }

with Fs, Disk, FileInfo, FileControl = FakeDisk.new()

const file: Path = "marks.json"

fn at(place: Place) -> Bookmark { Bookmark { saved: Moment.epoch(), place } }

test "there are none before the first is saved" { expect load(file) == [] }

test "a file of no bytes has none, and stays empty until one is saved" {
  io.save(file, "")
  expect load(file) == [] and io.read_text(file) == ""
  _ = add(file, at(Place.home()))
  expect load(file) == [at(Place.home())]
}

test "a device isn't taken for an empty file" {
  expect load("/dev/null") fails io.Error { .. }
  expect add("/dev/null", at(Place.home())) fails io.Error { .. }
}

test "bookmarks come back exactly, in order, at any depth" {
  places: List<Place> = [deeper_copy(1123), Place.home(), deeper_copy(1123).at_depth(100_000)]
  for place in places { _ = add(file, at(place)) }
  expect load(file).map(bookmark => bookmark.place) == places
}

const first_version = `{"bookmarks":[{"saved":"1970-01-01T00:00:00.000Z","place":`
  + `{"re":{"whole":-1,"fraction":[1125899906842624,0]},"im":{"whole":0,"fraction":[0,0]},`
  + `"depth":0}}]}`

test "the file's format doesn't change" {
  _ = add(file, at(Place.home()))
  expect io.read_text(file) == first_version
}

test "a period is kept beside a bookmark from before there were any" {
  io.save(file, first_version)
  with_period = Bookmark { ..at(deeper_copy(1123)), period: 451 }
  _ = add(file, with_period)
  expect load(file) == [at(Place.home()), with_period]
}

test "a save keeps its own period, or else the last one in the file for its view" {
  (own, expected): (Period?, Period) = each((none, 5), (9, 9))
  here = at(Place.home())
  elsewhere = Bookmark { ..at(deeper_copy(1123)), period: 451 }
  held = [Bookmark { ..here, period: 7 }, Bookmark { ..here, period: 5 }, here, elsewhere]
  io.save(file, json.encode(Shelf { bookmarks: held }))
  expect add(file, Bookmark { ..here, period: own })
  expect load(file) == [elsewhere, Bookmark { ..here, period: expected }]
}

// With so few views, saves often meet. The last two are a hair from the first.
type View = home | zoomed | right | above

fn View.place(self) -> Place {
  (re, im) = match self {
    :home => return Place.home()
    :zoomed => return Place.home().at_depth(1)
    :right => (1, 0)
    :above => (0, 1)
  }

  Place.home().at_depth(100).moved(Offset { re, im })?.at_depth(0) else panic("it's in reach")
}

// `detour` is how far down the viewer has been, which leaves spare words. Days come in any order.
type Save { view: View, detour: u8, period: Period?, day: u8 }

fn Save.bookmark(self) -> Bookmark {
  place = @view.place().at_depth(@detour).at_depth(@view.place().depth)
  Bookmark { saved: Moment.epoch() + 24h * Int(@day), place, period: @period }
}

type Saves = List<Save> where it.size <= 10

test "saves into any old file agree with a plain list" (old_file: Saves, saves: Saves) {
  io.save(file, json.encode(Shelf { bookmarks: old_file.map(save => save.bookmark()) }))
  var model: List<Save> = copy old_file
  for save in saves {
    var next = List<Save>(), period: Period? = none, is_again = false
    for earlier in model {
      if earlier.view == save.view {
        is_again = true
        if earlier.period is not none { period = earlier.period }
      } else {
        next.push(earlier)
      }
    }

    model = next + [Save { ..save, period: save.period else period }]
    expect add(file, save.bookmark()) == is_again
    expect load(file) == model.map(kept => kept.bookmark())
  }
}

test "a file that can't be read as bookmarks is reported and left alone" {
  damaged: Text = each(
    "shopping list",
    "\n",
    " ",
    "\x00",
    "\u{feff}",
    "\{}",
    first_version.first_bytes(90),
    first_version.replace(`"depth":0`, `"depth":41`),
    first_version.replace(`"depth":0`, `"depth":-1`),
    first_version.replace(`"whole":-1`, `"whole":9223372036854775807`),
    first_version.replace("[0,0]", "[0,0,0]"),
    first_version.replace("[0,0]", "[0,4503599627370496]"),
    first_version.replace(`"place"`, `"period":0,"place"`),
    first_version.replace(`"place"`, `"period":100001,"place"`),
    first_version.replace(`"depth"`, `"name":"from a later version","depth"`),
  )
  io.save(file, damaged)
  expect load(file) fails json.Error { .. }
  expect add(file, at(Place.home())) fails json.Error { .. }
  expect io.read_text(file) == damaged
}

test "several savers at once all keep their bookmarks" {
  if each(false, true) { io.save(file, "") }
  _ = tasks.map([1, 2, 3], depth => add(file, at(Place.home().at_depth(depth))))
  expect load(file).map(bookmark => bookmark.place.depth).sorted() == [1, 2, 3]
}

test "several savers of one view at once leave it there once, and only one is the first" {
  periods: List<Period?> = [none, 3, none]
  agains = tasks.map(periods, period => add(file, Bookmark { ..at(Place.home()), period }))
  expect agains.count(is_again => not is_again) == 1
  expect load(file) == [Bookmark { ..at(Place.home()), period: 3 }]
}

test "a crash or a failing disk while saving again leaves the old bookmark or the new one" {
  (first, other) = (Bookmark { ..at(Place.home()), period: 3 }, at(deeper_copy(1123)))
  for bookmark in [first, other] { _ = add(file, bookmark) }

  latest = Bookmark { saved: Moment.epoch() + 24h, place: Place.home() }
  is_saved = simulate(() => sim.with_crashes(() => {
    _ = add(file, latest) catch _ { return false }
    true
  }))

  Disk.restart(Sim.below(9))
  kept = load(file)
  expect kept == [other, Bookmark { ..latest, period: 3 }]
    or (not is_saved and kept == [first, other])
}

test "a crash or a failing disk during a save loses nothing that was saved" {
  earlier = [at(deeper_copy(1123)), at(Place.home())]
  for bookmark in earlier { _ = add(file, bookmark) }

  latest = at(Place.home().at_depth(7))
  is_saved = simulate(() => sim.with_crashes(() => {
    _ = add(file, latest) catch _ { return false }
    true
  }))

  Disk.restart(Sim.below(9))
  kept = load(file)
  expect kept.first_items(2) == earlier[..] and kept[2..].all(bookmark => bookmark == latest)
  if is_saved { expect kept.size > 2 }
}
