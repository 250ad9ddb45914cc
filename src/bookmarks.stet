// The file of bookmarks. It holds every word of each coordinate, so nothing is rounded.
import file_details
import io
import json { Json }
import ./place { Place }
import ./small_copy { Period }

// It has a period if its view was ever saved where a flight ended.
pub data Bookmark { saved: Moment, place: Place, period: Period? = none }

// The oldest comes first.
pub data Shelf { bookmarks: List<Bookmark> }
pub Shelf is Json { is_saved = true }

// The keys aren't read while a save waits for another copy of the program to finish its own.
const longest_wait = 500ms

// `contents` is none if there's no file yet.
fn parse(contents: [u8]?) -> List<Bookmark> {
  // Whatever was written reads back exactly.
  claim every shelf: Shelf {
    if contents is some(text) and json.spells(text, shelf) {
      succeeds and result == shelf.bookmarks
    }
  }

  // Nothing else is taken for bookmarks, apart from a file of no bytes, which has none.
  claim if contents is some(text) and text.is_empty() { succeeds and result.is_empty() }
  claim if contents is some(text) and not text.is_empty() and succeeds {
    json.means_as_saved(json.unmarked(text), Shelf { bookmarks: result })
  }

  text = contents else return []

  // What was written means something, so it's never empty.
  prove every shelf: Shelf {
    if json.spells(text, shelf) { json.means_as_saved(text, shelf) }
  }

  if text.is_empty() { return [] }
  json.decode_saved<Shelf>(text).bookmarks
}

// The new bookmark takes the place of all those of its view. That goes by the exact coordinates,
// since the list cuts them short, and shows the same line for quite different places.
fn after_saving(take held: List<Bookmark>, new: Bookmark) -> List<Bookmark> {
  // The other views' bookmarks stay as they were, and this one comes after them.
  claim result.last() is some(last) and last.place == new.place and last.saved == new.saved
  claim result[..result.size - 1]
    == (old held).filter(other => not other.place.is_same_view(new.place))

  // The view is there just once.
  claim result.count(kept => kept.place.is_same_view(new.place)) == 1

  // It has its own period, or else that of the newest one that it replaces that has one.
  claim result.last()?.period == (new.period else newest_period(old held, new.place))

  // Every view that had a bookmark still has one, with a period if it had one.
  claim every earlier in old held {
    any kept in result {
      kept.place.is_same_view(earlier.place) and (earlier.period is none or kept.period is not none)
    }
  }

  donor: read Bookmark? =
    held.last_where(other => other.place.is_same_view(new.place) and other.period is not none)
  period = new.period else donor?.period
  held.retain(other => not other.place.is_same_view(new.place))
  held + [Bookmark { ..new, period }]
}

spec fn newest_period(held: [Bookmark], view: Place) -> Period? {
  last = held.last() else return none
  if last.place.is_same_view(view) and last.period is not none { return last.period }
  newest_period(held[..held.size - 1], view)
}

// Returns the new contents, and whether the view was there already. Fails if the old contents can't
// be read, since replacing them might destroy bookmarks.
fn with_added(contents: [u8]?, bookmark: Bookmark) -> (List<u8>, Bool) {
  // What's written is exactly what saving this bookmark makes of all that the file held before.
  claim if contents is none {
    succeeds and json.spells(result.0, Shelf { bookmarks: [bookmark] }) and not result.1
  }

  claim if parse(contents) returns held {
    succeeds
      and json.spells(result.0, Shelf { bookmarks: after_saving(held, bookmark) })
      and result.1 == held.any(other => other.place.is_same_view(bookmark.place))
  }

  // Nothing at all is written for contents that can't be read.
  claim if succeeds { parse(contents) returns _ }

  held = parse(contents)
  is_again = held.any(other => other.place.is_same_view(bookmark.place))
  (json.encode(Shelf { bookmarks: after_saving(held, bookmark) }).into_bytes(), is_again)
}

pub fn load(file: Path) -> List<Bookmark> {
  claim never uses files except [files.read]

  // A pipe or a terminal could keep a read waiting for ever, and the keys with it.
  opened = file_details.open_regular_file(file) catch io.Error { reason: :missing, .. } {
    return []
  }

  parse(opened.read_all())
}

// Returns whether it replaced any bookmarks of the same view.
pub fn add(file: Path, bookmark: Bookmark) -> Bool {
  // The file is only changed by an update, which takes turns and replaces it all at once.
  claim never uses files except [io.update]
  claim if succeeds { io.update returned _ }
  claim before with_added(_, added) { added == bookmark }

  var is_again = false
  io.update(file, wait: longest_wait, contents => {
    (text, has_replaced) = with_added(contents, bookmark)
    is_again = has_replaced
    text
  })

  is_again
}
