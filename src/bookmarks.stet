// The file of bookmarks. It holds every word of each coordinate, so nothing is rounded.
import file_details
import io
import json { Json }
import ./place { Place }
import ./small_copy { Period }

// It has a period if it was saved where a flight ended.
pub data Bookmark { saved: Moment, place: Place, period: Period? = none }

// The oldest comes first.
pub data Shelf { bookmarks: List<Bookmark> }
pub Shelf is Json { is_saved = true }

// The keys aren't read while a save waits for another copy of the program to finish its own.
const longest_wait = 500ms

// `contents` is none if there's no file yet.
fn parse(contents: [u8]?) -> List<Bookmark> {
  // Whatever was written reads back exactly.
  claim every shelf: Shelf {
    if contents is some(text) and json.spells(text, shelf) {
      succeeds and result == shelf.bookmarks
    }
  }

  // Nothing else is taken for bookmarks, apart from a file of no bytes, which has none.
  claim if contents is some(text) and text.is_empty() { succeeds and result.is_empty() }
  claim if contents is some(text) and not text.is_empty() and succeeds {
    json.means_as_saved(json.unmarked(text), Shelf { bookmarks: result })
  }

  text = contents else return []

  // What was written means something, so it's never empty.
  prove every shelf: Shelf {
    if json.spells(text, shelf) { json.means_as_saved(text, shelf) }
  }

  if text.is_empty() { return [] }
  json.decode_saved<Shelf>(text).bookmarks
}

// Fails if the old contents can't be read, since replacing them might destroy bookmarks.
fn with_added(contents: [u8]?, bookmark: Bookmark) -> List<u8> {
  // What's written is all that the file held before, and then exactly this bookmark.
  claim if contents is none {
    succeeds and json.spells(result, Shelf { bookmarks: [bookmark] })
  }

  claim if parse(contents) returns held {
    succeeds and json.spells(result, Shelf { bookmarks: held + [bookmark] })
  }

  // Nothing at all is written for contents that can't be read.
  claim if succeeds { parse(contents) returns _ }

  json.encode(Shelf { bookmarks: parse(contents) + [bookmark] }).into_bytes()
}

pub fn load(file: Path) -> List<Bookmark> {
  claim never uses files except [files.read]

  // A pipe or a terminal could keep a read waiting for ever, and the keys with it.
  opened = file_details.open_regular_file(file) catch io.Error { reason: :missing, .. } {
    return []
  }

  parse(opened.read_all())
}

pub fn add(file: Path, bookmark: Bookmark) {
  // The file is only changed by an update, which takes turns and replaces it all at once.
  claim never uses files except [io.update]
  claim if succeeds { io.update returned _ }
  claim before with_added(_, added) { added == bookmark }

  io.update(file, wait: longest_wait, contents => with_added(contents, bookmark))
}
