// What b and o do with the file of bookmarks, and what they tell the viewer.
import io
import json
import ./app { App }
import ./bookmarks { Bookmark }
import ./panels { Panel }
import ./status

pub fn save_bookmark(edit app: App, file: Path) {
  claim bookmarks.add called
  claim before bookmarks.add(_, bookmark) {
    bookmark.place == old app.place and bookmark.period == old app.period
  }

  // Unless it's saved, the viewer is warned.
  claim bookmarks.add returned _ or app.notices.has_warning()

  here = Bookmark { saved: Clock.now(), place: app.place, period: app.period }
  is_again = bookmarks.add(file, here) catch e {
    app.notices.post(:warning, "Not saved: {explain(file, () => fail e)}")
    return
  }

  again = if is_again { " again" } else { "" }
  app.notices.post(
    :answer,
    "Bookmarked {status.magnification(app.place)}{again} in {file.display()}",
  )
}

// The file is read each time, since another copy of the program may have added to it.
pub fn open_bookmarks(edit app: App, file: Path) -> Panel {
  saved = bookmarks.load(file) catch e {
    app.notices.post(:answer, "Can't read: {explain(file, () => fail e)}")
    return :closed
  }

  if saved.is_empty() {
    app.notices.post(:answer, "There are no bookmarks yet. Press b to save this view.")
    return :closed
  }

  :bookmarks(saved.reversed(), 0)
}

// The name comes last, since a narrow terminal cuts off the end. `raise` fails with the trouble,
// which is how a failure of either type can be passed.
fn explain(file: Path, raise: fn() -> Text fails io.Error | json.Error) -> Text {
  reason = raise() catch e {
    match e {
      io.Error(trouble) => "{trouble.reason}"  // Its full text has the name too.
      json.Error(trouble) => "{trouble}"
    }
  }

  "{reason} ({file.display()})"
}
