// The dialogs that open over the picture.
import time
import extra/term_ui as ui
import extra/tui { Style }
import ./app { App }
import ./bookmarks { Bookmark }
import ./escape
import ./place { Place }
import ./status

pub type Panel =
  | closed
  | help
  | coordinates(title: Text, digits: Text)
  | bookmarks(List<Bookmark>, selected: Size)

// The digits are worked out just once, since there may be thousands, and so that they hold still
// while the autopilot dives on.
pub fn open_coordinates(place: Place) -> Panel {
  places = status.useful_places(place)
  digits = "{place.re.decimal(places)}\n{place.im.decimal(places)}i"
  :coordinates("Center at {status.magnification(place)}", digits)
}

// Each dialog's function returns whether it stays open.
pub fn show(edit panel: Panel, edit app: App) {
  stays_open = match edit panel {
    :closed => true
    :help => help()
    :coordinates(title, digits) => coordinates(title, digits)
    :bookmarks(saved, selected) => bookmark_list(saved, edit selected, edit app)
  }

  if not stays_open { panel = :closed }
}

fn is_dismissed() -> Bool { escape.is_pressed() | ui.is_pressed(:char('q')) }

const key_descriptions = [
  ("arrows, h j k l", "move"),
  ("+ and -", "zoom in and out"),
  ("click, wheel", "dive into a spot, zoom around it"),
  ("a, Space", "start or stop the autopilot"),
  ("m", "fly to a small copy of the set"),
  ("t", "start or stop a tour of copies"),
  ("b", "bookmark this view"),
  ("o", "open a bookmark"),
  ("c", "show the coordinates in full"),
  ("p", "change the colors"),
  ("0, Home", "go back to the whole set"),
  ("q", "quit"),
]

fn help() -> Bool {
  var stays_open = true
  ui.dialog("help", "Keys", width: :fixed(54), () => {
    for (keys, effect) in key_descriptions { ui.label("{keys.pad_end(17)}{effect}") }
    ui.label("Esc close", style: Style { dim: true })
    if is_dismissed() | ui.is_pressed(:char('?')) { stays_open = false }
  })

  stays_open
}

fn coordinates(title: Str, digits: Str) -> Bool {
  var stays_open = true
  ui.dialog("coordinates", title, width: :fixed(66), () => {
    ui.text(digits)
    ui.label("Esc close", style: Style { dim: true })
    if is_dismissed() | ui.is_pressed(:char('c')) { stays_open = false }
  })

  stays_open
}

fn bookmark_list(saved: [Bookmark], edit selected: Size, edit app: App) -> Bool {
  var stays_open = true

  // The list fills what's left by the border and the hint. So on a short terminal it shrinks with
  // the dialog, and can keep its selection in sight.
  rows: ui.Length = :fixed(min(saved.size, 12) + 3)
  ui.dialog("bookmarks", "Bookmarks", width: :fixed(70), height: rows, () => {
    selected = ui.list("saved", saved.size, selected, n => ui.label(describe(saved[n])))
    ui.label("Enter go there  Esc close", style: Style { dim: true })
    if ui.is_pressed(:enter) {
      app.jump_to(saved[selected].place, saved[selected].period)
      stays_open = false
    }

    if is_dismissed() { stays_open = false }
  })

  stays_open
}

fn describe(bookmark: Bookmark) -> Text {
  zoom = status.magnification(bookmark.place).pad_end(12)
  spot = match bookmark.period {
    some(period) => "period {period}  {status.coordinates(bookmark.place, 6)}"
    none => status.coordinates(bookmark.place, 14)
  }

  "{time.date(bookmark.saved)}  {zoom}  {spot}"
}
