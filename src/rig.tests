// Runs the view with no terminal, a key or a slice at a time. For tests in which the terminal's
// speed or its reads matter, see remote.tests.
import extra/term_ui as ui
import extra/tui { Frame }
import ./app { App, slice_gap }
import ./glide { frame_time }
import ./panels { Panel }
import ./place { Place }
import ./view

pub const file: Path = "dive-bookmarks.json"

pub data Rig { app: App, panel: Panel = :closed, session: ui.Session }

pub fn Rig.new(size: (Int, Int) = (80, 24)) -> Rig {
  var rig = Rig { app: App.new(), session: ui.Session.new(size) }
  _ = rig.frame()
  rig
}

pub fn Rig.at(place: Place, size: (Int, Int) = (80, 24)) -> Rig {
  var rig = Rig.new(size)
  rig.app.jump_to(place)
  rig
}

// At the first view, once it's drawn.
pub fn Rig.sharp() -> Rig {
  var rig = Rig.new()
  _ = rig.wait_for("sharp")
  rig
}

pub fn Rig.frame(edit self) -> Frame {
  @session.render((edit provider) => with ui.View = edit provider {
    view.show(edit @app, edit @panel, file, :true_color)
  })
}

pub fn Rig.status_line(edit self) -> Text {
  lines = @frame().text().lines().map(line => "{line}")
  lines[lines.size - 2]
}

// Returns the text on the screen afterward.
pub fn Rig.press(edit self, keys: Str) -> Text {
  @session.send_keys(keys, uses_alt: false)
  @frame().text()
}

// Returns the screen's last line afterward, which is where a notice goes.
pub fn Rig.notice_after(edit self, keys: Str) -> Text {
  @press(keys).lines().last() else panic("the screen has no rows")
}

pub fn Rig.wait(edit self, slices: Size, gap: Duration = slice_gap) -> Frame {
  for _ in 0..slices {
    @session.advance(gap)
    _ = @frame()
  }

  @frame()
}

// Lets time pass until the status line begins with this, and returns how long that took.
pub fn Rig.wait_for(edit self, start: Str, gap: Duration = frame_time) -> Duration {
  var time = 0s
  while not @status_line().starts_with(start) {
    if time > 2m { panic("it still says {@status_line()}") }
    @session.advance(gap)
    time += gap
  }

  time
}

pub fn Rig.skip_to_copy(edit self) {
  _ = @press("m")
  _ = @wait_for("flight", gap: slice_gap)
  _ = @press("m")
}

// Opens the list and closes it again. Returns its lines from the top, with single spaces.
pub fn Rig.listing(edit self) -> List<Text> {
  screen = @press("o")
  _ = @press("q")
  screen.lines().filter_map(line => {
    inside = try line.split_text("│").get(1)
    if inside.contains("×") { inside.words().list().join(" ") } else { none }
  })
}
