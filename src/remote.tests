// A terminal at the far end of a link, where someone types at set times and watches the screen.
import colors
import screen_io { ScreenIo }
import sim
import tasks
import extra/tui
import ./app { App }
import ./bookmarks
import ./place { Place }
import ./view

// Times are from the start. Keys wait for as long as the program doesn't read them, and then
// arrive together. A frame takes `time_per_frame`, on top of the time for its bytes.
pub data Remote {
  typed: List<(Duration, Text)> = [],
  size: (Int, Int) = (80, 24),
  bytes_per_second: Int = 1_000_000_000,
  time_per_frame: Duration = 0s,
  support: colors.ColorSupport = :true_color,
}

// Each frame comes with the time that the last of it arrived.
pub type Session {
  remote: Remote,
  screen: tui.Pane,
  start: MonotonicTime,
  unread: List<u8> = [],
  frames: List<(Duration, tui.Frame)> = [],
}

pub shared port FarEnd = Session {
  size,
  support,
  time_to_send,
  show,
  time_to_input,
  take_input,
  frames,
}

// It types Ctrl-C at `end`. The rest of the test runs without faults.
pub fn Remote.connect(self, end: Duration) -> Session {
  run_as_written()

  // A real read of keys that are waiting takes no time.
  if not @typed.is_empty() { sim.set_max_delay(0ms) }

  remote = Remote { ..self, typed: @typed + [(end, "\x03")] }
  Session { remote, screen: tui.Pane.new(@size.0, @size.1, 0), start: Clock.monotonic() }
}

fn Session.size(self) -> (Int, Int) { @remote.size }
fn Session.support(self) -> colors.ColorSupport { @remote.support }
fn Session.frames(self) -> List<(Duration, tui.Frame)> { @frames }

fn Session.time_to_send(self, size: Size) -> Duration {
  @remote.time_per_frame + 1s * size / @remote.bytes_per_second
}

fn Session.show(edit self, text: Str, now: MonotonicTime) {
  _ = @screen.push(text)
  @frames.push((now - @start, @screen.frame(0)))
}

fn Session.time_to_input(self, now: MonotonicTime) -> Duration {
  if @unread.is_empty() { @start + @remote.typed[0].0 - now } else { 0s }
}

fn Session.take_input(edit self, max_bytes: Size, now: MonotonicTime) -> List<u8> {
  while @remote.typed.first() is some((time, _)) and @start + time <= now {
    @unread.extend(@remote.typed.remove(0).1)
  }

  rest = @unread.split_off(min(max_bytes, @unread.size))
  replace(edit @unread, rest)
}

pub data Link {}

pub Link is ScreenIo {
  fn size(self) -> (Int, Int) { FarEnd.size() }
  fn palette(self) -> colors.ColorSupport { FarEnd.support() }
  fn is_full_screen(self) -> Bool { true }
  fn hold(self) {}
  fn release(self) {}
  fn write(self, _text: Str) {}
  fn suspend(self) -> ScreenIo.suspend { :unavailable }

  fn draw(self, text: Str) -> ScreenIo.draw {
    if tasks.sleep(FarEnd.time_to_send(text.size)) is not :woke { return :canceled }
    FarEnd.show(text, Clock.monotonic())
    :done
  }

  fn read(self, max_bytes: Size) -> ScreenIo.read {
    wait = FarEnd.time_to_input(Clock.monotonic())
    if wait > 0s and tasks.sleep(wait) is not :woke { return :canceled }
    :bytes(FarEnd.take_input(max_bytes, Clock.monotonic()))
  }

  fn wait_for_resize(self) -> ScreenIo.wait_for_resize {
    _ = tasks.sleep(1h)
    :canceled
  }
}

// The autopilot goes the same way each time.
data SameLot {}

SameLot is Random {
  forward bytes

  fn below(self, _n: Int) -> Int { 0 }
}

pub data Visit { app: App, has_quit: Bool, frames: List<(Duration, tui.Frame)> }

// Runs the program on that terminal, and stops it with Ctrl-C at `end` if it hasn't quit.
pub fn visit(far: Remote, end: Duration, file: Path = "dive-bookmarks.json") -> Visit {
  var app = App.new()
  with FarEnd = far.connect(end), ScreenIo = Link {}, Random = SameLot {} {
    has_quit = view.explore(edit app, file) is :quit
    Visit { app, has_quit, frames: FarEnd.frames() }
  }
}

pub fn Visit.screen_at(self, time: Duration) -> tui.Frame {
  (_, frame) = @frames.last_where(((shown, _)) => shown <= time) else panic("nothing was drawn")
  frame
}

pub fn saved_places() -> List<Place> {
  bookmarks.load("dive-bookmarks.json").map(bookmark => bookmark.place)
}

// Things that a viewer may do, and what a terminal of 16 by 20 sends for each.
pub table Input | bytes: Str {
  zoom_in       | "+"
  zoom_out      | "-"
  right         | "l"
  up            | "\x1b[A"
  home          | "0"
  colors        | "p"
  save          | "b"
  open          | "o"
  enter         | "\r"
  escape        | "\x1b"
  help          | "?"
  unbound       | "é"
  redraw        | "\x0c"
  paste         | "\x1b[200~++\x1b[201~"
  wheel         | "\x1b[<64;4;5M"
  click         | "\x1b[<0;9;8M\x1b[<0;9;8m"
  off_picture   | "\x1b[<0;9;20M\x1b[<0;9;20m"
}
