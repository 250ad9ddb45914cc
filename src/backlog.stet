// Keeps track of the input that the view has yet to see, and of whether the terminal has yet to
// take a frame.
//
// term_ui runs the view several times for each event in a read, and shows only the very last pass,
// without saying which that is. On a large terminal, painting them all takes longer than a held key
// takes to repeat. The input itself is passed on untouched, so a miscount can't lose a press.
import screen_io { ScreenIo }
import extra/term_ui as ui
import extra/tui { Event, InputParser }

// A longer paste is parsed in pieces, which makes no difference, since pastes aren't counted.
const longest_sequence = 4096

// A count may go below 0, since an Esc is only seen to be a key some time after it's read.
type Tally {
  keys: Int = 0,
  mouse_events: Int = 0,
  parser: InputParser = InputParser.new(longest_sequence),
  last_read: MonotonicTime? = none,
  is_sending: Bool = false,
}

shared port Backlog = Tally {
  add,
  remove,
  clear,
  has_keys,
  has_mouse_events,
  set_sending,
  has_output,
}

default Backlog = Tally {}

fn Tally.add(edit self, input: [u8], now: MonotonicTime) {
  // After such a pause, term_ui has already dealt with the bytes that were waiting.
  if @last_read is some(then) and @parser.next_timeout() is some(pause) and now - then >= pause {
    @parser.flush()
    while @parser.next_without_alt() is not none {}
  }

  @last_read = now
  @parser.push(input)
  while @parser.next_without_alt() is some(event) { @count(event, 1) }
}

fn Tally.remove(edit self, event: Event) { @count(event, -1) }

fn Tally.count(edit self, event: Event, change: Int) {
  if event is :key(_, _) { @keys += change }
  if event is :mouse(_) { @mouse_events += change }
}

fn Tally.clear(edit self) { (@keys, @mouse_events) = (0, 0) }
fn Tally.has_keys(self) -> Bool { @keys > 0 }
fn Tally.has_mouse_events(self) -> Bool { @mouse_events > 0 }
fn Tally.set_sending(edit self, is_sending: Bool) { @is_sending = is_sending }
fn Tally.has_output(self) -> Bool { @is_sending }

// Goes between term_ui and the terminal, and tells the backlog what passes.
pub data Watcher {}

pub Watcher is ScreenIo {
  forward size, palette, is_full_screen, hold, release, write, wait_for_resize, suspend

  fn read(self, max_bytes: Size) -> ScreenIo.read {
    // term_ui is done with one read before it asks for the next, so what's left was miscounted.
    Backlog.clear()
    answer = ScreenIo.read(max_bytes)
    if answer is :bytes(input) { Backlog.add(input, Clock.monotonic()) }
    answer
  }

  fn draw(self, text: Str) -> ScreenIo.draw {
    Backlog.set_sending(true)
    answer = ScreenIo.draw(text)
    Backlog.set_sending(false)
    answer
  }
}

pub fn is_terminal_behind() -> Bool { Backlog.has_output() }

// Returns whether this pass of the view is the one that will be shown. It takes each event off the
// backlog, so call it before any handler. A dialog keeps the mouse to itself, so while one is open,
// only keys can be counted off.
pub fn is_last_pass(has_dialog: Bool) -> Bool {
  var has_event = false
  ui.intercept_keys(event => {
    Backlog.remove(event)
    has_event = true
    false
  })

  ui.on_event(event => {
    if event is :mouse(_) { Backlog.remove(event) }
    has_event = true
    false
  })

  if not (has_event or Backlog.has_keys() or (not has_dialog and Backlog.has_mouse_events())) {
    return true
  }

  // If it's shown after all, another follows at once.
  _ = ui.every("after a miscount", 1ms)
  false
}
