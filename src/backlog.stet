// Keeps track of the keys that the view has yet to see.
//
// term_ui runs the view several times for each event in a read, and shows only the very last pass,
// without saying which that is. On a large terminal, painting them all takes longer than a held key
// takes to repeat. So the keys are counted as they're read, and counted off as the view gets them.
// Other events may never reach it, as the mouse doesn't in a dialog, so a key that does nothing is
// added after those. No input is taken away or held back, so a miscount can't lose a press.
import screen_io { ScreenIo }
import extra/term_ui as ui
import extra/tui { InputParser }

// A longer paste is parsed in pieces, which makes no difference, since pastes aren't counted.
const longest_sequence = 4096

// This is Ctrl-Space.
const idle_key: u8 = 0

// The count may go below 0, since an Esc is only seen to be a key some time after it's read.
type Tally {
  keys: Int = 0,
  parser: InputParser = InputParser.new(longest_sequence),
  last_read: MonotonicTime? = none,
}

shared port Backlog = Tally { add, remove_key, clear, has_keys }

default Backlog = Tally {}

// Counts the keys of one read, and returns it with a key as its last whole event.
fn Tally.add(edit self, take input: List<u8>, now: MonotonicTime) -> List<u8> {
  claim result == old input or any at in 0..=(old input).size {
    result == (old input)[..at] + [idle_key] + (old input)[at..]
  }

  // After such a pause, term_ui has already dealt with the bytes that were waiting.
  if @last_read is some(then) and @parser.next_timeout() is some(pause) and now - then >= pause {
    @parser.flush()
    while @parser.next_without_alt() is not none {}
  }

  @last_read = now
  var end_of_others: Size? = none
  for n, byte in input {
    @parser.push([byte])
    while @parser.next_without_alt() is some(event) {
      if event is :key(_, _) {
        @keys += 1
        end_of_others = none
      } else if @is_between_events() {
        end_of_others = n + 1
      }
    }
  }

  if end_of_others is some(at) {
    input.insert(at, idle_key)
    @keys += 1
  }

  input
}

// Anywhere else, an added key would break a sequence, or the end of a paste.
fn Tally.is_between_events(self) -> Bool {
  @parser.next_timeout() is none and @parser.bytes_to_end_paste() is none
}

fn Tally.remove_key(edit self) { @keys -= 1 }
fn Tally.clear(edit self) { @keys = 0 }
fn Tally.has_keys(self) -> Bool { @keys > 0 }

// Goes between term_ui and the terminal, and tells the backlog what's read.
pub data KeyCounter {}

pub KeyCounter is ScreenIo {
  forward size, palette, is_full_screen, hold, release, write, draw, wait_for_resize, suspend

  fn read(self, max_bytes: Size) -> ScreenIo.read {
    // term_ui is done with one read before it asks for the next, so what's left was miscounted.
    Backlog.clear()
    answer = ScreenIo.read(max_bytes - 1)  // This leaves room for the added key.
    if answer is :bytes(input) { :bytes(Backlog.add(input, Clock.monotonic())) } else { answer }
  }
}

// What will become of one pass of the view.
pub type Pass = shown | discarded

// Counts off this pass's key, if it has one, and so tells whether it's the last. Call it once in
// each pass, before any handler.
pub fn begin_pass() -> Pass {
  var has_event = false
  ui.intercept_keys(event => {
    if event is :key(_, _) { Backlog.remove_key() }
    has_event = true
    false
  })

  if not (has_event or Backlog.has_keys()) { return :shown }

  recover_if_miscounted()
  :discarded
}

// If a pass is shown after all, without its picture, another follows at once.
fn recover_if_miscounted() { _ = ui.every("after a miscount", 1ms) }
