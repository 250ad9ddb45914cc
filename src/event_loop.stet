// term_ui's event loop, set up for a terminal that may be large or slow.
import screen_io { ScreenIo }
import extra/term_ui as ui
import ./backlog
import ./escape
import ./pacing

// Runs this view until it ends.
pub fn run(view: fn(edit ui.ViewProvider)) -> ui.Ending {
  with ScreenIo = backlog.KeyCounter {}, ScreenIo = pacing.FrameWatcher {} {
    // `ui.run` would copy the whole drawing for each event.
    ui.run_without_undo(escape.options_without_alt(), view)
  }
}
