// Keeps the work and the notices' clock in step with the terminal, which may take seconds over a
// frame.
import screen_io { ScreenIo }
import extra/term_ui as ui
import ./app { App }

// Each check on a slow terminal paints the picture again, so they mustn't come often.
const terminal_check_gap = 500ms

type Sender { is_sending: Bool = false }

shared port Output = Sender { set_sending, is_behind }

default Output = Sender {}

fn Sender.set_sending(edit self, is_sending: Bool) { @is_sending = is_sending }
fn Sender.is_behind(self) -> Bool { @is_sending }

// Goes between term_ui and the terminal, and notes when a frame is on its way.
pub data FrameWatcher {}

pub FrameWatcher is ScreenIo {
  forward size, palette, is_full_screen, hold, release, read, write, wait_for_resize, suspend

  fn draw(self, text: Str) -> ScreenIo.draw {
    Output.set_sending(true)
    answer = ScreenIo.draw(text)
    Output.set_sending(false)
    answer
  }
}

// Call this in the pass that will be shown, before its notice is laid out.
pub fn time_notices(edit app: App) {
  if not Output.is_behind() { app.notices.keep_time(ui.elapsed()) }
}

// Does a slice of work if one is due, and has the view run again for the next slice or notice.
pub fn run_timers(edit app: App) {
  // No key is read until the terminal has taken the last frame, and work would hold up sending it.
  if Output.is_behind() {
    if app.next_work() is not none { _ = ui.every("held work", terminal_check_gap) }
    if app.notices.showing is not none { _ = ui.every("held notice", terminal_check_gap) }
    return
  }

  if app.next_work() is some(gap) and ui.every("work", gap) { app.work(ui.elapsed()) }
  if app.notices.next_change(ui.elapsed()) is some(gap) {
    // A timer only goes off once under each name.
    _ = ui.after("notice {ui.elapsed().micros()}", gap)
  }
}
