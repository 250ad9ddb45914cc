// Lays out the screen: the picture, the two lines below it, and any dialog.
import colors { ColorSupport }
import extra/term_ui as ui
import extra/tui { Style }
import ./app { App }
import ./backlog
import ./controls
import ./drawing { Drawing }
import ./grid { Cells }
import ./painting { paint }
import ./panels { Panel }
import ./status

const notice_style = Style { color: :yellow, bold: true }

// Each check on a slow terminal paints the picture again, so they mustn't come often.
const terminal_check_gap = 500ms

const key_hints = "arrows move  +/- zoom  a pilot  m copy  t tour  b save  o open  ? help  q quit"

// This runs again after every key or timer, so the state changes only inside handlers, apart from
// `fit`, `catch_up` and `keep_time`, which are safe to repeat.
pub fn show(edit app: App, edit panel: Panel, bookmark_file: Path, support: ColorSupport) {
  // The keys get a turn after every slice.
  claim Drawing.advance.calls.size <= 1

  is_shown = backlog.is_last_pass()
  controls.handle_keys(edit app, edit panel, bookmark_file)

  ui.with_size((columns, rows) => {
    if Cells.of(columns) is some(across) and Cells.of(rows) is some(down) {
      app.fit(across, down)
      controls.handle_mouse(edit app)
      if is_shown {
        app.catch_up()
        ui.canvas((edit frame) => paint(edit frame, app.shown(), support))
      }
    }
  })

  if is_shown and not backlog.is_terminal_behind() { app.notices.keep_time(ui.elapsed()) }
  status_lines(app)
  panels.show(edit panel, edit app)

  // On a short terminal, a dialog covers the last line.
  if panel is not :closed and app.notices.has_warning() {
    ui.overlay(:bottom_left, () => last_line(app))
  }

  work_when_due(edit app)
  wake_for_notice(app)
}

// No key is read until the terminal has taken the last frame, and work would hold up sending it.
fn work_when_due(edit app: App) {
  gap = app.next_work() else return
  if backlog.is_terminal_behind() {
    _ = ui.every("terminal", terminal_check_gap)
  } else if ui.every("work", gap) {
    app.work(ui.elapsed())
  }
}

fn wake_for_notice(app: App) {
  gap = app.notices.next_change(ui.elapsed()) else return
  if backlog.is_terminal_behind() {
    _ = ui.every("notice", terminal_check_gap)
  } else {
    // A timer only goes off once under each name.
    _ = ui.after("notice {ui.elapsed().micros()}", gap)
  }
}

fn status_lines(app: App) {
  ui.with_size(height: :fixed(1), (columns, _) => ui.label(status.line(app, columns)))
  last_line(app)
}

fn last_line(app: App) {
  if app.notices.showing is some(notice) { return ui.label(notice.text, style: notice_style) }

  :flying(target) = app.activity else return ui.label(key_hints, style: Style { dim: true })
  ahead = "period {target.period} at {status.magnification(target.place)}"
  ui.label("Flying to a copy of {ahead}. Press m to skip there.", style: notice_style)
}
