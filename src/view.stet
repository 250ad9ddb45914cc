// Lays out the screen: the picture, the two lines below it, and any dialog.
import colors { ColorSupport }
import extra/term_ui as ui
import extra/tui { Style }
import ./app { App }
import ./backlog
import ./controls
import ./drawing { Drawing }
import ./grid { Cells }
import ./pacing
import ./painting { paint }
import ./panels { Panel }
import ./status

const notice_style = Style { color: :yellow, bold: true }

const key_hints = "arrows move  +/- zoom  a pilot  m copy  t tour  b save  o open  ? help  q quit"

// This runs again after every key or timer, so the state changes only inside handlers, apart from
// `fit`, `catch_up` and `keep_time`, which are safe to repeat.
pub fn show(edit app: App, edit panel: Panel, bookmark_file: Path, support: ColorSupport) {
  // The keys get a turn after every slice.
  claim Drawing.advance.calls.size <= 1

  is_shown = backlog.is_last_pass()
  controls.handle_keys(edit app, edit panel, bookmark_file)

  ui.with_size((columns, rows) => {
    if Cells.of(columns) is some(across) and Cells.of(rows) is some(down) {
      app.fit(across, down)
      controls.handle_mouse(edit app)
      if is_shown {
        app.catch_up()
        ui.canvas((edit frame) => paint(edit frame, app.shown(), support))
      }
    }
  })

  if is_shown { pacing.time_notices(edit app) }
  status_lines(app)
  panels.show(edit panel, edit app)

  // On a short terminal, a dialog covers the last line.
  if panel is not :closed and app.notices.has_warning() {
    ui.overlay(:bottom_left, () => last_line(app))
  }

  pacing.run_timers(edit app)
}

fn status_lines(app: App) {
  ui.with_size(height: :fixed(1), (columns, _) => ui.label(status.line(app, columns)))
  last_line(app)
}

fn last_line(app: App) {
  if app.notices.showing is some(notice) { return ui.label(notice.text, style: notice_style) }

  :flying(target) = app.activity else return ui.label(key_hints, style: Style { dim: true })
  ahead = "period {target.period} at {status.magnification(target.place)}"
  ui.label("Flying to a copy of {ahead}. Press m to skip there.", style: notice_style)
}
