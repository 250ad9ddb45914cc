// Lays out the screen: the picture, the two lines below it, and any dialog.
import colors { ColorSupport }
import screen_io { ScreenIo }
import extra/term_ui as ui
import extra/tui { Style }
import ./app { App }
import ./backlog { Pass }
import ./controls
import ./drawing { Drawing }
import ./event_loop
import ./grid { Cells }
import ./pacing
import ./painting { paint }
import ./panels { Panel }
import ./status

const notice_style = Style { color: :yellow, bold: true }

const key_hints = "arrows move  +/- zoom  a pilot  m copy  t tour  b save  o open  ? help  q quit"

// Runs the view until it ends.
pub fn explore(edit app: App, bookmark_file: Path) -> ui.Ending {
  var panel = Panel.closed
  support = ScreenIo.palette()
  event_loop.run((edit provider) => with ui.View = edit provider {
    show(edit app, edit panel, bookmark_file, support)
  })
}

// This runs again after every key or timer, so the state changes only inside handlers, apart from
// `fit`, `catch_up` and `time_notices`, which are safe to repeat.
pub fn show(edit app: App, edit panel: Panel, bookmark_file: Path, support: ColorSupport) {
  // The keys get a turn after every slice.
  claim Drawing.advance.calls.size <= 1

  pass = backlog.begin_pass()
  controls.handle_keys(edit app, edit panel, bookmark_file)
  picture(edit app, pass, support)
  if pass is :shown { pacing.time_notices(edit app) }
  status_line(app)
  last_line(app)
  dialog(edit panel, edit app)
  pacing.run_timers(edit app)
}

fn picture(edit app: App, pass: Pass, support: ColorSupport) {
  ui.with_size((columns, rows) => {
    if Cells.of(columns) is some(across) and Cells.of(rows) is some(down) {
      app.fit(across, down)
      controls.handle_mouse(edit app)
      if pass is :shown {
        app.catch_up()
        ui.canvas((edit frame) => paint(edit frame, app.shown(), support))
      }
    }
  })
}

fn status_line(app: App) {
  ui.with_size(height: :fixed(1), (columns, _) => ui.label(status.line(app, columns)))
}

fn last_line(app: App) {
  if app.notices.showing is some(notice) { return ui.label(notice.text, style: notice_style) }

  :flying(target) = app.activity else return ui.label(key_hints, style: Style { dim: true })
  ahead = "period {target.period} at {status.magnification(target.place)}"
  ui.label("Flying to a copy of {ahead}. Press m to skip there.", style: notice_style)
}

fn dialog(edit panel: Panel, edit app: App) {
  panels.show(edit panel, edit app)

  // On a short terminal it covers the last line, and a warning has to be seen.
  if panel is not :closed and app.notices.has_warning() {
    ui.overlay(:bottom_left, () => last_line(app))
  }
}
