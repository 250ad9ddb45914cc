// What the screen shows, and what each key does.
import colors { ColorSupport }
import extra/term_ui as ui
import extra/tui { Frame, Key, MouseEvent, Style }
import ./app { App }
import ./backlog
import ./drawing { Drawing }
import ./grid { Cells, samples_per_pixel }
import ./image { Image }
import ./movement { Move }
import ./panels { Panel }
import ./place { Place }
import ./status

const notice_style = Style { color: :yellow, bold: true }
const dark_gray = tui.Color.numbered(8)

// Each check on a slow terminal paints the picture again, so they mustn't come often.
const terminal_check_gap = 500ms

const key_hints = "arrows move  +/- zoom  a pilot  m copy  t tour  b save  o open  ? help  q quit"

// This runs again after every key or timer, so the state changes only inside handlers, apart from
// `fit`, `catch_up` and `keep_time`, which are safe to repeat.
pub fn show(edit app: App, edit panel: Panel, bookmark_file: Path, support: ColorSupport) {
  // The keys get a turn after every slice.
  claim Drawing.advance.calls.size <= 1

  is_shown = backlog.is_last_pass()
  steering_keys(edit app)
  if is_either_pressed(:char('a'), :char(' ')) { toggle_autopilot(edit app) }
  if ui.is_pressed(:char('m')) { app.go_to_copy(ui.elapsed()) }
  if ui.is_pressed(:char('t')) { toggle_tour(edit app) }
  if panels.is_escape_pressed() { app.stop() }
  if ui.is_pressed(:char('b')) { panels.save_bookmark(edit app, bookmark_file) }
  if ui.is_pressed(:char('o')) { panel = panels.open_bookmarks(edit app, bookmark_file) }
  if ui.is_pressed(:char('c')) { panel = panels.open_coordinates(app.place) }
  if ui.is_pressed(:char('?')) { panel = :help }
  if ui.is_pressed(:char('p')) { app.next_palette() }
  if ui.is_pressed(:char('q')) { ui.quit() }

  ui.with_size((columns, rows) => {
    if Cells.of(columns) is some(across) and Cells.of(rows) is some(down) {
      app.fit(across, down)
      ui.on_event(event => {
        if event is :mouse(mouse) { steer_by_mouse(edit app, mouse) }
        false  // Keys come here too, and Ctrl-C has to get past.
      })

      if is_shown {
        app.catch_up()
        ui.canvas((edit frame) => paint(edit frame, app.shown(), support))
      }
    }
  })

  if is_shown and not backlog.is_terminal_behind() { app.notices.keep_time(ui.elapsed()) }
  status_lines(app)
  panels.show(edit panel, edit app)

  // On a short terminal, a dialog covers the last line.
  if panel is not :closed and app.notices.has_warning() {
    ui.overlay(:bottom_left, () => last_line(app))
  }

  work_when_due(edit app)
  wake_for_notice(app)
}

// No key is read until the terminal has taken the last frame, and work would hold up sending it.
fn work_when_due(edit app: App) {
  gap = app.next_work() else return
  if backlog.is_terminal_behind() {
    _ = ui.every("terminal", terminal_check_gap)
  } else if ui.every("work", gap) {
    app.work(ui.elapsed())
  }
}

fn wake_for_notice(app: App) {
  gap = app.notices.next_change(ui.elapsed()) else return
  if backlog.is_terminal_behind() {
    _ = ui.every("notice", terminal_check_gap)
  } else {
    // A timer only goes off once under each name.
    _ = ui.after("notice {ui.elapsed().micros()}", gap)
  }
}

// Each cell shows two pixels: the upper as a half block, and the lower as its background.
fn paint(edit frame: Frame, image: Image, support: ColorSupport) {
  for row in 0..image.height / 2 {
    for column in 0..image.width {
      upper = pixel_color(image, column, 2 * row, support)
      lower = pixel_color(image, column, 2 * row + 1, support)
      frame.put(column, row, "▀", Style { color: upper, background: lower })
    }
  }
}

// Black is kept for the set, so where the outside would be rounded to it, that's dark gray instead.
fn pixel_color(image: Image, x: Int, y: Int, support: ColorSupport) -> tui.Color {
  color = image.at(x, y)
  (red, green, blue) = (level(color.red), level(color.green), level(color.blue))
  if support is :ansi16 and image.is_outside(x, y) and is_black_in_16(red, green, blue) {
    return dark_gray
  }

  :rgb(red, green, blue)
}

// This is how tui rounds a color: one with little hue is a gray, and the darkest gray is black.
fn is_black_in_16(red: u8, green: u8, blue: u8) -> Bool {
  brightest = max(red, max(green, blue))
  brightest < 64 and brightest - min(red, min(green, blue)) < 24
}

fn level(part: F32) -> u8 { u8((F64(part) + 0.5).to_int_clamped(0, 255)) }

fn status_lines(app: App) {
  ui.with_size(height: :fixed(1), (columns, _) => ui.label(status.line(app, columns)))
  last_line(app)
}

fn last_line(app: App) {
  if app.notices.showing is some(notice) { return ui.label(notice.text, style: notice_style) }

  :flying(target) = app.activity else return ui.label(key_hints, style: Style { dim: true })
  ahead = "period {target.period} at {status.magnification(target.place)}"
  ui.label("Flying to a copy of {ahead}. Press m to skip there.", style: notice_style)
}

fn is_either_pressed(key: Key, other: Key) -> Bool { ui.is_pressed(key) | ui.is_pressed(other) }

fn toggle_autopilot(edit app: App) {
  if app.is_on_autopilot() and not app.is_on_tour() { return app.stop() }
  app.start_autopilot(draw_seed())
}

fn toggle_tour(edit app: App) {
  if app.is_on_tour() { app.stop() } else { app.start_tour(draw_seed()) }
}

fn draw_seed() -> u64 { u64(Random.below(1 << 32)) }

fn steering_keys(edit app: App) {
  if is_either_pressed(:left, :char('h')) { app.pan(-1, 0) }
  if is_either_pressed(:right, :char('l')) { app.pan(1, 0) }
  if is_either_pressed(:up, :char('k')) { app.pan(0, -1) }
  if is_either_pressed(:down, :char('j')) { app.pan(0, 1) }
  if is_either_pressed(:char('+'), :char('=')) { app.steer(Move { levels: 1 }) }
  if is_either_pressed(:char('-'), :char('_')) { app.steer(Move { levels: -1 }) }
  if is_either_pressed(:home, :char('0')) { app.jump_to(Place.home()) }
}

// A click dives into that spot, and the wheel zooms while the spot stays under the pointer.
fn steer_by_mouse(edit app: App, mouse: MouseEvent) {
  // These are even, so the wheel can halve them exactly.
  right = (mouse.column - app.image.width / 2) * samples_per_pixel
  down = (2 * mouse.row - app.image.height / 2) * samples_per_pixel
  (x, y) = app.sample_shown_at(right, down)
  match mouse.act {
    :press(:left) => app.steer(Move { right: x, down: y, levels: 1 })
    :scroll_up => app.steer(Move { right: x - right / 2, down: y - down / 2, levels: 1 })
    :scroll_down => app.steer(Move { right: x - 2 * right, down: y - 2 * down, levels: -1 })
    else => {}
  }
}
