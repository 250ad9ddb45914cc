// What each key and the mouse do, while no dialog is open.
import extra/term_ui as ui
import extra/tui { Key, MouseEvent }
import ./app { App }
import ./bookmarking
import ./escape
import ./grid { samples_per_pixel }
import ./movement { Move }
import ./panels { Panel }
import ./place { Place }

pub fn handle_keys(edit app: App, edit panel: Panel, bookmark_file: Path) {
  handle_steering_keys(edit app)
  if is_either_pressed(:char('a'), :char(' ')) { toggle_autopilot(edit app) }
  if ui.is_pressed(:char('m')) { app.go_to_copy(ui.elapsed()) }
  if ui.is_pressed(:char('t')) { toggle_tour(edit app) }
  if escape.is_pressed() { app.stop() }
  if ui.is_pressed(:char('b')) { bookmarking.save_bookmark(edit app, bookmark_file) }
  if ui.is_pressed(:char('o')) { panel = bookmarking.open_bookmarks(edit app, bookmark_file) }
  if ui.is_pressed(:char('c')) { panel = panels.open_coordinates(app.place) }
  if ui.is_pressed(:char('?')) { panel = :help }
  if ui.is_pressed(:char('p')) { app.next_palette() }
  if ui.is_pressed(:char('q')) { ui.quit() }
}

fn handle_steering_keys(edit app: App) {
  if is_either_pressed(:left, :char('h')) { app.pan(-1, 0) }
  if is_either_pressed(:right, :char('l')) { app.pan(1, 0) }
  if is_either_pressed(:up, :char('k')) { app.pan(0, -1) }
  if is_either_pressed(:down, :char('j')) { app.pan(0, 1) }
  if is_either_pressed(:char('+'), :char('=')) { app.steer(Move { levels: 1 }) }
  if is_either_pressed(:char('-'), :char('_')) { app.steer(Move { levels: -1 }) }
  if is_either_pressed(:home, :char('0')) { app.jump_to(Place.home()) }
}

fn is_either_pressed(key: Key, other: Key) -> Bool { ui.is_pressed(key) | ui.is_pressed(other) }

fn toggle_autopilot(edit app: App) {
  if app.is_on_autopilot() and not app.is_on_tour() { return app.stop() }
  app.start_autopilot(draw_seed())
}

fn toggle_tour(edit app: App) {
  if app.is_on_tour() { app.stop() } else { app.start_tour(draw_seed()) }
}

fn draw_seed() -> u64 { u64(Random.below(1 << 32)) }

// Call this inside the picture's element, so that it only gets the mouse there.
pub fn handle_mouse(edit app: App) {
  ui.on_event(event => {
    if event is :mouse(mouse) { steer_by_mouse(edit app, mouse) }
    false  // Keys come here too, and Ctrl-C has to get past.
  })
}

// A click dives into that spot, and the wheel zooms while the spot stays under the pointer.
fn steer_by_mouse(edit app: App, mouse: MouseEvent) {
  // These are even, so the wheel can halve them exactly.
  right = (mouse.column - app.image.width / 2) * samples_per_pixel
  down = (2 * mouse.row - app.image.height / 2) * samples_per_pixel
  (x, y) = app.sample_shown_at(right, down)
  match mouse.act {
    :press(:left) => app.steer(Move { right: x, down: y, levels: 1 })
    :scroll_up => app.steer(Move { right: x - right / 2, down: y - down / 2, levels: 1 })
    :scroll_down => app.steer(Move { right: x - 2 * right, down: y - 2 * down, levels: -1 })
    else => {}
  }
}
