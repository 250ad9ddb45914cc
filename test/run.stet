// Types into the built program, PROGRAM, on a terminal of its own, and checks what it draws.
import file_details
import io
import ./copies
import ./interrupts
import ./launch { Process, program }
import ./spots { Spot, bookmark_file }
import ./viewer { Run }

fn saved_places() -> List<Text> {
  io.read_text(bookmark_file).split_text(`"place":`).map(rest => rest.cut_text(`"depth"`).0)
}

// The autopilot picks the first few levels, and the last pan sets digits far beyond a float's.
fn bookmark_survives_a_restart() {
  var first = Run.start()
  first.press("a", "pilot  ×4 ")
  first.press("{"+".repeat(400)}lkb", "Bookmarked")
  first.quit()
  before = saved_places()

  var second = Run.start()
  second.press("o", "Bookmarks")
  second.press("\rb", " again in ")
  second.quit()

  places = saved_places()
  if places.size != 2 or places[1] != before[1] { panic("the place changed: {before} {places}") }
}

// The first run is at a bookmark that's 100,000 levels down, and the second is at the first view.
fn two_runs_hold_b() {
  var deep = Run.start_at(Spot { re: 0, im: 4, depth: 100_000 }, "×9.9e30102")
  var shallow = Run.start(80, 24)
  before = saved_places()
  deep.press("b".repeat(30), "")
  shallow.press("b".repeat(30), "")
  deep.quit()
  shallow.quit()

  places = saved_places()
  if places.size != 3 or not places.has(before[1]) { panic("it holds {places.size - 1} places") }
  if io.read_text(bookmark_file).contains("2027-01-01T00:00:00") {
    panic("the date is the old one")
  }
}

// Nobody ever writes to this pipe, so reading it would wait for ever.
fn a_pipe_is_refused() {
  io.remove(bookmark_file)
  file_details.make_pipe(bookmark_file, 0x180)
  var run = Run.start()
  run.press("o", "Can't read", patience: 10s)
  run.press("b", "Not saved", patience: 10s)
  run.quit()
  io.remove(bookmark_file)
}

// Expects it to end by itself with this code, and returns all that it wrote.
fn output_without_colors(command: Command, code: Int) -> Text {
  Process.start(command, (80, 24), no_color: "1").finish(code).utf8_lossy()
}

fn colors_are_needed_only_to_draw() {
  refusal = output_without_colors("{program()}", 1)
  if not refusal.starts_with("dive: needs a terminal with colors") or refusal.lines().size != 1 {
    panic("it said {refusal}")
  }

  help = output_without_colors("{program()} --help", 0)
  if not help.contains("usage: dive") { panic("it said {help}") }

  complaint = output_without_colors("{program()} --nonsense", 2)
  if not complaint.contains("--nonsense") { panic("it said {complaint}") }
}

// Straight down from the first view, all is black but a thin stripe.
fn autopilot_leaves_the_stripe() {
  var run = Run.start(80, 24)
  run.press("{"+".repeat(20)}a", "pilot  ×1.0e6 ")
  for magnification in ["524,288", "131,072", "16,384", "1,024", "32", "1", "2"] {
    run.press("", "pilot  ×{magnification} ", patience: 8s)
  }

  run.quit()
}

fn main() {
  bookmark_survives_a_restart()
  two_runs_hold_b()
  a_pipe_is_refused()
  colors_are_needed_only_to_draw()
  interrupts.keys_interrupt_the_drawing()
  autopilot_leaves_the_stripe()
  copies.a_deep_copy_is_drawn()
  interrupts.keys_interrupt_a_search()
  copies.going_home_ends_a_search().quit()
}
