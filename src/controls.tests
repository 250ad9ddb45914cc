// Where the keys and the mouse take the viewer.
import system { FakeDisk }
import ./glide { frame_count, frame_time }
import ./grid { Grid }
import ./helpers { place_near }
import ./remote { Remote, visit }
import ./rig { Rig }

with Fs, Disk, FileInfo, FileControl = FakeDisk.new()

test "the keys move and zoom" {
  var rig = Rig.new()
  expect rig.press("\x1b[C\x1b[A").contains("-0.4090 +0.3409i")
  expect rig.press("++").contains("×4 ")
  expect rig.press("hj").contains("-0.4943 +0.2556i")
  expect rig.press("-").contains("×2 ")
  _ = rig.press("0")
  expect rig.app.place == Place.home()
}

test "=, _, Home and Space stand in for +, -, 0 and a" {
  var rig = Rig.sharp()
  _ = rig.press("==_")
  _ = rig.wait_for("sharp")
  expect rig.status_line() == "sharp  ×2  floats  1,024 iterations  -0.7500 +0.0000i"
  expect rig.press("\x1b[H").contains("  ×1  ") and rig.app.place == Place.home()
  expect rig.press(" ").contains("\npilot  ×1 ") and rig.app.is_on_autopilot()
  expect not rig.press(" ").contains("\npilot") and rig.app.activity is :idle
}

test "a click off the picture, a right click, a paste and Ctrl-Space change nothing" {
  input: Text = each(
    "\x1b[<0;41;23M\x1b[<0;41;23m",
    "\x1b[<2;41;12M\x1b[<2;41;12m",
    "\x1b[200~++\x1b[201~",
    "\x00",
  )
  seen = visit(Remote { typed: [(2s, input)] }, end: 3s)
  before = seen.screen_at(1s)
  expect before.text().contains("sharp  ×1 ")
  expect seen.frames.all(((time, frame)) => time < 1s or frame.runs() == before.runs())
}

test "a click dives into a spot, and the wheel zooms around one" {
  var rig = Rig.new()
  expect rig.press("\x1b[<0;51;12M").contains("×2  floats  256 iterations  -0.1818 +0.0000i")

  before = rig.app.place
  expect rig.press("\x1b[<64;21;5M").contains("×4 ")
  _ = rig.press("\x1b[<65;21;5M")
  expect rig.app.place == before
}

test "the wheel closes in on the spot that a click goes to, in an odd column too" {
  var clicked = Rig.new(), wheeled = Rig.new()
  expect clicked.press("\x1b[<0;46;9M").contains("-0.4659 +0.3409i")
  expect wheeled.press("\x1b[<64;46;9M".repeat(20)).contains("-0.46590")
}

test "a click during a glide goes to the spot that's on the screen" {
  var rig = Rig.new()
  whole_set = rig.wait(20).runs()[11]
  _ = rig.press("a")

  // The autopilot has set off, but the picture has yet to move.
  expect rig.wait(1, gap: frame_time).runs()[11] == whole_set and rig.app.place.depth == 1
  expect rig.press("\x1b[<0;51;12M").contains("-0.1818 +0.0000i")
}

// A part of the plane: its center, and the distance between samples.
type Region { re: F64, im: F64, spacing: F64 }

fn Region.of(place: Place, grid: Grid) -> Region {
  spacing = F64(grid.pitch).ldexp(-place.tick_shift())
  Region { re: place.re.to_float(), im: place.im.to_float(), spacing }
}

// Returns the point that's this many samples right of the center and above it.
fn Region.point(self, steps: (Int, Int)) -> (F64, F64) {
  (@re + F64(steps.0) * @spacing, @im + F64(steps.1) * @spacing)
}

// A steady zoom around a point that stays put, so the center moves in step with the spacing.
fn Region.toward(self, to: Region, share: F64) -> Region {
  spacing = @spacing * (to.spacing / @spacing).pow(share)
  way = (spacing - @spacing) / (to.spacing - @spacing)
  Region { re: @re + (to.re - @re) * way, im: @im + (to.im - @im) * way, spacing }
}

table Gesture | button: Int | levels: Int {
  click       | 0           | 1
  wheel_in    | 64          | 1
  wheel_out   | 65          | -1
}

// Points at a cell while the screen shows `seen`. Some spot in that cell has to end up at the
// center after a click, and where it was on the screen after the wheel.
fn Rig.expect_aim(edit self, gesture: Gesture, cell: (u8, u8), seen: Region, slack: F64) {
  (grid, depth) = (@app.grid(), @app.place.depth)
  (column, row) = (cell.0 % (grid.width / 2), cell.1 % (grid.height / 4))
  _ = @press("\x1b[<{gesture.button};{column + 1};{row + 1}M")
  expect @app.place.depth == depth + gesture.levels

  after = Region.of(@app.place, grid)
  spots = List.filled_by(8, n => grid.steps_from_center(2 * column + n % 2, 4 * row + n / 2))
  expect spots.any(spot => {
    (was, now) = (seen.point(spot), after.point(if gesture is :click { (0, 0) } else { spot }))
    now.0.is_near(was.0, slack + 1e-12) and now.1.is_near(was.1, slack + 1e-12)
  })
}

type Columns = Int where 12 <= it <= 33
type Rows = Int where 6 <= it <= 13

test "the mouse acts on the very cell that it points at" (
  columns: Columns,
  rows: Rows,
  gesture: Gesture,
  cell: (u8, u8),
) {
  var rig = Rig.at(place_near("0.0", "1.0", 12), (columns, rows))
  rig.expect_aim(gesture, cell, Region.of(rig.app.place, rig.app.grid()), slack: 0.0)
}

type Legs = Int where 1 <= it <= 3
type FrameNumber = Int where 0 <= it < frame_count

test "the mouse acts on what's on the screen, at any moment of a glide" (
  is_backing_out: Bool,
  legs: Legs,
  frame: FrameNumber,
  is_stopped_first: Bool,
  gesture: Gesture,
  cell: (u8, u8),
) {
  var rig = Rig.at(place_near(if is_backing_out { "0.6" } else { "0.0" }, "1.0", 12), (25, 9))
  rig.app.start_autopilot(1)
  var from = rig.app.place
  for _ in 0..legs {
    from = rig.app.place
    while rig.app.place == from { _ = rig.wait(1, gap: 1s) }
  }

  expect (rig.app.place.depth < from.depth) == is_backing_out
  _ = rig.wait(1, gap: frame_time * frame)
  if is_stopped_first { _ = rig.press("a") }

  // The new center has to be a sample of the view that's being glided to.
  to = Region.of(rig.app.place, rig.app.grid())
  seen = Region.of(from, rig.app.grid()).toward(to, F64(frame) / F64(frame_count))
  rig.expect_aim(gesture, cell, seen, slack: to.spacing / 2.0)
}
