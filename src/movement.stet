// A move as the viewer sees it, in samples.
import ./grid { Grid }
import ./place { Offset, Place }

// The new center is this many samples from the old, and the magnification doubles `levels` times.
// Whole pixels wouldn't do, since zooming in around a pixel moves the center just half way to it.
pub data Move { right: Int = 0, down: Int = 0, levels: Int = 0 }

// Returns none if the move would go above the first view, or too far from the set.
pub fn Move.destination(self, from: Place, grid: Grid) -> Place? {
  spec x = grid.width / 2 + @right
  spec y = grid.height / 2 + @down
  spec new_depth = from.depth + @levels

  // The new center is the point that's drawn at that sample, which may be well off the screen.
  claim if x.abs() <= 1 << 30 and y.abs() <= 1 << 30 and 0 <= new_depth <= 1 << 56 {
    result == from.moved(grid.offset(x, y))?.at_depth(new_depth)
  }

  claim if new_depth < 0 { result is none }

  depth = try Size.of(from.depth + @levels)
  center = try from.moved(Offset { re: @right * grid.pitch, im: -@down * grid.pitch })
  center.at_depth(depth)
}

// What the screen covers while a move is under way. The zoom is steady, and around the one point
// that stays where it is on the screen.
pub type Midway { move: Move, zoom: F64, full_zoom: F64, traveled: F64 }

// `share` is how much of the move is done.
pub fn Move.midway(self, share: F64) -> Midway {
  (zoom, full_zoom) = ((F64(@levels) * share).exp2(), 1.0.ldexp(@levels))
  traveled = if @levels == 0 { share } else { (1.0 - 1.0 / zoom) / (1.0 - 1.0 / full_zoom) }
  Midway { move: self, zoom, full_zoom, traveled }
}

// These two say where a point on the screen is in each view. All are in samples from the center.
pub fn Midway.in_old_view(self, x: F64, y: F64) -> (F64, F64) {
  (F64(@move.right) * @traveled + x / @zoom, F64(@move.down) * @traveled + y / @zoom)
}

pub fn Midway.in_new_view(self, x: F64, y: F64) -> (F64, F64) {
  (old_x, old_y) = @in_old_view(x, y)
  ((old_x - F64(@move.right)) * @full_zoom, (old_y - F64(@move.down)) * @full_zoom)
}
