// A move as the viewer sees it, in samples.
import ./grid { Grid }
import ./place { Offset, Place }

// The new center is this many samples from the old, and the magnification doubles `levels` times.
// Whole pixels wouldn't do, since zooming in around a pixel moves the center just half way to it.
pub data Move { right: Int = 0, down: Int = 0, levels: Int = 0 }

// Returns none if the move would go above the first view, or too far from the set.
pub fn Move.destination(self, from: Place, grid: Grid) -> Place? {
  spec x = grid.width / 2 + @right
  spec y = grid.height / 2 + @down
  spec new_depth = from.depth + @levels

  // The new center is the point that's drawn at that sample, which may be well off the screen.
  claim if x.abs() <= 1 << 30 and y.abs() <= 1 << 30 and 0 <= new_depth <= 1 << 56 {
    result == from.moved(grid.offset(x, y))?.at_depth(new_depth)
  }

  claim if new_depth < 0 { result is none }

  depth = try Size.of(from.depth + @levels)
  center = try from.moved(Offset { re: @right * grid.pitch, im: -@down * grid.pitch })
  center.at_depth(depth)
}
