// A move as the viewer sees it, in pixels.
import ./grid { Grid, samples_per_pixel }
import ./place { Offset, Place }

// The new center is this many pixels from the old, and the magnification doubles `levels` times.
pub data Move { right: Int = 0, down: Int = 0, levels: Int = 0 }

// Returns none if the move would go above the first view, or too far from the set.
pub fn Move.destination(self, from: Place, grid: Grid) -> Place? {
  ticks = samples_per_pixel * grid.pitch
  depth = try Size.of(from.depth + @levels)
  center = try from.moved(Offset { re: @right * ticks, im: -@down * ticks })
  center.at_depth(depth)
}
