// The points that are sampled for a picture, and the arithmetic that can tell them apart.
import ./fixed { units }
import ./place { Offset, Place }

// A cell shows two pixels, and a pixel is the average of a square of samples this wide.
pub const samples_per_pixel = 2

// A terminal reports its size in 16 bits.
pub type Cells = Int where 1 <= it <= 65_535
pub type Samples = Int where 2 <= it <= 1 << 18

// At depth 0 the picture covers at least 3 by 2.5, which holds the whole set. These are in ticks.
const least_width = 3 << 24
const least_height = 5 << 23

// `pitch` is the distance in ticks between neighboring samples.
pub type Grid { pub readonly width: Samples, pub readonly height: Samples, pub readonly pitch: Int }
  claim 1 <= @pitch <= least_width

pub fn Grid.new(columns: Cells, rows: Cells) -> Grid {
  width = columns * samples_per_pixel
  height = rows * 2 * samples_per_pixel
  Grid { width, height, pitch: max(least_width / width, least_height / height) }
}

pub fn Grid.size(self) -> Size { @width * @height }

// Returns how many samples right of the center and above it this one is. Row 0 is at the top.
pub fn Grid.steps_from_center(self, x: Int, y: Int) -> (Int, Int) {
  (x - @width / 2, @height / 2 - y)
}

pub fn Grid.offset(self, x: Int, y: Int) -> Offset {
  (right, up) = @steps_from_center(x, y)
  Offset { re: right * @pitch, im: up * @pitch }
}

// A distance between samples that F64s can follow. It leaves about 11 bits for rounding.
pub type FloatSpacing = F64 where 1e-12 <= it <= 4.0

pub type Arithmetic = float(FloatSpacing) | fixed_point

pub fn Grid.arithmetic(self, place: Place) -> Arithmetic {
  spacing = FloatSpacing.of(F64(@pitch).ldexp(-place.tick_shift())) else return :fixed_point
  :float(spacing)
}

// The coordinate of a sample, for as long as F64s will do.
pub fn float_coordinate(center: F64, steps: Int, spacing: FloatSpacing) -> F64 {
  center + F64(steps) * spacing
}

// Wherever floats are used, each sample's coordinate is well clear of its neighbor's.
pub proof fn floats_stay_apart(center: F64, steps: Int, spacing: FloatSpacing) {
  require center.abs() <= 3.001, steps.abs() <= 1 << 18

  claim float_coordinate(center, steps + 1, spacing) - float_coordinate(center, steps, spacing)
    >= 0.99 * spacing
}

// In fixed point, at any depth and on any terminal, each sample is exactly to the left of the next
// one in its row, and above the next one in its column.
pub proof fn points_stay_apart(place: Place, grid: Grid, x: Int, y: Int) {
  require 0 <= x < grid.width, 0 <= y < grid.height

  claim units(place.point(grid.offset(x, y)).re) < units(place.point(grid.offset(x + 1, y)).re)
  claim units(place.point(grid.offset(x, y)).im) > units(place.point(grid.offset(x, y + 1)).im)
}
