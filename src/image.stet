// The colored pixels on the screen. After a move they start as the last view, shifted and scaled,
// and each is replaced once the new picture is at least as sharp there.
import ./grid { Grid, samples_per_pixel }
import ./movement { Move }
import ./palette { Color, Coloring, Palette, black }
import ./picture { Picture, Sample, first_stride }

// `blur` is the distance between the samples that the color came from. `counts` has their escape
// times, so that a glide can give it another view's colors. It `is_outside` if every sample that
// went into the color has escaped.
type Pixel { color: Color, blur: Size, is_outside: Bool, counts: [F64; 4] = [no_escape; 4] }

fn Pixel.of(counts: [F64; 4], blur: Size, coloring: Coloring) -> Pixel {
  is_outside = counts.all(count => count < no_escape)
  Pixel { color: average(counts, coloring), blur, is_outside, counts }
}

const no_escape = F64.infinity()

// Distances from the center are in samples, as a move's are.
const pixel_size = F64(samples_per_pixel)

// Where a pixel's samples are, from its middle.
const sample_spots = [(-0.5, -0.5), (0.5, -0.5), (-0.5, 0.5), (0.5, 0.5)]

const blank_pixel = Pixel { color: black, blur: first_stride, is_outside: false }

// `coloring` is that of the newest pixels.
pub type Image {
  pub readonly width: Size,
  pub readonly height: Size,
  pub readonly coloring: Coloring? = none,
  pixels: List<Pixel>,
} where pixels.size == width * height

pub fn Image.blank(grid: Grid) -> Image {
  (width, height) = (grid.width / samples_per_pixel, grid.height / samples_per_pixel)
  Image { width, height, pixels: List.filled(width * height, blank_pixel) }
}

pub fn Image.at(self, x: Int, y: Int) -> Color { @pixels[y * @width + x].color }
pub fn Image.is_outside(self, x: Int, y: Int) -> Bool { @pixels[y * @width + x].is_outside }

// Colors the pixels from what's known of the picture.
pub fn Image.develop(edit self, picture: Picture, palette: Palette) {
  coloring = Coloring.of(picture, palette)
  @coloring = if coloring.is_fitted() { coloring } else { none }
  @pixels.parallel_chunks(@width, (start, edit row) => {
    y = start / @width
    for x, edit pixel in row {
      if blur_at(picture, x, y) is some(blur) and blur <= pixel.blur {
        pixel = Pixel.of(escape_times(picture.pixel_samples(x, y)), blur, coloring)
      }
    }
  })
}

// Returns none if the picture has nothing for this pixel yet.
fn blur_at(picture: Picture, x: Int, y: Int) -> Size? {
  // The bottom right sample is taken in the last pass.
  (right, bottom) = ((x + 1) * samples_per_pixel - 1, (y + 1) * samples_per_pixel - 1)
  if picture.at(right, bottom) is not :unknown { return 1 }
  if picture.best_at(right, bottom) is :unknown { none } else { picture.blur }
}

fn escape_times(samples: [Sample; 4]) -> [F64; 4] {
  var counts = [no_escape; 4]
  for n, sample in samples {
    if sample is :escaped(count) { counts[n] = count }
  }

  counts
}

fn average(counts: [F64; 4], coloring: Coloring) -> Color {
  var mean = black
  for n, count in counts {
    mean =
      mean.toward(if count < no_escape { coloring.color(count) } else { black }, 1.0 / F64(n + 1))
  }

  mean
}

// Gives every pixel these colors, whichever view it's left from.
pub fn Image.recolor(edit self, coloring: Coloring) {
  @coloring = coloring
  @pixels.parallel_chunks(@width, (_, edit row) => {
    for edit pixel in row { pixel = Pixel.of(pixel.counts, pixel.blur, coloring) }
  })
}

// Returns this image as it looks after these moves. It's redrawn just once, however many there are.
pub fn Image.after(self, moves: [Move]) -> Image {
  var right = 0.0, down = 0.0, levels = 0
  for move in moves {
    right += F64(move.right).ldexp(-levels)
    down += F64(move.down).ldexp(-levels)
    levels += move.levels
  }

  zoom = 1.0.ldexp(levels)
  stretch = zoom.to_int_clamped(1, first_stride)
  @redrawn((x, y) => {
    pixel = @pixel_near(right + x / zoom, down + y / zoom) else return blank_pixel
    var counts = [no_escape; 4]
    for n, (across, below) in sample_spots {
      counts[n] = @count_near(right + (x + across) / zoom, down + (y + below) / zoom)
    }

    Pixel { ..pixel, blur: min(pixel.blur * stretch, first_stride), counts }
  })
}

// Returns what's seen when this share of a move is done. `to` is the image at its end, which fades
// in.
pub fn Image.part_way(self, to: Image, move: Move, share: F64) -> Image {
  midway = move.midway(share)
  @redrawn((x, y) => {
    (old_x, old_y) = midway.in_old_view(x, y)
    (new_x, new_y) = midway.in_new_view(x, y)
    later = to.pixel_near(new_x, new_y) else return @pixel_or_edge(old_x, old_y)
    earlier = @pixel_near(old_x, old_y) else return later
    if later == blank_pixel { return earlier }

    // Each image fades toward its edges, or the smaller would show as a box.
    old_weight = (1.0 - share) * @inwardness(old_x, old_y)
    new_weight = share * to.inwardness(new_x, new_y)
    Pixel {
      ..later,
      color: earlier.color.toward(later.color, new_weight / (old_weight + new_weight)),
      is_outside: earlier.is_outside and later.is_outside,
    }
  })
}

// This is 1 at the center, and falls to just above 0 where `pixel_near` stops.
fn Image.inwardness(self, across: F64, down: F64) -> F64 {
  (x, y) = (across.abs() / pixel_size, down.abs() / pixel_size)
  1.0 - max(x / (F64(@width) / 2.0 + 1.0), y / (F64(@height) / 2.0 + 1.0))
}

// The view's center is on a sample, and a pixel's middle is between two of those.
fn Image.center(self) -> (F64, F64) { (F64(@width) / 2.0 - 0.25, F64(@height) / 2.0 - 0.25) }

// Returns an image of the same size. `pixel_at` is given each pixel's distance from the center.
fn Image.redrawn(self, pixel_at: pure fn(F64, F64) -> Pixel) -> Image {
  (x, y) = @center()
  var pixels = List.filled(@pixels.size, blank_pixel)
  pixels.parallel_chunks(@width, (start, edit row) => {
    down = (F64(start / @width) - y) * pixel_size
    for column, edit pixel in row { pixel = pixel_at((F64(column) - x) * pixel_size, down) }
  })

  Image { width: @width, height: @height, coloring: @coloring, pixels }
}

// Blends the four pixels around the point that's this far from the center. Within a pixel of the
// edge, the edge is repeated, and beyond that there's none.
fn Image.pixel_near(self, across: F64, down: F64) -> Pixel? {
  (x, y) = (@center().0 + across / pixel_size, @center().1 + down / pixel_size)
  if not (-1.0 < x < F64(@width) and -1.0 < y < F64(@height)) { return none }

  (left, right) = (x.to_int_clamped(0, @width - 1), x.ceil().to_int_clamped(0, @width - 1))
  (top, bottom) = (y.to_int_clamped(0, @height - 1), y.ceil().to_int_clamped(0, @height - 1))
  upper = @at(left, top).toward(@at(right, top), x - x.floor())
  lower = @at(left, bottom).toward(@at(right, bottom), x - x.floor())
  Pixel {
    color: upper.toward(lower, y - y.floor()),
    blur: @pixels[top * @width + left].blur,
    is_outside: @is_outside(left, top)
      and @is_outside(right, top)
      and @is_outside(left, bottom)
      and @is_outside(right, bottom),
  }
}

// A move that reaches beyond this view passes over two corners that neither image has.
fn Image.pixel_or_edge(self, across: F64, down: F64) -> Pixel {
  (x, y) = (F64(@width), F64(@height))
  @pixel_near(across.clamp(-x, x), down.clamp(-y, y)) else panic("the edge is in the image")
}

// The escape time of the sample that's nearest to the point that's this far from the center.
fn Image.count_near(self, across: F64, down: F64) -> F64 {
  x = (F64(@width) + across).round().to_int_clamped(0, 2 * @width - 1)
  y = (F64(@height) + down).round().to_int_clamped(0, 2 * @height - 1)
  @pixels[y / 2 * @width + x / 2].counts[y % 2 * 2 + x % 2]
}
