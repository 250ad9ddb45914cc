// The colored pixels on the screen. After a move they start as the last view, shifted and scaled,
// and each is replaced once the new picture is at least as sharp there.
import ./grid { Grid, samples_per_pixel }
import ./movement { Midway, Move }
import ./palette { Color, Coloring, Palette, black }
import ./picture { Picture, Sample, first_stride }

// How a pixel looks now. `blur` is the distance between the samples that the color came from. It
// `has_black` if any went into the color, from the set or from where nothing is drawn.
type Look { color: Color, blur: Size, has_black: Bool }

// Black from the coarsest pass counts too, since it can't be told from where nothing is drawn.
fn Look.shows_nothing_yet(self) -> Bool { @blur == first_stride and @color == black }

// Mixes in this share of the other's color, and keeps its own blur.
fn Look.toward(self, other: Look, share: F64) -> Look {
  Look {
    ..self,
    color: @color.toward(other.color, share),
    has_black: @has_black or other.has_black,
  }
}

// Only the look is ever shown. `counts` has the escape times of its samples, so that a glide can
// make a new look in another view's colors. The two agree on whether there's any black, except:
// - after a move, until the pixel is colored again. Its look is blended from the old pixels around
//   it, but its counts are the nearest old samples', so they may differ where black meets color.
// - in a frame from `part_way`, which is never colored again, and so leaves the counts blank.
type Pixel { look: Look, counts: [F64; 4] = [no_escape; 4] }

fn Pixel.of(counts: [F64; 4], blur: Size, coloring: Coloring) -> Pixel {
  has_black = not counts.all(count => count < no_escape)
  Pixel { look: Look { color: average(counts, coloring), blur, has_black }, counts }
}

const no_escape = F64.infinity()

// Distances from the center are in samples, as a move's are.
const pixel_size = F64(samples_per_pixel)

const blank_pixel = Pixel { look: Look { color: black, blur: first_stride, has_black: true } }

// `coloring` is that of the newest pixels.
pub type Image {
  pub readonly width: Size,
  pub readonly height: Size,
  pub readonly coloring: Coloring? = none,
  pixels: List<Pixel>,
} where pixels.size == width * height

pub fn Image.blank(grid: Grid) -> Image {
  (width, height) = (grid.width / samples_per_pixel, grid.height / samples_per_pixel)
  Image { width, height, pixels: List.filled(width * height, blank_pixel) }
}

fn Image.look_at(self, x: Int, y: Int) -> Look { @pixels[y * @width + x].look }
pub fn Image.at(self, x: Int, y: Int) -> Color { @look_at(x, y).color }

// Whether every sample that went into this pixel's color has escaped.
pub fn Image.is_outside(self, x: Int, y: Int) -> Bool { not @look_at(x, y).has_black }

// Colors the pixels from what's known of the picture.
pub fn Image.develop(edit self, picture: Picture, palette: Palette) {
  coloring = Coloring.of(picture, palette)
  @coloring = if coloring.is_fitted() { coloring } else { none }
  @pixels.parallel_chunks(@width, (start, edit row) => {
    y = start / @width
    for x, edit pixel in row {
      if blur_at(picture, x, y) is some(blur) and blur <= pixel.look.blur {
        pixel = Pixel.of(escape_times(picture.pixel_samples(x, y)), blur, coloring)
      }
    }
  })
}

// Returns none if the picture has nothing for this pixel yet.
fn blur_at(picture: Picture, x: Int, y: Int) -> Size? {
  // The bottom right sample is taken in the last pass.
  (right, bottom) = ((x + 1) * samples_per_pixel - 1, (y + 1) * samples_per_pixel - 1)
  if picture.at(right, bottom) is not :unknown { return 1 }
  if picture.best_at(right, bottom) is :unknown { none } else { picture.blur }
}

fn escape_times(samples: [Sample; 4]) -> [F64; 4] {
  var counts = [no_escape; 4]
  for n, sample in samples {
    if sample is :escaped(count) { counts[n] = count }
  }

  counts
}

fn average(counts: [F64; 4], coloring: Coloring) -> Color {
  var mean = black
  for n, count in counts {
    mean =
      mean.toward(if count < no_escape { coloring.color(count) } else { black }, 1.0 / F64(n + 1))
  }

  mean
}

// Gives every pixel these colors, whichever view it's left from.
pub fn Image.recolor(edit self, coloring: Coloring) {
  @coloring = coloring
  @pixels.parallel_chunks(@width, (_, edit row) => {
    for edit pixel in row { pixel = Pixel.of(pixel.counts, pixel.look.blur, coloring) }
  })
}

// Returns this image as it looks after these moves. It's redrawn just once, however many there are.
pub fn Image.after(self, moves: [Move]) -> Image {
  var right = 0.0, down = 0.0, levels = 0
  for move in moves {
    right += F64(move.right).ldexp(-levels)
    down += F64(move.down).ldexp(-levels)
    levels += move.levels
  }

  zoom = 1.0.ldexp(levels)
  stretch = zoom.to_int_clamped(1, first_stride)
  @redrawn((edit pixel, x, y) => {
    look = @look_near(right + x / zoom, down + y / zoom) else return
    pixel.look = Look { ..look, blur: min(look.blur * stretch, first_stride) }

    // A pixel's samples are half a sample each way from its middle.
    (x0, y0) = @sample_near(right + (x - 0.5) / zoom, down + (y - 0.5) / zoom)
    (x1, y1) = @sample_near(right + (x + 0.5) / zoom, down + (y + 0.5) / zoom)
    pixel.counts = [@count_at(x0, y0), @count_at(x1, y0), @count_at(x0, y1), @count_at(x1, y1)]
  })
}

// Returns what's seen when this share of a move is done. `to` is the image at its end, which fades
// in.
pub fn Image.part_way(self, to: Image, move: Move, share: F64) -> Image {
  midway = move.midway(share)
  @redrawn((edit pixel, x, y) => { pixel.look = @look_part_way(to, midway, share, x, y) })
}

fn Image.look_part_way(self, to: Image, midway: Midway, share: F64, x: F64, y: F64) -> Look {
  (old_x, old_y) = midway.in_old_view(x, y)
  (new_x, new_y) = midway.in_new_view(x, y)
  later = to.look_near(new_x, new_y) else return @look_or_edge(old_x, old_y)
  earlier = @look_near(old_x, old_y) else return later
  if later.shows_nothing_yet() { return earlier }

  // Each image fades toward its edges, or the smaller would show as a box.
  old_weight = (1.0 - share) * @inwardness(old_x, old_y)
  new_weight = share * to.inwardness(new_x, new_y)
  earlier.toward(later, new_weight / (old_weight + new_weight))
}

// This is 1 at the center, and falls to just above 0 where `look_near` stops.
fn Image.inwardness(self, across: F64, down: F64) -> F64 {
  (x, y) = (across.abs() / pixel_size, down.abs() / pixel_size)
  1.0 - max(x / (F64(@width) / 2.0 + 1.0), y / (F64(@height) / 2.0 + 1.0))
}

// The view's center is on a sample, and a pixel's middle is between two of those.
fn Image.center(self) -> (F64, F64) { (F64(@width) / 2.0 - 0.25, F64(@height) / 2.0 - 0.25) }

// Returns an image of the same size. `draw` is given each pixel, blank, with its distance from the
// center.
fn Image.redrawn(self, draw: pure fn(edit Pixel, F64, F64)) -> Image {
  (x, y) = @center()
  var pixels = List.filled(@pixels.size, blank_pixel)
  pixels.parallel_chunks(@width, (start, edit row) => {
    down = (F64(start / @width) - y) * pixel_size
    for column, edit pixel in row { draw(edit pixel, (F64(column) - x) * pixel_size, down) }
  })

  Image { width: @width, height: @height, coloring: @coloring, pixels }
}

// Blends the four pixels around the point that's this far from the center. Within a pixel of the
// edge, the edge is repeated, and beyond that there's none.
fn Image.look_near(self, across: F64, down: F64) -> Look? {
  (x, y) = (@center().0 + across / pixel_size, @center().1 + down / pixel_size)
  if not (-1.0 < x < F64(@width) and -1.0 < y < F64(@height)) { return none }

  (left, right) = (x.to_int_clamped(0, @width - 1), x.ceil().to_int_clamped(0, @width - 1))
  (top, bottom) = (y.to_int_clamped(0, @height - 1), y.ceil().to_int_clamped(0, @height - 1))
  upper = @look_at(left, top).toward(@look_at(right, top), x - x.floor())
  lower = @look_at(left, bottom).toward(@look_at(right, bottom), x - x.floor())
  upper.toward(lower, y - y.floor())
}

// A move that reaches beyond this view passes over two corners that neither image has.
fn Image.look_or_edge(self, across: F64, down: F64) -> Look {
  (x, y) = (F64(@width), F64(@height))
  @look_near(across.clamp(-x, x), down.clamp(-y, y)) else panic("the edge is in the image")
}

// The column and row of the sample that's nearest to the point that's this far from the center.
fn Image.sample_near(self, across: F64, down: F64) -> (Int, Int) {
  x = (F64(@width) + across).round().to_int_clamped(0, 2 * @width - 1)
  y = (F64(@height) + down).round().to_int_clamped(0, 2 * @height - 1)
  (x, y)
}

fn Image.count_at(self, x: Int, y: Int) -> F64 {
  counts = @pixels[y / 2 * @width + x / 2].counts
  counts[y % 2 * 2 + x % 2]
}
