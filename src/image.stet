// The colored pixels on the screen. After a move they start as the last view, shifted and scaled,
// and each is replaced once the new picture is at least as sharp there.
import ./grid { Grid, samples_per_pixel }
import ./movement { Move }
import ./palette { Color, Exposure, Palette, black }
import ./picture { Picture, first_stride }

// `blur` is the distance between the samples that the color came from.
type Pixel { color: Color, blur: Size }

const blank_pixel = Pixel { color: black, blur: first_stride }

pub type Image { pub readonly width: Size, pub readonly height: Size, pixels: List<Pixel> }
  where pixels.size == width * height

pub fn Image.blank(grid: Grid) -> Image {
  (width, height) = (grid.width / samples_per_pixel, grid.height / samples_per_pixel)
  Image { width, height, pixels: List.filled(width * height, blank_pixel) }
}

pub fn Image.at(self, x: Int, y: Int) -> Color { @pixels[y * @width + x].color }

// Colors the pixels from what's known of the picture.
pub fn Image.develop(edit self, picture: Picture, palette: Palette) {
  exposure = Exposure.of(picture)
  @pixels.parallel_chunks(@width, (start, edit row) => {
    y = start / @width
    for x, edit pixel in row {
      if blur_at(picture, x, y) is some(blur) and blur <= pixel.blur {
        pixel = Pixel { color: average(picture, x, y, exposure, palette), blur }
      }
    }
  })
}

// Returns none if the picture has nothing for this pixel yet.
fn blur_at(picture: Picture, x: Int, y: Int) -> Size? {
  // The bottom right sample is taken in the last pass.
  (right, bottom) = ((x + 1) * samples_per_pixel - 1, (y + 1) * samples_per_pixel - 1)
  if picture.at(right, bottom) is not :unknown { return 1 }
  if picture.best_at(right, bottom) is :unknown { none } else { picture.blur }
}

fn average(picture: Picture, x: Int, y: Int, exposure: Exposure, palette: Palette) -> Color {
  var mean = black
  for n, sample in picture.pixel_samples(x, y) {
    color = match sample {
      :escaped(count) => exposure.color(count, palette)
      :inside | :unknown => black
    }

    mean = mean.toward(color, 1.0 / F64(n + 1))
  }

  mean
}

// Returns this image as it looks after the move.
pub fn Image.after(self, move: Move) -> Image {
  @reframed(F64(move.right), F64(move.down), 1.0.ldexp(move.levels))
}

// Centers the image on the point that's this many pixels away, and magnifies it.
fn Image.reframed(self, right: F64, down: F64, zoom: F64) -> Image {
  // The center is a sample, and a pixel's middle is between two of those.
  (center_x, center_y) = (F64(@width) / 2.0 - 0.25, F64(@height) / 2.0 - 0.25)
  pixels = List.filled_by(@pixels.size, n => {
    x = center_x + right + (F64(n % @width) - center_x) / zoom
    y = center_y + down + (F64(n / @width) - center_y) / zoom
    pixel = @between_pixels(x, y)
    blur = if zoom > 1.0 { min(2 * pixel.blur, first_stride) } else { pixel.blur }
    Pixel { ..pixel, blur }
  })

  Image { width: @width, height: @height, pixels }
}

// Blends the four pixels around a point. Within a pixel of the edge, the edge is repeated.
fn Image.between_pixels(self, x: F64, y: F64) -> Pixel {
  if not (-1.0 < x < F64(@width) and -1.0 < y < F64(@height)) { return blank_pixel }

  (left, right) = (x.to_int_clamped(0, @width - 1), x.ceil().to_int_clamped(0, @width - 1))
  (top, bottom) = (y.to_int_clamped(0, @height - 1), y.ceil().to_int_clamped(0, @height - 1))
  upper = @at(left, top).toward(@at(right, top), x - x.floor())
  lower = @at(left, bottom).toward(@at(right, bottom), x - x.floor())
  Pixel { color: upper.toward(lower, y - y.floor()), blur: @pixels[top * @width + left].blur }
}
