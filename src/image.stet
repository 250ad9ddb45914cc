// The colored pixels on the screen.
import ./grid { Grid, samples_per_pixel }
import ./palette { Color, Exposure, Palette, black }
import ./picture { Picture }

pub type Image { pub readonly width: Size, pub readonly height: Size, pixels: List<Color> }
  where pixels.size == width * height

pub fn Image.blank(grid: Grid) -> Image {
  (width, height) = (grid.width / samples_per_pixel, grid.height / samples_per_pixel)
  Image { width, height, pixels: List.filled(width * height, black) }
}

pub fn Image.at(self, x: Int, y: Int) -> Color { @pixels[y * @width + x] }

// Colors the pixels from what's known of the picture.
pub fn Image.develop(edit self, picture: Picture, palette: Palette) {
  exposure = Exposure.of(picture)
  @pixels.parallel_chunks(@width, (start, edit row) => {
    for x, edit pixel in row {
      pixel = average(picture, x, start / @width, exposure, palette)
    }
  })
}

fn average(picture: Picture, x: Int, y: Int, exposure: Exposure, palette: Palette) -> Color {
  var mean = black
  for n in 0..samples_per_pixel * samples_per_pixel {
    (right, down) = (n % samples_per_pixel, n / samples_per_pixel)
    color = match picture.best_at(x * samples_per_pixel + right, y * samples_per_pixel + down) {
      :escaped(count) => exposure.color(count, palette)
      :inside | :unknown => black
    }

    mean = mean.toward(color, 1.0 / F64(n + 1))
  }

  mean
}
