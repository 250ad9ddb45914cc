// Measures how varied each part of a picture is.
//
// A part is varied if its pixels are spread over many shades. It also needs an edge somewhere,
// since a smooth slope has shades too, but nothing in it to dive into.
import ./grid { samples_per_pixel }
import ./palette { Exposure }
import ./picture { Picture, Sample }

// How many shades are told apart between one color of a palette and the next.
const shades_per_color = 3.0

// Escape times only change this much per sample within a few samples of the set.
const edge_contrast = 0.5

// A part's middle, in samples from the center of the view. A variety of 0 means featureless.
pub data Part { right: Int, down: Int, variety: Size }

type Pixel { shade: Int?, is_edge: Bool }

// Returns overlapping squares that cover the picture, each about a quarter of its shorter side.
//
// The most shades of all are on the set's very shore, but a dive that hugs it doubles its
// iterations at each level, and soon turns to noise and stalls. So a pixel that took more than
// `allowance` iterations adds no shade, unless it's among the quicker three quarters of the view.
pub fn survey(picture: Picture, allowance: Size) -> List<Part> {
  width = picture.grid.width / samples_per_pixel
  height = picture.grid.height / samples_per_pixel
  pixels = measure_pixels(picture, width, height, allowance)
  step = min(width, height).ceil_div(8)
  var parts = List<Part>()
  for top in 0..height by step {
    for left in 0..width by step {
      (right, bottom) = (min(left + 2 * step, width), min(top + 2 * step, height))
      var covered = List<Pixel>()
      for y in top..bottom { covered.extend(pixels[y * width + left..y * width + right]) }
      parts.push(Part {
        right: ((left + right) / 2 - width / 2) * samples_per_pixel,
        down: ((top + bottom) / 2 - height / 2) * samples_per_pixel,
        variety: variety(covered),
      })
    }
  }

  parts
}

fn measure_pixels(picture: Picture, width: Size, height: Size, allowance: Size) -> List<Pixel> {
  exposure = Exposure.of(picture)
  slowest = max(F64(allowance), exposure.upper_quartile())
  List.filled_by(width * height, n => Pixel {
    shade: shade(picture.pixel_samples(n % width, n / width), exposure, slowest),
    is_edge: is_edge(picture, n % width * samples_per_pixel, n / width * samples_per_pixel),
  })
}

// Returns none for a pixel that touches the set or is too slow to count.
fn shade(samples: [Sample], exposure: Exposure, slowest: F64) -> Int? {
  var total = 0.0
  for sample in samples {
    :escaped(count) = sample else return none
    if count > slowest { return none }
    total += exposure.position(count)
  }

  mean = total / F64(samples.size)
  (shades_per_color * mean).to_int() else panic("an escape time is finite")
}

// Compares a sample with the nearest that have been taken to its right and below it.
fn is_edge(picture: Picture, x: Int, y: Int) -> Bool {
  (here, gap) = (picture.best_at(x, y), picture.blur)
  (x + gap < picture.grid.width and contrasts(here, picture.best_at(x + gap, y), gap))
    or (y + gap < picture.grid.height and contrasts(here, picture.best_at(x, y + gap), gap))
}

fn contrasts(one: Sample, other: Sample, gap: Size) -> Bool {
  match (one, other) {
    (:escaped(a), :escaped(b)) => (a - b).abs() >= edge_contrast * F64(gap)
    (:escaped(_), :inside) | (:inside, :escaped(_)) => true
    else => false
  }
}

// Each shade adds the square root of its area, so more shades count for more than larger ones.
fn variety(pixels: [Pixel]) -> Size {
  if not pixels.any(pixel => pixel.is_edge) { return 0 }

  var areas = Map<Int, Int>()
  for pixel in pixels {
    if pixel.shade is some(shade) { areas.increment(shade) }
  }

  1 + areas.values().sum(area => (area << 16).isqrt())
}
