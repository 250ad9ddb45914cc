// Paints an image in half blocks, in colors that the terminal can show.
import colors { ColorSupport }
import extra/tui { Frame, Style }
import ./image { Image }

const dark_gray = tui.Color.numbered(8)

// Each cell shows two pixels: the upper as a half block, and the lower as its background.
pub fn paint(edit frame: Frame, image: Image, support: ColorSupport) {
  for row in 0..image.height / 2 {
    for column in 0..image.width {
      upper = pixel_color(image, column, 2 * row, support)
      lower = pixel_color(image, column, 2 * row + 1, support)
      frame.put(column, row, "▀", Style { color: upper, background: lower })
    }
  }
}

// Black is kept for the set, so where the outside would be rounded to it, that's dark gray instead.
fn pixel_color(image: Image, x: Int, y: Int, support: ColorSupport) -> tui.Color {
  color = image.at(x, y)
  (red, green, blue) = (level(color.red), level(color.green), level(color.blue))
  if support is :ansi16 and image.is_outside(x, y) and is_black_in_16(red, green, blue) {
    return dark_gray
  }

  :rgb(red, green, blue)
}

// This is how tui rounds a color: one with little hue is a gray, and the darkest gray is black.
fn is_black_in_16(red: u8, green: u8, blue: u8) -> Bool {
  brightest = max(red, max(green, blue))
  brightest < 64 and brightest - min(red, min(green, blue)) < 24
}

fn level(part: F32) -> u8 { u8((F64(part) + 0.5).to_int_clamped(0, 255)) }
