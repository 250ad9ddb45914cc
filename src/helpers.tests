import big { Integer }
import ./drawing { Drawing }
import ./grid { Grid }
import ./image { Image }
import ./palette { black }
import ./place { Offset, Place }

// Returns `decimal * 2^bits`, rounded down.
fn scaled_up(decimal: Str, bits: Size) -> Integer {
  (whole, some(fraction)) = decimal.cut('.') else panic("there's no point")
  digits = Integer.parse_decimal("{whole}{fraction}") else panic("that isn't a number")
  division = digits.shl(bits).div_rem_floor(Integer.from_int(10).pow(fraction.size))
  division?.quotient else panic("a power of ten isn't 0")
}

// The ticks that are left to go at this depth, after arriving as near as could be 32 levels higher.
fn next_ticks(decimal: Str, depth: Size) -> Int {
  covered = if depth == 0 { Integer.from_int(0) } else { scaled_up(decimal, depth - 8).shl(32) }
  scaled_up(decimal, depth + 24).sub(covered).to_int() else panic("that's out of reach")
}

// Travels to these decimal coordinates, to within a tick.
pub fn place_near(re: Str, im: Str, depth: Size) -> Place {
  var place = Place.home().moved(Offset { re: 3 << 22, im: 0 }) else panic("0 is in reach")
  for level in 0..depth + 32 by 32 {
    ticks = Offset { re: next_ticks(re, level), im: next_ticks(im, level) }
    place = place.at_depth(level).moved(ticks) else panic("that's out of reach")
  }

  place.at_depth(depth)
}

// A small copy of the set, with period 41, which fills the view at depth 98.
pub fn deep_copy(depth: Size) -> Place {
  place_near(
    "-0.000000000000000399105769538507105274097",
    "1.000000000000001194092808772765616482608",
    depth,
  )
}

// One with period 451 at depth 1123, where distances are too small for an F64's exponent.
pub fn deeper_copy(depth: Size) -> Place {
  re = [
    "-0.000000000000000000000000000000000000000000000000000000000000000000000000000000000000000",
    "000000000000000000000000000000000000000000000000000000000000000000000000000000000029646421",
    "077484947659777347057560491533515968070742701621755635639134993186689322849445612914849619",
    "3375359904498493216694241180890433790933425585695234942535767638383113427427465364",
  ].join("")
  im = [
    "0.9999999999999999999999999999999999999999999999999999999999999999999999999999999999999999",
    "999999999999999999999999999999999999999999999999999999999999999999999999999999999405869107",
    "524529353740538895324345907763611560395467387274190101186080670061464018111365958708475873",
    "414089131754959868983269755413176522745338467875756222536148918079047837463122907",
  ].join("")
  place_near(re, im, depth)
}

pub fn finished(place: Place, grid: Grid) -> Drawing {
  var drawing = Drawing.new(place, grid)
  while not drawing.is_done { drawing.advance() }
  drawing
}

// Goes by the pixels that the screen would show, and rounds down.
pub fn black_percent(drawing: Drawing) -> Int {
  var image = Image.blank(drawing.picture.grid)
  image.develop(drawing.picture, :ocean)
  colors =
    List.filled_by(image.width * image.height, n => image.at(n % image.width, n / image.width))
  100 * colors.count(color => color == black) / colors.size
}
