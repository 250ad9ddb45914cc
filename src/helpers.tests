import big { Integer }
import ./drawing { Drawing }
import ./fixed { Fixed }
import ./grid { Grid }
import ./image { Image }
import ./palette { Palette, black }
import ./place { Offset, Place }

// Returns `decimal * 2^bits`, rounded down.
fn scaled_up(decimal: Str, bits: Size) -> Integer {
  (whole, some(fraction)) = decimal.cut('.') else panic("there's no point")
  digits = Integer.parse_decimal("{whole}{fraction}") else panic("that isn't a number")
  division = digits.shl(bits).div_rem_floor(Integer.from_int(10).pow(fraction.size))
  division?.quotient else panic("a power of ten isn't 0")
}

// The ticks that are left to go at this depth, after arriving as near as could be 32 levels higher.
fn next_ticks(decimal: Str, depth: Size) -> Int {
  covered = if depth == 0 { Integer.from_int(0) } else { scaled_up(decimal, depth - 8).shl(32) }
  scaled_up(decimal, depth + 24).sub(covered).to_int() else panic("that's out of reach")
}

// Travels to these decimal coordinates, to within a tick.
pub fn place_near(re: Str, im: Str, depth: Size) -> Place {
  var place = Place.home().moved(Offset { re: 3 << 22, im: 0 }) else panic("0 is in reach")
  for level in 0..depth + 32 by 32 {
    ticks = Offset { re: next_ticks(re, level), im: next_ticks(im, level) }
    place = place.at_depth(level).moved(ticks) else panic("that's out of reach")
  }

  place.at_depth(depth)
}

// A small copy of the set, with period 41, which fills the view at depth 98.
pub fn deep_copy(depth: Size) -> Place {
  place_near(
    "-0.000000000000000399105769538507105274097",
    "1.000000000000001194092808772765616482608",
    depth,
  )
}

// One with period 451 at depth 1123, where distances are too small for an F64's exponent.
pub fn deeper_copy(depth: Size) -> Place {
  re = [
    "-0.000000000000000000000000000000000000000000000000000000000000000000000000000000000000000",
    "000000000000000000000000000000000000000000000000000000000000000000000000000000000029646421",
    "077484947659777347057560491533515968070742701621755635639134993186689322849445612914849619",
    "3375359904498493216694241180890433790933425585695234942535767638383113427427465364",
  ].join("")
  im = [
    "0.9999999999999999999999999999999999999999999999999999999999999999999999999999999999999999",
    "999999999999999999999999999999999999999999999999999999999999999999999999999999999405869107",
    "524529353740538895324345907763611560395467387274190101186080670061464018111365958708475873",
    "414089131754959868983269755413176522745338467875756222536148918079047837463122907",
  ].join("")
  place_near(re, im, depth)
}

pub fn finished(place: Place, grid: Grid) -> Drawing {
  var drawing = Drawing.new(place, grid)
  while not drawing.is_done { drawing.advance() }
  drawing
}

pub fn developed(drawing: Drawing, palette: Palette = :ocean) -> Image {
  var image = Image.blank(drawing.picture.grid)
  image.develop(drawing.picture, palette)
  image
}

// Goes by the pixels that the screen would show, and rounds down.
pub fn black_percent(drawing: Drawing) -> Int {
  image = developed(drawing)
  colors =
    List.filled_by(image.width * image.height, n => image.at(n % image.width, n / image.width))
  100 * colors.count(color => color == black) / colors.size
}

pub fn as_integer(number: Fixed) -> Integer {
  var units = Integer.from_int(number.whole)
  for word in number.fraction { units = units.shl(52).add_int(word) }
  units
}

// Whether the center is at these coordinates, to within a millionth of the picture's height.
pub fn is_near(place: Place, re: Str, im: Str) -> Bool {
  bits = 52 * place.re.words()
  [(place.re, re), (place.im, im)].all(((actual, expected)) => {
    gap = as_integer(actual).sub(scaled_up(expected, bits)).abs()
    gap.compare(Integer.from_int(1).shl(bits - place.depth - 20)) < 0
  })
}

// A complex number in the library's big integers, in units of `1 / 2^bits`.
type Big { re: Integer, im: Integer, bits: Size }

fn Big.plus(self, other: Big) -> Big {
  Big { re: @re.add(other.re), im: @im.add(other.im), bits: @bits }
}

fn Big.times(self, other: Big) -> Big {
  re = @re.mul(other.re).sub(@im.mul(other.im))
  Big { re: re.shr(@bits), im: @re.mul(other.im).add(@im.mul(other.re)).shr(@bits), bits: @bits }
}

fn Big.norm(self) -> Integer { @re.mul(@re).add(@im.mul(@im)) }

fn Big.over(self, other: Big) -> Big {
  top = @times(Big { ..other, im: other.im.neg() })
  parts = [top.re, top.im].map(part => {
    part.shl(2 * @bits).div_rem_floor(other.norm())?.quotient else panic("the divisor is 0")
  })

  Big { re: parts[0], im: parts[1], bits: @bits }
}

// Multiplies it by this many hundredths.
fn Big.percent(self, count: Int) -> Big {
  @times(Big {
    re: Integer.from_int((count << 30) / 100).shl(@bits - 30),
    im: Integer.from_int(0),
    bits: @bits,
  })
}

fn Big.iterated(self, c: Big, count: Size) -> Big {
  var z = copy self
  for _ in 0..count { z = z.times(z).plus(c) }
  z
}

// Checks that this place is on the heart of a copy, at its level. This shares no arithmetic with
// the program, and doesn't use its estimate of shape.
pub fn expect_true_copy(place: Place, period: Size) {
  bits = 52 * place.re.words()
  c = Big { re: as_integer(place.re), im: as_integer(place.im), bits }
  one = Big { re: Integer.from_int(1).shl(bits), im: Integer.from_int(0), bits }
  var z = copy c, by_c = copy one, by_z = copy one, closest = one.norm()
  for _ in 1..period {
    if z.norm().compare(closest) < 0 { closest = z.norm() }
    twice = z.plus(z)
    (by_c, by_z, z) = (twice.times(by_c).plus(one), twice.times(by_z), z.times(z).plus(c))
  }

  // The orbit returns to 0, and no sooner. In units of the copy's size, c is `z * by_z` off.
  expect z.norm().shl(40).compare(closest) < 0
  expect z.times(by_z).norm().shl(60).compare(one.norm()) < 0

  // Its size is 1 over `by_c * by_z`, so here it looks over half as large as the set, and no
  // larger.
  smallness = by_c.times(by_z).norm().shr(2 * (bits + place.depth))
  expect smallness.to_int() is some(square) and 1 <= square < 4

  // Near 0, one period acts as w → w² on w = z * by_z, which has another fixed point near w = 1.
  // That's where a bud meets the body that it grows on, so there it has a shorter period.
  var root = one.over(by_z)
  for _ in 0..12 {
    var end = copy root, slope = copy one
    for _ in 0..period {
      (slope, end) = (end.plus(end).times(slope), end.times(end).plus(c))
    }

    root = root.plus(end.plus(root.percent(-100)).over(one.plus(slope.percent(-100))))
  }

  back = root.percent(-100)
  expect root.times(by_z).plus(one.percent(-100)).norm().shl(2).compare(one.norm()) < 0
  var next = copy root
  for steps in 1..=period {
    next = next.iterated(c, 1)
    is_back = next.plus(back).times(by_z).norm().shl(40).compare(one.norm()) < 0
    expect is_back == (steps == period)
  }
}
