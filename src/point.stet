// Complex numbers in long fixed point, with as many digits as a deep view or a small copy needs.
import ./fixed { Fixed, word_bits }
import ./scaled { Scaled }

// Both parts have the same number of words, and so must any two points that are combined.
pub data Point { re: Fixed, im: Fixed }

// The number must be less than 2⁵² in size. Digits beyond the last word are lost.
pub fn Point.of_scaled(number: Scaled, words: Size) -> Point {
  shift = min(word_bits - number.exponent, words * word_bits)
  (re, im) = number.shifted(shift).to_floats()
  Point { re: Fixed.of_ratio(whole(re), shift, words), im: Fixed.of_ratio(whole(im), shift, words) }
}

fn whole(part: F64) -> Int { part.to_int() else panic("it has a word's bits at most") }

pub fn Point.to_scaled(self) -> Scaled { Scaled.of_fixed(@re, @im) }
pub fn Point.words(self) -> Size { @re.words() }

pub fn Point.with_words(self, words: Size) -> Point {
  Point { re: @re.with_words(words), im: @im.with_words(words) }
}

// This goes to the nearest, so a part that's a hair below 0 becomes exactly 0.
pub fn Point.rounded(self, words: Size) -> Point {
  require words < @words()

  half = Fixed.of_ratio(1, words * word_bits + 1, @words())
  @plus(Point { re: half, im: half }).with_words(words)
}

pub fn Point.plus(self, other: Point) -> Point {
  Point { re: @re.plus(other.re), im: @im.plus(other.im) }
}

pub fn Point.minus(self, other: Point) -> Point {
  Point { re: @re.minus(other.re), im: @im.minus(other.im) }
}

pub fn Point.squared(self) -> Point {
  Point { re: @re.plus(@im).times(@re.minus(@im)), im: @re.plus(@re).times(@im) }
}

pub fn Point.times(self, other: Point) -> Point {
  Point {
    re: @re.times(other.re).minus(@im.times(other.im)),
    im: @re.times(other.im).plus(@im.times(other.re)),
  }
}

fn Point.shifted_up(self, bits: Size) -> Point {
  Point { re: @re.shifted_up(bits), im: @im.shifted_up(bits) }
}

// The divisor may be tiny, but mustn't be 0, or much smaller than this number.
pub fn Point.over(self, divisor: Point) -> Point {
  shift = max(-divisor.to_scaled().exponent, 0)
  bottom = divisor.shifted_up(shift)
  estimate = Scaled(1.0, 0.0).over(bottom.to_scaled()) else panic("the divisor is 0")

  // Each round of Newton's method doubles the bits of the reciprocal that are right.
  two = Point.of_scaled(Scaled(2.0, 0.0), @words())
  var reciprocal = Point.of_scaled(estimate, @words()), bits = 48
  while bits < @words() * word_bits {
    reciprocal = reciprocal.times(two.minus(bottom.times(reciprocal)))
    bits *= 2
  }

  @shifted_up(shift).times(reciprocal)
}
