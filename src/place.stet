// Where the viewer is: an exact center and a depth, whatever the terminal's size.
import json { Json }
import ./fixed { Fixed, is_equal, unit_of, units, units_are_unique, weight, word_bits }
import ./point { Point }

// Distances within a view are whole numbers of ticks, and this many bits of them make up
// `1 / 2^depth`.
const tick_bits = 24

// The bits that are kept below a tick, to absorb the rounding in a long orbit.
const spare_bits = 40

// The center stays less than this far from 0 on each axis. The whole set is within 2.
const reach = 3

// A distance in ticks, to the right and upward.
pub data Offset { re: Int, im: Int }

// The magnification is `2^depth`. Zooming out keeps the center's words, so there may be more of
// them than the depth needs.
pub type Place { pub readonly re: Fixed, pub readonly im: Fixed, pub readonly depth: Size }
  claim @re.fraction.size == @im.fraction.size, "has coordinates of different lengths"
  claim @re.fraction.size * word_bits >= @depth + tick_bits + spare_bits,
    "has too few digits for its depth"
  claim is_in_reach(@re) and is_in_reach(@im), "is too far from the set"

pub Place is Json

fn is_in_reach(coordinate: Fixed) -> Bool { -reach <= coordinate.whole < reach }

pub fn words_for(depth: Size) -> Size { (depth + tick_bits + spare_bits).ceil_div(word_bits) }

// The whole set, centered on -0.75.
pub fn Place.home() -> Place {
  Place { re: Fixed.of_ratio(-3, 2, words_for(0)), im: Fixed.zero(words_for(0)), depth: 0 }
}

// Returns none if that's too far from the set, or hasn't just the words that the depth needs.
pub fn Place.at(center: Point, depth: Size) -> Place? {
  Point { re, im } = center
  if re.words() != words_for(depth) or im.words() != re.words() { return none }
  if is_in_reach(re) and is_in_reach(im) { Place { re, im, depth } } else { none }
}

// Unlike `==`, this doesn't mind the spare words that a trip deeper down leaves behind.
pub fn Place.is_same_view(self, other: Place) -> Bool {
  claim result == (@depth == other.depth and is_equal(@re, other.re) and is_equal(@im, other.im))

  @depth == other.depth and @re.has_same_value(other.re) and @im.has_same_value(other.im)
}

// A tick is `1 / 2^tick_shift`.
pub fn Place.tick_shift(self) -> Size { @depth + tick_bits }

// How many words of fraction it takes to draw this place.
pub fn Place.words_needed(self) -> Size {
  claim result * word_bits >= @tick_shift() + 40

  words_for(@depth)
}

pub fn Place.center(self, words: Size) -> Point {
  Point { re: @re.with_words(words), im: @im.with_words(words) }
}

// Returns the exact point at this offset from the center.
pub fn Place.point(self, offset: Offset) -> Point {
  claim units(result.re) == units(@re) + offset.re * unit_of(@tick_shift(), @re.words())
  claim units(result.im) == units(@im) + offset.im * unit_of(@tick_shift(), @im.words())

  Point {
    re: @re.plus(Fixed.of_ratio(offset.re, @tick_shift(), @re.words())),
    im: @im.plus(Fixed.of_ratio(offset.im, @tick_shift(), @im.words())),
  }
}

// Returns none if that would leave the set too far behind.
pub fn Place.moved(self, offset: Offset) -> Place? {
  claim if result is some(to) {
    Point { re: to.re, im: to.im } == @point(offset) and to.depth == @depth
  }

  claim if offset.re == 0 and offset.im == 0 { result == self }
  claim (result is not none)
    == (-3 <= @point(offset).re.whole < 3 and -3 <= @point(offset).im.whole < 3)

  Point { re, im } = @point(offset)
  proof if offset.re == 0 and offset.im == 0 {
    units_are_unique(re, @re)
    units_are_unique(im, @im)
  }

  if is_in_reach(re) and is_in_reach(im) { Place { re, im, depth: @depth } } else { none }
}

pub fn Place.at_depth(self, depth: Size) -> Place {
  // The center stays exactly where it is, and on the way out it keeps its very words.
  claim result.depth == depth and result.re.words() >= @re.words()
  claim units(result.re) == units(@re) * weight(result.re.words() - @re.words())
  claim units(result.im) == units(@im) * weight(result.im.words() - @im.words())
  claim if depth <= @depth { result.re == @re and result.im == @im }

  words = max(@re.words(), words_for(depth))
  Place { re: @re.with_words(words), im: @im.with_words(words), depth }
}
