// Small copies of the set, and homing in on the heart of one from a guess.
//
// Each try follows the orbit for one period, in fixed point, and then corrects the guess by how far
// that ended from 0. The numbers grow as long as the copy turns out to need.
import ./fixed { word_bits }
import ./grid { Grid }
import ./orbit { Fuel, has_escaped }
import ./place { Place, words_for }
import ./point { Point }
import ./reference { step_fuel }
import ./scaled { Scaled }
import ./slopes { Slopes }

pub const max_period = 100_000
pub type Period = Int where 1 <= it <= max_period

// `place` is centered on its heart, at its level. Only homing can make one.
pub type SmallCopy { pub readonly place: Place, pub readonly period: Period }

// How far its heart is from the center of a place.
pub fn SmallCopy.offset_from(self, place: Place) -> Scaled {
  words = max(@place.re.words(), place.re.words())
  @place.center(words).minus(place.center(words)).to_scaled()
}

// Returns the sample that's nearest to its heart, counted right and down from the center. It's none
// if that's millions of screens away.
pub fn SmallCopy.seen_from(self, place: Place, grid: Grid) -> (Int, Int)? {
  ticks = @offset_from(place).shifted(place.tick_shift())
  if ticks.exponent > 50 { return none }

  (re, im) = ticks.to_floats()
  (try (re / F64(grid.pitch)).round().to_int(), try (-im / F64(grid.pitch)).round().to_int())
}

// `lost` also covers arriving at a bud, or at the heart of a shorter period.
pub type Progress = found(SmallCopy) | lost | under_way

// The orbit of `c` so far. `closest` is the exponent of its smallest z before this one.
type Try { c: Point, z: Point, slopes: Slopes = Slopes(), iterations: Size = 1, closest: Int = 0 }

fn Try.new(c: Point) -> Try { Try { c, z: c } }

pub type Homing { period: Period, current: Try, last: Try? = none }

// The guess is `offset` from the center of this place.
pub fn Homing.new(place: Place, offset: Scaled, period: Period) -> Homing {
  words = place.words_needed() + 1
  Homing { period, current: Try(place.center(words).plus(Point.of_scaled(offset, words))) }
}

// The slopes cost about this much in each iteration, and a correction as much as so many
// iterations.
const slopes_fuel = 20
const correction_steps = 50

// Takes one iteration, or makes one correction.
pub fn Homing.step(edit self, edit fuel: Fuel) -> Progress {
  claim fuel < old fuel
  claim @period == old @period
  claim if result is :found(found) { found.period == @period }

  z = @current.z.to_scaled()
  cost = step_fuel(@current.c.words()) + slopes_fuel
  fuel -= cost
  if has_escaped(z) { return :lost }
  if @current.iterations >= @period {
    fuel -= correction_steps * cost
    return @finish_try(z)
  }

  edit current = @current
  current.closest = min(current.closest, z.exponent)
  current.slopes.step(z)
  current.z = current.z.squared().plus(current.c)
  current.iterations += 1
  :under_way
}

fn Homing.finish_try(edit self, z: Scaled) -> Progress {
  miss = @current.slopes.miss(z) else return :lost
  level = @current.slopes.level() else return :lost
  if miss.exponent > 1 { return :lost }  // That's as far as from one end of the set to the other.

  // One word more than the copy's place has takes up the rounding along the orbit.
  words = words_for(level)
  if @current.c.words() > words and miss.exponent < -words * word_bits - 4 {
    found = @current.as_copy(z, miss, level, @period) else return :lost
    return :found(found)
  }

  correction = if @last is some(last) {
    // A try that's no better than this is wandering.
    if not z.doubled().is_smaller_than(last.z.to_scaled()) { return :lost }

    // A float's slope only gains a word for each try. The line through two tries gains ever more.
    @current.z.over(@current.z.minus(last.z)).times(@current.c.minus(last.c))
  } else {
    Point.of_scaled(miss, @current.c.words())
  }

  c = @current.c.minus(correction)
  if c.words() > words {
    @last = replace(edit @current, Try(c))
  } else {
    (@current, @last) = (Try(c.with_words(words + 1)), none)
  }

  :under_way
}

// If the orbit had a shorter period, it would have come about as near to 0 before.
const closer_bits = 32

// Says what a try has arrived at, once it's right to the last digit.
fn Try.as_copy(self, z: Scaled, miss: Scaled, level: Size, period: Period) -> SmallCopy? {
  if z.exponent > @closest - closer_bits or not @slopes.is_cardioid() { return none }

  // What's left of the miss could tip the rounding, and a bookmark of this copy has to be the same
  // view wherever the search began.
  heart = @c.minus(Point.of_scaled(miss, @c.words())).rounded(words_for(level))
  SmallCopy { place: try Place.at(heart, level), period }
}
