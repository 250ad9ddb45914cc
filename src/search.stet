// Looks for the copy of the lowest period in a view, in slices that can go between keystrokes.
//
// Scouts are spread over the picture, and their orbits are followed in step. After n iterations, a
// scout whose z would come to 0 for some c close by has probably seen a heart of period n. Each
// such guess is homed in on before the scouts go further.
import ./deep_orbit { DeepOrbit }
import ./grid { Grid }
import ./orbit { Fuel, caught_exponent, has_escaped }
import ./place { Place }
import ./reference { Reference, step_fuel }
import ./scaled { Count, Scaled }
import ./slopes { Slopes }
import ./small_copy { Homing, Period, SmallCopy }

// About this many, whatever the terminal's size.
const scout_count = 600

// What a scout's iteration costs.
const scout_fuel = 30

// It's gone once its orbit has escaped, or been caught by a cycle.
type Scout { orbit: DeepOrbit, slopes: Slopes = Slopes(), is_gone: Bool = false }

// A heart may be within `doubt` ticks of this offset from the center.
type Guess { offset: Scaled, doubt: F64 }

pub type Status = searching | over

// `period` is how far the scouts have come, and `reach` is how near a heart has to be for one to
// report it. `best` is the answer, once the search is over. The last of the `guesses` is the
// nearest to the center.
pub type Search {
  pub readonly place: Place,
  pub readonly grid: Grid,
  pub readonly longest: Period,
  pub readonly best: SmallCopy? = none,
  reference: Reference,
  scouts: List<Scout>,
  reach: Scaled,
  period: Period = 1,
  guesses: List<Guess> = [],
  homing: Homing? = none,
}
  claim if @best is some(found) { is_wanted(found, @place, @grid, @longest) }

pub fn is_wanted(found: SmallCopy, place: Place, grid: Grid, longest: Period) -> Bool {
  found.period <= longest
    and found.place.depth >= place.depth + 2
    and found.seen_from(place, grid) is some((right, down))
    and 2 * right.abs() < grid.width
    and 2 * down.abs() < grid.height
}

// It looks for periods up to `longest`.
pub fn Search.new(place: Place, grid: Grid, longest: Period) -> Search {
  claim result.place == place and result.grid == grid and result.longest == longest

  // Each scout is in the middle of a square that's this many ticks wide, and one is at the center.
  side = (grid.size() * 1024 / scout_count).isqrt() * grid.pitch / 32 + 1
  columns = (grid.width * grid.pitch / side + 1) / 2
  rows = (grid.height * grid.pitch / side + 1) / 2
  var scouts = List<Scout>()
  for row in -rows..=rows {
    for column in -columns..=columns {
      offset = Scaled.of_counts(Count(column * side), Count(row * side), -place.tick_shift())
      scouts.push(Scout { orbit: DeepOrbit(offset) })
    }
  }

  reach = Scaled(0.8 * F64(side), 0.0, -place.tick_shift())
  Search { place, grid, longest, reference: Reference.new(place), scouts, reach }
}

// Does one slice of the work. The answer is the same however the work is sliced.
pub fn Search.advance(edit self, allowance: Fuel) -> Status {
  claim @place == old @place and @grid == old @grid and @longest == old @longest

  var fuel = allowance
  while fuel > 0 {
    if @homing is not none {
      @home_in(edit fuel)
    } else if @guesses.pop() is some(guess) {
      if @is_worth_trying(guess) { @homing = Homing.new(@place, guess.offset, @period) }
      fuel -= step_fuel(@place.words_needed())
    } else if @best is not none or not @can_go_on() {
      return :over
    } else {
      @send_scouts_on(edit fuel)
    }
  }

  :searching
}

// A heart's orbit stays within 2 of 0, so a copy's level is less than 4 times its period. That ends
// a search at once where even one iteration would take most of a second.
fn Search.can_go_on(self) -> Bool {
  not @scouts.is_empty() and @period < @longest and @place.depth < 4 * @longest
}

fn Search.home_in(edit self, edit fuel: Fuel) {
  edit homing = @homing else return
  match homing.step(edit fuel) {
    :under_way => return
    :lost => {}
    :found(found) => {
      is_nearest = @best is not some(other) or @distance(found) < @distance(other)
      if is_nearest and is_wanted(found, @place, @grid, @longest) { @best = found }
    }
  }

  @homing = none
}

// Deep down, homing takes seconds, so it isn't spent on a heart that can't be the answer.
fn Search.is_worth_trying(self, guess: Guess) -> Bool {
  (re, im) = guess.offset.shifted(@place.tick_shift()).to_floats()
  if re.abs() - guess.doubt > F64(@grid.width / 2 * @grid.pitch) { return false }
  if im.abs() - guess.doubt > F64(@grid.height / 2 * @grid.pitch) { return false }

  found = @best else return true
  is_another = in_ticks(found.offset_from(@place).minus(guess.offset), @place) > guess.doubt
  is_another and re.hypot(im) - guess.doubt < @distance(found)
}

fn in_ticks(offset: Scaled, place: Place) -> F64 { offset.shifted(place.tick_shift()).size() }

fn Search.distance(self, found: SmallCopy) -> F64 { in_ticks(found.offset_from(@place), @place) }

// Takes every scout through one more iteration.
fn Search.send_scouts_on(edit self, edit fuel: Fuel) {
  fuel -= step_fuel(@place.words_needed()) + scout_fuel * @scouts.size
  @period += 1
  while not @reference.is_ready(@period) { @reference.extend(@period, 1) }

  for edit scout in @scouts {
    scout.slopes.step(scout.orbit.step(@reference))
    z = scout.orbit.z(@reference)
    scout.is_gone = has_escaped(z) or scout.slopes.by_z.exponent < caught_exponent
    if scout.slopes.near_miss(z, @reach) is some((miss, bend)) {
      doubt = 2.0 * bend * in_ticks(miss, @place)
      @guesses.push(Guess { offset: scout.orbit.offset.minus(miss), doubt })
    }
  }

  @scouts.retain(scout => not scout.is_gone)
  @guesses.sort_by(guess => -in_ticks(guess.offset, @place))
}
