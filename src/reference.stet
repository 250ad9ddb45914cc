// The orbit of a deep view's center, worked out in long fixed point. Every sample then follows only
// its small difference from this orbit (deep_orbit.stet).
import ./fixed { Fixed, spare_words, unit_of, units, weight, word_bits }
import ./jumps { Jumps }
import ./orbit { Fuel, has_escaped }
import ./place { Place }
import ./point { Point }
import ./scaled { Scaled }

// `points[n]` is z after n iterations, rounded, and `z` is the last of them in full.
pub type Reference {
  pub readonly points: List<Scaled>,
  pub readonly jumps: Jumps = Jumps.new(),
  c: Point,
  z: Point,
  has_escaped: Bool = false,
}

// Whether this is the orbit of that place's center.
pub spec fn Reference.is_of(self, place: Place) -> Bool {
  stands_for(@c.re, place.re, place.tick_shift())
    and stands_for(@c.im, place.im, place.tick_shift())
}

// A coordinate that's cut short still has 40 bits below a tick, and every one of them is right.
spec fn stands_for(cut: Fixed, full: Fixed, tick_shift: Size) -> Bool {
  lost = units(full) - units(cut) * weight(full.words() - cut.words())
  cut.words() <= full.words()
    and cut.words() * word_bits >= tick_shift + 40
    and 0 <= lost * (1 << 40) < unit_of(tick_shift, full.words())
}

pub fn Reference.new(place: Place) -> Reference {
  claim result.is_of(place)

  proof spare_words(place.tick_shift(), place.words_needed(), place.re.words())
  c = place.center(place.words_needed())
  Reference { points: [Scaled(0.0, 0.0), c.to_scaled()], c, z: c }
}

// Returns whether samples can follow it for this many iterations.
pub fn Reference.is_ready(self, limit: Size) -> Bool { @has_escaped or @points.size > limit }

// What one iteration costs in numbers of this length.
pub fn step_fuel(words: Size) -> Fuel { 60 + 10 * words + words * words / 3 }

// Takes at least one step, unless it's ready.
pub fn Reference.extend(edit self, limit: Size, allowance: Fuel) {
  claim @c == old @c

  // Long numbers get fewer steps. Only the last one may go over the allowance.
  claim (Reference.step.calls.size - 1) * (60 + @c.words() * @c.words() / 3) <= max(allowance, 0)

  for taken in 0..allowance.ceil_div(step_fuel(@c.words())) {
    invariant Reference.step.calls.size == taken

    if @is_ready(limit) { return }
    @step()
  }
}

fn Reference.step(edit self) {
  @z = @z.squared().plus(@c)
  point = @z.to_scaled()
  @points.push(point)
  @jumps.follow(@points)
  @has_escaped = has_escaped(point)
}
