// Following the orbit of a point that floats can't tell from the view's center.
//
// If the center's orbit is Z, and the point is `offset` away, then its own orbit is Z + d, where
// each step takes d to (2Z + d)·d + offset. That needs few digits however deep the view is. The
// digits would be lost where Z + d is smaller than d, so there d becomes the whole of z, and the
// center's orbit is followed again from its start at 0.
import ./jumps { Jump, steps_to_next_jump }
import ./orbit { Fuel, Outcome, caught_exponent, escape_norm, escaped_after }
import ./reference { Reference }
import ./scaled { Scaled }

// Plain floats are used while d is above 2 to this power, so that its square can't underflow.
const least_float_exponent = -300
const least_float_norm = 1.0.ldexp(2 * least_float_exponent)

const float_step_fuel = 2
const scaled_step_fuel = 12

// `at` is the position in the center's orbit that `difference` is measured from, and the size of
// `stretch` is the factor by which the orbit has spread its neighborhood.
pub type DeepOrbit {
  pub readonly offset: Scaled,
  difference: Scaled,
  at: Size = 1,
  iterations: Size = 1,
  stretch: Scaled = Scaled(1.0, 0.0),
}

pub fn DeepOrbit.new(offset: Scaled) -> DeepOrbit { DeepOrbit { offset, difference: offset } }

// How many times a deep orbit has been moved on: by a jump, one iteration, or up to 16 in floats.
pub spec fn deep_rounds() -> Int {
  DeepOrbit.take_jump.calls.size
    + DeepOrbit.step_scaled.calls.size
    + DeepOrbit.step_in_floats.calls.size
}

pub fn DeepOrbit.run(edit self, reference: Reference, limit: Size, edit fuel: Fuel) -> Outcome {
  require reference.is_ready(limit)

  // It pays for each round, and stops within one of running out.
  claim 12 * deep_rounds() <= old fuel - fuel
  claim if old fuel > 0 { fuel > -50 }

  loop {
    invariant 12 * deep_rounds() <= old fuel - fuel

    z = @z(reference)
    norm = z.norm()
    if norm > escape_norm { return escaped_after(@iterations, norm) }
    if @stretch.exponent < caught_exponent { return :inside }
    if @iterations >= limit { return :undecided }
    if fuel <= 0 { return :paused }

    @keep_digits(reference, z)
    if reference.jumps.longest(@at, limit - @iterations, @difference, @offset) is some(jump) {
      @take_jump(jump)
    } else if @difference.exponent > least_float_exponent {
      fuel -= float_step_fuel * @step_in_floats(reference.points, limit)
    } else {
      @step_scaled(reference.points[@at], z)
    }

    fuel -= scaled_step_fuel
  }
}

pub inline fn DeepOrbit.z(self, reference: Reference) -> Scaled {
  reference.points[@at].plus(@difference)
}

inline fn DeepOrbit.keep_digits(edit self, reference: Reference, z: Scaled) {
  if @at == reference.points.size - 1 or z.is_smaller_than(@difference) {
    (@difference, @at) = (z, 0)
  }
}

// Takes just one iteration, for a caller that needs every z. Returns the one that it started from.
pub fn DeepOrbit.step(edit self, reference: Reference) -> Scaled {
  require reference.is_ready(@iterations + 1)

  z = @z(reference)
  @keep_digits(reference, z)
  @step_scaled(reference.points[@at], z)
  z
}

fn DeepOrbit.take_jump(edit self, jump: Jump) {
  @difference = jump.apply(@difference, @offset)
  @stretch = @stretch.times(jump.slope)
  @at += jump.steps
  @iterations += jump.steps
}

// Since 2Z + d is Z + z, this takes both.
fn DeepOrbit.step_scaled(edit self, center: Scaled, z: Scaled) {
  @difference = center.plus(z).times(@difference).plus(@offset)
  @stretch = @stretch.times(z).doubled()
  @at += 1
  @iterations += 1
}

// Takes at least one step, and stops as soon as `run` has something to see to. Returns how many it
// took.
fn DeepOrbit.step_in_floats(edit self, points: [Scaled], limit: Size) -> Size {
  claim result <= 16 and @iterations == old @iterations + result

  (offset_re, offset_im) = @offset.to_floats()
  most = min(steps_to_next_jump(@at), min(limit - @iterations, points.size - 1 - @at))
  var d = @difference.to_floats(), stretch = 1.0, steps = 0
  while steps < most {
    center = points[@at + steps].to_floats()
    (re, im) = (center.0 + d.0, center.1 + d.1)
    norm = re * re + im * im
    d_norm = d.0 * d.0 + d.1 * d.1
    if steps > 0 and (norm > escape_norm or norm < d_norm or d_norm < least_float_norm) { break }

    (sum_re, sum_im) = (2.0 * center.0 + d.0, 2.0 * center.1 + d.1)
    d = (sum_re * d.0 - sum_im * d.1 + offset_re, sum_re * d.1 + sum_im * d.0 + offset_im)
    stretch *= 4.0 * norm
    steps += 1
  }

  @difference = Scaled(d.0, d.1)
  @stretch = @stretch.times(Scaled(stretch.sqrt(), 0.0))
  @at += steps
  @iterations += steps
  steps
}
