// Following one point's orbit, z → z² + c, in ordinary floats. An orbit can stop after any step and
// carry on later.
import ./scaled { Scaled }

// An orbit has escaped once |z|² passes this. A large radius makes the colors blend smoothly.
pub const escape_norm = 65_536.0

pub fn has_escaped(z: Scaled) -> Bool { z.norm() > escape_norm }

// An orbit that shrinks its neighborhood to 2 to this power has been caught by a cycle, so its
// point is in the set. One that escapes shrinks it to about 1 / iterations² at the least.
pub const caught_exponent = -50
const caught_norm = 1.0.ldexp(2 * caught_exponent)

// How much more work may be done before the keys get a turn. One unit is about one float iteration.
pub type Fuel = Int

// `escaped` has the number of iterations, with a fraction that varies smoothly between points.
// `undecided` means that the limit on iterations was reached, and `paused` that the fuel ran out.
pub type Outcome = escaped(F64) | inside | undecided | paused

pub fn escaped_after(iterations: Size, norm: F64) -> Outcome {
  :escaped(F64(iterations) + 1.0 - (0.5 * norm.log2()).log2())
}

// `stretch` is the square of the factor by which the orbit has spread its neighborhood.
pub type FloatOrbit { pub readonly c: (F64, F64), z: (F64, F64), iterations: Size, stretch: F64 }

pub fn FloatOrbit.new(c: (F64, F64)) -> FloatOrbit {
  FloatOrbit { c, z: c, iterations: 1, stretch: 1.0 }
}

pub inline fn iterate(re: F64, im: F64, c: (F64, F64)) -> (F64, F64) {
  (re * re - im * im + c.0, 2.0 * re * im + c.1)
}

pub fn FloatOrbit.run(edit self, limit: Size, edit fuel: Fuel) -> Outcome {
  // It pays for each iteration, and stops when the fuel runs out.
  claim iterate.calls.size == old fuel - fuel
  claim if old fuel >= 0 { fuel >= 0 }

  var re = @z.0, im = @z.1, iterations = @iterations, stretch = @stretch
  var norm = re * re + im * im
  stop = min(limit, iterations + fuel)
  while iterations < stop and norm <= escape_norm and stretch >= caught_norm {
    stretch *= 4.0 * norm
    (re, im) = iterate(re, im, @c)
    norm = re * re + im * im
    iterations += 1
  }

  fuel -= iterations - @iterations
  (@z, @iterations, @stretch) = ((re, im), iterations, stretch)
  if norm > escape_norm { return escaped_after(iterations, norm) }
  if stretch < caught_norm { return :inside }
  if iterations >= limit { :undecided } else { :paused }
}
