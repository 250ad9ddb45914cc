// How an orbit's z responds to small changes. That tells how far it is to a heart, and at a heart,
// how large the body around it is and what shape.
import ./scaled { Scaled }

// The derivatives of z: by c, by the orbit's first z, and each of those by c again. They start as
// they are after one iteration, when z is c.
pub type Slopes {
  by_c: Scaled = Scaled(1.0, 0.0),
  pub readonly by_z: Scaled = Scaled(1.0, 0.0),
  by_c_c: Scaled = Scaled(0.0, 0.0),
  by_z_c: Scaled = Scaled(0.0, 0.0),
}

// The share by which the slope may change on the way to a guess.
const most_bend = 0.7

pub fn Slopes.new() -> Slopes { Slopes {} }

// Goes with the iteration that starts from this z.
pub fn Slopes.step(edit self, z: Scaled) {
  twice = z.doubled()
  twice_by_c = @by_c.doubled()
  @by_c_c = twice.times(@by_c_c).plus(twice_by_c.times(@by_c))
  @by_z_c = twice.times(@by_z_c).plus(twice_by_c.times(@by_z))
  @by_c = twice.times(@by_c).plus(Scaled(1.0, 0.0))
  @by_z = twice.times(@by_z)
}

// How far c is from a point that would bring this z to 0, by Newton's method.
pub fn Slopes.miss(self, z: Scaled) -> Scaled? { z.over(@by_c) }

// The same, but only if that's within `reach`, and z is straight enough for it to mean much. An
// orbit that's escaping has a steep slope too, but it bends away as fast as it's followed. This
// also returns the bend, which is about twice the share by which the answer is out.
pub fn Slopes.near_miss(self, z: Scaled, reach: Scaled) -> (Scaled, F64)? {
  if not z.is_smaller_than(@by_c.times(reach)) { return none }

  miss = try @miss(z)
  bend = (try @by_c_c.times(miss).over(@by_c)).size()
  if bend < most_bend { (miss, bend) } else { none }
}

// The usual estimate of a body's size is 1 over this, where the whole set's is 1.
fn Slopes.smallness(self) -> Scaled { @by_c.times(@by_z) }

// The deepest level at which the body looks no larger than the whole set does at first. It's none
// if the body would be larger than that set.
pub fn Slopes.level(self) -> Size? { Size.of(@smallness().floor_log2()) }

// Dolotin and Morozov's estimate of shape is 0 for a cardioid and 1 for a circle. In a sample of
// 5,800 bodies, it was under 0.3 for every copy, and over 0.85 for every bud.
pub fn Slopes.is_cardioid(self) -> Bool {
  // The estimate is `(by_c_c / 2by_c + by_z_c / by_z) / smallness`. This is twice that, without
  // the divisions.
  bend = @by_c_c.times(@by_z).plus(@by_z_c.times(@by_c).doubled())
  bend.is_smaller_than(@smallness().times(@smallness()))
}
