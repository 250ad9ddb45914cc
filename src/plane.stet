// Starts and runs the orbits of a view's samples, in the arithmetic that its depth calls for.
import ./deep_orbit { DeepOrbit }
import ./grid { FloatSpacing, Grid, float_coordinate, floats_stay_apart }
import ./orbit { FloatOrbit, Fuel, Outcome }
import ./place { Place }
import ./reference { Reference }
import ./scaled { Scaled, counts_stay_apart }

type Center = float(re: F64, im: F64, spacing: FloatSpacing) | deep(Reference, tick_shift: Size)
type Orbit = float(FloatOrbit) | deep(DeepOrbit)

// `place` is what it was made for, and the claim ties that to the numbers that samples start from.
pub type Plane { pub readonly place: ProofOnly<Place>, pub readonly grid: Grid, center: Center }
  claim match @center {
    :float(re, im, spacing) => identical(@grid.arithmetic(@place), :float(spacing))
      and identical(re, @place.re.to_float())
      and identical(im, @place.im.to_float())
      and re.abs() <= 3.001
      and im.abs() <= 3.001
    :deep(reference, tick_shift) => reference.is_of(@place) and tick_shift == @place.tick_shift()
  }

// A sample whose orbit is under way.
pub type Probe { pub readonly x: Int, pub readonly y: Int, orbit: Orbit }

pub fn Plane.new(place: Place, grid: Grid) -> Plane {
  claim result.place == place and result.grid == grid

  center: Center = match grid.arithmetic(place) {
    :float(spacing) => :float(place.re.to_float(), place.im.to_float(), spacing)
    :fixed_point => :deep(Reference.new(place), place.tick_shift())
  }

  Plane { place: proof_only(place), grid, center }
}

// Returns whether probes can be run up to this limit. Until they can, call `prepare`.
pub fn Plane.is_ready(self, limit: Size) -> Bool {
  if @center is :deep(reference, _) { reference.is_ready(limit) } else { true }
}

pub fn Plane.prepare(edit self, limit: Size, allowance: Fuel) {
  claim @place == old @place and @grid == old @grid

  if edit @center is :deep(reference, _) { reference.extend(limit, allowance) }
}

pub fn Plane.probe(self, x: Int, y: Int) -> Probe {
  orbit: Orbit = match @center {
    :float(re, im, spacing) => {
      (right, up) = @grid.steps_from_center(x, y)
      :float(FloatOrbit((float_coordinate(re, right, spacing), float_coordinate(im, up, spacing))))
    }
    :deep(_, tick_shift) => {
      ticks = @grid.offset(x, y)
      :deep(DeepOrbit(Scaled.of_counts(ticks.re, ticks.im, -tick_shift)))
    }
  }

  Probe { x, y, orbit }
}

pub fn Plane.run(self, edit probe: Probe, limit: Size, edit fuel: Fuel) -> Outcome {
  match edit probe.orbit {
    :float(orbit) => orbit.run(limit, edit fuel)
    :deep(orbit) => {
      :deep(reference, _) = @center else panic("the probe came from another plane")
      orbit.run(reference, limit, edit fuel)
    }
  }
}

// In floats, the point that each orbit really starts from is well clear of its neighbors'.
pub proof fn float_probes_stay_apart(plane: Plane, x: Int, y: Int) {
  require 0 <= x < plane.grid.width, 0 <= y < plane.grid.height

  claim if plane.center is :float(_, _, spacing) {
    plane.probe(x, y).orbit is :float(here)
      and plane.probe(x + 1, y).orbit is :float(right)
      and plane.probe(x, y + 1).orbit is :float(below)
      and right.c.0 - here.c.0 >= 0.99 * spacing
      and here.c.1 - below.c.1 >= 0.99 * spacing
  }

  if plane.center is :float(re, im, spacing) {
    floats_stay_apart(re, x - plane.grid.width / 2, spacing)
    floats_stay_apart(im, plane.grid.height / 2 - y - 1, spacing)
  }
}

// Deeper down, each orbit starts at its own sample's offset from the center, to within a hundredth
// of a tick. Neighbors are at least a whole tick apart.
pub proof fn deep_probe_is_on_its_sample(plane: Plane, x: Int, y: Int) {
  require 0 <= x <= plane.grid.width, 0 <= y <= plane.grid.height

  spec ticks = plane.grid.offset(x, y)
  claim if plane.center is :deep(_, _) {
    plane.probe(x, y).orbit is :deep(orbit)
      and orbit.offset.measures(ticks.re, ticks.im, -plane.place.tick_shift())
  }
}

// No two deep samples start from the same number.
pub proof fn deep_probes_stay_apart(plane: Plane, x: Int, y: Int, other_x: Int, other_y: Int) {
  require 0 <= x < plane.grid.width, 0 <= y < plane.grid.height
  require 0 <= other_x < plane.grid.width, 0 <= other_y < plane.grid.height
  require x != other_x or y != other_y

  claim if plane.probe(x, y).orbit is :deep(one)
      and plane.probe(other_x, other_y).orbit is :deep(other) {
    one.offset != other.offset
  }

  deep_probe_is_on_its_sample(plane, x, y)
  deep_probe_is_on_its_sample(plane, other_x, other_y)
  (ticks, other_ticks) = (plane.grid.offset(x, y), plane.grid.offset(other_x, other_y))
  prove ticks != other_ticks
  if plane.probe(x, y).orbit is :deep(one) and plane.probe(other_x, other_y).orbit is :deep(other) {
    counts_stay_apart(
      one.offset,
      (ticks.re, ticks.im),
      other.offset,
      (other_ticks.re, other_ticks.im),
      -plane.place.tick_shift(),
    )
  }
}
