// Starts and runs the orbits of a view's samples, in the arithmetic that its depth calls for.
import ./grid { FloatSpacing, Grid, float_coordinate }
import ./orbit { FloatOrbit, Fuel, Outcome }
import ./place { Place }

pub type Plane { grid: Grid, center: (F64, F64), spacing: FloatSpacing }

// A sample whose orbit is under way.
pub type Probe { pub readonly x: Int, pub readonly y: Int, orbit: FloatOrbit }

pub fn Plane.new(place: Place, grid: Grid) -> Plane {
  :float(spacing) = grid.arithmetic(place) else panic("only float views can be drawn so far")
  Plane { grid, center: (place.re.to_float(), place.im.to_float()), spacing }
}

pub fn Plane.probe(self, x: Int, y: Int) -> Probe {
  (right, up) = @grid.steps_from_center(x, y)
  c = (float_coordinate(@center.0, right, @spacing), float_coordinate(@center.1, up, @spacing))
  Probe { x, y, orbit: FloatOrbit.new(c) }
}

pub fn Plane.run(self, edit probe: Probe, limit: Size, edit fuel: Fuel) -> Outcome {
  probe.orbit.run(limit, edit fuel)
}
