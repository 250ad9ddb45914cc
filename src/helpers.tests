import ./drawing { Drawing }
import ./grid { Grid }
import ./place { Offset, Place }

// Returns the place at these coordinates, to within 2^-56.
pub fn place_near(re: F64, im: F64, depth: Size) -> Place {
  ticks = Offset { re: ticks_at_depth_32(re) + (3 << 54), im: ticks_at_depth_32(im) }
  place = Place.home().at_depth(32).moved(ticks) else panic("that's out of reach")
  place.at_depth(depth)
}

fn ticks_at_depth_32(x: F64) -> Int { x.ldexp(56).to_int() else panic("that's out of reach") }

pub fn finished(place: Place, grid: Grid) -> Drawing {
  var drawing = Drawing.new(place, grid)
  while not drawing.is_done { drawing.advance() }
  drawing
}
