import ./grid { Cells }
import ./helpers { place_near }

fn Plane.escape_time(edit self, x: Int, y: Int, limit: Size) -> F64 {
  while not @is_ready(limit) { @prepare(limit, 1 << 20) }
  var probe = @probe(x, y), fuel = 1 << 30
  :escaped(count) = @run(edit probe, limit, edit fuel) else panic("it didn't escape")
  count
}

// The proofs cover where the orbits start. This follows them to the end, around i, where the set
// looks alike at every depth. The depths cross each change of arithmetic, and the end of an F64.
test "neighbors get different escape times at any depth, on any terminal" {
  set_time_limit(120s)
  size: (Cells, Cells) = each((1, 1), (80, 22), (65_535, 1), (1, 65_535), (65_535, 65_535))
  grid = Grid.new(size.0, size.1)
  start = place_near("0.0", "1.0", 0)
  for depths in [(4, 100), (270, 320), (990, 1090), (3000, 3002)] {
    for depth in depths.0..depths.1 {
      var plane = Plane.new(start.at_depth(depth), grid)
      for (x, y) in [(0, 0), (grid.width / 2 - 1, grid.height / 2 - 2)] {
        limit = depth + 50
        here = plane.escape_time(x, y, limit)
        expect here != plane.escape_time(x + 1, y, limit)
        expect here != plane.escape_time(x, y + 1, limit)
      }
    }
  }
}
