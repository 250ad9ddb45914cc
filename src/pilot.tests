import ./helpers { black_percent, finished, place_near }
import ./place { Place }

test "each featureless view in a row makes the retreat longer" {
  var pilot = Pilot.new(1)
  black = finished(place_near("0.0", "0.0", 20), Grid.new(8, 3))
  expect pilot.decide(black, 20) == :back_out(1)
  expect pilot.decide(black, 19) == :back_out(2)

  // Finding something on the way down again isn't enough. It has to get past the dead end.
  varied = finished(Place.home(), Grid.new(8, 3))
  expect pilot.decide(varied, 17) is :dive(_)
  expect pilot.decide(black, 18) == :back_out(3)
  expect pilot.decide(varied, 20) is :dive(_)
  expect pilot.decide(black, 21) == :back_out(1)
}

test "a dive keeps the chosen part in view" (columns: u8, rows: u8) {
  grid = Grid.new(1 + columns % 60, 1 + rows % 20)
  for part in survey(Drawing.new(Place.home(), grid).picture, 0) {
    move = dive_toward(part, grid)
    expect (part.right - move.right).abs() <= grid.width / 4 + 1
    expect (part.down - move.down).abs() <= grid.height / 4 + 1
  }
}

// Where the set has a neck, a cusp or a broad shore, so that views run from colorful to black.
const shores: List<(Text, Text)> = [
  ("-0.75", "0.0"),
  ("0.25", "0.0"),
  ("-1.25", "0.0"),
  ("-1.75", "0.0"),
  ("-0.125", "0.6495"),
]

test "it never dives from a screen that's four fifths black" (
  shore: u8,
  levels: u8,
  x: u8,
  y: u8,
  seed: u64,
) {
  (grid, depth) = (Grid.new(16, 5), Int(levels % 10))
  (re, im) = shores[shore % shores.size]
  start = place_near(re, im, depth)

  // A move that's out of reach is refused, and leaves the viewer at the start.
  place = start.moved(grid.offset(x % grid.width, y % grid.height)) else start
  drawing = finished(place, grid)
  var pilot = Pilot.new(seed)
  if pilot.decide(drawing, depth) is :dive(_) { expect black_percent(drawing) < 80 }
}
