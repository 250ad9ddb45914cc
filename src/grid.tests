test "the first view holds the whole set on any terminal" (columns: Cells, rows: Cells) {
  grid = Grid.new(columns, rows)
  top_left = Place.home().point(grid.offset(0, 0))
  bottom_right = Place.home().point(grid.offset(grid.width, grid.height))
  expect top_left.re.to_float() <= -2.0 and bottom_right.re.to_float() >= 0.5
  expect top_left.im.to_float() >= 1.2 and bottom_right.im.to_float() <= -1.2
}

test "neighbors have different coordinates at every depth" (columns: Cells, rows: Cells) {
  grid = Grid.new(columns, rows)

  // Floats are sparsest at the far edge.
  edge = Place.home().moved(Offset { re: -9 << 22, im: 0 }) else panic("it's in reach")
  for depth in 0..200 {
    place = edge.at_depth(depth)
    expect place.point(grid.offset(0, 0)).re != place.point(grid.offset(1, 0)).re
    expect place.point(grid.offset(0, 0)).im != place.point(grid.offset(0, 1)).im
    if grid.arithmetic(place) is :float(spacing) {
      expect float_coordinate(-3.0, -1, spacing) < float_coordinate(-3.0, 0, spacing)
    }
  }
}

test "an ordinary terminal uses floats until they near their last digits" {
  expect Grid.new(80, 22).arithmetic(Place.home().at_depth(34)) is :float(_)
  expect Grid.new(80, 22).arithmetic(Place.home().at_depth(35)) is :fixed_point
}
