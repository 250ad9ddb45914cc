import ./helpers { finished, place_near }

type Small = Int where 1 <= it <= 12

// The textbook loop, with the same escape radius.
fn plain_escape_time(c_re: F64, c_im: F64, limit: Size) -> Size? {
  var re = 0.0, im = 0.0
  for iterations in 1..=limit {
    (re, im) = (re * re - im * im + c_re, 2.0 * re * im + c_im)
    if re * re + im * im > 65_536.0 { return iterations }
  }

  none
}

test "every sample ends up as the textbook loop has it" (
  columns: Small,
  rows: Small,
  depth: Small,
) {
  place = place_near(-0.15625, 1.03125, depth - 1)
  grid = Grid.new(columns, rows)
  drawing = finished(place, grid)
  for y in 0..grid.height {
    for x in 0..grid.width {
      (re, im) = place.point(grid.offset(x, y))
      sample = drawing.picture.at(x, y)
      if plain_escape_time(re.to_float(), im.to_float(), drawing.limit) is some(iterations) {
        expect sample is :escaped(count) and count.is_near(F64(iterations) - 2.5, 0.6)
      } else {
        expect sample is :inside
      }
    }
  }
}

test "the first slice covers the whole view coarsely" {
  var drawing = Drawing.new(Place.home(), Grid.new(80, 22))
  drawing.advance()
  expect drawing.picture.best_at(each(0, 77, 159), each(0, 45, 87)) is not :unknown
  expect drawing.picture.at(77, 45) is :unknown
}

test "the size of the slices doesn't change the picture" {
  place = place_near(-0.7436, 0.1318, 9)
  var drawing = Drawing.new(place, Grid.new(6, 2))
  fuel = each(1, 150, 7000)
  while not drawing.is_done { drawing.advance(fuel) }
  expect drawing.picture == finished(place, Grid.new(6, 2)).picture
}

test "the limit rises until a slow view shows something" {
  // Every point here takes about 31,000 iterations.
  drawing = finished(place_near(-0.75, 0.0001, 32), Grid.new(4, 2))
  expect drawing.limit == 32_768 and drawing.picture.at(0, 0) is :escaped(_)
}

test "a view that's all inside is finished at the first limit" {
  expect finished(place_near(-0.1, 0.0, 6), Grid.new(20, 6)).limit == first_limit
}
