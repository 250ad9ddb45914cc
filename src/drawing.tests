import big { Integer }
import ./helpers { as_integer, deep_copy, deeper_copy, finished, place_near }
import ./place { Offset }
import ./point { Point }

type Small = Int where 1 <= it <= 12

// The textbook loop, with the same escape radius.
fn plain_escape_time(c_re: F64, c_im: F64, limit: Size) -> Size? {
  var re = 0.0, im = 0.0
  for iterations in 1..=limit {
    (re, im) = (re * re - im * im + c_re, 2.0 * re * im + c_im)
    if re * re + im * im > 65_536.0 { return iterations }
  }

  none
}

test "every sample ends up as the textbook loop has it" (
  columns: Small,
  rows: Small,
  depth: Small,
) {
  place = place_near("-0.15625", "1.03125", depth - 1)
  grid = Grid.new(columns, rows)
  drawing = finished(place, grid)
  for y in 0..grid.height {
    for x in 0..grid.width {
      Point { re, im } = place.point(grid.offset(x, y))
      sample = drawing.picture.at(x, y)
      if plain_escape_time(re.to_float(), im.to_float(), drawing.limit) is some(iterations) {
        expect sample is :escaped(count) and count.is_near(F64(iterations) - 2.5, 0.6)
      } else {
        expect sample is :inside
      }
    }
  }
}

test "the first slice covers the whole view coarsely" {
  var drawing = Drawing.new(Place.home(), Grid.new(80, 22))
  drawing.advance()
  expect drawing.picture.best_at(each(0, 77, 159), each(0, 45, 87)) is not :unknown
  expect drawing.picture.at(77, 45) is :unknown
}

test "the size of the slices doesn't change the picture" {
  place = each(place_near("-0.7436", "0.1318", 9), deep_copy(97))
  var drawing = Drawing.new(place, Grid.new(6, 2))
  fuel = each(1, 150, 7000)
  while not drawing.is_done { drawing.advance(fuel) }
  expect drawing.picture == finished(place, Grid.new(6, 2)).picture
}

test "the limit rises until a slow view shows something" {
  // Every point here takes about 31,000 iterations.
  drawing = finished(place_near("-0.75", "0.0001", 32), Grid.new(4, 2))
  expect drawing.limit == 32_768 and drawing.picture.at(0, 0) is :escaped(_)
}

test "the limit rises if only a corner of a large view has escaped" {
  set_time_limit(120s)

  // The top left corner escapes at iteration 256, which is the first limit, and the rest at 257.
  grid = Grid.new(240, 70)
  corner = place_near("-0.75", "0.0124182702506652", 25)
  place = corner.moved(grid.offset(grid.width, grid.height)) else panic("it's in reach")
  picture = finished(place, grid).picture
  expect picture.at(0, 0) is :escaped(_) and picture.at(240, 140) is :escaped(_)
}

test "the limit rises as far as 8,388,608, and no further" {
  set_time_limit(120s)

  // The center takes about 7,850,000 iterations, and its neighbors to the left and right are
  // inside.
  drawing = finished(place_near("-0.75", "0.0000004", 30), Grid.new(1, 1))
  expect drawing.limit == 8_388_608 and drawing.picture.at(1, 2) is :escaped(_)
}

test "a view that's all inside is finished at the first limit" {
  expect finished(place_near("-0.1", "0.0", 6), Grid.new(20, 6)).limit == first_limit
}

// The other tests take the drawing's word for how long to wait. This limit owes nothing to it, and
// is at least eight times what any of these views settles on.
const patient_limit = 1 << 18

// Returns how many samples are black, although they escape.
fn wrongly_black(place: Place, grid: Grid, escapes: fn(Point) -> Bool) -> Size {
  picture = finished(place, grid).picture
  var wrong = 0
  for y in 0..grid.height {
    for x in 0..grid.width {
      if picture.at(x, y) is not :escaped(_) and escapes(place.point(grid.offset(x, y))) {
        wrong += 1
      }
    }
  }

  wrong
}

test "less than a hundredth of a view is left black that should be colored" {
  set_time_limit(120s)
  (re, im, depth) = each(
    ("-0.75", "0.0", 0),
    ("-0.75", "0.05", 6),
    ("0.2501", "0.0", 9),
    ("-1.7499999", "0.0", 6),
    ("-1.401155189092", "0.0", 12),
    ("-0.743643887037158", "0.131825904205311", 18),
    ("0.360240443437614", "-0.641313061064803", 12),
  )
  grid = Grid.new(14, 4)
  wrong = wrongly_black(place_near(re, im, depth), grid, c => {
    plain_escape_time(c.re.to_float(), c.im.to_float(), patient_limit) is not none
  })

  expect wrong * 100 < grid.size()
}

// The textbook loop again, in the library's big integers.
fn exact_escape_time(c: Point, limit: Size) -> Size? {
  bits = 52 * c.re.words()
  (c_re, c_im) = (as_integer(c.re), as_integer(c.im))
  escape = Integer.from_int(65_536).shl(2 * bits)
  var re = c_re, im = c_im
  for iterations in 1..=limit {
    (re_squared, im_squared) = (re.mul(re), im.mul(im))
    if re_squared.add(im_squared).compare(escape) > 0 { return iterations }
    (re, im) = (re_squared.sub(im_squared).shr(bits).add(c_re), re.mul(im).shr(bits - 1).add(c_im))
  }

  none
}

// Returns how many samples are inside.
fn check_every_sample(place: Place, grid: Grid) -> Size {
  drawing = finished(place, grid)
  var inside = 0
  for y in 0..grid.height {
    for x in 0..grid.width {
      sample = drawing.picture.at(x, y)
      if exact_escape_time(place.point(grid.offset(x, y)), drawing.limit) is some(iterations) {
        expect sample is :escaped(count) and count.is_near(F64(iterations) - 2.5, 0.6)
      } else {
        expect sample is :inside
        inside += 1
      }
    }
  }

  inside
}

test "the picture is right on both sides of the switch to fixed point" {
  grid = Grid.new(6, 2)
  expect grid.arithmetic(deep_copy(38)) is :float(_)
  expect grid.arithmetic(deep_copy(39)) is :fixed_point

  // The copy itself is narrower than a float's last digit, so a float sample that fell right on it
  // would have no one right answer. This puts it between two samples.
  beside = deep_copy(each(36..42)).moved(Offset { re: grid.pitch / 3, im: 0 })
  _ = check_every_sample(beside else panic("it's in reach"), grid)
}

test "a deep copy of the set is drawn, whether the center is inside it or not" {
  grid = Grid.new(6, 2)
  place = deep_copy(98).moved(grid.offset(each(2, 6, 9), each(1, 4))) else panic("it's in reach")
  expect 0 < check_every_sample(place, grid) < grid.size()
}

test "less than a hundredth of a deep view is left black that should be colored" {
  set_time_limit(120s)
  (place, grid) = (deep_copy(each(96, 98)), Grid.new(14, 4))
  wrong = wrongly_black(place, grid, c => exact_escape_time(c, 1 << 16) is not none)
  expect wrong * 100 < grid.size()
}

test "the picture is right beyond the range of an F64" {
  grid = Grid.new(3, 1)
  _ = check_every_sample(deeper_copy(each(290, 700, 1060)), grid)
}

test "the picture is right after zooming out, when the center has words to spare" {
  // Depths 248 and 300 need every bit of their last word.
  (place, grid) = (deeper_copy(1123).at_depth(each(248, 249, 300, 301)), Grid.new(3, 1))

  // As above, the copy is narrower than the last digit that's used, so it goes between two samples.
  beside = place.moved(Offset { re: grid.pitch / 3, im: 0 }) else panic("it's in reach")
  _ = check_every_sample(beside, grid)
}

test "a copy of the set beyond the range of an F64 is drawn" {
  grid = Grid.new(3, 1)
  expect 0 < check_every_sample(deeper_copy(1123), grid) < grid.size()
}

test "deep views are right at the tip, far outside and well inside" {
  (re, im) = each(("-2.0", "0.0"), ("2.9", "-2.9"), ("0.0", "0.0"), ("-1.0", "0.1"), ("0.0", "1.0"))
  _ = check_every_sample(place_near(re, im, each(60, 400)), Grid.new(3, 1))
}

test "jumps keep a deep picture cheap" {
  // Step by step, its 960 samples would need over 1,500 slices of this size.
  var drawing = Drawing.new(deeper_copy(1000), Grid.new(20, 6)), slices = 0
  while not drawing.is_done {
    drawing.advance(fuel: 2000)
    slices += 1
  }

  expect slices < 100
}
