import ./helpers { deep_copy, deeper_copy, expect_true_copy, is_near, place_near }

fn home_in(place: Place, offset: Scaled, period: Period) -> SmallCopy? {
  var homing = Homing.new(place, offset, period), fuel = 0
  loop {
    match homing.step(edit fuel) {
      :found(found) => return found
      :lost => return none
      :under_way => {}
    }
  }
}

fn home_in_from(re: Str, im: Str, period: Period) -> SmallCopy? {
  home_in(place_near(re, im, 4), Scaled(0.0, 0.0), period)
}

test "a heart on the axis ends up exactly on it" {
  found = home_in_from("-1.76", each("0.01", "0.0", "-0.003"), 3) else panic("it was lost")
  expect is_near(found.place, "-1.75487766624669276", "0.0") and found.place.depth == 5
  expect found.place.im.fraction == [0, 0] and found.place.im.whole == 0
}

test "a bud isn't a copy, on the set or on a copy" {
  (re, im, period) = each(("-1.01", "0.0", 2), ("-0.1226", "0.7449", 3), ("-1.7729", "0.0", 6))
  expect home_in_from(re, im, period) is none
}

test "a copy isn't taken for one of a multiple of its period" {
  (re, im) = each(("-1.7548776", "0.0"), ("-1.755", "0.0001"), ("0.0", "0.0"), ("-1.0", "0.0"))
  expect home_in_from(re, im, each(6, 9, 30)) is none
  expect home_in(deep_copy(98), Scaled(0.0, 0.0), each(82, 123)) is none
}

test "a deep heart is found from a guess that has half of its digits" {
  (start, period) = each((deep_copy(51), 41), (deeper_copy(564), 451))
  found = home_in(start, Scaled(0.1, -0.1, -start.depth), period) else panic("it was lost")
  expect_true_copy(found.place, period)
}

// The number of copies with each period is known: all the bodies, less the buds on shorter ones.
test "it finds as many copies of each period as there are" {
  set_time_limit(120s)
  (period, copies) = each((2, 0), (3, 1), (4, 3), (5, 11), (6, 20), (7, 57))
  var hearts = List<Place>()
  for n in 0..1200 {
    // The guesses go round the set, and Newton's method in floats takes each near to some heart.
    angle = F64(n) / 1200.0 * 6.283
    var c = Scaled(1.5 * angle.cos() - 0.6, 1.3 * angle.sin())
    for _ in 0..60 {
      var z = c, slopes = Slopes()
      for _ in 1..period {
        slopes.step(z)
        z = z.times(z).plus(c)
      }

      c = c.plus((slopes.miss(z) else break).times(Scaled(-1.0, 0.0)))
    }

    if home_in(place_near("0.0", "0.0", 0), c, period) is some(found) {
      hearts.push_unique(found.place)
    }
  }

  expect hearts.size == copies
  for heart in hearts { expect_true_copy(heart, period) }
}
