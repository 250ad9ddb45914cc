import ./grid { Grid }
import ./helpers { deep_copy, finished, place_near }
import ./place { Place }

fn parts_at(place: Place, allowance: Size = 1000) -> List<Part> {
  survey(finished(place, Grid.new(40, 12)).picture, allowance)
}

test "the inside of the set and a smooth slope outside it are featureless" {
  (re, im) =
    each(("-0.1", "0.0"), ("-1.0", "0.0"), ("0.5", "0.8"), ("-2.5", "0.0"), ("0.26", "0.0"))
  expect parts_at(place_near(re, im, each(16, 80))).all(part => part.variety == 0)
}

test "a thin filament is a feature, however slow it is" {
  expect parts_at(deep_copy(45), allowance: each(0, 1000)).any(part => part.variety > 0)
}

test "a patch of many shades beats one of two, wherever it is" {
  (left, top) = (each(0, 36, 68), each(0, 36))
  var picture = Picture.new(Grid.new(40, 12))
  picture.blur = 1
  for y in 0..48 {
    for x in 0..80 { picture.set(x, y, :escaped(10.0)) }
  }

  for y in 0..12 {
    for x in 0..12 {
      picture.set(left + x, top + y, :escaped(10.0 + F64(x * y)))
      picture.set(18 + x, 18 + y, :escaped(if x % 4 < 2 { 10.0 } else { 900.0 }))
    }
  }

  best = survey(picture, 1000).max_by(part => part.variety) else panic("there are parts")
  expect (best.right + 40 - (left + 6)).abs() <= 3
  expect (best.down + 24 - (top + 6)).abs() <= 3
}
