import ./helpers { deep_copy, deeper_copy, expect_true_copy, is_near, place_near }
import ./place { Offset }
import ./small_copy { max_period }

const usual = Grid.new(80, 22)

fn found_at(
  place: Place,
  on: Grid = usual,
  longest: Period = max_period,
  fuel: Fuel = 1 << 30,
) -> SmallCopy? {
  var search = Search.new(place, on, longest)
  loop {
    if search.advance(fuel) is :over { return search.best }
  }
}

fn expect_found(from: Place, period: Period, level: Size) -> Place {
  found = found_at(from) else panic("none was found")
  expect (found.period, found.place.depth) == (period, level)
  expect_true_copy(found.place, period)
  found.place
}

test "from the first view it finds period 3, and from there a smaller copy" {
  first = expect_found(Place.home(), period: 3, level: 5)
  expect is_near(first, "-1.75487766624669276", "0.0")

  next = found_at(first) else panic("none was found")
  expect next.period > 3 and next.place.depth >= 7
  expect_true_copy(next.place, next.period)
}

test "a large bud is passed over" {
  heart = expect_found(place_near("-0.125", "0.86", 3), period: 5, level: 8)
  expect is_near(heart, "-0.04421235770407062", "0.98658097628089277")
}

test "near i it finds copies twice as deep" {
  heart = expect_found(place_near("0.0", "1.0", 42), period: 35, level: 83)
  expect is_near(
    heart,
    "-0.000000000000101758341022072218147845",
    "0.999999999999796070581975553846954427",
  )
}

// This heart is near to half way between two last digits, so a small error rounds it the other way.
test "a copy's place is the same to the last digit, wherever it's found from" {
  hearts = [(8, 14, 15), (8, 28, 20), (10, 7, 0)].map(((depth, right, up)) => {
    offset = Offset { re: right * usual.pitch, im: up * usual.pitch }
    from = place_near("-0.77568377", "0.13646737", depth).moved(offset) else panic("it's in reach")
    expect_found(from, period: 23, level: 14)
  })

  expect hearts[0] == hearts[1] and hearts[1] == hearts[2]
}

test "it finds a copy whose size is beyond an F64's range" {
  set_time_limit(120s)
  _ = expect_found(place_near("0.0", "1.0", 1202), period: 963, level: 2403)
}

test "the buds on a deep copy are passed over too" {
  set_time_limit(120s)
  (start, period) = each((deep_copy(98), 41), (deeper_copy(1123), 451))
  found = found_at(start) else panic("none was found")
  expect found.period >= 3 * period and found.place.depth >= start.depth + 2
  expect_true_copy(found.place, found.period)
}

test "there's none in a view that's all inside or all outside" {
  (re, im) = each(("0.0", "0.0"), ("2.0", "2.0"), ("-1.0", "0.0"), ("-3.0", "-3.0"))
  expect found_at(place_near(re, im, each(10, 2000))) is none
}

test "it looks as far as the longest period, and no further" {
  place = place_near("0.0", "1.0", 42)
  expect found_at(place, longest: 35)?.period == 35 and found_at(place, longest: 34) is none
}

test "a copy that's just one level down is passed over, and one that's two down isn't" {
  expect found_at(place_near("-1.755", "0.0", 3))?.period == 3
  expect found_at(place_near("-1.755", "0.0", 4)) is some(found) and found.period > 3
}

test "of two with the same period, it takes the nearer" {
  // The copies of period 5 at 0.359 ± 0.643i are both in this tall picture.
  sign = each("", "-")
  found =
    found_at(place_near("0.4", "{sign}0.0001", 4), Grid.new(8, 32)) else panic("none was found")
  expect found.period == 5 and (found.place.im.whole < 0) == (sign == "-")
}

test "the size of the slices doesn't change the answer" {
  place = each(place_near("-0.7436", "0.1318", 9), place_near("0.0", "1.0", 200))
  expect found_at(place, fuel: each(1, 50_000)) == found_at(place)
}

// Points on the set's edge, with something to find at any of these depths.
const edges: List<(Text, Text)> = [
  ("0.0", "1.0"),
  ("-2.0", "0.0"),
  ("-1.543689012692076", "0.0"),
  ("-0.743643887037158", "0.131825904205311"),
  ("-0.101096363845622", "0.956286510809142"),
  ("0.360240443437614", "-0.641313061064803"),
]

test "whatever it finds is a true copy, in the picture and at least two levels down" (
  edge: u8,
  levels: u8,
  size: (u8, u8),
  spot: (u8, u8),
) {
  set_time_limit(120s)
  (re, im) = edges[edge % edges.size]
  screen = Grid.new(1 + size.0 % 200, 1 + size.1 % 60)
  start = place_near(re, im, levels % 20)
  ticks = screen.offset(spot.0 % screen.width, spot.1 % screen.height)
  place = start.moved(ticks) else start
  found = found_at(place, screen, longest: 300) else return
  expect_true_copy(found.place, found.period)

  spacing = F64(screen.pitch).ldexp(-place.tick_shift())
  expect (found.place.re.to_float() - place.re.to_float()).abs() < spacing * F64(screen.width / 2)
  expect (found.place.im.to_float() - place.im.to_float()).abs() < spacing * F64(screen.height / 2)
  expect found.place.depth >= place.depth + 2
}

test "it doesn't home in on a heart that's outside the picture, or on one heart twice" {
  var search = Search.new(place_near("0.0", "1.0", each(40..44)), usual, max_period), homings = 0
  loop {
    was_homing = search.homing is not none
    if search.advance(1) is :over { break }
    if search.homing is not none and not was_homing { homings += 1 }
  }

  expect homings == 1 and search.best is not none
}

test "it ends at once where no copy could be deep enough" {
  var search = Search.new(place_near("0.0", "1.0", 4).at_depth(1_000_000), usual, max_period)
  expect search.advance(1) is :over and search.best is none
}

test "it still finds the copies at the tip, which are the deepest for their periods" {
  found = found_at(place_near("-2.0", "0.0", 200), longest: 102) else panic("none was found")
  expect found.period == 102 and found.place.depth == 402
}
