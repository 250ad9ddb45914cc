type Pair = (i16, i16)

const words = 30

fn point(pair: Pair, shift: Size) -> Point {
  Point { re: Fixed.of_ratio(pair.0, shift, words), im: Fixed.of_ratio(pair.1, shift, words) }
}

test "short numbers convert and multiply exactly" (a: Pair, b: Pair, extra: u8) {
  (x, y) = (point(a, 8 + Int(extra)), point(b, 500))
  expect Point.of_scaled(x.to_scaled(), words) == x
  expect x.times(y).to_scaled() == x.to_scaled().times(y.to_scaled())
  expect x.squared() == x.times(x)
}

test "a quotient has nearly every digit right, however tiny its terms" (
  a: Pair,
  b: Pair,
  extra: u16,
) {
  if b == (0, 0) { return }

  // A third has digits all the way down.
  third = point((1, 0), 0).over(point((3, 0), 0))
  expect third.re.decimal(460) == "+0.{"3".repeat(460)}"

  shift = 16 + Int(extra % 1500)
  quotient = point(a, shift).times(point(b, 15)).over(point(b, shift))
  expect quotient.minus(point(a, 15)).to_scaled().exponent < 8 - words * word_bits
}

test "rounding goes to the nearest" {
  expect point((-1, 1), 106).rounded(2) == point((0, 0), 0).with_words(2)
  expect point((-3, 3), 106).rounded(2) == point((-1, 1), 104).with_words(2)
}
