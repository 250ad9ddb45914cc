type Pair = (i16, i16)

fn scaled(pair: Pair, exponent: Int) -> Scaled { Scaled(F64(pair.0), F64(pair.1), exponent) }

fn norm(pair: Pair) -> Int { Int(pair.0) * pair.0 + Int(pair.1) * pair.1 }

test "small whole numbers are exact at any scale" (a: Pair, b: Pair, exponent: i32) {
  (x, y) = (scaled(a, exponent), scaled(b, exponent))
  (a_re, a_im, b_re, b_im) = (F64(a.0), F64(a.1), F64(b.0), F64(b.1))
  expect x.plus(y) == Scaled(a_re + b_re, a_im + b_im, exponent)
  expect x.times(y)
    == Scaled(a_re * b_re - a_im * b_im, a_re * b_im + a_im * b_re, 2 * Int(exponent))
  expect x.doubled() == x.plus(x)
  expect x.is_smaller_than(y) == (norm(a) < norm(b))
}

test "dividing undoes multiplying" (a: Pair, b: Pair, exponent: i32) {
  divisor = scaled(b, exponent)
  quotient = scaled(a, 0).times(divisor).over(divisor) else {
    expect b == (0, 0)
    return
  }

  (re, im) = quotient.to_floats()
  expect re.is_near(F64(a.0), 1e-10) and im.is_near(F64(a.1), 1e-10)
}

test "a fixed-point number far below an F64's range is converted" (a: Pair, shift: u16) {
  converted = Scaled.of_fixed(Fixed.of_ratio(a.0, shift, 1300), Fixed.of_ratio(a.1, shift, 1300))
  expect converted == scaled(a, -Int(shift))
}

expect Scaled(3.0, -4.0, -2).to_floats() == (0.75, -1.0)
expect Scaled(3.0, -4.0, -5000).to_floats() == (0.0, 0.0)
expect Scaled(1.0, 0.0).plus(Scaled(1.0, 1.0, -5000)) == Scaled(1.0, 0.0)
expect Scaled(0.0, 0.0).plus(Scaled(1.0, 1.0, -5000)) == Scaled(1.0, 1.0, -5000)
