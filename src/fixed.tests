// The arithmetic is compared with the library's big integers.
import big { Integer }
import ./helpers { as_integer }

fn pair(wholes: (i16, i16), words: [(Word, Word)]) -> (Fixed, Fixed) {
  (
    Fixed { whole: wholes.0, fraction: words.map(both => both.0) },
    Fixed { whole: wholes.1, fraction: words.map(both => both.1) },
  )
}

test "sums, differences and multiples are exact" (
  wholes: (i16, i16),
  words: [(Word, Word)],
  n: i32,
) {
  (a, b) = pair(wholes, words)
  expect as_integer(a.plus(b)) == as_integer(a).add(as_integer(b))
  expect as_integer(a.minus(b)) == as_integer(a).sub(as_integer(b))
  expect as_integer(a.times_int(n)) == as_integer(a).mul_int(n)
}

test "a product is low by a few units at most" (wholes: (i16, i16), words: [(Word, Word)]) {
  (a, b) = pair(wholes, words)
  exact = as_integer(a).mul(as_integer(b)).shr(52 * words.size)
  expect exact.sub(as_integer(a.times(b))).to_int() is some(error) and 0 <= error <= words.size + 1
}

test "a ratio is exact" (count: Int, shift: u8) {
  expect as_integer(Fixed.of_ratio(count, shift, 5))
    == Integer.from_int(count).shl(260 - Int(shift))
}

test "shifting up is exact" (count: i32, shift: u8, extra: u8) {
  number = Fixed.of_ratio(count, Int(shift) + extra, 10)
  expect as_integer(number.shifted_up(shift)) == as_integer(number).shl(shift)
}

test "a carry runs through every word" {
  almost_one = Fixed { whole: 0, fraction: List.filled(40, base - 1) }
  expect almost_one.plus(Fixed.of_ratio(1, 40 * 52, 40)) == Fixed.of_ratio(1, 0, 40)
}

test "more words keep the value" (whole: i16, fraction: List<Word>, extra: u8) {
  number = Fixed { whole, fraction }
  longer = number.with_words(number.words() + extra)
  expect as_integer(longer) == as_integer(number).shl(52 * Int(extra))
  expect longer.with_words(number.words()) == number
}

// With so few digits, two numbers often have the same value.
type Bit = Int where 0 <= it <= 1
type FewBits = List<Bit> where it.size <= 3

test "values are compared exactly, whatever their lengths" (
  wholes: (Bit, Bit),
  bits: (FewBits, FewBits),
) {
  a = Fixed { whole: -wholes.0, fraction: bits.0.map(bit => Word(bit)) }
  b = Fixed { whole: -wholes.1, fraction: bits.1.map(bit => Word(bit)) }
  expect a.has_same_value(b)
    == (as_integer(a).shl(52 * b.words()) == as_integer(b).shl(52 * a.words()))
}

test "a tiny number of either sign keeps its digits as a float" (count: i32, shift: u16) {
  (mantissa, exponent) = Fixed.of_ratio(count, shift, 1300).to_float_parts()
  expect mantissa.ldexp(exponent + shift) == F64(count)
}

test "a coordinate of either sign keeps its digits as a float" (count: i32, shift: u8, extra: u8) {
  places = Int(shift % 105)
  expect Fixed.of_ratio(count, places, 2 + extra % 4).to_float() == F64(count).ldexp(-places)
}

test "a coordinate's float is off by its last digit at most" (whole: i8, fraction: List<Word>) {
  number = Fixed { whole, fraction }
  (mantissa, exponent) = number.to_float_parts()
  nearest = mantissa.ldexp(exponent)
  expect (number.to_float() - nearest).abs() <= nearest.abs() * F64.epsilon() + 5e-32
}

expect Fixed.of_ratio(-3, 2, 2).to_float() == -0.75
expect Fixed.of_ratio(-3, 2, 2).decimal(4) == "-0.7500"
expect Fixed.of_ratio(-2, 0, 1).decimal(1) == "-2.0"
expect Fixed.of_ratio(1, 70, 2).decimal(30) == "+0.000000000000000000000847032947"
