// The arithmetic is compared with the library's big integers.
import big { Integer }

fn exact_units(number: Fixed) -> Integer {
  var units = Integer.from_int(number.whole)
  for word in number.fraction { units = units.shl(52).add_int(word) }
  units
}

fn pair(wholes: (i16, i16), words: [(Word, Word)]) -> (Fixed, Fixed) {
  (
    Fixed { whole: wholes.0, fraction: words.map(both => both.0) },
    Fixed { whole: wholes.1, fraction: words.map(both => both.1) },
  )
}

test "sums, differences and multiples are exact" (
  wholes: (i16, i16),
  words: [(Word, Word)],
  n: i32,
) {
  (a, b) = pair(wholes, words)
  expect exact_units(a.plus(b)) == exact_units(a).add(exact_units(b))
  expect exact_units(a.minus(b)) == exact_units(a).sub(exact_units(b))
  expect exact_units(a.times_int(n)) == exact_units(a).mul_int(n)
}

test "a product is low by a few units at most" (wholes: (i16, i16), words: [(Word, Word)]) {
  (a, b) = pair(wholes, words)
  exact = exact_units(a).mul(exact_units(b)).shr(52 * words.size)
  expect exact.sub(exact_units(a.times(b))).to_int() is some(error) and 0 <= error <= words.size + 1
}

test "a ratio is exact" (count: Int, shift: u8) {
  expect exact_units(Fixed.of_ratio(count, shift, 5))
    == Integer.from_int(count).shl(260 - Int(shift))
}

test "shifting up is exact" (count: i32, shift: u8, extra: u8) {
  number = Fixed.of_ratio(count, Int(shift) + extra, 10)
  expect exact_units(number.shifted_up(shift)) == exact_units(number).shl(shift)
}

test "a carry runs through every word" {
  almost_one = Fixed { whole: 0, fraction: List.filled(40, base - 1) }
  expect almost_one.plus(Fixed.of_ratio(1, 40 * 52, 40)) == Fixed.of_ratio(1, 0, 40)
}

test "more words keep the value" (whole: i16, fraction: List<Word>, extra: u8) {
  number = Fixed { whole, fraction }
  longer = number.with_words(number.words() + extra)
  expect exact_units(longer) == exact_units(number).shl(52 * Int(extra))
  expect longer.with_words(number.words()) == number
}

// With so few digits, two numbers often have the same value.
type Bit = Int where 0 <= it <= 1
type FewBits = List<Bit> where it.size <= 3

test "values are compared exactly, whatever their lengths" (
  wholes: (Bit, Bit),
  bits: (FewBits, FewBits),
) {
  a = Fixed { whole: -wholes.0, fraction: bits.0.map(bit => Word(bit)) }
  b = Fixed { whole: -wholes.1, fraction: bits.1.map(bit => Word(bit)) }
  expect a.has_same_value(b)
    == (exact_units(a).shl(52 * b.words()) == exact_units(b).shl(52 * a.words()))
}

test "a tiny number of either sign keeps its digits as a float" (count: i32, shift: u16) {
  (mantissa, exponent) = Fixed.of_ratio(count, shift, 1300).to_float_parts()
  expect mantissa.ldexp(exponent + shift) == F64(count)
}

test "a coordinate of either sign keeps its digits as a float" (count: i32, shift: u8, extra: u8) {
  places = Int(shift % 105)
  expect Fixed.of_ratio(count, places, 2 + extra % 4).to_float() == F64(count).ldexp(-places)
}

test "a coordinate's float is off by its last digit at most" (whole: i8, fraction: List<Word>) {
  number = Fixed { whole, fraction }
  (mantissa, exponent) = number.to_float_parts()
  nearest = mantissa.ldexp(exponent)
  expect (number.to_float() - nearest).abs() <= nearest.abs() * F64.epsilon() + 5e-32
}

expect Fixed.of_ratio(-3, 2, 2).to_float() == -0.75
expect Fixed.of_ratio(-3, 2, 2).decimal(4) == "-0.7500"
expect Fixed.of_ratio(-2, 0, 1).decimal(1) == "-2.0"
expect Fixed.of_ratio(1, 70, 2).decimal(30) == "+0.000000000000000000000847032947"
