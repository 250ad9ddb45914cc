// Complex numbers with an F64's digits and an Int's range of exponents. An F64 ends at 1e-308, and
// the distances in a dive don't.
part scaled_lemmas

import ./fixed { Fixed }

// Zero's exponent is below every other, so that sums and comparisons need no case for it.
const zero_exponent = -(1 << 60)

// The number `(re + im·i) * 2^exponent`. The larger part is at least 0.5 and less than 1 in size,
// so `2^exponent` is the number's size to within a factor of 2.
pub type Scaled { re: F64, im: F64, pub readonly exponent: Int }

pub fn Scaled.new(re: F64, im: F64, exponent: Int = 0) -> Scaled {
  larger = max(re.abs(), im.abs())
  if larger < F64.smallest_normal() { return Scaled { re: 0.0, im: 0.0, exponent: zero_exponent } }

  shift = Int(larger.bits() >> 52) - 1022
  factor = power_of_two(-shift)
  Scaled { re: re * factor, im: im * factor, exponent: exponent + shift }
}

// Whether it's this many units of `2^unit` each way, to within a hundredth of one.
pub spec fn Scaled.measures(self, re: Int, im: Int, unit: Int) -> Bool {
  if re == 0 and im == 0 {
    return @re == 0.0 and @im == 0.0 and @exponent == zero_exponent
  }

  shift = @exponent - unit
  0 <= shift <= 45
    and (@re * F64(1 << shift) - F64(re)).abs() <= 0.01
    and (@im * F64(1 << shift) - F64(im)).abs() <= 0.01
}

// A count of up to 43 bits, which an F64 holds with 10 to spare.
pub type Count = Int where -(1 << 43) <= it <= 1 << 43

// Returns `(re + im·i) * 2^unit`.
pub fn Scaled.of_counts(re: Count, im: Count, unit: Int) -> Scaled {
  claim result.measures(re, im, unit)

  spec larger = max(F64(re).abs(), F64(im).abs())
  spec shift = Int(larger.bits() >> 52) - 1022
  proof if re != 0 or im != 0 {
    prove 0.9 <= larger <= 1e13
    scaling_undoes(re, shift)
    scaling_undoes(im, shift)
  }

  Scaled(F64(re), F64(im), unit)
}

pub fn Scaled.of_fixed(re: Fixed, im: Fixed) -> Scaled {
  (re_mantissa, re_exponent) = re.to_float_parts()
  (im_mantissa, im_exponent) = im.to_float_parts()
  Scaled(re_mantissa, 0.0, re_exponent).plus(Scaled(0.0, im_mantissa, im_exponent))
}

// This is much quicker than `ldexp`. A power that's too small for an F64 comes out as 0.
fn power_of_two(exponent: Int) -> F64 {
  require exponent <= 1023

  if exponent < -1022 { 0.0 } else { F64.from_bits(u64(exponent + 1023) << 52) }
}

pub fn Scaled.to_floats(self) -> (F64, F64) {
  factor = power_of_two(@exponent)
  (@re * factor, @im * factor)
}

pub fn Scaled.plus(self, other: Scaled) -> Scaled {
  exponent = max(@exponent, other.exponent)
  own = power_of_two(@exponent - exponent)
  others = power_of_two(other.exponent - exponent)
  Scaled(@re * own + other.re * others, @im * own + other.im * others, exponent)
}

pub fn Scaled.minus(self, other: Scaled) -> Scaled {
  @plus(Scaled { re: -other.re, im: -other.im, exponent: other.exponent })
}

pub fn Scaled.times(self, other: Scaled) -> Scaled {
  Scaled(
    @re * other.re - @im * other.im,
    @re * other.im + @im * other.re,
    @exponent + other.exponent,
  )
}

// Returns none if the divisor is 0.
pub fn Scaled.over(self, divisor: Scaled) -> Scaled? {
  if divisor.exponent == zero_exponent { return none }

  norm = divisor.re * divisor.re + divisor.im * divisor.im
  @times(Scaled(divisor.re / norm, -divisor.im / norm, -divisor.exponent))
}

// Returns this number times `2^bits`.
pub fn Scaled.shifted(self, bits: Int) -> Scaled { Scaled(@re, @im, @exponent + bits) }

pub fn Scaled.doubled(self) -> Scaled { Scaled(@re, @im, @exponent + 1) }

// It's infinite if it's too large for an F64.
pub fn Scaled.size(self) -> F64 { @re.hypot(@im).ldexp(@exponent) }

// The square of its size.
pub inline fn Scaled.norm(self) -> F64 {
  (re, im) = @to_floats()
  re * re + im * im
}

// The logarithm of its size to base 2, rounded down.
pub fn Scaled.floor_log2(self) -> Int {
  if @re * @re + @im * @im < 1.0 { @exponent - 1 } else { @exponent }
}

pub fn Scaled.is_smaller_than(self, other: Scaled) -> Bool {
  if (@exponent - other.exponent).abs() > 1 { return @exponent < other.exponent }

  ratio = power_of_two(2 * (@exponent - other.exponent))
  (@re * @re + @im * @im) * ratio < other.re * other.re + other.im * other.im
}
