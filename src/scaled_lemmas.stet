// The steps behind scaled.stet's claims.
part of scaled

// The prover can't follow a float that's made from its bits, so the build tries each of these.
const powers_are_exact: Bool = has_exact_powers()

fn has_exact_powers() -> Bool {
  every shift in 0..46 { power_of_two(-shift) * F64(1 << shift) == 1.0 }
}

proof fn scaling_undoes(count: Count, shift: Int) {
  require 0 <= shift <= 45
  claim (F64(count) * power_of_two(-shift) * F64(1 << shift) - F64(count)).abs() <= 0.01

  prove powers_are_exact
  prove has_exact_powers()
  prove power_of_two(-shift) * F64(1 << shift) == 1.0
}

// Different counts never come out as the same number.
pub proof fn counts_stay_apart(
  one: Scaled,
  counts: (Count, Count),
  other: Scaled,
  other_counts: (Count, Count),
  unit: Int,
) {
  require one.measures(counts.0, counts.1, unit),
    other.measures(other_counts.0, other_counts.1, unit)
  require counts != other_counts, unit > zero_exponent
  claim one != other

  shift = one.exponent - unit
  if one.exponent == other.exponent and 0 <= shift <= 45 {
    if counts.0 != other_counts.0 {
      parts_stay_apart(one.re, counts.0, other.re, other_counts.0, F64(1 << shift))
    } else {
      parts_stay_apart(one.im, counts.1, other.im, other_counts.1, F64(1 << shift))
    }
  }
}

proof fn parts_stay_apart(one: F64, count: Count, other: F64, other_count: Count, scale: F64) {
  require count != other_count, 1.0 <= scale <= 1e14
  require (one * scale - F64(count)).abs() <= 0.01, (other * scale - F64(other_count)).abs() <= 0.01
  claim one != other

  floats_of_counts(one * scale, count, other * scale, other_count)
}

proof fn floats_of_counts(one: F64, count: Count, other: F64, other_count: Count) {
  require count != other_count
  require (one - F64(count)).abs() <= 0.01, (other - F64(other_count)).abs() <= 0.01
  claim one != other by { cases count < other_count }
}
