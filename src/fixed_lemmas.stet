// The steps behind fixed.stet's claims. None of this is built.
part of fixed

// There's only one way to write a number in so many words.
pub proof fn units_are_unique(one: Fixed, other: Fixed) {
  require one.words() == other.words(), units(one) == units(other)
  claim one == other

  // Neither fraction adds up to a whole, so the wholes match.
  words_in_range(one.fraction)
  words_in_range(other.fraction)  // The same goes for both.
  same_digit(
    one.whole,
    words_value(one.fraction),
    other.whole,
    words_value(other.fraction),
    weight(one.words()),
  )
  words_are_unique(one.fraction, other.fraction)
}

proof fn words_are_unique(one: [Word], other: [Word]) {
  require one.size == other.size, words_value(one) == words_value(other)
  claim one == other

  if one.size > 0 {
    words_in_range(one[1..])
    words_in_range(other[1..])  // The same goes for both.
    same_digit(
      one[0],
      words_value(one[1..]),
      other[0],
      words_value(other[1..]),
      weight(one.size - 1),
    )
    words_are_unique(one[1..], other[1..])
  }
}

proof fn same_digit(digit: Int, rest: Int, other_digit: Int, other_rest: Int, worth: Int) {
  require 0 <= rest < worth, 0 <= other_rest < worth
  require digit * worth + rest == other_digit * worth + other_rest
  claim digit == other_digit and rest == other_rest
}

proof fn words_in_range(words: [Word]) {
  claim 0 <= words_value(words) < weight(words.size)

  if words.size > 0 { words_in_range(words[1..]) }
}

proof fn weights_multiply(some_words: Int, more_words: Int) {
  require some_words >= 0, more_words >= 0
  claim weight(some_words + more_words) == weight(some_words) * weight(more_words)

  if some_words > 0 { weights_multiply(some_words - 1, more_words) }
}

proof fn split_words(words: [Word], at: Int) {
  require 0 <= at <= words.size
  claim words_value(words)
    == words_value(words[..at]) * weight(words.size - at) + words_value(words[at..])

  if at > 0 {
    split_words(words[1..], at - 1)
    weights_multiply(at - 1, words.size - at)
  }
}

proof fn zero_words(words: [Word]) {
  require every word in words { word == 0 }
  claim words_value(words) == 0

  if words.size > 0 { zero_words(words[1..]) }
}

proof fn sums_add_up(sums: [i128], left: [Word], right: [Word]) {
  require left.size == sums.size, right.size == sums.size
  require every at in 0..sums.size { sums[at] == left[at] + right[at] }
  claim columns_value(sums) == words_value(left) + words_value(right)

  if sums.size > 0 { sums_add_up(sums[1..], left[1..], right[1..]) }
}

// `at` may be negative, and then every column is 0.
proof fn one_column(columns: [i128], at: Int) {
  require at < columns.size, every other in 0..columns.size { other == at or columns[other] == 0 }
  claim columns_value(columns)
    == if at < 0 { 0 } else { columns[at] * weight(columns.size - 1 - at) }
  decreases columns.size

  if columns.size > 0 { one_column(columns[1..], at - 1) }
}

// If the first `kept` words have 40 bits to spare below `1 / 2^shift`, the rest are worth that much
// less than it.
pub proof fn spare_words(shift: Size, kept: Size, words: Size) {
  require shift + 40 <= kept * word_bits, kept <= words
  claim weight(words - kept) * (1 << 40) <= unit_of(shift, words)
}
