// Fixed-point numbers with as many words of fraction as a view needs.
part fixed_lemmas

// A word fits an F64 and a JSON number exactly, and millions of products of words fit an i128.
pub const word_bits = 52
const base = 1 << word_bits

pub type Word = Int where 0 <= it < base

// The number `whole + fraction[0] / base + fraction[1] / base² + …`. The fraction is never
// negative, so -0.25 is -1 + 0.75.
pub data Fixed { whole: Int, fraction: List<Word> }

// The exact value, in units of the last word's place.
pub spec fn units(number: Fixed) -> Int {
  number.whole * weight(number.fraction.size) + words_value(number.fraction)
}

// Whether they're the same number, in units of the longer one's last place.
pub spec fn is_equal(one: Fixed, other: Fixed) -> Bool {
  words = max(one.fraction.size, other.fraction.size)
  units(one) * weight(words - one.fraction.size)
    == units(other) * weight(words - other.fraction.size)
}

// What a 1 is worth if this many words follow it.
pub spec fn weight(words: Int) -> Int {
  claim result >= 1

  if words <= 0 { 1 } else { base * weight(words - 1) }
}

pub spec fn words_value(words: [Word]) -> Int {
  if words.size == 0 { 0 } else { words[0] * weight(words.size - 1) + words_value(words[1..]) }
}

spec fn columns_value(columns: [i128]) -> Int {
  if columns.size == 0 { return 0 }
  columns[0] * weight(columns.size - 1) + columns_value(columns[1..])
}

pub fn Fixed.zero(words: Size) -> Fixed { Fixed { whole: 0, fraction: List.filled(words, 0) } }

// `1 / 2^shift`, in units of the last of these words.
pub spec fn unit_of(shift: Size, words: Size) -> Int {
  claim result >= 1

  at = (shift + word_bits - 1) / word_bits
  (1 << (at * word_bits - shift)) * weight(words - at)
}

// Returns exactly `count / 2^shift`.
pub fn Fixed.of_ratio(count: Int, shift: Size, words: Size) -> Fixed {
  require shift <= words * word_bits
  claim result.fraction.size == words
  claim units(result) == count * unit_of(shift, words)

  at = shift.ceil_div(word_bits)
  var columns = List.filled(words + 1, i128(0))
  columns[at] = i128(count) * (1 << (at * word_bits - shift))
  proof one_column(columns, at)
  carry_columns(columns)
}

// Every operation works out its columns as on paper, with the whole part first, and leaves the
// carrying to this function.
fn carry_columns(columns: [i128]) -> Fixed {
  require columns.size > 0
  claim result.fraction.size == columns.size - 1 and units(result) == columns_value(columns)

  var fraction = List<Word>.filled(columns.size - 1, 0), carry = i128(0)
  for at in reverse 0..fraction.size {
    invariant words_value(fraction[at..]) + carry * weight(fraction.size - at)
      == columns_value(columns[at + 1..])

    total = columns[at + 1] + carry
    carry = total >> word_bits
    fraction[at] = Int(total - carry * base)
  }

  Fixed { whole: Int(columns[0] + carry), fraction }
}

fn Fixed.column(self, at: Size) -> i128 {
  if at == 0 { @whole } else { @fraction[at - 1] }
}

pub fn Fixed.words(self) -> Size { @fraction.size }

// Adding words keeps the value, and dropping them rounds it down.
pub fn Fixed.with_words(self, words: Size) -> Fixed {
  claim result.whole == @whole and result.fraction.size == words
  claim if words == @words() { result == self }
  claim if words >= @words() { units(result) == units(self) * weight(words - @words()) }
  claim if words <= @words() {
    0 <= units(self) - units(result) * weight(@words() - words) < weight(@words() - words)
  }

  var fraction = copy @fraction.first_items(words)
  fraction.grow_to(words, 0)
  proof if words <= @words() {
    split_words(@fraction, words)
    words_in_range(@fraction[words..])
    weights_multiply(words, @words() - words)
  }

  proof if words >= @words() {
    split_words(fraction, @words())
    zero_words(fraction[@words()..])
    weights_multiply(@words(), words - @words())
  }

  Fixed { whole: @whole, fraction }
}

// Unlike `==`, this doesn't mind if one of them ends with more words of 0.
pub fn Fixed.has_same_value(self, other: Fixed) -> Bool {
  claim result == is_equal(self, other)

  spec words = max(@words(), other.words())
  spec own = @with_words(words)
  spec others = other.with_words(words)
  proof if units(own) == units(others) { units_are_unique(own, others) }
  prove if own == others { units(own) == units(others) }

  common = min(@words(), other.words())
  @whole == other.whole
    and @fraction[..common] == other.fraction[..common]
    and @fraction[common..].all(word => word == 0)
    and other.fraction[common..].all(word => word == 0)
}

pub fn Fixed.plus(self, other: Fixed) -> Fixed {
  require other.words() == @words()
  claim result.fraction.size == @fraction.size and units(result) == units(self) + units(other)

  columns = List.filled_by(@words() + 1, at => @column(at) + other.column(at))
  proof sums_add_up(columns[1..], @fraction, other.fraction)
  carry_columns(columns)
}

pub fn Fixed.minus(self, other: Fixed) -> Fixed {
  require other.words() == @words()

  carry_columns(List.filled_by(@words() + 1, at => @column(at) - other.column(at)))
}

pub fn Fixed.times_int(self, factor: Int) -> Fixed {
  carry_columns(List.filled_by(@words() + 1, at => @column(at) * factor))
}

// Returns exactly this number times `2^bits`, whose whole part has to fit an Int.
pub fn Fixed.shifted_up(self, bits: Size) -> Fixed {
  require bits <= @words() * word_bits

  var whole = @whole, fraction = copy @fraction[bits / word_bits..]
  for word in @fraction[..bits / word_bits] { whole = whole * base + word }
  fraction.grow_to(@words(), 0)
  Fixed { whole, fraction }.times_int(1 << (bits % word_bits))
}

// Only one column past the last word is worked out, which halves the cost. The product comes out
// too low by at most `words() + 1` units in its last place.
pub fn Fixed.times(self, other: Fixed) -> Fixed {
  require other.words() == @words()

  words = @words()
  var columns = List.filled(words + 2, i128(0))
  columns[0] = i128(@whole) * other.whole
  for at in 0..words {
    columns[at + 1] += i128(@whole) * other.fraction[at] + i128(other.whole) * @fraction[at]

    var total = i128(0)
    for left in 0..=at { total += i128(@fraction[left]) * other.fraction[at - left] }
    columns[at + 2] = total
  }

  var product = carry_columns(columns)
  product.fraction.truncate(words)
  product
}

// Returns `(mantissa, exponent)`, where the number is `mantissa * 2^exponent` to an F64's
// precision. This works for numbers that are far too small for an F64.
pub fn Fixed.to_float_parts(self) -> (F64, Int) {
  var leading = i128(@whole), exponent = 0
  for word in @fraction {
    if leading.abs() > base { break }
    leading = leading * base + word
    exponent -= word_bits
  }

  (F64(leading), exponent)
}

// This is for coordinates, so only the first two words count. They reach down to 5e-32.
pub fn Fixed.to_float(self) -> F64 {
  claim if -3 <= @whole < 3 { result.abs() <= 3.001 }

  // The first sum is exact within 2 of 0, so a small negative number keeps its digits.
  words = @with_words(2).fraction
  F64(@whole) + F64(words[0]) / F64(base) + F64(words[1]) / F64(base) / F64(base)
}

// Writes the number with its sign, cut off after this many decimal places.
pub fn Fixed.decimal(self, places: Size) -> Text {
  is_negative = @whole < 0
  var rest = @times_int(if is_negative { -1 } else { 1 }), digits = ""
  whole = rest.whole
  while digits.size < places {
    rest.whole = 0
    rest = rest.times_int(1_000_000_000)
    digits.add(rest.whole.zero_pad(9))
  }

  "{if is_negative { "-" } else { "+" }}{whole}.{digits.first_bytes(places)}"
}
