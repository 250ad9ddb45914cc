test "a picture is mostly black from exactly four fifths, however coarse it is" {
  stride = each(1, 2, 4, 8, 16)
  (columns, rows) = (80 / stride, 48 / stride)
  fifth = columns * rows / 5
  colored = each(0, fifth, fifth + 1, columns * rows)
  var picture = Picture.new(Grid.new(40, 12))
  for n in 0..columns * rows {
    sample: Sample = if n < colored { :escaped(1.0) } else { :inside }
    picture.set(n % columns * stride, n / columns * stride, sample)
  }

  expect picture.is_mostly_black() == (colored <= fifth)
}

test "what hasn't been seen to escape is black" {
  // The first pass has five blocks.
  var picture = Picture.new(Grid.new(40, 4))
  expect picture.is_mostly_black()
  picture.set(0, 0, :escaped(1.0))
  expect picture.is_mostly_black()
  picture.set(64, 0, :escaped(1.0))
  expect not picture.is_mostly_black()
}
