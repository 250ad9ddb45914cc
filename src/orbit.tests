fn outcome(re: F64, im: F64, limit: Size = 100_000) -> Outcome {
  var orbit = FloatOrbit.new((re, im)), fuel = 1 << 30
  orbit.run(limit, edit fuel)
}

expect outcome(0.0, 0.0) is :inside
expect outcome(-1.1, 0.1) is :inside
expect outcome(-1.755, 0.0) is :inside

// These are in the set, but no cycle attracts them.
expect outcome(-2.0, 0.0) is :undecided
expect outcome(0.0, 1.0) is :undecided

// 1, 2, 5, 26, 677
expect outcome(1.0, 0.0) is :escaped(count) and count.is_near(2.767, 0.001)

test "a point that crawls through a narrow gap isn't taken for one inside" {
  // These take about π times a million iterations.
  expect outcome(0.25 + 1e-12, 0.0, 1 << 23) is :escaped(a) and a.is_near(3_141_593.0, 100.0)
  expect outcome(-0.75, 1e-6, 1 << 23) is :escaped(b) and b.is_near(3_141_593.0, 100.0)
}

test "stopping and carrying on changes nothing" (x: u8, y: u8, portion: u8) {
  c = (F64(x) / 100.0 - 2.0, F64(y) / 200.0)
  var orbit = FloatOrbit.new(c), last = Outcome.paused
  while last is :paused {
    var fuel = 1 + Int(portion)
    last = orbit.run(1000, edit fuel)
    expect fuel >= 0
  }

  expect last == outcome(c.0, c.1, 1000)
}
