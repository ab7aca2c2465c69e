// Expects `accepts` to take both ends of a range, and nothing that's outside it.
fn expect_range(low: F64, high: F64, accepts: fn(F64) -> Bool) {
  expect accepts(low) and accepts(high)
  (below, above) = (low - max(1e-15 * low.abs(), 5e-324), high + 1e-15 * high)
  for outside in [below, above, F64.nan(), F64.infinity(), -F64.infinity()] {
    expect not accepts(outside)
  }
}

test "a quantity that's divided by can't be zero, or nearly so" {
  expect_range(0.001, 1000.0, x => Millimeters.of(x) is not none)
  expect_range(1e-6, 3600.0, x => TickSeconds.of(x) is not none)
  expect_range(1e-9, 1e9, x => JoulesPerKelvin.of(x) is not none)
  expect_range(1e-6, 1e12, x => KelvinsPerWatt.of(x) is not none)
  expect_range(0.001, 3600.0, x => SpinSeconds.of(x) is not none)
  expect_range(0.001, 1e6, x => Cfm.of(x) is not none)
}

test "a share, a power or a conductance may be zero, but not negative" {
  expect_range(0.0, 1.0, x => Fraction.of(x) is not none)
  expect_range(0.0, 1e6, x => Watts.of(x) is not none)
  expect_range(0.0, 1e6, x => WattsPerKelvin.of(x) is not none)
  expect_range(0.0, 1e6, x => FilmCoefficient.of(x) is not none)
}

test "temperatures, fan speeds and noise levels have their ranges" {
  expect_range(-273.15, 2000.0, x => Celsius.of(x) is not none)
  expect_range(1.0, 1e6, x => Rpm.of(x) is not none)
  expect_range(-100.0, 200.0, x => Decibels.of(x) is not none)
}
