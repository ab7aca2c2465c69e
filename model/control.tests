import ./fans { CurvePoint }
import ./samples { fixed_fan, ramp }

// With no other settings, a fan's first target is its demand.
fn expect_demand(fan: Fan, part_celsius: [F64], speed: Fraction, cause: Cause) {
  controller = Controller.new(fan, part_celsius)
  expect controller.demand() == speed and controller.target() == Target { speed, cause }
}

test "a shared fan follows the part that demands most, which needn't be the hottest" {
  fan = Fan { ..fixed_fan(0.125), curves: [ramp(0, 60.0, 100.0), ramp(2, 30.0, 50.0)] }
  expect_demand(fan, [70.0, 999.0, 45.0], 0.75, :curve(2))
  expect_demand(fan, [80.0, 999.0, 35.0], 0.5, :curve(0))
  expect_demand(fan, [20.0, 999.0, 20.0], 0.125, :minimum)
}

test "what a fan's parts demand leaves out its minimum speed" {
  fan = Fan { ..fixed_fan(0.875), curves: [ramp(0, 60.0, 100.0), ramp(1, 30.0, 50.0)] }
  expect highest_curve(fan, [70.0, 45.0]) == Target { speed: 0.75, cause: :curve(1) }
  expect highest_curve(fan, [20.0, 20.0]).speed == 0.0
  expect highest_curve(fixed_fan(0.875), []).speed == 0.0
}

test "in a tie, a demand is put down to the minimum, or else to the earliest curve" {
  fan = Fan { ..fixed_fan(0.25), curves: [ramp(1, 60.0, 100.0), ramp(0, 60.0, 100.0)] }
  expect_demand(fan, [70.0, 70.0], 0.25, :minimum)
  expect_demand(fan, [80.0, 80.0], 0.5, :curve(1))
}

test "a part that has cooled by exactly the hysteresis still holds its curve's step" {
  points = [CurvePoint { celsius: 55.0, speed: 0.0 }, CurvePoint { celsius: 55.0, speed: 0.5 }]
  curve = Curve { part: 0, points, hysteresis: 10.0 }
  expect curve.speed_at(next_remembered(curve, 60.0, 45.0)) == 0.5
  expect curve.speed_at(next_remembered(curve, 60.0, 44.999)) == 0.0
}

test "a minimum speed of -0 under a curve at 0 demands 0, which prints with no sign" {
  fan = Fan { ..fixed_fan(-0.0), curves: [ramp(0, 60.0, 100.0)] }
  expect Controller.new(fan, [20.0]).demand().bits() == 0
}

test "a fan with no curves demands just its minimum speed, to the sign of a zero" {
  speed: Fraction = each(-0.0, 0.0, 0.5)
  expect Controller.new(fixed_fan(speed), []).demand().bits() == speed.bits()
}
