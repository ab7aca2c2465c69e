import random
import ./samples { fixed_fan }

fn point(celsius: Celsius, speed: Fraction) -> CurvePoint { CurvePoint { celsius, speed } }

test "a curve is straight between its points, level beyond them, and can have a step" {
  points = [point(40.0, 0.25), point(60.0, 0.5), point(60.0, 0.75), point(80.0, 1.0)]
  curve = Curve { part: 0, points }
  expect curve.speed_at(each(-100.0, 40.0)) == 0.25 and curve.speed_at(each(80.0, 1e300)) == 1.0
  expect curve.speed_at(50.0) == 0.375
    and curve.speed_at(60.0) == 0.75
    and curve.speed_at(70.0) == 0.875
}

expect Curve { part: 0, points: [point(50.0, 0.5)] }.speed_at(each(0.0, 50.0, 99.0)) == 0.5

test "a curve needs a point, and its points have to be in order" {
  expect Curve { part: 0, points: [point(50.0, 0.5), point(50.0, 1.0)] }.is_valid()
  expect not Curve { part: 0, points: [] }.is_valid()
  expect not Curve { part: 0, points: [point(50.0, 0.5), point(49.0, 1.0)] }.is_valid()
}

test "a fan speeds up and slows down at its own rates, and stops at its target" {
  fan = fixed_fan(0.0)
  expect fan.next_speed(0.0, 1.0, 1.0) == 0.25 and fan.next_speed(1.0, 0.0, 1.0) == 0.875
  expect fan.next_speed(each(0.4, 0.5, 0.6), 0.5, 1.0) == 0.5
}

// From 10 ms to 100 s.
fn any_seconds(edit rng: random.Rng) -> F64 { 0.01 * 10.0.pow(4.0 * rng.float()) }

test "a fan reaches its target in just the ticks that its rate calls for" (seed: u32) {
  var rng = random.new(seed)
  (seconds, ticks_per_tenth) = ([0.001, 0.01, 0.1, 0.3][rng.below(4)], 1 + rng.below(200))
  spin_seconds = 10.0 * F64(ticks_per_tenth) * seconds
  fan = Fan { ..fixed_fan(0.0), spin_up_seconds: spin_seconds, spin_down_seconds: spin_seconds }
  (from_tenths, to_tenths) = (rng.below(11), rng.below(11))
  target = F64(to_tenths) / 10.0

  var speed: Fraction = F64(from_tenths) / 10.0
  for _ in 0..(to_tenths - from_tenths).abs() * ticks_per_tenth {
    expect speed != target
    speed = fan.next_speed(speed, target, seconds)
  }

  expect speed == target
}

test "a fan that starts from rest is at half its last speed on average, until it's up to speed" {
  fan = fixed_fan(1.0)
  (seconds, mean) = each((1.0, 0.125), (10.0, 0.8))
  expect fan.mean_speed(0.0, fan.next_speed(0.0, 1.0, seconds), seconds).is_near(mean, 1e-15)
}

test "a fan's mean speed over a tick is its mean over a thousand slices of it" (seed: u32) {
  var rng = random.new(seed)
  fan = Fan {
    ..fixed_fan(0.0),
    spin_up_seconds: any_seconds(edit rng),
    spin_down_seconds: any_seconds(edit rng),
  }

  seconds = any_seconds(edit rng)
  (start, target) = (F64(rng.below(11)) / 10.0, F64(rng.below(11)) / 10.0)

  var speed: Fraction = start, mean = 0.0
  for _ in 0..1000 {
    speed = fan.next_speed(speed, target, seconds / 1000.0)
    mean += speed / 1000.0
  }

  expect fan.mean_speed(start, fan.next_speed(start, target, seconds), seconds).is_near(mean, 0.001)
}

test "a fan is 15 dB quieter at half speed, and silent at rest" {
  fan = fixed_fan(0.0)
  expect fan.noise_dba(1.0) == 40.0 and fan.noise_dba(0.0) is none
  expect fan.noise_dba(0.5) is some(dba) and dba.is_near(24.949, 0.001)
}

test "two equal fans are 3 dB louder than one, and a quiet one adds almost nothing" {
  level = each(30.0, -9000.0)
  expect combined_dba([level, level]) is some(both) and both.is_near(level + 3.010, 0.001)
  expect combined_dba([20.0, 40.0]) is some(mixed) and mixed.is_near(40.043, 0.001)
  expect combined_dba([]) is none
}
