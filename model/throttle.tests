const sample = Throttle {
  trip_celsius: 90.0,
  release_celsius: 80.0,
  release_ticks: 3,
  limit_watts: 5.0,
}

// Returns a character for each tick, which is T if the part is throttled after it.
fn states(peaks: [Int]) -> Text {
  var governor = Governor.new(sample), text = ""
  for peak in peaks {
    governor.observe(F64(peak))
    text.push(if governor.is_throttled { 'T' } else { '.' })
  }

  text
}

test "a part trips at its trip temperature, and not below it" {
  expect states([85, 89, 90]) == "..T"
}

test "a part resumes on the last tick of the count" {
  expect states([90, 79, 79, 79, 89]) == "TTT.."
}

test "one tick at the release temperature starts the count again" {
  expect states([90, 79, 79, each(80, 95), 79, 79, 79]) == "TTTTTT."
}

test "cool ticks from before a trip don't count toward its release" {
  expect states([20, 20, 90, 79, 79, 79, 90, 79, 79, 79]) == "..TTT.TTT."
}

test "a throttled part draws its limit, or its load if that's less" {
  var governor = Governor.new(sample)
  expect governor.allowed_watts(50.0) == 50.0
  governor.observe(90.0)
  expect governor.allowed_watts(50.0) == 5.0 and governor.allowed_watts(2.0) == 2.0
}

test "a part with no throttle runs at any temperature" {
  var governor = Governor.new(none)
  governor.observe(1e9)
  expect not governor.is_throttled and governor.allowed_watts(50.0) == 50.0
}
