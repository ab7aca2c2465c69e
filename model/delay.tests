import random

test "the highest speed is that of a plain search of the last few" (seed: u32) {
  var rng = random.new(seed)
  ticks = [0, 1, 2, rng.below(40), 1_000_000][rng.below(5)]

  // The level mostly sinks, which fills the ring, and it often stays put, which makes ties.
  jump_chance = [0.0, 0.02, 0.3][rng.below(3)]
  var level = 200, speeds: List<F64> = [1.0], delay = Delay.new(ticks, 1.0)
  for _ in 0..200 {
    level = if rng.chance(jump_chance) { rng.below(201) } else { max(level - rng.below(3), 0) }
    speeds.push(F64(level) / 200.0)
    delay.add(F64(level) / 200.0)
    expect delay.highest() == speeds.last_items(ticks + 1).max()
  }
}

test "the longest delay lets go of each speed after exactly a million more" {
  falling = List.filled_by(1_000_100, time => 1.0 - F64(time) / 2e6)
  var delay = Delay.new(1_000_000, falling[0])
  for time in 1..falling.size {
    delay.add(falling[time])
    expect delay.highest() == falling[max(time - 1_000_000, 0)]
  }
}

test "a steady speed takes no more room as time goes on" {
  var delay = Delay.new(1_000_000, 0.5)
  for _ in 0..100 { delay.add(0.5) }
  expect delay.crests.size == 1
}
