// Keeps the highest of a fan's recent speeds, in about the same time however long its delay is.

import ./ring { Ring }
import ./units { DelayTicks, Fraction }

// A speed that's higher than all that came after it. `time` is how many came before it.
data Crest { time: Size, speed: Fraction }

// Only a crest can be the highest, now or later, so no other speed is kept.
pub type Delay {
  pub readonly ticks: DelayTicks,
  crests: Ring<Crest>,
  time: Size = 0,
  // Every speed so far, which only the claims read.
  pub readonly speeds: ProofOnly<List<Fraction>>,
}
  claim @crests.capacity == @ticks + 1 and @speeds.size == @time + 1
  claim are_crests(@crests.items, @speeds, @time - @ticks)

// Says that these are the crests among the speeds from position `since` on, from the oldest.
spec fn are_crests(crests: [Crest], speeds: [Fraction], since: Int) -> Bool {
  crests.size > 0
    and crests[crests.size - 1].time == speeds.size - 1
    and (every crest in crests {
      since <= crest.time < speeds.size and crest.speed == speeds[crest.time]
    })
    and (every later, crest in crests {
      every at in 0..later {
        crests[at].speed > crest.speed and crest.time - crests[at].time >= later - at
      }
    })
    and (every at, crest in crests {
      every time, speed in speeds {
        if time >= since and (at == 0 or time > crests[at - 1].time) { speed <= crest.speed }
      }
    })
}

pub fn Delay.new(ticks: DelayTicks, speed: Fraction) -> Delay {
  claim result.ticks == ticks and identical(result.speeds, [speed])

  var crests = Ring<Crest>.new(ticks + 1)
  crests.push(Crest { time: 0, speed })
  Delay { ticks, crests, speeds: proof_only([speed]) }
}

pub fn Delay.add(edit self, speed: Fraction) {
  claim @ticks == old @ticks and identical(@speeds, old @speeds + [speed])

  @time += 1
  @speeds = proof_only(@speeds + [speed])
  if @crests.item(0).time < @time - @ticks { @crests.drop_oldest() }
  @crests.keep_oldest(count_above(@crests, speed))
  @crests.push(Crest { time: @time, speed })
}

// Returns the highest of the latest speed and the `ticks` before it.
pub fn Delay.highest(self) -> Fraction {
  spec since = max(@speeds.size - 1 - @ticks, 0)

  claim every time in since..@speeds.size { result >= @speeds[time] }
  claim any time in since..@speeds.size { result == @speeds[time] }

  @crests.item(0).speed
}

// The answer is usually near the end, so this binary search starts there, with strides that double.
fn count_above(crests: Ring<Crest>, speed: Fraction) -> Size {
  proved require every later, crest in crests.items {
    every at in 0..later { crests.items[at].speed > crest.speed }
  }

  claim result <= crests.size
  claim every at, crest in crests.items { (crest.speed > speed) == (at < result) }

  var low: Size = 0, high = crests.size
  while low < high {
    stride = crests.size - high + 1
    probe = max(high - stride, low + (high - low) / 2)
    if crests.item(probe).speed > speed { low = probe + 1 } else { high = probe }
  }

  low
}
