// Decides when a part has to slow down to cool, and when it may resume.

import ./units { Celsius, Watts }

pub type TickCount = Int where it >= 1

pub data Throttle {
  // The part is throttled at the end of any tick in which it reaches this.
  trip_celsius: Celsius,
  // It resumes once it has been below this for the whole of `release_ticks` ticks in a row.
  release_celsius: Celsius,
  release_ticks: TickCount,
  // The most that it draws while it's throttled.
  limit_watts: Watts,
}

// With a release above the trip, a part would resume while it was still too hot.
pub fn Throttle.is_valid(self) -> Bool { @release_celsius <= @trip_celsius }

// One part's throttle, and the state that it's in. A part that has none is never throttled.
pub type Governor {
  pub readonly throttle: Throttle?,
  pub readonly is_throttled: Bool = false,
  cool_ticks: Int = 0,
  // The part's peak in every tick so far, which only the claims read.
  pub readonly peaks: ProofOnly<List<F64>> = proof_only([]),
}
  claim if @throttle is some(throttle) { throttle.is_valid() } else { not @is_throttled }
  claim if not @is_throttled { @cool_ticks == 0 }
  // `cool_ticks` is the length of the latest run of cool ticks.
  claim if @is_throttled and @throttle is some(throttle) {
    0 <= @cool_ticks < min(throttle.release_ticks, @peaks.size)
      and are_last_below(@peaks, @cool_ticks, throttle.release_celsius)
      and not (@peaks[@peaks.size - @cool_ticks - 1] < throttle.release_celsius)
  }

spec fn are_last_below(peaks: [F64], count: Int, celsius: F64) -> Bool {
  0 <= count <= peaks.size and every at in peaks.size - count..peaks.size { peaks[at] < celsius }
}

// Says that this is the state that comes after `before`, and a tick whose peak was `peak_celsius`.
pub spec fn Governor.follows(self, before: Governor, peak_celsius: F64) -> Bool {
  identical(@throttle, before.throttle)
    and identical(@peaks, before.peaks + [peak_celsius])
    and @is_throttled == match @throttle {
      none => false
      some(throttle) if before.is_throttled =>
        not are_last_below(@peaks, throttle.release_ticks, throttle.release_celsius)
      some(throttle) => peak_celsius >= throttle.trip_celsius
    }
}

pub fn Governor.new(throttle: Throttle?) -> Governor {
  proved require if throttle is some(given) { given.is_valid() }

  Governor { throttle }
}

pub fn Governor.allowed_watts(self, load: Watts) -> Watts {
  claim if @is_throttled and @throttle is some(throttle) {
    result <= throttle.limit_watts
      and result <= load
      and (result == load or result == throttle.limit_watts)
  } else {
    result == load
  }

  if @is_throttled and @throttle is some(throttle) { min(load, throttle.limit_watts) } else { load }
}

// Takes in the highest temperature that the part had during a tick.
pub fn Governor.observe(edit self, peak_celsius: F64) {
  claim @follows(old self, peak_celsius)

  // Whatever came before, a part that has just been too hot doesn't run at full power.
  claim if @throttle is some(throttle) and peak_celsius >= throttle.trip_celsius { @is_throttled }

  @peaks = proof_only(@peaks + [peak_celsius])
  throttle = @throttle else return
  if not @is_throttled {
    @is_throttled = peak_celsius >= throttle.trip_celsius
    return
  }

  @cool_ticks = if peak_celsius < throttle.release_celsius { @cool_ticks + 1 } else { 0 }
  if @cool_ticks == throttle.release_ticks { (@is_throttled, @cool_ticks) = (false, 0) }
}
