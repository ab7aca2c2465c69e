// Decides when a part has to slow down to cool, and when it may resume.

import ./units { Celsius, Watts }

pub type TickCount = Int where it >= 1

pub data Throttle {
  // The part is throttled at the end of any tick in which it reaches this.
  trip_celsius: Celsius,
  // It resumes once it has been below this for the whole of `release_ticks` ticks in a row.
  release_celsius: Celsius,
  release_ticks: TickCount,
  // The most that it draws while it's throttled.
  limit_watts: Watts,
}

// With a release above the trip, a part would resume while it was still too hot.
pub fn Throttle.is_valid(self) -> Bool { @release_celsius <= @trip_celsius }

// One part's throttle, and the state that it's in. A part that has none is never throttled.
pub type Governor {
  pub readonly throttle: Throttle?,
  pub readonly is_throttled: Bool = false,
  cool_ticks: Int = 0,
}

pub fn Governor.new(throttle: Throttle?) -> Governor { Governor { throttle } }

pub fn Governor.allowed_watts(self, load: Watts) -> Watts {
  if @is_throttled and @throttle is some(throttle) { min(load, throttle.limit_watts) } else { load }
}

// Takes in the highest temperature that the part had during a tick.
pub fn Governor.observe(edit self, peak_celsius: F64) {
  throttle = @throttle else return
  if not @is_throttled {
    @is_throttled = peak_celsius >= throttle.trip_celsius
    return
  }

  @cool_ticks = if peak_celsius < throttle.release_celsius { @cool_ticks + 1 } else { 0 }
  if @cool_ticks == throttle.release_ticks { (@is_throttled, @cool_ticks) = (false, 0) }
}
