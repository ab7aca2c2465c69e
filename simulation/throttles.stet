// Limits the parts' loads before a tick, and reports those that slowed down or resumed after it.

part of boardheat

spec fn are_good_loads(loads: [F64], part_count: Int) -> Bool {
  loads.size == part_count and every load in loads { 0.0 <= load <= 1e6 }
}

fn allowed_watts(governors: [Governor], loads: [F64]) -> List<Watts> fails TickProblem {
  claim succeeds == are_good_loads(loads, governors.size)
  claim never fails :out_of_balance(_)
  claim if fails :wrong_load_count { loads.size != governors.size }
  claim if fails :bad_load(at) { at < loads.size and not 0.0 <= loads[at] <= 1e6 }
  claim if succeeds { result.size == governors.size == loads.size }
  claim if succeeds {
    every part, governor in governors {
      Watts.of(loads[part]) is some(load) and result[part] == governor.allowed_watts(load)
    }
  }

  if loads.size != governors.size { fail :wrong_load_count }

  var watts = List<Watts>()
  for at, governor in governors {
    load = Watts.of(loads[at]) else fail :bad_load(at)
    watts.push(governor.allowed_watts(load))
  }

  watts
}

fn update_throttles(edit governors: [Governor], peak_celsius: [F64], seconds: F64) -> List<Event> {
  proved require peak_celsius.size == governors.size

  claim every part, before in old governors { governors[part].follows(before, peak_celsius[part]) }
  claim are_the_changes(result, old governors, governors, seconds)

  var events = List<Event>()
  for part in 0..governors.size {
    was_throttled = governors[part].is_throttled
    governors[part].observe(peak_celsius[part])
    if governors[part].is_throttled != was_throttled {
      events.push(Event {
        seconds,
        part,
        change: if was_throttled { :resumed } else { :throttled },
      })
    }
  }

  events
}

// Says that there's one event for each part whose state has changed, and no other.
spec fn are_the_changes(
  events: [Event],
  before: [Governor],
  after: [Governor],
  seconds: F64,
) -> Bool {
  before.size == after.size
    and (every at in 1..events.size { events[at - 1].part < events[at].part })
    and (every event in events {
      event.part < after.size
        and identical(event.seconds, seconds)
        and before[event.part].is_throttled == (event.change is :resumed)
        and after[event.part].is_throttled == (event.change is :throttled)
    })
    and (every part in 0..after.size {
      before[part].is_throttled == after[part].is_throttled
        or any event in events { event.part == part }
    })
}

// Says that a part that's too hot doesn't run on, and that a warm one doesn't resume.
spec fn is_protected(before: PartReading, after: PartReading, throttle: Throttle) -> Bool {
  after.is_throttled
    or before.celsius < throttle.trip_celsius
      and after.celsius < throttle.trip_celsius
      and if before.is_throttled {
        before.celsius < throttle.release_celsius and after.celsius < throttle.release_celsius
      }
}
