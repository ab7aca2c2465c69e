// Decides when heat is too faint to keep. Left alone, it would fade into the subnormal floats, on
// which a step is 25 times slower, and rounding can hold it there forever. There are three limits.

import ./units { Watts }

// The first is on each rise, since each cell, sink, part and stream of air fades at its own pace,
// even on a busy board. It's far under what the least load gives, and far enough over the
// subnormals that a step's products keep clear of them too. What it drops isn't counted.
const least_amount = 1e-200

// The second is on each load, since a caller's load can fade too. The first can't help there, as a
// faint load would be fed in again at every step, and its heat would be lost without being counted.
const least_watts = 1e-100

// The third is on all that an idle board holds. The first would bring that to zero too, but later
// and a rise at a time. With this one it gets there at once, and the remainder is counted.
const least_joules = 1e-100

// Says that a rise, or the watts that a stream of air passes on, is too faint to matter.
pub inline fn has_faded(amount: F64) -> Bool { amount.abs() < least_amount }

// Each rise that's kept from one step to the next goes through this.
pub inline fn unless_faded(rise: F64) -> F64 {
  if has_faded(rise) { 0.0 } else { rise }
}

// Returns the loads with each faint one as zero, since it warms nothing.
pub inline fn without_faint_loads(loads: [Watts]) -> List<Watts> {
  loads.map(load => if load < least_watts { 0.0 } else { load })
}

// Returns the watts of the faint loads together, which go straight to the room.
pub inline fn faint_watts(loads: [Watts]) -> F64 {
  loads.sum(load => if load < least_watts { load } else { 0.0 })
}

// Says that the heat that's left in an idle board should all go to the room.
pub inline fn is_last_of_the_heat(joules: F64) -> Bool { 0.0 < joules < least_joules }
