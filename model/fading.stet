// Keeps fading heat out of the subnormal floats, on which a step is 25 times slower. Rounding can
// hold a rise there forever, and each cell, sink, part and stream of air fades at its own pace.

// Says that a rise, or some watts, is too faint to matter. The limit is far under what the least
// load gives, and far enough over the subnormals that a step's products keep clear of them too.
pub inline fn has_faded(amount: F64) -> Bool { amount.abs() < 1e-200 }

// Each rise that's kept from one step to the next goes through this.
pub inline fn unless_faded(rise: F64) -> F64 {
  if has_faded(rise) { 0.0 } else { rise }
}
