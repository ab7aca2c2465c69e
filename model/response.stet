// Works out how a part follows its load within one step. It heads along an exponential for its
// resting rise, which is where it would settle if its load, its sink and its cells stayed as they
// are.

// The shares of the way to its resting rise that a part covers in a step.
pub data Response {
  by_the_end: F64,
  // This is also the share that it has followed, by the end, of a steady drift in its resting rise.
  on_average: F64,
}

// `length` is the step's, in the part's time constants.
pub fn Response.new(length: F64) -> Response {
  by_the_end = -(-length).expm1()

  // For a heavy part the subtraction would cancel most of the digits, so that takes its series.
  on_average = if length < 1e-4 {
    length * (1.0 / 2.0 - length * (1.0 / 6.0 - length / 24.0))
  } else {
    1.0 - by_the_end / length
  }

  Response { by_the_end, on_average }
}

// Returns the rise that's `share` of the way from one to another. It goes from the nearer end, so
// that end's digits aren't lost against a far larger one, and rounding can't take it below zero.
pub fn toward(from: F64, to: F64, share: F64) -> F64 {
  if share < 0.5 { from + share * (to - from) } else { to + (1.0 - share) * (from - to) }
}
