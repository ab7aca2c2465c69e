// Checks for the subnormal floats that fading.stet keeps out, on which a step is 25 times slower.

// This is just over the least normal float.
const above_subnormals = 2.3e-308

pub fn expect_no_subnormal(rises: [F64]) {
  for rise in rises { expect rise == 0.0 or rise > above_subnormals }
}
