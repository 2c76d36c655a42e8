// The prover can't see inside std's `sin` and `cos`, so the little that the proofs need to know
// about them is checked here on every call. No input can fail these checks unless std is wrong.

import math { pi, tau }

pub fn sine(angle: F64) -> F64 {
  claim if angle.abs() <= tau { result.abs() <= 1.0 }
  claim if angle == 0.0 { result == 0.0 }

  value = angle.sin()
  if angle.abs() <= tau and not (value.abs() <= 1.0) { std_is_wrong() }
  value
}

pub fn cosine(angle: F64) -> F64 {
  claim if angle.abs() <= tau { result.abs() <= 1.0 }

  value = angle.cos()
  if angle.abs() <= tau and not (value.abs() <= 1.0) { std_is_wrong() }
  value
}

// Returns sin(angle) / angle. At the last float before pi, that's still more than 1e-16.
pub fn sinc(angle: F64) -> F64 {
  claim if angle.abs() < pi { 1e-17 <= result <= 1.0 }

  if angle == 0.0 { return 1.0 }
  value = angle.sin() / angle
  if angle.abs() < pi and not (1e-17 <= value <= 1.0) { std_is_wrong() }
  value
}

pub fn std_is_wrong() -> never { panic("std's sin or cos returned an impossible value") }
