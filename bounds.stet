// Limits on the results of float arithmetic. The prover only finds these by itself below 1e60, and
// the geometry's numbers can be much larger.

pub proof fn sum_within(a: F64, b: F64, limit: F64) {
  require -limit <= a <= limit, -limit <= b <= limit, limit.is_finite()

  claim -limit + -limit <= a + b <= limit + limit

  prove a + b <= limit + b <= limit + limit
  prove -limit + -limit <= -limit + b <= a + b
}

pub proof fn difference_within(a: F64, b: F64, limit: F64) {
  require -limit <= a <= limit, -limit <= b <= limit, limit.is_finite()

  claim -limit - limit <= a - b <= limit - -limit

  prove a - b <= limit - b <= limit - -limit
  prove -limit - limit <= -limit - b <= a - b
}

pub proof fn product_within(a: F64, b: F64, x: F64, y: F64) {
  require -x <= a <= x, -y <= b <= y, x.is_finite(), y.is_finite()

  claim min(-x * y, x * -y) <= a * b <= max(x * y, -x * -y)

  if b >= 0.0 {
    prove -x * y <= -x * b <= a * b <= x * b <= x * y
  } else {
    prove x * -y <= x * b <= a * b <= -x * b <= -x * -y
  }
}

pub proof fn quotient_within(a: F64, b: F64, limit: F64, least: F64) {
  require -limit <= a <= limit, limit.is_finite(), b >= least, least > 0.0

  claim -limit / least <= a / b <= limit / least

  prove -limit / least <= -limit / b <= a / b <= limit / b <= limit / least
}
