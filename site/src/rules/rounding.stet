// Rounds down. Unlike `floor`, this tells a proof exactly which whole number that gives.
pub fn floored(x: F64) -> Int {
  claim if x.abs() <= 1e12 {
    F64(result) <= x < F64(result + 1) and result.abs() <= 1_000_000_000_001
  }

  toward_zero = x.to_int_clamped()
  if F64(toward_zero) > x { toward_zero - 1 } else { toward_zero }
}

expect [-1.5, -1.0, -0.5, 0.0, 0.5, 1.0].map(floored) == [-2, -1, -1, 0, 0, 1]
