// `to_score` gives the nearest integer. The prover knows that rounding keeps numbers in order, but
// not that it gives a whole one, so this tries each score's own limits.

part of scoring

spec fn rounded(steps: F32) -> Int { steps.round_half_even().to_int_clamped(-127, 127) }

proof fn rounding(steps: F32) {
  require steps.abs() <= 1.7e38

  spec score = rounded(steps)
  claim (F64(score) - F64(steps).clamp(-127.0, 127.0)).abs() <= 0.53

  if steps.abs() <= 127.0 {
    if score < 127 {
      rounds_past(steps, score + 1)
      truncates(steps.round_half_even(), score + 1)
      prove F64(steps) < F64(score + 1) - 0.48
    }

    if score > -127 {
      rounds_past(steps, score - 1)
      truncates(steps.round_half_even(), score - 1)
      prove F64(steps) > F64(score - 1) + 0.48
    }
  }
}

proof fn rounds_past(steps: F32, n: Int) {
  require -127 <= n <= 127, steps.abs() <= 200.0

  spec whole = steps.round_half_even()
  claim if F64(steps) >= F64(n) - 0.48 { whole >= F32(n) }
  claim if F64(steps) <= F64(n) + 0.48 { whole <= F32(n) }

  rounds_to(n)
  if F64(steps) >= F64(n) - 0.48 { rounding_keeps_order(F32(n) - 0.49, steps) }
  if F64(steps) <= F64(n) + 0.48 { rounding_keeps_order(steps, F32(n) + 0.49) }
}

proof fn rounds_to(n: Int) {
  require -127 <= n <= 127
  claim (F32(n) - 0.49).round_half_even() == F32(n)
      and (F32(n) + 0.49).round_half_even() == F32(n) by {
    cases n
  }
}

proof fn rounding_keeps_order(low: F32, high: F32) {
  require -200.0 <= low <= high <= 200.0
  claim low.round_half_even() <= high.round_half_even()
}

proof fn truncates(x: F32, n: Int) {
  require -127 <= n <= 127, x.abs() <= 300.0
  claim if x >= F32(n) { x.to_int_clamped(-127, 127) >= n } by { cases n }
  claim if x <= F32(n) { x.to_int_clamped(-127, 127) <= n } by { cases n }
}
