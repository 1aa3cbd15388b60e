// Sampling can't check a chance this small. The total power of n samples of noise has a gamma
// distribution, whose lower tail is the upper tail of a Poisson sum.
test "the chance that the noise measures under its least fraction is within the risk" {
  n = each(3, 7, 63, 255, 4095)
  total = F64(n) * least_noise_fraction(F64(n), surprise)
  var chance = 0.0
  for k in n..2 * n + 50 {
    chance += (F64(k) * total.ln() - total - F64(k + 1).ln_gamma()).exp()
  }

  expect 2e-8 < chance <= 5e-7
}

// As above, but with half a point less of noise, and a chance for each test point.
test "with a drift, the chance that the noise measures too low is still within the risk" {
  count = each(8, 12, 64, 68, 256, 4096)
  total = F64(count - 1) * Discount.new(count, with_drift: true).noise_fraction
  var chance = 0.0
  for step in 0..count + 50 {
    k = F64(count + step) - 1.5
    chance += (k * total.ln() - total - (k + 1.0).ln_gamma()).exp()
  }

  expect 1e-8 < chance * F64(count) <= 5e-7
}
