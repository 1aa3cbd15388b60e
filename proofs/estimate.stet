// Lemmas for the claims in estimate.stet.

part of estimate

proof fn discount_lowers(snr: F64, fraction: F64, gain_error: F64) {
  require 0.0 <= fraction <= 1.0, 1e-8 <= gain_error <= 4.0

  spec root = (snr * fraction).sqrt()
  spec amplitude = root - gain_error
  claim if 0.0 <= snr <= 1e7 and not (amplitude <= 0.0) { 0.0 <= amplitude * amplitude <= snr }

  if 0.0 <= snr <= 1e7 and not (amplitude <= 0.0) { prove 1e-8 <= root <= 4000.0 }
}

proof fn dividing_lowers(x: F64, by: F64) {
  require 1.0 <= by <= 2.0
  claim if 0.0 <= x <= 1e7 { x / by <= x }
}

// What `responses` has in lane k of `parts`, and then of `turned`.
spec fn test_part(burst: [Sample], block: Int, k: Int) -> F32 {
  require 0 <= block < burst.size / 36, 0 <= k < 8

  if k % 2 == 0 { burst[36 * block + k / 2].re } else { burst[36 * block + k / 2].im }
}

spec fn response_part(channel: Size, burst: [Sample], block: Int, k: Int) -> F32 {
  require 0 <= block < burst.size / 36, 0 <= k < 8

  by = divisors_for(Pattern.of(channel, block))
  test_part(burst, block, k).mul_add(by.own[k], test_part(burst, block, k ^ 1) * by.other[k])
}

proof fn zero_responses(channel: Size, burst: [Sample], block: Int, k: Int) {
  require 0 <= block < burst.size / 36, 0 <= k < 8, is_all_zero(burst)
  claim response_part(channel, burst, block, k) == 0.0

  prove divisors_for(Pattern.of(channel, block)).own[k].abs() <= 1.0
      and divisors_for(Pattern.of(channel, block)).other[k].abs() <= 1.0 by {
    cases Pattern.of(channel, block).chirp
    cases Pattern.of(channel, block).turns
    cases k
  }
}
