// Lemmas for the claims in estimate.stet.

part of estimate

// What `responses` has in lane k of `parts`, and then of `turned`.
spec fn test_part(burst: [Sample], block: Int, k: Int) -> F32 {
  require 0 <= block < burst.size / 36, 0 <= k < 8

  if k % 2 == 0 { burst[36 * block + k / 2].re } else { burst[36 * block + k / 2].im }
}

spec fn response_part(channel: Size, burst: [Sample], block: Int, k: Int) -> F32 {
  require 0 <= block < burst.size / 36, 0 <= k < 8

  by = divisors_for(Pattern.of(channel, block))
  test_part(burst, block, k).mul_add(by.own[k], test_part(burst, block, k ^ 1) * by.other[k])
}

proof fn zero_responses(channel: Size, burst: [Sample], block: Int, k: Int) {
  require 0 <= block < burst.size / 36, 0 <= k < 8, is_all_zero(burst)
  claim response_part(channel, burst, block, k) == 0.0

  prove divisors_for(Pattern.of(channel, block)).own[k].abs() <= 1.0
      and divisors_for(Pattern.of(channel, block)).other[k].abs() <= 1.0 by {
    cases Pattern.of(channel, block).chirp
    cases Pattern.of(channel, block).turns
    cases k
  }
}
