// Why the discount never raises a ratio.

part of discount

proof fn discount_lowers(snr: F64, fraction: F64, gain_error: F64) {
  require 0.0 <= fraction <= 1.0, 1e-8 <= gain_error <= 4.0

  spec root = (snr * fraction).sqrt()
  spec amplitude = root - gain_error
  claim if 0.0 <= snr <= 1e7 and not (amplitude <= 0.0) { 0.0 <= amplitude * amplitude <= snr }

  if 0.0 <= snr <= 1e7 and not (amplitude <= 0.0) { prove 1e-8 <= root <= 4000.0 }
}

proof fn dividing_lowers(x: F64, by: F64) {
  require 1.0 <= by <= 2.0
  claim if 0.0 <= x <= 1e7 { x / by <= x }
}
