// What's known of a channel from one burst, and the limits within which it's reported.

import ./discount { Discount }
import ./grid { Sample }

// Ratios of signal to noise are measured from -60 dB to 60 dB. At the top, every grid's points get
// the highest score, and any higher the rounding of an F32 could move a score by more than a step.
// At the bottom, every point scores 0.
const max_snr = 1e6
const min_snr = 1e-6

const max_data_ratio_db = 60.0

// The smallest F32s are 1.4e-45 apart. Rounding a sample and the response to them can move a point
// by nearly twice that, and the test points can't show it, since they all round alike. So the noise
// is never taken to be less than the square of that distance.
internal const least_noise = 8e-90

// That rounding can also pass for a drift, which then moves a point nearly three times as far.
const least_noise_with_drift = 8.0 * least_noise

pub type Estimate {
  // What the channel multiplies each point by, which is both its gain and its rotation. It's zero
  // if no signal was heard. If there's a drift, it's the first sample's.
  pub readonly response: Sample,

  // The mean power of the noise in a sample.
  pub readonly noise: F64,

  // How many test points this was measured from.
  pub readonly test_points: Size,

  // The power of the response, over the mean squared distance from each data point to the nearest
  // point of its grid, in decibels. It stops at 60 dB, and has no discount for luck. It's none if
  // the channel is off or silent.
  pub readonly data_ratio_db: F64? = none,

  // How many radians further each sample is turned than the one before, counterclockwise. It's none
  // if the receiver didn't follow it, the channel is silent or the burst has just one block. It's 0
  // if it was too fast to follow, and then it counts as noise.
  pub readonly drift: F64? = none,
}
  claim @test_points >= 1
  // The ratio stops at 60 dB, give or take rounding.
  claim if 1e-48 <= @response.power() <= 1e78 { not (@response.power() / @noise > 1.001e6) }
  claim if @data_ratio_db is some(ratio_db) { not (ratio_db > 60.0) }
  claim if @drift is not none { @test_points >= 8 }

// Brings a measurement into the range above.
internal fn Estimate.of(response: Sample, noise: F64, test_points: Size) -> Estimate {
  proved require test_points >= 1

  // A signal under -60 dB counts as none.
  claim if response.power() < noise * 1e-6 or response.power() == 0.0 { result.is_silent() }

  power = response.power()
  if power == 0.0 or power < noise * min_snr {
    Estimate { response: Sample { re: 0.0, im: 0.0 }, noise, test_points }
  } else {
    Estimate { response, noise: max(noise, max(power / max_snr, least_noise)), test_points }
  }
}

// The same for a measurement with this drift undone. A silent channel has no drift to read.
internal fn Estimate.of_drifting(
  response: Sample,
  noise: F64,
  test_points: Size,
  drift: F64,
) -> Estimate {
  proved require test_points >= 8

  estimate = Estimate.of(response, noise, test_points)
  if estimate.response.power() == 0.0 { return estimate }
  Estimate { ..estimate, noise: max(estimate.noise, least_noise_with_drift), drift }
}

// Adds a data ratio that isn't yet in decibels.
internal fn Estimate.with_data_ratio(self, ratio: F64) -> Estimate {
  Estimate { ..self, data_ratio_db: min(10.0 * ratio.log10(), max_data_ratio_db) }
}

internal spec fn Estimate.without_data_ratio(self) -> Estimate {
  Estimate { ..self, data_ratio_db: none }
}

pub spec fn Estimate.is_silent(self) -> Bool { @response.power() == 0.0 }

// The factor by which the channel scales a point's distance from the center.
pub fn Estimate.gain(self) -> F64 { @response.power().sqrt() }

// The angle by which the channel turns a point counterclockwise, in radians from -pi to pi. If
// there's a drift, it's the first sample's.
pub fn Estimate.rotation(self) -> F64 { F64(@response.im).atan2(F64(@response.re)) }

// The measured ratio of signal to noise in decibels, or minus infinity if no signal was heard.
pub fn Estimate.snr_db(self) -> F64 { 10.0 * @snr().log10() }

internal fn Estimate.snr(self) -> F64 {
  power = @response.power()
  if power == 0.0 { 0.0 } else { power / @noise }
}

// The ratio of signal to noise that the channel can be trusted to have, in decibels, or minus
// infinity. A few test points can be lucky, so this is lower than `snr_db`: by about 3.5 dB for 64
// of them, 1.7 dB for 256 and 0.8 dB for 1,024, and a little more if they showed the drift too.
// In white Gaussian noise, the chance that the channel is worse is under one in a million.
pub fn Estimate.assured_snr_db(self) -> F64 {
  claim if @is_silent() { result == -F64.infinity() }

  // `Discount.assured_snr` proves this of the plain ratios, but the prover can't follow `log10`.
  tested claim not (result > @snr_db())

  in_db(@assured_snr(Discount.new(@test_points, with_drift: @drift is not none)))
}

// The same before it's turned into decibels, for a caller who has this estimate's discount.
internal fn Estimate.assured_snr(self, discount: Discount) -> F64 {
  require discount.test_points == @test_points, discount.with_drift == (@drift is not none)
  claim if @is_silent() { result == 0.0 }

  discount.assured_snr(@snr()) else 0.0
}

// The logarithm of 0 is minus infinity anyway, but the prover can't follow `log10`.
internal inline fn in_db(ratio: F64) -> F64 {
  if ratio == 0.0 { -F64.infinity() } else { 10.0 * ratio.log10() }
}
