// Measures a channel from a burst. Everything but the data ratio comes from the test points alone.

part proofs/steady

import ./data_ratio { data_ratio, drifting_data_ratio }
import ./discount { Discount }
import ./drift { find_drift, response_and_noise }
import ./grid { Grid, Sample }
import ./layout { block_size, test_points_per_block }
import ./noiseless {
  first_part, first_response, is_all_zero, is_close, is_near, is_ordinary, is_true_to, size_of,
  test_points_agree,
}
import ./responses {
  Responses, response_is_steady, response_part, responses, part_count, zero_responses,
}

// Ratios of signal to noise are measured from -60 dB to 60 dB. At the top, every grid's points get
// the highest score, and any higher the rounding of an F32 could move a score by more than a step.
// At the bottom, every point scores 0.
const max_snr = 1e6
const min_snr = 1e-6

const max_data_ratio_db = 60.0

// The smallest F32s are 1.4e-45 apart. Rounding a sample and the response to them can move a point
// by nearly twice that, and the test points can't show it, since they all round alike. So the noise
// is never taken to be less than the square of that distance.
const least_noise = 8e-90

// That rounding can also pass for a drift, which then moves a point nearly three times as far.
const least_noise_with_drift = 8.0 * least_noise

pub type Estimate {
  // What the channel multiplies each point by, which is both its gain and its rotation. It's zero
  // if no signal was heard. If there's a drift, it's the first sample's.
  pub readonly response: Sample,

  // The mean power of the noise in a sample.
  pub readonly noise: F64,

  // How many test points this was measured from.
  pub readonly test_points: Size,

  // The power of the response, over the mean squared distance from each data point to the nearest
  // point of its grid, in decibels. It stops at 60 dB, and has no discount for luck. It's none if
  // the channel is off or silent.
  pub readonly data_ratio_db: F64? = none,

  // How many radians further each sample is turned than the one before, counterclockwise. It's none
  // if the receiver didn't follow it, the channel is silent or the burst has just one block. It's 0
  // if it was too fast to follow, and then it counts as noise.
  pub readonly drift: F64? = none,
}
  claim @test_points >= 1
  // The ratio stops at 60 dB, give or take rounding.
  claim if 1e-48 <= @response.power() <= 1e78 { not (@response.power() / @noise > 1.001e6) }
  claim if @data_ratio_db is some(ratio_db) { not (ratio_db > 60.0) }
  claim if @drift is not none { @test_points >= 8 }

// Brings a measurement into the range above.
internal fn Estimate.of(response: Sample, noise: F64, test_points: Size) -> Estimate {
  proved require test_points >= 1

  // A signal under -60 dB counts as none.
  claim if response.power() < noise * 1e-6 or response.power() == 0.0 { result.is_silent() }

  power = response.power()
  if power == 0.0 or power < noise * min_snr {
    Estimate { response: Sample { re: 0.0, im: 0.0 }, noise, test_points }
  } else {
    Estimate { response, noise: max(noise, max(power / max_snr, least_noise)), test_points }
  }
}

pub spec fn Estimate.is_silent(self) -> Bool { @response.power() == 0.0 }

// The factor by which the channel scales a point's distance from the center.
pub fn Estimate.gain(self) -> F64 { @response.power().sqrt() }

// The angle by which the channel turns a point counterclockwise, in radians from -pi to pi. If
// there's a drift, it's the first sample's.
pub fn Estimate.rotation(self) -> F64 { F64(@response.im).atan2(F64(@response.re)) }

// The measured ratio of signal to noise in decibels, or minus infinity if no signal was heard.
pub fn Estimate.snr_db(self) -> F64 { 10.0 * @snr().log10() }

internal fn Estimate.snr(self) -> F64 {
  power = @response.power()
  if power == 0.0 { 0.0 } else { power / @noise }
}

// The ratio of signal to noise that the channel can be trusted to have, in decibels, or minus
// infinity. A few test points can be lucky, so this is lower than `snr_db`: by about 3.5 dB for 64
// of them, 1.7 dB for 256 and 0.8 dB for 1,024, and a little more if they showed the drift too.
// With Gaussian noise, the chance that the channel is really worse is under one in a million.
pub fn Estimate.assured_snr_db(self) -> F64 {
  claim if @is_silent() { result == -F64.infinity() }

  // `Discount.assured_snr` proves this of the plain ratios, but the prover can't follow `log10`.
  tested claim not (result > @snr_db())

  @assured_snr_db_by(Discount.new(@test_points, with_drift: @drift is not none))
}

// The same, for a caller who already has this estimate's discount.
internal fn Estimate.assured_snr_db_by(self, discount: Discount) -> F64 {
  require discount.test_points == @test_points, discount.with_drift == (@drift is not none)
  claim if @is_silent() { result == -F64.infinity() }

  ratio = discount.assured_snr(@snr()) else return -F64.infinity()
  10.0 * ratio.log10()
}

// Measures the test points, and then the data ratio of a burst that was sent on this grid.
pub fn measure_all(
  channel: Size,
  grid: Grid,
  burst: [Sample],
  follow_drift: Bool = false,
) -> Estimate {
  require burst.size >= block_size
  claim (result.data_ratio_db is none) == (grid is :off or result.is_silent())
  claim (result.drift is none) == (not follow_drift or burst.size < 72 or result.is_silent())

  // The rest comes from the test points alone.
  claim identical(
    Estimate { ..result, data_ratio_db: none },
    if follow_drift { measure_following(channel, burst) } else { measure(channel, burst) },
  )

  estimate = if follow_drift { measure_following(channel, burst) } else { measure(channel, burst) }
  if grid is :off or estimate.response.power() == 0.0 { return estimate }
  ratio = if estimate.drift is some(drift) {
    drifting_data_ratio(grid, estimate.response, drift, burst)
  } else {
    data_ratio(grid, estimate.response, burst)
  }

  Estimate { ..estimate, data_ratio_db: min(10.0 * ratio.log10(), max_data_ratio_db) }
}

// Finds the drift, and then measures the test points with it undone.
pub fn measure_following(channel: Size, burst: [Sample]) -> Estimate {
  require burst.size >= block_size
  claim result.test_points == 4 * (burst.size / 36) and result.data_ratio_db is none
  claim (result.drift is none) == (burst.size < 72 or result.is_silent())
  claim if burst.size < 72 { identical(result, measure(channel, burst)) }

  blocks = burst.size / block_size
  if blocks == 1 { return measure(channel, burst) }

  drift = find_drift(channel, burst)
  (response, noise) = response_and_noise(channel, burst, drift)
  estimate = Estimate.of(response, noise, blocks * test_points_per_block)
  if estimate.response.power() == 0.0 { return estimate }
  Estimate { ..estimate, noise: max(estimate.noise, least_noise_with_drift), drift }
}

// The response is the mean of what the test points say it is, and the noise is how far they scatter
// around that. The sums are in F64, where no finite F32 can overflow them.
pub simd fn measure(channel: Size, burst: [Sample]) -> Estimate {
  require burst.size >= block_size
  claim result.test_points == 4 * (burst.size / 36) and result.data_ratio_db is none
  claim result.drift is none

  // Where nothing at all arrives, no signal is heard.
  claim if is_all_zero(burst) { result.is_silent() }

  // Where the test points agree, the response is the one that they show, and there's little noise.
  claim if test_points_agree(channel, burst) { is_true_to(result, first_response(channel, burst)) }

  blocks = burst.size / block_size
  count = blocks * test_points_per_block

  var sums: Responses = [0.0; part_count]
  for block in 0..blocks {
    invariant if is_all_zero(burst) {
      every sum in sums { sum == 0.0 }
    }

    invariant if test_points_agree(channel, burst) {
      every k in 0..8 {
        is_sum_of(
          sums[k],
          block,
          first_part(channel, burst, k),
          size_of(first_response(channel, burst)),
        )
      }
    }

    row = responses(channel, burst, block)
    prove every k in 0..8 {
      if test_points_agree(channel, burst) {
        is_sum_of(
          sums[k] + row[k],
          block + 1,
          first_part(channel, burst, k),
          size_of(first_response(channel, burst)),
        )
      }
    } by {
      adds_a_response(channel, burst, block, k, sums[k])
    }

    prove every k in 0..8 {
      if is_all_zero(burst) { row[k] == 0.0 }
    } by {
      zero_responses(channel, burst, block, k)
    }

    for k in 0..part_count { sums[k] += row[k] }
  }

  response = Sample { re: F32(total(sums, 0) / F64(count)), im: F32(total(sums, 1) / F64(count)) }
  proof response_is_near(channel, burst, sums, blocks)

  var mean: Responses = [0.0; part_count], scatter: Responses = [0.0; part_count]
  for k in 0..part_count {
    mean[k] = F64(if k % 2 == 0 { response.re } else { response.im })
  }

  for block in 0..blocks {
    invariant if test_points_agree(channel, burst) {
      every k in 0..8 {
        is_scatter_of(scatter[k], block, size_of(first_response(channel, burst)))
      }
    }

    var squares = responses(channel, burst, block)
    for k in 0..part_count { squares[k] = (squares[k] - mean[k]) * (squares[k] - mean[k]) }
    prove every k in 0..8 {
      if test_points_agree(channel, burst) {
        is_small_square(squares[k], size_of(first_response(channel, burst)))
      }
    } by {
      square_is_small(channel, burst, block, k, mean[k])
    }

    prove every k in 0..8 {
      if test_points_agree(channel, burst) {
        is_scatter_of(
          scatter[k] + (squares[k] + squares[k ^ 1]),
          block + 1,
          size_of(first_response(channel, burst)),
        )
      }
    } by {
      adds_squares(
        scatter[k],
        squares[k],
        squares[k ^ 1],
        block,
        size_of(first_response(channel, burst)),
      )
    }

    for k in 0..part_count { scatter[k] += squares[k] + squares[k ^ 1] }
  }

  proof noise_is_small(channel, burst, response, scatter, blocks)

  // Fitting the response absorbs one point's worth of the noise.
  Estimate.of(response, total(scatter, 0) / F64(count - 1), count)
}

// Adds up a row's `re` parts if `axis` is 0, and its `im` parts if it's 1.
inline fn total(row: Responses, axis: Int) -> F64 {
  proved require 0 <= axis <= 1
  claim identical(result, total_of(row, axis))

  var sum = 0.0
  for point in 0..test_points_per_block { sum += row[2 * point + axis] }
  sum
}
