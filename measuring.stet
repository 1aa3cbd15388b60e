// Measures a channel from a burst. Everything but the data ratio comes from the test points alone.

part proofs/steady

import ./data_ratio { data_ratio, drifting_data_ratio }
import ./drift { find_drift, response_and_noise }
import ./estimate { Estimate }
import ./grid { Grid, Sample }
import ./layout { block_size, test_points_per_block }
import ./noiseless {
  first_part, first_response, is_all_zero, is_close, is_near, is_ordinary, is_true_to, size_of,
  test_points_agree,
}
import ./responses {
  Responses, response_is_steady, response_part, responses, part_count, zero_responses,
}

// Measures the test points, and then the data ratio of a burst that was sent on this grid.
pub fn measure_burst(
  channel: Size,
  grid: Grid,
  burst: [Sample],
  follow_drift: Bool = false,
) -> Estimate {
  require burst.size >= block_size
  claim (result.data_ratio_db is none) == (grid is :off or result.is_silent())
  claim (result.drift is none) == (not follow_drift or burst.size < 72 or result.is_silent())

  // The rest comes from the test points alone.
  claim identical(result.without_data_ratio(), measure_test_points(channel, burst, follow_drift))

  estimate = measure_test_points(channel, burst, follow_drift)
  if grid is :off or estimate.response.power() == 0.0 { return estimate }
  ratio = if estimate.drift is some(drift) {
    drifting_data_ratio(grid, estimate.response, drift, burst)
  } else {
    data_ratio(grid, estimate.response, burst)
  }

  estimate.with_data_ratio(ratio)
}

// Measures all but the data ratio. To follow a drift, it finds that first, which takes two blocks.
pub fn measure_test_points(channel: Size, burst: [Sample], follow_drift: Bool = false) -> Estimate {
  require burst.size >= block_size
  claim result.test_points == 4 * (burst.size / 36) and result.data_ratio_db is none
  claim (result.drift is none) == (not follow_drift or burst.size < 72 or result.is_silent())
  claim if not follow_drift or burst.size < 72 { identical(result, fit_steady(channel, burst)) }

  blocks = burst.size / block_size
  if not follow_drift or blocks == 1 { return fit_steady(channel, burst) }

  drift = find_drift(channel, burst)
  (response, noise) = response_and_noise(channel, burst, drift)
  Estimate.of(response, noise, blocks * test_points_per_block).with_drift(drift)
}

// The response is the mean of what the test points say it is, and the noise is how far they scatter
// around that. The sums are in F64, where no finite F32 can overflow them.
simd fn fit_steady(channel: Size, burst: [Sample]) -> Estimate {
  require burst.size >= block_size
  claim result.test_points == 4 * (burst.size / 36) and result.data_ratio_db is none
  claim result.drift is none

  // Where nothing at all arrives, no signal is heard.
  claim if is_all_zero(burst) { result.is_silent() }

  // Where the test points agree, the response is the one that they show, and there's little noise.
  claim if test_points_agree(channel, burst) { is_true_to(result, first_response(channel, burst)) }

  blocks = burst.size / block_size
  count = blocks * test_points_per_block

  var sums: Responses = [0.0; part_count]
  for block in 0..blocks {
    invariant if is_all_zero(burst) {
      every sum in sums { sum == 0.0 }
    }

    invariant if test_points_agree(channel, burst) {
      every k in 0..8 {
        is_sum_of(
          sums[k],
          block,
          first_part(channel, burst, k),
          size_of(first_response(channel, burst)),
        )
      }
    }

    row = responses(channel, burst, block)
    prove every k in 0..8 {
      if test_points_agree(channel, burst) {
        is_sum_of(
          sums[k] + row[k],
          block + 1,
          first_part(channel, burst, k),
          size_of(first_response(channel, burst)),
        )
      }
    } by {
      adds_a_response(channel, burst, block, k, sums[k])
    }

    prove every k in 0..8 {
      if is_all_zero(burst) { row[k] == 0.0 }
    } by {
      zero_responses(channel, burst, block, k)
    }

    for k in 0..part_count { sums[k] += row[k] }
  }

  response = Sample { re: F32(total(sums, 0) / F64(count)), im: F32(total(sums, 1) / F64(count)) }
  proof response_is_near(channel, burst, sums, blocks)

  var mean: Responses = [0.0; part_count], scatter: Responses = [0.0; part_count]
  for k in 0..part_count {
    mean[k] = F64(if k % 2 == 0 { response.re } else { response.im })
  }

  for block in 0..blocks {
    invariant if test_points_agree(channel, burst) {
      every k in 0..8 {
        is_scatter_of(scatter[k], block, size_of(first_response(channel, burst)))
      }
    }

    var squares = responses(channel, burst, block)
    for k in 0..part_count { squares[k] = (squares[k] - mean[k]) * (squares[k] - mean[k]) }
    prove every k in 0..8 {
      if test_points_agree(channel, burst) {
        is_small_square(squares[k], size_of(first_response(channel, burst)))
      }
    } by {
      square_is_small(channel, burst, block, k, mean[k])
    }

    prove every k in 0..8 {
      if test_points_agree(channel, burst) {
        is_scatter_of(
          scatter[k] + (squares[k] + squares[k ^ 1]),
          block + 1,
          size_of(first_response(channel, burst)),
        )
      }
    } by {
      adds_squares(
        scatter[k],
        squares[k],
        squares[k ^ 1],
        block,
        size_of(first_response(channel, burst)),
      )
    }

    for k in 0..part_count { scatter[k] += squares[k] + squares[k ^ 1] }
  }

  proof noise_is_small(channel, burst, response, scatter, blocks)

  // Fitting the response absorbs one point's worth of the noise.
  Estimate.of(response, total(scatter, 0) / F64(count - 1), count)
}

// Adds up a row's `re` parts if `axis` is 0, and its `im` parts if it's 1.
inline fn total(row: Responses, axis: Int) -> F64 {
  proved require 0 <= axis <= 1
  claim identical(result, total_of(row, axis))

  var sum = 0.0
  for point in 0..test_points_per_block { sum += row[2 * point + axis] }
  sum
}
