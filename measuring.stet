// Measures a channel from a burst. Everything but the data ratio comes from the test points alone.

part proofs/steady

import ./data_ratio { data_ratio }
import ./drift { TestTurns, find_drift }
import ./estimate { Estimate, least_noise }
import ./grid { Grid, Sample }
import ./layout { block_size, test_points_per_block }
import ./noiseless {
  first_part, first_response, is_all_zero, is_close, is_near, is_ordinary, is_true_to, size_of,
  test_points_agree,
}
import ./responses {
  Responses, added, by_point, response_is_steady, response_part, responses, squared_errors,
  total_in_order, total_in_pairs, total_of, zero_responses, zeros,
}

// Measures the test points, and then the data ratio of a burst that was sent on this grid.
pub fn measure_burst(
  channel: Size,
  grid: Grid,
  burst: [Sample],
  follow_drift: Bool = false,
) -> Estimate {
  require burst.size >= block_size
  claim (result.data_ratio_db is none) == (grid is :off or result.is_silent())
  claim (result.drift is none) == (not follow_drift or burst.size < 72 or result.is_silent())

  // The rest comes from the test points alone.
  claim identical(result.without_data_ratio(), measure_test_points(channel, burst, follow_drift))

  estimate = measure_test_points(channel, burst, follow_drift)
  if grid is :off or estimate.response.power() == 0.0 { return estimate }
  estimate.with_data_ratio(data_ratio(grid, estimate.response, burst, estimate.drift))
}

// Measures all but the data ratio. To follow a drift, it finds that first, which takes two blocks.
pub fn measure_test_points(channel: Size, burst: [Sample], follow_drift: Bool = false) -> Estimate {
  require burst.size >= block_size
  claim result.test_points == 4 * (burst.size / 36) and result.data_ratio_db is none
  claim (result.drift is none) == (not follow_drift or burst.size < 72 or result.is_silent())
  claim if not follow_drift or burst.size < 72 { identical(result, fit_steady(channel, burst)) }

  if not follow_drift or burst.size < 2 * block_size { return fit_steady(channel, burst) }
  fit_drifting(channel, burst, find_drift(channel, burst))
}

// The response is the mean of what the test points say it is, and the noise is how far they scatter
// around that. The sums are in F64, where no finite F32 can overflow them.
simd fn fit_steady(channel: Size, burst: [Sample]) -> Estimate {
  require burst.size >= block_size
  claim result.test_points == 4 * (burst.size / 36) and result.data_ratio_db is none
  claim result.drift is none

  // Where nothing at all arrives, no signal is heard.
  claim if is_all_zero(burst) { result.is_silent() }

  // Where the test points agree, the response is the one that they show, and there's little noise.
  claim if test_points_agree(channel, burst) { is_true_to(result, first_response(channel, burst)) }

  blocks = burst.size / block_size
  count = blocks * test_points_per_block

  var sums = zeros()
  for block in 0..blocks {
    invariant are_sums_of(sums, block, channel, burst)

    proof sums_grow(channel, burst, block, sums)
    sums = added(sums, responses(channel, burst, block))
  }

  total = total_in_order(sums)
  response = Sample { re: F32(total.re / F64(count)), im: F32(total.im / F64(count)) }
  proof response_is_near(channel, burst, sums, blocks)

  var scatter = zeros()
  for block in 0..blocks {
    invariant is_little_scatter(scatter, block, channel, burst)

    proof scatter_grows(channel, burst, block, response, scatter)
    scatter = added(scatter, by_point(squared_errors(responses(channel, burst, block), response)))
  }

  proof noise_is_small(channel, burst, response, scatter, blocks)

  // Fitting the response absorbs one point's worth of the noise.
  Estimate.of(response, total_in_order(scatter).re / F64(count - 1), count)
}

// The same two passes, with a drift undone. This can't stand in for `fit_steady`, even with a drift
// of 0: it adds up in another order and rounds its mean another way, so the last bits would change.
simd fn fit_drifting(channel: Size, burst: [Sample], drift: F64) -> Estimate {
  proved require burst.size >= 2 * block_size

  blocks = burst.size / block_size
  count = blocks * test_points_per_block
  start = TestTurns.new(drift)

  var turns = copy start, sums = zeros()
  for block in 0..blocks { sums = added(sums, turns.undo_next(channel, burst, block)) }
  response = total_in_pairs(sums).scaled(1.0 / F64(count)).nearest_sample()

  turns = copy start
  var scatter = zeros()
  for block in 0..blocks {
    scatter = added(scatter, squared_errors(turns.undo_next(channel, burst, block), response))
  }

  Estimate.of_drifting(response, scatter.sum() / F64(count - 1), count, drift)
}
