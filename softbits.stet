// Sends bits as points on square grids, and turns the noisy samples that arrive back into bits with
// confidence scores.

pub module

import ./burst
import ./deciding
import ./estimate
import ./frame
import ./grid
import ./layout
import ./loading
import ./mapping
import ./reception
import ./scoring

pub type Grid = grid.Grid
pub type Sample = grid.Sample
pub type Plan = frame.Plan
pub type Reception = reception.Reception
pub type PayloadTooLarge = frame.PayloadTooLarge
pub type WrongFrameSize = frame.WrongFrameSize
pub type Burst = burst.Burst
pub type BadBurst = burst.BadBurst
pub type Estimate = estimate.Estimate
pub type Margin = loading.Margin
pub type Slack = loading.Slack

// A burst is a whole number of blocks, each of this many samples.
pub const block_size = layout.block_size

// Scores run from -max_score to max_score, and `steps_per_nat` of them mean odds of e to 1.
pub const max_score = scoring.max_score
pub const steps_per_nat = scoring.steps_per_nat

pub const default_margin_db: loading.Margin = loading.default_margin_db
pub const default_slack_db: loading.Slack = loading.default_slack_db

// How many bytes a block carries on this grid.
pub fn bytes_per_block(on: Grid) -> Size { layout.bytes_per_block(on) }

// Fills one channel's burst with its test points and the points that carry `bytes`. Channels are
// numbered from 0, as in a plan.
pub fn map_bits(channel: Size, on: Grid, bytes: [u8], edit samples: [Sample]) {
  require samples.size % block_size == 0
  require bytes.size == samples.size / block_size * bytes_per_block(on)
  claim never allocates
  claim never panics
  claim mapping.carries(channel, on, samples, bytes)

  mapping.map_bits(channel, on, bytes, edit samples)
}

// Returns the likelier value of each bit, packed lowest bit first. A score of 0 gives a 0.
pub fn decide(scores: [i8]) -> List<u8> {
  claim never panics
  claim deciding.are_signs_of(result, scores)

  deciding.decide(scores)
}

// Returns the densest grid for a ratio of signal to noise that's known exactly, or `off`.
pub fn densest_grid(snr_db: F64, margin_db: Margin = default_margin_db) -> Grid {
  claim loading.is_densest_allowed(result, snr_db, margin_db)

  loading.densest_grid(snr_db, margin_db)
}

// Returns the densest grid that a measured channel surely supports with this margin, or `off`. It
// goes by the lower of the assured ratio and the data ratio. Given its present grid, the channel
// keeps that while it's above the grid's range by less than the slack. A move down never waits.
pub fn recommend(
  measured: Estimate,
  margin_db: Margin = default_margin_db,
  present: Grid? = none,
  slack_db: Slack = default_slack_db,
) -> Grid {
  claim never allocates
  claim loading.is_advice(result, measured, margin_db, present, slack_db)
  claim if present is none or slack_db == 0.0 {
    loading.is_densest_met(result, measured, margin_db)
  }

  claim result is :off or loading.meets_margin(measured, result, margin_db)

  loading.recommend(measured, margin_db, present, slack_db)
}
