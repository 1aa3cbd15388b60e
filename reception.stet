// What was received of a frame, and the advice for the next one.

import ./discount { Discounts }
import ./estimate { Estimate, in_db }
import ./grid { Grid }
import ./loading { Margin, Slack, default_margin_db, default_slack_db }

pub data Reception {
  // One for each bit of the plan's capacity, in the order that the bits were sent.
  scores: List<i8>,

  // One for each channel, including those that are off.
  estimates: List<Estimate>,
}

// Returns a grid for each channel, for the next plan. Given the present grids, a channel keeps its
// own while it's above that grid's range by less than the slack. A move down never waits.
pub fn Reception.recommend(
  self,
  margin_db: Margin = default_margin_db,
  present: [Grid]? = none,
  slack_db: Slack = default_slack_db,
) -> List<Grid> {
  require if present is some(grids) { grids.size == @estimates.size }
  claim never panics
  claim result.size == @estimates.size
  claim if present is none or slack_db == 0.0 {
    every channel, grid in result { loading.is_densest_met(grid, @estimates[channel], margin_db) }
  }

  claim if present is some(grids) {
    every channel, grid in result {
      loading.is_advice(grid, @estimates[channel], margin_db, grids[channel], slack_db)
    }
  }

  // The slack never eats into the margin.
  claim every channel, grid in result {
    grid is :off or loading.meets_margin(@estimates[channel], grid, margin_db)
  }

  claim every channel, grid in result {
    if @estimates[channel].is_silent() { grid is :off }
  } by {
    loading.silence_is_off(@estimates[channel], grid, margin_db)
  }

  ratios = @lower_ratios_db()
  List.filled_by(ratios.size, channel => {
    loading.advised_grid(ratios[channel], margin_db, present.map(grids => grids[channel]), slack_db)
  })
}

// Returns the ratio that each channel's advice goes by.
fn Reception.lower_ratios_db(self) -> List<F64> {
  claim result.size == @estimates.size
  claim every channel, estimate in @estimates {
    identical(
      result[channel],
      loading.lower_ratio_db(estimate.assured_snr_db(), estimate.data_ratio_db),
    )
  }

  // Each step has its own loop, and so has the choice of grids. Joining them is much slower, since
  // the logarithms are then not vectorized, and the choice's branches wait for the rest.
  var discounts = Discounts.new()
  var ratios = @estimates.map(estimate => {
    estimate.assured_snr(discounts.get(estimate.test_points, estimate.drift is not none))
  })

  for edit ratio in ratios { ratio = in_db(ratio) }
  for channel, estimate in @estimates {
    ratios[channel] = loading.lower_ratio_db(ratios[channel], estimate.data_ratio_db)
  }

  ratios
}
