// Recommends how densely to load a channel.

import ./estimate { Estimate }
import ./grid { Grid }

// How many decibels a channel has to have to spare, beyond what its grid needs. A link whose error
// correction can cope with more than 1 wrong bit in 1,000 may use a negative one.
pub type Margin = F64 where it.is_finite()

pub const default_margin_db: Margin = 3.0

// How many decibels above its present grid's range a channel has to be before it's moved up.
pub type Slack = F64 where it.is_finite() and it >= 0.0

pub const default_slack_db: Slack = 1.5

// Returns the densest grid that the channel surely supports with this margin, or `off`. Given its
// present grid, it stays on that until it has outgrown it by the slack.
pub fn recommend(
  estimate: Estimate,
  margin_db: Margin = default_margin_db,
  present: Grid? = none,
  slack_db: Slack = default_slack_db,
) -> Grid {
  claim never allocates
  claim is_advice(result, estimate, margin_db, present, slack_db)
  claim if present is none or slack_db == 0.0 { is_densest_met(result, estimate, margin_db) }

  // The slack never eats into the margin.
  claim result is :off or meets_margin(estimate, result, margin_db)

  // No bits are sent over a silent channel, however low the margin.
  claim if estimate.is_silent() { result is :off }

  // The discount never helps a channel over a margin that it was measured to be under.
  tested claim result is :off or estimate.snr_db() >= result.needed_snr_db + margin_db

  ratio_db = lower_ratio_db(estimate.assured_snr_db(), estimate.data_ratio_db)
  advised_grid(ratio_db, margin_db, present, slack_db)
}

// Returns the ratio that the advice goes by.
pub fn lower_ratio_db(assured_db: F64, data_ratio_db: F64?) -> F64 {
  min(assured_db, data_ratio_db else F64.infinity())
}

// Returns the plain advice for a ratio, or the settled advice if there's a present grid.
pub inline fn advised_grid(
  ratio_db: F64,
  margin_db: Margin,
  present: Grid?,
  slack_db: Slack,
) -> Grid {
  grid = present else return densest_grid(ratio_db, margin_db)
  settled_grid(ratio_db, margin_db, grid, slack_db)
}

// Returns the densest grid for a ratio of signal to noise that's known exactly, or `off`.
pub fn densest_grid(snr_db: F64, margin_db: Margin = default_margin_db) -> Grid {
  claim is_densest_allowed(result, snr_db, margin_db)

  // A channel that's below a grid's margin gets neither that grid nor a denser one.
  claim every grid: Grid {
    if snr_db < grid.needed_snr_db + margin_db { result.bits_per_axis < grid.bits_per_axis }
  }

  // No bits are sent over a channel that's dead, or whose ratio isn't a number.
  claim if margin_db >= 0.0 and not (snr_db > 0.0) { result is :off }

  for grid in reverse Grid.all {
    if snr_db >= grid.needed_snr_db + margin_db { return grid }
  }

  :off
}

// Returns the densest grid for a ratio, unless it's above the present grid's range by less than the
// slack. A move down never waits, since the present grid has lost its margin.
fn settled_grid(ratio_db: F64, margin_db: Margin, present: Grid, slack_db: Slack) -> Grid {
  spec plain = densest_grid(ratio_db, margin_db)

  claim result == if stays_on(present, ratio_db, margin_db, slack_db) { present } else { plain }
  claim if slack_db == 0.0 { result == plain }

  // Settling never makes a grid denser, and never keeps one that has lost its margin.
  claim result.bits_per_axis <= plain.bits_per_axis
  claim result is :off or ratio_db >= result.needed_snr_db + margin_db

  densest = densest_grid(ratio_db, margin_db)
  if densest.bits_per_axis <= present.bits_per_axis { return densest }

  // A grid's range ends where the next one's begins.
  top_db = Grid.all[Int(present) + 1].needed_snr_db + margin_db
  if ratio_db - top_db < slack_db { present } else { densest }
}

pub spec fn is_densest_allowed(chosen: Grid, snr_db: F64, margin_db: F64) -> Bool {
  (chosen is :off or snr_db >= chosen.needed_snr_db + margin_db) and every grid: Grid {
    if snr_db >= grid.needed_snr_db + margin_db { grid.bits_per_axis <= chosen.bits_per_axis }
  }
}

// The channel's assured ratio meets the grid's margin, and so does its data ratio, if it has one.
pub spec fn meets_margin(estimate: Estimate, grid: Grid, margin_db: F64) -> Bool {
  spec needed_db = grid.needed_snr_db + margin_db
  estimate.assured_snr_db() >= needed_db
    and (if estimate.data_ratio_db is some(ratio_db) { ratio_db >= needed_db })
}

pub spec fn is_densest_met(chosen: Grid, estimate: Estimate, margin_db: F64) -> Bool {
  (chosen is :off or meets_margin(estimate, chosen, margin_db)) and every grid: Grid {
    if meets_margin(estimate, grid, margin_db) { grid.bits_per_axis <= chosen.bits_per_axis }
  }
}

// The ratio meets the present grid's margin, and is less than the slack over the next grid's.
pub spec fn stays_on(present: Grid, ratio_db: F64, margin_db: F64, slack_db: F64) -> Bool {
  (present is :off or ratio_db >= present.needed_snr_db + margin_db) and every next: Grid {
    spec top_db = next.needed_snr_db + margin_db
    if next.bits_per_axis == present.bits_per_axis + 1 and ratio_db >= top_db {
      ratio_db - top_db < slack_db
    }
  }
}

pub spec fn is_advice(
  chosen: Grid,
  estimate: Estimate,
  margin_db: F64,
  present: Grid?,
  slack_db: F64,
) -> Bool {
  spec ratio_db = min(estimate.assured_snr_db(), estimate.data_ratio_db else F64.infinity())
  if present is some(grid) and stays_on(grid, ratio_db, margin_db, slack_db) {
    chosen == grid
  } else {
    is_densest_met(chosen, estimate, margin_db)
  }
}

// A worse channel, or a wider margin, never gets a denser grid.
pub proof fn worse_is_never_denser(better_db: F64, worse_db: F64, narrow: Margin, wide: Margin) {
  require worse_db <= better_db, narrow <= wide

  claim densest_grid(worse_db, wide).bits_per_axis <= densest_grid(better_db, narrow).bits_per_axis

  spec chosen = densest_grid(worse_db, wide)
  prove if chosen is not :off { chosen.needed_snr_db + narrow <= chosen.needed_snr_db + wide }
}

pub proof fn silence_is_off(estimate: Estimate, chosen: Grid, margin_db: Margin) {
  claim if estimate.is_silent() and meets_margin(estimate, chosen, margin_db) { chosen is :off }
}
