// What the tests of echoes, leaks, mirror images and tones share. Each is trouble that might pass
// for a channel's test points, so the tests put it where it looks most like them.

import random
import ./grid { Grid, Sample }
import ./helpers { data_grids, random_burst }
import ./layout { bytes_per_block }
import ./loading { recommend }
import ./measuring { measure_burst, measure_test_points }
import ./simulator { Channel }
import ./test/support/signals {
  any_drift, at_worst_spacing, late, mirrored, mixed, spacings_for, tone, worst_angle,
}

pub data Sender { number: Size, grid: Grid, burst: List<Sample> }

// Returns the size of an unwanted signal that puts a channel of gain 1 just below a grid's margin.
pub fn just_too_loud(grid: Grid, margin_db: F64 = 3.0) -> F64 {
  10.0.pow(-(grid.needed_snr_db + margin_db - 0.01) / 20.0)
}

// Whether or not the receiver follows drift, the sounding gets a sparser grid than this.
pub fn expect_under(grid: Grid, number: Size, burst: [Sample]) {
  for follow_drift in [false, true] {
    expect recommend(measure_test_points(number, burst, follow_drift)).bits_per_axis
      < grid.bits_per_axis
  }
}

// Most are short, since those have the fewest test points to tell signals apart by.
pub fn any_blocks(edit rng: random.Rng) -> Size {
  32 + rng.below(if rng.chance(0.7) { 8 } else { 225 })
}

// The channel is off half of the time, and otherwise has a payload of any length.
pub fn any_sender(number: Size, blocks: Size, edit rng: random.Rng) -> Sender {
  grid = if rng.chance(0.5) { Grid.off } else { data_grids[rng.below(data_grids.size)] }
  payload_size = rng.below(blocks * bytes_per_block(grid) + 1)
  burst = random_burst(grid, blocks, Channel {}, edit rng, number, payload_size)
  Sender { number, grid, burst }
}

// Adds the unwanted signal at the angle where it adds most to the gain, and just loud enough to put
// the channel below some grid's margin. Following or not, the channel mustn't get that grid.
pub fn expect_seen(own: Sender, unwanted: [Sample], edit rng: random.Rng) {
  (too_dense, margin_db) = (data_grids[rng.below(data_grids.size)], 20.0 * rng.float() - 10.0)
  size = just_too_loud(too_dense, margin_db)

  follow_drift = rng.chance(0.5)
  drift = if follow_drift { any_drift(edit rng) } else { 0.0 }
  var heard = mixed(own.burst, unwanted, size, worst_angle(own.burst, unwanted))
  Channel { gain: 0.3, rotation: 7.0 * rng.float(), drift }.carry(edit heard, edit rng)

  advised = recommend(measure_burst(own.number, own.grid, heard, follow_drift), margin_db)
  expect advised.bits_per_axis < too_dense.bits_per_axis
}

test "in very long bursts, no tone, echo, leak or mirror image wins a grid either" {
  set_time_limit(120s)
  var rng = random.new(each(1, 2, 3))
  (own, other) = (any_sender(7, 2048, edit rng), any_sender(8, 2048, edit rng).burst)
  spacings = spacings_for(other.size)
  for unwanted in [tone(other.size), other] {
    expect_seen(own, at_worst_spacing(own.burst, unwanted, spacings), edit rng)
  }

  for unwanted in [late(own.burst, 1), late(own.burst, 36), mirrored(other)] {
    expect_seen(own, unwanted, edit rng)
  }
}
