// Channels so faint that rounding their samples to F32s matters.

import random
import ./frame { Plan }
import ./grid { Grid }
import ./helpers { any_channel, arrivals, data_grids, wrong_scores }
import ./simulator { Channel }

test "samples too faint for an F32 to keep a grid's points apart don't get that grid" {
  plan = Plan { grids: [:qam4096], blocks: 64 }
  var rng = random.new(1)
  channel = Channel { gain: 1e-44, rotation: 0.7 }
  reception = plan.receive(arrivals(plan, rng.bytes(plan.capacity()), [channel], edit rng))
  expect reception.recommend() == [:off]
}

test "rounding counts as noise on a very faint channel, and as more when following" {
  (follow_drift, snr_db, advised) = each((false, 30.92, Grid.qam64), (true, 21.89, Grid.qam16))
  var rng = random.new(1)
  plan = Plan.sounding(1, 64)
  reception = plan.receive(arrivals(plan, [], [Channel { gain: 1e-43 }], edit rng), follow_drift)
  expect reception.estimates[0].snr_db().is_near(snr_db, 0.01)
  expect reception.recommend() == [advised]
}

// Sends a frame of random bytes over one channel, and follows any drift that it has.
fn wrong_scores_over(plan: Plan, channel: Channel, edit rng: random.Rng) -> List<u8> {
  payload = rng.bytes(plan.capacity())
  heard = arrivals(plan, payload, [channel], edit rng)
  wrong_scores(payload, plan.receive(heard, follow_drift: channel.drift != 0.0).scores)
}

test "at any gain without noise, no wrong bit is sure, and the recommended grid loses none" (
  seed: u32,
) {
  var rng = random.new(seed)

  // Half of the gains are among the smallest F32s, where rounding matters most.
  decades = if rng.chance(0.5) { 5.0 } else { 84.0 }
  channel = any_channel(-46.0, decades, drifts: false, edit rng)
  plan = Plan { grids: [each(data_grids)], blocks: 16 }

  // A score of 4 is odds of e to 1.
  expect wrong_scores_over(plan, channel, edit rng).all(score => score <= 4)

  grids = plan.receive(arrivals(plan, [], [channel], edit rng)).recommend(0.0)
  expect wrong_scores_over(Plan { ..plan, grids }, channel, edit rng).is_empty()
}

fn expect_no_sure_wrong_bit(grid: Grid, blocks: Size, seed: u32) {
  var rng = random.new(seed)

  // Most gains are among the smallest F32s, where a slow drift rounds a block's test points alike.
  decades = if rng.chance(0.8) { 4.0 } else { 84.0 }
  fast = any_channel(-46.0, decades, drifts: true, edit rng)
  channel = Channel { ..fast, drift: fast.drift * 10.0.pow(-3.0 * rng.float()) }
  plan = Plan { grids: [grid], blocks }
  expect wrong_scores_over(plan, channel, edit rng).all(score => score <= 4)
}

test "when following at any gain without noise, no wrong bit is sure" (seed: u32) {
  expect_no_sure_wrong_bit(each(data_grids), each(2, 3, 16), seed)
}

test "rounding that passes for a drift doesn't make a wrong bit sure" {
  expect_no_sure_wrong_bit(:qam64, 2, 239933417)
}
